// The screen where players bend signs of their own.
import widgets/shortcuts
import ../input/commands { Action }
import ../input/words
import ../paint/scene { Board }
import ../rules/design { Design }
import ../rules/order { Glow }
import ../state/own_signs
import ../state/sitting
import ../state/sounds
import ./gift { Share }
import ./room { Room }
import ./sayings { Message }
import ./shelf { Shelf }
import ./stage { Stage }
import ./tools { StudioTools }

pub view Studio() {
  var keys = shortcuts.Listener()
  live designing = sitting.designing()
  live sketch = @designing.sketch
  live is_lit = @designing.is_lit
  live usable = if @sketch.tube.runs.is_empty() { commands.bending } else { commands.designing }

  fn run(action: Action) {
    if @is_lit { return }
    @designing.apply(action)
    if @sketch.is_placing { stage.focus() }
  }

  fn choose(sign: Design) {
    own_signs.choose(sign)
    stage.focus()
  }

  fn switch_on() {
    @designing.switch_on()
    sounds.buzz()
  }

  <Room
    heading="Bend your own"
    keys={commands.designing}
    can_start_over={not @is_lit and not @sketch.tube.runs.is_empty()}
    on.start_over={run(:start_over)}
    on.keydown={if not @is_lit and @keys.press(event, @usable) is some(action) { run(action) }}
  >
    view board() {
      <Stage
        scene={
          if @is_lit {
            :sign(@sketch.tube, [own_signs.draft.glow])
          } else {
            :board(Board.of_sketch(@sketch))
          }
        }
        label={if @is_lit { "Your sign, in neon" } else { "The board" }}
        on.run={run(value)}
      />
    }
    if @is_lit {
      <Finishing/>
      <Share sign={own_signs.draft}/>
      <button class="ghost" on.click={@designing.switch_off()}>"Keep bending"</button>
    } else {
      <StudioTools sketch={@sketch} on.run={run(value)}/>
      <Message remark={@sketch.remark} status={words.sketch_status(@sketch)}/>
      <button
        class="primary"
        disabled={not own_signs.draft.has_fair_length()}
        on.click={switch_on()}
      >
        "Switch it on"
      </button>
      <p class="advice">
        "Draw a picture in one line. Dip to the back layer to hide a stretch, or to cross behind the tube. "
        "Then send it to a friend as a puzzle."
      </p>
    }
    <Shelf on.choose={choose(value)}/>
  </Room>
}

// A word that's being composed can pass `maxlength`. It stays in the field until it's a Title.
view Finishing() {
  <label>
    "Title, which is shown once it's solved"
    <input
      maxlength={design.longest_title}
      placeholder="Untitled"
      autocomplete="off"
      value={own_signs.draft.title}
      on.input={own_signs.revise(Design { ..own_signs.draft, title: value })}
    />
  </label>
  <div class="swatches" role="group" aria-label="Color">
    for choice in Glow.all {
      <button
        class="plain swatch"
        aria-label={choice.label}
        aria-pressed={own_signs.draft.glow == choice}
        style.color="rgb({choice.rgb.0} {choice.rgb.1} {choice.rgb.2})"
        on.click={own_signs.revise(Design { ..own_signs.draft, glow: choice })}
      ></button>
    }
  </div>
}
