// The signs that a player has put aside in the studio.
import icons { Icon }
import ../rules/design { Design }
import ../state/own_signs
import ./picture { Picture }
import ./question

pub view Shelf(on.choose: Design) {
  // The shelf takes the focus when the row that had it is removed.
  <section class="shelf" aria-labelledby="shelf" tabindex="-1">
    <h2 id="shelf">"Your shelf"</h2>
    if own_signs.shelf.is_empty() { <p>"Start over puts your sign here."</p> }
    <ul>
      // A glow is slow to paint, so only the rows in view are drawn.
      for code in own_signs.shelf key code row_height 80 {
        <Shelved code={code} on.choose={on.choose(value)}/>
      }
    </ul>
  </section>
}

view Shelved(code: Text, on.choose: Design) {
  live found = Design.from_code(code)

  if @found is some(sign) {
    <li>
      <button class="plain sign" on.click={on.choose(sign)}>
        <span class="thumbnail">
          <Picture
            scene={:sign(sign.tube.cropped(), [sign.glow])}
            role="img"
            aria-label={sign.glow.label}
          />
        </span>
        <strong>{sign.shown_title()}</strong>
        " "
        <small>{sign.tube.runs.size.with_noun("run", "runs")}</small>
      </button>
      <button
        class="ghost icon"
        aria-label="Remove {sign.shown_title()}"
        on.click={ask_to_remove(sign)}
      >
        <Icon name={icons.trash_2}/>
      </button>
    </li>
  }
}

// This isn't the row's own action, since the row may go while the question is open.
action ask_to_remove(sign: Design) {
  skip if running

  if await question.is_sure("Remove “{sign.shown_title()}” from the shelf?", "Remove") {
    own_signs.remove(sign)
  }
}
