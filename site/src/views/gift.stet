// Sending a sign to a friend, and opening one.
import browser
import ../rules/design { Design }
import ../state/setting { Verdict }
import ./workbench { Workbench }

pub view Share(sign: Design) {
  var verdict = Verdict.thinking
  var copied: Text? = none
  var page = window.location.origin + window.location.pathname
  live link = "{@page}?gift={sign.code()}"

  // The title and the color make no difference to the setter.
  task consult_setter {
    restart on sign.tube

    @verdict = await setting.judge(sign)
  }

  action copy_link() {
    skip if running

    text = @link
    if await Clipboard.write(text) { @copied = text } else { Window.focus("link") }
  }

  match @verdict {
    :thinking => <p class="message" role="status">"The setter is looking for other answers…"</p>
    :no_puzzle => <p class="message remark" role="status">
      "This can't be a puzzle, since none of it glows."
    </p>
    :too_tangled => <p class="message remark" role="status">
      "This is too tangled for the setter to be sure that it has one answer. Try fewer runs of 1, or less black."
    </p>
    :set(order) => {
      <p class="message" role="status">{describe_pins(order.puzzle.pinned_bends().size)}</p>
      <label>"Link to the puzzle" <input id="link" readonly value={@link}/></label>
      <div class="tools pairs">
        <button class="primary" on.click={copy_link()}>
          if @copied == @link { "Copied" } else { "Copy the link" }
        </button>
        <a class="button" href="?gift={sign.code()}">"Try it yourself"</a>
      </div>
    }
  }
}

fn describe_pins(count: Int) -> Text {
  if count == 0 { return "It has just one answer, with no bends pinned." }
  "The setter pinned {count.with_noun("bend", "bends")}, so that it has just one answer."
}

pub view Gift(code: Text) {
  if Design.from_code(code) is some(sign) {
    <Unwrapped sign={sign}/>
  } else {
    <Refusal heading="Broken glass">
      "This link doesn't hold a puzzle. It may have been cut short, so ask for it again."
    </Refusal>
  }
}

view Unwrapped(sign: Design) {
  var verdict = Verdict.thinking

  task consult_setter { @verdict = await setting.judge(sign) }

  match @verdict {
    :set(order) => <Workbench order={order}/>
    :thinking => <main class="interlude">
      <p role="status">"The setter is checking this sign…"</p>
    </main>
    :no_puzzle => <Refusal heading="Broken glass">"This link doesn't hold a puzzle."</Refusal>
    :too_tangled => <Refusal heading="Tangled glass">
      "This sign is too tangled to be a puzzle."
    </Refusal>
  }
}

view Refusal(heading: Str, children: view()) {
  <main class="interlude">
    <h1 class="neon">{heading}</h1>
    <p>children()</p>
    <a class="button primary" href="?">"See the other orders"</a>
  </main>
}
