// The layout of a screen where glass is bent: a bar, a board, and a desk for everything else. The
// desk is under the board on an upright phone, and otherwise beside it. On any phone, a child whose
// class is "dock" keeps to the foot of the desk.
import icons { Icon }
import widgets/dialog
import widgets/shortcuts { Command }
import widgets/tooltips
import ../input/commands { Action }
import ../state/sounds
import ./help { Help }

pub view Room(
  heading: Str,
  keys: [Command<Action>],
  can_start_over: Bool,
  board: view(),
  children: view(),
  on.start_over,
  ...main,
) {
  var shows_help = false

  <title>"{heading} · Bending the Glass Flamingo"</title>
  <main class="room" ...>
    <header>
      <a class="button ghost icon" href="?" aria-label="All orders">
        <Icon name={icons.arrow_left}/>
      </a>
      <h1>{heading}</h1>
      <BarButton
        label="Start over"
        icon={icons.rotate_ccw}
        disabled={not can_start_over}
        on.click={on.start_over()}
      />
      <BarButton
        label={if sounds.is_muted { "Turn sound on" } else { "Turn sound off" }}
        icon={if sounds.is_muted { icons.volume_x } else { icons.volume_2 }}
        on.click={sounds.toggle()}
      />
      <BarButton
        label="How to play"
        icon={icons.circle_question_mark}
        on.click={@shows_help = true}
      />
    </header>
    <div class="stage">board()</div>
    <div id="desk" class="desk">children()</div>
    if @shows_help { <Help keys={keys} on.close={@shows_help = false}/> }
    <dialog.ConfirmDialog/>
    <tooltips.Tooltips/>
  </main>
}

pub fn show_top_of_desk() { Window.scroll("desk", 0, 0) }

view BarButton(label: Str, icon: icons.Drawing, ...button) {
  <button class="ghost icon" aria-label={label} data-tip={label} ...><Icon name={icon}/></button>
}
