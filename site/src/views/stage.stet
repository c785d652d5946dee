// A picture that takes presses and drags, and reports them in cells.
import browser
import ../input/commands { Action }
import ../paint/frame { Frame, Point }
import ../paint/scene { Scene }
import ./picture { Picture }

pub view Stage(scene: Scene, label: Str, on.run: Action) {
  // Only the first finger counts, so that a palm on the screen doesn't pull the tube about.
  var pointer_id: Int? = none

  fn point(event: PointerEvent) -> Point {
    Frame(scene.grid(), event.width, event.height).to_cells(Point { x: event.x, y: event.y })
  }

  fn finish(id: Int, at: Point?) {
    if @pointer_id != id { return }
    @pointer_id = none
    on.run(:release(at))
  }

  <Picture
    id="board"
    scene={scene}
    flickers={true}
    tabindex="0"
    autofocus
    role="img"
    aria-label={label}
    on.keydown.enter={on.run(:set_down)}
    on.pointerdown={
      if event.button != 0 or (@pointer_id is some(id) and id != event.id) { return }
      @pointer_id = event.id
      on.run(:press(point(event)))
    }
    on.pointermove={
      // There's no pointerup if a context menu took the release.
      if is_hovering(event) { finish(event.id, none) }
      if @pointer_id == event.id { on.run(:drag(point(event))) }
    }
    on.pointerup={finish(event.id, point(event))}
    on.pointercancel={finish(event.id, none)}
  />
}

// Enter sets a start down, or marks a cell, only while the board has the focus.
pub fn focus() { Window.focus("board") }

fn is_hovering(event: PointerEvent) -> Bool {
  not event.touch and browser.event_of(event.handle)?.as<MouseEvent>()?.buttons == 0
}
