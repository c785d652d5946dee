// A canvas that shows a scene, at whatever size the styles give it.
import browser
import ../paint/board
import ../paint/brush { Brush }
import ../paint/frame { Frame }
import ../paint/glass
import ../paint/scene { Scene }
import ../paint/strands { warm_up_seconds }
import ../paint/wall

// With `flickers`, a sign comes on as neon does. Otherwise it's on already.
pub view Picture(scene: Scene, flickers: Bool = false, ...canvas) {
  var surface: HTMLCanvasElement? = none
  var size = (0, 0)
  var seconds_on = 0.0
  live powers = strands.powers(@seconds_on)
  live is_sign = scene is :sign(_, _)

  fn attach(element: HTMLCanvasElement) {
    @surface = element
    ResizeObserver(_ => @size = (element.client_width, element.client_height)).observe(element)
  }

  task warm_up {
    restart on @is_sign

    @seconds_on = 0.0
    if not @is_sign { return }
    if flickers and not Window.matches_media("(prefers-reduced-motion: reduce)") {
      start = await Window.next_frame()
      while @seconds_on < warm_up_seconds {
        @seconds_on = (await Window.next_frame() - start) / 1000.0
      }
    }

    @seconds_on = warm_up_seconds
  }

  task repaint {
    restart on scene, @size, @powers

    if @surface is some(element) { paint(element, scene, @powers) }
  }

  <canvas ... on.mount={attach(element)}></canvas>
}

fn paint(canvas: HTMLCanvasElement, scene: Scene, powers: [F64]) {
  (width, height) = (F64(canvas.client_width), F64(canvas.client_height))
  if width == 0.0 or height == 0.0 { return }

  // More than two pixels to the point would cost much, and couldn't be seen in a glow.
  pixel_ratio = min(window.device_pixel_ratio, 2.0)
  canvas.width = (width * pixel_ratio).round()
  canvas.height = (height * pixel_ratio).round()
  pen = canvas.get_context("2d") else return
  brush = Brush(pen, Frame(scene.grid(), width, height), pixel_ratio)
  wall.paint(brush)
  match scene {
    :board(work) => board.paint(brush, work)
    :sign(tube, glows) =>
      glass.sign(brush, strands.of(tube.runs.map(run => some(run))), glows, powers)
  }
}
