// The picture. Its backdrop has a canvas of its own, since that needs painting only as the clock's
// minute changes.
import browser
import ./input
import ./picture/scene { draw_backdrop, draw_scene }
import ./session

// Gives the canvas one pixel for each of the screen's, up to twice its size on the page.
fn fit_to_screen(canvas: HTMLCanvasElement) {
  density = min(window.device_pixel_ratio, 2.0)
  width = (F64(canvas.client_width) * density).round().to_int_clamped(1, 8000)
  height = (F64(canvas.client_height) * density).round().to_int_clamped(1, 8000)
  if canvas.width != width { canvas.width = width }
  if canvas.height != height { canvas.height = height }
}

fn keep_painted(canvas: HTMLCanvasElement) {
  pen = canvas.get_context("2d") else return
  loop {
    _ = await Window.next_frame()
    fit_to_screen(canvas)
    draw_scene(pen, session.game, session.forecast, session.journal)
  }
}

fn keep_backdrop_painted(canvas: HTMLCanvasElement) {
  pen = canvas.get_context("2d") else return
  var painted = (0, 0, 0)
  loop {
    _ = await Window.next_frame()
    fit_to_screen(canvas)
    minutes_left = session.game.kiln.minutes_left()
    wanted: (Int, Int, Int) = (canvas.width, canvas.height, minutes_left)
    if wanted != painted { draw_backdrop(pen, minutes_left) }
    painted = wanted
  }
}

pub view Stage() {
  <div class="stage">
    <canvas
      id="backdrop"
      aria-hidden="true"
      on.mount={await keep_backdrop_painted(element)}
    ></canvas>
    <canvas
      id="kiln"
      role="img"
      aria-label="A kiln with a door of loose bricks, and a gloved hand moving over them"
      on.pointerdown={input.press_by_pointer(event.button)}
      on.mount={await keep_painted(element)}
    ></canvas>
    if session.is_paused { <p class="curtain">"Paused"</p> }
  </div>
}
