import browser
import ./picture/pottery { draw_pot }
import ./rules/kiln { Ware }

fn paint(canvas: HTMLCanvasElement, ware: Ware) {
  pen = canvas.get_context("2d") else return
  scale = F64(canvas.width) / 3.1
  pen.set_transform(scale, 0, 0, -scale, F64(canvas.width) / 2.0, F64(canvas.height) - 0.15 * scale)
  pen.line_cap = :round
  draw_pot(pen, ware, 0.0)
}

// A picture of one pot as it will look when it's cold.
pub view Portrait(ware: Ware, pixels: Int) {
  <canvas
    key="{ware.piece.title()} {ware.pot.condition.name}"
    class="portrait"
    width={pixels}
    height={pixels}
    aria-hidden="true"
    on.mount={paint(element, ware)}
  ></canvas>
}
