// The canvas that the bell is painted on.
import browser
import /site/src/picture/mold { Mold }
import /site/src/picture/section { stage_height, stage_width }
import /site/src/picture/solid { Solid }

pub view Bronze(solid: Solid, mold: Mold? = none) {
  var pixels_across = 0

  fn measure(canvas: HTMLCanvasElement) {
    @pixels_across = (F64(canvas.client_width) * window.device_pixel_ratio).to_int_clamped(1, 1800)
  }

  task repaint {
    run while @pixels_across > 0
    restart on solid, mold, @pixels_across

    pen = blank_pen(document.element("canvas#bronze"), @pixels_across) else return
    if mold is some(breaking) { breaking.paint(pen, solid) } else { solid.paint(pen) }
  }

  <canvas
    id="bronze"
    aria-hidden="true"
    on.mount={ResizeObserver(_ => measure(element)).observe(element)}
  ></canvas>
}

// Wipes a canvas, and returns a pen that draws on it in the stage's units.
fn blank_pen(canvas: HTMLCanvasElement, pixels_across: Int) -> CanvasRenderingContext2D? {
  scale = F64(pixels_across) / stage_width
  canvas.width = pixels_across
  canvas.height = (stage_height * scale).ceil().to_int_clamped()
  pen = try canvas.get_context("2d")
  pen.scale(scale, scale)
  pen.translate(stage_width / 2.0, 0)
  pen
}
