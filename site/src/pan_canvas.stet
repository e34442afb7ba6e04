// The canvas that shows a pan.
import browser
import ./heap
import ./paint_pan { paint_pan, stamp_rim }
import ./paint_stone { paint_stones }
import ./pan { Pan }

// The canvas's shorter side is this long in the picture's units.
const picture_size = 1000.0

pub view PanCanvas(pan: Pan, stamp: Str) {
  var size = (0.0, 0.0)
  live stones = heap.arrange(pan)

  fn watch_size(canvas: HTMLCanvasElement) {
    ResizeObserver(_ => @size = (F64(canvas.client_width), F64(canvas.client_height)))
      .observe(canvas)
  }

  task repaint {
    restart on @stones, @size, stamp

    await next_draw()
    pen = cleared_pen(@size.0, @size.1) else return
    paint_pan(pen)
    stamp_rim(pen, stamp, false)
    paint_stones(pen, @stones)
  }

  <canvas id="pan" role="img" aria-label={describe(pan)} on.mount={watch_size(element)}></canvas>
}

fn describe(pan: Pan) -> Text {
  "A pan with {pan.gold().size} golden and {pan.gravel().size} gray words"
}

// The pen draws in the picture's units, from the middle of the canvas.
fn cleared_pen(width: F64, height: F64) -> CanvasRenderingContext2D? {
  canvas = document.element("canvas#pan")
  ratio = window.device_pixel_ratio
  canvas.width = (width * ratio).round().to_int_clamped(1, 8192)
  canvas.height = (height * ratio).round().to_int_clamped(1, 8192)
  pen = try canvas.get_context("2d")
  scale = min(width, height) * ratio / picture_size
  pen.set_transform(scale, 0, 0, scale, width * ratio / 2.0, height * ratio / 2.0)
  pen.text_align = :center
  pen.text_baseline = :middle
  pen
}
