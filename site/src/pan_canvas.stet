// The canvas that shows a pan. It's only painted when something changes, or when the browser has
// reset its graphics.
import browser
import ./heap
import ./lettering { Lettering }
import ./motion
import ./paint_pan { paint_pan, paint_whirl, stamp_rim }
import ./paint_stone { paint_stones }
import ./pan { Pan }
import ./stone { Stone }
import ./word { Word }

// The canvas's shorter side is this long in the picture's units.
const picture_size = 1000.0

const swirl_ms = 1700.0

pub view PanCanvas(pan: Pan, draft: Word, stamp: Str, on.pick: Word) {
  var size = (0.0, 0.0)
  var stones: List<Stone> = []
  var progress = 1.0
  var is_over_gravel = false

  // The words that a swirl washes keep their color until they've left the pan.
  live highlight = match pan.swirls.last() {
    some(swirl) if @progress < 0.8 and draft.text.is_empty() => swirl
    else => draft
  }

  live swirls_on_rim = pan.swirls.map(swirl => swirl.text.upper_ascii()).join(" · ")

  // A swirl that comes before the last has settled carries on from where the stones are.
  task move_stones {
    restart on pan

    (before, after) = (copy @stones, heap.arrange(pan))
    if not Window.matches_media("(prefers-reduced-motion: reduce)") {
      @progress = 0.0
      started = await Window.next_frame()
      while @progress < 1.0 {
        @stones = motion.between(before, after, @progress)
        now = await Window.next_frame()
        @progress = (now - started) / swirl_ms
      }
    }

    (@stones, @progress) = (after, 1.0)
  }

  task repaint {
    restart on @stones, @progress, @size, @highlight, @swirls_on_rim, stamp

    await next_draw()
    pen = cleared_pen(@size.0, @size.1) else return
    (sway_x, sway_y) = motion.sway(@progress)
    pen.translate(sway_x, sway_y)
    paint_pan(pen)
    stamp_rim(pen, @swirls_on_rim, true)
    stamp_rim(pen, stamp, false)
    if @progress < 1.0 { paint_whirl(pen, @progress) }
    paint_stones(pen, @stones, @highlight)
  }

  fn watch(canvas: HTMLCanvasElement) {
    ResizeObserver(_ => @size = (F64(canvas.client_width), F64(canvas.client_height)))
      .observe(canvas)
    canvas.on_contextrestored(_ => repaint.restart())
  }

  // Nothing can be picked while it's moving.
  fn gravel_under(event: PointerEvent) -> Word? {
    if @progress < 1.0 { return none }
    scale = picture_size / min(event.width, event.height)
    (x, y) = ((event.x - event.width / 2.0) * scale, (event.y - event.height / 2.0) * scale)
    @stones.first_where(stone => stone.mineral == :gravel and stone.covers(x, y))?.word
  }

  // The list of words offers the same hints to someone who has no pointer.
  <div
    class="frame"
    role="presentation"
    style.cursor={if @is_over_gravel { "help" } else { "default" }}
    on.pointermove={@is_over_gravel = gravel_under(event) is not none}
    on.mousedown={event.prevent_default()}
    on.click={if gravel_under(event) is some(word) { on.pick(word) }}
  >
    <canvas
      id="pan"
      role="img"
      aria-label={describe(pan)}
      aria-description={stamp}
      on.mount={watch(element)}
    ></canvas>
  </div>
}

fn describe(pan: Pan) -> Text {
  "A pan with {pan.gold().size} golden and {pan.gravel().size} gray words"
}

// The pen draws in the picture's units, from the middle of the canvas.
fn cleared_pen(width: F64, height: F64) -> CanvasRenderingContext2D? {
  canvas = document.element("canvas#pan")
  ratio = window.device_pixel_ratio
  pixels = (to_pixels(width * ratio), to_pixels(height * ratio))
  if (canvas.width, canvas.height) != pixels {
    canvas.width = pixels.0
    canvas.height = pixels.1
  }

  pen = try canvas.get_context("2d")
  pen.reset_transform()
  Lettering.wipe(pen, pixels.0, pixels.1)
  scale = min(width, height) * ratio / picture_size
  pen.set_transform(scale, 0, 0, scale, width * ratio / 2.0, height * ratio / 2.0)
  pen.text_align = :center
  pen.text_baseline = :middle
  pen
}

fn to_pixels(length: F64) -> Int { length.round().to_int_clamped(1, 8192) }
