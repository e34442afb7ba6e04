// The river behind the page. Both layers are still, and a style sheet makes the light drift.
import browser
import math { tau }
import random

const width = 1600.0
const height = 1000.0

pub view River() {
  <div class="river" aria-hidden="true">
    <canvas
      class="bed"
      width="1600"
      height="1000"
      on.mount={await keep_painted(element, paint_bed)}
    ></canvas>
    <canvas
      class="light-on-water"
      width="800"
      height="1000"
      on.mount={await keep_painted(element, paint_ripples)}
    ></canvas>
  </div>
}

// A browser that resets its graphics gives each canvas back blank.
fn keep_painted(canvas: HTMLCanvasElement, paint: fn(HTMLCanvasElement)) {
  loop {
    paint(canvas)
    _ = await canvas.next_contextrestored()
  }
}

fn paint_bed(canvas: HTMLCanvasElement) {
  pen = canvas.get_context("2d") else return
  pen.fill_style = "#15201f"
  pen.fill_rect(0, 0, width, height)

  var rng = random.new(1848)
  for (count, size) in [(900, 13.0), (260, 26.0), (40, 48.0)] {
    for _ in 0..count { paint_cobble(pen, edit rng, size) }
  }

  water = pen.create_linear_gradient(0, 0, width, height)
  water.add_color_stop(0, "rgb(18 104 112 / 0.7)")
  water.add_color_stop(1, "rgb(5 40 54 / 0.86)")
  pen.fill_style = water
  pen.fill_rect(0, 0, width, height)
}

fn paint_cobble(pen: CanvasRenderingContext2D, edit rng: random.Rng, size: F64) {
  (x, y, turn) = (rng.float() * width, rng.float() * height, rng.float() * tau)
  (long, short) = (size * (0.9 + 0.6 * rng.float()), size * (0.6 + 0.3 * rng.float()))
  color = "hsl({20 + rng.below(40)} {rng.below(25)}% {25 + rng.below(30)}%)"
  for (fill, drop) in [("rgb(0 0 0 / 0.4)", size * 0.14), (color[..], 0.0)] {
    pen.fill_style = fill
    pen.begin_path()
    pen.ellipse(x + drop, y + drop, long, short, turn, 0, tau)
    pen.fill()
  }
}

// The lower half repeats the upper, so that the drift can loop without a seam.
fn paint_ripples(canvas: HTMLCanvasElement) {
  pen = canvas.get_context("2d") else return
  var rng = random.new(1851)
  pen.line_cap = :round
  for _ in 0..90 {
    (x, y) = (rng.float() * 800.0, rng.float() * 500.0)
    (length, bend) = (30.0 + 70.0 * rng.float(), 16.0 * (rng.float() - 0.5))
    pen.line_width = 0.6 + 2.0 * rng.float()
    pen.stroke_style = "rgb(200 245 250 / {(0.03 + 0.1 * rng.float()).to_fixed(2)})"
    for top in [y - 500.0, y, y + 500.0] {
      pen.begin_path()
      pen.move_to(x, top)
      pen.bezier_curve_to(
        x + bend,
        top + length / 3.0,
        x - bend,
        top + length / 1.5,
        x,
        top + length,
      )
      pen.stroke()
    }
  }
}
