// Paints the empty pan, around the pen's origin.
import browser
import math { pi, tau }
import random
import ./lettering { Lettering }
import ./stone { floor_radius, rim_radius, typeface }

const lettering_radius = 461.0

pub fn paint_pan(pen: CanvasRenderingContext2D) {
  paint_rim(pen)
  paint_floor(pen)
  paint_black_sand(pen)
}

fn paint_rim(pen: CanvasRenderingContext2D) {
  shadow = pen.create_radial_gradient(0, 3, rim_radius - 20.0, 0, 3, rim_radius + 13.0)
  shadow.add_color_stop(0, "rgb(2 14 18 / 0.8)")
  shadow.add_color_stop(1, "rgb(2 14 18 / 0)")
  pen.fill_style = shadow
  fill_disc(pen, rim_radius + 20.0)

  copper = pen.create_conic_gradient(0.6, 0, 0)
  for i, color in ["#c98a56", "#6b3d22", "#a8683b", "#4a2a18", "#8a5230", "#5c341d", "#c98a56"] {
    copper.add_color_stop(F64(i) / 6.0, color)
  }

  pen.fill_style = copper
  fill_disc(pen, rim_radius)
  pen.fill_style = "rgb(30 14 6 / 0.35)"
  fill_disc(pen, rim_radius - 7.0)
  stroke_ring(pen, rim_radius - 2.0, 2.0, "rgb(255 214 170 / 0.55)")
  stroke_ring(pen, floor_radius + 11.0, 2.0, "rgb(255 214 170 / 0.3)")
}

fn paint_floor(pen: CanvasRenderingContext2D) {
  water = pen.create_radial_gradient(30, 40, 0, 0, 0, floor_radius + 10.0)
  water.add_color_stop(0, "#34464a")
  water.add_color_stop(0.8, "#223034")
  water.add_color_stop(1, "#0f1618")
  pen.fill_style = water
  fill_disc(pen, floor_radius + 10.0)
  for radius in [250.0, 330.0, 365.0, 400.0] {
    stroke_ring(pen, radius, 3.0, "rgb(0 0 0 / 0.25)")
    stroke_ring(pen, radius + 3.0, 1.5, "rgb(190 230 235 / 0.08)")
  }
}

fn paint_black_sand(pen: CanvasRenderingContext2D) {
  var rng = random.new(1849)
  for color in ["rgb(0 0 0 / 0.4)", "rgb(255 215 110 / 0.35)"] {
    pen.fill_style = color
    for _ in 0..110 {
      (angle, radius) = (rng.float() * tau, rng.float().sqrt() * floor_radius)
      pen.fill_rect(radius * angle.cos(), radius * angle.sin(), 2.2, 2.2)
    }
  }
}

// The streaks of foam that go round during a swirl.
pub fn paint_whirl(pen: CanvasRenderingContext2D, progress: F64) {
  strength = (pi * progress).sin()
  pen.fill_style = "rgb(70 170 200 / {(0.22 * strength).to_fixed(3)})"
  fill_disc(pen, floor_radius + 10.0)

  var rng = random.new(1896)
  pen.line_cap = :round
  pen.stroke_style = "rgb(225 248 255 / {(0.4 * strength).to_fixed(3)})"
  for _ in 0..34 {
    radius = rng.float().sqrt() * floor_radius
    start = tau * (rng.float() + progress * (2.4 - radius / floor_radius))
    pen.line_width = 1.5 + 4.0 * rng.float()
    pen.begin_path()
    pen.arc(0, 0, radius, start, start + 0.3 + 0.7 * rng.float())
    pen.stroke()
  }
}

// Stamps a line of text along the top of the rim, or along the bottom.
pub fn stamp_rim(pen: CanvasRenderingContext2D, text: Str, is_on_top: Bool) {
  (step, y) = if is_on_top { (0.036, -lettering_radius) } else { (-0.036, lettering_radius) }
  pen.save()
  pen.font = "700 23px {typeface}"
  pen.rotate(-step * F64(text.char_count() - 1) / 2.0)
  for letter in text.chars {
    Lettering.write(pen, "{letter}", "#ffe2bd", y)
    pen.rotate(step)
  }

  pen.restore()
}

fn fill_disc(pen: CanvasRenderingContext2D, radius: F64) {
  pen.begin_path()
  pen.arc(0, 0, radius, 0, tau)
  pen.fill()
}

fn stroke_ring(pen: CanvasRenderingContext2D, radius: F64, width: F64, color: Str) {
  pen.line_width = width
  pen.stroke_style = color
  pen.begin_path()
  pen.arc(0, 0, radius, 0, tau)
  pen.stroke()
}
