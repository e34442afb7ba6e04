// Paints one word, as a pebble or a nugget.
import browser
import ./stone { Stone, quirk, typeface }

// A stone is painted in type of this size, and the pen is scaled to suit.
const em = 20.0

// The corners of a stone's outline, as fractions of its half width and half height.
const outline = [
  (-0.92, -0.95), (-0.3, -1.14), (0.35, -1.14), (0.92, -0.95), (1.1, 0.0),
  (0.92, 0.95), (0.3, 1.14), (-0.35, 1.14), (-0.92, 0.95), (-1.1, 0.0),
]

pub fn paint_stones(pen: CanvasRenderingContext2D, stones: [Stone]) {
  pen.font = "700 {em}px {typeface}"
  for stone in stones {
    pen.save()
    pen.global_alpha = stone.opacity
    pen.translate(stone.x, stone.y)
    pen.rotate(stone.tilt)
    pen.scale(stone.size / em, stone.size / em)
    match stone.mineral {
      :gravel => paint_pebble(pen, stone)
      :gold => paint_nugget(pen, stone)
    }

    pen.restore()
  }
}

fn paint_pebble(pen: CanvasRenderingContext2D, stone: Stone) {
  hue = if quirk(stone.word, 1) < 0.5 { 35 } else { 205 }
  lightness = 58.0 + 18.0 * quirk(stone.word, 2)
  fill_outline(pen, stone, "hsl({hue} 6% {lightness - 28.0}%)", drop: 1.6)
  fill_outline(pen, stone, "hsl({hue} 6% {lightness}%)", drop: -0.6)
  pen.fill_style = "#1d2224"
  pen.fill_text(stone.word.text, 0, 0)
}

fn paint_nugget(pen: CanvasRenderingContext2D, stone: Stone) {
  pen.shadow_color = "rgb(255 190 50 / 0.85)"
  pen.shadow_blur = 22
  fill_outline(pen, stone, "#8f5a06", drop: 1.4)
  pen.shadow_color = "transparent"

  gold = pen.create_linear_gradient(-6, -14, 6, 14)
  gold.add_color_stop(0, "#fff4b8")
  gold.add_color_stop(0.4, "#ffd23f")
  gold.add_color_stop(1, "#e39a12")
  pen.fill_style = gold
  trace_outline(pen, stone, -0.6)
  pen.fill()

  pen.fill_style = "#4a2a00"
  pen.fill_text(stone.word.text, 0, 0)
  paint_glint(pen, half_width(stone) - 7.0, -11.0)
}

fn paint_glint(pen: CanvasRenderingContext2D, x: F64, y: F64) {
  pen.fill_style = "white"
  pen.begin_path()
  pen.move_to(x, y - 8.0)
  for (dx, dy) in [(8.0, 0.0), (0.0, 8.0), (-8.0, 0.0), (0.0, -8.0)] {
    pen.quadratic_curve_to(x, y, x + dx, y + dy)
  }

  pen.fill()
}

fn half_width(stone: Stone) -> F64 { stone.width() / stone.size * em / 2.0 }

fn fill_outline(pen: CanvasRenderingContext2D, stone: Stone, color: Str, drop: F64) {
  pen.fill_style = color
  trace_outline(pen, stone, drop)
  pen.fill()
}

// The outline curves through the middles of a rough polygon's sides, which wears its corners round.
fn trace_outline(pen: CanvasRenderingContext2D, stone: Stone, drop: F64) {
  half_height = stone.height() / stone.size * em / 2.0
  corners = List.filled_by(outline.size, i => {
    wear = quirk(stone.word, 10 + i)
    (
      outline[i].0 * (half_width(stone) - 4.5 * wear),
      outline[i].1 * half_height * (1.0 - 0.26 * wear) + drop,
    )
  })

  pen.begin_path()
  for i in 0..=corners.size {
    (corner, next) = (corners[i % corners.size], corners[(i + 1) % corners.size])
    (x, y) = ((corner.0 + next.0) / 2.0, (corner.1 + next.1) / 2.0)
    if i == 0 { pen.move_to(x, y) } else { pen.quadratic_curve_to(corner.0, corner.1, x, y) }
  }
}
