// Paints the words as pebbles and nuggets, and shows what the word being typed would do to each.
import browser
import ./lettering { Lettering }
import ./stone { Stone, quirk, typeface }
import ./word { Word }

// A stone is painted in type of this size, and the pen is scaled to suit.
const em = 20.0

// The corners of a stone's outline, as fractions of its half width and half height.
const outline = [
  (-0.92, -0.95), (-0.3, -1.14), (0.35, -1.14), (0.92, -0.95), (1.1, 0.0),
  (0.92, 0.95), (0.3, 1.14), (-0.35, 1.14), (-0.92, 0.95), (-1.1, 0.0),
]

pub fn paint_stones(pen: CanvasRenderingContext2D, stones: [Stone], draft: Word) {
  pen.font = "700 {em}px {typeface}"
  for stone in stones {
    if stone.opacity == 0.0 { continue }
    pen.save()
    pen.global_alpha = stone.opacity
    pen.translate(stone.x, stone.y)
    pen.rotate(stone.tilt)
    pen.scale(stone.size / em, stone.size / em)
    match stone.mineral {
      :gravel => paint_pebble(pen, stone, draft)
      :gold => paint_nugget(pen, stone, draft)
    }

    pen.restore()
  }
}

// A pebble that would be washed away turns the blue of the water.
fn paint_pebble(pen: CanvasRenderingContext2D, stone: Stone, draft: Word) {
  shade = quirk(stone.word, 2)
  if draft.washes(stone.word) {
    fill_outline(pen, stone, "#073a52", drop: 1.6)
    fill_outline(pen, stone, "hsl(197 85% {29.0 + 6.0 * shade}%)", drop: -0.6)
    write_word(pen, stone.word, draft, plain: "#a5dcf2", shared: "white")
  } else {
    hue = if quirk(stone.word, 1) < 0.5 { 35 } else { 205 }
    fill_outline(pen, stone, "hsl({hue} 6% {32.0 + 16.0 * shade}%)", drop: 1.6)
    fill_outline(pen, stone, "hsl({hue} 6% {62.0 + 16.0 * shade}%)", drop: -0.6)
    write_word(pen, stone.word, draft, plain: "#1d2224", shared: "#00569c")
  }
}

// A nugget that would be washed away turns red.
fn paint_nugget(pen: CanvasRenderingContext2D, stone: Stone, draft: Word) {
  if draft.washes(stone.word) {
    paint_ore(pen, stone, ["#ff8a66", "#dc3a1a", "#9c1f08"])
    write_word(pen, stone.word, draft, plain: "#ffc9b8", shared: "white")
  } else {
    paint_ore(pen, stone, ["#fff4b8", "#ffd23f", "#e39a12"])
    write_word(pen, stone.word, draft, plain: "#4a2a00", shared: "#c21d00")
  }

  paint_glint(pen, half_width(stone) - 7.0, -11.0)
}

// The colors go from the lit side to the shaded one.
fn paint_ore(pen: CanvasRenderingContext2D, stone: Stone, colors: [Str; 3]) {
  pen.shadow_color = colors[1]
  pen.shadow_blur = 22
  fill_outline(pen, stone, "#6d4204", drop: 1.4)
  pen.shadow_color = "transparent"

  shine = pen.create_linear_gradient(-6, -14, 6, 14)
  for i, color in colors { shine.add_color_stop(F64(i) / 2.0, color) }
  pen.fill_style = shine
  trace_outline(pen, stone, -0.6)
  pen.fill()
}

// The type is monospaced, so the two colors line up if each leaves spaces for the other's letters.
fn write_word(pen: CanvasRenderingContext2D, word: Word, draft: Word, plain: Str, shared: Str) {
  var plain_letters = "", shared_letters = ""
  for letter in word.text.bytes {
    is_shared = draft.text.has(letter)
    plain_letters.push_char(if is_shared { ' ' } else { Char(letter) })
    shared_letters.push_char(if is_shared { Char(letter) } else { ' ' })
  }

  Lettering.write(pen, plain_letters, plain, 0.0)
  if not shared_letters.is_blank() { Lettering.write(pen, shared_letters, shared, 0.0) }
}

fn paint_glint(pen: CanvasRenderingContext2D, x: F64, y: F64) {
  pen.fill_style = "white"
  pen.begin_path()
  pen.move_to(x, y - 8.0)
  for (dx, dy) in [(8.0, 0.0), (0.0, 8.0), (-8.0, 0.0), (0.0, -8.0)] {
    pen.quadratic_curve_to(x, y, x + dx, y + dy)
  }

  pen.fill()
}

fn half_width(stone: Stone) -> F64 { stone.width() / stone.size * em / 2.0 }

fn fill_outline(pen: CanvasRenderingContext2D, stone: Stone, color: Str, drop: F64) {
  pen.fill_style = color
  trace_outline(pen, stone, drop)
  pen.fill()
}

// The outline curves through the middles of a rough polygon's sides, which wears its corners round.
fn trace_outline(pen: CanvasRenderingContext2D, stone: Stone, drop: F64) {
  half_height = stone.height() / stone.size * em / 2.0
  corners = List.filled_by(outline.size, i => {
    wear = quirk(stone.word, 10 + i)
    (
      outline[i].0 * (half_width(stone) - 4.5 * wear),
      outline[i].1 * half_height * (1.0 - 0.26 * wear) + drop,
    )
  })

  pen.begin_path()
  for i in 0..=corners.size {
    (corner, next) = (corners[i % corners.size], corners[(i + 1) % corners.size])
    (x, y) = ((corner.0 + next.0) / 2.0, (corner.1 + next.1) / 2.0)
    if i == 0 { pen.move_to(x, y) } else { pen.quadratic_curve_to(corner.0, corner.1, x, y) }
  }
}
