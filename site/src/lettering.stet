// All the text on the pan's canvas is written through this port, so that a test can read it.
import browser

pub port Lettering {
  // Clears the canvas for a new picture.
  wipe(pen: CanvasRenderingContext2D, width: Int, height: Int) keeps

  // Writes in the pen's font, `y` below its origin.
  write(pen: CanvasRenderingContext2D, text: Str, color: Str, y: F64) keeps
}

pub data Ink {}

pub Ink is Lettering {
  fn wipe(self, pen: CanvasRenderingContext2D, width: Int, height: Int) {
    pen.clear_rect(0, 0, width, height)
  }

  fn write(self, pen: CanvasRenderingContext2D, text: Str, color: Str, y: F64) {
    pen.fill_style = color
    pen.fill_text(text, 0, y)
  }
}
