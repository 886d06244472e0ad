// Shows a beam's color, as a plain name or on a patch of its own shade.
import ./beams { Beam }
import ./color { color_of, shade_of }

// Plain text has no control codes but the newline. Painted text needs a terminal with 24-bit color.
pub type Style = plain | painted

const reset = "\u{1b}[0m"

// Returns `text` on the beam's shade, in whichever of black and white is easier to read there.
pub fn on_shade(beam: Beam, text: Str) -> Text {
  shade = shade_of(beam)
  is_light = 3 * shade.red + 6 * shade.green + shade.blue > 1200
  ink = if is_light { "0;0;0" } else { "255;255;255" }
  "\u{1b}[38;2;{ink};48;2;{shade.red};{shade.green};{shade.blue}m{text}{reset}"
}

// The name of the beam's color, which takes up at least `width` columns.
pub fn label(beam: Beam, style: Style, width: Size = 0) -> Text {
  name = color_of(beam).name
  match style {
    :plain => name.pad_end(width)
    :painted => on_shade(beam, " {name} ".pad_end(width))
  }
}

pub fn centered(text: Str, width: Size) -> Text {
  text.pad_start((width + text.size) / 2).pad_end(width)
}

// Erases this many lines above the cursor, so that a frame can take the place of the last one.
pub fn erase_lines(count: Size) -> Text { "\u{1b}[{count}F\u{1b}[J" }
