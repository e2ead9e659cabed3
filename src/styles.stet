// The colors. Whatever they mean is also shown by a character or an underline, so the screen can be
// read without them.
import extra/tui { Color, Style }
import ./measure { Effort }

pub const muted = Style { dim: true }
pub const lit_words = Style { bold: true }
pub const wrong = Style { color: :red, bold: true }
pub const wrong_words = Style { color: :red, underline: true }
pub const overflowing_words = Style { color: :white, background: :red, bold: true }

// These are mid tones, which can be read on a dark or a light background.
pub table effort_color(effort: Effort) -> Color {
  :rest   => :numbered(245)
  :walk   => :numbered(68)
  :easy   => :numbered(37)
  :steady => :numbered(70)
  :tempo  => :numbered(178)
  :hard   => :numbered(202)
  :sprint => :numbered(163)
}
