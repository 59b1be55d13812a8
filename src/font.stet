// How wide text is. An SVG can't ask its viewer, so these are the widths of Times, and the SVG
// tells the viewer to fit each piece of text to them, whichever font it has.
import unicode

pub type Slant = upright | italic

pub const family = "'Times New Roman', 'Liberation Serif', Times, serif"

// These are in hundredths of the font's size: first from space to ~, and then from α to ω.
const upright_widths = [
  25, 33, 41, 50, 50, 83, 78, 18, 33, 33, 50, 56, 25, 33, 25, 28, 50, 50, 50, 50, 50, 50, 50, 50,
  50, 50, 28, 28, 56, 56, 56, 44, 92, 72, 67, 67, 72, 61, 56, 72, 72, 33, 39, 72, 61, 89, 72, 72,
  56, 72, 67, 56, 61, 72, 72, 94, 72, 72, 61, 33, 28, 33, 47, 50, 33, 44, 50, 44, 50, 44, 33, 50,
  50, 28, 28, 50, 28, 78, 50, 50, 50, 50, 33, 39, 28, 50, 50, 72, 50, 50, 44, 48, 20, 48, 54,
]

const italic_widths = [
  25, 33, 42, 50, 50, 83, 78, 21, 33, 33, 50, 67, 25, 33, 25, 28, 50, 50, 50, 50, 50, 50, 50, 50,
  50, 50, 33, 33, 67, 67, 67, 50, 92, 61, 61, 67, 72, 61, 61, 72, 72, 33, 44, 67, 56, 83, 67, 72,
  61, 72, 61, 50, 56, 72, 61, 83, 61, 56, 56, 39, 28, 39, 42, 50, 33, 50, 50, 44, 50, 44, 28, 50,
  50, 28, 28, 44, 28, 72, 50, 50, 50, 50, 39, 39, 28, 50, 44, 67, 44, 44, 39, 40, 27, 40, 54,
]

const greek_widths = [
  52, 50, 39, 46, 39, 40, 50, 49, 28, 48, 43, 50, 44, 43, 50, 50, 48, 41, 49, 36, 46, 55, 44, 62,
  71,
]

fn char_width(c: Char, slant: Slant) -> Int {
  match c {
    ' '..='~' if slant == :italic => italic_widths[Int(c) - ' ']
    ' '..='~' => upright_widths[Int(c) - ' ']
    'α'..='ω' => greek_widths[Int(c) - Int('α')]
    '′' => 22
    '→' => 100
    else => unicode.char_width(c) * if unicode.is_upper(c) { 70 } else { 50 }
  }
}

pub fn width(text: Str, size: Int, slant: Slant) -> Int {
  (text.char_list().sum(c => char_width(c, slant)) * size + 50) / 100
}

expect width("∂z", 100, :italic) == 89
expect width("Wm", 20, :upright) > 2 * width("il", 20, :upright)
expect width("温度", 20, :italic) == 40
