// Draws words and mathematics. The middle of each piece is its axis, so that a `drawing.row` of
// them has its fraction bars and plus signs level.
import ./drawing { Color, Drawing, Lettering, Pen, Plate, Point }
import ./font { Slant }
import ./names { Name }
import ./notation { Derivative }
import ./palette

pub const math_size = 20
const script_size = 14
const fraction_height = 56

fn fitted(text: Str, width: Int, size: Int, color: Color, slant: Slant) -> Drawing {
  height = size * 14 / 10
  start = Point { x: 0, y: (height + size * 2 / 3 + 1) / 2 }
  Drawing {
    width,
    height,
    marks: [:lettering(Lettering { text, start, width, size, slant, color })],
  }
}

pub fn words(text: Str, size: Int, color: Color, slant: Slant = :upright) -> Drawing {
  fitted(text, font.width(text, size, slant), size, color, slant)
}

// Widths are in hundredths of the size. Adding them to `font` would change older titles.
pub table Operator | text: Str | width: Int {
  equals           | "="       | 56
  plus             | "+"       | 56
  minus            | "−"       | 56
  cross            | "×"       | 56
  dot              | "·"       | 25
}

pub fn operator(which: Operator, size: Int, color: Color) -> Drawing {
  fitted(which.text, (which.width * size + 50) / 100, size, color, :upright)
}

// A digit, a comma or a word among the mathematics.
pub fn symbol(text: Str, color: Color) -> Drawing { words(text, math_size, color) }

pub fn name_at_size(name: Name, size: Int, color: Color) -> Drawing {
  var whole = words(name.base, size, color, :italic)
  if not name.subscript.is_empty() {
    subscript = words(name.subscript, size * 7 / 10, color)

    // It hangs in the room that a line has below its letters, so the axis doesn't move.
    height = whole.height
    whole.place(subscript, whole.width + 1, size * 11 / 20)
    whole.height = height
  }

  whole
}

pub fn name(variable: Name, color: Color) -> Drawing { name_at_size(variable, math_size, color) }

pub type Side = left | right

// A parenthesis that's as tall as a fraction, unless it's given another height.
pub fn parenthesis(side: Side, color: Color, height: Int = fraction_height) -> Drawing {
  (tip, belly) = if side == :left { (9, -1) } else { (1, 11) }
  points = [
    Point { x: tip, y: 3 },
    Point { x: belly, y: height * 2 / 7 },
    Point { x: belly, y: height - height * 2 / 7 },
    Point { x: tip, y: height - 3 },
  ]
  Drawing { width: 10, height, marks: [:curve(points, Pen { color, weight: 1.3 })] }
}

fn fraction(take above: Drawing, take below: Drawing, color: Color) -> Drawing {
  width = max(above.width, below.width) + 6
  y = fraction_height / 2
  var whole = Drawing { width, height: fraction_height }
  whole.place(above, (width - above.width) / 2, 0)
  whole.marks.push(drawing.line(Point { x: 1, y }, Point { x: width - 1, y }, Pen { color }))
  whole.place(below, (width - below.width) / 2, y - 2)
  whole
}

fn name_list(listed: [Name], color: Color) -> Drawing {
  var parts = List<Drawing>()
  for variable in listed {
    if not parts.is_empty() { parts.push(words(",", script_size, color)) }
    parts.push(name_at_size(variable, script_size, color))
  }

  drawing.row(parts, gap: 1)
}

pub fn derivative(written: Derivative, color: Color) -> Drawing {
  sign = words(written.sign.symbol, math_size, color, :italic)
  above = drawing.row([sign, name(written.function, color)], gap: 1)
  below = drawing.row([sign, name(written.variable, color)], gap: 1)
  plain = fraction(above, below, color)
  if written.kept_still.is_empty() { return plain }

  var whole = drawing.row([parenthesis(:left, color), plain, parenthesis(:right, color)], gap: 1)
  subscript = name_list(written.kept_still, color)
  whole.place(subscript, whole.width, fraction_height - subscript.height)
  whole
}

// Leaves as much room on the left as a subscript takes on the right, so that a line through the
// middle meets the fraction.
pub fn centered_derivative(written: Derivative, color: Color) -> Drawing {
  var whole = Drawing {}
  whole.place(derivative(written, color), name_list(written.kept_still, color).width, 0)
  whole
}

// Puts `content` in a circle, which stretches into a pill if it's too wide.
pub fn circled(take content: Drawing, diameter: Int, fill: Color, border: Color) -> Drawing {
  width = max(diameter, content.width + diameter / 3)
  drawing.on_plate(content, Plate { width, height: diameter, radius: diameter / 2, fill, border })
}

// Like `circled`, but with corners.
pub fn boxed(take content: Drawing, side: Int, fill: Color, border: Color) -> Drawing {
  width = max(side, content.width + side / 3)
  drawing.on_plate(content, Plate { width, height: side, radius: 3, fill, border })
}

// The number that ties a path in the tree to its term.
pub fn badge(path: Int) -> Drawing {
  circled(words("{path + 1}", script_size, palette.paper), 20, palette.of_path(path), "none")
}
