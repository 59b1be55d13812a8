// Pictures as plain data, and ways to put them together. The unit is a pixel, and y grows downward.
import ./font { Slant }

pub type Color = Text

pub data Point { x: Int, y: Int }

pub fn Point.moved(self, by: Point) -> Point { Point { x: @x + by.x, y: @y + by.y } }

pub data Pen { color: Color, weight: F64 = 1.0, is_dashed: Bool = false }

// `start` is the left end of the baseline.
pub data Lettering { text: Text, start: Point, width: Int, size: Int, slant: Slant, color: Color }

// A rectangle with rounded corners.
pub data Plate {
  corner: Point = Point { x: 0, y: 0 },
  width: Int,
  height: Int,
  radius: Int,
  fill: Color,
  border: Color = "none",
}

pub type Mark =
  | lettering(Lettering)
  | plate(Plate)
  | curve(points: [Point; 4], pen: Pen)  // a cubic Bézier curve

fn Mark.moved(take self, by: Point) -> Mark {
  match take self {
    :lettering(lettering) => :lettering(Lettering { ..lettering, start: lettering.start.moved(by) })
    :plate(plate) => :plate(Plate { ..plate, corner: plate.corner.moved(by) })
    :curve([a, b, c, d], pen) => :curve([a.moved(by), b.moved(by), c.moved(by), d.moved(by)], pen)
  }
}

pub fn line(from: Point, to: Point, pen: Pen) -> Mark { :curve([from, from, to, to], pen) }

// Later marks are painted over earlier ones.
pub data Drawing { width: Int = 0, height: Int = 0, marks: List<Mark> = [] }

// What a mark looks like, wherever it's placed.
pub spec type Glyph = text(Text) | left_parenthesis | right_parenthesis | other

pub spec fn Mark.glyph(self) -> Glyph {
  match self {
    :lettering(lettering) => :text(lettering.text)
    :curve([a, b, c, d], _) if a.x == d.x and max(b.x, c.x) < a.x => :left_parenthesis
    :curve([a, b, c, d], _) if a.x == d.x and min(b.x, c.x) > a.x => :right_parenthesis
    else => :other
  }
}

pub spec fn Drawing.glyphs(self) -> [Glyph] { @marks.map(mark => mark.glyph()) }

// Adds `part` with its top left corner at (x, y), and grows to hold it.
pub fn Drawing.place(edit self, take part: Drawing, x: Int, y: Int) {
  claim @glyphs() == (old self).glyphs() + (old part).glyphs()

  @width = max(@width, x + part.width)
  @height = max(@height, y + part.height)
  for mark in take part.marks { @marks.push(mark.moved(Point { x, y })) }
}

// Sets drawings side by side, with their middles level.
pub fn row(take parts: List<Drawing>, gap: Int) -> Drawing {
  claim result.glyphs() == (old parts).flat_map(part => part.glyphs())

  var whole = Drawing { height: parts.map(part => part.height).max() else 0 }, x = 0
  for part in take parts {
    y = (whole.height - part.height) / 2
    whole.place(part, x, y)
    x = whole.width + gap
  }

  whole
}

pub type Alignment = left | center

// Sets drawings one below another.
pub fn column(take parts: List<Drawing>, gap: Int, alignment: Alignment = :left) -> Drawing {
  var whole = Drawing { width: parts.map(part => part.width).max() else 0 }, y = 0
  for part in take parts {
    x = if alignment == :center { (whole.width - part.width) / 2 } else { 0 }
    whole.place(part, x, y)
    y = whole.height + gap
  }

  whole
}

// Centers `content` on a plate, which has to be large enough for it.
pub fn on_plate(take content: Drawing, plate: Plate) -> Drawing {
  var whole = Drawing { width: plate.width, height: plate.height, marks: [:plate(plate)] }
  x = (plate.width - content.width) / 2
  y = (plate.height - content.height) / 2
  whole.place(content, x, y)
  whole
}

test "rows and columns are as large as their parts and gaps, and center what's smaller" {
  pen = Pen { color: "black" }
  stick = Drawing {
    width: 10,
    height: 2,
    marks: [line(Point { x: 0, y: 1 }, Point { x: 10, y: 1 }, pen)],
  }

  block = Drawing { width: 30, height: 20 }
  expect row([block, stick], gap: 5) == Drawing {
    width: 45,
    height: 20,
    marks: [line(Point { x: 35, y: 10 }, Point { x: 45, y: 10 }, pen)],
  }

  expect column([block, stick], gap: 5, alignment: :center) == Drawing {
    width: 30,
    height: 27,
    marks: [line(Point { x: 10, y: 26 }, Point { x: 20, y: 26 }, pen)],
  }
}
