// Reads a finished drawing's formulas and pictures back, from where its marks are and what they
// look like. It knows nothing of tokens or cells, or of the order in which the marks were drawn.
import ./drawing { Color, Drawing, Lettering, Mark, Pen, Plate, Point }

// How far a fraction reaches above and below its bar.
const reach = 28

data Bar { left: Int, right: Int, y: Int }

fn bar_of(mark: Mark) -> Bar? {
  :curve(points, _) = mark else return none
  if not points.all(point => point.y == points[0].y) { return none }
  Bar { left: points[0].x, right: points[3].x, y: points[0].y }
}

fn Bar.is_level_with(self, point: Point) -> Bool { (point.y - @y).abs() < reach }

fn Bar.has(self, point: Point) -> Bool { @is_level_with(point) and @left <= point.x < @right }

fn letterings(picture: Drawing) -> List<Lettering> {
  picture.marks.filter_map(mark => if mark is :lettering(each) { each } else { none })
}

// Small upright text is a subscript, as in x_1.
fn spelling(lettering: Lettering) -> Text {
  is_subscript = lettering.slant == :upright and lettering.size < 16 and lettering.text != ","
  if is_subscript { "_{lettering.text}" } else { lettering.text }
}

fn left_to_right(texts: [Lettering]) -> Text {
  texts.sorted_by(text => text.start.x).map(text => spelling(text)).join("")
}

fn Bar.fraction(self, texts: [Lettering]) -> Text {
  above = texts.filter(text => @has(text.start) and text.start.y < @y)
  below = texts.filter(text => @has(text.start) and text.start.y >= @y)
  "{left_to_right(above)}/{left_to_right(below)}"
}

// A stroke in the text's own color that's most of a fraction's height, and bulges to one side.
fn Bar.parenthesis(self, mark: Mark, texts: [Lettering]) -> (Int, Text)? {
  :curve([top, upper, lower, bottom], pen) = mark else return none
  is_tall = @is_level_with(top) and @is_level_with(bottom) and top.y < @y - 20 < @y + 20 < bottom.y
  is_visible = pen.weight >= 1.0 and texts.any(text => text.color == pen.color)
  if not is_tall or not is_visible or top.x != bottom.x { return none }
  if max(upper.x, lower.x) < top.x - 4 { return (top.x, "(") }
  if min(upper.x, lower.x) > top.x + 4 { return (top.x, ")") }
  none
}

// Each line that has a fraction on it, from the top down, as in "dz/dt=(∂z/∂x+∂z/∂y)du/dt".
pub fn lines_of(picture: Drawing) -> List<Text> {
  bars = picture.marks.filter_map(mark => bar_of(mark))
  all_texts = letterings(picture)
  var lines = List<Text>()
  for y in Set.of(bars.map(bar => bar.y)).keys().sorted() {
    level = bars.filter(bar => bar.y == y)
    texts = all_texts.filter(text => level[0].is_level_with(text.start))
    var pieces = level.map(bar => (bar.left, bar.fraction(texts)))
    pieces.append(picture.marks.filter_map(mark => level[0].parenthesis(mark, texts)))
    for text in texts {
      if not level.any(bar => bar.has(text.start)) { pieces.push((text.start.x, spelling(text))) }
    }

    lines.push(pieces.sorted().map(((_, piece)) => piece).join(""))
  }

  lines
}

// A printed formula as it should look when it's drawn, with no spaces, dots or braces.
pub fn as_drawn(printed: Str) -> Text {
  printed.replace(" ", "").replace("·", "").replace(`_{`, "").replace("}", "")
}

fn start_of(mark: Mark) -> Point {
  match mark {
    :lettering(lettering) => lettering.start
    :plate(plate) => plate.corner
    :curve(points, _) => points[0]
  }
}

// What's in a page's right-hand column, from one numbered heading down to the next.
pub fn step_of(page: Drawing, number: Int) -> Drawing {
  texts = letterings(page)
  heading = texts.first_where(text => text.text.starts_with("{number}. ")) else return Drawing {}
  next = texts.first_where(text => text.text.starts_with("{number + 1}. "))
  bottom = next?.start.y else page.height
  marks = page.marks.filter(mark => {
    start_of(mark).x >= heading.start.x and heading.start.y < start_of(mark).y < bottom
  })

  Drawing { ..page, marks }
}

fn plates(picture: Drawing) -> List<Plate> {
  picture.marks.filter_map(mark => if mark is :plate(plate) { plate } else { none })
}

fn covers(plate: Plate, point: Point) -> Bool {
  0 < point.x - plate.corner.x < plate.width and 0 < point.y - plate.corner.y < plate.height
}

// What's on the panel that has this heading.
pub fn panel_of(page: Drawing, heading: Str) -> Drawing {
  title = letterings(page).first_where(text => text.text == heading) else panic("it has a heading")
  panel = plates(page).first_where(plate => covers(plate, title.start)) else panic("it has a panel")
  Drawing { ..page, marks: page.marks.filter(mark => covers(panel, start_of(mark))) }
}

// A circle or a square with some text in it: a variable, or a path's number.
pub data Shape { text: Text, is_square: Bool, fill: Color, top: Point, bottom: Point }

// Returns them from the top down, and then from left to right.
pub fn shapes_of(picture: Drawing) -> List<Shape> {
  texts = letterings(picture)
  shapes = plates(picture).map(plate => {
    top = Point { x: plate.corner.x + plate.width / 2, y: plate.corner.y }
    Shape {
      text: left_to_right(texts.filter(text => covers(plate, text.start))).trim_prefix("_"),
      is_square: plate.radius < plate.height / 4,
      fill: plate.fill,
      top,
      bottom: Point { ..top, y: top.y + plate.height },
    }
  })

  shapes.sorted_by(shape => (shape.top.y, shape.top.x))
}

// The number that hangs below a variable, if it has one.
pub fn number_below(shapes: [Shape], variable: Shape) -> Shape? {
  try shapes.first_where(shape => {
    shape.top.x == variable.bottom.x and 0 < shape.top.y - variable.bottom.y < 10
  })
}

// An unbroken line down from a variable, with the labels that it runs through.
pub data Line { labels: Text, end: Shape, pen: Pen }

fn strokes_from(picture: Drawing, start: Point) -> List<(Point, Pen)> {
  picture.marks.filter_map(mark => {
    if mark is :curve(points, pen) and points[0] == start { (points[3], pen) } else { none }
  })
}

// Returns them in the order of their ends, from left to right.
pub fn lines_from(picture: Drawing, shapes: [Shape], variable: Shape) -> List<Line> {
  bars = picture.marks.filter_map(mark => bar_of(mark))
  texts = letterings(picture)
  var lines = List<Line>()
  for (first_end, pen) in strokes_from(picture, variable.bottom) {
    var at = copy first_end, labels = ""
    while not shapes.any(shape => shape.top == at) {
      if bars.first_where(bar => bar.y == at.y + reach and bar.left < at.x < bar.right)
          is some(bar) {
        labels.add(bar.fraction(texts))
        at.y += 2 * reach
      }

      [(next, next_pen)] = strokes_from(picture, at) else panic("a line breaks off or forks")
      if next_pen != pen { panic("a line changes its pen") }
      at = copy next
    }

    lines.append(shapes.filter(shape => shape.top == at).map(end => Line { labels, end, pen }))
  }

  lines.sorted_by(line => line.end.top.x)
}

// The color of the fraction that's nearest above a path's number.
pub fn color_above(picture: Drawing, number: Shape) -> Color {
  above = letterings(picture).filter(text => 0 < number.top.y - text.start.y < 2 * reach)
  nearest = above.min_by(text => (text.start.x - number.top.x).abs()) else panic("it has a term")
  nearest.color
}
