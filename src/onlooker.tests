// Reads the mathematics in a finished drawing back, from where its marks are and what they look
// like. It knows nothing of tokens, or of the order in which the marks were drawn.
import ./drawing { Drawing, Lettering, Mark, Point }

// How far a fraction reaches above and below its bar.
const reach = 28

data Bar { left: Int, right: Int, y: Int }

fn bar_of(mark: Mark) -> Bar? {
  :curve(points, _) = mark else return none
  if not points.all(point => point.y == points[0].y) { return none }
  Bar { left: points[0].x, right: points[3].x, y: points[0].y }
}

fn Bar.is_level_with(self, point: Point) -> Bool { (point.y - @y).abs() < reach }

fn Bar.has(self, point: Point) -> Bool { @is_level_with(point) and @left <= point.x < @right }

fn letterings(picture: Drawing) -> List<Lettering> {
  picture.marks.filter_map(mark => if mark is :lettering(each) { each } else { none })
}

// Small upright text is a subscript, as in x_1.
fn spelling(lettering: Lettering) -> Text {
  is_subscript = lettering.slant == :upright and lettering.size < 16 and lettering.text != ","
  if is_subscript { "_{lettering.text}" } else { lettering.text }
}

fn left_to_right(texts: [Lettering]) -> Text {
  texts.sorted_by(text => text.start.x).map(text => spelling(text)).join("")
}

fn Bar.fraction(self, texts: [Lettering]) -> Text {
  above = texts.filter(text => @has(text.start) and text.start.y < @y)
  below = texts.filter(text => @has(text.start) and text.start.y >= @y)
  "{left_to_right(above)}/{left_to_right(below)}"
}

// A stroke in the text's own color that's most of a fraction's height, and bulges to one side.
fn Bar.parenthesis(self, mark: Mark, texts: [Lettering]) -> (Int, Text)? {
  :curve([top, upper, lower, bottom], pen) = mark else return none
  is_tall = @is_level_with(top) and @is_level_with(bottom) and top.y < @y - 20 < @y + 20 < bottom.y
  is_visible = pen.weight >= 1.0 and texts.any(text => text.color == pen.color)
  if not is_tall or not is_visible or top.x != bottom.x { return none }
  if max(upper.x, lower.x) < top.x - 4 { return (top.x, "(") }
  if min(upper.x, lower.x) > top.x + 4 { return (top.x, ")") }
  none
}

// Each line that has a fraction on it, from the top down, as in "dz/dt=(∂z/∂x+∂z/∂y)du/dt".
pub fn lines_of(picture: Drawing) -> List<Text> {
  bars = picture.marks.filter_map(mark => bar_of(mark))
  all_texts = letterings(picture)
  var lines = List<Text>()
  for y in Set.of(bars.map(bar => bar.y)).keys().sorted() {
    level = bars.filter(bar => bar.y == y)
    texts = all_texts.filter(text => level[0].is_level_with(text.start))
    var pieces = level.map(bar => (bar.left, bar.fraction(texts)))
    pieces.append(picture.marks.filter_map(mark => level[0].parenthesis(mark, texts)))
    for text in texts {
      if not level.any(bar => bar.has(text.start)) { pieces.push((text.start.x, spelling(text))) }
    }

    lines.push(pieces.sorted().map(((_, piece)) => piece).join(""))
  }

  lines
}

// A printed formula as it should look when it's drawn, with no spaces, dots or braces.
pub fn as_drawn(printed: Str) -> Text {
  printed.replace(" ", "").replace("·", "").replace(`_{`, "").replace("}", "")
}

fn start_of(mark: Mark) -> Point {
  match mark {
    :lettering(lettering) => lettering.start
    :plate(plate) => plate.corner
    :curve(points, _) => points[0]
  }
}

// What's in a page's right-hand column, from one numbered heading down to the next.
pub fn step_of(page: Drawing, number: Int) -> Drawing {
  texts = letterings(page)
  heading = texts.first_where(text => text.text.starts_with("{number}. ")) else return Drawing {}
  next = texts.first_where(text => text.text.starts_with("{number + 1}. "))
  bottom = next?.start.y else page.height
  marks = page.marks.filter(mark => {
    start_of(mark).x >= heading.start.x and heading.start.y < start_of(mark).y < bottom
  })

  Drawing { ..page, marks }
}
