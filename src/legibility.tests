// Looks at a finished drawing as a reader would, and knows nothing of how it was laid out.
import ./drawing { Drawing, Lettering, Plate, Point }

data Ink { text: Text, left: Int, top: Int, right: Int, bottom: Int }

fn ink_of(lettering: Lettering) -> Ink {
  Lettering { text, start, width, size, .. } = lettering
  Ink {
    text,
    left: start.x,
    top: start.y - size * 7 / 10,
    right: start.x + width,
    bottom: start.y + size / 5,
  }
}

fn Ink.overlaps(self, other: Ink) -> Bool {
  @left < other.right and other.left < @right and @top < other.bottom and other.top < @bottom
}

fn Ink.is_within(self, other: Ink) -> Bool {
  other.left <= @left and @right <= other.right and other.top <= @top and @bottom <= other.bottom
}

fn outline_of(plate: Plate) -> Ink {
  Plate { corner, width, height, .. } = plate
  Ink {
    text: "",
    left: corner.x,
    top: corner.y,
    right: corner.x + width,
    bottom: corner.y + height,
  }
}

// A plate, such as a variable's circle, may only be behind the whole of a text, in another color.
fn flaw_of_plates(picture: Drawing) -> Text? {
  plates = picture.marks.filter_map(mark => if mark is :plate(plate) { plate } else { none })
  var painted = 0
  for mark in picture.marks {
    if mark is :plate(_) { painted += 1 }
    :lettering(lettering) = mark else continue
    ink = ink_of(lettering)
    var background = "#ffffff"
    for at, plate in plates {
      if not outline_of(plate).overlaps(ink) { continue }
      if at >= painted { return "a plate is painted over {ink}" }
      if not ink.is_within(outline_of(plate)) { return "a plate's edge crosses {ink}" }
      background = plate.fill
    }

    if background == lettering.color { return "{ink} has the color of its background" }
  }

  none
}

const steps = 32

fn point_along(points: [Point; 4], step: Int) -> Point {
  [a, b, c, d] = points
  (t, u) = (step, steps - step)
  Point {
    x: (u * u * u * a.x + 3 * u * u * t * b.x + 3 * u * t * t * c.x + t * t * t * d.x)
      / steps.pow(3),
    y: (u * u * u * a.y + 3 * u * u * t * b.y + 3 * u * t * t * c.y + t * t * t * d.y)
      / steps.pow(3),
  }
}

// Returns the first text that's off the drawing, on other text, under a line or hidden by a plate.
pub fn flaw(picture: Drawing) -> Text? {
  inks =
    picture.marks.filter_map(mark => if mark is :lettering(each) { ink_of(each) } else { none })
  for at, ink in inks {
    if ink.left < 0 or ink.top < 0 or ink.right > picture.width or ink.bottom > picture.height {
      return "{ink} is off the drawing"
    }

    if inks[..at].first_where(other => other.overlaps(ink)) is some(other) {
      return "{ink} is on {other}"
    }
  }

  for mark in picture.marks {
    :curve(points, _) = mark else continue
    near = inks.filter(
      ink => ink.top < points[3].y and points[0].y < ink.bottom or points[0].y >= points[3].y
    )
    for step in 0..=steps {
      Point { x, y } = point_along(points, step)
      if near.first_where(ink => ink.left < x < ink.right and ink.top < y < ink.bottom)
          is some(ink) {
        return "a line crosses {ink}"
      }
    }
  }

  flaw_of_plates(picture)
}

// All the text in a drawing, in the order that it's drawn. A fraction reads as "∂z∂x".
pub fn reading(picture: Drawing) -> Text {
  picture.marks
    .filter_map(mark => if mark is :lettering(lettering) { lettering.text } else { none })
    .join("")
}

test "each kind of flaw is noticed" {
  start = Point { x: 0, y: 20 }
  word = drawing.Mark.lettering(Lettering {
    text: "x",
    start,
    width: 30,
    size: 20,
    slant: :italic,
    color: "",
  })

  slash = drawing.line(Point { x: 9, y: 0 }, Point { x: 20, y: 40 }, drawing.Pen { color: "" })
  expect flaw(Drawing { width: 40, height: 40, marks: [word] }) is none
  expect flaw(Drawing { width: 20, height: 40, marks: [word] }) is not none
  expect flaw(Drawing { width: 40, height: 40, marks: [word, each(word, slash)] }) is not none
}

test "text that a plate hides is noticed as a flaw" {
  start = Point { x: 0, y: 20 }
  word = drawing.Mark.lettering(Lettering {
    text: "x",
    start,
    width: 30,
    size: 20,
    slant: :italic,
    color: "black",
  })

  plate = Plate { width: 40, height: 40, radius: 0, fill: "white" }
  sheet = Drawing { width: 40, height: 40 }
  expect flaw(Drawing { ..sheet, marks: [:plate(plate), word] }) is none
  expect flaw(Drawing { ..sheet, marks: [word, :plate(plate)] }) is not none

  bad = each(Plate { ..plate, width: 15 }, Plate { ..plate, fill: "black" })
  expect flaw(Drawing { ..sheet, marks: [:plate(bad), word] }) is not none
}
