test "each kind of mark becomes an element, and text can't become markup" {
  corner = Point { x: 1, y: 2 }
  marks: List<Mark> = [
    :plate(Plate { corner, width: 8, height: 6, radius: 3, fill: "#abc" }),
    drawing.line(corner, Point { x: 3, y: 4 }, Pen { color: "red", is_dashed: true }),
    :lettering(Lettering {
      text: "<b>",
      start: corner,
      width: 9,
      size: 7,
      slant: :upright,
      color: "red",
    }),
  ]
  file = document(Drawing { width: 20, height: 10, marks }, "Q & A")
  expect file.starts_with(`<svg xmlns="http://www.w3.org/2000/svg" width="20" height="10" `)
  expect file.lines()[1..] == [
    `<title>Q &amp; A</title>`,
    `<rect width="20" height="10" fill="white"/>`,
    `<rect x="1" y="2" width="8" height="6" rx="3" fill="#abc" stroke="none"/>`,
    `<path d="M1 2C1 2 3 4 3 4" stroke="red" stroke-width="1.0" stroke-dasharray="4 5"/>`,
    `<text x="1" y="2" font-size="7" fill="red" textLength="9" lengthAdjust="spacingAndGlyphs">&lt;b&gt;</text>`,
    `</svg>`,
  ]
}

test "a curve keeps its bends and isn't filled, and italic text keeps its letters" {
  points = [
    Point { x: 9, y: 3 },
    Point { x: -1, y: 16 },
    Point { x: 0, y: 40 },
    Point { x: 8, y: 53 },
  ]
  marks: List<Mark> = [
    :curve(points, Pen { color: "red", weight: 1.3 }),
    :lettering(Lettering {
      text: "∂<",
      start: points[0],
      width: 9,
      size: 7,
      slant: :italic,
      color: "red",
    }),
  ]
  file = document(Drawing { width: 20, height: 60, marks }, "")
  expect file.lines()[0].contains(` viewBox="0 0 20 60" `)
    and file.lines()[0].contains(` fill="none" `)
  expect file.lines()[3..] == [
    `<path d="M9 3C-1 16 0 40 8 53" stroke="red" stroke-width="1.3" stroke-dasharray="none"/>`,
    `<text x="9" y="3" font-size="7" fill="red" textLength="9" lengthAdjust="spacingAndGlyphs"><tspan font-style='italic'>∂&lt;</tspan></text>`,
    `</svg>`,
  ]
}
