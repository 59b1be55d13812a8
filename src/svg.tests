test "each kind of mark becomes an element, and text can't become markup" {
  corner = Point { x: 1, y: 2 }
  marks: List<Mark> = [
    :plate(Plate { corner, width: 8, height: 6, radius: 3, fill: "#abc" }),
    drawing.line(corner, Point { x: 3, y: 4 }, Pen { color: "red", is_dashed: true }),
    :lettering(Lettering {
      text: "<b>",
      start: corner,
      width: 9,
      size: 7,
      slant: :upright,
      color: "red",
    }),
  ]
  file = document(Drawing { width: 20, height: 10, marks }, "Q & A")
  expect file.starts_with(`<svg xmlns="http://www.w3.org/2000/svg" width="20" height="10" `)
  expect file.lines()[1..] == [
    `<title>Q &amp; A</title>`,
    `<rect width="20" height="10" fill="white"/>`,
    `<rect x="1" y="2" width="8" height="6" rx="3" fill="#abc" stroke="none"/>`,
    `<path d="M1 2C1 2 3 4 3 4" stroke="red" stroke-width="1.0" stroke-dasharray="4 5"/>`,
    `<text x="1" y="2" font-size="7" fill="red" textLength="9" lengthAdjust="spacingAndGlyphs">&lt;b&gt;</text>`,
    `</svg>`,
  ]
}
