test "a line breaks outside parentheses if it can, and always makes progress" {
  pieces = [0, 1, 0, 1, 1].map(depth => Piece { picture: Drawing { width: 93 }, axis: 0, depth })
  expect line_length(pieces, room: 500, gap: 7) == 5
  expect line_length(pieces, room: 400, gap: 7) == 2
  expect line_length(pieces, room: 10, gap: 7) == 1
}
