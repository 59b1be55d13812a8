// Pieces of mathematics, which are set side by side on one axis, and broken into lines.
import ./drawing { Drawing }

// `axis` is how far down its plus signs and main fraction bars are. `depth` is how many
// parentheses earlier pieces have left open, which decides where a line breaks and how it's
// indented.
pub data Piece { picture: Drawing, axis: Int, depth: Int = 0 }

const line_gap = 10
const indent_per_parenthesis = 22

pub spec fn glyphs_of(pieces: [Piece]) -> [drawing.Glyph] {
  pieces.flat_map(piece => piece.picture.glyphs())
}

// For what `typeset` draws, whose axis is its middle.
pub fn level(take picture: Drawing) -> Piece { Piece { axis: picture.height / 2, picture } }

// Sets pieces side by side, on one axis.
pub fn beside(take pieces: List<Piece>, gap: Int) -> Piece {
  claim result.picture.glyphs() == glyphs_of(old pieces)

  axis = pieces.map(piece => piece.axis).max() else 0
  depth = pieces.first()?.depth else 0
  var picture = Drawing {}, x = 0
  for piece in take pieces {
    y = axis - piece.axis
    picture.place(take piece.picture, x, y)
    x = picture.width + gap
  }

  Piece { picture, axis, depth }
}

// The whole has the first line's axis.
pub fn one_below_another(take lines: List<Piece>) -> Piece {
  claim result.picture.glyphs() == glyphs_of(old lines)

  axis = lines[0].axis
  var picture = Drawing {}, y = 0
  for line in take lines {
    x = line.depth * indent_per_parenthesis
    picture.place(take line.picture, x, y)
    y = picture.height + line_gap
  }

  Piece { picture, axis }
}

// Returns how many of the pieces go on the next line. It breaks inside as few parentheses as it
// can, and then as late as it can.
fn line_length(pieces: [Piece], room: Int, gap: Int) -> Int {
  var width = pieces[0].depth * indent_per_parenthesis + pieces[0].picture.width, best = 1
  for at in 1..pieces.size {
    if pieces[at].depth <= pieces[best].depth { best = at }
    width += gap + pieces[at].picture.width
    if width > room { return best }
  }

  pieces.size
}

// Returns the position of the piece that starts each line after the first.
fn line_breaks(pieces: [Piece], room: Int, gap: Int) -> Set<Int> {
  var breaks = Set<Int>(), done = line_length(pieces, room, gap)
  while done < pieces.size {
    breaks.add(done)
    done += line_length(pieces[done..], room, gap)
  }

  breaks
}

// Like `beside`, but goes on to another line before passing `room`.
pub fn wrapped(take pieces: List<Piece>, room: Int, gap: Int) -> Piece {
  // Breaking it into lines loses nothing.
  claim result.picture.glyphs() == glyphs_of(old pieces)

  breaks = line_breaks(pieces, room, gap)
  var lines = List<Piece>(), line = List<Piece>()
  for at, piece in take pieces {
    invariant glyphs_of(lines) + glyphs_of(line) == glyphs_of((old pieces)[..at])

    if breaks.has(at) { lines.push(beside(replace(edit line, []), gap)) }
    line.push(piece)
  }

  lines.push(beside(line, gap))
  one_below_another(lines)
}
