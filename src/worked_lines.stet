// Draws what the tutor gave, and each line of the working.
import ./drawing { Color, Drawing, Plate }
import ./equations { line_width }
import ./expressions { Expression }
import ./names { Name }
import ./notation
import ./palette
import ./paths { Term }
import ./problem { Branch, Problem }
import ./textbook { Face, Piece, beside, level }
import ./typeset
import ./working { BranchLine, Factor }

const gap = 7
const plain = Face { color: palette.ink }

// Sets pieces on one axis, and goes on to another line before passing `room`.
fn wrapped(take pieces: List<Piece>, room: Int, gap_between: Int) -> List<Piece> {
  var lines = List<Piece>(), line = List<Piece>(), width = 0
  for piece in take pieces {
    if not line.is_empty() and width + piece.picture.width > room {
      lines.push(beside(replace(edit line, []), gap_between))
      width = 0
    }

    width += piece.picture.width + gap_between
    line.push(piece)
  }

  lines.push(beside(line, gap_between))
  lines
}

fn one_below_another(take lines: List<Piece>) -> Piece {
  Piece { axis: lines[0].axis, picture: drawing.column(lines.map(line => line.picture), gap: 10) }
}

// The right side may break before any of its pieces.
fn equation(take left: Drawing, take right: List<Piece>) -> Piece {
  lines = wrapped(right, line_width - left.width - gap, gap)
  beside([level(left), one_below_another(lines)], gap)
}

fn step(expression: Expression, color: Color) -> List<Piece> {
  face = Face { color }
  var pieces = face.terms(expression)
  pieces.insert(0, beside([face.operator(:equals), pieces.remove(0)], gap))
  pieces
}

fn named(name: Name, expression: Expression) -> Piece {
  equation(typeset.name(name, palette.ink), step(expression, palette.ink))
}

fn symbol(problem: Problem, branch: Branch, color: Color) -> Drawing {
  typeset.derivative(notation.of_branch(problem, branch), color)
}

// Short equations share a line.
fn spaced(take all: List<Piece>) -> Drawing {
  one_below_another(wrapped(all, line_width, gap_between: 44)).picture
}

pub fn formulas(problem: Problem) -> Drawing {
  spaced(problem.givens.formulas.map((name, formula) => named(name, formula.expression())))
}

// Such as "Constants: n, R".
pub fn constants(listed: [Name]) -> Drawing {
  var pieces: List<Piece> = [
    level(typeset.symbol(if listed.size == 1 { "Constant:" } else { "Constants:" }, palette.ink)),
  ]

  for at, name in listed {
    var parts: List<Drawing> = [typeset.name(name, palette.ink)]
    if at < listed.size - 1 { parts.push(typeset.symbol(",", palette.ink)) }
    pieces.push(level(drawing.row(parts, gap: 1)))
  }

  one_below_another(wrapped(pieces, line_width, gap)).picture
}

fn position(problem: Problem, name: Name) -> Int {
  problem.variables.find_where(each => each.name == name) else panic("a point's names are checked")
}

pub fn point(problem: Problem) -> Drawing {
  spaced(problem.givens.point.map((quantity, amount) => match quantity {
    :value(name) => named(name, amount.expression())
    :rate(function, input) => {
      branch = Branch { function: position(problem, function), input: position(problem, input) }
      equation(symbol(problem, branch, palette.ink), step(amount.expression(), palette.ink))
    }
  }))
}

pub fn values(listed: [(Name, Expression)]) -> Drawing {
  spaced(listed.map(((name, value)) => named(name, value)))
}

// As in the network, a branch has its path's color if it's on just one.
fn color_of(branch: Branch, terms: [Term]) -> Color {
  if terms.count(term => term.has(branch)) > 1 { return palette.ink }
  palette.of_path(terms.find_where(term => term.has(branch)) else panic("it's in a term"))
}

pub fn branches(problem: Problem, terms: [Term], lines: [BranchLine]) -> Drawing {
  one_below_another(lines.map(line => {
    color = color_of(line.branch, terms)
    var right = step(line.derivative, color)
    if line.value is some(value) { right.append(step(value, color)) }

    // The only branch is the only term too, which may not be written again.
    if terms is [[_]] { right.push(level(typeset.badge(0))) }
    equation(symbol(problem, line.branch, color), right)
  })).picture
}

fn product(problem: Problem, products: [List<Factor>], path: Int) -> Piece {
  face = Face { color: palette.of_path(path) }
  var pieces = List<Piece>()
  for factor in products[path] {
    if not pieces.is_empty() { pieces.push(face.operator(:dot)) }
    pieces.push(match factor {
      :symbol(branch) => level(symbol(problem, branch, face.color))
      :worked(known) if working.needs_parentheses(known, products) => face.enclosed(face.set(known))
      :worked(known) => face.set(known)
    })
  }

  beside(pieces, gap)
}

// Each term follows its = or +, and is above its path's number. The numbers are level.
fn numbered_terms(problem: Problem, products: [List<Factor>]) -> List<Piece> {
  terms = List.filled_by(products.size, path => product(problem, products, path))
  depth = terms.map(term => term.picture.height - term.axis).max() else 0
  var pieces = List<Piece>()
  for path, term in take terms {
    Piece { picture, axis } = take term
    parts = [Drawing { ..picture, height: axis + depth }, typeset.badge(path)]
    numbered = Piece { picture: drawing.column(parts, gap: 2, alignment: :center), axis }
    pieces.push(beside([plain.operator(if path == 0 { :equals } else { :plus }), numbered], gap))
  }

  pieces
}

fn answer(problem: Problem, take right: List<Piece>) -> Drawing {
  equation(typeset.derivative(notation.of_question(problem), palette.ink), right).picture
}

pub fn substituted(problem: Problem, products: [List<Factor>]) -> Drawing {
  answer(problem, numbered_terms(problem, products))
}

fn highlighted(total: Expression) -> Piece {
  Piece { picture, axis } = Face { color: palette.ink, size: 26 }.set(total)
  plate = Plate {
    width: picture.width + 24,
    height: picture.height + 8,
    radius: 6,
    fill: palette.highlight,
    border: palette.ink,
  }

  Piece { picture: drawing.on_plate(picture, plate), axis: axis + 4 }
}

// `numbers` is empty if the total stands alone.
pub fn totaled(problem: Problem, numbers: [List<Factor>], total: Expression) -> Drawing {
  var right = numbered_terms(problem, numbers)
  right.push(beside([plain.operator(:equals), highlighted(total)], gap))
  answer(problem, right)
}
