// How an equation is set, whether it's the chain rule or a line of the working.
import ./drawing { Color, Drawing }
import ./notation
import ./palette
import ./pieces { Piece, beside, glyphs_of, level, wrapped }
import ./problem { Branch, Problem }
import ./typeset { Operator }

// An equation goes on to another line before it passes this width, if it has a sign to break at.
pub const line_width = 600

pub const gap = 7

// The two differ only in this. The working has a dot between its factors, since numbers would run
// together. The rule's factors are all fractions and need none, so it parts its terms by leaving
// more room around each = and +.
pub table Spacing | has_dots: Bool | around_sign: Int | after_left_side: Int {
  rule            | false          | 3                | 4
  working         | true           | 0                | 0
}

pub fn derivative(problem: Problem, branch: Branch, color: Color) -> Drawing {
  typeset.derivative(notation.of_branch(problem, branch), color)
}

pub fn question(problem: Problem) -> Drawing {
  typeset.derivative(notation.of_question(problem), palette.ink)
}

pub fn Spacing.sign(self, operator: Operator, color: Color = palette.ink) -> Piece {
  claim result.picture.glyphs() == [:text(operator.text)]

  var picture = Drawing {}
  picture.place(typeset.operator(operator, typeset.math_size, color), @around_sign, 0)
  picture.width += @around_sign
  level(picture)
}

pub fn Spacing.after_sign(
  self,
  operator: Operator,
  take piece: Piece,
  color: Color = palette.ink,
) -> Piece {
  beside([@sign(operator, color), piece], gap)
}

pub fn Spacing.product(self, take factors: List<Piece>, color: Color) -> Piece {
  var parts = List<Piece>()
  for factor in take factors {
    if @has_dots and not parts.is_empty() { parts.push(@sign(:dot, color)) }
    parts.push(factor)
  }

  beside(parts, gap)
}

// Each term follows its = or +, and is above its path's number. The numbers are level.
pub fn Spacing.numbered_terms(self, take terms: List<Piece>) -> List<Piece> {
  below_axis = terms.map(term => term.picture.height - term.axis).max() else 0
  var right = List<Piece>()
  for path, term in take terms {
    axis = term.axis
    parts = [Drawing { ..take term.picture, height: axis + below_axis }, typeset.badge(path)]
    numbered = Piece { picture: drawing.column(parts, gap: 2, alignment: :center), axis }
    right.push(@after_sign(if path == 0 { :equals } else { :plus }, numbered))
  }

  right
}

// The right side begins with its =, and may break before any of its pieces.
pub fn Spacing.equation(self, take left: Drawing, take right: List<Piece>) -> Piece {
  claim result.picture.glyphs() == (old left).glyphs() + glyphs_of(old right)

  between = gap + @after_left_side
  lines = wrapped(right, line_width - left.width - between, gap)
  beside([level(left), lines], between)
}
