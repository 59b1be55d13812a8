// Sets an expression as a textbook would: with raised powers, stacked fractions, and no *.
import ./drawing { Color, Drawing, Pen, Point }
import ./expressions { Expression }
import ./pieces { Piece, beside, level }
import ./typeset

// The color and size of type.
pub data Face { color: Color, size: Int = typeset.math_size }

const smallest_size = 11

fn Face.word(self, text: Str) -> Piece { level(typeset.words(text, @size, @color)) }

fn Face.operator(self, operator: typeset.Operator) -> Piece {
  level(typeset.operator(operator, @size, @color))
}

fn Face.stroke(self, from: (Int, Int), to: (Int, Int)) -> drawing.Mark {
  drawing.line(Point { x: from.0, y: from.1 }, Point { x: to.0, y: to.1 }, Pen { color: @color })
}

pub fn Face.enclosed(self, take inner: Piece) -> Piece {
  height = inner.picture.height
  if height <= 2 * @size { return beside([@word("("), inner, @word(")")], gap: 1) }
  left = Piece { picture: typeset.parenthesis(:left, @color, height), axis: inner.axis }
  right = Piece { picture: typeset.parenthesis(:right, @color, height), axis: inner.axis }
  beside([left, inner, right], gap: 1)
}

fn Face.stacked(self, take above: Drawing, take below: Drawing) -> Piece {
  width = max(above.width, below.width) + 6
  axis = above.height + 1
  var picture = Drawing { width }
  picture.place(above, (width - above.width) / 2, 0)
  picture.marks.push(@stroke((1, axis), (width - 1, axis)))
  picture.place(below, (width - below.width) / 2, axis + 1)
  Piece { picture, axis }
}

fn Face.root(self, take inner: Piece) -> Piece {
  var picture = Drawing {}
  picture.place(take inner.picture, 14, 3)
  picture.width += 3
  hook = (1, picture.height - @size * 6 / 10)
  foot = (6, picture.height - @size / 5)
  picture.marks.extend([
    @stroke(hook, foot),
    @stroke(foot, (12, 2)),
    @stroke((12, 2), (picture.width - 1, 2)),
  ])
  Piece { picture, axis: inner.axis + 3 }
}

fn Face.raised(self, take base: Piece, exponent: Expression) -> Piece {
  small = Face { ..self, size: max(@size * 7 / 10, smallest_size) }
  above = if exponent is :quotient(top, bottom) and top.binds(:whole) and bottom.binds(:whole) {
    beside([small.set(top), small.word("/"), small.set(bottom)], gap: 1).picture
  } else {
    small.set(exponent).picture
  }

  drop = max(above.height - @size * 9 / 10, 0)
  var picture = Drawing {}
  picture.place(take base.picture, 0, drop)
  picture.place(above, picture.width + 1, 0)
  Piece { picture, axis: base.axis + drop }
}

fn Face.applied(self, take function: Piece, argument: Expression) -> Piece {
  beside([function, @enclosed(@set(argument))], gap: 1)
}

fn Face.power(self, base: Expression, exponent: Expression) -> Piece {
  match base {
    :call(function, argument) if function is :sin | :cos | :tan and exponent is :number(_) =>
      @applied(@raised(@word(function.name), exponent), argument)
    :number(_) | :named_number(_) | :name(_) => @raised(@set(base), exponent)
    else => @raised(@enclosed(@set(base)), exponent)
  }
}

// Returns the rest of a product or quotient that starts with a minus.
fn without_minus(expression: Expression) -> Expression? {
  match expression {
    :negative(rest) => rest
    :product(left, right) => :product(try without_minus(left), right)
    :quotient(left, right) => :quotient(try without_minus(left), right)
    else => none
  }
}

// Whether a name of several letters stands at this end of a product, where it could run together
// with its neighbor.
fn has_word_at(side: typeset.Side, factor: Expression) -> Bool {
  match factor {
    :name(name) => name.base.replace("′", "").char_count() > 1
    :power(inner, _) | :negative(inner) => has_word_at(side, inner)
    :product(left, right) => has_word_at(side, if side == :left { left } else { right })
    else => false
  }
}

fn first_factor(expression: Expression) -> Expression {
  if expression is :product(left, _) { first_factor(left) } else { expression }
}

fn starts_with_fraction(factor: Expression) -> Bool { first_factor(factor) is :quotient(_, _) }

// Whether it would read as more digits of the factor before it, or make a mixed number with it.
fn starts_like_a_number(factor: Expression) -> Bool {
  first_factor(factor) is :number(_) | :quotient(_, _) | :power(:number(_), _)
}

fn Face.product(self, left: Expression, right: Expression) -> Piece {
  first = if left.binds(:product) { @set(left) } else { @enclosed(@set(left)) }
  gap = @size / 7
  if left is :number(_) | :negative(:number(_)) and right is :power(:number("10"), _) {
    return beside([first, @operator(:cross), @set(right)], gap)
  }

  if starts_like_a_number(right) or has_word_at(:right, left) or has_word_at(:left, right) {
    return beside([first, @operator(:dot), @operand(right)], gap)
  }

  beside([first, @operand(right)], gap)
}

// What follows an operator is in parentheses if it's a sum or starts with a minus.
fn Face.operand(self, expression: Expression) -> Piece {
  if expression.is_sum_or_negative() { @enclosed(@set(expression)) } else { @set(expression) }
}

// The terms of a sum. Each but the first begins with its sign, where a line may break.
pub fn Face.terms(self, expression: Expression) -> List<Piece> {
  (:sum(left, right) | :difference(left, right)) = expression else return [@set(expression)]
  sign = @operator(if expression is :sum(_, _) { :plus } else { :minus })
  var terms = @terms(left)
  terms.push(beside([sign, @operand(right)], gap: @size / 4))
  terms
}

pub fn Face.set(self, expression: Expression) -> Piece {
  match expression {
    :number(digits) => @word(digits)
    :named_number(named) => level(typeset.words(named.name_as_read, @size, @color, :italic))
    :name(name) => level(typeset.name_at_size(name, @size, @color))
    :call(:sqrt, argument) => @root(@set(argument))
    :call(function, argument) => @applied(@word(function.name), argument)
    :power(base, exponent) => @power(base, exponent)
    :negative(inner) => {
      gap = if starts_with_fraction(inner) { @size / 5 } else { 1 }
      beside([@operator(:minus), @operand(inner)], gap)
    }
    :product(left, right) => @product(left, right)
    :quotient(_, _) if without_minus(expression) is some(rest) => @set(:negative(rest))
    :quotient(above, below) => @stacked(@set(above).picture, @set(below).picture)
    :sum(_, _) | :difference(_, _) => beside(@terms(expression), gap: @size / 4)
  }
}
