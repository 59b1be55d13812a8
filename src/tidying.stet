// Writes a sum of products as a textbook would.
import ./algebra { Base, Factor, Term, as_number, scaled }
import ./expressions { Expression }
import ./fractions { half, one }

// How a number that isn't whole is written. One that has no exact decimal is always a fraction.
pub type Style = fractions | decimals

fn has_names(factor: Factor) -> Bool {
  match factor.base {
    :name(_) => true
    :named_number(_) => any_has_names(factor.exponent)
    :call(_, inner) | :group(inner) => any_has_names(inner) or any_has_names(factor.exponent)
  }
}

fn any_has_names(sum: [Term]) -> Bool {
  sum.any(term => term.factors.any(factor => has_names(factor)))
}

// Powers of numbers come first in a product, then other numeric factors, then names, then the rest.
fn rank(factor: Factor) -> Int {
  if factor.base is :name(_) { return 2 }
  if has_names(factor) { return 3 }
  if factor.base is :group(inner) and as_number(inner) is not none { 0 } else { 1 }
}

fn Style.power(self, base: Base, exponent: [Term]) -> Expression {
  written: Expression = match base {
    :named_number(named) => :named_number(named)
    :name(name) => :name(name)
    :call(function, argument) => :call(function, @sum(argument))
    :group(inner) => @sum(inner)
  }

  if as_number(exponent) == one { return written }
  if as_number(exponent) == half { :call(:sqrt, written) } else { :power(written, @sum(exponent)) }
}

// Turns -y*(-x + 1) into y*(x - 1).
fn without_double_minus(take term: Term) -> Term {
  for edit factor in term.factors {
    is_plain = as_number(factor.exponent) is some(n) and (n == one or n == one.negated())
    if term.coefficient.is_negative()
        and is_plain
        and factor.base is :group(inner)
        and inner is [first, _, ..]
        and first.coefficient.is_negative() {
      factor.base = algebra.group(scaled(inner, one.negated()))
      term.coefficient = term.coefficient.negated()
    }
  }

  term
}

fn product(take factors: List<Expression>) -> Expression {
  var whole = factors.remove(0)
  for factor in take factors { whole = :product(whole, factor) }
  whole
}

// Leaves out the term's sign, and begins with a minus only if it's asked to.
fn Style.term(self, term: Term, with_minus: Bool) -> Expression {
  (top, bottom) = if self == :decimals and term.coefficient.decimal() is some(digits) {
    (digits, "1")
  } else {
    (term.coefficient.numerator.abs().decimal(), term.coefficient.denominator.decimal())
  }

  var above = List<Expression>(), below = List<Expression>()
  for factor in term.factors.sorted_by(each => rank(each)) {
    if as_number(factor.exponent) is some(n) and n.is_negative() {
      below.push(@power(factor.base, algebra.number(n.negated())))
    } else {
      above.push(@power(factor.base, factor.exponent))
    }
  }

  if top != "1" or above.is_empty() { above.insert(0, :number(top)) }
  if bottom != "1" { below.insert(0, :number(bottom)) }
  if with_minus { above[0] = :negative(copy above[0]) }
  if below.is_empty() { product(above) } else { :quotient(product(above), product(below)) }
}

pub fn Style.sum(self, sum: [Term]) -> Expression {
  var whole = Expression.number("0")
  for at, listed in sum {
    term = without_double_minus(listed)
    is_negative = term.coefficient.is_negative()
    written = @term(term, with_minus: is_negative and at == 0)
    whole = if at == 0 {
      written
    } else if is_negative {
      :difference(whole, written)
    } else {
      :sum(whole, written)
    }
  }

  whole
}
