// Finds a part of a formula that makes it undefined at every point. It looks only at numeric
// parts, which have no variable or constant.
import ./algebra
import ./evaluation
import ./expressions { Expression, Function }
import ./tidying { Style }

pub type Flaw = no_value(part: Expression) | zero_divisor(Expression)

// It follows "its formula".
Flaw is Shown {
  fn text(self) -> Text {
    match self {
      :no_value(part) => "has {part}"
      :zero_divisor(:number(digits)) => "divides by {digits}"
      :zero_divisor(divisor) => "divides by {divisor}, which is 0"
    }
  }
}

// Combines its numbers exactly, so that a small difference between them isn't taken for noise. That
// could hide a flaw, so the part has to have been checked.
fn combined(part: Expression) -> Expression { Style.fractions.sum(algebra.of(part)) }

// A part that's too large or too inexact to work out may well be defined.
fn is_undefined(step: Expression) -> Bool {
  _ = evaluation.value_of(step, Map(), :any_size) catch cause { return cause == :undefined }
  false
}

// It's safe in any step, which spares most formulas the arithmetic.
fn is_positive_number(part: Expression) -> Bool {
  part is :named_number(_) or (part is :number(digits) and digits.bytes.any(c => c is '1'..='9'))
}

fn check_call(function: Function, argument: Expression) {
  if not is_positive_number(argument) and is_undefined(:call(function, combined(argument))) {
    fail Flaw.no_value(:call(function, argument))
  }
}

fn check_power(base: Expression, exponent: Expression) {
  if not is_positive_number(base) and is_undefined(:power(combined(base), combined(exponent))) {
    fail Flaw.no_value(:power(base, exponent))
  }
}

fn check_divisor(divisor: Expression) {
  if not is_positive_number(divisor) and is_undefined(:quotient(:number("1"), combined(divisor))) {
    fail Flaw.zero_divisor(divisor)
  }
}

type Kind = numeric | with_names

// Returns the part's kind, or fails with its innermost flaw. One pass does both, since a step is
// checked only if its operands are numeric.
fn checked_kind(part: Expression) -> Kind {
  match part {
    :number(_) | :named_number(_) => :numeric
    :name(_) => :with_names
    :negative(inner) => checked_kind(inner)
    :call(function, argument) => {
      kind = checked_kind(argument)
      if kind == :numeric { check_call(function, argument) }
      kind
    }
    :power(a, b) | :product(a, b) | :quotient(a, b) | :sum(a, b) | :difference(a, b) => {
      (left, right) = (checked_kind(a), checked_kind(b))
      kind: Kind = if left == :numeric and right == :numeric { :numeric } else { :with_names }
      if part is :quotient(_, _) and right == :numeric { check_divisor(b) }
      if part is :power(_, _) and kind == :numeric { check_power(a, b) }
      kind
    }
  }
}

pub fn find(formula: Expression) -> Flaw? {
  _ = checked_kind(formula) catch flaw { return flaw }
  none
}
