// Works an expression out, given the values of its names.
import ./decimals
import ./expressions { Expression }
import ./names { Name }
import ./values { NoValue, Value }

// How large the parts of an expression may be. What the tutor types has to stay within 10^308, but
// the parts of a derivative are the program's own choice.
pub type Parts = limited | any_size

// `known` has to have every name in the expression.
pub fn value_of(expression: Expression, known: Map<Name, Value>, parts: Parts) -> Value {
  value = match expression {
    :number(digits) => decimals.value_of(digits)
    :named_number(:pi) => values.pi()
    :named_number(:e) => values.one.through(:exp)
    :name(name) => known.get(name) else panic("every name has a value")
    :call(function, argument) => value_of(argument, known, parts).through(function)
    :power(base, exponent) => value_of(base, known, parts).raised(value_of(exponent, known, parts))
    :negative(inner) => value_of(inner, known, parts).negated()
    :product(left, right) => value_of(left, known, parts).times(value_of(right, known, parts))
    :quotient(left, right) => value_of(left, known, parts).over(value_of(right, known, parts))
    :sum(left, right) => value_of(left, known, parts).plus(value_of(right, known, parts))
    :difference(left, right) =>
      value_of(left, known, parts).plus(value_of(right, known, parts).negated())
  }

  if parts == :limited and value.is_too_large() { fail NoValue.too_large }
  value
}
