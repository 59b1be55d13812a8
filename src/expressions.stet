// Arithmetic on numbers and names, as the tutor types it.
import ./names { Name }

pub table NamedNumber | name_as_read: Str {
  pi                  | "π"
  e                   | "e"
}

pub type Function = sin | cos | tan | atan | exp | ln | sqrt

pub type Expression =
  | number(digits: Text)  // a decimal with no sign
  | named_number(NamedNumber)
  | name(Name)  // a variable, or one of the tutor's constants
  | call(Function, Expression)
  | power(base: Expression, exponent: Expression)
  | negative(Expression)
  | product(Expression, Expression)
  | quotient(Expression, Expression)
  | sum(Expression, Expression)
  | difference(Expression, Expression)

// How tightly an expression holds together, from the loosest up.
pub type Binding = sum | product | sign | power | whole

pub fn Expression.binds(self, at_least: Binding) -> Bool {
  own: Binding = match self {
    :sum(_, _) | :difference(_, _) => :sum
    :product(_, _) | :quotient(_, _) => :product
    :negative(_) => :sign
    :power(_, _) => :power
    :number(_) | :named_number(_) | :name(_) | :call(_, _) => :whole
  }

  Int(own) >= Int(at_least)
}

// Whether it's a sum or starts with a minus.
pub fn Expression.is_sum_or_negative(self) -> Bool {
  match self {
    :sum(_, _) | :difference(_, _) | :negative(_) => true
    :product(left, _) | :quotient(left, _) => left.binds(:product) and left.is_sum_or_negative()
    :number(_) | :named_number(_) | :name(_) | :call(_, _) | :power(_, _) => false
  }
}

// Puts each of `known` in the place of its name.
pub fn Expression.replacing(self, known: Map<Name, Expression>) -> Expression {
  match self {
    :number(_) | :named_number(_) => self
    :name(name) => known.get(name) else self
    :call(function, argument) => :call(function, argument.replacing(known))
    :power(base, exponent) => :power(base.replacing(known), exponent.replacing(known))
    :negative(inner) => :negative(inner.replacing(known))
    :product(left, right) => :product(left.replacing(known), right.replacing(known))
    :quotient(left, right) => :quotient(left.replacing(known), right.replacing(known))
    :sum(left, right) => :sum(left.replacing(known), right.replacing(known))
    :difference(left, right) => :difference(left.replacing(known), right.replacing(known))
  }
}

fn Expression.operand(self, binding: Binding) -> Text {
  if @binds(binding) { "{self}" } else { "({self})" }
}

// It has just the parentheses that it needs to be read back the same.
Expression is Shown {
  fn text(self) -> Text {
    match self {
      :number(digits) => digits
      :named_number(named) => named.name
      :name(name) => "{name}"
      :call(function, argument) => "{function.name}({argument})"
      :power(base, exponent) => "{base.operand(:whole)}^{exponent.operand(:sign)}"
      :negative(inner) => "-{inner.operand(:sign)}"
      :product(left, right) => "{left.operand(:product)}*{right.operand(:sign)}"
      :quotient(left, right) => "{left.operand(:product)}/{right.operand(:sign)}"
      :sum(left, right) => "{left} + {right.operand(:product)}"
      :difference(left, right) => "{left} - {right.operand(:product)}"
    }
  }
}

// What a name stands for in a formula, if it's one of the formula's own words.
pub fn named_number_called(name: Name) -> NamedNumber? {
  try NamedNumber.all.first_where(
    each => name.base == each.name_as_read and name.subscript.is_empty()
  )
}

pub fn function_called(name: Name) -> Function? {
  if name.subscript.is_empty() { Function.from_name(name.base) } else { none }
}
