// What an exercise gives besides its dependencies: the formulas, their constants, and the point.
import ./formulas { Formula }
import ./names { Name }
import ./refusals { Refusal }
import ./statements { Entry, Quantity }

pub type Givens {
  pub readonly formulas: Map<Name, Formula> = Map(),
  pub readonly constants: Set<Name> = Set(),  // in the order that they were given
  pub readonly point: Map<Quantity, Formula> = Map(),
}

// Whether `function` has a formula with `input` in it.
pub spec fn Givens.uses(self, function: Name, input: Name) -> Bool {
  @formulas.get(function) is some(formula) and formula.names.has(input)
}

// Whether `input` is in the formula for `function`, and isn't a constant.
pub spec fn Givens.varies_with(self, function: Name, input: Name) -> Bool {
  @uses(function, input) and not @constants.has(input)
}

pub fn Givens.new() -> Givens { Givens {} }

pub fn Givens.is_empty(self) -> Bool { @formulas.is_empty() and @point.is_empty() }

pub fn Givens.add_formula(edit self, function: Name, formula: Formula) {
  if @formulas.has(function) { fail Refusal.second_formula(function) }
  @formulas[function] = formula
}

pub fn Givens.add_constants(edit self, listed: [Name]) { @constants.extend(listed) }

pub fn Givens.add_entries(edit self, entries: [Entry]) {
  for Entry { quantity, amount } in entries {
    if @point.has(quantity) { fail Refusal.second_entry(quantity) }
    @point[quantity] = amount
  }
}

pub fn Givens.names_at_point(self) -> List<Name> {
  @point.keys().flat_map(quantity => quantity.names())
}

// Returns none if the function's formula has no constants. The point has to give their values.
pub fn Givens.with_constants_typed(self, function: Name) -> Formula? {
  formula = @formulas[function]
  used = formula.names.filter(name => @constants.has(name))
  if used.is_empty() { return none }
  formula.with_values(Map.of(used, name => (name, @point[:value(name)].expression())))
}
