// What an exercise gives besides its dependencies: the formulas, their constants, and the point.
import ./expressions { NamedNumber, Function }
import ./formulas { Formula }
import ./names { Name }
import ./refusals { Refusal, Role }
import ./statements { Entry, Quantity }
import ./undefined

pub type Givens {
  pub readonly formulas: Map<Name, Formula> = Map(),
  pub readonly constants: Set<Name> = Set(),  // in the order that they were given
  pub readonly point: Map<Quantity, Formula> = Map(),
}

// Whether `function` has a formula with `input` in it.
pub spec fn Givens.uses(self, function: Name, input: Name) -> Bool {
  @formulas.get(function) is some(formula) and formula.names.has(input)
}

// Whether `input` is in the formula for `function`, and isn't a constant.
pub spec fn Givens.varies_with(self, function: Name, input: Name) -> Bool {
  @uses(function, input) and not @constants.has(input)
}

pub fn Givens.new() -> Givens { Givens {} }

pub fn Givens.is_empty(self) -> Bool { @formulas.is_empty() and @point.is_empty() }

pub fn Givens.add_formula(edit self, function: Name, formula: Formula) {
  if @formulas.has(function) { fail Refusal.second_formula(function) }
  @formulas[function] = formula
}

pub fn Givens.add_constants(edit self, listed: [Name]) { @constants.extend(listed) }

pub fn Givens.add_entries(edit self, entries: [Entry]) {
  for Entry { quantity, amount } in entries {
    if @point.has(quantity) { fail Refusal.second_entry(quantity) }
    @point[quantity] = amount
  }
}

pub fn Givens.names_at_point(self) -> List<Name> {
  @point.keys().flat_map(quantity => quantity.names())
}

// The names that have their own meaning, once there's a formula or point.
pub const own_words: List<Name> = NamedNumber.all.map(each => Name { base: each.name_as_read })
  + Function.all.map(each => Name { base: each.name })

const longest_spelling = "epsilon".size

// Returns the variables that `word` strings together, if it's nothing but their spellings.
fn parts_of(word: Str, by_spelling: Map<Text, Name>) -> List<Name>? {
  var parts_up_to = Map<Int, List<Name>>()
  parts_up_to[0] = []
  for start in 0..word.size {
    before = copy parts_up_to.get(start) else continue
    for end in start + 1..=min(start + longest_spelling, word.size) {
      if word.slice(start, end) is some(piece) and by_spelling.get(piece) is some(name) {
        parts_up_to[end] = before + [name]
      }
    }
  }

  try parts_up_to.get(word.size)
}

// `listed` has every name in the list.
pub fn Givens.check_names(self, listed: [Name]) {
  if @is_empty() { return }
  var letters = Map<Text, Name>()
  for name in listed {
    if own_words.has(name) { fail Refusal.own_word(name, @constants.has(name)) }
    if name.subscript.is_empty() and name.base.char_count() == 1 {
      for spelling in name.spellings() { letters[spelling] = name }
    }
  }

  for _, formula in @formulas {
    for name in formula.names {
      if name.subscript.is_empty()
          and parts_of(name.base, letters) is some(parts)
          and parts.size > 1 {
        fail Refusal.joined(name, parts)
      }
    }
  }
}

// A word that isn't `introduced` anywhere else may be a product without its *, or a misspelling.
pub fn Givens.check_words(self, introduced: Set<Name>) {
  claim succeeds == every f: Name {
    every x: Name {
      if @uses(f, x) and x.is_word() { introduced.has(x) }
    }
  }

  for _, formula in @formulas {
    for name in formula.names {
      if name.is_word() and not introduced.has(name) { fail Refusal.stray_word(name) }
    }
  }
}

pub fn Givens.check_variable(self, name: Name, role: Role) {
  if @constants.has(name) { fail Refusal.not_a_variable(name, role) }
}

pub fn Givens.check_constants(self) {
  if @constants.is_empty() { return }
  var unused = @constants
  for function, formula in @formulas {
    @check_variable(function, :defined)
    if formula.names.all(name => @constants.has(name)) { fail Refusal.only_constants(function) }
    for name in formula.names { unused.swap_remove(name) }
  }

  for name in @constants {
    if unused.has(name) { fail Refusal.unused_constant(name) }
  }
}

pub fn Givens.check_defined(self) {
  for function, formula in @formulas {
    if undefined.find(formula.expression()) is some(flaw) { fail Refusal.undefined(function, flaw) }
  }
}

// Returns none if the function's formula has no constants. The point has to give their values.
pub fn Givens.with_constants_typed(self, function: Name) -> Formula? {
  formula = @formulas[function]
  used = formula.names.filter(name => @constants.has(name))
  if used.is_empty() { return none }
  formula.with_values(Map.of(used, name => (name, @point[:value(name)].expression())))
}
