// Which names depend on which. It's kept while the statements are read, when nobody knows yet
// whether a name is a variable or a constant.
import ./names { Name }
import ./refusals { Refusal }

const most_dependencies = 1_000_000

// A function and one of its inputs, by their numbers.
pub data Pair { function: Int, input: Int }

// A name's number is its position in `names`. Both sets are in order of first mention, which
// decides the order of terms, subscripts and mistakes.
pub type Dependencies {
  pub readonly names: Set<Name> = Set(),
  pub readonly pairs: Set<Pair> = Set(),
}
  claim every pair in @pairs {
    0 <= pair.function < @names.size and 0 <= pair.input < @names.size
  }
  claim @pairs.size <= 1_000_000

pub fn Dependencies.new() -> Dependencies { Dependencies {} }

pub spec fn Dependencies.lists(self, function: Name, input: Name) -> Bool {
  @names.position(function) is some(from)
    and @names.position(input) is some(to)
    and @pairs.has(Pair { function: from, input: to })
}

pub spec fn Dependencies.has_inputs(self, function: Name) -> Bool {
  any input: Name { @lists(function, input) }
}

// Whether none of the `constants` has an input or is one.
pub spec fn Dependencies.avoids(self, constants: Set<Name>) -> Bool {
  every f: Name {
    every x: Name {
      if @lists(f, x) { not constants.has(f) and not constants.has(x) }
    }
  }
}

pub fn Dependencies.has(self, function: Name, input: Name) -> Bool {
  claim result == @lists(function, input)

  from = @names.position(function) else return false
  to = @names.position(input) else return false
  @pairs.has(Pair { function: from, input: to })
}

// Returns the name's number.
pub fn Dependencies.mention(edit self, name: Name) -> Int {
  if @names.position(name) is some(number) { return number }
  @names.add(name)
  @names.size - 1
}

pub fn Dependencies.add(edit self, function: Name, inputs: [Name]) {
  // No name's number changes.
  claim every name: Name {
    if (old @names).has(name) { @names.position(name) == (old @names).position(name) }
  }

  claim if succeeds {
    every f: Name {
      every x: Name {
        @lists(f, x) == ((old self).lists(f, x) or (f == function and inputs.has(x)))
      }
    }
  }

  from = @mention(function)
  for done, input in inputs {
    invariant @names.position(function) == from
    invariant every name: Name {
      if (old @names).has(name) { @names.position(name) == (old @names).position(name) }
    }

    invariant every f: Name {
      every x: Name {
        @lists(f, x) == ((old self).lists(f, x) or (f == function and inputs[..done].has(x)))
      }
    }

    if @pairs.size == most_dependencies { fail Refusal.too_many_dependencies(most_dependencies) }
    pair = Pair { function: from, input: @mention(input) }
    if not @pairs.add(pair) { fail Refusal.repeated_input(function, input) }
  }
}

// Says of each name, by its number, whether it has any inputs.
pub fn Dependencies.mark_functions(self) -> List<Bool> {
  claim result.size == @names.size
  claim every pair in @pairs { result[pair.function] }

  var is_function = List.filled(@names.size, false)
  for pair in @pairs { is_function[pair.function] = true }
  is_function
}
