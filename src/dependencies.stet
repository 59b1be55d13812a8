// Which names depend on which. While the statements are being read, it isn't yet known
// whether a name is a variable or a constant.
import ./names { Name }
import ./refusals { Refusal }

const most_dependencies = 1_000_000

// A function and one of its inputs, by their numbers.
pub data Pair { function: Int, input: Int }

// A name's number is its position in `names`. Both sets are in order of first mention, which
// decides the order of terms, subscripts and mistakes.
pub type Dependencies {
  pub readonly names: Set<Name> = Set(),
  pub readonly pairs: Set<Pair> = Set(),
}
  claim every pair in @pairs {
    0 <= pair.function < @names.size and 0 <= pair.input < @names.size
  }
  claim @pairs.size <= 1_000_000

pub fn Dependencies.new() -> Dependencies { Dependencies {} }

pub spec fn Dependencies.lists(self, function: Name, input: Name) -> Bool {
  @names.position(function) is some(from)
    and @names.position(input) is some(to)
    and @pairs.has(Pair { function: from, input: to })
}

pub spec fn Dependencies.has_inputs(self, function: Name) -> Bool {
  any input: Name { @lists(function, input) }
}

// Whether none of the `constants` has an input or is one.
pub spec fn Dependencies.avoids(self, constants: Set<Name>) -> Bool {
  every f: Name {
    every x: Name {
      if @lists(f, x) { not constants.has(f) and not constants.has(x) }
    }
  }
}

pub fn Dependencies.has(self, function: Name, input: Name) -> Bool {
  claim result == @lists(function, input)

  from = @names.position(function) else return false
  to = @names.position(input) else return false
  @pairs.has(Pair { function: from, input: to })
}

// Returns the name's number.
fn Dependencies.mention(edit self, name: Name) -> Int {
  if @names.position(name) is some(number) { return number }
  @names.add(name)
  @names.size - 1
}

// No name's number changes.
pub spec fn keeps_numbers(before: Set<Name>, after: Set<Name>) -> Bool {
  every name: Name {
    if before.has(name) { after.position(name) == before.position(name) }
  }
}

// Returns their numbers.
pub fn Dependencies.mention_all(edit self, listed: [Name]) -> List<Int> {
  claim keeps_numbers(old @names, @names) and identical(@pairs, old @pairs)
  claim every f: Name {
    every x: Name { @lists(f, x) == (old self).lists(f, x) }
  }

  claim result.size == listed.size
  claim every at, name in listed { @names.position(name) == result[at] }

  var numbers = List<Int>()
  for done, name in listed {
    invariant keeps_numbers(old @names, @names) and numbers.size == done

    numbers.push(@mention(name))
  }

  numbers
}

fn Dependencies.add_pair(edit self, pair: Pair) {
  proved require 0 <= pair.function < @names.size and 0 <= pair.input < @names.size

  // A dependency is refused just if it's a repeat, or there are a million already.
  claim fails == ((old @pairs).has(pair) or old @pairs.size == 1_000_000)

  if @pairs.size == most_dependencies { fail Refusal.too_many_dependencies(most_dependencies) }
  if not @pairs.add(pair) {
    fail Refusal.repeated_input(@names.key_at(pair.function), @names.key_at(pair.input))
  }
}

// Makes each of the functions depend on each of the inputs.
pub fn Dependencies.add(edit self, functions: [Name], inputs: [Name]) {
  claim keeps_numbers(old @names, @names)
  claim if succeeds {
    every f: Name {
      every x: Name {
        @lists(f, x) == ((old self).lists(f, x) or (functions.has(f) and inputs.has(x)))
      }
    }
  }

  var numbers = List<Int>()
  for row, function in functions {
    invariant keeps_numbers(old @names, @names)
    invariant row == 0
      or (numbers.size == inputs.size
        and every at, input in inputs { @names.position(input) == numbers[at] })
    invariant every f: Name {
      every x: Name {
        @lists(f, x) == ((old self).lists(f, x) or (functions[..row].has(f) and inputs.has(x)))
      }
    }

    // The inputs are looked up just once, and count as mentioned after the first function.
    from = @mention(function)
    if row == 0 { numbers = @mention_all(inputs) }
    spec before = self
    for column, to in numbers {
      invariant every f: Name {
        every x: Name {
          @lists(f, x) == (before.lists(f, x) or (f == function and inputs[..column].has(x)))
        }
      }

      @add_pair(Pair { function: from, input: to })
    }
  }
}

// Says of each name, by its number, whether it has any inputs.
pub fn Dependencies.mark_functions(self) -> List<Bool> {
  claim result.size == @names.size
  claim every pair in @pairs { result[pair.function] }

  var is_function = List.filled(@names.size, false)
  for pair in @pairs { is_function[pair.function] = true }
  is_function
}
