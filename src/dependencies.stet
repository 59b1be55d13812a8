// Which names depend on which. While the statements are being read, it isn't yet known whether a
// name is a variable or a constant.
import ./names { Name }
import ./refusals { Refusal }

const most_dependencies = 1_000_000

// A name's number is its position in `names`. The names are in order of first mention, and each
// one's inputs are as they were listed. That decides the order of subscripts, terms and mistakes.
pub type Dependencies {
  pub readonly names: Set<Name> = Set(),
  pub readonly inputs: List<Set<Int>> = [],  // for each name, its inputs' numbers
  count: Int = 0,
}
  claim @inputs.size == @names.size
  claim every listed in @inputs {
    every input in listed { 0 <= input < @names.size }
  }
  claim @count == @inputs.sum(listed => listed.size) and @count <= 1_000_000

pub fn Dependencies.new() -> Dependencies { Dependencies {} }

pub spec fn Dependencies.lists(self, function: Name, input: Name) -> Bool {
  @names.position(function) is some(from)
    and @names.position(input) is some(to)
    and @inputs[from].has(to)
}

pub spec fn Dependencies.has_inputs(self, function: Name) -> Bool {
  any input: Name { @lists(function, input) }
}

// Whether none of the `constants` has an input or is one.
pub spec fn Dependencies.avoids(self, constants: Set<Name>) -> Bool {
  every f: Name {
    every x: Name {
      if @lists(f, x) { not constants.has(f) and not constants.has(x) }
    }
  }
}

pub fn Dependencies.has(self, function: Name, input: Name) -> Bool {
  claim result == @lists(function, input)

  from = @names.position(function) else return false
  to = @names.position(input) else return false
  @inputs[from].has(to)
}

pub fn Dependencies.is_function(self, name: Name) -> Bool {
  claim if @has_inputs(name) { result }

  @names.position(name) is some(number) and not @inputs[number].is_empty()
}

// Returns the name's number.
fn Dependencies.mention(edit self, name: Name) -> Int {
  if @names.position(name) is some(number) { return number }
  @names.add(name)
  @inputs.push(Set())
  @names.size - 1
}

// No name's number changes.
spec fn keeps_numbers(before: Set<Name>, after: Set<Name>) -> Bool {
  every name: Name {
    if before.has(name) { after.position(name) == before.position(name) }
  }
}

// Returns their numbers.
pub fn Dependencies.mention_all(edit self, listed: [Name]) -> List<Int> {
  claim keeps_numbers(old @names, @names)
  claim every f: Name {
    every x: Name { @lists(f, x) == (old self).lists(f, x) }
  }

  claim result.size == listed.size
  claim every at, name in listed { @names.position(name) == result[at] }

  var numbers = List<Int>()
  for done, name in listed {
    invariant keeps_numbers(old @names, @names) and numbers.size == done

    numbers.push(@mention(name))
  }

  numbers
}

fn Dependencies.add_input(edit self, function: Int, input: Int) {
  proved require 0 <= function < @names.size and 0 <= input < @names.size

  // A dependency is refused just if it's a repeat, or there are a million already.
  claim fails == ((old @inputs)[function].has(input) or old @count == 1_000_000)

  if @count == most_dependencies { fail Refusal.too_many_dependencies(most_dependencies) }
  if not @inputs[function].add(input) {
    fail Refusal.repeated_input(@names.key_at(function), @names.key_at(input))
  }

  @count += 1
}

// Makes each of the functions depend on each of the inputs.
pub fn Dependencies.add(edit self, functions: [Name], inputs: [Name]) {
  claim keeps_numbers(old @names, @names)
  claim if succeeds {
    every f: Name {
      every x: Name {
        @lists(f, x) == ((old self).lists(f, x) or (functions.has(f) and inputs.has(x)))
      }
    }
  }

  var numbers = List<Int>()
  for row, function in functions {
    invariant keeps_numbers(old @names, @names)
    invariant row == 0
      or (numbers.size == inputs.size
        and every at, input in inputs { @names.position(input) == numbers[at] })
    invariant every f: Name {
      every x: Name {
        @lists(f, x) == ((old self).lists(f, x) or (functions[..row].has(f) and inputs.has(x)))
      }
    }

    // The inputs are looked up just once, and count as mentioned after the first function.
    from = @mention(function)
    if row == 0 { numbers = @mention_all(inputs) }
    spec before = self
    for column, to in numbers {
      invariant every f: Name {
        every x: Name {
          @lists(f, x) == (before.lists(f, x) or (f == function and inputs[..column].has(x)))
        }
      }

      @add_input(from, to)
    }
  }
}
