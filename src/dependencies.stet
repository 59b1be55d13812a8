// Which names depend on which. It's kept while the statements are read, when nobody knows yet
// whether a name is a variable or a constant.
import ./names { Name }
import ./refusals { Refusal }

const most_dependencies = 1_000_000

// A function and one of its inputs, by their numbers.
pub data Pair { function: Int, input: Int }

// A name's number is its position in `names`. Both sets are in order of first mention, which
// decides the order of terms, subscripts and mistakes.
pub type Dependencies {
  pub readonly names: Set<Name> = Set(),
  pub readonly pairs: Set<Pair> = Set(),
}
  claim every pair in @pairs {
    0 <= pair.function < @names.size and 0 <= pair.input < @names.size
  }
  claim @pairs.size <= 1_000_000

pub fn Dependencies.new() -> Dependencies { Dependencies {} }

pub fn Dependencies.lists(self, function: Name, input: Name) -> Bool {
  @names.position(function) is some(from)
    and @names.position(input) is some(to)
    and @pairs.has(Pair { function: from, input: to })
}

// Returns the name's number.
pub fn Dependencies.mention(edit self, name: Name) -> Int {
  if @names.position(name) is some(number) { return number }
  @names.add(name)
  @names.size - 1
}

pub fn Dependencies.add(edit self, function: Name, inputs: [Name]) {
  from = @mention(function)
  for input in inputs {
    if @pairs.size == most_dependencies { fail Refusal.too_many_dependencies(most_dependencies) }
    pair = Pair { function: from, input: @mention(input) }
    if not @pairs.add(pair) { fail Refusal.repeated_input(function, input) }
  }
}

// Says of each name, by its number, whether it has any inputs.
pub fn Dependencies.mark_functions(self) -> List<Bool> {
  var is_function = List.filled(@names.size, false)
  for pair in @pairs { is_function[pair.function] = true }
  is_function
}
