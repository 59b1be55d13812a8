// Reads one line of what the tutor writes.
import unicode
import ./formulas { Formula }
import ./names { Name }

// What a point can give: the value of a variable or a constant, or a branch's rate.
pub type Quantity = value(Name) | rate(function: Name, input: Name)

Quantity is Shown {
  fn text(self) -> Text {
    match self {
      :value(name) => "{name}"
      :rate(function, input) => "d{function}/d{input}"
    }
  }
}

pub fn Quantity.names(self) -> List<Name> {
  match self {
    :value(name) => [name]
    :rate(function, input) => [function, input]
  }
}

pub data Entry { quantity: Quantity, amount: Formula }

pub type Statement =
  | depend(functions: List<Name>, inputs: List<Name>)
  | define(function: Name, formula: Formula)
  | at(List<Entry>)
  | find(function: Name, variable: Name)
  | hold(List<Name>)
  | constants(List<Name>)
  | title(Text)

pub spec fn Statement.lists(self, function: Name, input: Name) -> Bool {
  self is :depend(functions, inputs) and functions.has(function) and inputs.has(input)
}

pub spec fn Statement.uses(self, function: Name, input: Name) -> Bool {
  self is :define(defined, formula) and defined == function and formula.names.has(input)
}

pub spec fn Statement.holds(self, name: Name) -> Bool { self is :hold(held) and held.has(name) }

pub spec fn Statement.calls_constant(self, name: Name) -> Bool {
  self is :constants(listed) and listed.has(name)
}

pub spec fn Quantity.mentions(self, name: Name) -> Bool {
  match self {
    :value(given) => given == name
    :rate(function, input) => function == name or input == name
  }
}

// Whether the name stands anywhere in it but on the right of a formula.
pub spec fn Statement.introduces(self, name: Name) -> Bool {
  match self {
    :depend(functions, inputs) => functions.has(name) or inputs.has(name)
    :define(function, _) => function == name
    :at(entries) => any entry in entries { entry.quantity.mentions(name) }
    :find(function, variable) => function == name or variable == name
    :hold(listed) | :constants(listed) => listed.has(name)
    :title(_) => false
  }
}

fn words_among(listed: [Name]) -> List<Name> { listed.filter(name => name.is_word()) }

pub fn Statement.introduced_words(self) -> List<Name> {
  claim every name: Name { result.has(name) == (@introduces(name) and name.is_word()) }

  match self {
    :depend(functions, inputs) => words_among(functions) + words_among(inputs)
    :define(function, _) => words_among([function])
    :at(entries) => words_among(entries.flat_map(entry => entry.quantity.names()))
    :find(function, variable) => words_among([function, variable])
    :hold(listed) | :constants(listed) => words_among(listed)
    :title(_) => []
  }
}

pub type Unreadable =
  | unknown_form
  | not_a_name(Text)
  | missing_comma(first: Text, second: Text)
  | not_a_derivative
  | missing_names
  | missing_title
  | malformed(formulas.Malformed)
  | only_numbers(function: Name, formula: Text)
  | not_an_entry(Text)
  | name_in_value(Quantity, Name)

Unreadable is Shown {
  fn text(self) -> Text {
    match self {
      :unknown_form => "expected a statement like 'z on x and y', 'find dz/dt' or 'hold y'"
      :not_a_name(word) => "'{word}' can't be a variable's name; try one like x, x1, v_max or theta"
      :missing_comma(first, second) =>
        "'{first}' and '{second}' have no comma between them; add one if they're two variables"
      :not_a_derivative => "expected one derivative, as in 'find dz/dt'"
      :missing_names => "a variable's name is missing"
      :missing_title => "the title is missing"
      :malformed(reason) => "{reason}"
      :only_numbers(function, formula) =>
        "a formula needs a variable; to give a value, write 'at {function} = {formula}'"
      :not_an_entry(text) => "expected an entry like 't = 2' or 'dr/dt = 1.8', but found '{text}'"
      :name_in_value(quantity, name) =>
        "the value of {quantity} can't have a variable in it, but has {name}"
    }
  }
}

const keywords: List<Text> = [
  "and", "constant", "depend", "depends", "find", "fixed", "hold", "on", "title",
]

fn parse_name(word: Str) -> Name {
  if keywords.has(word) { fail Unreadable.not_a_name(word) }
  names.parse(word) else fail Unreadable.not_a_name(word)
}

fn parse_names(words: [Str]) -> List<Name> {
  entries = words.split_where(word => word is "," | "and")
  listed = entries.flat_map(entry => entry.map(word => parse_name(word)))
  if listed.is_empty() { fail Unreadable.missing_names }
  for entry in entries {
    if entry is [first, second, ..] { fail Unreadable.missing_comma(first, second) }
  }

  listed
}

// Reads the dz or ∂z of a derivative. The tutor needn't know which sign is right.
fn parse_differential(text: Str) -> Name {
  word = text.strip_prefix("d") else text.strip_prefix("∂") else fail Unreadable.not_a_derivative
  if word.is_empty() { fail Unreadable.missing_names }
  parse_name(unicode.trim(word))
}

fn parse_derivative(text: Str) -> (Name, Name) {
  [above, below] = text.split('/').list() else fail Unreadable.not_a_derivative
  (parse_differential(unicode.trim(above)), parse_differential(unicode.trim(below)))
}

fn parse_dependency(words: [Str]) -> Statement {
  on = words.find("on") else fail Unreadable.unknown_form
  last = words[..on].find_last_where(word => word != ",") else fail Unreadable.missing_names
  has_verb = words[last] is "depend" | "depends"
  :depend(parse_names(words[..if has_verb { last } else { on }]), parse_names(words[on + 1..]))
}

fn parse_formula(text: Str) -> Formula {
  formula = formulas.parse(text) catch reason { fail Unreadable.malformed(reason) }
  for name in formula.names {
    if keywords.has("{name}") { fail Unreadable.not_a_name("{name}") }
  }

  formula
}

fn parse_definition(word: Str, text: Str) -> Statement {
  function = parse_name(word)
  formula = parse_formula(text)
  if formula.names.is_empty() { fail Unreadable.only_numbers(function, formula.text) }
  :define(function, formula)
}

fn parse_entry(text: Str) -> Entry {
  (left, some(right)) = text.cut('=') else fail Unreadable.not_an_entry(text)
  quantity: Quantity = if left.has('/') {
    (function, input) = parse_derivative(left) catch _ { fail Unreadable.not_an_entry(text) }
    :rate(function, input)
  } else {
    [word] = unicode.words(left) else fail Unreadable.not_an_entry(text)
    :value(parse_name(word))
  }

  amount = parse_formula(right)
  if amount.names.first() is some(name) { fail Unreadable.name_in_value(quantity, name) }
  Entry { quantity, amount }
}

fn parse_point(text: Str) -> Statement {
  with_commas = text.replace(",", " , ").replace(" and ", ",")
  entries = with_commas.split(',').map(entry => unicode.trim(entry))
  :at(entries.filter(entry => not entry.is_empty()).map(entry => parse_entry(entry)))
}

// Reads a line that doesn't begin with one of the statements' own words.
fn parse_relation(text: Str, words: [Str]) -> Statement {
  (left, some(right)) = text.cut('=') else return parse_dependency(words)
  match unicode.words(left)[..] {
    [] => fail Unreadable.missing_names
    [word] => parse_definition(word, right)
    else => parse_dependency(words)
  }
}

pub fn parse(line: Str) -> Statement? {
  // Only a blank line or a comment is passed over.
  claim if succeeds and result is none {
    unicode.trim(line).is_empty() or unicode.trim(line).starts_with("#")
  }

  text = unicode.trim(line)
  if text.is_empty() or text.starts_with("#") { return none }

  (first, after_first) = unicode.split_prefix_where(text, c => not c.is_space())
  rest = unicode.trim(after_first)
  with_commas_as_words = text.replace(",", " , ")
  words = unicode.words(with_commas_as_words)
  match first {
    "title" if rest.is_empty() => fail Unreadable.missing_title
    "title" => :title(unicode.words(rest).join(" "))
    "find" => {
      (function, variable) = parse_derivative(rest)
      :find(function, variable)
    }
    // Anywhere else, `at` is a variable's name.
    "at" if rest.has('=') and not rest.starts_with("=") => parse_point(rest)
    "hold" => :hold(parse_names(words[1..].filter(word => word is not "fixed" | "constant")))
    // In a dependency or a formula, `constants` is a variable's name.
    "constant" | "constants" if not words.has("on") and not text.has('=') =>
      :constants(parse_names(words[1..]))
    else => parse_relation(text, words)
  }
}
