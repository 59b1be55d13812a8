// Problems for the other modules' tests.
import ./draft { Draft }
import ./problem { Problem }
import ./statements

// Takes statements that are separated by semicolons.
pub fn problem_of(text: Str) -> Problem {
  var draft = Draft.new()
  for line in text.split(';') {
    if statements.parse(line) is some(statement) { draft.add(statement) }
  }

  Problem.of(draft)
}

// Returns the message with which `stage` refuses the text, or else "accepted".
pub fn refusal_of<T, E: Shown>(stage: fn(Str) -> T fails E, text: Str) -> Text {
  _ = stage(text) catch e { return "{e}" }
  "accepted"
}

// Two routes to u, and two more from there to t.
pub const diamonds = "z on x, y; x, y on u; u on p, q; p, q on t; find dz/dt"

// Each variable from a to g depends on all the later ones, which gives 32 paths.
pub const tangled =
  "a on b,c,d,e,f,g; b on c,d,e,f,g; c on d,e,f,g; d on e,f,g; e on f,g; f on g; find da/dg"

// Labels of very different widths, one of which has a subscript.
pub const long_names = """
  profit on i, revenue_forecast, price, x1; revenue_forecast on price, 温度, i; i on WWWWWWWWWWWW;
  x1 on price, theta_max; find dprofit/dprice
  """

// Up to eight variables, a to h, each of which may depend on any later ones. The question is da/dg.
pub data Sample { input_bits: [u8; 7], held_bits: (u8, u8), lists_backward: Bool }

pub const letters: List<Text> = ["a", "b", "c", "d", "e", "f", "g", "h"]
pub const wanted = 6

pub fn Sample.depends(self, function: Int, input: Int) -> Bool {
  // Generated numbers tend to be small, so mix their bits to get tangled networks as often as not.
  function < input and ((@input_bits[function] *% 171) >> input) & 1 == 1
}

pub fn Sample.holds(self, variable: Int) -> Bool {
  is_chosen = ((@held_bits.0 & @held_bits.1) >> variable) & 1 == 1
  is_chosen and variable != 0 and variable != wanted and @reaches(0, variable)
}

pub fn Sample.reaches(self, from: Int, to: Int) -> Bool {
  for input in from + 1..=to {
    if @depends(from, input) and @reaches(input, to) { return true }
  }

  from == to
}

// A function's inputs, in the order that they're listed.
pub fn Sample.inputs(self, function: Int) -> List<Int> {
  listed = [1, 2, 3, 4, 5, 6, 7].filter(input => @depends(function, input))
  if @lists_backward { listed.reversed() } else { listed }
}

pub fn Sample.label(self, function: Int, input: Int) -> Text {
  sign = if @inputs(function).size > 1 { "∂" } else { "d" }
  "{sign}{letters[function]}/{sign}{letters[input]}"
}

// Every way down from a variable, as far as g or a variable with no inputs.
pub fn Sample.routes(self, from: Int = 0) -> List<List<Int>> {
  if from == wanted or @inputs(from).is_empty() { return [[from]] }
  var routes = List<List<Int>>()
  for input in @inputs(from) {
    for rest in @routes(input) { routes.push([from] + rest) }
  }

  routes
}

// The routes that should be terms.
pub fn Sample.paths(self) -> List<List<Int>> {
  @routes().filter(route => route.has(wanted) and not route.any(stop => @holds(stop)))
}

// Returns none if a doesn't depend on g, which has to be refused.
pub fn Sample.problem(self) -> Problem? {
  var lines: List<Text> = ["find da/dg"]
  for function, name in letters {
    if @holds(function) { lines.push("hold {name}") }
    for input in function + 1..letters.size {
      if @depends(function, input) { lines.push("{name} on {letters[input]}") }
    }
  }

  if @lists_backward { lines.reverse() }
  parsed = problem_of(lines.join(";")) catch _ {
    if @reaches(0, wanted) { panic("a fair question was refused") }
    return none
  }

  if not @reaches(0, wanted) { panic("a question with no path was accepted") }
  parsed
}
