import ./samples { refusal_of }

fn named(base: Str) -> Name { Name { base } }

test "a dependency may be written in several ways" {
  line = each(
    "z on x, y",
    "z on x and y",
    " z depends on x,y ",
    "z\ton x, and y",
    ",z, depends, on, x,, y,",
  )
  expect parse(line) == :depend([named("z")], [named("x"), named("y")])
}

test "functions may share their inputs" {
  expect parse("x and y depend on t") == :depend([named("x"), named("y")], [named("t")])
}

test "a derivative may have either sign" {
  expect parse(each("find dz/dt", "find ∂z/∂t", "find d z / d t")) == :find(named("z"), named("t"))
  expect parse("find dd/dtheta") == :find(named("d"), named("θ"))
}

test "held variables and titles are read, and comments are passed over" {
  expect parse(each("hold x, y", "hold x and y fixed")) == :hold([named("x"), named("y")])
  expect parse("title Exercise #3,  on heat") == :title("Exercise #3, on heat")
  expect parse(each("", "  ", "# z on x")) is none
}

test "a line that can't be read says why" {
  expect parse(each("z of x + y", ",", "x, y = t")) fails :unknown_form
  expect parse(each("z on", "on x", "depends on x", "hold", "find d/dt")) fails :missing_names
  expect parse("z on 2x") fails :not_a_name("2x")
  expect parse("z on x on t") fails :not_a_name("on")
  expect parse(each("find", "find z/t", "find dz", "find dz/dx/dt")) fails :not_a_derivative
  expect parse("title ") fails :missing_title
}

test "no line causes a panic" (line: Text) {
  _ = parse(line) catch _ {}
}

test "the statements' own words can't be names" {
  word = each("and", "constant", "depend", "depends", "find", "fixed", "hold", "on", "title")
  expect parse("find dz/d{word}") fails :not_a_name(_)
  if word != "and" { expect parse("z on x {word}") fails :not_a_name(_) }
}

// Some of these begin or end like a word of the statements.
table Spelling | written: Str | base: Str | subscript: Str {
  letter       | "x"          | "x"       | ""
  d            | "d"          | "d"       | ""
  capital      | "Hold"       | "Hold"    | ""
  holder       | "holder"     | "holder"  | ""
  onset        | "onset"      | "onset"   | ""
  band         | "band"       | "band"    | ""
  numbered     | "x12"        | "x"       | "12"
  greek        | "rho'_max"   | "ρ′"      | "max"
}

table Separator | written: Str {
  comma         | ","
  spaced_comma  | "\t, "
  joined        | " and "
  both          | ", and "
}

data Listing { first: Spelling, rest: List<(Separator, Spelling)> }

fn Spelling.meaning(self) -> Name { Name { base: @base, subscript: @subscript } }

fn Listing.written(self) -> Text {
  "{@first.written}" + @rest.map(((gap, name)) => "{gap.written}{name.written}").join("")
}

fn Listing.meaning(self) -> List<Name> {
  [@first.meaning()] + @rest.map(((_, name)) => name.meaning())
}

test "every name that's written is read, on its own side" (left: Listing, right: Listing) {
  for verb in ["on", "depend on", "depends on"] {
    expect parse("{left.written()} {verb} {right.written()}")
      == :depend(left.meaning(), right.meaning())
  }

  expect parse("hold {left.written()}") == :hold(left.meaning())
  expect parse("hold {left.written()} fixed") == :hold(left.meaning())
  expect parse("hold {left.written()} constant") == :hold(left.meaning())
  expect parse("find d{left.first.written}/∂{right.first.written}")
    == :find(left.first.meaning(), right.first.meaning())
}

test "space alone never parts two names, wherever they are" (before: Listing, after: Listing) {
  last = before.rest.last().map(((_, name)) => name) else before.first
  for space in [" ", "   ", "\t", "\u{a0}", "\u{2009}", "\u{3000}"] {
    listed = "{before.written()}{space}{after.written()}"
    for line in ["{listed} on t", "{listed} depend on t", "z on {listed}", "hold {listed} fixed"] {
      expect refusal_of(parse, line)
        .starts_with("'{last.written}' and '{after.first.written}' have no")
    }
  }
}

test "held names need a comma or an 'and' between them, whatever else is there" {
  filler = ["", ",", "and", "fixed", "constant"]
  between = [each(0..5), each(0..5)].map(at => filler[at])
  line = "hold {filler[each(0..5)]} x {between.join(" ")} y {filler[each(0..5)]}"
  if between.has(",") or between.has("and") {
    expect parse(line) == :hold([named("x"), named("y")])
  } else {
    expect refusal_of(parse, line).starts_with("'x' and 'y' have no comma")
  }
}

test "a formula has one name on its left, and a variable on its right" {
  expect parse(each("z = x^2", "z=x^2")) == :define(named("z"), formulas.parse("x^2"))
  expect parse("title z = x") == :title("z = x")
  expect parse("= x") fails :missing_names
  expect parse(each("f(x) = x", "on = x", "z = 2*fixed", "z on x = t")) fails :not_a_name(_)
  expect refusal_of(parse, "t = pi/2")
    == "a formula needs a variable; to give a value, write 'at t = pi/2'"
}

fn entry(quantity: Quantity, amount: Str) -> Entry {
  Entry { quantity, amount: formulas.parse(amount) }
}

test "a point has values and rates" {
  line = each(
    "at t = pi/2, dr/dt = -1.8",
    "at\tt=pi/2 and ∂r / ∂t=-1.8",
    "at t = pi/2,and dr/dt = -1.8,",
  )
  expect parse(line)
    == :at([entry(:value(named("t")), "pi/2"), entry(:rate(named("r"), named("t")), "-1.8")])
}

test "a point's entry that isn't a value or a rate is refused" {
  expect parse(
    each("at t = 1,5", "at t, s = 1", "at r/t = 1", "at t s = 1", "at t = 1, = 2")
  ) fails :not_an_entry(_)
  expect parse(
    each("at t =", "at t = 1 s = 2", "at t = 2pi", "at t = {"1".repeat(201)}")
  ) fails :malformed(_)
  expect refusal_of(parse, "at dx/dt = 2*t")
    == "the value of dx/dt can't have a variable in it, but has t"
}

test "in a point, 'and' needs a comma or a plain space of its own on each side" {
  expect parse(each("at x = 1 and,y = 2", "at ,x = 1, and, y = 2 and,")) == parse("at x = 1, y = 2")
  expect parse(each("at and x = 1", "at x = 1 and and y = 2")) fails :not_an_entry(_)
  expect parse(
    each("at x = 1 and", "at x = 1\tand y = 2", "at x = 1 and\u{a0}y = 2")
  ) fails :malformed(_)
}

test "'at' can be a variable" {
  expect parse("at on t") == :depend([named("at")], [named("t")])
  expect parse("at = t") == :define(named("at"), formulas.parse("t"))
  expect parse("at at = 1") == :at([entry(:value(named("at")), "1")])
}

test "'constant' or 'constants' lists one constant or several" (listed: Listing) {
  word = each("constant", "constants")
  expect parse("{word} {listed.written()}") == :constants(listed.meaning())
  expect parse(word) fails :missing_names
  expect parse("{word} n R") fails :missing_comma("n", "R")
  expect parse("{word} L = 10") fails :unknown_form
}

test "'constants' can be a variable" {
  word = named("constants")
  expect parse(each("constants on t", "constants depends on t")) == :depend([word], [named("t")])
  expect parse("constants and x on t") == :depend([word, named("x")], [named("t")])
  expect parse("constants = t") == :define(word, formulas.parse("t"))
  expect parse(each("constant on t", "constant = t")) fails :not_a_name("constant")
}
