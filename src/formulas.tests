import random
import ./sample_formulas
import ./samples { refusal_of }

fn tree(text: Str) -> Expression { read_all(text).0 }

test "operators group as in a textbook" {
  (bare, grouped) = each(
    ("-x^2", "-(x^2)"),
    ("x^y^2", "x^(y^2)"),
    ("x^-y^2*3", "(x^(-(y^2)))*3"),
    ("a-b-c+d", "((a-b)-c)+d"),
    ("a/b/c*d", "((a/b)/c)*d"),
    ("a+b*c^d", "a+(b*(c^d))"),
    ("a*-b--c", "(a*(-b))-(-c)"),
    (" + sin ( x )\u{a0}^ 2", "(sin(x))^2"),
  )
  expect tree(bare) == tree(grouped)
}

test "a formula's names are in order of first appearance, however they're spelled" {
  formula = parse("y*x1 + sin(theta)*x_1 - e^y*pi/π + θ*u' + e1*Pi")
  expect formula.names.map(name => "{name}") == ["y", "x_1", "θ", "u′", "e_1", "Π"]
  expect parse("1.5 + .5 + 5. + pi").names.is_empty()
}

test "a product without its * is refused, with advice" {
  text =
    each("2x", "x y", "2 3", "2(x)", "x(y + 1)", "(x)(y)", "(x)2", "2pi", "pi(x)", "x2y", "1e5")
  expect refusal_of(parse, text).contains("put * ")
  expect refusal_of(parse, "1 + 2 x")
    == "nothing joins '1 + 2' and 'x'; put * between them if they're multiplied"
}

test "a formula that can't be read is refused with the kind of mistake" {
  expect parse(each("", "x +", "x^", "-", "sin(")) fails :unfinished
  expect parse(each("(x", "sin((x)")) fails :unclosed
  expect parse(
    each("x)", "()", "x**2", "*x", "x = 2", "(x ; 2)", "2,5", "x − y")
  ) fails :unexpected(_)
  expect parse(each(".", "1.2.3")) fails :not_a_number(_)
  expect parse(each("sin x", "sqrt", "exp*x")) fails :bare_function(_)
  expect parse("log(x)") fails :unknown_function("log")
  expect parse(each("x_", "x!", "x²")) fails :not_a_name(_)
}

test "a formula may have 200 characters, however many bytes they take" {
  full = "θ+".repeat(99) + "10"
  expect refusal_of(parse, "  {full} ") == "accepted"
  expect parse("{full}0") fails :too_long
  expect refusal_of(parse, "(".repeat(99) + "xy" + ")".repeat(99)) == "accepted"
}

test "no text crashes the reading of a formula" (text: Text) {
  _ = parse(text) catch _ {}
}

test "what's printed reads back the same, and wouldn't without any of its parentheses" (seed: u64) {
  var rng = random.new(seed)
  expression = sample_formulas.expression(edit rng, depth: 4)
  text = "{expression}"
  expect tree(text) == expression

  var opened = List<Int>()
  for at, byte in text.bytes {
    if byte == '(' { opened.push(at) }
    if byte != ')' { continue }
    start = opened.pop() else panic("they match")
    without = tree("{text[..start]} {text[start + 1..at]} {text[at + 1..]}") catch _ { continue }
    expect without != expression
  }
}
