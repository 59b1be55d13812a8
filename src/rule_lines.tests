import ./legibility { reading }
import ./onlooker { lines_of }
import ./plain_text
import ./samples { Sample, problem_of }

test "paths and terms carry the same numbers" {
  problem = problem_of("z on x, y; x, y on t; find dz/dt")
  terms = paths.terms(problem)
  expect reading(path_list(problem, terms)) == "1z→x→t∂z∂xdxdt2z→y→t∂z∂ydydt"
  expect reading(expanded(problem, terms)) == "dzdt=∂z∂xdxdt1+∂z∂ydydt2"
}

test "with every path blocked, the sum is 0" {
  expect reading(expanded(problem_of("z on x; x on t; hold x; find dz/dt"), [])) == "∂z∂tx=0"
}

test "a sum that's a factor is drawn in parentheses" {
  problem = problem_of("z on x1, y; x1, y on u; u on p, t; p on t; find dz/dt")
  form = factoring.shorter_form(paths.terms(problem)) else panic("the terms share factors")
  expect lines_of(factored(problem, form))
    == ["dz/dt=(∂z/∂x_1dx_1/du+∂z/∂ydy/du)(∂u/∂pdp/dt+∂u/∂t)"]
}

test "the drawn equations say what the printed ones do, within the line's width" (sample: Sample) {
  problem = sample.problem() else return
  terms = paths.terms(problem)
  text = plain_text.chain_rule(problem)
  printed = text.lines().map(line => without(line, ` ·/()_{}`))
  long = expanded(problem, terms)
  expect without(reading(long), "0123456789") == without(printed[0], "0")
  expect long.width <= equations.line_width
  if factoring.shorter_form(terms) is some(form) {
    short = factored(problem, form)
    expect reading(short) == printed[1]
    expect short.width <= equations.line_width
  }
}

fn without(text: Str, unwanted: Str) -> Text {
  text.char_list().filter(c => not unwanted.char_list().has(c)).map(c => "{c}").join("")
}
