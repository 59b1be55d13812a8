import ./diagram { Diagram }
import ./plain_text
import ./samples { Sample, problem_of }

fn labels(cells: Diagram) -> Int {
  cells.sum(row => row.count(cell => cell.content is :label(_)))
}

test "the counts are of what's really printed and drawn" (sample: Sample) {
  problem = sample.problem() else return
  terms = paths.terms(problem)
  counts = count(problem)
  expect counts.derivatives == plain_text.chain_rule(problem).lines()[0].count("/") - 1
  expect counts.tree_branches == labels(tree.layout(problem, terms))
  expect network_branches(problem) == labels(network.layout(problem, terms))
}

// The verdicts on the formulas alone, and on the worksheet.
fn verdicts(text: Str) -> (TooLarge?, TooLarge?) {
  problem = problem_of(text)
  (refusal(problem, with_pictures: false), refusal(problem, with_pictures: true))
}

// Leads from v0 to v`length`.
fn chain(length: Int) -> Text {
  List.filled_by(length, at => "v{at} on v{at + 1}").join("; ")
}

// Has 2^`count` routes from a0 to a`count`.
fn forks(count: Int) -> Text {
  List.filled_by(count, at => "a{at} on b{at}, c{at}; b{at}, c{at} on a{at + 1}").join("; ")
}

test "the network's limit counts what the tree leaves out" {
  rest = each("z on t", "z on t; t on v0")
  expect verdicts("{chain(1000 - rest.count("on"))}; {rest}; find dz/dt") == (none, none)
  expect verdicts("{chain(1001 - rest.count("on"))}; {rest}; find dz/dt") == (none, :picture)
}

test "the tree's limit counts routes that give no term" {
  // The chain is a dead end that's drawn twice, so the tree has 2 × 498 + 4 branches.
  held = each("", "hold v0", "hold z_1")
  twice = "{chain(498)}; z on z_1, v0; z_1 on v0, t; find dz/dt; {held}"
  expect verdicts(twice) == (none, none)
  expect verdicts("{twice}; z on t") == (none, :picture)
}

test "no number of routes overflows a count" {
  many = forks(each(20, 62, 63, 64, 200))
  expect verdicts("{many}; z on t, a0; find dz/dt") == (none, :picture)
  expect verdicts("{many}; z on a0; find dz/da0") == (none, none)
  expect verdicts("{many}; find da0/da20") == (:long_form, :both)
  expect verdicts("{forks(200)}; find da0/da200") == (:long_form, :both)
  expect verdicts("{forks(200)}; find da0/da200; hold a199") == (none, :picture)
}

test "a worksheet's formula has the limit too, even if its pictures fit" {
  // Each of the 250 paths has 400 branches.
  fan = List.filled_by(250, at => "x{at}").join(", ")
  broom = "{chain(398)}; v398 on {fan}; {fan} on t; find dv0/dt"
  expect verdicts(broom) == (none, none)
  expect verdicts("{broom}; v0 on t") == (:long_form, :long_form)
}
