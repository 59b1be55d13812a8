import ./legibility { flaw, reading }
import ./onlooker { as_drawn, lines_of, step_of }
import ./plain_text
import ./samples { Sample, problem_of }

fn page_reading(text: Str) -> Text { reading(page(problem_of(text))) }

test "the key lists just what the pictures use" {
  expect page_reading("z on x, y; x, y on t; find dz/dt").contains("2on one path1. Multiply")
  expect page_reading("z on x, y, s; x, y on u; u on p, t; p on t; hold y; find dz/dt")
    .contains("on one pathon several pathson no pathleft outheld fixed1. Multiply")
}

test "the page says when there's nothing to factor, or nothing to add" {
  expect page_reading("z on x, y; x, y on t; find dz/dt").ends_with("already the short form.")
  expect page_reading(samples.diamonds).contains("you get the same 4 terms")
  blocked = page_reading("{samples.diamonds}; hold u")
  expect blocked.contains("No path is left") and blocked.ends_with("∂z∂tu=0")
}

// Expects steps 2 and 3 to show the printed formulas, with every parenthesis and subscript.
fn expect_printed_formulas(problem: Problem) {
  text = plain_text.chain_rule(problem)
  if text.ends_with("= 0\n") { return }

  sheet = page(problem)
  drawn = [2, 3].map(step => lines_of(step_of(sheet, step)).join(""))
  expect drawn.filter(formula => not formula.is_empty()) == text.lines().map(line => as_drawn(line))
}

test "the page's formulas read just as the printed ones do" (sample: Sample) {
  expect_printed_formulas(sample.problem() else return)
}

test "so they do with subscripts, long names, and parentheses that span lines" {
  text = each(
    samples.diamonds,
    samples.long_names,
    "a on b c d e f g; b on c d e f g; c on d e f g; d on e f g; e on f g; f on g; find da/dg",
    "z on x1, y', t; x1 on y', s_2, t; y' on t; find dz/dt",
  )
  expect_printed_formulas(problem_of(text))
}

test "nothing on a page is covered or cut off" (sample: Sample) {
  problem = sample.problem() else return
  expect flaw(page(problem)) is none
}

test "nor is it with long names, a long title or many terms" {
  text = each(
    samples.long_names,
    "z on t; find dz/dt; title {"A very long title. ".repeat(20)}",
    "a on b c d e f g; b on c d e f g; c on d e f g; d on e f g; e on f g; f on g; find da/dg",
    "y_q on g_j, p_y, t; g_j, p_y on t, s_g; hold g_j; find dy_q/dt",
  )
  expect flaw(page(problem_of(text))) is none
}
