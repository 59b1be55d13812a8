// Runs the real main on lists that are at its limits, or past them.
import server/scenarios { CommandResult, read_file, run_command, write_file }
import ./main { failure, lesson_file, with_tool }

const formula_too_large = "the formula is too large: it would have more than 100,000 derivatives"

const worksheet_too_large = "the worksheet is too large: a picture would have more than 1,000 "
  + "branches; use --text for just the formulas"

// Such as "x1, x2, x3".
fn numbered(letter: Str, count: Int) -> Text {
  List.filled_by(count, at => "{letter}{at + 1}").join(", ")
}

// Eight layers of ten variables, which have 10^8 paths.
fn layers() -> Text {
  rows =
    ["L"] + ["a", "b", "c", "e", "f", "g", "h", "i"].map(letter => numbered(letter, 10)) + ["w"]
  List.filled_by(9, at => "{rows[at]} on {rows[at + 1]}\n").join("") + "find dL/dw\n"
}

test "a picture may have 1,000 branches, and no more" with scenarios {
  set_time_limit(120s)
  with_tool(() => {
    write_file("wide", "z on {numbered("x", 500)}\n{numbered("x", 500)} on t\nfind dz/dt\n")
    expect run_command("-f wide 'z on t' -o lesson") == failure(1, worksheet_too_large)
    expect read_file("lesson") == lesson_file
    expect run_command("-f wide 'z on t' --text").exit_code == 0
    expect run_command("-f wide -o sheet.svg") == CommandResult {}
  })
}

test "a formula may have 100,000 derivatives, and no more" with scenarios {
  set_time_limit(120s)

  // There are 25,000 paths of four branches.
  (a, b, c) = (numbered("a", 50), numbered("b", 25), numbered("c", 20))
  with_tool(() => {
    write_file("full", "z on {a}\n{a} on {b}\n{b} on {c}\n{c} on t\nfind dz/dt\n")
    expect run_command("--text -f full 'z on t' -o lesson") == failure(1, formula_too_large)
    expect read_file("lesson") == lesson_file
    expect run_command("--text -f full -o sheet") == CommandResult {}
    expect read_file("sheet")?.lines()[0].count("/") == 1 + 100_000
  })
}

test "with a formula, the long one may have 200 derivatives, and no more" with scenarios {
  too_large = "the formula is too large to work out: it would have more than 200 derivatives"
  with_tool(() => {
    write_file("wide", "z on {numbered("x", 100)}\n{numbered("x", 100)} on t\nfind dz/dt\n")
    expect run_command("--text -f wide 'w = t'").exit_code == 0
    expect run_command("--text -f wide 'z on t'").exit_code == 0
    expect run_command("--text -f wide 'z on t' 'w = t'") == failure(1, too_large)
    expect run_command("--text -f wide 'z on t' 'w = t' 'at t = 1'").stderr
      .starts_with("chainrule: the point has no value for ∂z/∂x_1,")
    expect run_command("-f - 'u = w'", input: layers())
      == failure(1, "{too_large}, and a picture would have more than 1,000 branches")
  })
}

test "a list may have a million dependencies, and no more" with scenarios {
  set_time_limit(120s)
  with_tool(() => {
    write_file("full", "{numbered("a", 1000)} on {numbered("b", 1000)}\nfind da1/db1\n")
    expect run_command("--text -f full") == CommandResult { stdout: "∂a_1/∂b_1 = ∂a_1/∂b_1\n" }
    expect run_command("--text -f full 'z on t'")
      == failure(1, "statement 1: the list is too large: it has more than 1,000,000 dependencies")
  })
}

test "a short list can be too large, and --text is suggested only if it works" with scenarios {
  forks = List.filled_by(20, at => "a{at} on b{at}, c{at}\nb{at}, c{at} on a{at + 1}\n").join("")
  with_tool(() => {
    write_file("forks", "z on t, a0\n{forks}find dz/dt\n")
    expect run_command("-f forks") == failure(1, worksheet_too_large)
    expect run_command("--text -f forks") == CommandResult { stdout: "∂z/∂t = ∂z/∂t\n" }
    write_file("layers", layers())
    expect run_command("--text -f layers") == failure(1, formula_too_large)
    expect run_command("-f layers")
      == failure(1, "{formula_too_large}, and a picture would have more than 1,000 branches")
  })
}

test "a mistake in the statements is reported before the size" with scenarios {
  (statement, reason) = each(
    ("p on", "statement 1: a variable's name is missing"),
    ("L on a1", "statement 1: L is already listed as depending on a_1"),
    ("p on p", "the dependencies go in a circle: p on p"),
    ("hold q", "q isn't in any of the dependencies"),
    ("Rho on P", "\u{3a1} and P look alike, but differ in alphabet: Greek \u{3a1} and Latin P"),
  )
  option = each("", "--text")
  with_tool(() => {
    expect run_command("-f - '{statement}' {option}", input: layers()) == failure(1, reason)
  })
}

test "a value that's missing or undefined is reported before the list is called too large"
    with scenarios {
  with_tool(() => {
    expect run_command("-f - 'u = w*k' 'at w = 1'", input: layers()).stderr
      .contains("for k, ∂L/∂a_1,")
    write_file("wide", "z on t, {numbered("x", 1000)}\nz = sqrt(t)\nfind dz/dt\n")
    expect run_command("-f wide 'at t = 1'") == failure(1, worksheet_too_large)
    expect run_command("-f wide 'at t = 0'")
      == failure(1, "at this point, ∂z/∂t is undefined or infinite")
  })
}
