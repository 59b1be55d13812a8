// These tests run the real main on a simulated machine, and try its options, input and output. The
// other main_*.tests files do the same for mistakes, limits and exercises, with the helpers here.
import server/scenarios { CommandResult, read_file, run_command, write_file }

pub const lesson_file =
  "# A curve on a surface\r\nz depends on x and y\r\n\r\nx and y depend on t\r\n"

const answer = "dz/dt = ∂z/∂x · dx/dt + ∂z/∂y · dy/dt\n"

// The machine has `lesson_file`, under the name "lesson".
pub fn with_tool(scene: fn()) {
  scenarios.run(main, autostart: false, files: [("lesson", lesson_file)], scene)
}

pub fn failure(exit_code: Int, message: Str) -> CommandResult {
  CommandResult { exit_code, stderr: "chainrule: {message}\n" }
}

pub fn expect_text(arguments: Str, printed: Str, input: Str = "") {
  with_tool(() => {
    expect run_command("--text {arguments}", input) == CommandResult { stdout: printed }
  })
}

pub fn expect_refusal(arguments: Str, reason: Str) {
  with_tool(() => { expect run_command(arguments) == failure(1, reason) })
}

test "statements come from arguments, a file or standard input" with scenarios {
  with_tool(() => {
    printed = CommandResult { stdout: answer }
    expect run_command("--text 'z on x, y' 'x, y on t' 'find dz/dt'") == printed
    expect run_command("--text -f lesson 'find dz/dt'") == printed
    expect run_command("--text -f -", input: "\u{feff}{lesson_file}find dz/dt") == printed
  })
}

test "every line counts, however it ends and wherever it's given" with scenarios {
  ending = each("\n", "\r\n", "\r", "\u{b}", "\u{c}", "\u{85}", "\u{2028}", "\u{2029}")
  lines: List<Text> = ["# Part b", "z on x, y", "title Heat", "x, y on t", "", "find dz/dt"]
  first = each(0..6)
  text = (lines[first..] + lines[..first]).join(ending)
  with_tool(() => {
    expect run_command("--text '{text}'") == CommandResult { stdout: answer }
    expect run_command("--text -f -", input: text) == CommandResult { stdout: answer }
    expect run_command("-f -", input: "{text}{ending}x on")
      == failure(1, "line 7: a variable's name is missing")
    expect run_command("'' '{text}{ending}x on'")
      == failure(1, "statement 2, line 7: a variable's name is missing")
  })
}

test "a comment or a title doesn't swallow the line after it" with scenarios {
  with_tool(() => {
    held = CommandResult { stdout: "(∂z/∂t)_\{y} = ∂z/∂x · dx/dt\n" }
    expect run_command("--text -f lesson 'find dz/dt' '# Part b\nhold y'") == held
    expect run_command("--text -f lesson 'find dz/dt' 'title Part b\nhold y'") == held
    expect run_command(
      "--text -f - 'z on x, y' 'x, y on t' 'find dz/dt'",
      input: "# Part b\rhold y\r",
    ) == held
  })
}

test "a second -f is refused, so that no file is ignored or replaced" with scenarios {
  with_tool(() => {
    write_file("held", "hold y\n")
    refusal = failure(2, "--file was given twice (see --help)")
    expect run_command("--text -f held -f lesson 'find dz/dt'") == refusal
    expect run_command("--text -f held -f lesson 'find dz/dt' -o held") == refusal
    expect read_file("held") == "hold y\n"
  })
}

test "--out saves the result, but never over the statements or after a refusal" with scenarios {
  with_tool(() => {
    expect run_command("--text -f lesson 'find dz/dt' -o sheet") == CommandResult {}
    expect run_command("-f lesson -o sheet").exit_code == 1
    expect read_file("sheet") == answer
    expect run_command("-f lesson 'find dz/dt' -o ./lesson")
      == failure(2, "--out would replace the file of statements")
    expect read_file("lesson") == lesson_file
  })
}

test "the worksheet is an SVG with the tutor's title, printed or saved" with scenarios {
  with_tool(() => {
    arguments = "-f lesson 'find dz/dt' 'title Heat & light'"
    printed = run_command(arguments).stdout
    expect printed.starts_with("<svg ") and printed.ends_with("</svg>\n")
    expect printed.contains(">Heat &amp; light</text>")
    expect run_command("{arguments} -o sheet.svg") == CommandResult {}
    expect read_file("sheet.svg") == printed
  })
}

test "a worksheet with a point has the formulas and the total" with scenarios {
  with_tool(() => {
    printed = run_command("'z = x^2*y' 'x = 3*t' 'y = t^2' 'find dz/dt' 'at t = 2'").stdout
    expect printed.contains(">The formulas</text>") and printed.contains(">288</text>")
  })
}

test "trouble with the command line or a file exits with 2 or 3" with scenarios {
  with_tool(() => {
    expect run_command("").exit_code == 2
    expect run_command("--help").stdout.contains("find dz/dt")
    expect run_command("-f x") == failure(2, `"x": no such file or folder`)
    write_file("latin", [0xe9])
    expect run_command("-f latin") == failure(2, "latin isn't UTF-8")
    expect run_command("-f lesson 'find dz/dt' -o missing/sheet").exit_code == 3
  })
}
