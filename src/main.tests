// These tests run the real main on a simulated machine.
import server/scenarios { CommandResult, read_file, run_command, write_file }

const lesson_file = "# A curve on a surface\r\nz depends on x and y\r\n\r\nx and y depend on t\r\n"
const answer = "dz/dt = ∂z/∂x · dx/dt + ∂z/∂y · dy/dt\n"

fn with_tool(scene: fn()) {
  scenarios.run(main, autostart: false, files: [("lesson", lesson_file)], scene)
}

fn failure(exit_code: Int, message: Str) -> CommandResult {
  CommandResult { exit_code, stderr: "chainrule: {message}\n" }
}

test "statements come from arguments, a file or standard input" with scenarios {
  with_tool(() => {
    printed = CommandResult { stdout: answer }
    expect run_command("--text 'z on x, y' 'x, y on t' 'find dz/dt'") == printed
    expect run_command("--text -f lesson 'find dz/dt'") == printed
    expect run_command("--text -f -", input: "\u{feff}{lesson_file}find dz/dt") == printed
  })
}

test "--out saves the result, but never over the statements or after a refusal" with scenarios {
  with_tool(() => {
    expect run_command("--text -f lesson 'find dz/dt' -o sheet") == CommandResult {}
    expect run_command("-f lesson -o sheet").exit_code == 1
    expect read_file("sheet") == answer
    expect run_command("-f lesson 'find dz/dt' -o ./lesson")
      == failure(2, "--out would replace the file of statements")
    expect read_file("lesson") == lesson_file
  })
}

test "the worksheet is an SVG with the tutor's title, printed or saved" with scenarios {
  with_tool(() => {
    arguments = "-f lesson 'find dz/dt' 'title Heat & light'"
    printed = run_command(arguments).stdout
    expect printed.starts_with("<svg ") and printed.ends_with("</svg>\n")
    expect printed.contains(">Heat &amp; light</text>")
    expect run_command("{arguments} -o sheet.svg") == CommandResult {}
    expect read_file("sheet.svg") == printed
  })
}

test "a mistake in the statements exits with 1, and says where it is" with scenarios {
  with_tool(() => {
    expect run_command("-f -", input: "z on x\n\nx on\n")
      == failure(1, "line 3: a variable's name is missing")
    expect run_command("-f lesson 'find dz/dt' 'z on y'")
      == failure(1, "statement 2: z is already listed as depending on y")
    expect run_command("-f lesson 'find dz/dt' 't on z'")
      == failure(1, "the dependencies go in a circle: z on x on t on z")
  })
}

test "an unreadable statement or a wrong question gets its reason, and no formula" with scenarios {
  (arguments, reason) = each(
    ("'z of x'", "statement 1: expected a statement like 'z on x and y', 'find dz/dt' or 'hold y'"),
    (
      "'z on 2x'",
      "statement 1: '2x' can't be a variable's name; try one like x, x1, v_max or theta",
    ),
    ("'find z'", "statement 1: expected one derivative, as in 'find dz/dt'"),
    ("title", "statement 1: the title is missing"),
    ("'title A' 'title B'", "statement 2: the worksheet already has a title"),
    (
      "'find dz/dt' 'find dz/dx'",
      "statement 2: a worksheet has one derivative, and this is a second 'find'",
    ),
    ("'title A'", "name the derivative that you want, as in 'find dz/dt'"),
    ("'find dz/dz'", "the derivative needs two different variables, but both are z"),
    ("'find dz/dt' 'hold t'", "t is part of the derivative, so it can't be held fixed"),
    ("'find dx/dt' 'hold y'", "x doesn't depend on y, so there's no path through y to leave out"),
  )
  with_tool(() => {
    expect run_command("-f lesson {arguments}") == failure(1, reason)
  })
}

test "trouble with the command line or a file exits with 2 or 3" with scenarios {
  with_tool(() => {
    expect run_command("").exit_code == 2
    expect run_command("--help").stdout.contains("find dz/dt")
    expect run_command("-f x") == failure(2, `"x": no such file or folder`)
    write_file("latin", [0xe9])
    expect run_command("-f latin") == failure(2, "latin isn't UTF-8")
    expect run_command("-f lesson 'find dz/dt' -o missing/sheet").exit_code == 3
  })
}

test "a second -f is refused, so that no file is ignored or replaced" with scenarios {
  with_tool(() => {
    write_file("held", "hold y\n")
    refusal = failure(2, "--file was given twice (see --help)")
    expect run_command("--text -f held -f lesson 'find dz/dt'") == refusal
    expect run_command("--text -f held -f lesson 'find dz/dt' -o held") == refusal
    expect read_file("held") == "hold y\n"
  })
}

test "a comment or a title doesn't swallow the line after it" with scenarios {
  with_tool(() => {
    held = CommandResult { stdout: "(∂z/∂t)_\{y} = ∂z/∂x · dx/dt\n" }
    expect run_command("--text -f lesson 'find dz/dt' '# Part b\nhold y'") == held
    expect run_command("--text -f lesson 'find dz/dt' 'title Part b\nhold y'") == held
    expect run_command(
      "--text -f - 'z on x, y' 'x, y on t' 'find dz/dt'",
      input: "# Part b\rhold y\r",
    ) == held
  })
}

test "every line counts, however it ends and wherever it's given" with scenarios {
  ending = each("\n", "\r\n", "\r", "\u{b}", "\u{c}", "\u{85}", "\u{2028}", "\u{2029}")
  lines: List<Text> = ["# Part b", "z on x, y", "title Heat", "x, y on t", "", "find dz/dt"]
  first = each(0..6)
  text = (lines[first..] + lines[..first]).join(ending)
  with_tool(() => {
    expect run_command("--text '{text}'") == CommandResult { stdout: answer }
    expect run_command("--text -f -", input: text) == CommandResult { stdout: answer }
    expect run_command("-f -", input: "{text}{ending}x on")
      == failure(1, "line 7: a variable's name is missing")
    expect run_command("'' '{text}{ending}x on'")
      == failure(1, "statement 2, line 7: a variable's name is missing")
  })
}

test "a stray word is refused, and doesn't become a variable" with scenarios {
  with_tool(() => {
    advice = "have no comma between them; add one if they're two variables"
    expect run_command("--text 'z on x, y' 'x on t only' 'y on t' 'find dz/dt'")
      == failure(1, "statement 2: 't' and 'only' {advice}")
    expect run_command("-f - -o sheet", input: "find dcost/dvolume\ncost on unit price, volume")
      == failure(1, "line 2: 'unit' and 'price' {advice}")
    expect read_file("sheet") is none
  })
}

test "a variable may be held constant" with scenarios {
  with_tool(() => {
    expect run_command(
      "--text 'z on x, y, and u' 'x and y, u depend on t' 'hold u and y constant' 'find dz/dt'"
    ) == CommandResult { stdout: "(∂z/∂t)_\{y,u} = ∂z/∂x · dx/dt\n" }
  })
}

test "two names that look alike are refused, so that no term is lost" with scenarios {
  with_tool(() => {
    expect run_command("--text 'z on x, Rho' 'x, P on t' 'find dz/dt'")
      == failure(1, "\u{3a1} and P look alike, but differ in alphabet: Greek \u{3a1} and Latin P")
    expect run_command("'z on x, y' '\u{445}, y on t' 'find dz/dt' -o sheet") == failure(
      1,
      "x and \u{445} look alike, but differ in alphabet: Latin x and Cyrillic \u{445}",
    )
    expect read_file("sheet") is none
  })
}

test "names that are only similar may be used together" with scenarios {
  with_tool(() => {
    expect run_command("--text 'c on p, rho' 'p on v' 'rho on nu' 'v, nu on Tau' 'find dc/dTau'")
      == CommandResult { stdout: "dc/dΤ = ∂c/∂p · dp/dv · dv/dΤ + ∂c/∂ρ · dρ/dν · dν/dΤ\n" }
  })
}

const formula_too_large = "the formula is too large: it would have more than 100,000 derivatives"

const worksheet_too_large = "the worksheet is too large: a picture would have more than 1,000 "
  + "branches; use --text for just the formulas"

// Such as "x1, x2, x3".
fn numbered(letter: Str, count: Int) -> Text {
  List.filled_by(count, at => "{letter}{at + 1}").join(", ")
}

test "a picture may have 1,000 branches, and no more" with scenarios {
  set_time_limit(120s)
  with_tool(() => {
    write_file("wide", "z on {numbered("x", 500)}\n{numbered("x", 500)} on t\nfind dz/dt\n")
    expect run_command("-f wide 'z on t' -o lesson") == failure(1, worksheet_too_large)
    expect read_file("lesson") == lesson_file
    expect run_command("-f wide 'z on t' --text").exit_code == 0
    expect run_command("-f wide -o sheet.svg") == CommandResult {}
  })
}

test "a formula may have 100,000 derivatives, and no more" with scenarios {
  set_time_limit(120s)

  // There are 25,000 paths of four branches.
  (a, b, c) = (numbered("a", 50), numbered("b", 25), numbered("c", 20))
  with_tool(() => {
    write_file("full", "z on {a}\n{a} on {b}\n{b} on {c}\n{c} on t\nfind dz/dt\n")
    expect run_command("--text -f full 'z on t' -o lesson") == failure(1, formula_too_large)
    expect read_file("lesson") == lesson_file
    expect run_command("--text -f full -o sheet") == CommandResult {}
    expect read_file("sheet")?.lines()[0].count("/") == 1 + 100_000
  })
}

// Eight layers of ten variables, which have 10^8 paths.
fn layers() -> Text {
  rows =
    ["L"] + ["a", "b", "c", "e", "f", "g", "h", "i"].map(letter => numbered(letter, 10)) + ["w"]
  List.filled_by(9, at => "{rows[at]} on {rows[at + 1]}\n").join("") + "find dL/dw\n"
}

test "a short list can be too large, and --text is suggested only if it works" with scenarios {
  forks = List.filled_by(20, at => "a{at} on b{at}, c{at}\nb{at}, c{at} on a{at + 1}\n").join("")
  with_tool(() => {
    write_file("forks", "z on t, a0\n{forks}find dz/dt\n")
    expect run_command("-f forks") == failure(1, worksheet_too_large)
    expect run_command("--text -f forks") == CommandResult { stdout: "∂z/∂t = ∂z/∂t\n" }
    write_file("layers", layers())
    expect run_command("--text -f layers") == failure(1, formula_too_large)
    expect run_command("-f layers")
      == failure(1, "{formula_too_large}, and a picture would have more than 1,000 branches")
  })
}

test "a mistake in the statements is reported before the size" with scenarios {
  (statement, reason) = each(
    ("p on", "statement 1: a variable's name is missing"),
    ("L on a1", "statement 1: L is already listed as depending on a_1"),
    ("p on p", "the dependencies go in a circle: p on p"),
    ("hold q", "q isn't in any of the dependencies"),
    ("Rho on P", "\u{3a1} and P look alike, but differ in alphabet: Greek \u{3a1} and Latin P"),
  )
  option = each("", "--text")
  with_tool(() => {
    expect run_command("-f - '{statement}' {option}", input: layers()) == failure(1, reason)
  })
}

test "a list may have a million dependencies, and no more" with scenarios {
  set_time_limit(120s)
  with_tool(() => {
    write_file("full", "{numbered("a", 1000)} on {numbered("b", 1000)}\nfind da1/db1\n")
    expect run_command("--text -f full") == CommandResult { stdout: "∂a_1/∂b_1 = ∂a_1/∂b_1\n" }
    expect run_command("--text -f full 'z on t'")
      == failure(1, "statement 1: the list is too large: it has more than 1,000,000 dependencies")
  })
}

test "with a formula, the long one may have 200 derivatives, and no more" with scenarios {
  too_large = "the formula is too large to work out: it would have more than 200 derivatives"
  with_tool(() => {
    write_file("wide", "z on {numbered("x", 100)}\n{numbered("x", 100)} on t\nfind dz/dt\n")
    expect run_command("--text -f wide 'w = t'").exit_code == 0
    expect run_command("--text -f wide 'z on t'").exit_code == 0
    expect run_command("--text -f wide 'z on t' 'w = t'") == failure(1, too_large)
    expect run_command("-f - 'u = w'", input: layers())
      == failure(1, "{too_large}, and a picture would have more than 1,000 branches")
  })
}

test "with formulas and no point, the derivatives are put in" with scenarios {
  with_tool(() => {
    expect run_command("--text 'w on x, y' 'x = r*cos(theta)' 'y = r*sin(theta)' 'find dw/dtheta'")
      == CommandResult {
        stdout: """
          ∂w/∂θ = ∂w/∂x · ∂x/∂θ + ∂w/∂y · ∂y/∂θ
          ∂x/∂θ = -r*sin(θ)
          ∂y/∂θ = r*cos(θ)
          ∂w/∂θ = ∂w/∂x · (-r*sin(θ)) + ∂w/∂y · r*cos(θ)\n
          """,
      }

    expect run_command("--text 'z = x^2 + xy' 'x = cos(t)' 'y = sin(t)' 'find dz/dt'")
      == failure(1, "'xy' looks like a product; write x*y, or give the variable another name")
  })
}

test "an exercise is worked out at a point" with scenarios {
  printed = """
    dz/dt = ∂z/∂x · dx/dt + ∂z/∂y · dy/dt
    z = 144
    x = 6
    y = 4
    ∂z/∂x = 2*x*y = 48
    dx/dt = 3
    ∂z/∂y = x^2 = 36
    dy/dt = 2*t = 4
    dz/dt = 2*x*y · 3 + x^2 · 2*t
    dz/dt = 48 · 3 + 36 · 4 = 288\n
    """
  with_tool(() => {
    expect run_command("--text 'z = x^2*y' 'x = 3*t' 'y = t^2' 'find dz/dt' 'at t = 2'")
      == CommandResult { stdout: printed }
  })
}

test "rates stand in for formulas" with scenarios {
  printed = """
    dA/dt = ∂A/∂w · dw/dt + ∂A/∂h · dh/dt
    A = 10
    ∂A/∂w = h = 2.5
    ∂A/∂h = w = 4
    dA/dt = h · dw/dt + w · dh/dt
    dA/dt = 2.5 · 0.333333 + 4 · (-2) = -7.16667\n
    """
  with_tool(() => {
    expect run_command(
      "--text 'A = w*h' 'w, h on t' 'find dA/dt' 'at w = 4, h = 2.5, dw/dt = 1/3' 'at ∂h/∂t = -2'"
    ) == CommandResult { stdout: printed }
  })
}

test "a held variable keeps its value" with scenarios {
  printed = """
    (∂z/∂t)_\{w} = ∂z/∂x · dx/du · du/dt + ∂z/∂y · dy/du · du/dt
    (∂z/∂t)_\{w} = (∂z/∂x · dx/du + ∂z/∂y · dy/du) · du/dt
    z = 9.8696
    x = 0
    y = -1
    w = 9.8696
    u = 3.14159
    ∂z/∂x = y = -1
    dx/du = cos(u) = -1
    du/dt = 2
    ∂z/∂y = x = 0
    dy/du = -sin(u) = 0
    (∂z/∂t)_\{w} = y · cos(u) · 2 + x · (-sin(u)) · 2
    (∂z/∂t)_\{w} = (-1) · (-1) · 2 + 0 · 0 · 2 = 2\n
    """
  with_tool(() => {
    expect run_command(
      "--text 'z = x*y + w' 'x = sin(u)' 'y = cos(u)' 'w = u^2' 'u = 2*t' 'hold w' 'find dz/dt' 'at t = pi/2'"
    ) == CommandResult { stdout: printed }
  })
}

test "a derivative that's 0 is put in too, and a large value has a power of ten" with scenarios {
  printed = """
    dz/dt = ∂z/∂y · dy/dt + ∂z/∂x · dx/dt
    z = -70756
    x = 266
    y = 1.2026*10^6
    ∂z/∂y = 0
    dy/dt = exp(t) = 1.2026*10^6
    ∂z/∂x = -2*x = -532
    dx/dt = 2*t + 5 = 33
    dz/dt = 0 · exp(t) + (-2*x) · (2*t + 5)
    dz/dt = 0 · 1.2026*10^6 + (-532) · 33 = -17556\n
    """
  with_tool(() => {
    expect run_command(
      "--text 'z on y, x' 'z = -x^2' 'x = t^2 + 5*t' 'y = exp(t)' 'find dz/dt' 'at t = 14'"
    ) == CommandResult { stdout: printed }
  })
}

test "a point at which something has no value is refused" with scenarios {
  with_tool(() => {
    expect run_command("--text 'z = sqrt(x)' 'x = t^2 - 4' 'find dz/dt' 'at t = 2'")
      == failure(1, "at this point, dz/dx is undefined or infinite")
    expect run_command(
      "--text 'z = x*y' 'x = t^2' 'y on speed, t' 'y = speed*t' 'find dz/dt' 'at t = 1'"
    ) == failure(1, "the point has no value for speed; give one with 'at'")
  })
}

test "a value that's missing or undefined is reported before the list is called too large"
    with scenarios {
  with_tool(() => {
    expect run_command("-f - 'u = w*k' 'at w = 1'", input: layers()).stderr
      .contains("for k, ∂L/∂a_1,")
    write_file("wide", "z on t, {numbered("x", 1000)}\nz = sqrt(t)\nfind dz/dt\n")
    expect run_command("-f wide 'at t = 1'") == failure(1, worksheet_too_large)
    expect run_command("-f wide 'at t = 0'")
      == failure(1, "at this point, ∂z/∂t is undefined or infinite")
  })
}

test "a worksheet with a point has the formulas and the total" with scenarios {
  with_tool(() => {
    printed = run_command("'z = x^2*y' 'x = 3*t' 'y = t^2' 'find dz/dt' 'at t = 2'").stdout
    expect printed.contains(">The formulas</text>") and printed.contains(">288</text>")
  })
}

test "a constant keeps its letter, but isn't an input" with scenarios {
  printed = """
    dy/dt = dy/dx · dx/dt
    y = 8
    dy/dx = -x/sqrt(L^2 - x^2) = -0.75
    dy/dt = (-x/sqrt(L^2 - x^2)) · dx/dt
    dy/dt = (-0.75) · 2 = -1.5\n
    """
  with_tool(() => {
    expect run_command(
      "--text 'y = sqrt(L^2 - x^2)' 'x on t' 'constant L' 'find dy/dt' 'at L = 10, x = 6, dx/dt = 2'"
    ) == CommandResult { stdout: printed }
  })
}

test "with no point, a constant needs no value" with scenarios {
  printed = """
    dP/dt = ∂P/∂T · dT/dt + ∂P/∂V · dV/dt
    ∂P/∂T = n*R/V
    ∂P/∂V = -n*R*T/V^2
    dP/dt = n*R/V · dT/dt + (-n*R*T/V^2) · dV/dt\n
    """
  with_tool(() => {
    expect run_command("--text 'constants n and R' 'P = n*R*T/V' 'T, V on t' 'find dP/dt'")
      == CommandResult { stdout: printed }
  })
}

test "a constant is in no subscript" with scenarios {
  printed = """
    (∂P/∂t)_\{T} = ∂P/∂V · dV/dt
    P = 49.86
    ∂P/∂V = -n*R*T/V^2 = -0.4986
    (∂P/∂t)_\{T} = (-n*R*T/V^2) · dV/dt
    (∂P/∂t)_\{T} = (-0.4986) · 0.2 = -0.09972\n
    """
  with_tool(() => {
    expect run_command(
      "--text 'P = n*R*T/V' 'T, V on t' 'hold T' 'find dP/dt' 'at n = 2, R = 8.31, T = 300, V = 100, dV/dt = 0.2' 'constant n, R'"
    ) == CommandResult { stdout: printed }
  })
}

test "a formula may use constants that 'on' doesn't list" with scenarios {
  printed = """
    dz/dt = ∂z/∂y · dy/dt + ∂z/∂x · dx/dt
    ∂z/∂y = k*x
    dy/dt = a*cos(t)
    ∂z/∂x = k*y
    dx/dt = -a*sin(t)
    dz/dt = k*x · a*cos(t) + k*y · (-a*sin(t))\n
    """
  with_tool(() => {
    expect run_command(
      "--text 'z on y, x' 'z = k*x*y' 'constant a' 'x = a*cos(t)' 'y = a*sin(t)' 'constants k' 'find dz/dt'"
    ) == CommandResult { stdout: printed }
  })
}

test "a mistake with a constant is refused by name" with scenarios {
  (arguments, reason) = each(
    (
      "'K = mass*v^2/2' 'v = 3*t' 'constant mass' 'find dK/dt' 'at t = 2'",
      "the point has no value for mass; give one with 'at'",
    ),
    (
      "'F = k*x^3 + kx' 'x on t' 'constant k' 'find dF/dt'",
      "'kx' looks like a product; write k*x, or give the variable another name",
    ),
    (
      "'U = m*g*h' 'h on t' 'constants m, gravity' 'find dU/dt'",
      "gravity is listed as a constant, but no formula uses it",
    ),
    (
      "'U = weight*h' 'weight = m*g' 'h on t' 'constants m, g' 'find dU/dt'",
      "the formula for weight has constants but no variable; write it out where weight is used, "
        + "or make weight a constant instead",
    ),
  )
  with_tool(() => {
    expect run_command("--text {arguments}") == failure(1, reason)
  })
}

test "a missing * is refused, though the letters aren't all variables" with scenarios {
  (arguments, word) = each(
    ("'w = xe^(y/z)' 'x = t^2' 'y = 1 - t' 'z = 1 + 2*t'", "xe"),
    ("'w = πr^2*h' 'r, h on t'", "πr"),
    ("'w = x*siny' 'x, y on t'", "siny"),
    ("'w = v_0t + g*t^2/2' 'constant g'", "v_0t"),
    ("'w = prce*q' 'price, q on t'", "prce"),
  )
  reason = "'{word}' is only on the right of formulas; add the * if it's a product, "
    + "or else list it with 'on' or 'constant'"
  with_tool(() => {
    expect run_command("--text {arguments} 'find dw/dt'") == failure(1, reason)
  })
}

test "a word that's listed is accepted, and one letter needs no listing" with scenarios {
  printed = """
    ∂P/∂t = ∂P/∂price · dprice/dt + ∂P/∂q · dq/dt
    ∂P/∂price = q
    ∂P/∂q = price
    ∂P/∂t = q · dprice/dt + price · dq/dt\n
    """
  with_tool(() => {
    expect run_command(
      "--text 'P = price*q - cost + theta*x1' 'price, q on t' 'constant cost' 'find dP/dt'"
    ) == CommandResult { stdout: printed }
  })
}

test "a derivative whose exact numbers have hundreds of digits is worked out" with scenarios {
  printed = """
    dy/dx = dy/dx
    y = 92.0387
    dy/dx = 1/g^21 = 0.920387\n
    """
  with_tool(() => {
    expect run_command(
      "--text 'y = x{"/g".repeat(21)}' 'constant g' 'find dy/dx' 'at x = 100, g = 1.003958333333333'"
    ) == CommandResult { stdout: printed }
    expect run_command("--text 'y = x{"*10^16".repeat(20)}' 'find dy/dx' 'at x = 0'")
      == failure(1, "at this point, dy/dx is too large to work out")
  })
}

test "a formula that's undefined is refused, with or without a point" with scenarios {
  (formula, flaw) = each(
    ("x/(2 - 2)", "divides by 2 - 2, which is 0"),
    ("x*0^0", "has 0^0"),
    ("(-8)^(1/3)*x", "has (-8)^(1/3)"),
    ("0*x/0", "divides by 0"),
  )
  rest = each("", "--text", "--text 'at x = 1'")
  with_tool(() => {
    expect run_command("'y = {formula}' 'find dy/dx' {rest}")
      == failure(1, "y is undefined, since its formula {flaw}")
  })
}
