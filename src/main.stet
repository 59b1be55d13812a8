// The chainrule command: reads the tutor's statements, and prints or saves the result.
import cli
import io
import system
import ./lesson
import ./network
import ./paths
import ./plain_text
import ./point
import ./problem { Problem }
import ./size
import ./tree
import ./working { Working }
import ./worksheet

// Draws an SVG worksheet of the chain rule, with one term for each path. For example:
//
//   chainrule "z on x and y" "x and y on t" "find dz/dt" -o sheet.svg
//
// A statement is "NAMES on NAMES", "find dNAME/dNAME", "hold NAMES" or "title WORDS". To work the
// exercise out, add formulas like "z = x^2*y", and a point like "at t = pi/2, dr/dt = 1.8". Write
// "constants NAMES" for the letters in the formulas that aren't variables.
data Options {
  statements: List<Text>,
  file: cli.FileOrDash?,  // read statements from FILE too, one on each line
  out: cli.File?,         // save to FILE instead of printing
  text: Bool,             // give just the formulas, as plain text
} where file is not none or statements.size > 0, "give some statements, or a file of them with -f"

Options is cli.Cli {
  statements as "STATEMENT", file as "-f --file FILE", out as "-o --out FILE"
}

// Why a run stopped, in words for the user.
data Failure { exit_code: u8, message: Text }

// No file is written until the statements have been accepted.
claim before io.save_or_print(_, _) { lesson.read returned _ }
claim never uses files except [files.read, io.save_or_print]

// Nothing that's too large is ever written out or laid out.
claim before paths.terms(asked) {
  paths.derivative_count(asked, asked.top, skipped: 0) <= 100_000
}

claim before working.of(asked, _) { paths.derivative_count(asked, asked.top, skipped: 0) <= 200 }
claim before tree.layout(asked, _) { tree.branch_count(asked, asked.top, skipped: 0) <= 1000 }
claim before network.layout(asked, _) { network.branch_count(asked) <= 1000 }

const refused: u8 = 1
const bad_file: u8 = 2
const output_lost: u8 = 3

// What -f gave. `origin` is the file that it came from, if that's known.
data Source { text: Text = "", origin: io.Stat? = none }

fn read_with_origin(path: Path?) -> (List<u8>, io.Stat?) {
  if path is some(named) { return (io.reader(named).read_all(), io.stat(named)) }
  redirected = io.open_stdin() else return (io.read_stdin(), none)
  (redirected.read_all(), redirected.stat())
}

fn read_source(file: cli.FileOrDash) -> Source {
  (bytes, origin) = read_with_origin(file.path()) catch e {
    fail Failure { exit_code: bad_file, message: "{e}" }
  }

  text = bytes.into_text()
    else fail Failure { exit_code: bad_file, message: "{file.text()} isn't UTF-8" }
  Source { text, origin }
}

fn read_problem(source: Source, arguments: [Text]) -> Problem {
  var lines = lesson.split_lines(source.text, number => "line {number}")
  for index, argument in arguments {
    place = "statement {index + 1}"
    lines.append(lesson.split_lines(argument, number => {
      if number == 1 { place } else { "{place}, line {number}" }
    }))
  }

  lesson.read(lines) catch mistake {
    fail Failure { exit_code: refused, message: mistake.message }
  }
}

fn write(options: Options, source: Source, output: Str) {
  {
    if options.out is some(out)
        and source.origin is some(origin)
        and io.stat(out.path()) is some(existing)
        and existing.is_same_file(origin) {
      fail Failure { exit_code: bad_file, message: "--out would replace the file of statements" }
    }

    io.save_or_print(options.out?.path(), add => add(output))
  } catch io.Error(e) {
    fail Failure { exit_code: output_lost, message: "couldn't write the result: {e}" }
  }
}

// Returns none for a list with no formula or point. A mistake at the point is reported before the
// size is, except that nothing is differentiated if the long form is too large.
fn work_within_limits(asked: Problem, with_pictures: Bool) -> Working? {
  {
    known = point.of(asked)
    excess = size.refusal(asked, with_pictures)
    if excess is some(reason) and reason != :picture { fail too_large(asked, reason) }
    worked = if asked.givens.is_empty() { none } else { working.of(asked, known) }
    if excess is some(reason) { fail too_large(asked, reason) }
    worked
  } catch point.Gap(gap) {
    fail Failure { exit_code: refused, message: "{gap}" }
  }
}

fn too_large(asked: Problem, reason: size.TooLarge) -> Failure {
  Failure { exit_code: refused, message: reason.message(asked) }
}

fn run(options: Options) {
  source = if options.file is some(file) { read_source(file) } else { Source {} }
  asked = read_problem(source, options.statements)
  worked = work_within_limits(asked, with_pictures: not options.text)
  output = if options.text {
    plain_text.sheet(asked, worked)
  } else {
    worksheet.as_svg(asked, worked)
  }

  write(options, source, output)
}

fn main() -> u8 {
  options = cli.read<Options>("chainrule", reject_repeats: true) catch e { return cli.report(e) }
  run(options) catch failure {
    return io.report(failure.exit_code, "chainrule: {system.unquoted_line(failure.message)}")
  }

  0
}
