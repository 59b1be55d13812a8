// Draws the chain rule: each path with its product, then their sum, and then the factored form.
import ./drawing { Color, Drawing, Glyph }
import ./factoring { Factored }
import ./notation
import ./palette
import ./paths { Term }
import ./problem { Branch, Problem }
import ./tokens { Token }
import ./typeset

// An equation goes on to another line before it passes this width, if it has a + to break at.
pub const line_width = 600

const gap = 7
const indent_per_parenthesis = 22

fn derivative(problem: Problem, branch: Branch, color: Color) -> Drawing {
  typeset.derivative(notation.of_branch(problem, branch), color)
}

fn product(problem: Problem, term: [Branch], color: Color) -> Drawing {
  drawing.row(term.map(branch => derivative(problem, branch, color)), gap)
}

fn route(problem: Problem, term: [Branch], color: Color) -> Drawing {
  var parts: List<Drawing> = [typeset.name(problem.name(problem.top), color)]
  for branch in term {
    parts.push(typeset.words("→", 16, color))
    parts.push(typeset.name(problem.name(branch.input), color))
  }

  drawing.row(parts, gap: 5)
}

// A line for each path, such as "1  z → x → t   ∂z/∂x dx/dt".
pub fn path_list(problem: Problem, terms: [Term]) -> Drawing {
  var routes = List<Drawing>()
  for path, term in terms {
    routes.push(
      drawing.row([typeset.badge(path), route(problem, term, palette.of_path(path))], gap: 12)
    )
  }

  widest = routes.map(each => each.width).max() else 0
  var lines = List<Drawing>()
  for path, start in routes {
    padded = Drawing { ..start, width: widest }
    lines.push(drawing.row([padded, product(problem, terms[path], palette.of_path(path))], gap: 36))
  }

  drawing.column(lines, gap: 6)
}

// A stretch of an equation that stays on one line. All but the first begin with a +, which is
// inside `depth` parentheses.
data Stretch { picture: Drawing, depth: Int }

spec fn glyphs_of(stretches: [Stretch]) -> [Glyph] {
  stretches.flat_map(stretch => stretch.picture.glyphs())
}

// Returns how many of the stretches go on the next line. It breaks inside as few parentheses as it
// can, and then as late as it can.
fn line_length(stretches: [Stretch], room: Int) -> Int {
  var width = stretches[0].picture.width, best = 1
  for at in 1..stretches.size {
    if stretches[at].depth <= stretches[best].depth { best = at }
    width += gap + stretches[at].picture.width
    if width > room { return best }
  }

  stretches.size
}

fn left_side(problem: Problem) -> Drawing {
  typeset.derivative(notation.of_question(problem), palette.ink)
}

fn equation(problem: Problem, stretches: [Stretch]) -> Drawing {
  // Breaking it into lines loses nothing.
  claim result.glyphs() == left_side(problem).glyphs() + glyphs_of(stretches)

  question = left_side(problem)
  margin = question.width + gap + 4
  var whole = question, done = 0, y = 0
  while done < stretches.size {
    invariant whole.glyphs() == left_side(problem).glyphs() + glyphs_of(stretches[..done])

    x = margin + stretches[done].depth * indent_per_parenthesis
    count = line_length(stretches[done..], line_width - x)
    var line = Drawing {}
    for at, stretch in stretches[done..done + count] {
      invariant line.glyphs() == glyphs_of(stretches[done..done + at])

      line.place(stretch.picture, if line.width == 0 { 0 } else { line.width + gap }, 0)
    }

    whole.place(line, x, y)
    y = whole.height + 10
    done += count
  }

  whole
}

// The = or + that begins a stretch, with some room around it. It's as tall as a fraction.
fn operator(text: Str) -> Drawing {
  claim result.glyphs() == [:text(text)]

  strut = Drawing { height: typeset.fraction_height }
  drawing.row([strut, typeset.symbol(text, palette.ink), strut], gap: 3)
}

// The sum of the terms, each above its path's number.
pub fn expanded(problem: Problem, terms: [Term]) -> Drawing {
  if terms.is_empty() {
    zero = drawing.row([operator("="), typeset.symbol("0", palette.ink)], gap)
    return equation(problem, [Stretch { picture: zero, depth: 0 }])
  }

  var stretches = List<Stretch>()
  for path, term in terms {
    var picture = operator(if path == 0 { "=" } else { "+" })
    numbered = [product(problem, term, palette.of_path(path)), typeset.badge(path)]
    picture.place(drawing.column(numbered, gap: 2, alignment: :center), picture.width + gap, 0)
    stretches.push(Stretch { picture, depth: 0 })
  }

  equation(problem, stretches)
}

fn token_picture(problem: Problem, token: Token) -> Drawing {
  claim match token {
    :derivative(branch) => result.glyphs()
      == typeset.derivative(notation.of_branch(problem, branch), palette.ink).glyphs()
    :plus => result.glyphs() == [:text("+")]
    :open => result.glyphs() == [:left_parenthesis]
    :close => result.glyphs() == [:right_parenthesis]
  }

  match token {
    :derivative(branch) => derivative(problem, branch, palette.ink)
    :plus => operator("+")
    :open => typeset.parenthesis(:left, palette.ink)
    :close => typeset.parenthesis(:right, palette.ink)
  }
}

pub fn factored(problem: Problem, form: Factored) -> Drawing {
  // Every token is drawn, once and in order, and nothing else is.
  claim result.glyphs()
    == left_side(problem).glyphs()
      + [:text("=")]
      + tokens.of(form).flat_map(token => token_picture(problem, token).glyphs())

  written = tokens.of(form)
  var stretches: List<Stretch> = [Stretch { picture: operator("="), depth: 0 }], depth = 0
  for at, token in written {
    invariant stretches.size > 0
    invariant glyphs_of(stretches)
      == [:text("=")] + written[..at].flat_map(each => token_picture(problem, each).glyphs())

    if token == :open { depth += 1 }
    if token == :close { depth -= 1 }
    if token == :plus {
      stretches.push(Stretch { picture: token_picture(problem, token), depth })
    } else {
      edit picture = stretches[stretches.size - 1].picture
      picture.place(token_picture(problem, token), picture.width + gap, 0)
    }
  }

  equation(problem, stretches)
}
