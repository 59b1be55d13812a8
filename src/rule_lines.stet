// Draws the chain rule: each path with its product, then their sum, and then the factored form.
import ./drawing { Color, Drawing }
import ./equations { Spacing, gap }
import ./factoring { Factored }
import ./notation
import ./palette
import ./paths { Term }
import ./pieces { Piece, beside, glyphs_of, level }
import ./problem { Branch, Problem }
import ./tokens { Token }
import ./typeset

const spacing = Spacing.rule

fn term_piece(problem: Problem, terms: [Term], path: Int) -> Piece {
  color = palette.of_path(path)
  spacing.product(
    terms[path].map(branch => level(equations.derivative(problem, branch, color))),
    color,
  )
}

fn route(problem: Problem, term: [Branch], color: Color) -> Drawing {
  var parts: List<Drawing> = [typeset.name(problem.name(problem.top), color)]
  for branch in term {
    parts.push(typeset.words("→", 16, color))
    parts.push(typeset.name(problem.name(branch.input), color))
  }

  drawing.row(parts, gap: 5)
}

// A line for each path, such as "1  z → x → t   ∂z/∂x dx/dt".
pub fn path_list(problem: Problem, terms: [Term]) -> Drawing {
  var routes = List<Drawing>()
  for path, term in terms {
    routes.push(
      drawing.row([typeset.badge(path), route(problem, term, palette.of_path(path))], gap: 12)
    )
  }

  widest = routes.map(each => each.width).max() else 0
  var lines = List<Drawing>()
  for path, start in routes {
    padded = Drawing { ..start, width: widest }
    lines.push(drawing.row([padded, term_piece(problem, terms, path).picture], gap: 36))
  }

  drawing.column(lines, gap: 6)
}

// The sum of the terms, each above its path's number.
pub fn expanded(problem: Problem, terms: [Term]) -> Drawing {
  right: List<Piece> = if terms.is_empty() {
    [spacing.after_sign(:equals, level(typeset.symbol("0", palette.ink)))]
  } else {
    spacing.numbered_terms(List.filled_by(terms.size, path => term_piece(problem, terms, path)))
  }

  spacing.equation(equations.question(problem), right).picture
}

fn token_picture(problem: Problem, token: Token) -> Drawing {
  claim match token {
    :derivative(branch) => result.glyphs()
      == typeset.derivative(notation.of_branch(problem, branch), palette.ink).glyphs()
    :plus => result.glyphs() == [:text("+")]
    :open => result.glyphs() == [:left_parenthesis]
    :close => result.glyphs() == [:right_parenthesis]
  }

  match token {
    :derivative(branch) => equations.derivative(problem, branch, palette.ink)
    :plus => spacing.sign(:plus).picture
    :open => typeset.parenthesis(:left, palette.ink)
    :close => typeset.parenthesis(:right, palette.ink)
  }
}

pub fn factored(problem: Problem, form: Factored) -> Drawing {
  // Every token is drawn, once and in order, and nothing else is.
  claim result.glyphs()
    == equations.question(problem).glyphs()
      + [:text("=")]
      + tokens.of(form).flat_map(token => token_picture(problem, token).glyphs())

  // A line may break only before a +, so what's between two of them is joined into one piece.
  written = tokens.of(form)
  var right = List<Piece>(), unjoined: List<Piece> = [spacing.sign(:equals)], depth = 0
  for at, token in written {
    invariant glyphs_of(right) + glyphs_of(unjoined)
      == [:text("=")] + written[..at].flat_map(each => token_picture(problem, each).glyphs())

    if token == :plus { right.push(beside(replace(edit unjoined, []), gap)) }
    unjoined.push(Piece { ..level(token_picture(problem, token)), depth })
    if token == :open { depth += 1 }
    if token == :close { depth -= 1 }
  }

  right.push(beside(unjoined, gap))
  spacing.equation(equations.question(problem), right).picture
}
