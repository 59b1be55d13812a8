// Draws what the tutor gave, and each line of the working.
import ./diagram
import ./drawing { Color, Drawing, Plate }
import ./equations { Spacing, gap, line_width }
import ./expressions { Expression }
import ./names { Name }
import ./palette
import ./paths { Term }
import ./pieces { Piece, level, one_below_another, wrapped }
import ./problem { Branch, Problem }
import ./textbook { Face }
import ./typeset
import ./working { BranchLine, Factor, Total }

const spacing = Spacing.working

fn step(expression: Expression, color: Color) -> List<Piece> {
  var terms = Face { color }.terms(expression)
  terms.insert(0, spacing.after_sign(:equals, terms.remove(0), color))
  terms
}

fn named(name: Name, expression: Expression) -> Piece {
  spacing.equation(typeset.name(name, palette.ink), step(expression, palette.ink))
}

// Short equations share a line.
fn spaced(take all: List<Piece>) -> Drawing { wrapped(all, line_width, gap: 44).picture }

pub fn formulas(problem: Problem) -> Drawing {
  spaced(problem.givens.formulas.map((name, formula) => named(name, formula.expression())))
}

// Such as "Constants: n, R".
pub fn constants(listed: [Name]) -> Drawing {
  var entries: List<Piece> = [
    level(typeset.symbol(if listed.size == 1 { "Constant:" } else { "Constants:" }, palette.ink)),
  ]

  for at, name in listed {
    var parts: List<Drawing> = [typeset.name(name, palette.ink)]
    if at < listed.size - 1 { parts.push(typeset.symbol(",", palette.ink)) }
    entries.push(level(drawing.row(parts, gap: 1)))
  }

  wrapped(entries, line_width, gap).picture
}

fn position(problem: Problem, name: Name) -> Int {
  problem.variables.find_where(each => each.name == name) else panic("a point's names are checked")
}

pub fn point(problem: Problem) -> Drawing {
  spaced(problem.givens.point.map((quantity, amount) => match quantity {
    :value(name) => named(name, amount.expression())
    :rate(function, input) => {
      branch = Branch { function: position(problem, function), input: position(problem, input) }
      spacing.equation(
        equations.derivative(problem, branch, palette.ink),
        step(amount.expression(), palette.ink),
      )
    }
  }))
}

pub fn values(listed: [(Name, Expression)]) -> Drawing {
  spaced(listed.map(((name, value)) => named(name, value)))
}

// A branch has the color of its label in the network.
pub fn branches(problem: Problem, terms: [Term], lines: [BranchLine]) -> Drawing {
  paths_on = diagram.paths_by_branch(terms)
  one_below_another(lines.map(line => {
    color = diagram.role(paths_on[line.branch], is_on_the_way: true).label_color()
    var right = line.steps.flat_map(expression => step(expression, color))

    // The only branch is the only term too, which may not be written again.
    if terms is [[_]] { right.push(level(typeset.badge(0))) }
    spacing.equation(equations.derivative(problem, line.branch, color), right)
  })).picture
}

fn term_piece(problem: Problem, products: [List<Factor>], path: Int) -> Piece {
  face = Face { color: palette.of_path(path) }
  factors = products[path].map(factor => match factor {
    :symbol(branch) => level(equations.derivative(problem, branch, face.color))
    :worked(known) if working.needs_parentheses(known, products) => face.enclosed(face.set(known))
    :worked(known) => face.set(known)
  })

  spacing.product(factors, face.color)
}

fn right_side(problem: Problem, products: [List<Factor>]) -> List<Piece> {
  spacing.numbered_terms(List.filled_by(products.size, path => term_piece(problem, products, path)))
}

pub fn substituted(problem: Problem, products: [List<Factor>]) -> Drawing {
  spacing.equation(equations.question(problem), right_side(problem, products)).picture
}

fn highlighted(total: Expression) -> Piece {
  Piece { picture, axis, .. } = Face { color: palette.ink, size: 26 }.set(total)
  plate = Plate {
    width: picture.width + 24,
    height: picture.height + 8,
    radius: 6,
    fill: palette.highlight,
    border: palette.ink,
  }

  Piece { picture: drawing.on_plate(picture, plate), axis: axis + 4 }
}

pub fn totaled(problem: Problem, total: Total) -> Drawing {
  var right = right_side(problem, total.numbers else [])
  right.push(spacing.after_sign(:equals, highlighted(total.value)))
  spacing.equation(equations.question(problem), right).picture
}
