// What the network and the tree have in common. Both are rows of variables, with a row of labels
// between each two. A line only moves sideways in the gap between two rows, and it crosses a row
// only in a cell of its own, so no line can run over a label or a variable.
import ./drawing { Color, Drawing, Mark, Pen, Point }
import ./notation
import ./palette
import ./paths { Term }
import ./problem { Branch, Problem }
import ./rows { Area, Slot }
import ./typeset

// What a branch has to do with the wanted derivative.
pub type Role =
  | in_one_term(path: Int)
  | in_several_terms
  | blocked  // It's on the way to the wanted variable, but only on paths through a held one.
  | aside

// Returns the positions of the terms that each branch is in.
pub fn paths_by_branch(terms: [Term]) -> Map<Branch, List<Int>> {
  var found = Map<Branch, List<Int>>()
  for path, term in terms {
    for branch in term { found.get_or_insert(branch, []).push(path) }
  }

  found
}

// `paths` are the positions of the terms that the branch is in.
pub fn role(paths: [Int], is_on_the_way: Bool) -> Role {
  match paths {
    [] => if is_on_the_way { :blocked } else { :aside }
    [path] => :in_one_term(path)
    else => :in_several_terms
  }
}

pub fn Role.pen(self) -> Pen {
  match self {
    :in_one_term(path) => Pen { color: palette.of_path(path), weight: 2.2 }
    :in_several_terms => Pen { color: palette.ink, weight: 2.2 }
    :blocked => Pen { color: palette.muted, weight: 1.4, is_dashed: true }
    :aside => Pen { color: palette.faint, weight: 1.4 }
  }
}

pub fn Role.label_color(self) -> Color {
  if self == :aside { palette.muted } else { @pen().color }
}

pub fn label(problem: Problem, branch: Branch, its_role: Role) -> Drawing {
  typeset.centered_derivative(notation.of_branch(problem, branch), its_role.label_color())
}

const node_size = 38

pub fn held_shape(take content: Drawing, side: Int) -> Drawing {
  typeset.boxed(content, side, palette.border, palette.ink)
}

// A held variable is a square, and the others are circles, which are filled at the ends of a term.
pub fn node(problem: Problem, variable: Int, is_in_a_term: Bool) -> Drawing {
  name = problem.name(variable)
  if problem.variables[variable].is_held {
    return held_shape(typeset.name(name, palette.ink), node_size)
  }

  (text, fill, border) = if not is_in_a_term {
    (palette.muted, palette.paper, palette.faint)
  } else if variable == problem.top or variable == problem.wanted {
    (palette.paper, palette.ink, palette.ink)
  } else {
    (palette.ink, palette.paper, palette.ink)
  }

  typeset.circled(typeset.name(name, text), node_size, fill, border)
}

// A line that comes down to a cell from the one at position `from` in the row above.
pub data Link { from: Int, role: Role }

pub type Content =
  | variable(Int)
  | label(Branch)
  | passing  // the line of a branch that goes on to a lower row

pub data Cell {
  content: Content,
  picture: Drawing = Drawing {},
  center: Int = 0,  // where it would like to be
  links: List<Link> = [],
  footer: Drawing = Drawing {},  // hangs below the cell, where the layout has to leave room for it
}

pub fn Cell.slot(self) -> Slot {
  Slot { width: @picture.width, height: @picture.height, center: @center }
}

pub type Diagram = List<List<Cell>>

// Lines that go far sideways get a taller gap, so that they stay far enough apart to follow.
fn gap_above(cells: [Cell], areas_above: [Area]) -> Int {
  var reach = 0
  for cell in cells {
    for link in cell.links {
      reach = max(reach, (cell.center - areas_above[link.from].center()).abs())
    }
  }

  16 + (reach * 12).isqrt()
}

// Returns the area of each cell, and the bottom of each row.
fn arrange(cells: Diagram) -> (List<List<Area>>, List<Int>) {
  var areas = List<List<Area>>(), bottoms = List<Int>()
  for at, row in cells {
    top = if at == 0 { 0 } else { bottoms[at - 1] + gap_above(row, areas[at - 1]) }
    areas.push(rows.place(row.map(cell => cell.slot()), top))
    bottoms.push(top + (row.map(cell => cell.picture.height).max() else 0))
  }

  (areas, bottoms)
}

// The curve stays within the gap, since its control points do. It leaves a variable in the
// direction that it's going, and is upright at its other end.
fn curve(from: Point, to: Point, pen: Pen, from_variable: Bool, to_variable: Bool) -> Mark {
  (across, down) = (to.x - from.x, to.y - from.y)
  leaving = if from_variable {
    Point { x: across / 2, y: down / 3 }
  } else {
    Point { x: 0, y: down / 2 }
  }

  arriving = if to_variable {
    Point { x: -across / 2, y: -down / 3 }
  } else {
    Point { x: 0, y: -down / 2 }
  }

  :curve([from, from.moved(leaving), to.moved(arriving), to], pen)
}

pub fn draw(cells: Diagram) -> Drawing {
  (areas, bottoms) = arrange(cells)
  shift = -(areas.filter_map(row => row.first()?.left).min() else 0)
  var whole = Drawing {}
  for at, row in cells {
    for position, cell in row {
      area = areas[at][position]
      top = Point { x: area.center() + shift, y: area.top }
      for link in cell.links {
        from = Point { x: areas[at - 1][link.from].center() + shift, y: bottoms[at - 1] }
        from_variable = cells[at - 1][link.from].content is :variable(_)
        whole.marks.push(
          curve(from, top, link.role.pen(), from_variable, cell.content is :variable(_))
        )
        if cell.content == :passing {
          whole.marks.push(drawing.line(top, Point { x: top.x, y: bottoms[at] }, link.role.pen()))
        }
      }

      whole.place(cell.picture, area.left + shift, area.top)
      whole.place(cell.footer, top.x - cell.footer.width / 2, area.top + area.height + 6)
    }
  }

  whole
}
