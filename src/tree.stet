// Unfolds the network into a tree, in which a variable is drawn once for each way to reach it.
import ./diagram { Cell, Diagram, Link, Role }
import ./paths { Term }
import ./problem { Branch, Problem }
import ./rows
import ./typeset

// How many branches the tree has below `start`, without those of its first `skipped` inputs.
pub spec fn branch_count(problem: Problem, start: Int, skipped: Int) -> Int {
  decreases (problem.rank(start), problem.inputs_left(start, skipped))
  claim result >= 0

  variable = problem.variables.get(start) else return 0
  input = variable.inputs.get(skipped) else return 0
  if start == problem.wanted { return 0 }
  1 + branch_count(problem, input, skipped: 0) + branch_count(problem, start, skipped + 1)
}

// A variable with all that's below it, and the label of the branch that leads to it. It has a strip
// of the picture to itself, which is `width` wide, and `center` is measured from that strip's left.
data Subtree {
  label: Cell?,
  node: Cell,
  role: Role,
  children: List<Subtree>,
  width: Int,
  center: Int,
}

fn Subtree.new(
  take label: Cell?,
  take node: Cell,
  role: Role,
  take children: List<Subtree>,
) -> Subtree {
  own = max(max(node.picture.width, node.footer.width), label?.picture.width else 0)
    + rows.spacing
    + 2
  below = children.sum(child => child.width)
  width = max(own, below)
  var center = width / 2
  if children.first() is some(first) and children.last() is some(last) {
    between = (first.center + below - last.width + last.center) / 2 + (width - below) / 2
    center = between.clamp(own / 2, width - own / 2)
  }

  Subtree { label, node, role, children, width, center }
}

data Unfolding { problem: read Problem, terms: [Term], is_affected: List<Bool> }

// `arrival` is the branch that leads here, which is `depth` branches down from the top. `paths` are
// the positions of the terms that begin with all of those branches.
fn Unfolding.subtree(self, arrival: Branch?, depth: Int, paths: [Int]) -> Subtree {
  variable = arrival?.input else @problem.top
  var node = Cell {
    content: :variable(variable),
    picture: diagram.node(@problem, variable, is_in_a_term: not paths.is_empty()),
  }

  var children = List<Subtree>()
  if variable == @problem.wanted {
    if paths is [path] { node.footer = typeset.badge(path) }
  } else {
    for input in @problem.variables[variable].inputs {
      branch = Branch { function: variable, input }
      onward = paths.filter(path => @terms[path][depth] == branch)
      children.push(@subtree(branch, depth + 1, onward))
    }
  }

  role = diagram.role(paths, is_on_the_way: @is_affected[variable])
  label = arrival.map(branch => Cell {
    content: :label(branch),
    picture: diagram.label(@problem, branch, role),
  })

  Subtree(label, node, role, children)
}

// Returns the new cell's position in its row.
fn add_cell(edit cells: Diagram, row: Int, take cell: Cell) -> Int {
  cells.grow_to(row + 1, [])
  cells[row].push(cell)
  cells[row].size - 1
}

// `parent` is a position in the last row of variables.
fn add_subtree(edit cells: Diagram, take subtree: Subtree, depth: Int, left: Int, parent: Int) {
  Subtree { label, node, role, children, width, center } = take subtree
  var links = List<Link>()
  if take label is some(cell) {
    labeled = Cell { ..cell, center: left + center, links: [Link { from: parent, role }] }

    links.push(Link { from: add_cell(edit cells, 2 * depth - 1, labeled), role })
  }

  position = add_cell(edit cells, 2 * depth, Cell { ..node, center: left + center, links })
  var child_left = left + (width - children.sum(child => child.width)) / 2
  for child in take children {
    child_width = child.width
    add_subtree(edit cells, child, depth + 1, child_left, position)
    child_left += child_width
  }
}

pub fn layout(problem: Problem, terms: [Term]) -> Diagram {
  unfolding = Unfolding { problem, terms, is_affected: problem.affected_by_wanted() }
  root = unfolding.subtree(none, depth: 0, paths: List.filled_by(terms.size, path => path))
  var cells = Diagram()
  add_subtree(edit cells, root, depth: 0, left: 0, parent: 0)
  cells
}
