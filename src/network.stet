// Lays out all the dependencies, with each variable drawn once, above everything it depends on.
import ./diagram { Cell, Diagram, Link }
import ./paths { Term }
import ./problem { Branch, Problem }
import ./untangle

pub spec fn branch_count(problem: Problem) -> Int {
  problem.variables.sum(variable => variable.inputs.size)
}

// Returns the row of each variable. Those are the even rows, and labels go in the odd ones.
fn variable_rows(problem: Problem) -> List<Int> {
  var row_of = List.filled(problem.variables.size, 0)
  for function in reverse problem.inputs_first {
    for input in problem.variables[function].inputs {
      row_of[input] = max(row_of[input], row_of[function] + 2)
    }
  }

  // A variable that nothing depends on needn't be at the very top.
  for function, variable in problem.variables {
    if row_of[function] == 0
        and variable.inputs.map(input => row_of[input]).min() is some(highest) {
      row_of[function] = highest - 2
    }
  }

  row_of
}

// Adds a cell below the one that `link` comes from, and returns the link that goes on from it.
fn extend_line(edit row: List<Cell>, link: Link, take cell: Cell) -> Link {
  row.push(Cell { ..cell, links: [link] })
  Link { ..link, from: row.size - 1 }
}

pub fn layout(problem: Problem, terms: [Term]) -> Diagram {
  row_of = variable_rows(problem)
  paths_on = diagram.paths_by_branch(terms)
  on_terms = Set.of(paths_on.keys().flat_map(branch => [branch.function, branch.input]))
  var cells = List.filled((row_of.max() else panic("a problem has variables")) + 1, List<Cell>())
  var position_of = List<Int>()
  for variable, row in row_of {
    picture = diagram.node(problem, variable, is_in_a_term: on_terms.has(variable))
    position_of.push(cells[row].size)
    cells[row].push(Cell { content: :variable(variable), picture })
  }

  // allow(slow-guard): the list has one item.
  is_below_top = problem.graph().reached([problem.top])
  is_affected = problem.affected_by_wanted()
  for function, variable in problem.variables {
    for input in variable.inputs {
      branch = Branch { function, input }
      role = diagram.role(
        paths_on.get(branch) else [],
        is_on_the_way: is_below_top[function] and is_affected[input],
      )
      label = Cell { content: :label(branch), picture: diagram.label(problem, branch, role) }
      var link = Link { from: position_of[function], role }
      link = extend_line(edit cells[row_of[function] + 1], link, label)
      for row in row_of[function] + 2..row_of[input] {
        link = extend_line(edit cells[row], link, Cell { content: :passing })
      }

      cells[row_of[input]][position_of[input]].links.push(link)
    }
  }

  untangle.untangle(edit cells)
  cells
}
