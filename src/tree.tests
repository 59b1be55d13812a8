import ./legibility { flaw, reading }
import ./samples { Sample, problem_of }

fn tree_of(problem: Problem) -> Diagram { layout(problem, paths.terms(problem)) }

fn row_readings(cells: Diagram) -> List<Text> {
  cells.map(row => row.map(cell => reading(cell.picture) + reading(cell.footer)).join(" "))
}

test "shared variables are repeated, and the leaves of the terms are numbered" {
  expect row_readings(tree_of(problem_of("z on x, y; x, y on s, t; find dz/dt")))
    == ["z", "∂z∂x ∂z∂y", "x y", "∂x∂s ∂x∂t ∂y∂s ∂y∂t", "s t1 s t2"]
}

test "a blocked path is drawn dashed, and has no number" {
  cells = tree_of(problem_of("z on x, y; x on t; y on s, t; hold y; find dz/dt"))
  expect row_readings(cells)[4] == "t1 s t"
  expect cells[4].map(cell => cell.links[0].role.pen().is_dashed) == [false, false, true]
}

test "the tree stops at the wanted variable" {
  expect row_readings(tree_of(problem_of("z on x; x on t; find dz/dx"))) == ["z", "dzdx", "x1"]
}

// Follows the lines up from a variable, and returns the branches on their labels, from the top
// down.
fn branches_above(cells: Diagram, row: Int, position: Int) -> Term {
  [link] = cells[row][position].links else return []
  label = cells[row - 1][link.from]
  :label(branch) = label.content else panic("a branch has a label")
  expect cells[row][position].content == :variable(branch.input)
  expect cells[row - 2][label.links[0].from].content == :variable(branch.function)
  branches_above(cells, row - 2, label.links[0].from) + [branch]
}

test "the labels above each numbered leaf are that term, and all is legible" (sample: Sample) {
  problem = sample.problem() else return
  cells = tree_of(problem)
  var numbered = List<(Int, Term)>()
  for row in 0..cells.size by 2 {
    for position, cell in cells[row] {
      above = branches_above(cells, row, position)
      expect above.size == row / 2
      if reading(cell.footer).to_int() is some(number) { numbered.push((number, above)) }
    }
  }

  numbered.sort_by(((number, _)) => number)
  terms = paths.terms(problem)
  expect numbered == List.filled_by(terms.size, path => (path + 1, terms[path]))
  expect flaw(diagram.draw(cells)) is none
}

test "long names get the room that they need in the tree" {
  problem = problem_of(samples.long_names)
  expect flaw(diagram.draw(tree_of(problem))) is none
}
