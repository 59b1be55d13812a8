import ./legibility { flaw, reading }
import ./samples { Sample, problem_of }

fn network_of(problem: Problem) -> Diagram { layout(problem, paths.terms(problem)) }

fn row_readings(text: Str) -> List<Text> {
  network_of(problem_of(text)).map(row => {
    row.map(cell => if cell.content == :passing { "|" } else { reading(cell.picture) }).join(" ")
  })
}

test "a shared variable is drawn once, and a long branch passes the rows between" {
  expect row_readings("z on x, t; x on t; find dz/dt") == ["z", "∂z∂x ∂z∂t", "x |", "dxdt |", "t"]
}

test "dependencies beside the question are drawn too, just above their inputs" {
  expect row_readings("z on x; x, w on t; find dz/dt") == ["z", "dzdx", "x w", "dxdt dwdt", "t"]
}

test "lines don't cross when they needn't" {
  text = each(
    samples.diamonds,
    "z on x, y, w; x, w on t; y on s; find dz/dt",
    "y on t; x on s; z on x, y, t; find dz/dt",
  )
  expect untangle.crossings(network_of(problem_of(text))) == 0
}

test "a long branch runs straight down" {
  cells = network_of(problem_of("z on t, x; x on u, v, w; u, v, w on t; find dz/dt"))
  expect Set.of(cells[1..6].map(row => row[0].center)).size == 1
}

test "a branch is dashed when every path that it's on is blocked" {
  problem = problem_of("z on x, y; x, y on u; u on s, t; hold y; find dz/dt")
  cells = network_of(problem).flat_map(row => row)
  dashed = cells.filter(cell => cell.content is :label(_) and cell.links[0].role.pen().is_dashed)
  expect dashed.map(cell => reading(cell.picture)) == ["∂z∂y", "dydu"]
}

// Follows a line up from `row` to the next variable, and returns that with the labels on the way.
fn follow(cells: Diagram, row: Int, link: Link) -> (Int, List<Branch>) {
  cell = cells[row - 1][link.from]
  if cell.content is :variable(variable) { return (variable, []) }
  (function, labels) = follow(cells, row - 1, cell.links[0])
  (function, if cell.content is :label(branch) { labels + [branch] } else { labels })
}

test "each dependency is one line with its own label, and all is legible" (sample: Sample) {
  problem = sample.problem() else return
  cells = network_of(problem)
  var drawn = List<Int>()
  for row, row_cells in cells {
    for cell in row_cells {
      :variable(input) = cell.content else continue
      drawn.push(input)
      var functions = List<Int>()
      for link in cell.links {
        (function, labels) = follow(cells, row, link)
        expect labels == [Branch { function, input }]
        functions.push(function)
      }

      everyone = List.filled_by(problem.variables.size, variable => variable)
      expect functions.sorted()
        == everyone.filter(other => problem.variables[other].inputs.has(input))
    }
  }

  expect drawn.size == problem.variables.size and Set.of(drawn).size == drawn.size
  expect flaw(diagram.draw(cells)) is none
}

test "long names get the room that they need in the network" {
  expect flaw(diagram.draw(network_of(problem_of(samples.long_names)))) is none
}
