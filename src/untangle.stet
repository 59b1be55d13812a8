// Orders and places the cells of a network, so that its lines are short and seldom cross. This only
// makes the picture easier to follow. It's `rows` that keeps the cells apart.
import ./diagram { Cell, Diagram }
import ./rows { Slot }

const ordering_passes = 6
const placing_passes = 24

// For each cell of a row, the positions of the cells that it's joined to in the row above.
fn neighbors_above(cells: Diagram, row: Int) -> List<List<Int>> {
  cells[row].map(cell => cell.links.map(link => link.from))
}

fn neighbors_below(cells: Diagram, row: Int) -> List<List<Int>> {
  var neighbors = List.filled(cells[row].size, List<Int>())
  if cells.get(row + 1) is some(below) {
    for position, cell in below {
      for link in cell.links { neighbors[link.from].push(position) }
    }
  }

  neighbors
}

// Sorts a row by where its cells' neighbors are. A cell with none stays in its place.
fn sort_row(edit cells: Diagram, row: Int, neighbors: [List<Int>]) {
  var order = List.filled_by(neighbors.size, position => position)
  movable = order.filter(position => not neighbors[position].is_empty())
  sorted =
    movable.sorted_by(position => F64(neighbors[position].sum()) / F64(neighbors[position].size))
  for at, position in movable { order[position] = sorted[at] }

  var moved_to = List.filled(order.size, 0)
  for position, was in order { moved_to[was] = position }
  cells[row] = order.map(was => cells[row][was])
  if edit cells.get(row + 1) is some(below) {
    for edit cell in below {
      for edit link in cell.links { link.from = moved_to[link.from] }
    }
  }
}

pub fn crossings(cells: Diagram) -> Int {
  var count = 0
  for row in cells {
    var starts = List<Int>()  // where the lines to the cells further left start
    for cell in row {
      for link in cell.links { count += starts.count(start => start > link.from) }
      for link in cell.links { starts.push(link.from) }
    }
  }

  count
}

fn sort_downward(edit cells: Diagram) {
  for row in 0..cells.size { sort_row(edit cells, row, neighbors_above(cells, row)) }
}

// Each pass ends downward, which keeps the labels of a function's branches together below it. The
// tutor's own order is kept unless another has fewer crossings.
fn order_rows(edit cells: Diagram) {
  sort_downward(edit cells)
  var trial = copy cells
  for _ in 0..ordering_passes {
    for row in reverse 0..trial.size { sort_row(edit trial, row, neighbors_below(trial, row)) }
    sort_downward(edit trial)
    if crossings(trial) < crossings(cells) { cells = copy trial }
  }
}

// Moves each cell of a row toward the middle of its neighbors, as far as there's room.
fn settle_row(edit cells: Diagram, row: Int) {
  above = neighbors_above(cells, row)
  below = neighbors_below(cells, row)
  var slots = List<Slot>()
  for position, cell in cells[row] {
    pulls = above[position].map(other => cells[row - 1][other].center)
      + below[position].map(other => cells[row + 1][other].center)

    // Every variable is on a branch, so there's at least one pull.
    slots.push(Slot { ..cell.slot(), center: pulls.sum() / pulls.size })
  }

  for position, area in rows.place(slots, top: 0) { cells[row][position].center = area.center() }
}

// A stretch of a long branch that should be upright, from a cell in the row above `row` to one in
// it.
data Upright { row: Int, above: Int, below: Int }

// Two stretches that cross can't both be upright, so the one that ends further right is left out.
fn uprights(cells: Diagram) -> List<Upright> {
  var found = List<Upright>()
  for row, row_cells in cells {
    var last_above = -1
    for below, cell in row_cells {
      if cell.content == :passing and cell.links[0].from > last_above {
        last_above = cell.links[0].from
        found.push(Upright { row, above: last_above, below })
      }
    }
  }

  found
}

// How far apart two neighbors' centers have to be.
fn clearance(left: Cell, right: Cell) -> Int {
  left.picture.width.ceil_div(2) + rows.spacing + right.picture.width / 2
}

// Pushes cells right if `direction` is 1, or left if it's -1, until the stretches are upright and
// all have room. Returns how far along that direction each center ends up. The pushing ends because
// the stretches don't cross, so no cell can push itself.
fn pushed(cells: Diagram, stretches: [Upright], direction: Int) -> List<List<Int>> {
  var along = cells.map(row => row.map(cell => cell.center * direction))
  loop {
    before = copy along
    for stretch in stretches {
      furthest = max(along[stretch.row - 1][stretch.above], along[stretch.row][stretch.below])
      along[stretch.row - 1][stretch.above] = furthest
      along[stretch.row][stretch.below] = furthest
    }

    for row, row_cells in cells {
      for step in 1..row_cells.size {
        right = if direction == 1 { step } else { row_cells.size - step }
        (behind, ahead) = if direction == 1 { (right - 1, right) } else { (right, right - 1) }
        least = along[row][behind] + clearance(row_cells[right - 1], row_cells[right])
        along[row][ahead] = max(along[row][ahead], least)
      }
    }

    if along == before { return along }
  }
}

// Makes long branches run straight down. As in `rows.spread`, it goes halfway between two pushes.
fn straighten(edit cells: Diagram) {
  stretches = uprights(cells)
  rightward = pushed(cells, stretches, direction: 1)
  leftward = pushed(cells, stretches, direction: -1)
  for row in 0..cells.size {
    for position in 0..cells[row].size {
      cells[row][position].center =
        (rightward[row][position] - leftward[row][position]).floor_div(2)
    }
  }
}

pub fn untangle(edit cells: Diagram) {
  order_rows(edit cells)
  for _ in 0..placing_passes {
    for row in 0..cells.size { settle_row(edit cells, row) }
    for row in reverse 0..cells.size { settle_row(edit cells, row) }
  }

  straighten(edit cells)
}
