// Finds room for things in rows. Whatever places a layout asks for, nothing here can overlap.

// Something that needs room, and where it would like its middle to be.
pub data Slot { width: Int, height: Int, center: Int }

pub data Area { left: Int, top: Int, width: Int, height: Int }

pub fn Area.center(self) -> Int { @left + @width / 2 }

// The least room between neighbors in a row.
pub const spacing = 26

// Returns the left edge of each slot. Slots that would crowd each other move apart, and keep their
// order.
pub fn spread(slots: [Slot]) -> List<Int> {
  claim result.size == slots.size
  claim every i in 1..slots.size { result[i - 1] + slots[i - 1].width + spacing <= result[i] }

  wished = slots.map(slot => slot.center - slot.width / 2)
  var rightward = copy wished, leftward = copy wished
  for at in 1..slots.size {
    invariant every i in 1..at {
      rightward[i - 1] + slots[i - 1].width + spacing <= rightward[i]
    }

    rightward[at] = max(rightward[at], rightward[at - 1] + slots[at - 1].width + spacing)
  }

  for at in reverse 1..slots.size {
    invariant every i in max(at, 1)..slots.size {
      leftward[i - 1] + slots[i - 1].width + spacing <= leftward[i]
    }

    leftward[at - 1] = min(leftward[at - 1], leftward[at] - spacing - slots[at - 1].width)
  }

  // Pushing either way makes enough room, so going halfway does too, and favors neither side.
  List.filled_by(slots.size, at => (rightward[at] + leftward[at]).floor_div(2))
}

// Gives each slot of a row its area, with all their tops at `top`.
pub fn place(slots: [Slot], top: Int) -> List<Area> {
  require every slot in slots { slot.width >= 0 }

  // Each slot gets all the room that it asked for, and shares none of it.
  claim result.size == slots.size
  claim every i, area in result {
    area.top == top and area.width == slots[i].width and area.height == slots[i].height
  }

  claim every i in 0..result.size {
    every j in 0..i { result[j].left + result[j].width < result[i].left }
  }

  lefts = spread(slots)
  List.filled_by(slots.size, at => Area {
    left: lefts[at],
    top,
    width: slots[at].width,
    height: slots[at].height,
  })
}

fn slot_at(center: Int) -> Slot { Slot { width: 20, height: 10, center } }

test "slots stay where they'd like to be, unless they're crowded" {
  expect spread([]).is_empty()
  expect spread([slot_at(-50), slot_at(100)]) == [-60, 90]
  expect spread([slot_at(0), slot_at(0), slot_at(0)]) == [-56, -10, 36]
  expect spread([slot_at(100), slot_at(0)]) == [17, 63]
}
