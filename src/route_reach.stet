// Which cells are in a goal's reach. That's a length and not a time, so slow ice makes no
// difference to it. Lengths are in half cells, since a diagonal step is a cell and a half.
part of route

// Returns the cells that are in the goal's reach. It measures outward, half a cell at a time.
pub fn reach_of(sea: Sea, goal: Cell, max_cells: Size) -> Set<Cell> {
  claim every cell: Cell { result.has(cell) == is_in_reach(sea, cell, goal, max_cells) }

  var lengths = Map.of_pairs([(goal, 0)])
  proof goal_is_near(sea, goal, 0)
  for halves in 0..2 * max_cells + 1 {
    invariant are_true(lengths, sea, goal, max_cells)
    invariant every to, rest in lengths {
      rest >= halves or is_measured_round(lengths, sea, to, rest)
    }

    ring = lengths.filter_map((cell, length) => if length == halves { cell } else { none })
    for done, cell in ring {
      invariant every at in ring { lengths.get(at) == some(halves) }
      invariant every to, rest in lengths {
        rest > halves or ring[done..].has(to) or is_measured_round(lengths, sea, to, rest)
      }

      spec before = lengths
      measure_round(edit lengths, sea, cell, halves)
      proof stay_true(before, lengths, sea, goal, max_cells, cell, halves)
    }
  }

  proof none_in_reach_is_missed(lengths, sea, goal, max_cells)
  Set.of(lengths.keys())
}

// Gives a length to each cell that's a step from `cell`, unless it already has one as short.
fn measure_round(edit lengths: Map<Cell, Int>, sea: Sea, cell: Cell, halves: Int) {
  claim only_adds_steps(old lengths, lengths, sea, cell, halves)
  claim is_measured_round(lengths, sea, cell, halves)

  for tried, direction in Compass.all {
    invariant every from: Cell {
      if is_step(sea, from, cell) and Int(heading(from, cell)) < tried {
        is_known(lengths, from, halves + step_halves(from, cell))
      }
    }

    from = cell.minus(direction.step)
    length = halves + if from.x == cell.x or from.y == cell.y { 2 } else { 3 }
    if lengths.get(from) is some(known) and known <= length { continue }
    if step_from(sea, from, direction) is not none { lengths[from] = length }
  }
}
