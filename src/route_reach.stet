// Which cells are in a goal's reach. That's a length and not a time, so slow ice makes no
// difference to it. Lengths are in half cells, since a diagonal step is a cell and a half.
part of route

spec fn step_halves(from: Cell, to: Cell) -> Int {
  if to.x == from.x or to.y == from.y { 2 } else { 3 }
}

// A route, with the length that's left to go at each of its cells.
spec data Track { cells: List<Cell>, to_go: List<Int> }

spec fn is_track(sea: Sea, track: Track, from: Cell, goal: Cell, halves: Int) -> Bool {
  Track { cells, to_go } = track
  cells.size > 0
    and to_go.size == cells.size
    and cells[0] == from
    and 0 <= to_go[0] <= halves
    and cells[cells.size - 1] == goal
    and to_go[cells.size - 1] == 0
    and every i in 1..cells.size {
      is_step(sea, cells[i - 1], cells[i])
        and to_go[i] >= 0
        and to_go[i - 1] >= to_go[i] + step_halves(cells[i - 1], cells[i])
    }
}

spec fn is_step(sea: Sea, from: Cell, to: Cell) -> Bool {
  from != to and is_clear_step(sea, from, to)
}

// Some chain of clear steps that's no longer than this leads to the goal. This knows nothing of the
// search.
pub spec fn has_short_route(sea: Sea, from: Cell, goal: Cell, halves: Int) -> Bool {
  opaque
  any track: Track { is_track(sea, track, from, goal, halves) }
}

// She's at the goal, or her first step can bring her within this many cells of it.
pub spec fn is_in_reach(sea: Sea, from: Cell, goal: Cell, cells: Int) -> Bool {
  opaque
  from == goal or any next: Cell {
    is_step(sea, from, next) and has_short_route(sea, next, goal, 2 * cells)
  }
}

// Returns the cells that are in the goal's reach. It measures outward, half a cell at a time.
pub fn reach_of(sea: Sea, goal: Cell, max_cells: Size) -> Set<Cell> {
  claim every cell: Cell { result.has(cell) == is_in_reach(sea, cell, goal, max_cells) }

  var lengths = Map.of_pairs([(goal, 0)])
  proof goal_is_near(sea, goal, 0)
  for halves in 0..2 * max_cells + 1 {
    invariant are_true(lengths, sea, goal, max_cells)
    invariant every to, rest in lengths {
      rest >= halves or is_measured_round(lengths, sea, to, rest)
    }

    ring = lengths.filter_map((cell, length) => if length == halves { cell } else { none })
    for done, cell in ring {
      invariant every at in ring { lengths.get(at) == some(halves) }
      invariant every to, rest in lengths {
        rest > halves or ring[done..].has(to) or is_measured_round(lengths, sea, to, rest)
      }

      spec before = lengths
      measure_round(edit lengths, sea, cell, halves)
      proof stay_true(before, lengths, sea, goal, max_cells, cell, halves)
    }
  }

  proof none_in_reach_is_missed(lengths, sea, goal, max_cells)
  Set.of(lengths.keys())
}

// Gives a length to each cell that's a step from `cell`, unless it already has one as short.
fn measure_round(edit lengths: Map<Cell, Int>, sea: Sea, cell: Cell, halves: Int) {
  claim only_adds_steps(old lengths, lengths, sea, cell, halves)
  claim is_measured_round(lengths, sea, cell, halves)

  for tried, direction in Compass.all {
    invariant every from: Cell {
      if is_step(sea, from, cell) and Int(heading(from, cell)) < tried {
        is_known(lengths, from, halves + step_halves(from, cell))
      }
    }

    from = cell.minus(direction.step)
    length = halves + if from.x == cell.x or from.y == cell.y { 2 } else { 3 }
    if lengths.get(from) is some(known) and known <= length { continue }
    if step_from(sea, from, direction) is not none { lengths[from] = length }
  }
}
