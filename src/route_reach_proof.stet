// Why the reach has just the cells that it should.
part of route

proof fn goal_is_near(sea: Sea, goal: Cell, halves: Int) {
  require halves >= 0
  claim has_short_route(sea, goal, goal, halves)

  prove is_track(sea, Track { cells: [goal], to_go: [0] }, goal, goal, halves)
}

proof fn has_first_step(sea: Sea, from: Cell, goal: Cell, halves: Int) {
  require has_short_route(sea, from, goal, halves)
  claim halves >= 0
  claim from == goal or any next: Cell {
    is_step(sea, from, next) and has_short_route(sea, next, goal, halves - step_halves(from, next))
  }

  prove every track: Track {
    if is_track(sea, track, from, goal, halves) and from != goal {
      is_step(sea, from, track.cells[1])
        and has_short_route(sea, track.cells[1], goal, halves - step_halves(from, track.cells[1]))
    }
  } by {
    rest = Track { cells: track.cells[1..], to_go: track.to_go[1..] }
    prove is_track(sea, rest, track.cells[1], goal, halves - step_halves(from, track.cells[1]))
  }
}

proof fn one_step_longer(sea: Sea, from: Cell, next: Cell, goal: Cell, rest: Int) {
  require is_step(sea, from, next), has_short_route(sea, next, goal, rest)
  claim has_short_route(sea, from, goal, rest + step_halves(from, next))

  halves = rest + step_halves(from, next)
  prove every track: Track {
    if is_track(sea, track, next, goal, rest) { has_short_route(sea, from, goal, halves) }
  } by {
    longer = Track { cells: [from] + track.cells, to_go: [halves] + track.to_go }
    prove is_track(sea, longer, from, goal, halves)
  }
}

// They have the goal. Each of their cells is in reach, and has a route of that length.
spec fn are_true(lengths: Map<Cell, Int>, sea: Sea, goal: Cell, max_cells: Int) -> Bool {
  is_known(lengths, goal, 0) and every cell, halves in lengths {
    halves >= 0
      and has_short_route(sea, cell, goal, halves)
      and is_in_reach(sea, cell, goal, max_cells)
  }
}

// Each cell that's a step from `to` has the length of that route, or a shorter one.
spec fn is_measured_round(lengths: Map<Cell, Int>, sea: Sea, to: Cell, rest: Int) -> Bool {
  opaque
  every from: Cell {
    if is_step(sea, from, to) { is_known(lengths, from, rest + step_halves(from, to)) }
  }
}

// No length has grown, and each new one is that of a step to `to`.
spec fn only_adds_steps(
  before: Map<Cell, Int>,
  after: Map<Cell, Int>,
  sea: Sea,
  to: Cell,
  rest: Int,
) -> Bool {
  (every cell, halves in before { is_known(after, cell, halves) }) and every cell, halves in after {
    before.get(cell) == some(halves)
      or is_step(sea, cell, to) and halves == rest + step_halves(cell, to)
  }
}

proof fn stay_true(
  before: Map<Cell, Int>,
  after: Map<Cell, Int>,
  sea: Sea,
  goal: Cell,
  max_cells: Int,
  to: Cell,
  rest: Int,
) {
  require are_true(before, sea, goal, max_cells), only_adds_steps(before, after, sea, to, rest)
  require before.get(to) is some(known) and known == rest, rest <= 2 * max_cells
  claim are_true(after, sea, goal, max_cells)
  claim every cell, halves in after { halves > rest or before.get(cell) == some(halves) }
  claim every cell, halves in before {
    if is_measured_round(before, sea, cell, halves) { is_measured_round(after, sea, cell, halves) }
  }

  prove every from: Cell {
    if is_step(sea, from, to) {
      has_short_route(sea, from, goal, rest + step_halves(from, to))
        and is_in_reach(sea, from, goal, max_cells)
    }
  } by {
    one_step_longer(sea, from, to, goal, rest)
  }
}

spec fn are_all_measured(lengths: Map<Cell, Int>, sea: Sea, goal: Cell, max_cells: Int) -> Bool {
  is_known(lengths, goal, 0) and every to, rest in lengths {
    rest > 2 * max_cells or is_measured_round(lengths, sea, to, rest)
  }
}

proof fn none_in_reach_is_missed(lengths: Map<Cell, Int>, sea: Sea, goal: Cell, max_cells: Int) {
  require are_all_measured(lengths, sea, goal, max_cells)
  claim every cell: Cell {
    if is_in_reach(sea, cell, goal, max_cells) { lengths.has(cell) }
  }

  prove every next: Cell {
    if has_short_route(sea, next, goal, 2 * max_cells) { is_known(lengths, next, 2 * max_cells) }
  } by {
    is_measured(lengths, sea, next, goal, max_cells, 2 * max_cells)
  }
}

proof fn is_measured(
  lengths: Map<Cell, Int>,
  sea: Sea,
  from: Cell,
  goal: Cell,
  max_cells: Int,
  halves: Int,
) {
  require are_all_measured(lengths, sea, goal, max_cells)
  require has_short_route(sea, from, goal, halves), halves <= 2 * max_cells
  claim is_known(lengths, from, halves)
  decreases halves

  has_first_step(sea, from, goal, halves)
  prove every next: Cell {
    if is_step(sea, from, next)
        and has_short_route(sea, next, goal, halves - step_halves(from, next)) {
      is_known(lengths, from, halves)
    }
  } by {
    is_measured(lengths, sea, next, goal, max_cells, halves - step_halves(from, next))
  }
}
