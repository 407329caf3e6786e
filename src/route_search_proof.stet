// Why the search finds only real routes, and misses no quicker one.
part of route

// No step from a cell in bounds to one that they have is a short cut.
spec fn Routes.have_no_short_cut(self, sea: Sea, goal: Cell, toll: fn(Cell) -> Size) -> Bool {
  is_known(@ticks_to_go, goal, 0) and every to, rest in @ticks_to_go {
    every from: Cell {
      if is_step_from_water(sea, from, to) and @is_in_bounds(from) {
        is_known(@ticks_to_go, from, rest + step_ticks(sea, from, to) + toll(from))
      }
    }
  }
}

// The cell is waiting its turn, with this time or a better one.
spec fn is_queued(queued: [(Int, Cell)], cell: Cell, ticks: Int) -> Bool {
  any entry in queued { entry.1 == cell and entry.0 <= ticks }
}

spec fn is_nearer_than_all(known: Map<Cell, Int>, queued: [(Int, Cell)]) -> Bool {
  every _, time in known {
    every entry in queued { time <= entry.0 }
  }
}

// Each step from a cell in bounds to a known one has been tried, or is waiting its turn.
spec fn misses_no_step(
  known: Map<Cell, Int>,
  queued: [(Int, Cell)],
  sea: Sea,
  bounds: Set<Cell>?,
  toll: fn(Cell) -> Size,
) -> Bool {
  every to, rest in known {
    every from: Cell {
      ticks = rest + step_ticks(sea, from, to) + toll(from)
      if is_step_from_water(sea, from, to) and is_within(from, bounds) {
        is_known(known, from, ticks) or is_queued(queued, from, ticks)
      }
    }
  }
}

// The search at the start of a turn.
spec data Search { known: Map<Cell, Int>, queued: List<(Int, Cell)> }

// Each cell that's known or queued has a real route of that time. It starts from the goal, works
// outward in bounds, and misses no step.
spec fn is_sound(
  known: Map<Cell, Int>,
  queued: [(Int, Cell)],
  sea: Sea,
  goal: Cell,
  bounds: Set<Cell>?,
  toll: fn(Cell) -> Size,
) -> Bool {
  opaque
  all_lead_on(known, queued, sea, goal)
    and (every at, _ in known { is_within(at, bounds) })
    and (known.get(goal) == some(0) or known.size == 0 and queued == [(0, goal)])
    and is_nearer_than_all(known, queued)
    and misses_no_step(known, queued, sea, bounds, toll)
}

spec fn all_lead_on(known: Map<Cell, Int>, queued: [(Int, Cell)], sea: Sea, goal: Cell) -> Bool {
  opaque
  (every at, time in known { leads_on(known, sea, goal, at, time) })
    and every entry in queued { leads_on(known, sea, goal, entry.1, entry.0) }
}

// No entry was nearer than this one, and all the others are still queued.
spec fn takes_nearest(before: [(Int, Cell)], after: [(Int, Cell)], nearest: (Int, Cell)) -> Bool {
  before.has(nearest) and every entry in before {
    entry.0 >= nearest.0 and (entry == nearest or after.has(entry))
  }
}

// A turn takes the nearest entry. If its cell is new and in bounds, that becomes known, and the
// steps to it are queued.
proof fn stays_sound(
  before: Search,
  known: Map<Cell, Int>,
  queued: [(Int, Cell)],
  sea: Sea,
  goal: Cell,
  bounds: Set<Cell>?,
  toll: fn(Cell) -> Size,
  cell: Cell,
  ticks: Int,
) {
  spec is_new = is_within(cell, bounds) and not before.known.has(cell)

  require is_within(goal, bounds), is_sound(before.known, before.queued, sea, goal, bounds, toll)
  require takes_nearest(before.queued, queued, (ticks, cell))
  require if is_new { known.get(cell) == some(ticks) } else { identical(known, before.known) }
  require every at, time in before.known { known.get(at) == some(time) }
  require every at, time in known {
    at == cell and time == ticks or before.known.get(at) == some(time)
  }

  require every entry in queued {
    before.queued.has(entry) or is_new and steps_to(sea, entry, cell, ticks)
  }

  require if is_new { has_steps_to(queued, sea, known, cell, ticks, toll) }

  claim is_sound(known, queued, sea, goal, bounds, toll)

  if is_new {
    all_still_lead_on(before, known, queued, sea, goal, cell, ticks)
    settles_nearest(before.known, known, before.queued, queued, sea, bounds, toll, cell, ticks)
  } else {
    skips_cell(known, before.queued, queued, sea, bounds, toll, cell, ticks)
  }
}

// The entry is for a step to `cell`, which is `ticks` from the goal.
spec fn steps_to(sea: Sea, entry: (Int, Cell), cell: Cell, ticks: Int) -> Bool {
  is_step_from_water(sea, entry.1, cell) and entry.0 >= ticks + step_ticks(sea, entry.1, cell)
}

// Each step to `cell` from one that isn't known yet is queued.
spec fn has_steps_to(
  queued: [(Int, Cell)],
  sea: Sea,
  known: Map<Cell, Int>,
  cell: Cell,
  ticks: Int,
  toll: fn(Cell) -> Size,
) -> Bool {
  every from: Cell {
    if is_step_from_water(sea, from, cell) and not known.has(from) {
      is_queued(queued, from, ticks + step_ticks(sea, from, cell) + toll(from))
    }
  }
}

proof fn all_still_lead_on(
  before: Search,
  known: Map<Cell, Int>,
  queued: [(Int, Cell)],
  sea: Sea,
  goal: Cell,
  cell: Cell,
  ticks: Int,
) {
  require all_lead_on(before.known, before.queued, sea, goal), before.queued.has((ticks, cell))
  require known.get(cell) == some(ticks),
    every at, time in before.known { known.get(at) == some(time) }
  require every at, time in known {
    at == cell and time == ticks or before.known.get(at) == some(time)
  }

  require every entry in queued {
    before.queued.has(entry) or steps_to(sea, entry, cell, ticks)
  }

  claim all_lead_on(known, queued, sea, goal)

  prove every at, time in known { leads_on(before.known, sea, goal, at, time) }

  one_more_known(before.known, known, sea, goal, cell, ticks)
}

// What led on still does, and so does each cell that's a step from the new one.
proof fn one_more_known(
  fewer: Map<Cell, Int>,
  more: Map<Cell, Int>,
  sea: Sea,
  goal: Cell,
  cell: Cell,
  ticks: Int,
) {
  require every at, time in fewer { more.get(at) == some(time) }
  require more.get(cell) is some(time) and time == ticks, leads_on(fewer, sea, goal, cell, ticks)
  claim every at: Cell, time: Int {
    if leads_on(fewer, sea, goal, at, time) { leads_on(more, sea, goal, at, time) }
  }

  claim every at: Cell, time: Int {
    if is_step_from_water(sea, at, cell) and time >= ticks + step_ticks(sea, at, cell) {
      leads_on(more, sea, goal, at, time)
    }
  }
}

// A cell that's known already has as good a time as any that's queued for it, and one that's out of
// bounds needs none.
proof fn skips_cell(
  known: Map<Cell, Int>,
  more: [(Int, Cell)],
  fewer: [(Int, Cell)],
  sea: Sea,
  bounds: Set<Cell>?,
  toll: fn(Cell) -> Size,
  cell: Cell,
  ticks: Int,
) {
  require misses_no_step(known, more, sea, bounds, toll)
  require is_known(known, cell, ticks) or not is_within(cell, bounds)
  require every entry in more { entry.0 == ticks and entry.1 == cell or fewer.has(entry) }
  claim misses_no_step(known, fewer, sea, bounds, toll)
}

// No known cell is further off than the new one, so none of them gains by a step to it.
proof fn settles_nearest(
  fewer: Map<Cell, Int>,
  more: Map<Cell, Int>,
  before: [(Int, Cell)],
  after: [(Int, Cell)],
  sea: Sea,
  bounds: Set<Cell>?,
  toll: fn(Cell) -> Size,
  cell: Cell,
  ticks: Int,
) {
  require misses_no_step(fewer, before, sea, bounds, toll), is_known(more, cell, ticks)
  require every at, time in fewer { more.get(at) == some(time) and time <= ticks }
  require every at, time in more { at == cell and time == ticks or fewer.get(at) == some(time) }
  require every entry in before { entry.0 == ticks and entry.1 == cell or after.has(entry) }
  require has_steps_to(after, sea, more, cell, ticks, toll)
  claim misses_no_step(more, after, sea, bounds, toll)
}

proof fn no_route_is_quicker(routes: Routes, sea: Sea, goal: Cell, toll: fn(Cell) -> Size) {
  require routes.have_no_short_cut(sea, goal, toll)
  claim routes.are_quickest(sea, goal, toll)

  prove every timetable: Timetable, from: Cell, ticks: Int {
    if is_timely(sea, timetable, from, goal, ticks)
        and timetable.cells.size > 1
        and every i in 1..timetable.cells.size {
          routes.is_in_bounds(timetable.cells[i]) and toll(timetable.cells[i]) == 0
        } {
      is_known(routes.ticks_to_go, timetable.cells[1], timetable.to_go[1])
    }
  } by {
    is_known_in_time(routes, sea, goal, toll, timetable, from, ticks, 1)
  }
}

proof fn is_known_in_time(
  routes: Routes,
  sea: Sea,
  goal: Cell,
  toll: fn(Cell) -> Size,
  timetable: Timetable,
  from: Cell,
  ticks: Int,
  at: Int,
) {
  require routes.have_no_short_cut(sea, goal, toll), is_timely(sea, timetable, from, goal, ticks)
  require 1 <= at < timetable.cells.size
  require every i in 1..timetable.cells.size {
    routes.is_in_bounds(timetable.cells[i]) and toll(timetable.cells[i]) == 0
  }

  claim is_known(routes.ticks_to_go, timetable.cells[at], timetable.to_go[at])
  decreases timetable.cells.size - at

  if at + 1 < timetable.cells.size {
    is_known_in_time(routes, sea, goal, toll, timetable, from, ticks, at + 1)
    prove is_step_from_water(sea, timetable.cells[at], timetable.cells[at + 1])
  }
}
