// Why the search finds only real routes, and misses no quicker one.
part of route

// No step from a cell in bounds to one that they have is a short cut.
spec fn Routes.have_no_short_cut(self, sea: Sea, goal: Cell, toll: fn(Cell) -> Size) -> Bool {
  is_known(@ticks_to_go, goal, 0) and every to, rest in @ticks_to_go {
    every from: Cell {
      if is_step_from_water(sea, from, to) and @is_in_bounds(from) {
        is_known(@ticks_to_go, from, rest + step_ticks(sea, from, to) + toll(from))
      }
    }
  }
}

// The cell is waiting its turn, with this time or a better one.
spec fn is_queued(queued: [(Int, Cell)], cell: Cell, ticks: Int) -> Bool {
  any entry in queued { entry.1 == cell and entry.0 <= ticks }
}

spec fn is_nearer_than_all(known: Map<Cell, Int>, queued: [(Int, Cell)]) -> Bool {
  every _, time in known {
    every entry in queued { time <= entry.0 }
  }
}

// Each step from a cell in bounds to a known one has been tried, or is waiting its turn.
spec fn misses_no_step(
  known: Map<Cell, Int>,
  queued: [(Int, Cell)],
  sea: Sea,
  bounds: Set<Cell>?,
  toll: fn(Cell) -> Size,
) -> Bool {
  every to, rest in known {
    every from: Cell {
      ticks = rest + step_ticks(sea, from, to) + toll(from)
      if is_step_from_water(sea, from, to) and is_within(from, bounds) {
        is_known(known, from, ticks) or is_queued(queued, from, ticks)
      }
    }
  }
}

// What led on still does, and so does each cell that's a step from the new one.
proof fn one_more_known(
  fewer: Map<Cell, Int>,
  more: Map<Cell, Int>,
  sea: Sea,
  goal: Cell,
  cell: Cell,
  ticks: Int,
) {
  require every at, time in fewer { more.get(at) == some(time) }
  require more.get(cell) is some(time) and time == ticks, leads_on(fewer, sea, goal, cell, ticks)
  claim every at: Cell, time: Int {
    if leads_on(fewer, sea, goal, at, time) { leads_on(more, sea, goal, at, time) }
  }

  claim every at: Cell, time: Int {
    if is_step_from_water(sea, at, cell) and time >= ticks + step_ticks(sea, at, cell) {
      leads_on(more, sea, goal, at, time)
    }
  }
}

// A cell that's known already has as good a time as any that's queued for it, and one that's out of
// bounds needs none.
proof fn skips_cell(
  known: Map<Cell, Int>,
  more: [(Int, Cell)],
  fewer: [(Int, Cell)],
  sea: Sea,
  bounds: Set<Cell>?,
  toll: fn(Cell) -> Size,
  cell: Cell,
  ticks: Int,
) {
  require misses_no_step(known, more, sea, bounds, toll)
  require is_known(known, cell, ticks) or not is_within(cell, bounds)
  require every entry in more { entry.0 == ticks and entry.1 == cell or fewer.has(entry) }
  claim misses_no_step(known, fewer, sea, bounds, toll)
}

// No known cell is further off than the new one, so none of them gains by a step to it.
proof fn settles_nearest(
  fewer: Map<Cell, Int>,
  more: Map<Cell, Int>,
  before: [(Int, Cell)],
  after: [(Int, Cell)],
  sea: Sea,
  bounds: Set<Cell>?,
  toll: fn(Cell) -> Size,
  cell: Cell,
  ticks: Int,
) {
  require misses_no_step(fewer, before, sea, bounds, toll), is_known(more, cell, ticks)
  require every at, time in fewer { more.get(at) == some(time) and time <= ticks }
  require every at, time in more { at == cell and time == ticks or fewer.get(at) == some(time) }
  require every entry in before { entry.0 == ticks and entry.1 == cell or after.has(entry) }
  require every from: Cell {
    if is_step_from_water(sea, from, cell) and not more.has(from) {
      is_queued(after, from, ticks + step_ticks(sea, from, cell) + toll(from))
    }
  }

  claim misses_no_step(more, after, sea, bounds, toll)
}

proof fn no_route_is_quicker(routes: Routes, sea: Sea, goal: Cell, toll: fn(Cell) -> Size) {
  require routes.have_no_short_cut(sea, goal, toll)
  claim routes.are_quickest(sea, goal, toll)

  prove every timetable: Timetable, from: Cell, ticks: Int {
    if is_timely(sea, timetable, from, goal, ticks)
        and timetable.cells.size > 1
        and every i in 1..timetable.cells.size {
          routes.is_in_bounds(timetable.cells[i]) and toll(timetable.cells[i]) == 0
        } {
      is_known(routes.ticks_to_go, timetable.cells[1], timetable.to_go[1])
    }
  } by {
    is_known_in_time(routes, sea, goal, toll, timetable, from, ticks, 1)
  }
}

proof fn is_known_in_time(
  routes: Routes,
  sea: Sea,
  goal: Cell,
  toll: fn(Cell) -> Size,
  timetable: Timetable,
  from: Cell,
  ticks: Int,
  at: Int,
) {
  require routes.have_no_short_cut(sea, goal, toll), is_timely(sea, timetable, from, goal, ticks)
  require 1 <= at < timetable.cells.size
  require every i in 1..timetable.cells.size {
    routes.is_in_bounds(timetable.cells[i]) and toll(timetable.cells[i]) == 0
  }

  claim is_known(routes.ticks_to_go, timetable.cells[at], timetable.to_go[at])
  decreases timetable.cells.size - at

  if at + 1 < timetable.cells.size {
    is_known_in_time(routes, sea, goal, toll, timetable, from, ticks, at + 1)
    prove is_step_from_water(sea, timetable.cells[at], timetable.cells[at + 1])
  }
}
