// Why the search misses no quicker route.
part of route

// No route is quicker than the way that a search without tolls gives. A search with a limit only
// answers for the routes whose first step brings them within it.
pub proof fn way_is_quickest(sea: Sea, from: Cell, goal: Cell, max_ticks: Int?, way: Way) {
  require Routes.to(sea, goal, max_ticks).is_best_way(sea, from, way)
  claim every timetable: Timetable, ticks: Int {
    if from != goal
        and is_timely(sea, timetable, from, goal, ticks)
        and is_within(timetable.to_go[1], max_ticks) {
      way is :open(_, total) and total <= ticks
    }
  }
}

// They give as good a time as any route that pays no toll, if its first step brings it within the
// limit.
pub spec fn Routes.are_quickest(
  self,
  sea: Sea,
  goal: Cell,
  max_ticks: Int?,
  toll: fn(Cell) -> Size,
) -> Bool {
  every timetable: Timetable, from: Cell, ticks: Int {
    Timetable { cells, to_go } = timetable
    if is_timely(sea, timetable, from, goal, ticks)
        and cells.size > 1
        and is_within(to_go[1], max_ticks)
        and every i in 1..cells.size { toll(cells[i]) == 0 } {
      is_known(@ticks_to_go, cells[1], to_go[1])
    }
  }
}

spec fn is_within(ticks: Int, max_ticks: Int?) -> Bool { ticks <= (max_ticks else ticks) }

// No step to a cell that they have is a short cut, unless the route would be over the limit.
spec fn Routes.have_no_short_cut(
  self,
  sea: Sea,
  goal: Cell,
  max_ticks: Int?,
  toll: fn(Cell) -> Size,
) -> Bool {
  (is_known(@ticks_to_go, goal, 0) or not is_within(0, max_ticks))
    and every to, rest in @ticks_to_go {
      every from: Cell {
        ticks = rest + step_ticks(sea, from, to) + toll(from)
        if joins(sea, from, to) {
          is_known(@ticks_to_go, from, ticks) or not is_within(ticks, max_ticks)
        }
      }
    }
}

// These two say that the cell is there, with this time or a better one.
spec fn is_known(known: Map<Cell, Int>, cell: Cell, ticks: Int) -> Bool {
  known.get(cell) is some(time) and time <= ticks
}

spec fn is_queued(queued: [(Int, Cell)], cell: Cell, ticks: Int) -> Bool {
  any entry in queued { entry.1 == cell and entry.0 <= ticks }
}

spec fn is_nearer_than_all(known: Map<Cell, Int>, queued: [(Int, Cell)]) -> Bool {
  every _, time in known {
    every entry in queued { time <= entry.0 }
  }
}

// Each step to a known cell has been tried, or is waiting its turn.
spec fn misses_no_step(
  known: Map<Cell, Int>,
  queued: [(Int, Cell)],
  sea: Sea,
  toll: fn(Cell) -> Size,
) -> Bool {
  every to, rest in known {
    every from: Cell {
      ticks = rest + step_ticks(sea, from, to) + toll(from)
      if joins(sea, from, to) {
        is_known(known, from, ticks) or is_queued(queued, from, ticks)
      }
    }
  }
}

// A cell that's known already has as good a time as any that's queued for it.
proof fn skips_known(
  known: Map<Cell, Int>,
  more: [(Int, Cell)],
  fewer: [(Int, Cell)],
  sea: Sea,
  toll: fn(Cell) -> Size,
  cell: Cell,
  ticks: Int,
) {
  require misses_no_step(known, more, sea, toll), is_known(known, cell, ticks)
  require every entry in more { entry.0 == ticks and entry.1 == cell or fewer.has(entry) }
  claim misses_no_step(known, fewer, sea, toll)
}

// No known cell is further off than the new one, so none of them gains by a step to it.
proof fn settles_nearest(
  fewer: Map<Cell, Int>,
  more: Map<Cell, Int>,
  before: [(Int, Cell)],
  after: [(Int, Cell)],
  sea: Sea,
  toll: fn(Cell) -> Size,
  cell: Cell,
  ticks: Int,
) {
  require misses_no_step(fewer, before, sea, toll), is_known(more, cell, ticks)
  require every at, time in fewer { more.get(at) == some(time) and time <= ticks }
  require every at, time in more { at == cell and time == ticks or fewer.get(at) == some(time) }
  require every entry in before { entry.0 == ticks and entry.1 == cell or after.has(entry) }
  require every from: Cell {
    if joins(sea, from, cell) and not more.has(from) {
      is_queued(after, from, ticks + step_ticks(sea, from, cell) + toll(from))
    }
  }

  claim misses_no_step(more, after, sea, toll)
}

proof fn no_route_is_quicker(
  routes: Routes,
  sea: Sea,
  goal: Cell,
  max_ticks: Int?,
  toll: fn(Cell) -> Size,
) {
  require routes.have_no_short_cut(sea, goal, max_ticks, toll)
  claim routes.are_quickest(sea, goal, max_ticks, toll)

  prove every timetable: Timetable, from: Cell, ticks: Int {
    if is_timely(sea, timetable, from, goal, ticks)
        and timetable.cells.size > 1
        and is_within(timetable.to_go[1], max_ticks)
        and every i in 1..timetable.cells.size { toll(timetable.cells[i]) == 0 } {
      is_known(routes.ticks_to_go, timetable.cells[1], timetable.to_go[1])
    }
  } by {
    is_known_in_time(routes, sea, goal, max_ticks, toll, timetable, from, ticks, 1)
  }
}

proof fn is_known_in_time(
  routes: Routes,
  sea: Sea,
  goal: Cell,
  max_ticks: Int?,
  toll: fn(Cell) -> Size,
  timetable: Timetable,
  from: Cell,
  ticks: Int,
  at: Int,
) {
  require routes.have_no_short_cut(sea, goal, max_ticks, toll),
    is_timely(sea, timetable, from, goal, ticks)
  require 1 <= at < timetable.cells.size, is_within(timetable.to_go[at], max_ticks)
  require every i in 1..timetable.cells.size { toll(timetable.cells[i]) == 0 }
  claim is_known(routes.ticks_to_go, timetable.cells[at], timetable.to_go[at])
  decreases timetable.cells.size - at

  if at + 1 < timetable.cells.size {
    is_known_in_time(routes, sea, goal, max_ticks, toll, timetable, from, ticks, at + 1)
    prove joins(sea, timetable.cells[at], timetable.cells[at + 1])
  }
}
