// What the search's answers are like. Routes and Routes.way claim these, and the lemmas in
// route_results.stet start from them.
part of route

// The cell is there, with this time or a better one.
spec fn is_known(known: Map<Cell, Int>, cell: Cell, ticks: Int) -> Bool {
  known.get(cell) is some(time) and time <= ticks
}

// The goal is no time away. From each other cell, a clear step leads to one that's nearer. None is
// out of bounds.
pub spec fn Routes.lead_to(self, sea: Sea, goal: Cell) -> Bool {
  every cell, ticks in @ticks_to_go {
    @is_in_bounds(cell) and leads_on(@ticks_to_go, sea, goal, cell, ticks)
  }
}

spec fn leads_on(known: Map<Cell, Int>, sea: Sea, goal: Cell, cell: Cell, ticks: Int) -> Bool {
  opaque
  ticks >= open_water_ticks * distance(cell, goal)
    and (ticks == 0 or any next, rest in known {
      is_step(sea, cell, next) and rest >= 0 and rest + step_ticks(sea, cell, next) <= ticks
    })
}

// They have the goal, and each open cell in bounds that's a clear step from one that they have.
pub spec fn Routes.fill_bounds(self, sea: Sea, goal: Cell) -> Bool {
  @ticks_to_go.get(goal) == some(0) and every to, _ in @ticks_to_go {
    every from: Cell {
      if is_step_from_water(sea, from, to) and @is_in_bounds(from) { @ticks_to_go.has(from) }
    }
  }
}

// They have no bounds, and miss no cell.
pub spec fn Routes.are_complete(self, sea: Sea, goal: Cell) -> Bool {
  @bounds is none and @fill_bounds(sea, goal)
}

// Their bounds are the goal's reach, and they miss no cell in it.
pub spec fn Routes.fill_reach(self, sea: Sea, goal: Cell, max_cells: Int) -> Bool {
  opaque
  @fill_bounds(sea, goal) and every cell: Cell {
    @is_in_bounds(cell) == is_in_reach(sea, cell, goal, max_cells)
  }
}

// They give as good a time as any route that keeps in bounds, and pays no toll.
pub spec fn Routes.are_quickest(self, sea: Sea, goal: Cell, toll: fn(Cell) -> Size) -> Bool {
  every timetable: Timetable, from: Cell, ticks: Int {
    Timetable { cells, to_go } = timetable
    if is_timely(sea, timetable, from, goal, ticks)
        and cells.size > 1
        and every i in 1..cells.size { @is_in_bounds(cells[i]) and toll(cells[i]) == 0 } {
      is_known(@ticks_to_go, cells[1], to_go[1])
    }
  }
}

// An open way is a clear step to a known cell, and its time adds up.
spec fn Routes.is_real_way(self, sea: Sea, from: Cell, way: Way) -> Bool {
  :open(step, total) = way else return true
  is_step(sea, from, step.to)
    and step.ticks == step_ticks(sea, from, step.to)
    and @ticks_to_go.get(step.to) is some(rest)
    and total == step.ticks + rest
}

// No other step to a known cell is quicker. In bounds, the way is only closed if there is no such
// step.
pub spec fn Routes.is_best_way(self, sea: Sea, from: Cell, way: Way) -> Bool {
  if not @is_in_bounds(from) { return way is :closed }
  if @ticks_to_go.get(from) == some(0) { return way is :arrived }
  way is not :arrived and @is_real_way(sea, from, way) and every to, rest in @ticks_to_go {
    if is_step(sea, from, to) {
      way is :open(_, total) and total <= step_ticks(sea, from, to) + rest
    }
  }
}

// The timetable takes the way's step, keeps to its time, and stays on cells that these routes have.
pub spec fn Routes.bear_out(
  self,
  sea: Sea,
  timetable: Timetable,
  from: Cell,
  goal: Cell,
  way: Way,
) -> Bool {
  way is :open(step, total)
    and is_timely(sea, timetable, from, goal, total)
    and timetable.cells.get(1) == some(step.to)
    and every i in 1..timetable.cells.size { @ticks_to_go.has(timetable.cells[i]) }
}
