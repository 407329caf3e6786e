// Why the search's answers are right.
part of route

// How long a clear step takes.
spec fn step_ticks(sea: Sea, from: Cell, to: Cell) -> Int {
  straight = if sea.surface(to) is :skin { 10 } else { 6 }
  if to.x == from.x or to.y == from.y { straight } else { straight * 3 / 2 }
}

// The goal is no time away. From each other cell, a clear step leads to one that's nearer. None is
// out of bounds.
pub spec fn Routes.lead_to(self, sea: Sea, goal: Cell) -> Bool {
  every cell, ticks in @ticks_to_go {
    @reach(cell) and leads_on(@ticks_to_go, sea, goal, cell, ticks)
  }
}

spec fn leads_on(known: Map<Cell, Int>, sea: Sea, goal: Cell, cell: Cell, ticks: Int) -> Bool {
  opaque
  ticks >= open_water_ticks * distance(cell, goal)
    and (ticks == 0 or any next, rest in known {
      next != cell
        and rest >= 0
        and rest + step_ticks(sea, cell, next) <= ticks
        and is_clear_step(sea, cell, next)
    })
}

pub spec fn Routes.are_complete(self, sea: Sea, goal: Cell) -> Bool {
  @bounds is none and @fill_bounds(sea, goal)
}

// They have the goal, and each open cell in bounds that's a clear step from one that they have.
pub spec fn Routes.fill_bounds(self, sea: Sea, goal: Cell) -> Bool {
  @ticks_to_go.get(goal) == some(0) and every to, _ in @ticks_to_go {
    every from: Cell {
      if joins(sea, from, to) and @reach(from) { @ticks_to_go.has(from) }
    }
  }
}

spec fn joins(sea: Sea, from: Cell, to: Cell) -> Bool {
  from != to and looks_open(sea, from) and is_clear_step(sea, from, to)
}

// The direction of a step.
spec fn heading(from: Cell, to: Cell) -> Compass {
  if to.x == from.x {
    return if to.y < from.y { :north } else { :south }
  }

  if to.y == from.y {
    return if to.x < from.x { :west } else { :east }
  }

  if to.y < from.y {
    return if to.x < from.x { :north_west } else { :north_east }
  }

  if to.x < from.x { :south_west } else { :south_east }
}

// What led on still does, and so does each cell that's a step from the new one.
proof fn one_more_known(
  fewer: Map<Cell, Int>,
  more: Map<Cell, Int>,
  sea: Sea,
  goal: Cell,
  cell: Cell,
  ticks: Int,
) {
  require every at, time in fewer { more.get(at) == some(time) }
  require more.get(cell) is some(time) and time == ticks, leads_on(fewer, sea, goal, cell, ticks)
  claim every at: Cell, time: Int {
    if leads_on(fewer, sea, goal, at, time) { leads_on(more, sea, goal, at, time) }
  }

  claim every at: Cell, time: Int {
    if joins(sea, at, cell) and time >= ticks + step_ticks(sea, at, cell) {
      leads_on(more, sea, goal, at, time)
    }
  }
}

// An open way is a clear step to a known cell, and its time adds up.
spec fn Routes.is_real_way(self, sea: Sea, from: Cell, way: Way) -> Bool {
  :open(step, total) = way else return true
  step.to != from
    and is_clear_step(sea, from, step.to)
    and step.ticks == step_ticks(sea, from, step.to)
    and @ticks_to_go.get(step.to) is some(rest)
    and total == step.ticks + rest
}

// No other step to a known cell is quicker. In bounds, the way is only closed if there is no such
// step.
pub spec fn Routes.is_best_way(self, sea: Sea, from: Cell, way: Way) -> Bool {
  if not @reach(from) { return way is :closed }
  if @ticks_to_go.get(from) == some(0) { return way is :arrived }
  way is not :arrived and @is_real_way(sea, from, way) and every to, rest in @ticks_to_go {
    if to != from and is_clear_step(sea, from, to) {
      way is :open(_, total) and total <= step_ticks(sea, from, to) + rest
    }
  }
}

// A way is only given if there's a route.
pub proof fn way_is_real(routes: Routes, sea: Sea, from: Cell, goal: Cell, way: Way) {
  require routes.lead_to(sea, goal), routes.is_best_way(sea, from, way)
  claim if way is not :closed { has_route(sea, from, goal) }
  claim if way is :arrived { from == goal }
  claim if way is :open(step, total) {
    total >= open_water_ticks * distance(from, goal) and step.ticks <= 15
  }

  if way is :arrived { prove is_route(sea, Path { cells: [from] }, from, goal) }
  if way is :open(step, total) {
    prove leads_on(routes.ticks_to_go, sea, goal, step.to, total - step.ticks)
  }

  way_has_timetable(routes, sea, from, goal, way)
  prove every timetable: Timetable {
    if routes.bear_out(sea, timetable, from, goal, way) { has_route(sea, from, goal) }
  } by {
    prove is_route(sea, Path { cells: timetable.cells }, from, goal)
  }
}

// A search with no bounds gives a way whenever there's a route.
pub proof fn no_route_is_missed(routes: Routes, sea: Sea, from: Cell, goal: Cell, way: Way) {
  require routes.lead_to(sea, goal),
    routes.are_complete(sea, goal),
    routes.is_best_way(sea, from, way)
  claim if has_route(sea, from, goal) { way is not :closed }

  prove every path: Path {
    if is_route(sea, path, from, goal) { way is not :closed }
  } by {
    is_next_to_known(routes, sea, path, from, goal, 0)
  }
}

proof fn is_next_to_known(routes: Routes, sea: Sea, path: Path, from: Cell, goal: Cell, i: Int) {
  require routes.are_complete(sea, goal), is_route(sea, path, from, goal), 0 <= i < path.cells.size
  claim path.cells[i] == goal or any to, _ in routes.ticks_to_go {
    to != path.cells[i] and is_clear_step(sea, path.cells[i], to)
  }

  decreases path.cells.size - i

  if i + 1 < path.cells.size {
    is_next_to_known(routes, sea, path, from, goal, i + 1)
    prove routes.ticks_to_go.has(path.cells[i + 1])
  }
}

// Each step leaves less of the way to go, so a ship can't go round in circles.
pub proof fn each_step_is_nearer(
  routes: Routes,
  sea: Sea,
  from: Cell,
  goal: Cell,
  way: Way,
  next: Way,
) {
  require routes.lead_to(sea, goal), routes.is_best_way(sea, from, way)
  claim if way is :open(step, total) and routes.is_best_way(sea, step.to, next) {
    next is :arrived or next is :open(_, rest) and rest < total
  }
}
