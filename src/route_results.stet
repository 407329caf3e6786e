// What's proved of the way that a ship is given. Keep all of these. No other proof calls the last
// two, but README.md relies on them: she takes a quickest route, and each step leaves less to go.
part of route

// A way is only given if there's a route.
pub proof fn way_is_real(routes: Routes, sea: Sea, from: Cell, goal: Cell, way: Way) {
  require routes.lead_to(sea, goal), routes.is_best_way(sea, from, way)
  claim if way is not :closed { has_route(sea, from, goal) }
  claim if way is :arrived { from == goal }
  claim if way is :open(step, total) {
    total >= open_water_ticks * distance(from, goal) and step.ticks <= 15
  }

  if way is :arrived { prove is_route(sea, Path { cells: [from] }, from, goal) }
  if way is :open(step, total) {
    prove leads_on(routes.ticks_to_go, sea, goal, step.to, total - step.ticks)
  }

  way_has_timetable(routes, sea, from, goal, way)
  prove every timetable: Timetable {
    if routes.bear_out(sea, timetable, from, goal, way) { has_route(sea, from, goal) }
  } by {
    prove is_route(sea, Path { cells: timetable.cells }, from, goal)
  }
}

// A search with no bounds gives a way whenever there's a route.
pub proof fn no_route_is_missed(routes: Routes, sea: Sea, from: Cell, goal: Cell, way: Way) {
  require routes.lead_to(sea, goal),
    routes.are_complete(sea, goal),
    routes.is_best_way(sea, from, way)
  claim if has_route(sea, from, goal) { way is not :closed }

  prove every path: Path {
    if is_route(sea, path, from, goal) { way is not :closed }
  } by {
    is_next_to_known(routes, sea, path, from, goal, 0)
  }
}

// A way can be sailed in the time that it gives.
pub proof fn way_has_timetable(routes: Routes, sea: Sea, from: Cell, goal: Cell, way: Way) {
  require routes.lead_to(sea, goal), routes.is_best_way(sea, from, way)
  claim if way is :open(_, _) {
    any timetable: Timetable { routes.bear_out(sea, timetable, from, goal, way) }
  }

  :open(step, total) = way else return
  known_has_timetable(routes, sea, step.to, goal, total - step.ticks)
  prove every timetable: Timetable {
    if is_timely(sea, timetable, step.to, goal, total - step.ticks)
        and every on in timetable.cells { routes.ticks_to_go.has(on) } {
      routes.bear_out(sea, timetable.after_step(from, total), from, goal, way)
    }
  }
}

// A search that's bounded by the goal's reach gives a way from just those cells.
pub proof fn way_is_open_in_reach(
  routes: Routes,
  sea: Sea,
  from: Cell,
  goal: Cell,
  max_cells: Int,
  way: Way,
) {
  require routes.fill_reach(sea, goal, max_cells), routes.is_best_way(sea, from, way)
  claim (way is not :closed) == is_in_reach(sea, from, goal, max_cells)

  prove every next: Cell {
    if looks_open(sea, next) and has_short_route(sea, next, goal, 2 * max_cells) {
      routes.ticks_to_go.has(next)
    }
  } by {
    has_time(routes, sea, next, goal, max_cells, 2 * max_cells)
  }
}

// A ship with a route that's no longer than the reach is in it.
pub proof fn short_route_is_in_reach(sea: Sea, from: Cell, goal: Cell, cells: Int, halves: Int) {
  require has_short_route(sea, from, goal, halves), halves <= 2 * cells
  claim is_in_reach(sea, from, goal, cells)

  has_first_step(sea, from, goal, halves)
}

// No route that keeps in bounds is quicker than the way that a search without tolls gives.
pub proof fn way_is_quickest(routes: Routes, sea: Sea, from: Cell, goal: Cell, way: Way) {
  require routes.lead_to(sea, goal),
    routes.are_quickest(sea, goal, _ => 0),
    routes.is_best_way(sea, from, way)
  claim every timetable: Timetable, ticks: Int {
    if from != goal
        and is_timely(sea, timetable, from, goal, ticks)
        and every i in 0..timetable.cells.size { routes.is_in_bounds(timetable.cells[i]) } {
      way is :open(_, total) and total <= ticks
    }
  }
}

// Each step leaves less of the way to go, so a ship can't go round in circles.
pub proof fn each_step_is_nearer(
  routes: Routes,
  sea: Sea,
  from: Cell,
  goal: Cell,
  way: Way,
  next: Way,
) {
  require routes.lead_to(sea, goal), routes.is_best_way(sea, from, way)
  claim if way is :open(step, total) and routes.is_best_way(sea, step.to, next) {
    next is :arrived or next is :open(_, rest) and rest < total
  }
}
