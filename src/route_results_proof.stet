// The steps toward the lemmas in route_results.stet.
part of route

proof fn is_next_to_known(routes: Routes, sea: Sea, path: Path, from: Cell, goal: Cell, i: Int) {
  require routes.are_complete(sea, goal), is_route(sea, path, from, goal), 0 <= i < path.cells.size
  claim path.cells[i] == goal or any to, _ in routes.ticks_to_go { is_step(sea, path.cells[i], to) }

  decreases path.cells.size - i

  if i + 1 < path.cells.size {
    is_next_to_known(routes, sea, path, from, goal, i + 1)
    prove routes.ticks_to_go.has(path.cells[i + 1])
  }
}

proof fn has_time(routes: Routes, sea: Sea, from: Cell, goal: Cell, max_cells: Int, halves: Int) {
  require routes.fill_reach(sea, goal, max_cells), looks_open(sea, from)
  require has_short_route(sea, from, goal, halves), halves <= 2 * max_cells
  claim routes.ticks_to_go.has(from)
  decreases halves

  has_first_step(sea, from, goal, halves)
  short_route_is_in_reach(sea, from, goal, max_cells, halves)
  prove every next: Cell {
    if is_step(sea, from, next)
        and has_short_route(sea, next, goal, halves - step_halves(from, next)) {
      routes.ticks_to_go.has(from)
    }
  } by {
    has_time(routes, sea, next, goal, max_cells, halves - step_halves(from, next))
  }
}

// Some route of `ticks` or fewer keeps to the cells that these have.
spec fn Routes.have_timetable(self, sea: Sea, from: Cell, goal: Cell, ticks: Int) -> Bool {
  any timetable: Timetable {
    is_timely(sea, timetable, from, goal, ticks)
      and every cell in timetable.cells { @ticks_to_go.has(cell) }
  }
}

proof fn known_has_timetable(routes: Routes, sea: Sea, cell: Cell, goal: Cell, ticks: Int) {
  require routes.lead_to(sea, goal), routes.ticks_to_go.get(cell) is some(time) and time == ticks
  claim routes.have_timetable(sea, cell, goal, ticks)
  decreases ticks

  if ticks == 0 {
    prove is_timely(sea, Timetable { cells: [cell], to_go: [0] }, cell, goal, ticks)
    return
  }

  prove every next, rest in routes.ticks_to_go {
    if is_step(sea, cell, next) and rest >= 0 and rest + step_ticks(sea, cell, next) <= ticks {
      routes.have_timetable(sea, cell, goal, ticks)
    }
  } by {
    known_has_timetable(routes, sea, next, goal, rest)
    prove every timetable: Timetable {
      if is_timely(sea, timetable, next, goal, rest)
          and every on in timetable.cells { routes.ticks_to_go.has(on) } {
        routes.have_timetable(sea, cell, goal, ticks)
      }
    } by {
      one_stop_more(sea, timetable, cell, next, goal, ticks, rest)
    }
  }
}

spec fn Timetable.after_step(self, cell: Cell, ticks: Int) -> Timetable {
  Timetable { cells: [cell] + @cells, to_go: [ticks] + @to_go }
}

proof fn one_stop_more(
  sea: Sea,
  timetable: Timetable,
  from: Cell,
  next: Cell,
  goal: Cell,
  ticks: Int,
  rest: Int,
) {
  require is_timely(sea, timetable, next, goal, rest), is_step(sea, from, next)
  require rest + step_ticks(sea, from, next) <= ticks
  claim is_timely(sea, timetable.after_step(from, ticks), from, goal, ticks)
}
