// Why a freighter can keep to the time that a way gives.
part of route

spec fn Routes.have(self, cell: Cell) -> Bool { @ticks_to_go.has(cell) }

// The timetable takes the way's step, keeps to its time, and stays on cells that these routes have.
pub spec fn Routes.bear_out(
  self,
  sea: Sea,
  timetable: Timetable,
  from: Cell,
  goal: Cell,
  way: Way,
) -> Bool {
  way is :open(step, total)
    and is_timely(sea, timetable, from, goal, total)
    and timetable.cells.get(1) == some(step.to)
    and every i in 1..timetable.cells.size { @have(timetable.cells[i]) }
}

// A way can be sailed in the time that it gives.
pub proof fn way_has_timetable(routes: Routes, sea: Sea, from: Cell, goal: Cell, way: Way) {
  require routes.lead_to(sea, goal), routes.is_best_way(sea, from, way)
  claim if way is :open(_, _) {
    any timetable: Timetable { routes.bear_out(sea, timetable, from, goal, way) }
  }

  :open(step, total) = way else return
  known_has_timetable(routes, sea, step.to, goal, total - step.ticks)
  prove every timetable: Timetable {
    if is_timely(sea, timetable, step.to, goal, total - step.ticks)
        and every on in timetable.cells { routes.ticks_to_go.has(on) } {
      routes.bear_out(sea, timetable.after_step(from, total), from, goal, way)
    }
  }
}

// Some route of `ticks` or fewer keeps to the cells that these have.
spec fn Routes.have_timetable(self, sea: Sea, from: Cell, goal: Cell, ticks: Int) -> Bool {
  any timetable: Timetable {
    is_timely(sea, timetable, from, goal, ticks)
      and every cell in timetable.cells { @ticks_to_go.has(cell) }
  }
}

proof fn known_has_timetable(routes: Routes, sea: Sea, cell: Cell, goal: Cell, ticks: Int) {
  require routes.lead_to(sea, goal), routes.ticks_to_go.get(cell) is some(time) and time == ticks
  claim routes.have_timetable(sea, cell, goal, ticks)
  decreases ticks

  if ticks == 0 {
    prove is_timely(sea, Timetable { cells: [cell], to_go: [0] }, cell, goal, ticks)
    return
  }

  prove every next, rest in routes.ticks_to_go {
    if next != cell
        and rest >= 0
        and rest + step_ticks(sea, cell, next) <= ticks
        and is_clear_step(sea, cell, next) {
      routes.have_timetable(sea, cell, goal, ticks)
    }
  } by {
    known_has_timetable(routes, sea, next, goal, rest)
    prove every timetable: Timetable {
      if is_timely(sea, timetable, next, goal, rest)
          and every on in timetable.cells { routes.ticks_to_go.has(on) } {
        routes.have_timetable(sea, cell, goal, ticks)
      }
    } by {
      one_stop_more(sea, timetable, cell, next, goal, ticks, rest)
    }
  }
}

spec fn Timetable.after_step(self, cell: Cell, ticks: Int) -> Timetable {
  Timetable { cells: [cell] + @cells, to_go: [ticks] + @to_go }
}

proof fn one_stop_more(
  sea: Sea,
  timetable: Timetable,
  from: Cell,
  next: Cell,
  goal: Cell,
  ticks: Int,
  rest: Int,
) {
  require is_timely(sea, timetable, next, goal, rest), from != next, is_clear_step(sea, from, next)
  require rest + step_ticks(sea, from, next) <= ticks
  claim is_timely(sea, timetable.after_step(from, ticks), from, goal, ticks)
}
