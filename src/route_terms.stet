// What a step and a route are, as a player reads them off the chart. The claims are worded in
// these terms, which know nothing of the search.
//
// A route has three shapes, since the rules ask three things of one. A Path says that there's a way
// at all, which decides whether a ship calls for help. A Timetable says how long it takes, which
// decides the way that she goes. A Track says how far it is, which decides the harbor's reach.
// Closing ice makes a route slower and no longer, so neither measure can stand in for the other.
part of route

pub spec fn looks_open(sea: Sea, cell: Cell) -> Bool {
  sea.surface(cell) is :water | :slush | :skin
}

// The rule as a player reads it off the chart: the next cell shows water, slush or a skin, and so
// do both corners of a diagonal step.
pub spec fn is_clear_step(sea: Sea, from: Cell, to: Cell) -> Bool {
  (to.x - from.x).abs() <= 1
    and (to.y - from.y).abs() <= 1
    and looks_open(sea, to)
    and (to.x == from.x
      or to.y == from.y
      or looks_open(sea, Cell { x: to.x, y: from.y })
        and looks_open(sea, Cell { x: from.x, y: to.y }))
}

// A clear step that goes somewhere. A freighter can leave a cell that has frozen round her.
spec fn is_step(sea: Sea, from: Cell, to: Cell) -> Bool {
  from != to and is_clear_step(sea, from, to)
}

// Each step of a route is one of these, except perhaps its first.
spec fn is_step_from_water(sea: Sea, from: Cell, to: Cell) -> Bool {
  looks_open(sea, from) and is_step(sea, from, to)
}

// The direction of a step.
spec fn heading(from: Cell, to: Cell) -> Compass {
  if to.x == from.x {
    return if to.y < from.y { :north } else { :south }
  }

  if to.y == from.y {
    return if to.x < from.x { :west } else { :east }
  }

  if to.y < from.y {
    return if to.x < from.x { :north_west } else { :north_east }
  }

  if to.x < from.x { :south_west } else { :south_east }
}

// How long a clear step takes.
spec fn step_ticks(sea: Sea, from: Cell, to: Cell) -> Int {
  straight = if sea.surface(to) is :skin { 10 } else { 6 }
  if to.x == from.x or to.y == from.y { straight } else { straight * 3 / 2 }
}

// How long a clear step is, in half cells.
spec fn step_halves(from: Cell, to: Cell) -> Int {
  if to.x == from.x or to.y == from.y { 2 } else { 3 }
}

// The steps between two cells in open water.
pub spec fn distance(a: Cell, b: Cell) -> Int { max((a.x - b.x).abs(), (a.y - b.y).abs()) }

// A route, as just its cells.
pub spec data Path { cells: List<Cell> }

// Some chain of clear steps leads from one cell to the other.
pub spec fn has_route(sea: Sea, from: Cell, goal: Cell) -> Bool {
  any path: Path { is_route(sea, path, from, goal) }
}

pub spec fn is_route(sea: Sea, path: Path, from: Cell, goal: Cell) -> Bool {
  cells = path.cells
  cells.size > 0
    and cells[0] == from
    and cells[cells.size - 1] == goal
    and every i in 1..cells.size { is_clear_step(sea, cells[i - 1], cells[i]) }
}

// A route, with the ticks that are left to go at each of its cells.
pub spec data Timetable { cells: List<Cell>, to_go: List<Int> }

// A freighter could keep to it, and so reach the goal in `ticks` or fewer.
pub spec fn is_timely(sea: Sea, timetable: Timetable, from: Cell, goal: Cell, ticks: Int) -> Bool {
  Timetable { cells, to_go } = timetable
  cells.size > 0
    and to_go.size == cells.size
    and cells[0] == from
    and to_go[0] <= ticks
    and cells[cells.size - 1] == goal
    and to_go[cells.size - 1] == 0
    and every i in 1..cells.size {
      is_step(sea, cells[i - 1], cells[i])
        and to_go[i - 1] >= to_go[i] + step_ticks(sea, cells[i - 1], cells[i])
    }
}

// Some route of `ticks` or fewer begins with a step to `next`.
pub spec fn starts_route(sea: Sea, from: Cell, next: Cell, goal: Cell, ticks: Int) -> Bool {
  any timetable: Timetable {
    is_timely(sea, timetable, from, goal, ticks) and timetable.cells.get(1) == some(next)
  }
}

// A route, with the length that's left to go at each of its cells.
spec data Track { cells: List<Cell>, to_go: List<Int> }

spec fn is_track(sea: Sea, track: Track, from: Cell, goal: Cell, halves: Int) -> Bool {
  Track { cells, to_go } = track
  cells.size > 0
    and to_go.size == cells.size
    and cells[0] == from
    and 0 <= to_go[0] <= halves
    and cells[cells.size - 1] == goal
    and to_go[cells.size - 1] == 0
    and every i in 1..cells.size {
      is_step(sea, cells[i - 1], cells[i])
        and to_go[i] >= 0
        and to_go[i - 1] >= to_go[i] + step_halves(cells[i - 1], cells[i])
    }
}

// Some chain of clear steps that's no longer than this leads to the goal.
pub spec fn has_short_route(sea: Sea, from: Cell, goal: Cell, halves: Int) -> Bool {
  opaque
  any track: Track { is_track(sea, track, from, goal, halves) }
}

// She's at the goal, or her first step can bring her within this many cells of it.
pub spec fn is_in_reach(sea: Sea, from: Cell, goal: Cell, cells: Int) -> Bool {
  opaque
  from == goal or any next: Cell {
    is_step(sea, from, next) and has_short_route(sea, next, goal, 2 * cells)
  }
}
