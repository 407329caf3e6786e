// Finds the quickest way to a goal through water that a freighter can pass.
import ./compass { Compass }
import ./grid { Cell }
import ./ice { Surface }
import ./sea { Sea }

pub const open_water_ticks = 6

// How long a freighter takes to enter a cell, or none if she can't.
table crossing_ticks(surface: Surface) -> Int? {
  :water or :slush                              => open_water_ticks
  :skin                                         => 10
  :thin or :pack or :floe or :old_floe or :land => none
}

pub fn is_passable(sea: Sea, cell: Cell) -> Bool { crossing_ticks(sea.surface(cell)) is not none }

// The rule as a player reads it off the chart: the next cell shows water, slush or a skin, and so
// do both corners of a diagonal step.
pub spec fn is_clear_step(sea: Sea, from: Cell, to: Cell) -> Bool {
  (to.x - from.x).abs() <= 1
    and (to.y - from.y).abs() <= 1
    and looks_open(sea, to)
    and (to.x == from.x
      or to.y == from.y
      or looks_open(sea, Cell { x: to.x, y: from.y })
        and looks_open(sea, Cell { x: from.x, y: to.y }))
}

pub spec fn looks_open(sea: Sea, cell: Cell) -> Bool {
  sea.surface(cell) is :water | :slush | :skin
}

pub data Step { direction: Compass, to: Cell, ticks: Int }

// Returns none if a freighter can't take this step. She can leave a cell that has frozen around
// her.
fn step_from(sea: Sea, from: Cell, direction: Compass) -> Step? {
  claim if result is some(step) { is_clear_step(sea, from, step.to) }

  to = from.plus(direction.step)
  ticks = try crossing_ticks(sea.surface(to))
  if to.x == from.x or to.y == from.y { return Step { direction, to, ticks } }
  if not is_passable(sea, Cell { x: to.x, y: from.y }) { return none }
  if not is_passable(sea, Cell { x: from.x, y: to.y }) { return none }
  Step { direction, to, ticks: ticks * 3 / 2 }
}

// How many ticks away the goal is, from each cell that has a route to it.
pub type Routes { ticks_to_go: Map<Cell, Int> }

// Searches outward from the goal by Dijkstra's algorithm, for routes of up to `max_ticks`.
pub fn Routes.to(sea: Sea, goal: Cell, max_ticks: Int? = none) -> Routes {
  var ticks_to_go = Map<Cell, Int>(), frontier = Heap<(Int, Cell)>()
  frontier.push((0, goal), is_nearer)
  while frontier.pop(is_nearer) is some((ticks, cell)) {
    if max_ticks is some(limit) and ticks > limit { break }
    if ticks_to_go.has(cell) { continue }
    ticks_to_go[cell] = ticks
    for direction in Compass.all {
      from = cell.minus(direction.step)
      if ticks_to_go.has(from) or not is_passable(sea, from) { continue }
      if step_from(sea, from, direction) is some(step) {
        frontier.push((ticks + step.ticks, from), is_nearer)
      }
    }
  }

  Routes { ticks_to_go }
}

fn is_nearer(a: (Int, Cell), b: (Int, Cell)) -> Bool { a.0 < b.0 }

// `open` has the first step of the route, and how many ticks all of it takes.
pub type Way = closed | arrived | open(Step, Int)

pub fn Routes.way(self, sea: Sea, from: Cell) -> Way {
  claim if result is :open(step, _) { is_clear_step(sea, from, step.to) }

  if @ticks_to_go.get(from) == some(0) { return :arrived }
  var best = Way.closed
  for direction in Compass.all {
    step = step_from(sea, from, direction) else continue
    rest = @ticks_to_go.get(step.to) else continue
    if best is :open(_, total) and total <= step.ticks + rest { continue }
    best = :open(step, step.ticks + rest)
  }

  best
}
