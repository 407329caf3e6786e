// Finds the quickest way to a goal through water that a freighter can pass.
//
// Only this file and route_reach have code that runs. Read the module in this order:
//
//   route_terms          what a step and a route are, in the words that the claims use
//   route                the search by time, and the way that it gives a ship
//   route_reach          the search by length, for the cells that are near a goal
//   route_answers        what the first search claims of its answers
//   route_results        what follows for a ship, as lemmas for other modules
//
// The other three are the proofs of the two searches and of the results. You only need them to
// change one of those.
part route_answers
part route_reach
part route_reach_proof
part route_results
part route_results_proof
part route_search_proof
part route_terms

import ./compass { Compass }
import ./grid { Cell }
import ./ice { Surface }
import ./sea { Sea }

pub const open_water_ticks = 6

// How long a freighter takes to enter a cell, or none if she can't.
table crossing_ticks(surface: Surface) -> Int? {
  :water or :slush                              => open_water_ticks
  :skin                                         => 10
  :thin or :pack or :floe or :old_floe or :land => none
}

pub fn is_passable(sea: Sea, cell: Cell) -> Bool { crossing_ticks(sea.surface(cell)) is not none }

pub data Step { direction: Compass, to: Cell, ticks: Int }

// Returns none if a freighter can't take this step. She can leave a cell that has frozen around
// her.
fn step_from(sea: Sea, from: Cell, direction: Compass) -> Step? {
  claim (result is not none) == is_clear_step(sea, from, from.plus(direction.step))
  claim if result is some(step) {
    step.to == from.plus(direction.step) and 6 <= step.ticks <= 15
  }

  to = from.plus(direction.step)
  ticks = try crossing_ticks(sea.surface(to))
  if to.x == from.x or to.y == from.y { return Step { direction, to, ticks } }
  if not is_passable(sea, Cell { x: to.x, y: from.y }) { return none }
  if not is_passable(sea, Cell { x: from.x, y: to.y }) { return none }
  Step { direction, to, ticks: ticks * 3 / 2 }
}

// Returns the fewest steps that lead to the goal, however slow, or none if that's over `max_steps`.
pub fn fewest_steps(sea: Sea, from: Cell, goal: Cell, max_steps: Size) -> Int? {
  var reached = Set.of([from])
  for steps in 0..=max_steps {
    if reached.has(goal) { return steps }
    for cell in reached.keys() {
      reached.extend(Compass.all.filter_map(direction => step_from(sea, cell, direction)?.to))
    }
  }

  none
}

// How many ticks away the goal is, from each cell that has a route to it. With `bounds`, a route
// has to start in one of those cells, and keep to them.
pub type Routes { ticks_to_go: Map<Cell, Int>, bounds: Set<Cell>? }

fn is_within(cell: Cell, bounds: Set<Cell>?) -> Bool { bounds?.has(cell) else true }

// Finds the quickest routes, of any length.
pub fn Routes.to(sea: Sea, goal: Cell) -> Routes {
  claim result.lead_to(sea, goal) and result.are_complete(sea, goal)
  claim result.are_quickest(sea, goal, _ => 0)

  Routes.with_tolls(sea, goal, none, _ => 0)
}

// Finds the quickest routes that keep to these cells.
pub fn Routes.within(sea: Sea, goal: Cell, take bounds: Set<Cell>) -> Routes {
  proved require bounds.has(goal)
  claim every cell: Cell { result.is_in_bounds(cell) == bounds.has(cell) }
  claim result.lead_to(sea, goal) and result.fill_bounds(sea, goal)
  claim result.are_quickest(sea, goal, _ => 0)

  Routes.with_tolls(sea, goal, bounds, _ => 0)
}

// Searches outward from the goal by Dijkstra's algorithm. A cell's `toll` counts as extra ticks for
// crossing it, so routes keep off it where they can, but it closes none.
pub fn Routes.with_tolls(
  sea: Sea,
  goal: Cell,
  take bounds: Set<Cell>?,
  toll: fn(Cell) -> Size,
) -> Routes {
  proved require is_within(goal, bounds)
  claim identical(result.bounds, bounds)
  claim result.lead_to(sea, goal) and result.fill_bounds(sea, goal)
  claim result.are_quickest(sea, goal, toll)

  var ticks_to_go = Map<Cell, Int>(), frontier = Heap<(Int, Cell)>()
  frontier.push((0, goal), is_nearer)
  loop {
    invariant is_heap(frontier.items(), is_nearer)
    invariant is_sound(ticks_to_go, frontier.items(), sea, goal, bounds, toll)

    spec before = Search { known: ticks_to_go, queued: frontier.items() }
    (ticks, cell) = take_nearest(edit frontier) else break
    if not ticks_to_go.has(cell) and is_within(cell, bounds) {
      ticks_to_go[cell] = ticks
      queue_neighbors(edit frontier, sea, ticks_to_go, cell, ticks, toll)
    }

    proof stays_sound(before, ticks_to_go, frontier.items(), sea, goal, bounds, toll, cell, ticks)
  }

  proof no_route_is_quicker(Routes { ticks_to_go, bounds }, sea, goal, toll)
  Routes { ticks_to_go, bounds }
}

fn take_nearest(edit frontier: Heap<(Int, Cell)>) -> (Int, Cell)? {
  proved require is_heap(frontier.items(), is_nearer)
  claim is_heap(frontier.items(), is_nearer)
  claim every entry in frontier.items() { (old frontier.items()).has(entry) }
  claim if result is some(nearest) {
    takes_nearest(old frontier.items(), frontier.items(), nearest)
  } else {
    old frontier.size == 0
  }

  frontier.pop(is_nearer)
}

// Queues each new cell that's a step from `cell`, which is `ticks` from the goal.
fn queue_neighbors(
  edit frontier: Heap<(Int, Cell)>,
  sea: Sea,
  known: Map<Cell, Int>,
  cell: Cell,
  ticks: Int,
  toll: fn(Cell) -> Size,
) {
  claim every entry in frontier.items() {
    (old frontier.items()).has(entry) or steps_to(sea, entry, cell, ticks)
  }

  claim every entry in old frontier.items() { frontier.items().has(entry) }
  claim has_steps_to(frontier.items(), sea, known, cell, ticks, toll)
  claim if is_heap(old frontier.items(), is_nearer) { is_heap(frontier.items(), is_nearer) }

  for tried, direction in Compass.all {
    invariant every entry in frontier.items() {
      (old frontier.items()).has(entry) or steps_to(sea, entry, cell, ticks)
    }

    invariant every from: Cell {
      if is_step_from_water(sea, from, cell)
          and not known.has(from)
          and Int(heading(from, cell)) < tried {
        is_queued(frontier.items(), from, ticks + step_ticks(sea, from, cell) + toll(from))
      }
    }

    from = cell.minus(direction.step)
    if known.has(from) or not is_passable(sea, from) { continue }
    step = step_from(sea, from, direction) else continue
    frontier.push((ticks + step.ticks + toll(from), from), is_nearer)
  }
}

fn is_nearer(a: (Int, Cell), b: (Int, Cell)) -> Bool { a.0 < b.0 }

// `open` has the first step of the route, and how many ticks all of it takes.
pub type Way = closed | arrived | open(Step, Int)

pub fn Way.enters(self, cell: Cell) -> Bool { self is :open(step, _) and step.to == cell }

pub fn Routes.is_in_bounds(self, cell: Cell) -> Bool { is_within(cell, @bounds) }

pub fn Routes.way(self, sea: Sea, from: Cell) -> Way {
  claim if result is :open(step, _) { is_clear_step(sea, from, step.to) }
  claim @is_best_way(sea, from, result)

  if not @is_in_bounds(from) { return :closed }
  if @ticks_to_go.get(from) == some(0) { return :arrived }
  var best = Way.closed
  for tried, direction in Compass.all {
    invariant best is not :arrived and @is_real_way(sea, from, best)
    invariant every to, rest in @ticks_to_go {
      if is_step(sea, from, to) and Int(heading(from, to)) < tried {
        best is :open(_, total) and total <= step_ticks(sea, from, to) + rest
      }
    }

    step = step_from(sea, from, direction) else continue
    rest = @ticks_to_go.get(step.to) else continue
    if best is :open(_, total) and total <= step.ticks + rest { continue }
    best = :open(step, step.ticks + rest)
  }

  best
}
