import random
import ./grid
import ./testing/drawings

// Returns the directions from A to @, or none if there's no route.
fn directions(rows: [Str]) -> Text? {
  sea = drawings.sea_of(rows)
  routes = Routes.to(sea, drawings.find(rows, '@'))
  var cell = drawings.find(rows, 'A'), arrows = ""
  loop {
    match routes.way(sea, cell) {
      :closed => return none
      :arrived => return arrows
      :open(step, _) => {
        arrows.add(step.direction.arrow)
        cell = step.to
      }
    }
  }
}

test "a route goes round ice and land" {
  expect directions(["A#@", ".^.", "..."]) == some("↓↓→→↑↑")
}

test "a route goes through a skin, unless going round is quicker" {
  expect directions(["A:::@", "#####"]) == some("→→→→")
  expect directions(["A:::@", "....."]) == some("↘→→↗")
}

test "no route squeezes between two corners" { expect directions(["A#", "#@"]) is none }

// A plain flood from the goal, which knows nothing of times or diagonals.
fn flood(sea: Sea, cell: Cell, edit reached: Set<Cell>) {
  if reached.has(cell) or sea.surface(cell) is not :water | :skin { return }
  reached.add(cell)
  for side in cell.sides() { flood(sea, side, edit reached) }
}

test "there's a route just when open water joins a ship's side to the goal" (seed: u32) {
  var rng = random.new(seed)
  marks = List.filled_by(
    9,
    _ => List.filled_by(9, _ => [".", ".", ".", ":", "#", "^"][rng.below(6)]).join(""),
  )
  var sea = drawings.sea_of(marks.map(row => row[..]))
  goal = Cell { x: 4, y: 4 }
  if not is_passable(sea, goal) { return }

  var reached = Set<Cell>()
  flood(sea, goal, edit reached)
  routes = Routes.to(sea, goal)
  for cell in grid.cells_within(goal.center(), 4.5) {
    is_joined = cell == goal or cell.sides().any(side => reached.has(side))
    expect (routes.way(sea, cell) != :closed) == is_joined

    // Each step brings her nearer, so she can't go round in circles.
    if routes.way(sea, cell) is :open(step, total) and routes.way(sea, step.to) is :open(_, rest) {
      expect rest == total - step.ticks
    }
  }
}
