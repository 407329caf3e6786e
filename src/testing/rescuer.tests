// A captain who goes straight to the ship with the least time left, as a countdown supposes. It
// grinds through any floe that it doesn't split, and never backs off. It goes by the ice as it
// lies, and steers no faster than a Pilot does.
import ../breaker { Steering }
import ../grid { Cell }
import ../ice { Surface }
import ../sea { Sea }
import ../voyage { Voyage }
import ./pilot

// Roughly the ticks that a cell takes at full ahead, with no run-up.
table effort(surface: Surface) -> Int? {
  :water or :slush or :skin or :thin => 3
  :pack                              => 5
  :floe                              => 25
  :old_floe                          => 35
  :land                              => none
}

// Returns the cells of the quickest way, after `from`. It has no diagonals, so it clips no corners.
fn plot(sea: Sea, from: Cell, to: Cell) -> List<Cell> {
  var previous = Map<Cell, Cell>(), frontier = Heap<(Int, Cell, Cell)>()
  frontier.push((0, to, to), (a, b) => a.0 < b.0)
  while frontier.pop((a, b) => a.0 < b.0) is some((cost, cell, toward)) {
    if previous.has(cell) { continue }
    previous[cell] = toward
    if cell == from { break }
    for next in cell.sides() {
      if previous.has(next) { continue }
      step = effort(sea.surface(next)) else continue
      frontier.push((cost + step, next, cell), (a, b) => a.0 < b.0)
    }
  }

  pilot.follow(previous, from, to)
}

// She aims two cells on, unless a floe or the shore is in the way of that.
fn aim(sea: Sea, from: Cell, path: [Cell]) -> Cell {
  [first, second, ..] = path else return path.first() else from
  swept = [first, second, Cell { ..from, x: second.x }, Cell { ..from, y: second.y }]
  if swept.any(cell => sea.surface(cell) is :land | :floe | :old_floe) { first } else { second }
}

pub fn steering(voyage: Voyage) -> List<Steering> {
  if voyage.elapsed % 2 != 0 { return [] }
  ship = voyage.breaker
  goal = pilot.most_urgent(voyage) else return []
  target = aim(voyage.sea, ship.cell(), plot(voyage.sea, ship.cell(), goal))
  turn = pilot.turn_toward(ship.course, target.center() - ship.position)
  pilot.steering_for(ship, turn, if turn.abs() > 70.0 { :slow } else { :full })
}
