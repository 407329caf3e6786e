// The line of freighters, which follows the icebreaker.
import ./freighter { Freighter }
import ./grid { Cell }
import ./peril { Countdown }
import ./route { Routes }
import ./sea { Sea }
import ./ticks
import ./weather { Force }

const names = ["Aurora", "Bergen", "Cygnet", "Dunlin", "Eider"]

pub type ShipCount = Int where 1 <= it <= 5

// The first ship keeps this far behind the icebreaker, in ticks of sailing.
const station_ticks = 2 * route.open_water_ticks

pub type Convoy { pub readonly ships: List<Freighter>, pub is_holding: Bool = false }

// The ships start in a line astern of the icebreaker.
pub fn Convoy.new(leader: Cell, count: ShipCount) -> Convoy {
  Convoy {
    ships: List.filled_by(count, i => Freighter.new(names[i], Cell {
      ..leader,
      x: leader.x - 2 * (i + 1),
    })),
  }
}

// The cells of the ships that are still at sea.
pub fn Convoy.cells(self) -> List<Cell> {
  @ships.filter(ship => ship.is_at_sea()).map(ship => ship.cell)
}

// A ship stays where she is, or takes one step through water that she can pass.
spec fn moves_fairly(sea: Sea, before: Freighter, after: Freighter, is_holding: Bool) -> Bool {
  after.cell == before.cell or not is_holding and route.is_clear_step(sea, before.cell, after.cell)
}

// A countdown starts with at least 20 seconds on it, and loses one tick at a time. A ship is only
// crushed at the end of one, and never with open water beside her.
spec fn is_warned_fairly(sea: Sea, before: Freighter, after: Freighter) -> Bool {
  match (before.activity, after.activity) {
    (:crushed, _) => after.activity is :crushed
    (:beset(was), :beset(now)) =>
      now.ticks_left == was.ticks_left - 1 and is_shut_in(sea, before.cell)
    (:beset(was), :crushed) => was.ticks_left == 1 and is_shut_in(sea, before.cell)
    (_, :beset(now)) => now.ticks_left >= 20 * ticks.per_second and is_shut_in(sea, before.cell)
    (_, :crushed) => false
    else => true
  }
}

spec fn is_shut_in(sea: Sea, cell: Cell) -> Bool {
  every side: Cell {
    if (side.x - cell.x).abs() + (side.y - cell.y).abs() == 1 { not route.looks_open(sea, side) }
  }
}

pub fn Convoy.tick(edit self, sea: Sea, wind: Force, leader: Cell) {
  claim @ships.size == old @ships.size
  claim every i in 0..@ships.size { moves_fairly(sea, (old @ships)[i], @ships[i], @is_holding) }
  claim every i in 0..@ships.size { is_warned_fairly(sea, (old @ships)[i], @ships[i]) }

  routes = Routes.to(sea, leader)
  for i in 0..@ships.size {
    if not @ships[i].is_at_sea() { continue }
    cell = @ships[i].cell
    way = routes.way(sea, cell)
    if way is :closed and not cell.sides().any(side => route.is_passable(sea, side)) {
      squeeze(edit @ships[i], sea, wind, leader)
      continue
    }

    is_on_station = way is :open(_, total) and total <= station_ticks

    // A ship only waits for one that's nearer to the goal, so no two can wait for each other.
    is_behind_another = way is :open(step, _) and @cells().has(step.to)
    @ships[i].sail(way, @is_holding or is_on_station or is_behind_another)
  }
}

fn squeeze(edit ship: Freighter, sea: Sea, wind: Force, leader: Cell) {
  if ship.activity is :beset(_) { return ship.endure() }

  is_against_floe = ship.cell.sides().any(side => sea.surface(side) is :floe | :old_floe)
  distance = route.distance_by_sea(sea, ship.cell, leader)
  ship.start_countdown(Countdown.new(peril.pressure(wind, is_against_floe), distance))
}
