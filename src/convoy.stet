// The line of freighters, which follows the icebreaker.
import ./freighter { Freighter, Tons }
import ./grid { Cell }
import ./peril { Countdown }
import ./route { Routes }
import ./sea { Sea }
import ./ticks
import ./weather { Force }

// The ships at the back carry the most, and are the hardest to bring in.
const fleet: [(Str, Tons); 5] = [
  ("Aurora", 800),
  ("Bergen", 1_000),
  ("Cygnet", 1_200),
  ("Dunlin", 1_500),
  ("Eider", 2_000),
]

pub type ShipCount = Int where 1 <= it <= 5

// The first ship keeps this far behind the icebreaker, in ticks of sailing.
const station_ticks = 2 * route.open_water_ticks

// A ship leaves the icebreaker and makes for the harbor once a route this short is open.
const homing_ticks = 20 * route.open_water_ticks

pub type Convoy { pub readonly ships: List<Freighter>, pub is_holding: Bool = false }

// The ships start in a line astern of the icebreaker.
pub fn Convoy.new(leader: Cell, count: ShipCount) -> Convoy {
  ships = List.filled_by(count, i => {
    (name, tons) = fleet[i]
    Freighter.new(name, tons, Cell { ..leader, x: leader.x - 2 * (i + 1) })
  })

  Convoy { ships }
}

// The score.
pub fn Convoy.delivered(self) -> Int {
  @ships.sum(ship => if ship.activity is :delivered { ship.cargo } else { 0 })
}

pub fn Convoy.loaded(self) -> Int { @ships.sum(ship => ship.loaded) }

// The cells of the ships that are still at sea.
pub fn Convoy.cells(self) -> List<Cell> {
  @ships.filter(ship => ship.is_at_sea()).map(ship => ship.cell)
}

// A ship stays where she is, or takes one step through water that she can pass.
spec fn moves_fairly(sea: Sea, before: Freighter, after: Freighter, is_holding: Bool) -> Bool {
  after.cell == before.cell or not is_holding and route.is_clear_step(sea, before.cell, after.cell)
}

// A countdown starts with at least 20 seconds on it, and loses one tick at a time. A ship is only
// crushed at the end of one, and never with open water beside her.
spec fn is_warned_fairly(sea: Sea, before: Freighter, after: Freighter) -> Bool {
  match (before.activity, after.activity) {
    (:crushed, _) => after.activity is :crushed
    (:beset(was), :beset(now)) =>
      now.ticks_left == was.ticks_left - 1 and is_shut_in(sea, before.cell)
    (:beset(was), :crushed) => was.ticks_left == 1 and is_shut_in(sea, before.cell)
    (_, :beset(now)) => now.ticks_left >= 20 * ticks.per_second and is_shut_in(sea, before.cell)
    (_, :crushed) => false
    else => true
  }
}

// A ship is only counted as delivered at the harbor, and then she stays as she was. No cargo is
// gained on the way, and none is lost unless she's beset.
spec fn is_counted_fairly(harbor: Cell, before: Freighter, after: Freighter) -> Bool {
  if before.activity is :delivered { return after == before }
  (after.activity is not :delivered or after.cell == harbor)
    and (after.cargo == before.cargo or after.cargo < before.cargo and before.activity is :beset(_))
}

spec fn is_shut_in(sea: Sea, cell: Cell) -> Bool {
  every side: Cell {
    if (side.x - cell.x).abs() + (side.y - cell.y).abs() == 1 { not route.looks_open(sea, side) }
  }
}

pub fn Convoy.tick(edit self, sea: Sea, wind: Force, leader: Cell, harbor: Cell) {
  claim @ships.size == old @ships.size
  claim every i in 0..@ships.size { moves_fairly(sea, (old @ships)[i], @ships[i], @is_holding) }
  claim every i in 0..@ships.size { is_warned_fairly(sea, (old @ships)[i], @ships[i]) }
  claim every i in 0..@ships.size { is_counted_fairly(harbor, (old @ships)[i], @ships[i]) }

  to_leader = Routes.to(sea, leader)
  to_harbor = Routes.to(sea, harbor, homing_ticks)
  for i in 0..@ships.size {
    if not @ships[i].is_at_sea() { continue }
    cell = @ships[i].cell
    if cell == harbor {
      @ships[i].dock()
      continue
    }

    way_home = to_harbor.way(sea, cell)
    way = if way_home is :closed { to_leader.way(sea, cell) } else { way_home }
    if way is :closed and not cell.sides().any(side => route.is_passable(sea, side)) {
      if @ships[i].activity is :beset(_) {
        @ships[i].endure()
      } else {
        countdown = @countdown_at(cell, sea, wind, leader)
        @ships[i].start_countdown(countdown)
      }

      continue
    }

    is_on_station = way_home is :closed and way is :open(_, total) and total <= station_ticks

    // A ship only waits for one that's nearer to the goal, so no two can wait for each other.
    is_behind_another = way is :open(step, _) and @cells().has(step.to)
    @ships[i].sail(way, @is_holding or is_on_station or is_behind_another)
  }
}

// Works out how long a ship that's beset at `cell` can last.
fn Convoy.countdown_at(self, cell: Cell, sea: Sea, wind: Force, leader: Cell) -> Countdown {
  claim result.ticks_left >= 20 * ticks.per_second + peril.trip_ticks(sea, leader, cell)

  var after_others: Size = 0
  for other in @ships {
    countdown = other.countdown() else continue
    after_others = max(after_others, countdown.ticks_left + peril.trip_ticks(sea, other.cell, cell))
  }

  is_against_floe = cell.sides().any(side => sea.surface(side) is :floe | :old_floe)
  Countdown.new(
    peril.pressure(wind, is_against_floe),
    peril.trip_ticks(sea, leader, cell),
    after_others,
  )
}
