// The line of freighters, which follows the icebreaker.
part convoy_destination, convoy_line, convoy_orders, convoy_rules

import ./breaker { Breaker }
import ./fleet { ShipCount, ShipIndex }
import ./freighter { Freighter, ShipOrder }
import ./grid { Cell }
import ./peril { Countdown }
import ./route { Routes, Way }
import ./sea { Sea }
import ./ticks
import ./weather { Force }

// The first ship keeps this far behind the icebreaker, in ticks of sailing.
const station_ticks = 2 * route.open_water_ticks

// Tolls for a ship that's going round others. The first is more than any route takes, and the
// second is more than the whole fleet's.
const ship_toll = 1_000_000
const straying_toll = 10 * ship_toll

pub type Convoy { pub readonly ships: List<Freighter> }
  // Each ship's place is a ShipIndex.
  claim @ships.size <= 5

  // There's only one line.
  claim every i in 0..@ships.size {
    every j in 0..i { not (@ships[i].is_in_tow() and @ships[j].is_in_tow()) }
  }

// The ships start in a line astern of the icebreaker.
pub fn Convoy.new(leader: Cell, count: ShipCount) -> Convoy {
  ships = List.filled_by(count, i => {
    Freighter.new(fleet.name_of(i), fleet.load_of(i), Cell { ..leader, x: leader.x - 2 * (i + 1) })
  })

  Convoy { ships }
}

// The score.
pub fn Convoy.delivered(self) -> Int {
  @ships.sum(ship => if ship.activity is :delivered { ship.cargo } else { 0 })
}

pub fn Convoy.loaded(self) -> Int { @ships.sum(ship => ship.loaded) }

// The cells of the ships that are still at sea.
pub fn Convoy.cells(self) -> List<Cell> {
  @ships.filter(ship => ship.is_at_sea()).map(ship => ship.cell)
}

// Returns the first ship that's beset.
pub fn Convoy.beset(self) -> ShipIndex? { @ships.find_where(ship => ship.activity is :beset(_)) }

pub fn Convoy.tick(edit self, sea: Sea, wind: Force, leader: Cell, harbor: Cell) {
  claim @ships.size == old @ships.size
  claim every i in 0..@ships.size { keeps_order((old @ships)[i], @ships[i]) }
  claim if are_apart(old @ships) { are_apart(@ships) }
  claim every i in 0..@ships.size { moves_fairly(sea, (old @ships)[i], @ships[i]) }
  claim every i in 0..@ships.size { is_warned_fairly(sea, leader, (old @ships)[i], @ships[i]) }
  claim every i in 0..@ships.size { is_counted_fairly(harbor, (old @ships)[i], @ships[i]) }
  claim every i in 0..@ships.size {
    signals_truly(sea, leader, harbor, (old @ships)[i], @ships[i])
  }

  claim every i in 0..@ships.size {
    keeps_going(
      sea,
      Routes.to(sea, leader),
      Routes.within(sea, harbor, harbor_reach(sea, harbor)),
      leader,
      harbor,
      old self,
      @ships,
      i,
    )
  }

  routing = Routing.new(sea, leader, harbor)
  for i in 0..@ships.size {
    invariant every j in i..@ships.size { @ships[j] == (old @ships)[j] }
    invariant every j in 0..i {
      is_fair_turn(sea, leader, harbor, (old @ships)[j], @ships[j])
    }

    invariant every j in 0..i {
      keeps_going(sea, routing.to_leader, routing.to_harbor, leader, harbor, old self, @ships, j)
    }

    @take_turn(i, sea, wind, routing)
  }
}

// Gives one ship her tick.
fn Convoy.take_turn(edit self, i: ShipIndex, sea: Sea, wind: Force, routing: Routing) {
  require i < @ships.size
  proved require routing.fits(sea)
  claim @ships == (old @ships).with_item_at(i, @ships[i])
  claim if are_apart(old @ships) { are_apart(@ships) }
  claim is_fair_turn(sea, routing.leader, routing.harbor, (old @ships)[i], @ships[i])
  claim keeps_going(
    sea,
    routing.to_leader,
    routing.to_harbor,
    routing.leader,
    routing.harbor,
    old self,
    @ships,
    i,
  )

  if not @ships[i].is_at_sea() { return }
  cell = @ships[i].cell
  if cell == routing.harbor { return @ships[i].dock() }

  destination = routing.destination(sea, cell)
  proof destination_is_true(routing, sea, cell, destination)
  way = destination.way
  if way is :closed and not cell.sides().any(side => route.is_passable(sea, side)) {
    if @ships[i].activity is :beset(_) { return @ships[i].endure() }
    countdown = @countdown_at(cell, sea, wind, routing.leader)
    return @ships[i].start_countdown(countdown)
  }

  if @ships[i].order is :hold or destination.is_on_station() or way is not :open(_, _) {
    return @ships[i].sail(way, must_wait: true)
  }

  detour = @way_round(i, sea, destination, routing) else return @proceed(i, way)
  @proceed(i, if @meets_tow(i, detour, sea, destination.cell, routing) { way } else { detour })
}

// Returns her way to her destination through as few holding ships as she can, or none if there's no
// ship to go round. A tow goes round all the others.
fn Convoy.way_round(
  self,
  i: ShipIndex,
  sea: Sea,
  destination: Destination,
  routing: Routing,
) -> Way? {
  claim if result is some(way)
      and route.has_route(sea, @ships[i].cell, destination.cell)
      and @ships[i].cell != destination.cell {
    way is :open(step, _)
      and step.ticks <= 15
      and step.to != @ships[i].cell
      and route.is_clear_step(sea, @ships[i].cell, step.to)
  }

  claim if result is not none { may_go_round(@ships[i], @ships) }

  // For a ship that's following, it's as quick as any route that has no holding ship on it, and
  // doesn't leave the harbor's reach.
  claim if result is some(:open(step, total)) {
    route.starts_route(sea, @ships[i].cell, step.to, destination.cell, total)
  }

  claim every timetable: route.Timetable, ticks: Int {
    if result is some(:open(_, total))
        and not @ships[i].is_in_tow()
        and routing.allows(sea, timetable, @ships[i].cell, destination, ticks)
        and not meets_holder(timetable, @ships) {
      total <= ticks
    }
  }

  (ship, goal) = (@ships[i], destination.cell)
  obstacles = if ship.is_in_tow() {
    @cells().filter(cell => cell != ship.cell)
  } else {
    @ships.filter(other => other.is_holding()).map(other => other.cell)
  }

  if obstacles.is_empty() { return none }

  // Out of the harbor's reach she'd lose her route there, and turn back or call for help. Out of
  // her line's reach, a tow would part it.
  is_tethered = ship.is_in_tow() and line_reaches(goal, ship.cell)
  routes = Routes.with_tolls(sea, goal, none, cell => {
    strays = destination.is_harbor and not routing.to_harbor.is_in_bounds(cell)
      or is_tethered and not line_reaches(goal, cell)
    if strays { straying_toll } else if obstacles.has(cell) { ship_toll } else { 0 }
  })

  way = routes.way(sea, ship.cell)
  proof route.way_is_real(routes, sea, ship.cell, goal, way)
  proof route.no_route_is_missed(routes, sea, ship.cell, goal, way)
  proof route.way_has_timetable(routes, sea, ship.cell, goal, way)
  prove every cell in obstacles {
    ship.is_in_tow() or any other in @ships { other.is_holding() and other.cell == cell }
  }

  way
}

// A tow can't always take the same way round as the others, so a ship that turns back for it may
// meet her head on. Then there's no water for that ship either.
fn Convoy.meets_tow(
  self,
  i: ShipIndex,
  detour: Way,
  sea: Sea,
  goal: Cell,
  routing: Routing,
) -> Bool {
  towed = @towed() else return false
  if not detour.enters(@ships[towed].cell) { return false }

  // The tow is taken to have this ship's goal. That only differs from her own while the edge of the
  // harbor's reach lies between the two.
  hers = Destination { ..routing.destination(sea, @ships[towed].cell), cell: goal }
  @way_round(towed, sea, hers, routing) is some(way) and way.enters(@ships[i].cell)
}

// Sails her along this way, unless another ship is in the next cell. Ships that follow only wait
// for one that's nearer to the goal, so no two of them can wait for each other.
fn Convoy.proceed(edit self, i: ShipIndex, way: Way) {
  require i < @ships.size, @ships[i].is_at_sea()
  claim @ships == (old @ships).with_item_at(i, @ships[i])
  claim if are_apart(old @ships) { are_apart(@ships) }
  claim if way is :open(step, _) and step.ticks <= 15 and step.to != (old @ships)[i].cell {
    only_sails((old @ships)[i], @ships[i], step.to)
      and tries_step((old @ships)[..i] + (old @ships)[i + 1..], (old @ships)[i], @ships[i], step.to)
  }

  ahead = @ships.find_where(other => other.is_at_sea() and way.enters(other.cell))
  if ahead is some(j) and @ships[j].is_holding() { return @ships[i].wait_behind(j) }
  @ships[i].sail(way, must_wait: ahead is not none)
}

// Works out how long a ship that's beset at `cell` can last.
fn Convoy.countdown_at(self, cell: Cell, sea: Sea, wind: Force, leader: Cell) -> Countdown {
  claim result.ticks_left >= 20 * ticks.per_second + peril.trip_ticks(sea, leader, cell)

  var after_others: Size = 0
  for other in @ships {
    countdown = other.countdown() else continue
    after_others = max(after_others, countdown.ticks_left + peril.trip_ticks(sea, other.cell, cell))
  }

  is_against_floe = cell.sides().any(side => sea.surface(side) is :floe | :old_floe)
  Countdown.new(
    peril.pressure(wind, is_against_floe),
    peril.trip_ticks(sea, leader, cell),
    after_others,
  )
}
