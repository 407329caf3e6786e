// The captain's orders to the freighters.
part of convoy

// A line can be passed to a ship that's this many steps away, at this speed.
pub const passing_steps = 3
pub const passing_knots = 4

pub type Refusal =
  | not_at_sea(ShipIndex)
  | already_towing(ShipIndex)
  | near_harbor(ShipIndex)
  | all_near_harbor
  | too_far(ShipIndex)
  | none_near
  | too_fast

pub fn Convoy.towed(self) -> ShipIndex? { @ships.find_where(ship => ship.is_in_tow()) }

// Gives an order to the chosen ship, or else to the convoy. Returns why not, if it's refused.
pub fn Convoy.give_order(
  edit self,
  order: ShipOrder,
  chosen: ShipIndex?,
  sea: Sea,
  leader: Breaker,
  harbor: Cell,
) -> Refusal? {
  claim @ships.size == old @ships.size
  claim if result is not none { self == old self }
  claim if result is none {
    every i in 0..@ships.size { takes_order(order, chosen, i, (old @ships)[i], @ships[i]) }
  }

  // Only a tow is ever refused to a ship at sea, and it concerns just one ship, even with no
  // choice.
  claim if chosen is some(i) and not (i < old @ships.size and (old @ships)[i].is_at_sea()) {
    result is not none
  } else {
    result is none or order == :tow
  }

  claim if order == :tow {
    every i in 0..@ships.size {
      every j in 0..i { @ships[i] == (old @ships)[i] or @ships[j] == (old @ships)[j] }
    }
  }

  claim if result is some(reason) { is_honest(reason, @ships, sea, harbor) }

  if chosen is some(i) and (i >= @ships.size or not @ships[i].is_at_sea()) { return :not_at_sea(i) }
  if order is :tow { return @tow_or_cast_off(chosen, sea, leader, harbor) }
  if chosen is some(i) {
    @ships[i].obey(order)
  } else {
    for edit ship in @ships {
      if not ship.is_in_tow() { ship.obey(order) }
    }
  }

  none
}

// What an order that's accepted does to the ship at place `i`. A new line starts with no strain.
spec fn takes_order(
  order: ShipOrder,
  chosen: ShipIndex?,
  i: Int,
  before: Freighter,
  after: Freighter,
) -> Bool {
  if chosen is some(other) and other != i { return after == before }
  if chosen is none and order != :tow and before.is_in_tow() { return after == before }
  if chosen is none and order == :tow and not before.is_in_tow() and after == before { return true }
  after.order == (if order == :tow and before.is_in_tow() { :follow } else { order })
    and after.strain == 0
    and freighter.is_undisturbed(before, after)
}

// I'm only sent after a ship that has no route home, and only told that she has one if she does.
spec fn is_honest(reason: Refusal, ships: [Freighter], sea: Sea, harbor: Cell) -> Bool {
  match reason {
    :near_harbor(i) => i < ships.size and has_route_home(sea, ships[i].cell, harbor)
    :all_near_harbor => every ship in ships { not could_use_tow(ship, sea, harbor) }
    :too_far(i) => i < ships.size and could_use_tow(ships[i], sea, harbor)
    :none_near | :too_fast => any ship in ships { could_use_tow(ship, sea, harbor) }
    :not_at_sea(_) | :already_towing(_) => true
  }
}

spec fn could_use_tow(ship: Freighter, sea: Sea, harbor: Cell) -> Bool {
  ship.is_at_sea() and not has_route_home(sea, ship.cell, harbor)
}

fn Convoy.tow_or_cast_off(
  edit self,
  chosen: ShipIndex?,
  sea: Sea,
  leader: Breaker,
  harbor: Cell,
) -> Refusal? {
  if @towed() is some(towed) {
    if chosen is some(other) and other != towed { return :already_towing(towed) }
    @ships[towed].obey(:follow)
    return none
  }

  reach = harbor_reach(sea, harbor)
  i = chosen else @nearest(sea, leader.cell()) else {
    return if @cells().all(cell => reach.has(cell)) { :all_near_harbor } else { :none_near }
  }

  if reach.has(@ships[i].cell) { return :near_harbor(i) }
  if steps_to_tow(@ships[i], sea, leader.cell()) is none { return :too_far(i) }
  if leader.speed() > passing_knots { return :too_fast }
  @ships[i].obey(:tow)
  none
}

// Of the ships that are near enough to tow, returns the first with the fewest steps.
fn Convoy.nearest(self, sea: Sea, leader: Cell) -> ShipIndex? {
  steps = @ships.map(ship => steps_to_tow(ship, sea, leader))
  fewest = try steps.filter_map(count => count).min()
  steps.find(some(fewest))
}

fn steps_to_tow(ship: Freighter, sea: Sea, leader: Cell) -> Int? {
  if ship.is_at_sea() { route.fewest_steps(sea, ship.cell, leader, passing_steps) } else { none }
}
