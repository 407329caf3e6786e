// One passage from the anchorage to the harbor, advanced a tick at a time.
import random
import ./breaker { Breaker, Impact, Steering }
import ./convoy { Convoy, Refusal, has_route_home }
import ./current { Current }
import ./fleet { ShipIndex }
import ./freighter { Freighter, ShipOrder }
import ./grid { Cell }
import ./ice
import ./passage { Passage }
import ./sea { Sea, ages_truly }
import ./strait { Strait }
import ./ticks
import ./weather { Weather }

// How long an impact, a refusal, a parted line or a straggler is reported for.
const report_ticks = 2 * ticks.per_second

// A ship that loses her route to the harbor may wait for me for good, so a skip has to give up.
const longest_skip = 60 * ticks.per_second

// Something that happened, and the voyage's `elapsed` when it did.
data Report<T> { event: T, tick: Int }

pub type Voyage {
  pub readonly sea: Sea,
  pub readonly current: Current,
  pub readonly harbor: Cell,
  pub readonly weather: Weather,
  pub readonly breaker: Breaker,
  pub readonly convoy: Convoy,
  pub readonly elapsed: Int = 0,  // in ticks
  last_impact: Report<Impact>? = none,
  last_refusal: Report<Refusal>? = none,
  last_parting: Report<ShipIndex>? = none,
  last_straggler: Report<ShipIndex>? = none,
}
  // No line is reported as parted while I have a ship in tow.
  claim @last_parting is none or @convoy.towed() is none

pub fn Voyage.new(which: Passage, seed: u32) -> Voyage {
  var rng = random.stream(seed, Int(which))
  plan = passage.plan(which)
  Strait { sea, current, start, harbor } = Strait.new(edit rng, plan.layout)
  Voyage {
    sea,
    current,
    harbor,
    weather: Weather.new(plan.climate, rng),
    breaker: Breaker.new(start),
    convoy: Convoy.new(start, plan.ships),
  }
}

pub fn Voyage.steer(edit self, steering: Steering) { @breaker.steer(steering) }

pub fn Voyage.give_order(edit self, order: ShipOrder, chosen: ShipIndex? = none) {
  // Whatever was reported before, the refusal that's reported now is this order's, if it has one.
  claim Convoy.give_order.calls.size == 1
  claim every Convoy.give_order(_, _, _, _, _, _) returned refusal { @recent_refusal() == refusal }

  // No other report that's still true is lost.
  claim @recent_impact() == old @recent_impact()
  claim if @convoy.towed() is none { @recent_parting() == old @recent_parting() }

  refusal = @convoy.give_order(order, chosen, @sea, @breaker, @harbor)
  @last_refusal = refusal.map(reason => Report { event: reason, tick: @elapsed })
  if @convoy.towed() is not none { @last_parting = none }
}

pub fn Voyage.is_over(self) -> Bool { not @convoy.ships.any(ship => ship.is_at_sea()) }

// The offer to bring the ships in. It's `put_off` for a while when I take it, and this ship
// wouldn't get in by herself.
pub type Offer = open | put_off(ShipIndex)

pub fn Voyage.offer(self) -> Offer? {
  claim (result is not none) == every ship in @convoy.ships {
    if ship.is_at_sea() {
      ship.order == :follow and has_route_home(@sea, ship.cell, @harbor)
    }
  }

  if not @convoy.is_all_bound_for_harbor(@sea, @harbor) { return none }
  if if_recent(@last_straggler, @elapsed) is some(ship) { :put_off(ship) } else { :open }
}

// The sheet takes at least two seconds to grow through the thicknesses that show as closing, and in
// a pool it doesn't grow at all.
spec fn closes_slowly(before: Sea, after: Sea, cell: Cell) -> Bool {
  if after.ground(cell) != before.ground(cell) { return false }
  if before.ground(cell) is not :freezing(_) { return after.sheet(cell) <= before.sheet(cell) }
  growth = after.sheet(cell) - max(before.sheet(cell), ice.slush_from)
  growth * 2 * ticks.per_second <= ice.thin_from - ice.skin_from
}

// She has lost no cargo, hasn't been crushed or raised, and has only been delivered at the harbor.
spec fn fares_safely(harbor: Cell, before: Freighter, after: Freighter) -> Bool {
  if not before.is_at_sea() { return after == before }
  after.cargo == before.cargo
    and after.activity is not :crushed
    and (after.activity is not :delivered or after.cell == harbor)
}

pub fn Voyage.tick(edit self) {
  // The wind keeps to its forecast.
  claim weather.keeps_to_forecast(old @weather, @weather)

  // The water freezes, the floes drift and the ice squeezes by the wind that's blowing now.
  claim Sea.freeze.calls.size == 1 and Sea.drift.calls.size == 1 and Convoy.tick.calls.size == 1
  claim every Sea.freeze(_, spell) returned _ { spell == @weather.now }
  claim every Sea.drift(_, spell, _, _) returned _ { spell == @weather.now }
  claim every Convoy.tick(_, _, wind, _, _) returned _ { wind == @weather.now.force }

  // The convoy goes by the sea, the icebreaker and the harbor that are then drawn.
  claim every Convoy.tick(_, sea, _, leader, harbor) returned _ {
    identical(sea, @sea) and leader == @breaker.cell() and harbor == @harbor
  }

  claim Convoy.tend_line.calls.size == 1
  claim every Convoy.tend_line(_, sea, leader, harbor) returned _ {
    identical(sea, @sea) and leader == @breaker.cell() and harbor == @harbor
  }

  // Only the line can change an order, by ending a tow.
  claim Convoy.give_order never called
  claim @convoy.ships.size == old @convoy.ships.size
  claim every i in 0..@convoy.ships.size {
    @convoy.ships[i].order == (old @convoy.ships)[i].order
      or (old @convoy.ships)[i].order == :tow and @convoy.ships[i].order == :follow
  }

  // Only a ship that shows a countdown comes to harm.
  claim @harbor == old @harbor
  claim every i in 0..@convoy.ships.size {
    (old @convoy.ships)[i].activity is :beset(_)
      or fares_safely(@harbor, (old @convoy.ships)[i], @convoy.ships[i])
  }

  // Only an order changes what was last refused.
  claim @last_refusal == old @last_refusal

  // The drifting floes are told of every ship.
  claim every Sea.drift(_, _, _, ships) returned _ {
    ships.has((old @breaker).cell())
      and every ship in old @convoy.ships { not ship.is_at_sea() or ships.has(ship.cell) }
  }

  claim every cell: Cell { closes_slowly(old @sea, @sea, cell) }

  // The floes meet the sea as it was last drawn, and a mark's age counts the ticks that showed it.
  claim before Sea.drift(sea, _, _, _) { identical(sea, old @sea) }
  claim ages_truly(old @sea, @sea, (old @convoy).cells() + [(old @breaker).cell()])

  @elapsed += 1
  @weather.tick()

  // The floes go first, so that they meet the water just as the chart last showed it.
  @sea.drift(@weather.now, @current, @convoy.cells() + [@breaker.cell()])
  @sea.freeze(@weather.now)
  is_towing = @convoy.towed() is not none
  if @breaker.tick(edit @sea, is_towing) is some(impact) {
    @last_impact = Report { event: impact, tick: @elapsed }
  }

  @convoy.tick(@sea, @weather.now.force, @breaker.cell(), @harbor)
  if @convoy.tend_line(@sea, @breaker.cell(), @harbor) is some(ship) {
    @last_parting = Report { event: ship, tick: @elapsed }
  }
}

// Skips to the end that the voyage would come to with no more orders. A route that's open now may
// close before a ship is in, and I have to see her countdown to save her, so then it skips nothing.
pub fn Voyage.bring_in(edit self) {
  // I'm never put back at sea after time that I didn't see.
  claim @is_over() or identical(self, Voyage { ..old self, last_straggler: @last_straggler })

  // Skipping costs me no ship and no cargo, and scores nothing that didn't reach the harbor.
  claim @convoy.ships.size == old @convoy.ships.size
  claim every i in 0..@convoy.ships.size {
    fares_safely(old @harbor, (old @convoy.ships)[i], @convoy.ships[i])
  }

  var ahead = copy self
  for _ in 0..longest_skip {
    if ahead.is_over() or ahead.convoy.beset() is not none { break }
    ahead.tick()
  }

  straggler = ahead.convoy.beset() else ahead.convoy.ships.find_where(ship => ship.is_at_sea())
  if straggler is some(ship) {
    @last_straggler = Report { event: ship, tick: @elapsed }
  } else {
    self = ahead
  }
}

pub fn Voyage.recent_impact(self) -> Impact? { if_recent(@last_impact, @elapsed) }

pub fn Voyage.recent_refusal(self) -> Refusal? { if_recent(@last_refusal, @elapsed) }

// Returns the ship whose line has just parted.
pub fn Voyage.recent_parting(self) -> ShipIndex? { if_recent(@last_parting, @elapsed) }

fn if_recent<T: Copy>(last: Report<T>?, now: Int) -> T? {
  Report { event, tick } = try last
  if now - tick < report_ticks { event } else { none }
}
