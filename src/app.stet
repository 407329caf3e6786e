// A season of voyages, and whether the clock is running. It knows nothing about the screen.
import ./breaker { Steering }
import ./fleet { ShipIndex }
import ./freighter { ShipOrder }
import ./passage { Passage }
import ./voyage { Offer, Voyage }

pub type Phase = briefing | sailing | paused | finished

// A season's seed, and its score.
pub data Standing { seed: u32, tons: Int }

// `banked` is the cargo that the season's earlier voyages delivered. `chosen` is the ship that
// the next order will go to. `last_season` is the one that I finished, until I cast off in this
// one.
pub type App {
  pub readonly seed: u32,
  pub readonly passage: Passage,
  pub readonly voyage: Voyage,
  pub readonly banked: Int = 0,
  pub readonly phase: Phase = :briefing,
  pub readonly chosen: ShipIndex? = none,
  last_season: Standing? = none,
}
  claim @last_season is none or @phase == :briefing

  // Leaving goes on reporting the same season, until I cast off in another.
  claim every method {
    @standing().seed == (old self).standing().seed or old @phase == :briefing and @phase == :sailing
  }

  // Until then, nothing changes the score of the one that I finished.
  claim every method {
    old @last_season is none or @phase == :sailing or @standing() == (old self).standing()
  }

pub fn App.new(seed: u32, first: Passage = :first_ice) -> App {
  App { seed, passage: first, voyage: Voyage.new(first, seed) }
}

pub fn App.score(self) -> Int {
  claim result == @banked + cargo_in_harbor(@voyage)

  @banked + @voyage.convoy.delivered()
}

spec fn cargo_in_harbor(voyage: Voyage) -> Int {
  voyage.convoy.ships.filter(ship => ship.activity is :delivered).sum(ship => ship.cargo)
}

// What's reported on leaving.
pub fn App.standing(self) -> Standing { @last_season else Standing { seed: @seed, tons: @score() } }

pub fn App.tick(edit self) {
  claim @banked == old @banked

  if @phase != :sailing { return }
  @voyage.tick()
  if @voyage.is_over() { @phase = :finished }
}

pub fn App.steer(edit self, steering: Steering) { @voyage.steer(steering) }

pub fn App.choose(edit self, ship: ShipIndex?) { @chosen = ship }

// This ends the choice, even if the order is refused.
pub fn App.give_order(edit self, order: ShipOrder) { @voyage.give_order(order, @chosen.take()) }

// The screen and `bring_in` both go by this.
pub fn App.offer(self) -> Offer? {
  claim @phase == :sailing or result is none

  if @phase == :sailing { @voyage.offer() } else { none }
}

pub fn App.bring_in(edit self) {
  claim if (old self).offer() != some(:open) { identical(self, old self) }
  claim @banked == old @banked and @chosen == old @chosen

  if @offer() != some(:open) { return }
  @voyage.bring_in()
  if @voyage.is_over() { @phase = :finished }
}

pub fn App.pause(edit self) {
  if @phase == :sailing { @phase = :paused }
}

// Goes on from a briefing, a pause or a result. After the last voyage comes a new season.
pub fn App.proceed(edit self) {
  // The score carries over within a season, and a new season starts from nothing.
  claim @score()
    == if old @phase == :finished and old @passage == :polar_night { 0 } else { (old self).score() }

  // Going on from a result loses nothing that leaving would report, and once I cast off it reports
  // the season that I'm sailing.
  claim if old @phase == :finished {
    @standing() == (old self).standing()
  } else {
    @standing() == Standing { seed: @seed, tons: @score() }
  }

  if @phase != :finished {
    (@phase, @last_season) = (:sailing, none)
  } else if @passage.next() is some(next) {
    self = App { ..App.new(@seed, next), banked: @score() }
  } else {
    self = App { ..App.new(@seed +% 1), last_season: @standing() }
  }
}

// Starts this voyage again, and forgets what it delivered.
pub fn App.retry(edit self) {
  claim @score() == old @banked

  self = App { ..App.new(@seed, @passage), banked: @banked, last_season: @last_season }
}
