// One passage from the anchorage to the harbor, advanced a tick at a time.
import random
import ./breaker { Breaker, Impact, Order }
import ./convoy { Convoy }
import ./current { Current }
import ./grid { Cell }
import ./passage { Passage }
import ./sea { Sea }
import ./strait { Strait }
import ./ticks
import ./weather { Weather }

// How long an impact is reported for.
const report_ticks = 2 * ticks.per_second

pub type Voyage {
  pub readonly sea: Sea,
  pub readonly current: Current,
  pub readonly harbor: Cell,
  pub readonly weather: Weather,
  pub readonly breaker: Breaker,
  pub readonly convoy: Convoy,
  pub readonly elapsed: Int = 0,  // in ticks
  last_impact: (Impact, Int)? = none,
}

pub fn Voyage.new(which: Passage, seed: u32) -> Voyage {
  var rng = random.stream(seed, Int(which))
  plan = passage.plan(which)
  Strait { sea, current, start, harbor } = Strait.new(edit rng, plan.layout)
  weather = Weather.new(plan.climate, rng)
  Voyage {
    sea,
    current,
    harbor,
    weather,
    breaker: Breaker.new(start),
    convoy: Convoy.new(start, plan.ships),
  }
}

pub fn Voyage.steer(edit self, order: Order) { @breaker.obey(order) }

pub fn Voyage.set_holding(edit self, is_holding: Bool) { @convoy.is_holding = is_holding }

pub fn Voyage.is_over(self) -> Bool { not @convoy.ships.any(ship => ship.is_at_sea()) }

pub fn Voyage.tick(edit self) {
  @elapsed += 1
  @weather.tick()
  @sea.freeze(@weather.now)
  @sea.drift(@weather.now, @current, @convoy.cells() + [@breaker.cell()])
  if @breaker.tick(edit @sea) is some(impact) { @last_impact = (impact, @elapsed) }
  @convoy.tick(@sea, @weather.now.force, @breaker.cell(), @harbor)
}

pub fn Voyage.recent_impact(self) -> Impact? {
  (impact, when) = try @last_impact
  if @elapsed - when < report_ticks { impact } else { none }
}
