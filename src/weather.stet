// The wind and the cold, which change in spells. The next spell is always known, as the forecast.
import random
import ./compass { Compass }
import ./ticks

// `closing` is the thickness that the wind piles onto the windward side of a channel in a tick.
// `drift` is how fast it drives a floe, in knots.
pub table Force | closing: Int | drift: F64 {
  calm          | 0            | 0.0
  breeze        | 6            | 0.9
  strong        | 16           | 1.7
  gale          | 32           | 2.8
}

// In degrees below zero.
pub type Frost = Int where 0 <= it <= max_frost

const max_frost = 40

// Winter deepens with each spell, so waiting for better weather has a price.
const frost_per_spell = 2

const shortest_spell = 20 * ticks.per_second
const longest_spell = 35 * ticks.per_second

pub data Spell { toward: Compass, force: Force, frost: Frost }

// The thickness that still water gains in a tick.
pub fn Spell.freezing(self) -> Int { @frost * 2 / 3 }

// `frost` is how cold it is at the start, and `worst` is the hardest that it ever blows.
pub data Climate { frost: Frost, worst: Force }

pub type Weather {
  pub readonly now: Spell,
  pub readonly forecast: Spell,
  pub readonly ticks_to_shift: Size,
  worst: Force,
  rng: random.Rng,
}

// A voyage starts in a following breeze.
pub fn Weather.new(climate: Climate, take seeded: random.Rng) -> Weather {
  var rng = seeded
  now = Spell { toward: :east, force: :breeze, frost: climate.frost }
  forecast = spell_after(now, climate.worst, edit rng)
  Weather { now, forecast, ticks_to_shift: shortest_spell, worst: climate.worst, rng }
}

// The wind always swings by at least a quarter circle. A calm or a breeze follows the worst of it.
// Otherwise the worst comes next, except that one time in three it's a force less.
fn spell_after(spell: Spell, worst: Force, edit rng: random.Rng) -> Spell {
  toward = Compass.all[(Int(spell.toward) + rng.between(2, 6)) % 8]
  strength = if spell.force == worst {
    rng.below(2)
  } else {
    easing = if rng.below(3) == 2 { 1 } else { 0 }
    max(Int(worst) - easing, 0)
  }

  Spell { toward, force: Force.all[strength], frost: min(spell.frost + frost_per_spell, max_frost) }
}

// Nothing changes until the forecast's time is up. Then it comes true, and the next forecast gives
// at least 20 seconds' notice.
pub spec fn keeps_to_forecast(before: Weather, after: Weather) -> Bool {
  if before.ticks_to_shift > 1 {
    after.now == before.now
      and after.forecast == before.forecast
      and after.ticks_to_shift == before.ticks_to_shift - 1
  } else {
    after.now == before.forecast and after.ticks_to_shift >= 20 * ticks.per_second
  }
}

pub fn Weather.tick(edit self) {
  claim keeps_to_forecast(old self, self)

  if @ticks_to_shift > 1 {
    @ticks_to_shift -= 1
    return
  }

  @now = @forecast
  @forecast = spell_after(@now, @worst, edit @rng)
  @ticks_to_shift = @rng.between(shortest_spell, longest_spell)
}

test "the wind keeps shifting, up to the climate's worst, and the cold deepens" (seed: u32) {
  var weather = Weather.new(Climate { frost: 15, worst: :strong }, random.new(seed))
  var forces = Set<Force>()
  for _ in 0..900 * ticks.per_second {
    weather.tick()
    forces.add(weather.now.force)
    expect weather.forecast.toward != weather.now.toward
  }

  expect forces.has(:strong) and not forces.has(:gale) and weather.now.frost == 40
}
