// How long a ship lasts once the ice has closed on all four of her sides.
import ./ticks
import ./weather { Force }

// `seconds` is how long a hull stands it, before the time that's added for the icebreaker's return.
pub table Pressure | seconds: Int {
  light            | 40
  heavy            | 30
  severe           | 20
}

pub table pressure(wind: Force, is_against_floe: Bool) -> Pressure {
  :gale            | _     => :severe
  :strong          | true  => :severe
  :strong          | false => :heavy
  :calm or :breeze | true  => :heavy
  :calm or :breeze | false => :light
}

// At full ahead, the icebreaker crosses a cell of the thickest sheet in under 5 ticks. The rest is
// for the floes in her way.
const rescue_ticks_per_cell = 7

// It's set when the ship is beset, and no later weather shortens it, so the player can trust it.
pub type Countdown { pub readonly ticks_left: Int, pub readonly ticks_shown: Int }
  claim @ticks_left >= 1 and @ticks_shown >= 0
  claim @ticks_left + @ticks_shown >= 20 * ticks.per_second

// `distance` is how many cells away the icebreaker is by sea.
pub fn Countdown.new(squeeze: Pressure, distance: Size) -> Countdown {
  claim result.ticks_shown == 0 and result.ticks_left >= 20 * ticks.per_second + 7 * distance

  ticks_left = squeeze.seconds * ticks.per_second + distance * rescue_ticks_per_cell
  Countdown { ticks_left, ticks_shown: 0 }
}

// Returns none when the time has run out.
pub fn Countdown.after_tick(self) -> Countdown? {
  if @ticks_left == 1 { return none }
  Countdown { ticks_left: @ticks_left - 1, ticks_shown: @ticks_shown + 1 }
}

pub fn Countdown.seconds(self) -> Int { ticks.seconds(@ticks_left) }

test "a harder squeeze leaves less time, and a distant icebreaker gets more" {
  expect Countdown.new(pressure(:calm, false), 0).seconds() == 40
  expect Countdown.new(pressure(:calm, true), 0).seconds() == 30
  expect Countdown.new(pressure(:gale, false), 0).seconds() == 20
  expect Countdown.new(pressure(:gale, false), 100).seconds() == 90
}
