// How long a ship lasts once the ice has closed on all four of her sides.
import ./breaker
import ./grid { Cell }
import ./sea { Sea }
import ./ticks
import ./weather { Force }

// `seconds` is how long a hull stands it, before the time that's added for the icebreaker's return.
pub table Pressure | seconds: Int {
  light            | 40
  heavy            | 30
  severe           | 20
}

pub table pressure(wind: Force, is_against_floe: Bool) -> Pressure {
  :gale            | _     => :severe
  :strong          | true  => :severe
  :strong          | false => :heavy
  :calm or :breeze | true  => :heavy
  :calm or :breeze | false => :light
}

// At full ahead, the icebreaker crosses a cell of the thickest sheet in under 5 ticks. The rest is
// for turning.
const ticks_per_cell = 6

// How long the icebreaker needs for a trip through the ice as it is now, even if she has to grind
// through every floe on the way with no run-up. Grinding counts double, since floes shift as she
// works.
pub fn trip_ticks(sea: Sea, from: Cell, to: Cell) -> Size {
  var seen = Set<Cell>(), frontier = Heap<(Size, Cell)>()
  frontier.push((0, from), is_sooner)
  while frontier.pop(is_sooner) is some((time, cell)) {
    if cell == to { return time }
    if seen.has(cell) { continue }
    seen.add(cell)
    for side in cell.sides() {
      surface = sea.surface(side)
      if surface is :land or seen.has(side) { continue }
      grinding = 2 * (breaker.toughness(surface)?.grind_ticks else 0)
      frontier.push((time + ticks_per_cell + grinding, side), is_sooner)
    }
  }

  panic("all ships are on the same sea")
}

fn is_sooner(a: (Size, Cell), b: (Size, Cell)) -> Bool { a.0 < b.0 }

// It's set when the ship is beset, and no later weather shortens it, so the player can trust it.
pub type Countdown { pub readonly ticks_left: Int, pub readonly ticks_shown: Int }
  claim @ticks_left >= 1 and @ticks_shown >= 0
  claim @ticks_left + @ticks_shown >= 20 * ticks.per_second

// `trip` is how long the icebreaker needs to get here. `after_others` is when she could be here
// after freeing the ships that were beset first, so that the player never has to choose.
pub fn Countdown.new(squeeze: Pressure, trip: Size, after_others: Size) -> Countdown {
  claim result.ticks_left >= 20 * ticks.per_second + trip and result.ticks_left >= after_others

  ticks_left = max(squeeze.seconds * ticks.per_second + trip, after_others)
  Countdown { ticks_left, ticks_shown: 0 }
}

// Returns none when the time has run out.
pub fn Countdown.after_tick(self) -> Countdown? {
  if @ticks_left == 1 { return none }
  Countdown { ticks_left: @ticks_left - 1, ticks_shown: @ticks_shown + 1 }
}

pub fn Countdown.seconds(self) -> Int {
  // It never promises more time than she has.
  claim result * ticks.per_second <= @ticks_left < (result + 1) * ticks.per_second

  ticks.seconds(@ticks_left)
}
