// The player's icebreaker: how she answers the helm and the engine, and what the ice does to her.
import ./compass
import ./grid { Cell, Vec, vec }
import ./ice { Surface }
import ./sea { Sea, is_no_thicker }
import ./ticks

// `knots` is her speed in open water. Half ahead through thin ice is about a freighter's pace.
pub table Engine | title: Str | knots: F64 {
  astern         | "ASTERN"   | -9.0
  stop           | "STOP"     | 0.0
  slow           | "SLOW"     | 4.0
  half           | "HALF"     | 8.0
  full           | "FULL"     | 16.0
}

// One press of a key for the helm or the engine.
pub type Steering = port | starboard | faster | slower

// In degrees. The helm can't be ordered far ahead of the bow, so that a held key doesn't wind it
// up.
const helm_step = 22.5
const max_helm = 90.0
const turn_rate = 9.0

// The share of the gap to her top speed that she closes in a tick.
const responsiveness = 0.06

const speed_after_ram = 0.45

pub const towing_knots = 10.0

// This is wide enough to take in the four cells beside hers, wherever in her own she is.
const cut_radius = 1.6

// `heading` is where her bow points, and `course` is where it's been ordered to. Both are in
// degrees, and keep counting past a full circle.
pub type Breaker {
  pub readonly position: Vec,
  pub readonly heading: F64,
  pub readonly course: F64,
  pub readonly engine: Engine = :stop,
  pub readonly knots: F64 = 0.0,
  grinding: F64 = 0.0,  // ticks spent pushing at a floe from this cell
}

pub fn Breaker.new(cell: Cell) -> Breaker {
  Breaker { position: cell.center(), heading: 90.0, course: 90.0 }
}

pub fn Breaker.cell(self) -> Cell { Cell.containing(@position) }

// In whole knots, ahead or astern. Ramming goes by the same number that the gauge shows.
pub fn Breaker.speed(self) -> Int { grid.floor(@knots.abs() + 0.5) }

pub fn Breaker.steer(edit self, steering: Steering) {
  match steering {
    :port => if @course - helm_step >= @heading - max_helm { @course -= helm_step }
    :starboard => if @course + helm_step <= @heading + max_helm { @course += helm_step }
    :faster => if Engine.all.get(Int(@engine) + 1) is some(next) { @engine = next }
    :slower => if Engine.all.get(Int(@engine) - 1) is some(next) { @engine = next }
  }
}

// The share of her speed that she keeps while breaking this. Floes and land stop her by collision
// instead.
table headway(surface: Surface) -> F64 {
  :floe or :old_floe or :land => 1.0
  :water or :slush            => 1.0
  :skin                       => 0.95
  :thin                       => 0.85
  :pack                       => 0.55
}

// What it takes to break a floe. At `ram_knots` she splits it from end to end. Any slower, and
// she grinds away one cell in `grind_ticks`. That's slow, but it frees her when she has no room
// for a run-up.
pub data Toughness { ram_knots: Int, grind_ticks: Int }

pub table toughness(surface: Surface) -> Toughness? {
  :floe     => Toughness { ram_knots: 10, grind_ticks: 2 * ticks.per_second }
  :old_floe => Toughness { ram_knots: 12, grind_ticks: 3 * ticks.per_second }
  :water or :slush or :skin or :thin or :pack or :land => none
}

pub type Impact = split | too_slow(needed_knots: Int) | aground

// Returns what she hit, if anything.
pub fn Breaker.tick(edit self, edit sea: Sea, is_towing: Bool = false) -> Impact? {
  claim is_no_thicker(old sea, sea)

  @heading += (@course - @heading).clamp(-turn_rate, turn_rate)
  bow = compass.toward(@heading)
  travel = if @knots < 0.0 { -bow } else { bow }
  ahead = sea.surface(Cell.containing(@position + travel * 2.1))
  @knots += (@engine.knots * headway(ahead) - @knots) * responsiveness
  if is_towing and @knots > towing_knots { @knots = towing_knots }

  // Moving along one axis at a time lets her slide along a shore, and keeps her from slipping
  // between two corners where no freighter could follow.
  first = @advance(edit sea, vec(bow.x, 0.0))
  second = @advance(edit sea, vec(0.0, bow.y))
  sea.cut(@position, cut_radius)
  first else second
}

// `part` is one axis of her heading. The more squarely she hits something, the more speed she
// loses.
fn Breaker.advance(edit self, edit sea: Sea, part: Vec) -> Impact? {
  claim is_no_thicker(old sea, sea)

  next = @position + part * ticks.cells_at(@knots)
  cell = Cell.containing(next)
  surface = sea.surface(cell)
  squareness = part.length_squared()
  if surface is :land {
    @knots *= 1.0 - squareness
    return :aground
  }

  needed = toughness(surface) else {
    if cell != @cell() { @grinding = 0.0 }
    @position = next
    return none
  }

  if @speed() >= needed.ram_knots {
    sea.split_floe(cell, @position, compass.toward(@heading))
    @knots *= speed_after_ram
    return :split
  }

  @knots *= 1.0 - squareness
  @grinding += squareness
  if @grinding >= F64(needed.grind_ticks) {
    sea.chip_floe(cell)
    @grinding = 0.0
  }

  :too_slow(needed.ram_knots)
}
