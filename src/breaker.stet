// The player's icebreaker: how she answers the helm and the engine, and what the ice does to her.
import ./compass
import ./grid { Cell, Vec, vec }
import ./ice { Surface }
import ./sea { Sea }
import ./ticks

// `knots` is her speed in open water. Half ahead through thin ice is about a freighter's pace.
pub table Engine | title: Str | knots: F64 {
  astern         | "ASTERN"   | -7.0
  stop           | "STOP"     | 0.0
  slow           | "SLOW"     | 4.0
  half           | "HALF"     | 8.0
  full           | "FULL"     | 16.0
}

pub type Order = port | starboard | faster | slower

// In degrees. The helm can't be ordered far ahead of the bow, so that a held key doesn't wind it
// up.
const helm_step = 22.5
const max_helm = 90.0
const turn_rate = 9.0

// The share of the gap to her top speed that she closes in a tick.
const responsiveness = 0.05

// This is wide enough to take in the four cells beside hers, wherever in her own she is.
const cut_radius = 1.6

// `heading` is where her bow points, and `course` is where it's been ordered to. Both are in
// degrees, and keep counting past a full circle.
pub type Breaker {
  pub readonly position: Vec,
  pub readonly heading: F64,
  pub readonly course: F64,
  pub readonly engine: Engine = :stop,
  pub readonly knots: F64 = 0.0,
}

pub fn Breaker.new(cell: Cell) -> Breaker {
  Breaker { position: cell.center(), heading: 90.0, course: 90.0 }
}

pub fn Breaker.cell(self) -> Cell { Cell.containing(@position) }

pub fn Breaker.obey(edit self, order: Order) {
  match order {
    :port => if @course - helm_step >= @heading - max_helm { @course -= helm_step }
    :starboard => if @course + helm_step <= @heading + max_helm { @course += helm_step }
    :faster => if Engine.all.get(Int(@engine) + 1) is some(next) { @engine = next }
    :slower => if Engine.all.get(Int(@engine) - 1) is some(next) { @engine = next }
  }
}

// The share of her speed that she keeps while breaking this. Floes and land stop her by collision
// instead.
table headway(surface: Surface) -> F64 {
  :floe or :old_floe or :land => 1.0
  :water or :slush            => 1.0
  :skin                       => 0.95
  :thin                       => 0.85
  :pack                       => 0.55
}

pub fn Breaker.tick(edit self, edit sea: Sea) {
  @heading += (@course - @heading).clamp(-turn_rate, turn_rate)
  bow = compass.toward(@heading)
  travel = if @knots < 0.0 { -bow } else { bow }
  ahead = sea.surface(Cell.containing(@position + travel * 2.1))
  @knots += (@engine.knots * headway(ahead) - @knots) * responsiveness

  // Moving along one axis at a time lets her slide along a shore, and keeps her from slipping
  // between two corners where no freighter could follow.
  @advance(sea, vec(bow.x, 0.0))
  @advance(sea, vec(0.0, bow.y))
  sea.cut(@position, cut_radius)
}

// `part` is one axis of her heading. The more squarely she hits something, the more speed she
// loses.
fn Breaker.advance(edit self, sea: Sea, part: Vec) {
  next = @position + part * ticks.cells_at(@knots)
  if sea.surface(Cell.containing(next)) is :land | :floe | :old_floe {
    @knots *= 1.0 - part.length_squared()
  } else {
    @position = next
  }
}
