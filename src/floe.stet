// A floe: one rigid piece of thick ice, which moves a whole cell at a time.
import math { tau }
import random
import ./compass
import ./grid { Cell, Vec, vec }
import ./ice { Surface }
import ./ticks

// The share of the gap to the speed of wind and current that a floe closes in a tick.
const responsiveness = 0.03

// The most travel that a floe saves up while it's held back, in cells, so it never bolts afterward.
const max_lag = 1.5

// A crack is at least two cells wide, so that a freighter can follow along it.
const crack_half_width = 1.05

// How fast the pieces of a split floe part, in knots.
const parting_speed = 2.0

// Anything smaller crumbles to slush.
const smallest_piece = 3

pub type FloeSurface = Surface where it is :floe | :old_floe

// `velocity` is in knots, and `travel` is how far it has gone toward its next cell. Its shape turns
// the wind's push by `veer` degrees, so no two floes drift quite together. `steps` are those of the
// move that it's about to make, one for each axis at most.
pub data Floe {
  cells: List<Cell>,
  surface: FloeSurface,
  veer: F64 = 0.0,
  velocity: Vec = vec(0.0, 0.0),
  travel: Vec = vec(0.0, 0.0),
  steps: List<Cell> = [],
}

// Makes a rounded, lopsided floe.
pub fn Floe.random(edit rng: random.Rng, center: Vec, radius: F64, surface: FloeSurface) -> Floe {
  (long_axis, corner) = (rng.float() * tau, rng.float() * tau)
  cells = grid.cells_within(center, radius * 1.4).filter(cell => {
    offset = cell.center() - center
    angle = offset.y.atan2(offset.x)
    bulge = 0.22 * (2.0 * angle + long_axis).sin() + 0.12 * (3.0 * angle + corner).sin()
    offset.length() <= radius * (1.0 + bulge)
  })

  Floe {
    cells,
    surface,
    veer: 50.0 * (rng.float() - 0.5),
    travel: vec(rng.float(), rng.float()) - 0.5,
  }
}

pub fn Floe.center(self) -> Vec {
  var total = vec(0.0, 0.0)
  for cell in @cells { total += cell.center() }
  total / F64(@cells.size)
}

pub fn Floe.cells_at(self, offset: Cell) -> List<Cell> { @cells.map(cell => cell.plus(offset)) }

// Lets the wind and the current push for a tick. The wind moves a small floe faster.
pub fn Floe.push(edit self, wind_bearing: F64, wind_knots: F64, current: Vec) {
  windage = 0.7 + 1.5 / F64(@cells.size).sqrt()
  wanted = compass.toward(wind_bearing + @veer) * wind_knots * windage + current
  @velocity += (wanted - @velocity) * responsiveness
  @travel += @velocity * ticks.cells_at(1.0)
  @travel = vec(@travel.x.clamp(-max_lag, max_lag), @travel.y.clamp(-max_lag, max_lag))
}

// Settles its next move, if it has none in hand, and gives up a step that it has turned away from.
pub fn Floe.plan(edit self) {
  if @steps.is_empty() { @steps = @take_steps() }
  velocity = @velocity
  @steps.retain(step => velocity.dot(vec(F64(step.x), F64(step.y))) > 0.0)
}

// Returns the steps that it has traveled far enough to take, one axis at a time.
fn Floe.take_steps(edit self) -> List<Cell> {
  var steps = List<Cell>()
  if @travel.x.abs() >= 1.0 {
    steps.push(Cell { x: if @travel.x > 0.0 { 1 } else { -1 }, y: 0 })
  }

  if @travel.y.abs() >= 1.0 {
    steps.push(Cell { x: 0, y: if @travel.y > 0.0 { 1 } else { -1 } })
  }

  for step in steps { @travel -= vec(F64(step.x), F64(step.y)) }
  steps
}

// Two floes that meet share their momentum.
pub fn collide(edit a: Floe, edit b: Floe) {
  (mass_a, mass_b) = (F64(a.cells.size), F64(b.cells.size))
  a.velocity = (a.velocity * mass_a + b.velocity * mass_b) / (mass_a + mass_b)
  b.velocity = a.velocity
}

// Cracks it along the line through `point`, and returns the pieces. They move apart, and each
// takes the wind its own way.
pub fn Floe.split(self, point: Vec, direction: Vec) -> List<Floe> {
  across = direction.perpendicular()
  var pieces = @pieces_without(cell => (cell.center() - point).dot(across).abs() < crack_half_width)
  for edit piece in pieces {
    side = if (piece.center() - point).dot(across) < 0.0 { -1.0 } else { 1.0 }
    piece.velocity += across * side * parting_speed
    piece.veer = @veer / 2.0 + side * 15.0
  }

  pieces
}

// Returns the pieces that still hold together once some cells are gone.
pub fn Floe.pieces_without(self, is_gone: fn(Cell) -> Bool) -> List<Floe> {
  var unclaimed = Set.of(@cells.filter(cell => not is_gone(cell))), pieces = List<Floe>()
  for first in @cells {
    var cells = List<Cell>(), waiting: List<Cell> = [first]
    while waiting.pop() is some(cell) {
      if not unclaimed.has(cell) { continue }
      _ = unclaimed.swap_remove(cell)
      cells.push(cell)
      waiting.extend(cell.sides())
    }

    if cells.size >= smallest_piece { pieces.push(Floe { ..self, cells, steps: [] }) }
  }

  pieces
}

test "the pieces of a floe are made of its own cells, and none of them touch" (
  seed: u32,
  bearing: u8,
) {
  var rng = random.new(seed)
  whole = Floe.random(edit rng, vec(0.0, 0.0), 5.0, :old_floe)
  pieces = whole.split(vec(0.0, 0.0), compass.toward(F64(bearing)))
  expect pieces.size >= 2 and pieces.sum(piece => piece.cells.size) > whole.cells.size / 2
  for i, piece in pieces {
    expect piece.surface == :old_floe and piece.cells.all(cell => whole.cells.has(cell))
    for other in pieces[..i] {
      expect not piece.cells.any(
        cell => other.cells.has(cell) or cell.sides().any(side => other.cells.has(side))
      )
    }
  }
}
