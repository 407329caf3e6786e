// Makes up a strait from a seed: an anchorage in the west, a harbor in the east, and ice between.
import random
import shading
import ./current { Current }
import ./floe { Floe }
import ./grid { Cell, Vec, vec }
import ./ice { Surface }
import ./sea { Ground, Sea }

const height = 44
const anchorage_radius = 9.0
const harbor_radius = 6.0

// No land comes this close to the fairway, so there's always a way through.
const fairway_half_width = 4.0

// `start` is where the icebreaker begins, at the east end of the anchorage.
pub data Strait { sea: Sea, current: Current, start: Cell, harbor: Cell }

// A smooth random field, from 0 to 1, whose bumps are about `scale` cells apart.
type Field { origin: Vec, scale: F64 }

fn Field.new(edit rng: random.Rng, scale: F64) -> Field {
  Field { origin: vec(rng.float(), rng.float()) * 500.0, scale }
}

fn Field.at(self, position: Vec) -> F64 {
  point = (@origin + position / @scale).to_f32()
  F64(0.75 * shading.noise(point) + 0.25 * shading.noise(point * 2.3))
}

type Survey { length: Size, bends: Field, shores: Field, islands: Field, ice: Field }

// The y of the fairway, which runs straight at both ends and winds in between.
fn Survey.fairway(self, x: F64) -> F64 {
  freedom = ((min(x, F64(@length) - x) - 20.0) / 25.0).clamp(0.0, 1.0)
  F64(height / 2) + 0.5 + freedom * 26.0 * (@bends.at(vec(x, 0.0)) - 0.5)
}

fn Survey.anchorage(self) -> Cell { Cell { x: 11, y: height / 2 } }

fn Survey.harbor(self) -> Cell { Cell { x: @length - 12, y: height / 2 } }

fn Survey.is_land(self, position: Vec) -> Bool {
  to_end = min(position.x - 6.0, F64(@length) - 10.0 - position.x)
  to_edge = min(position.y, F64(height) - position.y)
  off_fairway = (position.y - @fairway(position.x)).abs()
  if to_end < 0.0 { return true }
  if off_fairway <= fairway_half_width { return false }

  shore = @shores.at(position)
  off_fairway > min(8.0 + 16.0 * shore, 3.0 + to_end * (0.3 + shore))
    or to_edge < 4.0 * shore
    or @islands.at(position) > 0.76
}

fn Survey.ground(self, cell: Cell) -> Ground {
  position = cell.center()
  from_anchorage = position - @anchorage().center()
  if vec(from_anchorage.x, from_anchorage.y * 1.5).length() < anchorage_radius { return :anchorage }
  if (position - @harbor().center()).length() < harbor_radius { return :harbor }
  if @is_land(position) { return :land }

  cold = @ice.at(position)
  if cold < 0.22 {
    :pool
  } else if cold < 0.58 {
    :freezing(ice.pack_from - 1)
  } else {
    :freezing(ice.pack_from)
  }
}

// `floes` is how many places are tried for a floe, and `old_share` is how many of them are old.
pub data Layout { length: Size, floes: Size, old_share: F64 }

fn scatter_floes(edit sea: Sea, edit rng: random.Rng, layout: Layout) {
  for tried in 0..layout.floes {
    center = vec(rng.float() * F64(layout.length), rng.float() * F64(height))

    // The large ones go first, while there's room for them.
    radius = 5.0 - 3.2 * (F64(tried) / F64(layout.floes)).sqrt()
    surface: Surface = if rng.chance(layout.old_share) { :old_floe } else { :floe }
    sea.add_floe(Floe.random(edit rng, center, radius, surface))
  }
}

pub fn Strait.new(edit rng: random.Rng, layout: Layout) -> Strait {
  survey = Survey {
    length: layout.length,
    bends: Field.new(edit rng, 35.0),
    shores: Field.new(edit rng, 13.0),
    islands: Field.new(edit rng, 8.0),
    ice: Field.new(edit rng, 10.0),
  }

  var sea = Sea.new(layout.length, height, cell => survey.ground(cell))
  scatter_floes(edit sea, edit rng, layout)
  Strait {
    sea,
    current: Current { top_knots: 1.0, offset: rng.float() * 100.0 },
    start: survey.anchorage().plus(Cell { x: 6, y: 0 }),
    harbor: survey.harbor(),
  }
}
