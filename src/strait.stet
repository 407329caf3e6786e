// Makes up a strait from a seed: an anchorage in the west, a harbor in the east, and ice between.
import random
import shading
import ./grid { Cell, Vec, vec }
import ./ice
import ./sea { Ground, Sea }

const height = 44
const anchorage_radius = 9.0
const harbor_radius = 6.0

// No land comes this close to the fairway, so there's always a way through.
const fairway_half_width = 4.0

// `start` is where the icebreaker begins, at the east end of the anchorage.
pub data Strait { sea: Sea, start: Cell, harbor: Cell }

// A smooth random field, from 0 to 1, whose bumps are about `scale` cells apart.
type Field { origin: Vec, scale: F64 }

fn Field.new(edit rng: random.Rng, scale: F64) -> Field {
  Field { origin: vec(rng.float(), rng.float()) * 500.0, scale }
}

fn Field.at(self, position: Vec) -> F64 {
  point = (@origin + position / @scale).to_f32()
  F64(0.75 * shading.noise(point) + 0.25 * shading.noise(point * 2.3))
}

type Survey { length: Size, bends: Field, shores: Field, islands: Field, ice: Field }

// The y of the fairway, which runs straight at both ends and winds in between.
fn Survey.fairway(self, x: F64) -> F64 {
  freedom = ((min(x, F64(@length) - x) - 20.0) / 25.0).clamp(0.0, 1.0)
  F64(height / 2) + 0.5 + freedom * 26.0 * (@bends.at(vec(x, 0.0)) - 0.5)
}

fn Survey.anchorage(self) -> Cell { Cell { x: 11, y: height / 2 } }

fn Survey.harbor(self) -> Cell { Cell { x: @length - 12, y: height / 2 } }

fn Survey.is_land(self, position: Vec) -> Bool {
  to_end = min(position.x - 6.0, F64(@length) - 10.0 - position.x)
  to_edge = min(position.y, F64(height) - position.y)
  off_fairway = (position.y - @fairway(position.x)).abs()
  if to_end < 0.0 { return true }
  if off_fairway <= fairway_half_width { return false }

  shore = @shores.at(position)
  off_fairway > min(8.0 + 16.0 * shore, 3.0 + to_end * (0.3 + shore))
    or to_edge < 4.0 * shore
    or @islands.at(position) > 0.76
}

fn Survey.ground(self, cell: Cell) -> Ground {
  position = cell.center()
  from_anchorage = position - @anchorage().center()
  if vec(from_anchorage.x, from_anchorage.y * 1.5).length() < anchorage_radius { return :anchorage }
  if (position - @harbor().center()).length() < harbor_radius { return :harbor }
  if @is_land(position) { return :land }

  cold = @ice.at(position)
  if cold < 0.22 {
    :pool
  } else if cold < 0.58 {
    :freezing(ice.pack_from - 1)
  } else {
    :freezing(ice.pack_from)
  }
}

pub fn Strait.new(edit rng: random.Rng, length: Size) -> Strait {
  survey = Survey {
    length,
    bends: Field.new(edit rng, 35.0),
    shores: Field.new(edit rng, 13.0),
    islands: Field.new(edit rng, 8.0),
    ice: Field.new(edit rng, 10.0),
  }

  Strait {
    sea: Sea.new(length, height, cell => survey.ground(cell)),
    start: survey.anchorage().plus(Cell { x: 6, y: 0 }),
    harbor: survey.harbor(),
  }
}
