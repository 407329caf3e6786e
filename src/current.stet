// The current, which turns in a row of broad eddies along the strait.
import math { pi }
import ./grid { Vec, vec }

const eddy_length = 30.0
const eddy_width = 44.0

// `offset` slides the eddies along the strait.
pub data Current { top_knots: F64, offset: F64 }

// In knots.
pub fn Current.at(self, position: Vec) -> Vec {
  along = (position.x + @offset) * pi / eddy_length
  across = position.y * pi / eddy_width
  vec(along.sin() * across.cos(), -along.cos() * across.sin()) * @top_knots
}

test "neighboring eddies turn opposite ways" {
  current = Current { top_knots: 1.0, offset: 0.0 }
  expect current.at(vec(0.0, 22.0)).y < -0.99 and current.at(vec(30.0, 22.0)).y > 0.99
}
