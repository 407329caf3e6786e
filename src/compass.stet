// Directions on the chart, which has north at the top.
import math { tau }
import ./grid { Cell, Vec, vec }

pub table Compass | arrow: Str | step: Cell {
  north           | "↑"        | Cell { x: 0, y: -1 }
  north_east      | "↗"        | Cell { x: 1, y: -1 }
  east            | "→"        | Cell { x: 1, y: 0 }
  south_east      | "↘"        | Cell { x: 1, y: 1 }
  south           | "↓"        | Cell { x: 0, y: 1 }
  south_west      | "↙"        | Cell { x: -1, y: 1 }
  west            | "←"        | Cell { x: -1, y: 0 }
  north_west      | "↖"        | Cell { x: -1, y: -1 }
}

// Returns the unit vector for a bearing, in degrees clockwise from north.
pub fn toward(degrees: F64) -> Vec { vec(degrees.to_radians().sin(), -degrees.to_radians().cos()) }

pub fn Compass.bearing(self) -> F64 { 45.0 * F64(Int(self)) }

pub fn Compass.nearest(direction: Vec) -> Compass {
  eighths = direction.x.atan2(-direction.y) / tau * 8.0
  Compass.all[grid.floor(eighths + 0.5).floor_mod(8)]
}

test "a bearing, its direction and its step agree" {
  point = each(Compass.all)
  expect Compass.nearest(toward(point.bearing() + each(-20.0, 0.0, 20.0, 360.0))) == point
  expect Compass.nearest(vec(F64(point.step.x), F64(point.step.y))) == point
}
