// The strait: its shores and the ice between them.
import ./grid { Cell, Grid, Vec }
import ./ice { Surface, Thickness }

// Pools, the anchorage where the convoy starts, and the harbor never freeze. Elsewhere the sheet
// grows until it's as thick as that place allows.
pub type Ground = land | pool | anchorage | harbor | freezing(Thickness)

data Patch { ground: Ground, thickness: Thickness }

pub type Sea { patches: Grid<Patch> }

// The sea starts fully frozen.
pub fn Sea.new(width: Size, height: Size, ground_at: fn(Cell) -> Ground) -> Sea {
  patches = Grid.filled_by(width, height, cell => {
    ground = ground_at(cell)
    Patch { ground, thickness: if ground is :freezing(limit) { limit } else { 0 } }
  })

  Sea { patches }
}

pub fn Sea.width(self) -> Size { @patches.width }

pub fn Sea.height(self) -> Size { @patches.height }

// Everything beyond the chart is land.
pub fn Sea.ground(self, cell: Cell) -> Ground {
  if @patches.has(cell) { @patches.at(cell).ground } else { :land }
}

pub fn Sea.surface(self, cell: Cell) -> Surface {
  if @ground(cell) is :land { return :land }
  ice.sheet_surface(@patches.at(cell).thickness)
}

// Breaks up the sheet around `position`.
pub fn Sea.cut(edit self, position: Vec, radius: F64) {
  for cell in grid.cells_within(position, radius) {
    if @patches.has(cell) { @patches.at(cell).thickness = 0 }
  }
}
