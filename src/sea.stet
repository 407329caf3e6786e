// The strait: its shores and the ice between them.
import ./grid { Cell, Grid, Vec }
import ./ice { Surface, Thickness }
import ./weather { Spell }

// Pools, the anchorage where the convoy starts, and the harbor never freeze. Elsewhere the sheet
// grows until it's as thick as that place allows.
pub type Ground = land | pool | anchorage | harbor | freezing(Thickness)

data Patch { ground: Ground, thickness: Thickness }

pub type Sea { patches: Grid<Patch> }

// The sea starts fully frozen.
pub fn Sea.new(width: Size, height: Size, ground_at: fn(Cell) -> Ground) -> Sea {
  patches = Grid.filled_by(width, height, cell => {
    ground = ground_at(cell)
    Patch { ground, thickness: if ground is :freezing(limit) { limit } else { 0 } }
  })

  Sea { patches }
}

pub fn Sea.width(self) -> Size { @patches.width }

pub fn Sea.height(self) -> Size { @patches.height }

// Everything beyond the chart is land.
pub fn Sea.ground(self, cell: Cell) -> Ground {
  if @patches.has(cell) { @patches.at(cell).ground } else { :land }
}

pub fn Sea.surface(self, cell: Cell) -> Surface {
  if @ground(cell) is :land { return :land }
  ice.sheet_surface(@patches.at(cell).thickness)
}

// Breaks up the sheet around `position`.
pub fn Sea.cut(edit self, position: Vec, radius: F64) {
  for cell in grid.cells_within(position, radius) {
    if @patches.has(cell) { @patches.at(cell).thickness = 0 }
  }
}

// Thickens the sheet by one tick. It grows faster just downwind of solid ice, so a crosswind
// narrows a channel from one side.
pub fn Sea.freeze(edit self, spell: Spell) {
  for y in 0..@height() {
    for x in 0..@width() {
      cell = Cell { x, y }
      Patch { ground: :freezing(limit), thickness } = @patches.at(cell) else continue
      if thickness == limit { continue }

      is_pressed = @surface(cell.minus(spell.toward.step)).is_solid_ice
      growth = spell.freezing() + if is_pressed { spell.force.closing } else { 0 }
      @patches.at(cell).thickness = min(thickness + growth, limit)
    }
  }
}
