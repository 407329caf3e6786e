// The tow line: when it strains and parts, and when a ship lets it go.
part of convoy

const line_cells = 6

fn line_reaches(from: Cell, to: Cell) -> Bool {
  Cell { x, y } = to.minus(from)
  x * x + y * y <= line_cells * line_cells
}

fn has_way_home(sea: Sea, cell: Cell, harbor: Cell) -> Bool {
  Routes.to(sea, harbor, homing_ticks).way(sea, cell) is not :closed
}

// Gives the line its tick, once all the ships have moved. Returns the ship whose line parted, if
// any.
pub fn Convoy.tend_line(edit self, sea: Sea, leader: Cell, harbor: Cell) -> Size? {
  i = try @towed()
  cell = @ships[i].cell
  if has_way_home(sea, cell, harbor) {
    @ships[i].obey(:follow)
    return none
  }

  way = Routes.to(sea, leader).way(sea, cell)
  has_parted = @ships[i].pull(is_strained: way is :closed or not line_reaches(leader, cell))
  if has_parted { i } else { none }
}
