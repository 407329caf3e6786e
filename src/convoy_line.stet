// The tow line: when it strains and parts, and when a ship lets it go.
part of convoy

const line_cells = 6

fn line_reaches(from: Cell, to: Cell) -> Bool {
  Cell { x, y } = to.minus(from)
  x * x + y * y <= line_cells * line_cells
}

// Gives the line its tick, once all the ships have moved. Returns the ship whose line parted, if
// any.
pub fn Convoy.tend_line(edit self, sea: Sea, leader: Cell, harbor: Cell) -> ShipIndex? {
  claim @ships.size == old @ships.size
  claim every i in 0..@ships.size {
    is_towed_fairly(sea, leader, harbor, (old @ships)[i], @ships[i])
  }

  claim if result is not none { @towed() is none }

  i = try @towed()
  cell = @ships[i].cell
  if harbor_reach(sea, harbor).has(cell) {
    @ships[i].obey(:follow)
    return none
  }

  to_leader = Routes.to(sea, leader)
  way = to_leader.way(sea, cell)
  proof route.way_is_real(to_leader, sea, cell, leader, way)
  proof route.no_route_is_missed(to_leader, sea, cell, leader, way)
  has_parted = @ships[i].pull(is_strained: way is :closed or not line_reaches(leader, cell))
  if has_parted { i } else { none }
}

// Only the tow's order can change, and only to follow. With a route home, it does so at once.
// Otherwise that takes three seconds of strain, which is counted a tick at a time and starts again
// after any break.
spec fn is_towed_fairly(
  sea: Sea,
  leader: Cell,
  harbor: Cell,
  before: Freighter,
  after: Freighter,
) -> Bool {
  if not before.is_in_tow() { return after == before }
  if not freighter.is_undisturbed(before, after) { return false }
  is_free = after.order == :follow and after.strain == 0
  if has_route_home(sea, before.cell, harbor) { return is_free }
  (x, y) = (before.cell.x - leader.x, before.cell.y - leader.y)
  if route.has_route(sea, before.cell, leader) and x * x + y * y <= 36 {
    after.order == :tow and after.strain == 0
  } else if before.strain < 3 * ticks.per_second {
    after.order == :tow and after.strain == before.strain + 1
  } else {
    is_free
  }
}
