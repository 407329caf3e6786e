// Where a ship is bound: for the harbor if she's in its reach, and otherwise for the icebreaker.
part of convoy

// A ship leaves the icebreaker and makes for the harbor once a step can bring her this near to it.
const homing_cells = 20

// The cells from which a ship has her own route to the harbor. Her sailing, her tow and the offer
// of `b` all go by this.
fn harbor_reach(sea: Sea, harbor: Cell) -> Set<Cell> {
  claim every cell: Cell { result.has(cell) == has_route_home(sea, cell, harbor) }

  route.reach_of(sea, harbor, homing_cells)
}

// Every ship that's still at sea is following, and has her own route to the harbor.
pub fn Convoy.is_all_bound_for_harbor(self, sea: Sea, harbor: Cell) -> Bool {
  claim result == every ship in @ships {
    if ship.is_at_sea() {
      ship.order == :follow and has_route_home(sea, ship.cell, harbor)
    }
  }

  reach = harbor_reach(sea, harbor)
  @ships.all(ship => not ship.is_at_sea() or ship.order is :follow and reach.has(ship.cell))
}

// The routes that all the ships go by in one tick.
data Routing { leader: Cell, harbor: Cell, to_leader: Routes, to_harbor: Routes }

fn Routing.new(sea: Sea, leader: Cell, harbor: Cell) -> Routing {
  claim result.leader == leader and result.harbor == harbor and result.fits(sea)

  to_harbor = Routes.within(sea, harbor, harbor_reach(sea, harbor))
  Routing { leader, harbor, to_leader: Routes.to(sea, leader), to_harbor }
}

// Its routes are true of this sea, and none is missing.
spec fn Routing.fits(self, sea: Sea) -> Bool {
  opaque
  @to_leader.lead_to(sea, @leader)
    and @to_leader.are_complete(sea, @leader)
    and @to_harbor.lead_to(sea, @harbor)
    and @to_harbor.fill_reach(sea, @harbor, homing_cells)
}

// `way` is her quickest to that cell, whatever ships lie on it.
data Destination { cell: Cell, is_harbor: Bool, way: Way }

fn Routing.destination(self, sea: Sea, from: Cell) -> Destination {
  way = @to_harbor.way(sea, from)
  if way is not :closed { return Destination { cell: @harbor, is_harbor: true, way } }
  Destination { cell: @leader, is_harbor: false, way: @to_leader.way(sea, from) }
}

// She has caught up with the icebreaker.
fn Destination.is_on_station(self) -> Bool {
  not @is_harbor and @way is :open(_, total) and total <= station_ticks
}

// It takes her to her destination in `ticks` or fewer, and if that's the harbor, keeps in its
// reach.
spec fn Routing.allows(
  self,
  sea: Sea,
  timetable: route.Timetable,
  from: Cell,
  destination: Destination,
  ticks: Int,
) -> Bool {
  timetable.cells.size > 1
    and route.is_timely(sea, timetable, from, destination.cell, ticks)
    and (not destination.is_harbor
      or every k in 1..timetable.cells.size { @to_harbor.is_in_bounds(timetable.cells[k]) })
}

// She's bound for the harbor just when she has a route home. She has a way just when there's a
// route to where she's bound, and it can be sailed in the time that it gives.
proof fn destination_is_true(routing: Routing, sea: Sea, from: Cell, destination: Destination) {
  require routing.fits(sea)
  require if destination.is_harbor {
    destination.cell == routing.harbor
      and destination.way is not :closed
      and routing.to_harbor.is_best_way(sea, from, destination.way)
  } else {
    destination.cell == routing.leader
      and routing.to_harbor.is_best_way(sea, from, :closed)
      and routing.to_leader.is_best_way(sea, from, destination.way)
  }

  claim destination.is_harbor == has_route_home(sea, from, routing.harbor)
  claim (destination.way is not :closed) == route.has_route(sea, from, destination.cell)
  claim if destination.way is :arrived { from == destination.cell }
  claim if destination.way is :open(step, total) {
    step.ticks <= 15 and total >= route.open_water_ticks * route.distance(from, destination.cell)
  }

  claim if destination.way is :open(_, total) {
    any timetable: route.Timetable { routing.allows(sea, timetable, from, destination, total) }
  }

  Destination { cell: goal, is_harbor, way } = destination
  if is_harbor {
    route.way_is_real(routing.to_harbor, sea, from, goal, way)
    route.way_has_timetable(routing.to_harbor, sea, from, goal, way)
  } else {
    route.way_is_open_in_reach(routing.to_harbor, sea, from, routing.harbor, homing_cells, :closed)
    route.way_is_real(routing.to_leader, sea, from, goal, way)
    route.way_has_timetable(routing.to_leader, sea, from, goal, way)
    route.no_route_is_missed(routing.to_leader, sea, from, goal, way)
  }
}
