// The line of freighters, which follows the icebreaker.
import ./freighter { Freighter }
import ./grid { Cell }
import ./route { Routes }
import ./sea { Sea }

const names = ["Aurora", "Bergen", "Cygnet", "Dunlin", "Eider"]

pub type ShipCount = Int where 1 <= it <= 5

// The first ship keeps this far behind the icebreaker, in ticks of sailing.
const station_ticks = 2 * route.open_water_ticks

pub type Convoy { pub readonly ships: List<Freighter>, pub is_holding: Bool = false }

// The ships start in a line astern of the icebreaker.
pub fn Convoy.new(leader: Cell, count: ShipCount) -> Convoy {
  Convoy {
    ships: List.filled_by(count, i => Freighter.new(names[i], Cell {
      ..leader,
      x: leader.x - 2 * (i + 1),
    })),
  }
}

pub fn Convoy.cells(self) -> List<Cell> { @ships.map(ship => ship.cell) }

pub fn Convoy.tick(edit self, sea: Sea, leader: Cell) {
  claim @ships.size == old @ships.size

  // A ship stays where she is, or takes one step through water that she can pass.
  claim every i in 0..@ships.size {
    @ships[i].cell == (old @ships)[i].cell
      or not @is_holding and route.is_clear_step(sea, (old @ships)[i].cell, @ships[i].cell)
  }

  routes = Routes.to(sea, leader)
  for i in 0..@ships.size {
    way = routes.way(sea, @ships[i].cell)
    is_on_station = way is :open(_, ticks) and ticks <= station_ticks

    // A ship only waits for one that's nearer to the goal, so no two can wait for each other.
    is_behind_another = way is :open(step, _) and @cells().has(step.to)
    @ships[i].sail(way, @is_holding or is_on_station or is_behind_another)
  }
}
