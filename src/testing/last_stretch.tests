// Stages the last stretch into harbor, where each ship is so many cells due west of it.
import ../convoy
import ../fleet
import ../freighter { Freighter, Tons }
import ../grid { Cell }
import ../ice
import ../peril { Countdown }
import ../sea { Sea }
import ./game { Game }
import ./stage { Stage }

pub const offer = "All bound for harbor. b:bring in"
pub const harbor = Cell { x: 50, y: 10 }
const loads: [Tons; 5] = [800, 1_000, 1_200, 1_500, 2_000]

pub fn west(cells: Int) -> Cell { Cell { ..harbor, x: harbor.x - cells } }

// The fleet's first ships, with full loads, each this many cells due west of the harbor.
pub fn ships_at(distances: [Int]) -> List<Freighter> {
  List.filled_by(distances.size, i => Freighter.new(fleet.name_of(i), loads[i], west(distances[i])))
}

pub fn pool() -> Sea { Sea.new(60, 20, _ => :pool) }

// I'm stopped, 28 cells west of the harbor.
pub fn approach(take sea: Sea, take ships: List<Freighter>) -> Stage {
  Stage { sea, leader: west(28), convoy: convoy.of_ships(ships), harbor }
}

pub fn in_pool(distances: [Int]) -> Game { approach(pool(), ships_at(distances)).game() }

// Aurora is in, Bergen was crushed, and Cygnet has lost 96 tons to leaks.
pub fn after_a_hard_voyage() -> Game {
  var ships = ships_at([0, 35, 10])
  ships[0].dock()
  for i in [1, 2] { ships[i].start_countdown(Countdown.new(:severe, 0, 0)) }
  while ships[1].is_at_sea() { ships[1].endure() }
  while ships[2].cargo > 1_104 { ships[2].endure() }
  var game = approach(pool(), ships).game(:long_sound, 1_800)
  game.app.tick()
  game
}

// The pool, with pack ice under each of the ships.
pub fn on_pack(distances: [Int]) -> Game {
  berths = distances.map(distance => west(distance))
  sea = Sea.new(60, 20, cell => if berths.has(cell) { :freezing(ice.pack_from) } else { :pool })
  approach(sea, ships_at(distances)).game()
}
