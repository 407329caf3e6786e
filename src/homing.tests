// These tests play the last stretch into harbor, by the keys and the screen.
import ./app
import ./convoy
import ./floe { Floe }
import ./freighter { Freighter, Tons }
import ./game { Game }
import ./grid { Cell }
import ./ice
import ./passage { Passage }
import ./peril { Countdown }
import ./sea { Sea }
import ./voyage

const offer = "All bound for harbor. b:bring in"
const harbor = Cell { x: 50, y: 10 }
const loads: [Tons; 5] = [800, 1_000, 1_200, 1_500, 2_000]

fn west(cells: Int) -> Cell { Cell { ..harbor, x: harbor.x - cells } }

// The fleet's first ships, with full loads, each this many cells due west of the harbor.
fn ships_at(distances: [Int]) -> List<Freighter> {
  List.filled_by(
    distances.size,
    i => Freighter.new(convoy.name_of(i), loads[i], west(distances[i])),
  )
}

fn pool() -> Sea { Sea.new(60, 20, _ => :pool) }

// I'm stopped, 28 cells west of the harbor, on the smallest screen.
fn staged(
  take sea: Sea,
  take ships: List<Freighter>,
  which: Passage = :first_ice,
  banked: Int = 0,
) -> Game {
  var game = Game.new()
  game.app =
    app.sailing(voyage.bound_for(harbor, sea, west(28), convoy.of_ships(ships)), which, banked)
  game.session.resize((80, 18))
  game
}

fn in_pool(distances: [Int]) -> Game { staged(pool(), ships_at(distances)) }

// Aurora is in, Bergen was crushed, and Cygnet has lost 96 tons to leaks.
fn after_a_hard_voyage() -> Game {
  var ships = ships_at([0, 35, 10])
  ships[0].dock()
  for i in [1, 2] { ships[i].start_countdown(Countdown.new(:severe, 0, 0)) }
  while ships[1].is_at_sea() { ships[1].endure() }
  while ships[2].cargo > 1_104 { ships[2].endure() }
  var game = staged(pool(), ships, :long_sound, 1_800)
  game.app.tick()
  game
}

test "the offer shows once the last ship is about 20 cells from the harbor" {
  distance = each(14, 21, 22, 30)
  var game = in_pool(each([10, distance], [distance, 10]))
  expect game.screen().contains(offer) == (distance <= 21)
}

test "there's no offer while a ship is holding or in tow, or in a pause" {
  var game = in_pool([10, 14])
  (stop, resume) = each(("2h", "2f"), ("1h", "f"), ("h", "f"), ("p", "\r"))
  expect not game.play(stop).contains(offer) and game.play(resume).contains(offer)

  // My tow has a route to the harbor once the ice opens, and casts off in the next tick.
  var ship = ships_at([10])[0]
  ship.obey(:tow)
  game = staged(pool(), [ship])
  expect not game.screen().contains(offer)
  game.app.tick()
  expect game.screen().contains(offer)
}

test "there's no offer while ice lies between a ship and the harbor" {
  sea = Sea.new(60, 20, cell => if cell.x == west(12).x { :freezing(ice.thin_from) } else { :pool })
  var game = staged(sea, ships_at([10, 14]))
  expect not game.play("", 2).contains(offer)
}

test "ships that are in or crushed don't stand in the way, even if they were told to hold" {
  var game = after_a_hard_voyage()
  screen = game.play(each("", "h3f"))
  expect screen.contains(offer) and screen.contains("Bergen is lost, crushed by the ice.")
}

test "at 80 by 18, the offer hides neither the longest signal, nor a refusal, nor an impact" {
  var sea = Sea.new(60, 20, cell => if cell.x >= 30 { :freezing(ice.skin_from) } else { :pool })
  sea.add_floe(Floe { cells: [west(27)], surface: :floe })
  var game = staged(sea, ships_at([7, 8, 9, 10, 11]))
  _ = game.play("ww")
  while game.app.voyage.recent_impact() is none { game.app.tick() }
  rows = game.play("1t").lines().last_items(4).map(row => Text(row.trim()))
  expect rows[0] == "A, B, C, D, E are in a channel that's closing. {offer}"
  expect game.orders() == [:follow, :follow, :follow, :follow, :follow]
  expect rows[2] == "Refused: Aurora has her own route to the harbor, and needs no tow."
  expect rows[3] == "Only grinding at this speed. To split it, go astern and ram at 10 knots."
}
