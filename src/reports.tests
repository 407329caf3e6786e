// Reports take the legend's row and then the keys', the most urgent first, and then give them back.
import ./floe { Floe }
import ./sea { Sea }
import ./testing/game { Game }
import ./testing/last_stretch { approach, harbor, ships_at, west }
import ./ticks

const legend_row = "~  pool  ·  slush  :: closing  ░░ thin  ▒▒ pack  ▓▓ floe 10kn  ██ old floe 12kn"
const keys_row = "⇓ floe coming │ ←→↑↓:helm 1-5:ship 0:all h:hold f:follow t:tow p:pause q:quit"

// The last two rows of the screen.
fn Game.footer(edit self) -> List<Text> {
  @screen().lines().last_items(2).map(row => Text(row.trim()))
}

// Lets time pass until they change, and returns how many ticks that took.
fn Game.wait_for_footer(edit self) -> Int {
  before = @footer()
  for waited in 1..=20 * ticks.per_second {
    @app.tick()
    if @footer() != before { return waited }
  }

  panic("the footer changes")
}

test "running aground is reported in the legend's row" {
  var game = Game.new()
  _ = game.play("s")
  expect game.footer() == [legend_row, keys_row]
  expect 75 <= game.wait_for_footer() <= 85
  expect game.footer() == ["Aground! Steer away from the shore.", keys_row]
}

test "a split floe is reported in the legend's row, for two seconds" {
  var game = Game.new(5)
  _ = game.play("www")
  expect 55 <= game.wait_for_footer() <= 65
  expect game.footer() == ["CRACK! The floe splits.", keys_row]
  expect game.wait_for_footer() == 2 * ticks.per_second and game.footer() == [legend_row, keys_row]
}

test "a refusal comes before the ships in the way, and they come before an impact" {
  in_the_way = "A, C are in the way, holding where there's no room to go round."
  grinding = "Only grinding at this speed. To split it, go astern and ram at 10 knots."
  var sea = Sea.new(60, 20, cell => if cell.y == harbor.y { :pool } else { :land })
  sea.add_floe(Floe { cells: [west(27)], surface: :floe })
  var game = approach(sea, ships_at([32, 33, 35, 36])).game()
  _ = game.play("1h3h", 1)
  expect game.footer() == [in_the_way, keys_row]

  _ = game.play("w")
  _ = game.wait_for_footer()
  expect game.footer() == [in_the_way, grinding]

  _ = game.play("5h")
  expect game.footer() == ["Refused: Eider isn't at sea.", in_the_way]
  expect game.wait_for_footer() == 2 * ticks.per_second and game.footer() == [in_the_way, grinding]
}
