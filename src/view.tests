// The keys, the clock and the cards. rules/ has the tests of each rule.
import ./passage { Passage }
import ./testing/game { Game }
import ./testing/pilot { Pilot }
import ./testing/readings { card_text }

const up = "\x1b[A"
const down = "\x1b[B"
const right = "\x1b[C"
const left = "\x1b[D"
const escape = "\x1b"

test "the chart fills the terminal" {
  var game = Game.new()
  screen = game.screen()
  expect screen.contains("░░") and screen.contains("^^") and screen.contains("quit")
  expect screen.contains("→Harbor ") and screen.contains("Delivered 0 t")
  expect screen.contains("~ ~ ~ ") and screen.contains("old floe 12kn")
}

test "arrows and letters both work the helm and the engine" {
  var game = Game.new()
  expect game.screen().contains("@→") and game.screen().contains("STOP")
  screen = game.play(each("{up}{up}{left}{left}", "wwaa", "WWWsAAAd"), 1)
  expect screen.contains("@↗") and screen.contains("HALF")
}

test "she keeps moving while no key is pressed" {
  var game = Game.new()
  start = game.app.voyage.breaker.cell()
  _ = game.play("www", 3)
  expect game.app.voyage.breaker.cell().x > start.x + 3
}

test "the clock doesn't start until the briefing is over" {
  var game = Game.at_briefing()
  expect game.play("www", 3).contains("Lead 2 freighters") and game.app.voyage.elapsed == 0
  expect not game.play("\r", 3).contains("Lead 2") and game.app.voyage.elapsed == 30
}

test "p pauses, r starts again, and it takes two q's to quit at sea" {
  var game = Game.new()
  _ = game.play("", 1)
  expect game.play("p", 5).contains("Paused") and game.app.voyage.elapsed == 10
  expect not game.play("p", 1).contains("Paused") and game.app.voyage.elapsed == 20
  expect game.play("pr").contains("cast off") and game.app.voyage.elapsed == 0
  expect game.play("\rq").contains("Paused") and not game.session.has_quit()
  _ = game.play("q")
  expect game.session.has_quit()
}

test "Escape pauses but doesn't sail on, and after p the arrows turn her and send her astern" {
  var game = Game.new()
  _ = game.play("", 1)
  for _ in 0..2 {
    expect game.play(escape, 1).contains("Paused") and game.app.voyage.elapsed == 10
  }

  expect not game.play("p").contains("Paused")
  screen = game.play("{right}{right}{down}", 1)
  expect screen.starts_with(" Engine ASTERN") and screen.contains("@↘")
}

test "a screen that's too small pauses the game until the player is ready" {
  var game = Game.new()
  game.session.resize(each((79, 24), (80, 17), (1, 1), (0, 0)))
  _ = game.play("", 3)
  game.session.resize((80, 18))
  expect game.play("", 3).contains("Enter or p") and game.app.voyage.elapsed == 0
}

test "both cards explain the orders, and are all in view at 80 by 18" {
  var game = Game.at_briefing(1, each(Passage.all))
  game.session.resize((80, 18))
  text = card_text(game.play(each("", "\rp")))
  expect ["1-5  Choose one ship", "0 drops", "h f  Hold or follow", "t    Tow a ship"].all(
    words => text.contains(words)
  )
  expect text.contains("With a tow you make 10 knots at most.") and text.ends_with("q: quit")
}

test "the pause card hides neither the countdowns nor the choice" {
  set_time_limit(120s)
  var game = Game.new(0, :polar_night), captain = Pilot.new(:deserter)
  while not game.screen().contains("SOS") { game.skip(edit captain, 10) }
  for rows in 18..=25 {
    game.session.resize((80, rows))
    (sailing, paused) = (game.play("2"), game.play("p"))
    expect paused.contains("Paused") and paused.lines()[..2] == sailing.lines()[..2]
    expect paused.lines().last_items(4) == sailing.lines().last_items(4)
    _ = game.play("p")
  }
}

test "the first try in README.md goes as it says" {
  var game = Game.at_briefing(1)
  game.session.resize((80, 18))
  expect game.play("\r").lines()[8]
    == "^^^^^^~ ~ ~ ~ ~ ~ ~ ~ ~ ~ B→~ A→~ @→~ ~ •░░░•░░░░░•░░░░░░░░░▒▒▒▒▓▓▓▓▓▓→Harbor 91"
  seconds = each(2, 5)
  expect game.play("ww", seconds).contains("HALF")
  expect game.play("2h", seconds).contains("Convoy MIXED")
  expect game.play("f", seconds).contains("Convoy FOLLOW")
  _ = game.play("qq")
  expect game.session.has_quit() and game.app.standing() == app.Standing { seed: 1, tons: 0 }
}
