// My score is the cargo that reached the harbor. main.tests has the line that's printed on leaving.
import ../app { App }
import ../convoy { Convoy }
import ../passage { Passage }
import ../testing/game { Game }
import ../testing/last_stretch { approach, pool, ships_at }
import ../testing/pilot { Pilot }

fn App.sail_voyage(edit self) {
  var captain = Pilot.new(:escort)
  @proceed()
  while @phase is :sailing {
    for steering in captain.steering(@voyage) { @steer(steering) }
    @tick()
  }
}

test "a season's score adds up its voyages, and counts one that's sailed again only once" {
  set_time_limit(120s)
  var app = App.new(0, :gale_reach)
  app.sail_voyage()
  first = app.voyage.convoy.delivered()
  expect app.phase == :finished and first > 0 and app.score() == first

  app.proceed()
  expect app.passage == :polar_night and app.phase == :briefing and app.score() == first
  app.sail_voyage()
  total = app.score()
  expect total > first and total == first + app.voyage.convoy.delivered()

  app.retry()
  expect app.score() == first
  app.sail_voyage()
  expect app.score() == total

  app.proceed()
  expect app.passage == :first_ice and app.seed == 1 and app.score() == 0
}

// Adds up the cargo that's in harbor without the game's own sums.
fn landed(convoy: Convoy) -> Int {
  var tons = 0
  for ship in convoy.ships {
    if ship.activity is :delivered { tons += ship.cargo }
  }

  tons
}

test "the score on the screen grows as each ship docks, on top of the earlier voyages'" {
  set_time_limit(120s)
  var game = Game.new(0, :long_sound), earlier = 0
  for _ in 0..2 {
    var captain = Pilot.new(:racer), scores = Set<Int>()
    loop {
      tons = earlier + landed(game.app.voyage.convoy)
      if not scores.has(tons) or game.app.voyage.elapsed % 100 == 0 {
        expect game.screen().lines()[0].ends_with("Delivered {tons.with_commas()} t")
      }

      scores.add(tons)
      if game.app.phase is :finished { break }
      game.skip(edit captain, 1)
    }

    // Leaks have spoiled some of it, so what was loaded isn't the right answer.
    convoy = game.app.voyage.convoy
    (tons, loaded) = (landed(convoy), convoy.ships.sum(ship => ship.loaded))
    expect scores.size == convoy.ships.size + 1 and tons < loaded
    earlier += tons

    card = game.screen()
    expect card.contains("This voyage  {tons.with_commas()} of {loaded.with_commas()} tons")
    expect card.contains("This season  {earlier.with_commas()} tons")
    for ship in convoy.ships {
      expect card.contains("{ship.name.pad_end(8)} delivered {ship.cargo.with_commas()} tons")
    }

    _ = game.play("\r\r")
  }
}

test "the end of a voyage shows what became of each ship" {
  set_time_limit(120s)
  var game = Game.new()
  _ = game.play("ww", 14)
  _ = game.play("hw")
  while game.app.phase is :sailing { game.app.tick() }
  screen = game.screen()
  expect screen.contains("Bergen   was crushed") and screen.contains("0 of 1,800 tons")
  expect game.play("\r").contains("2 of 4 · The Long Sound")
}

test "only the last voyage's result gives the seed, and it's all in view at 80 by 18" {
  (which, count) = (each(Passage.all), each(2, 5))
  var game = approach(pool(), ships_at([10, 14, 15, 16, 17][..count])).game(which)
  card = game.play("b")
  expect card.contains("For the same seas, use --seed 1.") == (which == :polar_night)
  expect card.contains("seed") == (which == :polar_night)
  expect card.count(" delivered ") == count
  expect ["╭ Icebreaker Convoy", "This season", "sail this one again    q: quit", "─╯"].all(
    words => card.contains(words)
  )
}
