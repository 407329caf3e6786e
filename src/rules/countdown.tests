// No ship is lost without warning. rescue.tests has the tests that the warning is long enough.
import ../fleet { ShipIndex }
import ../freighter { ShipOrder }
import ../signals
import ../testing/game { Game }
import ../testing/pilot { Pilot }
import ../testing/readings { in_reverse_video, seconds_after, text_of }
import ../testing/scene { Scene }
import ../ticks

const frozen_in = ["############", "#A#########@", "############"]

test "a beset ship is crushed when her countdown ends, and not before" {
  var scene = Scene.new(frozen_in)
  scene.run(1)
  expect scene.convoy.ships[0].countdown()?.seconds() == some(25)
  scene.run(25)
  expect scene.convoy.ships[0].countdown()?.seconds() == some(0)
  scene.run(1)
  expect scene.convoy.ships[0].activity == :crushed and scene.convoy.cells().is_empty()
}

test "opening any side of a beset ship saves her, even at the last moment" {
  var scene = Scene.new(frozen_in)
  scene.run(26)
  scene.sea.cut(scene.convoy.ships[0].cell.sides()[each(0..4)].center(), 0.5)
  scene.run(100)
  expect scene.convoy.ships[0].activity == :calling
}

test "a ship that's holding gets the same warning" {
  var scene = Scene.new(frozen_in)
  scene.order(:hold)
  scene.run(1)
  expect scene.convoy.ships[0].countdown()?.seconds() == some(25)
}

test "a quick rescue saves all the cargo, and a slow one saves less" {
  (seconds, tons) = each((10, 1_000), (15, 900), (26, 680))
  var scene = Scene.new(frozen_in)
  scene.harbor = scene.leader
  scene.run(seconds)
  scene.sea.cut(scene.leader.center(), 12.0)
  scene.run(10)
  expect scene.convoy.delivered() == tons
}

test "with ships beset on both sides, there's time to free one and then the other" {
  var scene = Scene.new(["A#########@#########B"])
  scene.run(1)
  expect scene.convoy.ships.map(ship => ship.countdown()?.seconds()) == [some(25), some(37)]
}

test "a ship that's frozen in shows her countdown until she's crushed" {
  var game = Game.new()
  _ = game.play("ww", 14)
  _ = game.play("hw")
  var warned_for = 0
  for _ in 0..240 {
    screen = game.play("", 1)
    if screen.contains("A crushed") { break }
    warned_for = if screen.contains("SOS") and screen.contains("A BESET") {
      warned_for + 1
    } else {
      0
    }
  }

  expect game.screen().contains("A crushed") and warned_for >= 20
}

test "a ship that's calling flashes, and once both are crushed the top row still says HOLD" {
  set_time_limit(120s)
  var game = Game.new(), watched = 0
  game.session.resize((240, 24))  // This keeps the ships on the chart as I race off.
  _ = game.play("ww", 14)
  _ = game.play("hw")
  while game.app.phase is :sailing {
    is_lit = game.app.voyage.elapsed % 10 < 5
    for row in game.frame().runs()[2..20] {
      for call in ["A!", "B!"].filter(call => text_of(row).contains(call)) {
        expect in_reverse_video(row).contains(call) == is_lit
        watched += 1
      }
    }

    game.app.tick()
  }

  screen = game.screen()
  expect watched >= ticks.per_second and screen.count("was crushed") == 2
  expect screen.lines()[0].contains("Convoy  HOLD")
}

test "the signals tell of a closing channel, then a call for help, then a countdown, then a loss" {
  set_time_limit(120s)
  var game = Game.new(3), heard = List<Str>()
  _ = game.play("ww", 14)
  _ = game.play("hw")
  while game.app.phase is :sailing {
    game.app.tick()
    signal = text_of(signals.most_urgent(game.app.voyage.convoy, game.app.voyage.sea))
    for words in ["lost", "SOS", "cut off", "closing"] {
      if signal.contains(words) { heard.push_unique(words) }
    }
  }

  expect heard == ["closing", "cut off", "SOS", "lost"]
}

// What the screen said at one tick. `beset` has each ship's BESET time, and `sos` the alarm's.
data Reading { tick: Int, beset: List<Int?>, sos: Int? }

test "a ship's BESET time is the time that she has, and the SOS gives the shortest" {
  set_time_limit(120s)
  var game = Game.new(0, :polar_night), captain = Pilot.new(:deserter)
  game.session.resize((80, 18))
  var readings = List<Reading>(), crushed_at = Map<ShipIndex, Int>()
  while game.app.phase is :sailing {
    if game.app.voyage.elapsed % 7 == 0 {
      screen = game.screen()
      ships = game.app.voyage.convoy.ships
      beset = ships.map(ship => seconds_after(screen, "{ship.letter()} BESET "))
      sos = seconds_after(screen, "beset! Break the ice alongside within ")
      expect beset.map(time => time is not none) == ships.map(ship => ship.activity is :beset(_))
      expect sos == beset.filter_map(time => time).min()
      expect game.orders() == List.filled(game.app.voyage.convoy.cells().size, ShipOrder.follow)
      readings.push(Reading { tick: game.app.voyage.elapsed, beset, sos })
    }

    game.skip(edit captain, 1)
    for i, ship in game.app.voyage.convoy.ships {
      if ship.activity is :crushed { _ = crushed_at.get_or_insert(i, game.app.voyage.elapsed) }
    }
  }

  // Drifting floes may free a ship for a while, so go by the countdown that ran to its end.
  expect crushed_at.size == 5
  for i, end in crushed_at {
    var warned_for = 0
    for _, reading in reverse readings {
      if reading.tick >= end { continue }
      shown = reading.beset[i] else break
      expect shown == (end - reading.tick) / 10
      warned_for = shown
    }

    expect warned_for >= 20
  }

  // The shortest time was sometimes the first ship's, and sometimes a later one's.
  orders = readings.map(reading => reading.beset.filter_map(time => time))
  expect orders.any(times => times.first() != times.min())
  expect orders.any(times => times.last() != times.min())
}
