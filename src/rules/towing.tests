// Which ship I can take in tow, and how she keeps up. harbor.tests has the tow that ends at the
// harbor.
import ../breaker { Steering }
import ../bridge
import ../convoy { Convoy }
import ../freighter { ShipOrder }
import ../grid { Cell }
import ../testing/game { Game }
import ../testing/last_stretch { in_pool }
import ../testing/readings { instruments }
import ../testing/scene { Scene }
import ../testing/stage { in_thin_ice, middle }
import ../ticks

test "t takes the nearest ship in tow, orders to the convoy pass her by, and t casts her off" {
  var game = Game.new(4, :long_sound)
  pause = each(0, 2)
  expect game.play("5h").contains("Eider isn't at sea")
  _ = game.play("", pause)
  expect game.play("3t").contains("Cygnet is too far off")
  expect game.orders() == [:follow, :follow, :follow]
  expect game.play("t", pause).contains("Convoy FOLLOW")
    and game.orders() == [:tow, :follow, :follow]
  expect game.play("2t").contains("you're already towing Aurora")
  expect game.play("h", pause).contains("Convoy  HOLD") and game.orders() == [:tow, :hold, :hold]
  expect game.play("t").contains("Convoy MIXED") and game.orders() == [:follow, :hold, :hold]
}

test "any order to my tow casts her off at any speed, and she follows unless it was h" {
  var game = Game.new()
  _ = game.play("twww", 2)
  expect game.app.voyage.breaker.speed() > 4 and game.orders() == [:tow, :follow]
  keys = each("t", "T", "1t", "1f", "1h")
  _ = game.play(keys)
  expect game.orders() == [if keys == "1h" { :hold } else { :follow }, :follow]
}

test "a tow needs a route of three steps or fewer, however slow they are" {
  (rows, is_taken) = each(
    (["A..@.", ".....", "....."], true),
    (["A...@", ".....", "....."], false),
    (["A::::", ":::::", ":::@:"], true),
    (["AB.@.", "#####", "#####"], true),
    (["A#@..", ".....", "....."], false),
    (["A#@..", ".#...", ".#..."], false),
  )

  var scene = Scene.new(rows)
  expect scene.ask(:tow, 0) == if is_taken { none } else { some(:too_far(0)) }
  expect scene.orders()[0] == if is_taken { :tow } else { :follow }
}

test "with no choice, the tow is the ship with the fewest steps, and then the first by letter" {
  (rows, nearest) =
    each((["A.B@..", "......"], 1), (["B.@:A.", "######"], 0), (["A#@..B", "......"], 1))

  var scene = Scene.new(rows)
  scene.order(each(ShipOrder.hold, :follow))
  scene.order(:tow)
  expect scene.convoy.towed() is some(towed) and towed == nearest
}

test "with no ship near, there's none to tow" {
  var scene = Scene.new(["A...@...B"])
  expect scene.ask(:tow) == some(:none_near) and scene.orders() == [:follow, :follow]
}

test "a tow is refused at 5 knots and taken at 4, ahead or astern" {
  var voyage = in_thin_ice().voyage()
  steering = each(Steering.faster, :slower)
  for _ in 0..2 { voyage.steer(steering) }
  knots = each(4, 5)
  while voyage.breaker.speed() < knots { voyage.tick() }
  voyage.give_order(:tow)
  expect instruments(voyage).contains("your speed is too high") == (knots == 5)
  expect voyage.convoy.ships[0].order == if knots == 5 { :follow } else { :tow }
  expect bridge.order(voyage.convoy, none)[1].text.trim()
    == if knots == 5 { "FOLLOW" } else { "TOW" }
}

test "a refusal for my speed goes as soon as I slow down and take her in tow" {
  var game = Game.new(4, :long_sound)
  _ = game.play("ww")
  while not game.screen().lines()[0].contains(" 5 kn") { game.app.tick() }
  expect game.play("sst").contains("Refused: your speed is too high")
  refused_at = game.app.voyage.elapsed
  while not game.screen().lines()[0].contains(" 4 kn") { game.app.tick() }
  expect game.app.voyage.elapsed < refused_at + ticks.per_second
  expect not game.play("t").contains("Refused") and game.orders() == [:tow, :follow, :follow]
}

test "when she's too far off and I'm too fast, I'm told that she's too far off" {
  var game = in_pool([30, 40])
  _ = game.play("2hww")
  while game.app.voyage.breaker.speed() < 5 { game.app.tick() }
  expect game.screen().lines()[0].contains(" 5 kn")
  expect game.play("1t").contains("Refused: your speed is too high.")
  expect game.play("2t")
    .contains("Refused: Bergen is too far off, with no route of 3 steps or fewer.")
}

test "at full ahead on any heading, I make 10 knots and my tow keeps up" {
  set_time_limit(120s)
  var stage = in_thin_ice()

  // With a whole convoy following, she has to get past them when I turn back.
  if each(false, true) {
    stage.convoy = Convoy.new(middle, 5)
    for cell in stage.convoy.cells() { stage.sea.cut(cell.center(), 1.6) }
  }

  var voyage = stage.voyage(), top_speed = 0
  course = 90.0 + 22.5 * F64(each(-7..=8))
  voyage.give_order(:tow)
  while (voyage.breaker.position - middle.center()).length() < 40.0 {
    voyage.steer(:faster)
    if voyage.breaker.course > course { voyage.steer(:port) }
    if voyage.breaker.course < course { voyage.steer(:starboard) }
    voyage.tick()
    top_speed = max(top_speed, voyage.breaker.speed())
    ship = voyage.convoy.ships[0]
    expect ship.is_in_tow() and (ship.cell.center() - voyage.breaker.position).length() < 5.0
  }

  expect top_speed == 10 and voyage.breaker.heading == course
}

test "closing ice doesn't slow a tow, and she stops two cells short" {
  var scene = Scene.new([each("A.@............", "A.@::::::::::..")])
  scene.order(:tow)
  scene.leader = Cell { x: 14, y: 0 }
  scene.run(3)
  expect scene.columns() == [10]
  scene.run(3)
  expect scene.columns() == [12] and scene.orders() == [:tow]
}

test "a tow goes round a ship that's following, or else waits behind her" {
  (beside, overtakes) = each(("..........", true), ("##########", false))
  var scene = Scene.new(["AB.@......", beside])
  scene.order(:tow, 0)
  scene.leader = Cell { x: 9, y: 0 }
  scene.run(3)
  expect (scene.columns()[0] > scene.columns()[1]) == overtakes
}

test "a tow waits behind a holding ship if the only way round would part her line" {
  var scene = Scene.new(["............AB.@", ".##############.", "................"])
  scene.order(:hold)
  scene.order(:tow, 0)
  scene.run(10)
  expect scene.orders() == [:tow, :hold] and scene.convoy.ships[0].activity == :behind(1)
}
