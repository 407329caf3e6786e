// Each ship obeys the order that the screen shows for her, and a refusal is about my last order.
import random
import ../freighter { ShipOrder }
import ../grid { Cell }
import ../testing/game { Game, orders_on }
import ../testing/pilot { Pilot }
import ../testing/scene { Scene }
import ../ticks

test "a voyage starts with every ship on follow, and none chosen" {
  var game = Game.new()
  expect game.play("h2pr\r").contains("Convoy FOLLOW") and game.orders() == [:follow, :follow]
}

test "ships hold when they're told to, and then follow again" {
  var scene = Scene.new(["B.A.........@"])
  scene.order(:hold)
  scene.run(5)
  expect scene.columns() == [2, 0]
  scene.order(:follow)
  scene.run(10)
  expect scene.columns() == [10, 9]
}

test "h holds the convoy, and f sends it on" {
  var game = Game.new()
  start = game.app.voyage.convoy.cells()
  expect game.play("hww", 4).contains("HOLD") and game.app.voyage.convoy.cells() == start
  screen = game.play("f", 1)
  expect screen.contains("FOLLOW") and screen.contains("A 800 t FOLLOW")
  expect game.app.voyage.convoy.cells() != start
}

test "one ship holds while the other follows" {
  var scene = Scene.new(["B.A.........@"])
  scene.order(:hold, 1)
  scene.run(10)
  expect scene.columns() == [10, 0] and scene.orders() == [:follow, :hold]
}

test "the next order goes to the chosen ship alone, and steering and pausing keep the choice" {
  var game = Game.new(4, :long_sound)
  expect game.play("2wdp3p", 1).lines()[0].contains("Chosen Bergen")
  expect game.play("h").contains("Convoy MIXED") and game.orders() == [:follow, :hold, :follow]
  expect game.play("h").contains("Convoy  HOLD") and game.orders() == [:hold, :hold, :hold]
  expect game.play("13f").contains("Convoy MIXED") and game.orders() == [:hold, :hold, :follow]
  expect game.play("10f").contains("Convoy FOLLOW") and game.orders() == [:follow, :follow, :follow]
}

test "an order to a ship that's delivered, crushed or not on the voyage is refused" {
  var scene = Scene.new(["B#A.@"])
  scene.harbor = scene.leader
  scene.run(60)
  expect scene.convoy.ships.map(ship => ship.activity) == [:delivered, :crushed]
  (before, ship) = (copy scene.convoy, each(0..5))
  expect scene.ask(each(ShipOrder.all), ship) == some(:not_at_sea(ship))
  expect scene.convoy == before
}

test "a refusal ends the choice, changes no order, and shows for two seconds, even as I steer" {
  var game = Game.new(4, :long_sound)
  expect game.play(each("5h", "5ha20")).contains("Convoy FOLLOW")
  for _ in 0..2 * ticks.per_second {
    expect game.screen().contains("Refused: Eider isn't at sea.")
    game.app.tick()
  }

  expect not game.screen().contains("Refused") and game.orders() == [:follow, :follow, :follow]
}

test "a refusal goes as soon as an order is accepted" {
  var game = Game.new(4, :long_sound)
  expect not game.play("5hh").contains("Refused") and game.orders() == [:hold, :hold, :hold]
}

// The keys are typed as the pilot sails, and the orders and warnings are read off the screen.
test "under any keys, ships obey the orders shown, and no line parts unannounced" (seed: u32) {
  set_time_limit(120s)
  var game = Game.new(seed, :polar_night), rng = random.new(seed), captain = Pilot.new(:escort)
  game.session.resize((80, 18))
  var screen = game.play("t"), warned_for = 0
  for _ in 0..300 {
    if rng.chance(0.1) {
      screen = game.play(
        ["", "0", "1", "2", "3", "4", "5"][rng.below(7)] + ["h", "f", "f", "t", "t"][rng.below(5)]
      )
    }

    (orders, before) = (orders_on(screen), game.app.voyage.convoy.cells())
    warned_for = if screen.contains("STRAIN!") { warned_for + 1 } else { 0 }
    game.skip(edit captain, 1)

    screen = game.screen()
    (now, after) = (orders_on(screen), game.app.voyage.convoy.cells())
    expect now.size == 5 and Set.of(after).size == 5
    expect not orders.has(:tow) or game.app.voyage.breaker.speed() <= 10
    for i, order in orders {
      Cell { x, y } = after[i].minus(before[i])
      expect after[i] == before[i]
        or order != :hold
          and max(x.abs(), y.abs()) == 1
          and game.app.voyage.sea.surface(after[i]) is :water | :slush | :skin
      expect now[i] == order or (order, now[i], warned_for) == (:tow, :follow, 30)
    }
  }
}
