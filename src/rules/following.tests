// A freighter follows the icebreaker, goes round a ship that's holding, and calls if she has no
// route.
import random
import ../freighter { ShipOrder }
import ../grid { Cell }
import ../route { Routes }
import ../sea { Sea }
import ../testing/game { Game }
import ../testing/readings { instruments }
import ../testing/scene { Scene }
import ../testing/stage { Stage, line_from, narrow_channel, sail_for }
import ../ticks

test "ships follow the icebreaker, and close up behind her" {
  var scene = Scene.new(["BA..........@"])
  scene.run(3)
  expect scene.columns() == [6, 4] and scene.convoy.ships[0].activity == :under_way
  scene.run(20)
  expect scene.columns() == [10, 9] and scene.convoy.ships[0].activity == :waiting
}

test "a ship with no route waits and calls until one is cut, while the others go on" {
  var scene = Scene.new(["B..#.A......@"])
  scene.run(10)
  expect scene.columns() == [10, 0]
  expect scene.convoy.ships.map(ship => ship.activity) == [:waiting, :calling]
  scene.sea.cut(Cell { x: 3, y: 0 }.center(), 0.5)
  scene.run(10)
  expect scene.columns() == [10, 9] and scene.convoy.ships[1].activity == :waiting
}

test "a ship that's left behind calls for help, and the edge of the chart points to her" {
  var game = Game.new()
  screen = game.play("hwww", 30)
  expect screen.contains("A HELP!") and screen.contains("←A ") and screen.contains("←B ")
}

test "two ships that reach a gap together go through it in turn" {
  var scene = Scene.new(["A.##########", "...........@", "B.##########"])
  scene.run(20)
  expect scene.columns().sorted() == [8, 9]
}

test "with Bergen holding, Aurora follows and Cygnet goes round her" {
  var game = Game.new(4, :long_sound)
  start = game.app.voyage.convoy.cells()
  expect game.play("2hww", 8).contains("Convoy MIXED")
  now = game.app.voyage.convoy.cells()
  expect now[1] == start[1] and now[0].x > start[0].x + 5 and now[2].x > now[1].x
  expect game.play("f").contains("Convoy FOLLOW") and game.orders() == [:follow, :follow, :follow]
}

test "a ship goes round one that's holding, even if she has to turn back for it" {
  var scene = Scene.new(["...BA.......@", ".#######.####", ".........####"])
  scene.order(:hold, 0)
  scene.run(20)
  expect scene.columns() == [4, 10]
}

test "in a narrow channel, a ship waits behind one that's holding, and the screen names her" {
  var voyage = Stage {
    sea: narrow_channel(),
    leader: Cell { x: 20, y: 10 },
    convoy: line_from(Cell { x: 10, y: 10 }, 2),
  }.voyage()

  voyage.give_order(:hold, 0)
  sail_for(edit voyage, 5)
  shown = instruments(voyage)
  expect voyage.convoy.cells().map(cell => cell.x) == [10, 9]
  expect shown.contains("Aurora is in the way") and shown.contains("B waits FOLLOW")
  expect not shown.contains("cut off")

  voyage.give_order(:follow, 0)
  expect not instruments(voyage).contains("in the way")
  sail_for(edit voyage, 3)
  expect voyage.convoy.cells().map(cell => cell.x) == [15, 13]  // Bergen starts a step later.
}

test "she goes round the holding ship that she can, and waits behind the one that she can't" {
  var scene = Scene.new(["C.B....A....@", ".....########"])
  scene.order(:hold)
  scene.order(:follow, 2)
  scene.run(20)
  expect scene.columns() == [7, 2, 6] and scene.convoy.ships[2].activity == :behind(0)
}

test "a ship whose way round is blocked by the tow waits behind the one that's holding" {
  var scene = Scene.new(["..........AC@B..", ".##############.", "................"])
  scene.order(:hold, 1)
  scene.order(:tow, 0)
  scene.leader = Cell { x: 15, y: 0 }
  scene.run(10)
  expect scene.columns() == [11, 13, 12] and scene.convoy.ships[2].activity == :behind(1)
}

test "a ship that's holding far astern delays no other, on any row of a large pool" {
  set_time_limit(120s)
  row = each(0..10)
  rows = List.filled_by(10, y => if y == row {
    "..C.........B.A...........@..."
  } else {
    ".".repeat(30)
  })

  var following = Scene.new(rows.map(marks => marks[..]))

  // They make for the icebreaker, or for a harbor where she is.
  is_homing = each(false, true)
  if is_homing { following.harbor = following.leader }
  var holding = copy following
  holding.order(:hold, 2)
  for _ in 0..9 * ticks.per_second {
    following.tick()
    holding.tick()
    expect holding.convoy.ships[..2] == following.convoy.ships[..2]
  }

  expect holding.columns() == if is_homing { [26, 26, 2] } else { [24, 23, 2] }
}

// Broken ice, eight cells square, with the icebreaker and three ships anywhere in it.
fn Scene.random(edit rng: random.Rng) -> Scene {
  var marks = List.filled_by(60, _ => [".", ".", ":", "#"][rng.below(4)]) + ["A", "B", "C", "@"]
  rng.shuffle(edit marks)
  rows = marks.chunks(8).map(row => row.join(""))
  Scene.new(rows.map(row => row[..]))
}

// Says whether she'd still have a route if the holding ships were land.
fn Scene.has_water_round(self, from: Cell) -> Bool {
  holders = @convoy.ships.filter(ship => ship.order is :hold).map(ship => ship.cell)
  sea = Sea.new(8, 8, cell => if holders.has(cell) { :land } else { @sea.ground(cell) })
  Routes.to(sea, @leader).way(sea, from) is not :closed
}

test "in still ice the convoy comes to rest, and no ship waits for one that she could go round" (
  seed: u32,
) {
  set_time_limit(120s)
  var rng = random.new(seed), scene = Scene.random(edit rng)
  for ship in 0..3 { _ = scene.ask(ShipOrder.all[rng.below(3)], ship) }
  scene.run(60)
  settled = scene.convoy.cells()
  scene.run(2)
  expect scene.convoy.cells() == settled and Set.of(settled).size == settled.size

  ships = scene.convoy.ships
  for ship in ships.filter(ship => ship.order is :follow and ship.activity is :behind(_)) {
    expect not scene.has_water_round(ship.cell)
  }

  // A queue has a head, which is on station or behind a holding ship.
  queue = ships.filter(ship => ship.order != :hold and ship.activity is :waiting | :behind(_))
  expect queue.is_empty()
    or queue.any(
      ship => ship.activity is :behind(_)
        or (ship.cell.center() - scene.leader.center()).length() <= 2.0
    )
}
