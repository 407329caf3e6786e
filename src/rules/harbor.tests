// Within about 20 cells of the harbor, a ship has her own route: she sails in, and needs no tow.
import random
import ../bridge
import ../convoy { Convoy, Refusal }
import ../freighter { Activity, Freighter }
import ../grid { Cell }
import ../ice
import ../sea { Ground, Sea }
import ../testing/game { Game }
import ../testing/last_stretch { after_a_hard_voyage, approach, in_pool, offer, ships_at, west }
import ../testing/readings { instruments }
import ../testing/scene { Scene }
import ../testing/stage { Stage, narrow_channel, sail_for }
import ../ticks

test "near the harbor, ships go in by themselves, and only their cargo counts" {
  var scene = Scene.new(["B.#A........", "###########^", "@..........."])
  scene.harbor = Cell { x: 11, y: 0 }
  scene.run(4)
  expect scene.convoy.delivered() == 0
  scene.run(4)
  expect scene.convoy.ships.map(ship => ship.activity) == [:delivered, :calling]
  expect scene.convoy.delivered() == 1_000 and scene.convoy.loaded() == 2_000
}

test "a ship only leaves the icebreaker for a harbor that's within about 20 cells" {
  (harbor_x, activity) = each((22, Activity.delivered), (23, :waiting))
  var scene = Scene.new(["@A......................"])
  scene.harbor = Cell { x: harbor_x, y: 0 }
  scene.run(20)
  expect scene.convoy.ships[0].activity == activity
}

// Thin ice cuts Aurora off from me. `between` runs from her cell to six cells short of the harbor.
fn cut_off_at(distance: Int, between: Ground) -> Game {
  strait = Sea.new(60, 20, cell => {
    if cell.x == west(distance + 1).x {
      :freezing(ice.thin_from)
    } else if west(distance).x <= cell.x <= west(6).x {
      between
    } else {
      :pool
    }
  })

  approach(strait, ships_at([distance])).game()
}

test "a ship sails in from as far off through closing ice as through a pool, and b is offered" {
  set_time_limit(120s)
  distance = each(16, 20, 21, 22)
  var game = cut_off_at(distance, each(Ground.freezing(ice.skin_from), :pool))
  screen = game.play("", 1)
  expect screen.contains(offer) == (distance <= 21)
  expect screen.contains("Aurora is cut off") == (distance > 21)
  for _ in 0..20 * ticks.per_second {
    game.app.tick()
    ship = game.app.voyage.convoy.ships[0]
    expect if distance <= 21 { not ship.needs_help() } else { ship.cell == west(distance) }
  }

  expect game.screen().contains("Aurora   delivered 800 tons") == (distance <= 21)
}

// The way round is quicker in both, but from 20 cells it leads 22 from the harbor.
test "she takes the quicker route to the harbor, unless it would lead her out of reach" {
  (cells, row) = each((14, 0), (20, 2))
  var scene = Scene.new([
    "..{".".repeat(cells)}.#@",
    ".#{"#".repeat(cells)}.##",
    "..A{":".repeat(cells - 1)}.##",
  ])
  scene.harbor = Cell { x: cells + 2, y: 2 }
  scene.run(8)
  expect scene.convoy.ships[0].cell.y == row
  scene.run(12)
  expect scene.convoy.delivered() == 1_000
}

test "a ship that's making for the harbor goes round one that's holding, even at the limit" {
  var scene = Scene.new(["@BA.....................", "........................"])
  scene.harbor = Cell { x: each(4..=22), y: 0 }
  scene.order(:hold, 0)
  scene.run(20)
  expect scene.convoy.ships.map(ship => ship.activity) == [:waiting, :delivered]
}

test "she waits if the only way round would lose her the route to the harbor" {
  (harbor_x, activity) = each((12, Activity.delivered), (24, :behind(0)))
  var scene = Scene.new([
    "@...BA...................", ".#######.################", ".........################",
  ])
  scene.harbor = Cell { x: harbor_x, y: 0 }
  scene.order(:hold, 0)
  scene.run(20)
  expect scene.convoy.ships[1].activity == activity
}

test "a ship with a route to the harbor refuses a tow" {
  (harbor_x, refusal) = each((21, some(Refusal.near_harbor(0))), (22, none))
  var scene = Scene.new(["A.@...................."])
  scene.harbor = Cell { x: harbor_x, y: 0 }
  expect scene.ask(:tow, each(none, some(0))) == refusal
}

test "a ship whose route to the harbor crosses closing ice refuses a tow" {
  var game = cut_off_at(16, :freezing(ice.skin_from))
  expect game.play("1t")
    .contains("Refused: Aurora has her own route to the harbor, and needs no tow.")
}

test "with no ship chosen or near, t says whether they all have their own route to the harbor" {
  (distances, keys, reason) = each(
    ([10, 14], "t", "every ship has her own route to the harbor, and needs no tow"),
    ([10, 14], "ht", "every ship has her own route to the harbor, and needs no tow"),
    ([10, 14], "2t", "Bergen has her own route to the harbor, and needs no tow"),
    ([10, 23], "t", "every ship is too far off, with no route of 3 steps or fewer"),
  )

  var game = in_pool(distances)
  expect game.play(keys).contains("Refused: {reason}.")
}

test "t goes by the ships that are still at sea" {
  var game = after_a_hard_voyage()
  expect game.play("t").contains("Refused: every ship has her own route to the harbor")
}

test "near the harbor my tow casts off and docks, and the others still hold" {
  (leader, harbor) = (Cell { x: 8, y: 10 }, Cell { x: 39, y: 10 })
  var voyage =
    Stage { sea: narrow_channel(), leader, convoy: Convoy.new(leader, 3), harbor }.voyage()
  voyage.give_order(:tow)
  voyage.give_order(:hold)
  for _ in 0..3 { voyage.steer(:faster) }
  while voyage.convoy.towed() is not none { voyage.tick() }
  expect voyage.convoy.ships[0].cell.x == 18 and voyage.recent_parting() is none

  sail_for(edit voyage, 20)
  expect voyage.convoy.delivered() == 800 and voyage.convoy.cells().map(cell => cell.x) == [4, 2]
  expect instruments(voyage).contains(" A 800 t in      B 1000 t HOLD   C 1200 t HOLD")
  expect bridge.order(voyage.convoy, none)[1].text == " HOLD "
}

test "a tow casts off as far from the harbor in closing ice as in open water" {
  var scene = Scene.new(["A.@" + each(".", ":").repeat(22)])
  scene.harbor = Cell { x: 24, y: 0 }
  scene.order(:tow)
  scene.leader = Cell { x: 6, y: 0 }
  while scene.orders() == [:tow] and scene.columns()[0] < 4 { scene.tick() }
  expect scene.columns() == [3] and scene.orders() == [:follow]
}

// A slow model of the routes to the harbor. It gives each cell's least cost, and keeps to the
// cells that it `admits`. `cost_of` is given the cell that a step enters, and whether it's
// straight.
fn Scene.least_costs(
  self,
  admits: fn(Cell) -> Bool,
  cost_of: fn(Cell, Bool) -> Int,
) -> Map<Cell, Int> {
  var costs = Map.of_pairs([(@harbor, 0)]), changed = Deque<Cell>()
  changed.push_back(@harbor)
  while changed.pop_front() is some(to) {
    for from in @steps_into(to).filter(cell => admits(cell)) {
      cost =
        (costs.get(to) else panic("it has a cost")) + cost_of(to, from.x == to.x or from.y == to.y)
      if costs.get(from) is some(known) and known <= cost { continue }
      costs[from] = cost
      changed.push_back(from)
    }
  }

  costs
}

// Returns the cells from which a freighter could step into this one.
fn Scene.steps_into(self, to: Cell) -> List<Cell> {
  grid.cells_within(to.center(), 1.5).filter(from => {
    corners = [Cell { ..to, x: from.x }, Cell { ..to, y: from.y }].filter(cell => cell != from)
    from != to and (corners + [to]).all(cell => @sea.surface(cell) is :water | :skin)
  })
}

test "in any still ice, she docks by the quickest route within the harbor's reach, or else calls" (
  seed: u32,
) {
  set_time_limit(120s)
  var rng = random.new(seed)
  marks = ["..:#", ".::#", "..::::#", "....:::"][rng.below(4)]
  rows = List.filled_by(
    6,
    _ => List
      .filled_by(24, _ => marks.char_list()[rng.below(marks.size)])
      .map(mark => "{mark}")
      .join(""),
  )
  var scene =
    Scene.new(rows.map(row => row[..]) + ["########################", "A#@#####################"])
  scene.harbor = Cell { x: 23, y: 3 }
  scene.sea.cut(scene.harbor.center(), 1.5)

  // Lengths are in half cells.
  lengths = scene.least_costs(_ => true, (_, is_straight) => if is_straight { 2 } else { 3 })
  var reach = Set<Cell>()
  for cell, length in lengths {
    if length <= 40 { reach.extend(scene.steps_into(cell)) }
  }

  times = scene.least_costs(
    cell => reach.has(cell),
    (to, is_straight) => {
      straight = if scene.sea.surface(to) is :skin { 10 } else { 6 }
      if is_straight { straight } else { straight * 3 / 2 }
    },
  )

  for _ in 0..3 {
    start = Cell { x: rng.below(10), y: rng.below(6) }
    scene.convoy = convoy.of_ships([Freighter.new("Aurora", 1_000, start)])
    expect scene.convoy.is_all_bound_for_harbor(scene.sea, scene.harbor) == reach.has(start)
    expect scene.ask(:tow, 0) == some(if reach.has(start) { :near_harbor(0) } else { :too_far(0) })
    for _ in 0..(times.get(start) else 10) {
      expect scene.convoy.ships[0].cell != scene.harbor
      scene.tick()
      expect scene.convoy.ships[0].needs_help() == not reach.has(start)
    }

    expect scene.convoy.ships[0].cell == if reach.has(start) { scene.harbor } else { start }
  }
}
