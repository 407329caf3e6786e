import random
import ./grid
import ./testing/scene { Scene }

test "near the harbor, ships go in by themselves, and only their cargo counts" {
  var scene = Scene.new(["B.#A........", "###########^", "@..........."])
  scene.harbor = Cell { x: 11, y: 0 }
  scene.run(4)
  expect scene.convoy.delivered() == 0
  scene.run(4)
  expect scene.convoy.ships.map(ship => ship.activity) == [:delivered, :calling]
  expect scene.convoy.delivered() == 1_000 and scene.convoy.loaded() == 2_000
}

test "a ship only leaves the icebreaker for a harbor that's within about 20 cells" {
  (harbor_x, activity) = each((22, freighter.Activity.delivered), (23, :waiting))
  var scene = Scene.new(["@A......................"])
  scene.harbor = Cell { x: harbor_x, y: 0 }
  scene.run(20)
  expect scene.convoy.ships[0].activity == activity
}

test "a ship that's making for the harbor goes round one that's holding, even at the limit" {
  var scene = Scene.new(["@BA.....................", "........................"])
  scene.harbor = Cell { x: each(4..=22), y: 0 }
  scene.order(:hold, 0)
  scene.run(20)
  expect scene.convoy.ships.map(ship => ship.activity) == [:waiting, :delivered]
}

test "she waits if the only way round would lose her the route to the harbor" {
  (harbor_x, activity) = each((12, freighter.Activity.delivered), (24, :behind(0)))
  var scene = Scene.new([
    "@...BA...................", ".#######.################", ".........################",
  ])
  scene.harbor = Cell { x: harbor_x, y: 0 }
  scene.order(:hold, 0)
  scene.run(20)
  expect scene.convoy.ships[1].activity == activity
}

test "a ship with a route to the harbor refuses a tow" {
  (harbor_x, refusal) = each((21, some(Refusal.near_harbor(0))), (22, none))
  var scene = Scene.new(["A.@...................."])
  scene.harbor = Cell { x: harbor_x, y: 0 }
  expect scene.ask(:tow, each(none, some(0))) == refusal
}

test "a tow casts off as far from the harbor in closing ice as in open water" {
  var scene = Scene.new(["A.@" + each(".", ":").repeat(22)])
  scene.harbor = Cell { x: 24, y: 0 }
  scene.order(:tow)
  scene.leader = Cell { x: 6, y: 0 }
  while scene.orders() == [:tow] and scene.columns()[0] < 4 { scene.tick() }
  expect scene.columns() == [3] and scene.orders() == [:follow]
}

// The way round is quicker in both, but from 20 cells it leads 22 from the harbor.
test "she takes the quicker route to the harbor, unless it would lead her out of reach" {
  (cells, row) = each((14, 0), (20, 2))
  var scene = Scene.new([
    "..{".".repeat(cells)}.#@",
    ".#{"#".repeat(cells)}.##",
    "..A{":".repeat(cells - 1)}.##",
  ])
  scene.harbor = Cell { x: cells + 2, y: 2 }
  scene.run(8)
  expect scene.convoy.ships[0].cell.y == row
  scene.run(12)
  expect scene.convoy.delivered() == 1_000
}

// A slow model of the routes to the harbor. It gives each cell's least cost, and keeps to the
// cells that it `admits`. `cost_of` is given the cell that a step enters, and whether it's
// straight.
fn Scene.least_costs(
  self,
  admits: fn(Cell) -> Bool,
  cost_of: fn(Cell, Bool) -> Int,
) -> Map<Cell, Int> {
  var costs = Map.of_pairs([(@harbor, 0)]), changed = Deque<Cell>()
  changed.push_back(@harbor)
  while changed.pop_front() is some(to) {
    for from in @steps_into(to).filter(cell => admits(cell)) {
      cost =
        (costs.get(to) else panic("it has a cost")) + cost_of(to, from.x == to.x or from.y == to.y)
      if costs.get(from) is some(known) and known <= cost { continue }
      costs[from] = cost
      changed.push_back(from)
    }
  }

  costs
}

// Returns the cells from which a freighter could step into this one.
fn Scene.steps_into(self, to: Cell) -> List<Cell> {
  grid.cells_within(to.center(), 1.5).filter(from => {
    corners = [Cell { ..to, x: from.x }, Cell { ..to, y: from.y }].filter(cell => cell != from)
    from != to and (corners + [to]).all(cell => @sea.surface(cell) is :water | :skin)
  })
}

test "in any still ice, she docks by the quickest route within the harbor's reach, or else calls" (
  seed: u32,
) {
  set_time_limit(120s)
  var rng = random.new(seed)
  marks = ["..:#", ".::#", "..::::#", "....:::"][rng.below(4)]
  rows = List.filled_by(
    6,
    _ => List
      .filled_by(24, _ => marks.char_list()[rng.below(marks.size)])
      .map(mark => "{mark}")
      .join(""),
  )
  var scene =
    Scene.new(rows.map(row => row[..]) + ["########################", "A#@#####################"])
  scene.harbor = Cell { x: 23, y: 3 }
  scene.sea.cut(scene.harbor.center(), 1.5)

  // Lengths are in half cells.
  lengths = scene.least_costs(_ => true, (_, is_straight) => if is_straight { 2 } else { 3 })
  var reach = Set<Cell>()
  for cell, length in lengths {
    if length <= 40 { reach.extend(scene.steps_into(cell)) }
  }

  times = scene.least_costs(
    cell => reach.has(cell),
    (to, is_straight) => {
      straight = if scene.sea.surface(to) is :skin { 10 } else { 6 }
      if is_straight { straight } else { straight * 3 / 2 }
    },
  )

  for _ in 0..3 {
    start = Cell { x: rng.below(10), y: rng.below(6) }
    scene.convoy = Convoy { ships: [Freighter.new("Aurora", 1_000, start)] }
    expect scene.convoy.is_homing(scene.sea, scene.harbor) == reach.has(start)
    expect scene.ask(:tow, 0) == some(if reach.has(start) { :near_harbor(0) } else { :too_far(0) })
    for _ in 0..(times.get(start) else 10) {
      expect scene.convoy.ships[0].cell != scene.harbor
      scene.tick()
      expect scene.convoy.ships[0].needs_help() == not reach.has(start)
    }

    expect scene.convoy.ships[0].cell == if reach.has(start) { scene.harbor } else { start }
  }
}
