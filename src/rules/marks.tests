// No water closes without two seconds' warning on the chart. sea.tests has which cells a floe
// marks.
import random
import ../breaker { Steering }
import ../convoy { Convoy }
import ../floe { Floe }
import ../grid { Cell }
import ../ice
import ../passage { Passage }
import ../sea { Sea }
import ../testing/chart_reader { blank, corner_of, spots_of }
import ../testing/game { Game }
import ../testing/last_stretch { approach, ships_at }
import ../testing/lookout { Lookout }
import ../testing/pilot { Pilot }
import ../testing/stage { Stage, blowing, line_from, narrow_channel }
import ../ticks
import ../voyage { Voyage }

fn Voyage.tick_watched(edit self, edit watcher: Lookout) {
  @tick()
  watcher.survey(@sea, @convoy.cells() + [@breaker.cell()])
}

// The pilot splits floes and opens water, the convoy stops and starts, and the first shift of the
// wind is mostly to a gale.
test "no water anywhere closes without its warning, by frost or by floe" (seed: u32) {
  set_time_limit(120s)
  var voyage = Voyage.new(:polar_night, seed), rng = random.new(seed)
  var captain = Pilot.new(:racer), watcher = Lookout.new(voyage.sea)
  for tick in 0..350 {
    captain.command(edit voyage)
    if tick % 30 == 0 {
      voyage.give_order(if rng.chance(0.3) { :hold } else { :follow })
    }

    voyage.tick_watched(edit watcher)
  }

  expect not watcher.covered.is_empty()
}

test "in a gale, the pieces of a split floe mark the crack before they close it" {
  var sea = Sea.new(60, 40, _ => :freezing(ice.thin_from))
  sea.add_floe(Floe { cells: grid.cells_within(grid.vec(20.5, 18.5), 4.5), surface: :floe })
  var voyage = Stage {
    sea,
    leader: Cell { x: 8, y: 20 },
    convoy: line_from(Cell { x: 1, y: 1 }),
    wind: blowing(:south, :gale),
  }.voyage()

  var watcher = Lookout.new(voyage.sea), whole = List<Cell>()
  for _ in 0..3 { voyage.steer(:faster) }
  while voyage.recent_impact() is not :split {
    expect voyage.elapsed < 10 * ticks.per_second
    whole = voyage.sea.floes[0].cells
    voyage.tick_watched(edit watcher)
  }

  crack = whole.filter(cell => voyage.sea.surface(cell) != :floe)
  expect voyage.sea.floes.size == 2
  for _ in 0..12 * ticks.per_second { voyage.tick_watched(edit watcher) }
  expect voyage.breaker.cell().x > 30 and crack.any(cell => watcher.covered.has(cell))
}

// A channel one cell wide along row 10, which never freezes, with a floe on its north side.
fn floe_beside_channel() -> Sea {
  var sea = narrow_channel()
  sea.add_floe(Floe { cells: grid.cells_within(grid.vec(10.5, 8.5), 1.5), surface: :floe })
  sea
}

test "when a freighter leaves a floe that was pressing on her, her cell is marked before it's taken" {
  berth = Cell { x: 11, y: 10 }
  var voyage = Stage {
    sea: floe_beside_channel(),
    leader: Cell { x: 30, y: 10 },
    convoy: line_from(berth),
    wind: blowing(:south, :gale),
  }.voyage()

  var watcher = Lookout.new(voyage.sea)
  voyage.give_order(:hold)
  for _ in 0..each(80..95) { voyage.tick_watched(edit watcher) }
  expect voyage.convoy.cells() == [berth] and watcher.covered.is_empty()

  voyage.give_order(:follow)
  for _ in 0..5 * ticks.per_second { voyage.tick_watched(edit watcher) }
  expect watcher.covered.has(berth)
}

// Returns a voyage in which the channel has just been marked, with the freighter holding beside it.
fn just_marked(leader: Cell) -> Voyage {
  var voyage = Stage {
    sea: floe_beside_channel(),
    leader,
    convoy: line_from(Cell { x: 8, y: 10 }),
    wind: blowing(:south, :strong),
  }.voyage()

  voyage.give_order(:hold)
  while voyage.sea.threat(Cell { x: 9, y: 10 }) is none { voyage.tick() }
  voyage
}

test "a freighter sails into marked water at her usual pace, and doesn't call for help" {
  var voyage = just_marked(Cell { x: 30, y: 10 })
  voyage.give_order(:follow)
  for tick in 1..=36 {
    voyage.tick()
    ship = voyage.convoy.ships[0]
    expect ship.activity == :under_way and ship.cell == Cell { x: 8 + tick / 6, y: 10 }
  }
}

test "the icebreaker sails through marked water just as through any other" {
  leader = Cell { x: 7, y: 10 }
  var voyage = just_marked(leader)
  var unmarked = Stage {
    sea: floe_beside_channel(),
    leader,
    convoy: voyage.convoy,
    wind: blowing(:south, :calm),
  }.voyage()

  for _ in 0..3 * ticks.per_second {
    voyage.steer(:faster)
    unmarked.steer(:faster)
    voyage.tick()
    unmarked.tick()
    expect voyage.breaker == unmarked.breaker
  }

  expect voyage.breaker.cell().x > 11
}

test "a floe that's waiting on a skin doesn't take it in the very tick that it hardens" {
  var sea = Sea.new(20, 20, cell => if cell.y == 1 { :pool } else { :freezing(ice.thin_from) })
  ahead = Cell { x: 10, y: 10 }
  sea.cut(ahead.center(), 0.5)
  wind = blowing(:south, :gale)
  for _ in 0..45 { sea.freeze(wind.now) }
  sea.add_floe(Floe { cells: grid.cells_within(grid.vec(10.5, 8.5), 1.5), surface: :floe })
  var voyage = Stage {
    sea,
    leader: Cell { x: 4, y: 1 },
    convoy: line_from(Cell { x: 1, y: 1 }),
    wind,
  }.voyage()

  var marked = 0
  while voyage.sea.surface(ahead).is_open {
    voyage.tick()
    if voyage.sea.threat(ahead) is not none { marked += 1 }
  }

  expect 0 < marked < 20 and voyage.sea.surface(ahead) == :thin
}

// Lets a tick pass, and shows the lookout what's then on the screen.
fn Game.tick_watched(edit self, edit watcher: Lookout) {
  @app.tick()
  frame = @frame()
  rows = spots_of(frame)[2..frame.rows - 4]
  corner = corner_of(rows, @app.voyage.breaker.cell())
  watcher.watch(@app.voyage.sea, @app.voyage.convoy.cells(), cell => {
    Cell { x, y } = cell.minus(corner)
    row = try rows.get(y)

    // A cell is in sight if any of it is drawn.
    left = try row.get(2 * x)
    if left == blank { none } else { (row.get(2 * x + 1) else left).glyph }
  })
}

test "a cell shows a mark for the two seconds before a floe covers it" {
  set_time_limit(120s)
  (seed, which, seconds) = each((u32(4), Passage.long_sound, 30), (8, :polar_night, 60))
  var game = Game.new(seed, which), watcher = Lookout.new(game.app.voyage.sea), had_gale = false
  _ = game.play("ww")
  for _ in 0..seconds * ticks.per_second {
    game.tick_watched(edit watcher)
    if game.app.voyage.weather.now.force is :gale { had_gale = true }
  }

  expect not watcher.covered.is_empty() and had_gale == (which == :polar_night)
}

test "wherever she steers, no water on the screen closes unannounced" (which: Passage, seed: u32) {
  set_time_limit(120s)
  var game = Game.new(seed, which), rng = random.new(seed), captain = Pilot.new(:racer)
  game.session.resize((rng.between(80, 83), rng.between(18, 25)))
  var watcher = Lookout.new(game.app.voyage.sea)
  for tick in 0..300 {
    for steering in captain.steering(game.app.voyage) { game.app.steer(steering) }
    if rng.chance(0.2) { game.app.steer(Steering.all[rng.below(4)]) }
    if tick % 30 == 0 {
      game.app.give_order(if rng.chance(0.3) { :hold } else { :follow })
    }

    game.tick_watched(edit watcher)
  }
}

test "at any width, the water at the chart's right edge is marked before a floe covers it" {
  set_time_limit(120s)
  var sea = Sea.new(90, 20, _ => :pool)
  sea.add_floe(Floe { cells: [Cell { x: 39, y: 8 }], surface: :floe })
  var game = approach(sea, ships_at([32])).game()
  columns = each(80, 81, 82)
  game.session.resize((columns, 18))

  // The last cell that the chart shows any of, on the floe's row.
  edge = (game.play("h").lines()[6].char_count() - 1) / 2 * 2
  var marked = 0
  loop {
    expect game.app.voyage.elapsed < 19 * ticks.per_second
    shown = game.screen().lines()[6].char_list()[edge..]
    if shown[0] == '▓' { break }
    marked = if shown.has('⇒') { marked + 1 } else { 0 }
    game.app.tick()
  }

  expect marked >= 2 * ticks.per_second
}

test "on a screen of any size, floes that drift across its edges mark all the water that it shows" (
  seed: u32,
) {
  set_time_limit(120s)
  var rng = random.new(seed), sea = Sea.new(70, 30, _ => :pool)
  for _ in 0..200 {
    cell = Cell { x: rng.below(70), y: rng.below(30) }
    if cell.y != 15 { sea.add_floe(Floe { cells: [cell], surface: :floe }) }
  }

  (leader, harbor) = (Cell { x: 35, y: 15 }, Cell { x: 99, y: 15 })
  var game = Stage { sea, leader, convoy: Convoy.new(leader, 1), harbor }.game()
  game.session.resize((2 * rng.between(40, 50) + each(0, 1), rng.between(18, 30)))
  var watcher = Lookout.new(game.app.voyage.sea)
  for _ in 0..10 * ticks.per_second { game.tick_watched(edit watcher) }
  expect not watcher.covered.is_empty()
}
