import ./grid { vec }
import ./testing/lookout { Lookout }

const still = Spell { toward: :south, force: :calm, frost: 15 }

// A sheet of thin ice with a channel cut along rows 4 to 6.
fn channel() -> Sea {
  var sea = Sea.new(20, 11, _ => :freezing(ice.thin_from))
  for x in 0..20 { sea.cut(Cell { x, y: 5 }.center(), 1.2) }
  sea
}

// Returns how many ticks the cell shows each surface for, until it has closed.
fn history(cell: Cell, spell: Spell) -> Map<Surface, Int> {
  var sea = channel(), shown = Map<Surface, Int>()
  while sea.surface(cell) != :thin {
    shown.increment(sea.surface(cell))
    sea.freeze(spell)
  }

  shown
}

fn ticks_to_close(y: Int, spell: Spell) -> Int { history(Cell { x: 10, y }, spell).values().sum() }

test "a wake turns to slush, skins over and hardens" {
  expect history(Cell { x: 10, y: 5 }, still).keys() == [:water, :slush, :skin]
  expect ticks_to_close(5, still) == 30 * ticks.per_second
  expect ticks_to_close(5, Spell { ..still, frost: 30 }) == 15 * ticks.per_second
}

test "a crosswind closes a channel from its windward side" {
  gale = Spell { ..still, force: :gale }
  expect ticks_to_close(4, gale) < ticks_to_close(5, gale) < ticks_to_close(6, gale)
  expect ticks_to_close(6, gale) < ticks_to_close(6, still)
}

test "in the worst weather, a cell still shows a skin for two seconds before it closes" {
  worst = Spell { toward: each(Compass.all), force: :gale, frost: 40 }
  expect history(Cell { x: 10, y: each(4..=6) }, worst).get(:skin) is some(shown)
    and shown >= 2 * ticks.per_second
}

test "a pool never freezes" {
  var sea = Sea.new(3, 3, cell => if cell.x == 1 { :pool } else { :freezing(ice.pack_from) })
  for _ in 0..1000 { sea.freeze(Spell { toward: :east, force: :gale, frost: 40 }) }
  expect sea.surface(Cell { x: 1, y: 1 }) == :water
}

const slack = Current { top_knots: 0.0, offset: 0.0 }
const east_gale = Spell { toward: :east, force: :gale, frost: 15 }

// A sheet with a round floe at each of these columns of row 22.
fn sea_with_floes(columns: [Int]) -> Sea {
  var sea = Sea.new(60, 44, _ => :freezing(ice.thin_from))
  for x in columns {
    sea.add_floe(Floe { cells: grid.cells_within(Cell { x, y: 22 }.center(), 2.3), surface: :floe })
  }

  sea
}

fn Sea.drift_for(edit self, seconds: Int, spell: Spell, current: Current, ships: [Cell]) {
  for _ in 0..seconds * ticks.per_second { @drift(spell, current, ships) }
}

test "a floe drifts downwind, and leaves a lead" {
  var sea = sea_with_floes([10])
  sea.drift_for(15, east_gale, slack, [])
  center = sea.floes[0].center()
  expect 17.0 < center.x < 21.0 and center.y == 22.5
  expect sea.surface(Cell.containing(center)) == :floe
    and sea.surface(Cell { x: 10, y: 22 }) == :slush
}

test "in a calm, a floe goes with the current" {
  var sea = sea_with_floes([30])
  sea.drift_for(20, still, Current { top_knots: 1.0, offset: 0.0 }, [])
  expect sea.floes[0].center().y > 25.0
}

test "floes stop at the shore, at a ship and at each other" {
  (ship, stop) = each((Cell { x: 40, y: 5 }, 60), (Cell { x: 40, y: 22 }, 40))
  var sea = sea_with_floes([10, 30])
  sea.drift_for(120, east_gale, slack, [ship])
  expect sea.floes.map(one => Cell.containing(one.center()).x) == [stop - 8, stop - 3]
}

test "a floe isn't added on top of another, or of the shore" {
  expect sea_with_floes([10, 12, 59]).floes.size == 1
}

const south_wind = Spell { toward: :south, force: :strong, frost: 0 }

// Thin ice with a channel along rows 12 to 14, and a floe three cells square that ends at this row.
fn floe_north_of_channel(last_row: Int) -> Sea {
  var sea = Sea.new(30, 24, _ => :freezing(ice.thin_from))
  for x in 0..30 { sea.cut(Cell { x, y: 13 }.center(), 1.2) }
  cells = grid.cells_within(Cell { x: 10, y: last_row - 1 }.center(), 1.5)
  sea.add_floe(Floe { cells, surface: :floe })
  sea
}

fn Sea.threats(self) -> List<(Int, Int, Compass)> {
  var found = List<(Int, Int, Compass)>()
  for y in 0..@height() {
    for x in 0..@width() {
      if @threat(Cell { x, y }) is some(toward) { found.push((x, y, toward)) }
    }
  }

  found
}

// Lets the wind blow for as long as it takes.
fn Sea.drift_until_marked(edit self, spell: Spell) {
  for _ in 0..30 * ticks.per_second {
    @drift(spell, slack, [])
    if not @threats().is_empty() { return }
  }

  panic("a mark appears")
}

test "a floe marks just the water in its path, and covers it two seconds later" {
  var sea = floe_north_of_channel(8)
  for y in 12..=14 {
    sea.drift_until_marked(south_wind)
    for _ in 0..2 * ticks.per_second {
      expect sea.threats() == [(9, y, :south), (10, y, :south), (11, y, :south)]
      expect sea.surface(Cell { x: 10, y }) == :water
      sea.drift(south_wind, slack, [])
    }

    expect sea.surface(Cell { x: each(9..=11), y }) == :floe and sea.threats().is_empty()
  }
}

test "a floe that comes to rest short of the channel marks nothing" {
  var sea = floe_north_of_channel(8)
  while sea.surface(Cell { x: 10, y: 10 }) != :floe { sea.drift(south_wind, slack, []) }
  for _ in 0..60 * ticks.per_second {
    sea.drift(still, slack, [])
    expect sea.threats().is_empty()
  }

  expect sea.surface(Cell { x: 10, y: 11 }) == :floe and sea.floes[0].velocity.length() < 0.001
}

type Mishap = splits | is_chipped | turns_away | meets_a_ship | meets_a_floe

test "a mark goes at once when its floe breaks up, turns away or is stopped" {
  var sea = floe_north_of_channel(11), ships = List<Cell>()
  sea.drift_until_marked(south_wind)
  (inside, ahead) = (Cell { x: 10, y: 10 }, Cell { x: 9, y: 12 })
  match each(Mishap.all) {
    :splits => sea.split_floe(inside, vec(9.5, 10.5), vec(0.0, 1.0))
    :is_chipped => sea.chip_floe(inside)
    :turns_away => sea.floes[0].velocity = vec(1.0, -1.0)
    :meets_a_ship => ships.push(ahead)
    :meets_a_floe => sea.add_floe(Floe { cells: [ahead], surface: :old_floe })
  }

  sea.drift(south_wind, slack, ships)
  expect sea.threats().is_empty() and not sea.floes.is_empty()
}

test "a floe that's pressed against the shore marks none of the water beside it" {
  var sea = Sea.new(20, 20, cell => if cell == (Cell { x: 9, y: 12 }) { :land } else { :pool })
  sea.add_floe(Floe { cells: grid.cells_within(vec(10.5, 10.5), 1.5), surface: :floe })
  for _ in 0..20 * ticks.per_second {
    sea.drift(south_wind, slack, [])
    expect sea.threats().is_empty()
  }
}

test "of two floes that want the same water, the first to mark it gets it" {
  var sea = Sea.new(20, 20, _ => :pool)
  for x in [9, 11] {
    sea.add_floe(Floe { cells: [Cell { x, y: 10 }], surface: :floe })
  }

  first = each(0, 1)
  ways = [Compass.east, :west]
  for index in [first, 1 - first] {
    way = vec(F64(ways[index].step.x), 0.0)
    (sea.floes[index].velocity, sea.floes[index].travel) = (way * 0.1, way)
    sea.drift_for(1, still, slack, [])
    expect sea.threats() == [(10, 10, ways[first])]
  }

  sea.drift_for(1, still, slack, [])
  expect sea.floes[first].cells == [Cell { x: 10, y: 10 }] and sea.threats().is_empty()
}

test "a floe that another has pushed gives the same warning" {
  var sea = floe_north_of_channel(11), watcher = Lookout.new(sea)
  cells = grid.cells_within(vec(10.5, 5.5), 3.0)
  sea.add_floe(Floe { cells, surface: :old_floe, velocity: vec(0.0, 5.0) })
  for _ in 0..10 * ticks.per_second {
    sea.drift(still, slack, [])
    watcher.survey(sea, [])
  }

  expect watcher.covered.has(Cell { x: 10, y: 12 })
}

test "in a gale, a floe crosses open water at a cell in about two seconds, and doesn't bolt after" {
  var sea = Sea.new(60, 44, cell => if cell.x < 30 { :pool } else { :freezing(ice.thin_from) })
  sea.add_floe(Floe { cells: grid.cells_within(vec(10.5, 22.5), 1.5), surface: :floe })
  sea.drift_for(40, east_gale, slack, [])
  expect sea.floes[0].center().x == 27.5
  for _ in 0..15 {
    from = sea.floes[0].center().x
    sea.drift_for(1, east_gale, slack, [])
    expect sea.floes[0].center().x - from <= 3.0
  }

  expect sea.floes[0].center().x > 37.0
}
