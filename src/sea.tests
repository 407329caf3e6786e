import ./compass { Compass }
import ./grid { vec }

const still = Spell { toward: :south, force: :calm, frost: 15 }

// A sheet of thin ice with a channel cut along rows 4 to 6.
fn channel() -> Sea {
  var sea = Sea.new(20, 11, _ => :freezing(ice.thin_from))
  for x in 0..20 { sea.cut(Cell { x, y: 5 }.center(), 1.2) }
  sea
}

// Returns how many ticks the cell shows each surface for, until it has closed.
fn history(cell: Cell, spell: Spell) -> Map<Surface, Int> {
  var sea = channel(), shown = Map<Surface, Int>()
  while sea.surface(cell) != :thin {
    shown.increment(sea.surface(cell))
    sea.freeze(spell)
  }

  shown
}

fn ticks_to_close(y: Int, spell: Spell) -> Int { history(Cell { x: 10, y }, spell).values().sum() }

test "a wake turns to slush, skins over and hardens" {
  expect history(Cell { x: 10, y: 5 }, still).keys() == [:water, :slush, :skin]
  expect ticks_to_close(5, still) == 30 * ticks.per_second
  expect ticks_to_close(5, Spell { ..still, frost: 30 }) == 15 * ticks.per_second
}

test "a crosswind closes a channel from its windward side" {
  gale = Spell { ..still, force: :gale }
  expect ticks_to_close(4, gale) < ticks_to_close(5, gale) < ticks_to_close(6, gale)
  expect ticks_to_close(6, gale) < ticks_to_close(6, still)
}

test "in the worst weather, a cell still shows a skin for two seconds before it closes" {
  worst = Spell { toward: each(Compass.all), force: :gale, frost: 40 }
  expect history(Cell { x: 10, y: each(4..=6) }, worst).get(:skin) is some(shown)
    and shown >= 2 * ticks.per_second
}

test "a pool never freezes" {
  var sea = Sea.new(3, 3, cell => if cell.x == 1 { :pool } else { :freezing(ice.pack_from) })
  for _ in 0..1000 { sea.freeze(Spell { toward: :east, force: :gale, frost: 40 }) }
  expect sea.surface(Cell { x: 1, y: 1 }) == :water
}

const slack = Current { top_knots: 0.0, offset: 0.0 }
const east_gale = Spell { toward: :east, force: :gale, frost: 15 }

// A sheet with a round floe at each of these columns of row 22.
fn sea_with_floes(columns: [Int]) -> Sea {
  var sea = Sea.new(60, 44, _ => :freezing(ice.thin_from))
  for x in columns {
    sea.add_floe(Floe { cells: grid.cells_within(Cell { x, y: 22 }.center(), 2.3), surface: :floe })
  }

  sea
}

fn Sea.drift_for(edit self, seconds: Int, spell: Spell, current: Current, ships: [Cell]) {
  for _ in 0..seconds * ticks.per_second { @drift(spell, current, ships) }
}

test "a floe drifts downwind, and leaves a lead" {
  var sea = sea_with_floes([10])
  sea.drift_for(15, east_gale, slack, [])
  center = sea.floes[0].center()
  expect 17.0 < center.x < 21.0 and center.y == 22.5
  expect sea.surface(Cell.containing(center)) == :floe
    and sea.surface(Cell { x: 10, y: 22 }) == :slush
}

test "in a calm, a floe goes with the current" {
  var sea = sea_with_floes([30])
  sea.drift_for(20, still, Current { top_knots: 1.0, offset: 0.0 }, [])
  expect sea.floes[0].center().y > 25.0
}

test "floes stop at the shore, at a ship and at each other" {
  (ship, stop) = each((Cell { x: 40, y: 5 }, 60), (Cell { x: 40, y: 22 }, 40))
  var sea = sea_with_floes([10, 30])
  sea.drift_for(120, east_gale, slack, [ship])
  expect sea.floes.map(one => Cell.containing(one.center()).x) == [stop - 8, stop - 3]
}

test "a floe isn't added on top of another, or of the shore" {
  expect sea_with_floes([10, 12, 59]).floes.size == 1
}
