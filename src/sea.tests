import ./compass { Compass }
import ./ticks

const still = Spell { toward: :south, force: :calm, frost: 15 }

// A sheet of thin ice with a channel cut along rows 4 to 6.
fn channel() -> Sea {
  var sea = Sea.new(20, 11, _ => :freezing(ice.thin_from))
  for x in 0..20 { sea.cut(Cell { x, y: 5 }.center(), 1.2) }
  sea
}

// Returns how many ticks the cell shows each surface for, until it has closed.
fn history(cell: Cell, spell: Spell) -> Map<Surface, Int> {
  var sea = channel(), shown = Map<Surface, Int>()
  while sea.surface(cell) != :thin {
    shown.increment(sea.surface(cell))
    sea.freeze(spell)
  }

  shown
}

fn ticks_to_close(y: Int, spell: Spell) -> Int { history(Cell { x: 10, y }, spell).values().sum() }

test "a wake turns to slush, skins over and hardens" {
  expect history(Cell { x: 10, y: 5 }, still).keys() == [:water, :slush, :skin]
  expect ticks_to_close(5, still) == 30 * ticks.per_second
  expect ticks_to_close(5, Spell { ..still, frost: 30 }) == 15 * ticks.per_second
}

test "a crosswind closes a channel from its windward side" {
  gale = Spell { ..still, force: :gale }
  expect ticks_to_close(4, gale) < ticks_to_close(5, gale) < ticks_to_close(6, gale)
  expect ticks_to_close(6, gale) < ticks_to_close(6, still)
}

test "in the worst weather, a cell still shows a skin for two seconds before it closes" {
  worst = Spell { toward: each(Compass.all), force: :gale, frost: 40 }
  expect history(Cell { x: 10, y: each(4..=6) }, worst).get(:skin) is some(shown)
    and shown >= 2 * ticks.per_second
}

test "a pool never freezes" {
  var sea = Sea.new(3, 3, cell => if cell.x == 1 { :pool } else { :freezing(ice.pack_from) })
  for _ in 0..1000 { sea.freeze(Spell { toward: :east, force: :gale, frost: 40 }) }
  expect sea.surface(Cell { x: 1, y: 1 }) == :water
}
