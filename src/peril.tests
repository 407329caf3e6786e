import ./floe { Floe }
import ./testing/drawings

test "a harder squeeze leaves less time, and a longer trip adds to it" {
  expect Countdown.new(pressure(:calm, false), 0, 0).seconds() == 40
  expect Countdown.new(pressure(:calm, true), 0, 0).seconds() == 30
  expect Countdown.new(pressure(:gale, false), 0, 0).seconds() == 20
  expect Countdown.new(pressure(:gale, false), 700, 0).seconds() == 90
}

test "a trip goes round land, and allows for grinding through a floe" {
  var sea = drawings.sea_of([".^.", ".^.", "###"])
  (from, to) = (Cell { x: 0, y: 0 }, Cell { x: 2, y: 0 })
  expect trip_ticks(sea, from, to) == 36
  sea.add_floe(Floe { cells: List.filled_by(3, x => Cell { x, y: 2 }), surface: :old_floe })
  expect trip_ticks(sea, from, to) == 36 + 18 * ticks.per_second
}
