// A line never parts without three seconds' warning.
import ../breaker { Engine }
import ../floe { Floe }
import ../freighter { ShipOrder }
import ../grid { Cell }
import ../sea { Sea }
import ../testing/readings { instruments }
import ../testing/scene { Scene }
import ../testing/stage { Stage, gap, line_from, sail_for, towing_during_an_alarm }
import ../ticks
import ../voyage { Voyage, change_ice }

test "the line strains at more than six cells, in a straight line" {
  (x, y, strains) =
    each((6, 0, false), (6, 1, true), (7, 0, true), (4, 4, false), (5, 3, false), (5, 4, true))
  var scene = Scene.new(["A@......", "........", "........", "........", "........"])
  scene.order(:tow)
  scene.leader = Cell { x, y }
  scene.tick()
  expect scene.convoy.ships[0].seconds_to_parting() == if strains { some(3) } else { none }
}

fn Voyage.shut_gap(edit self) {
  change_ice(edit self, (edit sea) => sea.add_floe(Floe { cells: [gap], surface: :floe }))
}

fn Voyage.open_gap(edit self) { change_ice(edit self, (edit sea) => sea.chip_floe(gap)) }

fn Voyage.expect_strain(edit self, seconds: Int) {
  for tick in 0..seconds * ticks.per_second {
    @tick()
    shown = instruments(self)
    time = @convoy.ships[2].countdown()?.seconds() else panic("Cygnet is beset")
    expect shown.contains("STRAIN! Aurora's line parts in {(30 - tick) / 10}s")
    expect shown.contains("SOS Cygnet is beset! Break the ice alongside within {time}s.")
    expect shown.contains("A HELP! TOW") and shown.contains("C BESET {time}s HLD")
    expect @convoy.ships[0].cell.x == 10
  }
}

test "a line parts after three seconds of strain, which shows beside an SOS" {
  var voyage = towing_during_an_alarm()
  voyage.shut_gap()
  voyage.expect_strain(3)
  for _ in 0..2 * ticks.per_second {
    voyage.tick()
    shown = instruments(voyage)
    expect shown.contains("Aurora's line has parted") and shown.contains("A HELP! FOLLOW")
  }

  voyage.tick()
  expect not instruments(voyage).contains("line")
}

test "the report of a parted line goes when I take her in tow again, and outlasts an f" {
  var voyage = towing_during_an_alarm()
  voyage.shut_gap()
  voyage.expect_strain(3)
  sail_for(edit voyage, 1)
  voyage.open_gap()
  voyage.tick()
  order = each(ShipOrder.tow, :follow)
  voyage.give_order(order)
  expect voyage.convoy.ships[0].order == order
  for _ in 0..ticks.per_second {
    expect instruments(voyage).contains("Aurora's line has parted") == (order is :follow)
    voyage.tick()
  }

  expect not instruments(voyage).contains("line")
}

test "if her route opens again she's still in tow, and the next strain has its whole three seconds" {
  var voyage = towing_during_an_alarm()
  for seconds in [2, 3] {
    voyage.shut_gap()
    voyage.expect_strain(seconds)
    voyage.open_gap()
    voyage.tick()
    expect instruments(voyage).contains("A waits TOW") and not instruments(voyage).contains("line")
  }
}

test "a refusal hides neither the strain nor the SOS" {
  var voyage = towing_during_an_alarm()
  voyage.shut_gap()
  voyage.give_order(:tow, 1)
  voyage.expect_strain(1)
  expect instruments(voyage).contains("Refused: you're already towing Aurora")
}

// Bergen is in tow, two cells behind Aurora, who is just astern of me. Land lies on both sides of
// the channel, so that my wake can't widen it.
fn towing_from_behind(auroras_order: ShipOrder) -> Voyage {
  sea = Sea.new(60, 20, cell => if cell.y == 10 { :pool } else { :land })
  var voyage = Stage {
    sea,
    leader: Cell { x: 10, y: 10 },
    convoy: line_from(Cell { x: 9, y: 10 }, 2),
  }.voyage()

  voyage.give_order(auroras_order, 0)
  voyage.give_order(:tow, 1)
  voyage
}

// Behind Aurora, Bergen is brought to a stop, or else slowed to her pace.
test "a line that's stretched past six cells has its warning, though the tow never calls" {
  (order, engine) = each((ShipOrder.hold, Engine.half), (:follow, :full))
  var voyage = towing_from_behind(order), stretched_for = 0
  while voyage.breaker.engine != engine { voyage.steer(:faster) }
  while stretched_for < 5 * ticks.per_second {
    expect voyage.elapsed < 20 * ticks.per_second
    voyage.tick()
    (bergen, shown) = (voyage.convoy.ships[1], instruments(voyage))
    stretched_for = if voyage.breaker.cell().x - bergen.cell.x > 6 { stretched_for + 1 } else { 0 }
    expect not bergen.needs_help() and bergen.is_in_tow() == (stretched_for <= 30)
    expect shown.contains("STRAIN! Bergen's line parts in {(31 - stretched_for) / 10}s")
      == (1 <= stretched_for <= 30)
    expect shown.contains("Bergen's line has parted") == (stretched_for > 30)
    expect stretched_for == 0 or shown.contains("Aurora is in the way") == (order is :hold)
  }
}
