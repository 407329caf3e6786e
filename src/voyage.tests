// These tests play whole voyages, on seas that the game makes up. rules/ has the tests of each
// rule.
import ./ice { Surface }
import ./testing/pilot { Habit, Pilot }
import ./testing/readings { has_alarm, has_every_ship_in }
import ./weather

// Sails until the voyage is over, and returns it with the number of ticks that a ship was beset.
fn sail(which: Passage, seed: u32, habit: Habit) -> (Voyage, Int) {
  var voyage = Voyage.new(which, seed), captain = Pilot.new(habit), beset_ticks = 0
  while not voyage.is_over() {
    expect voyage.elapsed < 600 * ticks.per_second
    captain.command(edit voyage)
    voyage.tick()
    expect_nothing_overlaps(voyage)
    if has_alarm(voyage) { beset_ticks += 1 }
  }

  (voyage, beset_ticks)
}

fn expect_nothing_overlaps(voyage: Voyage) {
  ships = voyage.convoy.cells()
  expect Set.of(ships).size == ships.size
  for cell in ships + [voyage.breaker.cell()] {
    expect voyage.sea.surface(cell) is not :floe | :old_floe | :land
  }
}

// The chart shows each floe where it is, no floe is on another, and it shows no others.
fn expect_floes_are_charted(sea: Sea) {
  for floe in sea.floes {
    expect floe.cells.all(cell => sea.surface(cell) == floe.surface)
  }

  expect surfaces(sea).count(surface => surface is :floe | :old_floe)
    == sea.floes.sum(floe => floe.cells.size)
}

fn surfaces(sea: Sea) -> List<Surface> {
  List.filled_by(sea.width() * sea.height(), i => sea.surface(Cell {
    x: i % sea.width(),
    y: i / sea.width(),
  }))
}

test "a careful escort can bring every ship in, on every voyage" {
  set_time_limit(120s)
  (voyage, _) = sail(each(Passage.all), each(0, 1), :escort)
  expect has_every_ship_in(voyage)
  expect_floes_are_charted(voyage.sea)
}

test "racing ahead gets ships beset, and turning back saves them but not all their cargo" {
  set_time_limit(120s)
  (voyage, beset_ticks) = sail(each(Passage.long_sound, :gale_reach), each(0, 1, 2), :racer)
  expect beset_ticks > 0 and has_every_ship_in(voyage)
  expect voyage.convoy.delivered() < voyage.convoy.loaded()
  expect_floes_are_charted(voyage.sea)
}

test "a convoy that's deserted is crushed, and scores nothing" {
  set_time_limit(120s)
  (voyage, beset_ticks) = sail(:first_ice, 0, :deserter)
  expect voyage.convoy.ships.all(ship => ship.activity is :crushed)
  expect voyage.convoy.delivered() == 0 and beset_ticks >= 20 * ticks.per_second
}

test "under any orders, nothing overlaps, and water shows a skin before it closes" (seed: u32) {
  set_time_limit(120s)
  var voyage = Voyage.new(:polar_night, seed), rng = random.new(seed)
  for _ in 0..3 { voyage.steer(:faster) }
  var before = surfaces(voyage.sea)
  for _ in 0..40 {
    voyage.steer(Steering.all[rng.below(4)])
    voyage.steer(:faster)
    voyage.give_order(if rng.chance(0.2) { :hold } else { :follow })
    for _ in 0..ticks.per_second {
      voyage.tick()
      expect_nothing_overlaps(voyage)
    }

    after = surfaces(voyage.sea)
    for i, surface in before {
      expect not (surface is :water | :slush and after[i] is :thin | :pack)
    }

    before = after
  }

  expect_floes_are_charted(voyage.sea)
}
