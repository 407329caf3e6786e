// When a floe stops me, the screen's advice is right, with a tow or without. breaker.tests has what
// a ram does.
import ../breaker { Impact }
import ../floe { Floe, FloeSurface }
import ../grid { Cell }
import ../ice { Surface }
import ../testing/game { Game }
import ../testing/readings { instruments }
import ../testing/stage { in_thin_ice, middle, sail_for, towing_during_an_alarm }
import ../ticks
import ../voyage { Voyage, change_ice }

// Sails at full ahead until she hits something.
fn Voyage.charge(edit self) -> Impact {
  for _ in 0..4 { @steer(:faster) }
  loop {
    @tick()
    if @recent_impact() is some(impact) { return impact }
  }
}

fn towing_toward(surface: FloeSurface) -> Voyage {
  ahead = Floe { cells: grid.cells_within(grid.vec(72.5, 50.5), 4.5), surface }
  var voyage = in_thin_ice([ahead]).voyage()
  voyage.give_order(:tow)
  voyage
}

test "with a ship in tow, I can split a floe" {
  var voyage = towing_toward(:floe)
  expect voyage.charge() == :split
  sail_for(edit voyage, 5)
  expect voyage.convoy.ships[0].is_in_tow() and voyage.convoy.ships[0].cell.x > 75
}

test "with a ship in tow I only grind an old floe, and after casting off I can split it" {
  var voyage = towing_toward(:old_floe)
  whole = voyage.sea.floes[0].cells.size
  expect voyage.charge() == :too_slow(12)
  sail_for(edit voyage, 8)
  expect voyage.sea.floes.size == 1 and voyage.sea.floes[0].cells.size < whole

  for _ in 0..4 { voyage.steer(:slower) }
  sail_for(edit voyage, 6)
  expect voyage.breaker.speed() == 9 and voyage.convoy.ships[0].is_in_tow()
  voyage.give_order(:tow)
  expect voyage.charge() == :split
}

test "when an ordinary floe stops me with a tow, I'm told to ram it, and not to cast off" {
  ahead = Floe { cells: [middle.plus(Cell { x: 3, y: 0 })], surface: :floe }
  var voyage = in_thin_ice([ahead]).voyage(), knots = 0
  voyage.give_order(:tow)
  for _ in 0..2 { voyage.steer(:faster) }
  while voyage.recent_impact() is none {
    knots = voyage.breaker.speed()
    voyage.tick()
  }

  shown = instruments(voyage)
  expect knots == 6 and shown.contains(" TOW") and not shown.contains("cast off")
  expect shown.contains("Only grinding at this speed. To split it, go astern and ram at 10 knots.")
}

const cast_off_and_ram = "To split it, cast off your tow first, then go astern and ram at 12 knots."

test "an old floe's report says to cast off first, for just as long as I'm towing" {
  var game = Game.new(4, :long_sound)
  game.session.resize((80, 18))
  _ = game.play("twwww")
  while game.app.voyage.recent_impact() != some(:too_slow(12))
      or game.app.voyage.breaker.speed() > 4 {
    expect game.app.voyage.elapsed < 15 * ticks.per_second
    game.app.tick()
  }

  expect game.screen().contains(cast_off_and_ram)
  free = game.play("t")
  expect free.contains("To split it, go astern and ram at 12 knots.")
    and not free.contains("cast off")
  expect game.play("t").contains(cast_off_and_ram)
}

test "with a ship beset I'm told to keep grinding either kind of floe, even with a tow" {
  var voyage = towing_during_an_alarm()
  ahead = Floe { cells: [Cell { x: 13, y: 10 }], surface: each(Surface.floe, :old_floe) }
  change_ice(edit voyage, (edit sea) => sea.add_floe(ahead))
  expect voyage.charge() is :too_slow(_)
  shown = instruments(voyage)
  expect shown.contains(
    "Grinding through. With a ship beset, keep going, and don't back off to ram."
  )
  expect shown.contains("A waits TOW") and not shown.contains("cast off")
}

// Reads the speed that the screen tells me to ram at.
fn advised_knots(shown: Str) -> Int? {
  (_, rest) = shown.cut_text("ram at ")
  (try (try rest).words().first()).to_int()
}

// Goes well astern, and charges until she hits something. Returns her best speed.
fn Voyage.ram(edit self) -> Int {
  for _ in 0..4 { @steer(:slower) }
  sail_for(edit self, 5)
  for _ in 0..4 { @steer(:faster) }
  var best = 0
  while @recent_impact() is none {
    best = max(best, @breaker.speed())
    @tick()
  }

  best
}

// This captain knows nothing of floes or tows, but what the report says.
test "whatever floe stops me, and whether I tow then or now, doing as I'm told splits it" {
  set_time_limit(120s)
  var voyage = towing_toward(each(Surface.floe, :old_floe))
  if each(false, true) { voyage.give_order(:tow) }
  for _ in 0..2 { voyage.steer(:faster) }
  while voyage.recent_impact() is none { voyage.tick() }
  sail_for(edit voyage, 1)
  for _ in 0..each(0..3) {
    voyage.give_order(:tow)
    expect voyage.recent_refusal() is none
  }

  advice = instruments(voyage)
  knots = advised_knots(advice) else panic("the report gives a speed")

  // I'm never told to give up a tow for nothing.
  if advice.contains("cast off") {
    var stubborn = copy voyage
    expect stubborn.convoy.towed() is not none and stubborn.ram() < knots
    voyage.give_order(:tow)
  }

  expect voyage.ram() >= knots and voyage.recent_impact() == some(:split)
}
