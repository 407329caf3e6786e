// These tests read the instruments off the whole screen, and compare them with what then happens.
import ./testing/game { Game }
import ./grid { Cell }
import ./testing/pilot { Pilot }
import ./testing/rescuer

// Returns the number of seconds that follows `words`, if they're on the screen.
fn seconds_after(screen: Str, words: Str) -> Int? {
  (_, rest) = screen.cut_text(words)
  (digits, _) = (try rest).cut('s')
  digits.to_int() else panic("a time follows {words}")
}

// What the screen said at one tick. `beset` has each ship's BESET time, and `sos` the alarm's.
data Reading { tick: Int, beset: List<Int?>, sos: Int? }

test "a ship's BESET time is the time that she has, and the SOS gives the shortest" {
  set_time_limit(120s)
  var game = Game.new(0, :polar_night), captain = Pilot.new(:deserter)
  game.session.resize((80, 18))
  var readings = List<Reading>(), crushed_at = Map<Size, Int>()
  while game.app.phase is :sailing {
    if game.app.voyage.elapsed % 7 == 0 {
      screen = game.screen()
      ships = game.app.voyage.convoy.ships
      beset = ships.map(ship => seconds_after(screen, "{ship.letter()} BESET "))
      sos = seconds_after(screen, "beset! Break the ice alongside within ")
      expect beset.map(time => time is not none) == ships.map(ship => ship.activity is :beset(_))
      expect sos == beset.filter_map(time => time).min()
      expect game.orders() == List.filled(game.app.voyage.convoy.cells().size, ShipOrder.follow)
      readings.push(Reading { tick: game.app.voyage.elapsed, beset, sos })
    }

    game.skip(edit captain, 1)
    for i, ship in game.app.voyage.convoy.ships {
      if ship.activity is :crushed { _ = crushed_at.get_or_insert(i, game.app.voyage.elapsed) }
    }
  }

  // Drifting floes may free a ship for a while, so go by the countdown that ran to its end.
  expect crushed_at.size == 5
  for i, end in crushed_at {
    var warned_for = 0
    for _, reading in reverse readings {
      if reading.tick >= end { continue }
      shown = reading.beset[i] else break
      expect shown == (end - reading.tick) / 10
      warned_for = shown
    }

    expect warned_for >= 20
  }

  // The shortest time was sometimes the first ship's, and sometimes a later one's.
  orders = readings.map(reading => reading.beset.filter_map(time => time))
  expect orders.any(times => times.first() != times.min())
  expect orders.any(times => times.last() != times.min())
}

test "the instruments show the wind that blows, and the time and the wind of each shift" {
  set_time_limit(120s)
  var game = Game.new(8, :gale_reach), captain = Pilot.new(:escort), forces = Set<weather.Force>()
  for _ in 0..4 {
    now = game.app.voyage.weather.now
    (wind, rest) = game.screen().lines()[1].cut_text("Forecast ")
    coming = Text(rest else "")
    seconds = seconds_after(coming, " in ") else panic("the forecast has a time")
    expect wind.starts_with(" Wind   {in_words(now)} ")
    forces.add(now.force)

    var waited = 0
    while game.app.voyage.weather.now == now {
      game.skip(edit captain, 1)
      waited += 1
    }

    expect waited / 10 == seconds
      and coming == " {in_words(game.app.voyage.weather.now)} in {seconds}s"
  }

  expect forces.size == 4
}

// An arrow for each step of force, pointing the way that the wind blows.
fn in_words(spell: Spell) -> Text {
  Cell { x, y } = spell.toward.step
  arrow = [["↖", "↑", "↗"], ["←", "", "→"], ["↙", "↓", "↘"]][y + 1][x + 1]
  strength = match spell.force {
    :calm => "calm"
    :breeze => "{arrow} breeze"
    :strong => "{arrow}{arrow} strong"
    :gale => "{arrow}{arrow}{arrow} gale"
  }

  "{strength} -{spell.frost}°"
}

// Adds up the cargo that's in harbor without the game's own sums.
fn landed(convoy: Convoy) -> Int {
  var tons = 0
  for ship in convoy.ships {
    if ship.activity is :delivered { tons += ship.cargo }
  }

  tons
}

test "the score on the screen grows as each ship docks, on top of the earlier voyages'" {
  set_time_limit(120s)
  var game = Game.new(0, :long_sound), earlier = 0
  for _ in 0..2 {
    var captain = Pilot.new(:racer), scores = Set<Int>()
    loop {
      tons = earlier + landed(game.app.voyage.convoy)
      if not scores.has(tons) or game.app.voyage.elapsed % 100 == 0 {
        expect game.screen().lines()[0].ends_with("Delivered {tons.with_commas()} t")
      }

      scores.add(tons)
      if game.app.phase is :finished { break }
      game.skip(edit captain, 1)
    }

    // Leaks have spoiled some of it, so what was loaded isn't the right answer.
    convoy = game.app.voyage.convoy
    (tons, loaded) = (landed(convoy), convoy.ships.sum(ship => ship.loaded))
    expect scores.size == convoy.ships.size + 1 and tons < loaded
    earlier += tons

    card = game.screen()
    expect card.contains("This voyage  {tons.with_commas()} of {loaded.with_commas()} tons")
    expect card.contains("This season  {earlier.with_commas()} tons")
    for ship in convoy.ships {
      expect card.contains("{ship.name.pad_end(8)} delivered {ship.cargo.with_commas()} tons")
    }

    _ = game.play("\r\r")
  }
}

// Goes astern for three cells, or until something stops her, and then charges.
fn Game.back_off_and_ram(edit self) {
  from = @app.voyage.breaker.position
  _ = @play("ssss", 2)
  while @app.voyage.breaker.speed() >= 2 and (@app.voyage.breaker.position - from).length() < 3.0 {
    @app.tick()
  }

  _ = @play("wwww", 3)
}

test "a captain who turns back at once, and does as the screen says, saves the ships" {
  set_time_limit(120s)
  var game = Game.new(each(29, 30), :polar_night), captain = Pilot.new(:escort)
  while not game.screen().contains("SOS") { game.skip(edit captain, 10) }
  var was_urged_on = false
  while game.screen().contains("SOS") {
    advice = game.screen()
    if advice.contains("keep going, and don't back off to ram.") { was_urged_on = true }
    if advice.contains("go astern") and game.app.voyage.breaker.speed() < 2 {
      game.back_off_and_ram()
    } else {
      for order in rescuer.orders(game.app.voyage) { game.app.steer(order) }
      game.app.tick()
    }
  }

  expect was_urged_on and not game.screen().contains("crushed")
}

test with_order {
  "2000 t", :follow    => "2000 t FOLLOW"
  "HELP!", :hold       => "HELP! HOLD"
  "BESET 25s", :follow => "BESET 25s FOL"
  "BESET 25s", :hold   => "BESET 25s HLD"
  "BESET 125s", :hold  => "BESET 125s H"
}
