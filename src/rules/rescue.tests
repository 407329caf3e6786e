// A countdown is long enough to get back to the ship, if I turn back at once.
import ../convoy { Convoy }
import ../passage { Passage }
import ../reports
import ../testing/game { Game }
import ../testing/pilot { Habit, Pilot }
import ../testing/readings { has_alarm, has_every_ship_in, losses, text_of }
import ../testing/rescuer
import ../testing/stage { Stage, in_thin_ice, middle }
import ../ticks
import ../voyage { Voyage }

// The rescuer takes the helm some seconds after the alarm, and keeps it until no ship is beset.
fn Voyage.answer_alarm(edit self, seconds: Int = 1) {
  sounded = @elapsed
  while has_alarm(self) {
    expect @elapsed < sounded + 300 * ticks.per_second
    if @elapsed >= sounded + seconds * ticks.per_second {
      for steering in rescuer.steering(self) { @steer(steering) }
    }

    // The rescuer never backs off, so its rescues are only fair if the player isn't told to.
    advice = text_of(reports.impact_report(self) else [])
    expect not advice.contains("astern")
    @tick()
  }
}

test "racing ahead, and going straight back at each alarm, brings every ship in on every voyage" {
  set_time_limit(120s)
  var voyage = Voyage.new(each(Passage.all), each(0, 6, 13)), captain = Pilot.new(:racer)
  var alarms = 0
  while not voyage.is_over() {
    expect voyage.elapsed < 900 * ticks.per_second
    captain.command(edit voyage)
    voyage.tick()
    if has_alarm(voyage) {
      alarms += 1
      voyage.answer_alarm()
    }
  }

  expect alarms > 0 and has_every_ship_in(voyage)
}

// The rescuer isn't perfect, so if this fails, see whether other steering saves them, as below.
test "the first ships that a racer leaves behind can be saved" (which: Passage, seed: u32) {
  set_time_limit(120s)
  var voyage = Voyage.new(which, seed), captain = Pilot.new(:racer)
  while not has_alarm(voyage) and not voyage.is_over() {
    captain.command(edit voyage)
    voyage.tick()
  }

  voyage.answer_alarm()
  expect losses(voyage) == 0
}

// Lets the pilot sail the last voyage until it ends or a ship is lost. At each alarm, it expects
// that the rescuer would have freed every ship from there.
fn sail_with_second_opinion(seed: u32, habit: Habit) -> Voyage {
  var voyage = Voyage.new(:polar_night, seed), captain = Pilot.new(habit)
  while losses(voyage) == 0 and not voyage.is_over() {
    was_quiet = not has_alarm(voyage)
    captain.command(edit voyage)
    voyage.tick()
    if was_quiet and has_alarm(voyage) {
      var answered = copy voyage
      answered.answer_alarm()
      expect losses(answered) == 0
    }
  }

  voyage
}

// With seed 21 it keeps backing off from floes. With seed 22 it keeps running aground too.
test "where the pilot loses ships, a better captain could have saved them in the time shown" {
  set_time_limit(120s)
  (seed, habit) = each((u32(21), Habit.escort), (21, :racer), (22, :escort))
  expect losses(sail_with_second_opinion(seed, habit)) > 0
}

// Lets the pilot sail up to the alarm that sounds at this tick.
fn at_alarm(which: Passage, seed: u32, habit: Habit, tick: Int) -> Voyage {
  var voyage = Voyage.new(which, seed), captain = Pilot.new(habit)
  while voyage.elapsed < tick {
    captain.command(edit voyage)
    voyage.tick()
  }

  expect has_alarm(voyage)
  voyage
}

// At the alarm after 27 seconds, the rescuer has only six to spare.
test "there's still time when a gale drives floes into the way after the alarm" {
  set_time_limit(120s)
  expect at_alarm(:polar_night, 653, :racer, 275).weather.now.force == :gale
  expect has_every_ship_in(sail_with_second_opinion(653, :racer))
}

// With the one above, these were the closest calls in a survey of some 14,000 alarms.
test "a captain who turns back at once saves the ships, even with only seconds to spare" {
  set_time_limit(120s)
  (which, seed, habit, alarm) = each(
    (Passage.gale_reach, u32(97), Habit.racer, 979),
    (:polar_night, 53, :escort, 985),
    (:polar_night, 64, :racer, 259),
    (:polar_night, 387, :racer, 241),
    (:polar_night, 606, :escort, 1_068),
    (:polar_night, 768, :racer, 1_259),
    (:polar_night, 829, :racer, 1_838),
  )

  var voyage = at_alarm(which, seed, habit, alarm)
  voyage.answer_alarm()
  expect losses(voyage) == 0
}

// These were all the alarms at which the rescuer lost a ship, in that survey. Its way changes as
// the floes move, and it can waste its time between two of them.
test "where the rescuer loses a ship, it saves her if it takes the helm sooner" {
  set_time_limit(120s)
  (seed, alarm) = each((u32(69), 2_597), (73, 990), (820, 1_021))
  var late = at_alarm(:polar_night, seed, :racer, alarm), prompt = copy late
  late.answer_alarm(3)
  prompt.answer_alarm(1)
  expect losses(late) > 0 and losses(prompt) == 0
}

test "a captain who turns back at once with a ship in tow saves the ones that were left holding" {
  set_time_limit(120s)
  var stage = Stage { ..in_thin_ice(), convoy: Convoy.new(middle, 2) }
  stage.sea.cut(middle.center(), 6.0)
  var voyage = stage.voyage()
  voyage.give_order(:tow)
  voyage.give_order(:hold)
  for _ in 0..3 { voyage.steer(:faster) }
  while not has_alarm(voyage) { voyage.tick() }
  expect voyage.breaker.cell().x > middle.x + 40 and voyage.convoy.ships[0].is_in_tow()
  voyage.answer_alarm()
  expect losses(voyage) == 0 and voyage.convoy.ships[0].is_in_tow()
}

// Goes astern for three cells, or until something stops her, and then charges.
fn Game.back_off_and_ram(edit self) {
  from = @app.voyage.breaker.position
  _ = @play("ssss", 2)
  while @app.voyage.breaker.speed() >= 2 and (@app.voyage.breaker.position - from).length() < 3.0 {
    @app.tick()
  }

  _ = @play("wwww", 3)
}

test "a captain who turns back at once, and does as the screen says, saves the ships" {
  set_time_limit(120s)
  var game = Game.new(each(29, 30), :polar_night), captain = Pilot.new(:escort)
  while not game.screen().contains("SOS") { game.skip(edit captain, 10) }
  var was_urged_on = false
  while game.screen().contains("SOS") {
    advice = game.screen()
    if advice.contains("keep going, and don't back off to ram.") { was_urged_on = true }
    if advice.contains("go astern") and game.app.voyage.breaker.speed() < 2 {
      game.back_off_and_ram()
    } else {
      for steering in rescuer.steering(game.app.voyage) { game.app.steer(steering) }
      game.app.tick()
    }
  }

  expect was_urged_on and not game.screen().contains("crushed")
}
