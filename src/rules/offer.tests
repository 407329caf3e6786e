// When b is offered, and that it gives just what I'd get by waiting, or else skips nothing.
import ../app { App }
import ../floe { Floe }
import ../ice
import ../passage { Passage }
import ../sea { Sea }
import ../testing/game { Game }
import ../testing/last_stretch {
  after_a_hard_voyage, approach, harbor, in_pool, offer, on_pack, pool, ships_at, west,
}
import ../testing/pilot { Habit, Pilot }
import ../testing/readings { losses }
import ../ticks
import ../weather
import ../weather { Spell }

test "the offer shows once the last ship is about 20 cells from the harbor" {
  distance = each(14, 21, 22, 30)
  var game = in_pool(each([10, distance], [distance, 10]))
  expect game.screen().contains(offer) == (distance <= 21)
}

test "there's no offer while a ship is holding or in tow, or in a pause" {
  var game = in_pool([10, 14])
  (stop, resume) = each(("2h", "2f"), ("1h", "f"), ("h", "f"), ("p", "\r"))
  expect not game.play(stop).contains(offer) and game.play(resume).contains(offer)

  // My tow has a route to the harbor once the ice opens, and casts off in the next tick.
  var ship = ships_at([10])[0]
  ship.obey(:tow)
  game = approach(pool(), [ship]).game()
  expect not game.screen().contains(offer)
  game.app.tick()
  expect game.screen().contains(offer)
}

test "there's no offer while ice lies between a ship and the harbor" {
  sea = Sea.new(60, 20, cell => if cell.x == west(12).x { :freezing(ice.thin_from) } else { :pool })
  var game = approach(sea, ships_at([10, 14])).game()
  expect not game.play("", 2).contains(offer)
}

test "ships that are in or crushed don't stand in the way, even if they were told to hold" {
  var game = after_a_hard_voyage()
  screen = game.play(each("", "h3f"))
  expect screen.contains(offer) and screen.contains("Bergen is lost, crushed by the ice.")
}

test "at 80 by 18, the offer hides neither the longest signal, nor a refusal, nor an impact" {
  var sea = Sea.new(60, 20, cell => if cell.x >= 30 { :freezing(ice.skin_from) } else { :pool })
  sea.add_floe(Floe { cells: [west(27)], surface: :floe })
  var game = approach(sea, ships_at([7, 8, 9, 10, 11])).game()
  _ = game.play("ww")
  while game.app.voyage.recent_impact() is none { game.app.tick() }
  rows = game.play("1t").lines().last_items(4).map(row => Text(row.trim()))
  expect rows[0] == "A, B, C, D, E are in a channel that's closing. {offer}"
  expect game.orders() == [:follow, :follow, :follow, :follow, :follow]
  expect rows[2] == "Refused: Aurora has her own route to the harbor, and needs no tow."
  expect rows[3] == "Only grinding at this speed. To split it, go astern and ram at 10 knots."
}

fn is_full_result(screen: Str) -> Bool {
  [
    "Aurora   delivered 800 tons",
    "Bergen   delivered 1,000 tons",
    "This voyage  1,800 of 1,800 tons",
  ].all(words => screen.contains(words))
}

fn is_same(one: App, other: App) -> Bool {
  (a, b) = (one.voyage, other.voyage)
  (one.phase, one.chosen, one.score()) == (other.phase, other.chosen, other.score())
    and (a.elapsed, a.weather.now, a.breaker) == (b.elapsed, b.weather.now, b.breaker)
    and a.convoy == b.convoy
    and a.sea == b.sea
}

fn expect_b_does_nothing(edit game: Game) {
  (screen, before) = (game.screen(), game.app)
  expect not screen.contains(offer)
  expect game.play("b") == screen and game.play("B") == screen and is_same(game.app, before)
}

test "b shows the result at once, whatever ship is chosen, and the season goes on" {
  var game = in_pool([10, 14])
  expect game.screen().contains(offer)
  expect is_full_result(game.play(each("b", "B", "2b")))
  expect_b_does_nothing(edit game)
  game.session.resize((80, 24))  // On a shorter screen, the briefing covers the score.
  next = game.play("\r")
  expect next.contains("2 of 4 · The Long Sound") and next.contains("Enter: cast off")
  expect next.contains("Delivered 1,800 t")
}

test "with no offer b keeps my choice and isn't refused, and the offer comes as I lead her east" {
  var game = in_pool([10, 30])
  screen = game.play("2b")
  expect screen.contains("Chosen Bergen") and not screen.contains("Refused")
  expect game.app.phase == :sailing and not screen.contains(offer)

  _ = game.play("ww")
  while game.app.voyage.convoy.ships[1].cell.x < west(21).x {
    expect game.app.voyage.elapsed < 20 * ticks.per_second
    expect_b_does_nothing(edit game)
    game.app.tick()
  }

  expect game.screen().contains(offer) and is_full_result(game.play("b"))
}

test "with no offer, b leaves an earlier refusal on the screen" {
  var game = in_pool([10, 30])
  expect game.play("5h").contains("Refused: Eider isn't at sea.")
  expect_b_does_nothing(edit game)
}

test "b does nothing while Bergen holds, even once Aurora is in, and works when she follows" {
  var game = in_pool([10, 14])
  _ = game.play("2h")
  expect_b_does_nothing(edit game)
  expect game.play("", 7).contains("A 800 t in")
  expect_b_does_nothing(edit game)
  expect game.play("2f").contains(offer) and is_full_result(game.play("b"))
}

test "b brings back neither a crushed ship nor leaked cargo, and r drops what it delivered" {
  var game = after_a_hard_voyage()
  card = game.play("b")
  expect card.contains("Aurora   delivered 800 tons") and card.contains("Bergen   was crushed")
  expect card.contains("Cygnet   delivered 1,104 tons, and lost 96 to leaks")
  expect card.contains("This voyage  1,904 of 3,000 tons")
    and card.contains("This season  3,704 tons")
  game.session.resize((80, 24))
  expect game.play("r").contains("Delivered 1,800 t")
}

test "a refusal leaves the offer in view, and b does nothing in a pause" {
  var game = in_pool([10, 14])
  screen = game.play("1t")
  expect screen.contains("Refused: Aurora has her own route to the harbor, and needs no tow.")
  expect screen.contains(offer) and game.play("p").contains("Paused")
  expect_b_does_nothing(edit game)
  expect is_full_result(game.play("\rb"))
}

test "b does nothing on the briefing, or at the start of a voyage" {
  var game = Game.at_briefing(4, :long_sound)
  expect_b_does_nothing(edit game)
  expect not game.play("\r").contains("cast off")
  expect_b_does_nothing(edit game)
}

test "b does nothing on a screen that's too small to offer it, even before the game pauses" {
  var game = in_pool([10, 14])
  game.session.resize(each((79, 18), (80, 17)))
  expect_b_does_nothing(edit game)
}

// Lets the pilot sail until the offer first shows, or else to the end.
fn at_first_offer(which: Passage, seed: u32, habit: Habit) -> Game {
  var game = Game.new(seed, which), captain = Pilot.new(habit)
  while game.app.phase is :sailing
      and game.app.offer() is none
      and game.app.voyage.elapsed < 300 * ticks.per_second {
    game.skip(edit captain, 1)
  }

  game
}

// Returns the game as it would be if I touched no key, at the end or else after two minutes.
fn after_waiting(game: Game) -> App {
  var waited = copy game.app
  for _ in 0..120 * ticks.per_second { waited.tick() }
  waited
}

// With seeds 36, 52 and 38, a ship loses her own route on the way, and then finds one again.
test "b gives just what I'd get by waiting" {
  set_time_limit(120s)
  (which, seed) = each(
    (Passage.first_ice, u32(0)),
    (:first_ice, 36),
    (:first_ice, 52),
    (:gale_reach, 38),
    (:polar_night, 26),
  )
  var game = at_first_offer(which, seed, :escort)
  waited = after_waiting(game)
  expect game.play("b").contains("This voyage") and is_same(game.app, waited)
}

test "b skips nothing if a ship's route would close and she'd be crushed, so I can still save her" {
  set_time_limit(120s)
  var game = at_first_offer(:first_ice, 27, :racer), captain = Pilot.new(:escort)
  before = game.app
  expect game.screen().contains(offer) and losses(after_waiting(game).voyage) > 0
  expect game.play("b").contains("Not yet: Bergen would get stuck.")
  expect is_same(game.app, before)
  while game.app.phase is :sailing { game.skip(edit captain, 1) }
  expect losses(game.app.voyage) == 0
}

test "b skips nothing if the ships would lose their route, and wait for me for good" {
  set_time_limit(120s)
  var game = at_first_offer(:first_ice, 67, :escort)
  before = game.app
  expect game.screen().contains(offer) and after_waiting(game).phase == :sailing
  expect game.play("b").contains("Not yet: Aurora would get stuck.")
  expect is_same(game.app, before)
}

test "on any sea, b either skips nothing, or brings every ship in as waiting would" (
  which: Passage,
  seed: u32,
) {
  set_time_limit(120s)
  var game = at_first_offer(which, seed, :escort)
  (before, waited) = (game.app, after_waiting(game))
  _ = game.play("b")
  expect losses(game.app.voyage) == losses(before.voyage)
  expect is_same(game.app, waited) or is_same(game.app, before)
}

// A narrow channel to the harbor, with one cell that hardens in about five seconds.
fn before_a_closing_gap(distances: [Int]) -> Game {
  var sea = Sea.new(60, 20, cell => {
    if cell == west(4) {
      :freezing(ice.thin_from)
    } else if cell.y == harbor.y {
      :pool
    } else {
      :land
    }
  })

  sea.cut(west(4).center(), 0.5)
  for _ in 0..96 { sea.freeze(Spell { toward: :east, force: :calm, frost: 40 }) }

  approach(sea, ships_at(distances)).game()
}

test "for two seconds the offer gives way to the name of the ship that wouldn't get in" {
  (distances, name) = each(([6, 19], "Bergen"), ([19, 6], "Aurora"))
  var game = before_a_closing_gap(distances)
  expect game.play("2").contains(offer)
  _ = game.play("b")
  for _ in 0..2 * ticks.per_second {
    screen = game.screen()
    expect screen.contains("Not yet: {name} would get stuck.") and not screen.contains("Refused")
    expect screen.contains("Chosen Bergen")
    expect_b_does_nothing(edit game)
    game.app.tick()
  }

  expect game.screen().contains(offer) and not game.screen().contains("Not yet")
}

test "b brings in ships that would be through a gap before it closes" {
  var game = before_a_closing_gap([6, 8])
  expect is_full_result(game.play("b"))
}

test "at 80 by 18, the offer is in view beside five ships in a channel that's closed" {
  var game = on_pack([10, 12, 14, 16, 18])
  game.app.tick()
  expect game.screen().lines()[14] == " A, B, C, D, E are in a channel that's closed.  {offer}"
}
