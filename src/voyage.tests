// These tests play whole voyages.
import extra/tui { Frame }
import ./bridge
import ./chart
import ./floe { Floe }
import ./ice { Surface }
import ./testing/lookout { Lookout }
import ./testing/pilot { Habit, Pilot }
import ./testing/readings { has_alarm, instruments, losses, text_of }
import ./testing/rescuer
import ./testing/stage {
  Stage, blowing, breeze_before, in_thin_ice, line_from, middle, narrow_channel, sail_for,
}
import ./weather { Force }

// Sails until the voyage is over, and returns it with the number of ticks that a ship was beset.
fn sail(which: Passage, seed: u32, habit: Habit) -> (Voyage, Int) {
  var voyage = Voyage.new(which, seed), captain = Pilot.new(habit), beset_ticks = 0
  while not voyage.is_over() {
    expect voyage.elapsed < 600 * ticks.per_second
    captain.command(edit voyage)
    voyage.tick()
    expect_nothing_overlaps(voyage)
    if has_alarm(voyage) { beset_ticks += 1 }
  }

  (voyage, beset_ticks)
}

fn expect_nothing_overlaps(voyage: Voyage) {
  ships = voyage.convoy.cells()
  expect Set.of(ships).size == ships.size
  for cell in ships + [voyage.breaker.cell()] {
    expect voyage.sea.surface(cell) is not :floe | :old_floe | :land
  }
}

// The chart shows each floe where it is, no floe is on another, and it shows no others.
fn expect_floes_are_charted(sea: Sea) {
  for floe in sea.floes {
    expect floe.cells.all(cell => sea.surface(cell) == floe.surface)
  }

  expect surfaces(sea).count(surface => surface is :floe | :old_floe)
    == sea.floes.sum(floe => floe.cells.size)
}

fn surfaces(sea: Sea) -> List<Surface> {
  List.filled_by(sea.width() * sea.height(), i => sea.surface(Cell {
    x: i % sea.width(),
    y: i / sea.width(),
  }))
}

fn Voyage.has_every_ship_in(self) -> Bool { @convoy.ships.all(ship => ship.activity is :delivered) }

test "a careful escort can bring every ship in, on every voyage" {
  set_time_limit(120s)
  (voyage, _) = sail(each(Passage.all), each(0, 1), :escort)
  expect voyage.has_every_ship_in()
  expect_floes_are_charted(voyage.sea)
}

test "racing ahead gets ships beset, and turning back saves them but not all their cargo" {
  set_time_limit(120s)
  (voyage, beset_ticks) = sail(each(Passage.long_sound, :gale_reach), each(0, 1, 2), :racer)
  expect beset_ticks > 0 and voyage.has_every_ship_in()
  expect voyage.convoy.delivered() < voyage.convoy.loaded()
  expect_floes_are_charted(voyage.sea)
}

// The rescuer takes the helm some seconds after the alarm, and keeps it until no ship is beset.
fn Voyage.answer_alarm(edit self, seconds: Int = 1) {
  sounded = @elapsed
  while has_alarm(self) {
    expect @elapsed < sounded + 300 * ticks.per_second
    if @elapsed >= sounded + seconds * ticks.per_second {
      for order in rescuer.orders(self) { @steer(order) }
    }

    // The rescuer never backs off, so its rescues are only fair if the player isn't told to.
    advice = text_of(bridge.impact_report(self) else [])
    expect not advice.contains("astern")
    @tick()
  }
}

test "racing ahead, and going straight back at each alarm, brings every ship in on every voyage" {
  set_time_limit(120s)
  var voyage = Voyage.new(each(Passage.all), each(0, 6, 13)), captain = Pilot.new(:racer)
  var alarms = 0
  while not voyage.is_over() {
    expect voyage.elapsed < 900 * ticks.per_second
    captain.command(edit voyage)
    voyage.tick()
    if has_alarm(voyage) {
      alarms += 1
      voyage.answer_alarm()
    }
  }

  expect alarms > 0 and voyage.has_every_ship_in()
}

// The rescuer isn't perfect, so if this fails, see whether other steering saves them, as below.
test "the first ships that a racer leaves behind can be saved" (which: Passage, seed: u32) {
  set_time_limit(120s)
  var voyage = Voyage.new(which, seed), captain = Pilot.new(:racer)
  while not has_alarm(voyage) and not voyage.is_over() {
    captain.command(edit voyage)
    voyage.tick()
  }

  voyage.answer_alarm()
  expect losses(voyage) == 0
}

// Lets the pilot sail the last voyage until it ends or a ship is lost. At each alarm, it expects
// that the rescuer would have freed every ship from there.
fn sail_with_second_opinion(seed: u32, habit: Habit) -> Voyage {
  var voyage = Voyage.new(:polar_night, seed), captain = Pilot.new(habit)
  while losses(voyage) == 0 and not voyage.is_over() {
    was_quiet = not has_alarm(voyage)
    captain.command(edit voyage)
    voyage.tick()
    if was_quiet and has_alarm(voyage) {
      var answered = copy voyage
      answered.answer_alarm()
      expect losses(answered) == 0
    }
  }

  voyage
}

// With seed 21 it keeps backing off from floes. With seed 22 it keeps running aground too.
test "where the pilot loses ships, a better captain could have saved them in the time shown" {
  set_time_limit(120s)
  (seed, habit) = each((u32(21), Habit.escort), (21, :racer), (22, :escort))
  expect losses(sail_with_second_opinion(seed, habit)) > 0
}

// Lets the pilot sail up to the alarm that sounds at this tick.
fn at_alarm(which: Passage, seed: u32, habit: Habit, tick: Int) -> Voyage {
  var voyage = Voyage.new(which, seed), captain = Pilot.new(habit)
  while voyage.elapsed < tick {
    captain.command(edit voyage)
    voyage.tick()
  }

  expect has_alarm(voyage)
  voyage
}

// At the alarm after 27 seconds, the rescuer has only six to spare.
test "there's still time when a gale drives floes into the way after the alarm" {
  set_time_limit(120s)
  expect at_alarm(:polar_night, 653, :racer, 275).weather.now.force == :gale
  expect sail_with_second_opinion(653, :racer).has_every_ship_in()
}

// With the one above, these are the closest calls in the survey that README.md gives.
test "a captain who turns back at once saves the ships, even with only seconds to spare" {
  set_time_limit(120s)
  (which, seed, habit, alarm) = each(
    (Passage.gale_reach, u32(97), Habit.racer, 979),
    (:polar_night, 53, :escort, 985),
    (:polar_night, 64, :racer, 259),
    (:polar_night, 387, :racer, 241),
    (:polar_night, 606, :escort, 1_068),
    (:polar_night, 768, :racer, 1_259),
    (:polar_night, 829, :racer, 1_838),
  )

  var voyage = at_alarm(which, seed, habit, alarm)
  voyage.answer_alarm()
  expect losses(voyage) == 0
}

// These are all the alarms at which the rescuer lost a ship, in that survey. Its way changes as the
// floes move, and it can waste its time between two of them.
test "where the rescuer loses a ship, it saves her if it takes the helm sooner" {
  set_time_limit(120s)
  (seed, alarm) = each((u32(69), 2_597), (73, 990), (820, 1_021))
  var late = at_alarm(:polar_night, seed, :racer, alarm), prompt = copy late
  late.answer_alarm(3)
  prompt.answer_alarm(1)
  expect losses(late) > 0 and losses(prompt) == 0
}

test "a convoy that's deserted is crushed, and scores nothing" {
  set_time_limit(120s)
  (voyage, beset_ticks) = sail(:first_ice, 0, :deserter)
  expect voyage.convoy.ships.all(ship => ship.activity is :crushed)
  expect voyage.convoy.delivered() == 0 and beset_ticks >= 20 * ticks.per_second
}

test "under any orders, nothing overlaps, and water shows a skin before it closes" (seed: u32) {
  set_time_limit(120s)
  var voyage = Voyage.new(:polar_night, seed), rng = random.new(seed)
  for _ in 0..3 { voyage.steer(:faster) }
  var before = surfaces(voyage.sea)
  for _ in 0..40 {
    voyage.steer(Order.all[rng.below(4)])
    voyage.steer(:faster)
    voyage.give_order(if rng.chance(0.2) { :hold } else { :follow })
    for _ in 0..ticks.per_second {
      voyage.tick()
      expect_nothing_overlaps(voyage)
    }

    after = surfaces(voyage.sea)
    for i, surface in before {
      expect not (surface is :water | :slush and after[i] is :thin | :pack)
    }

    before = after
  }

  expect_floes_are_charted(voyage.sea)
}

// The pilot splits floes and opens water, the convoy stops and starts, and the first shift of the
// wind is mostly to a gale.
test "no water anywhere closes without its warning, by frost or by floe" (seed: u32) {
  set_time_limit(120s)
  var voyage = Voyage.new(:polar_night, seed), rng = random.new(seed)
  var captain = Pilot.new(:racer), watcher = Lookout.new(voyage.sea)
  for tick in 0..350 {
    captain.command(edit voyage)
    if tick % 30 == 0 {
      voyage.give_order(if rng.chance(0.3) { :hold } else { :follow })
    }

    voyage.tick_watched(edit watcher)
  }

  expect not watcher.covered.is_empty()
}

// A fresh channel, a floe and a freighter that's frozen in, in a breeze with `force` to come.
fn under_forecast(force: Force) -> Voyage {
  var sea = Sea.new(40, 24, _ => :freezing(ice.thin_from))
  for x in 10..20 { sea.cut(Cell { x, y: 4 }.center(), 1.2) }
  sea.add_floe(Floe { cells: grid.cells_within(grid.vec(20.0, 14.0), 2.3), surface: :floe })
  Stage {
    sea,
    leader: Cell { x: 20, y: 4 },
    convoy: line_from(Cell { x: 3, y: 4 }),
    wind: breeze_before(force),
    harbor: Cell { x: 38, y: 4 },
  }.voyage()
}

test "a forecast does nothing to the ice or the ships until its time is up" {
  var one = under_forecast(:strong), other = under_forecast(:gale)
  for _ in 0..199 {
    one.tick()
    other.tick()
    expect one.sea == other.sea and one.convoy == other.convoy
  }

  expect one.convoy.ships[0].activity is :beset(_) and one.sea.floes[0].center().x > 23.0
  one.tick()
  other.tick()
  expect one.sea != other.sea
}

fn Voyage.tick_watched(edit self, edit watcher: Lookout) {
  @tick()
  watcher.survey(@sea, @convoy.cells() + [@breaker.cell()])
}

test "in a gale, the pieces of a split floe mark the crack before they close it" {
  var sea = Sea.new(60, 40, _ => :freezing(ice.thin_from))
  sea.add_floe(Floe { cells: grid.cells_within(grid.vec(20.5, 18.5), 4.5), surface: :floe })
  var voyage = Stage {
    sea,
    leader: Cell { x: 8, y: 20 },
    convoy: line_from(Cell { x: 1, y: 1 }),
    wind: blowing(:south, :gale),
  }.voyage()

  var watcher = Lookout.new(voyage.sea), whole = List<Cell>()
  for _ in 0..3 { voyage.steer(:faster) }
  while voyage.recent_impact() is not :split {
    expect voyage.elapsed < 10 * ticks.per_second
    whole = voyage.sea.floes[0].cells
    voyage.tick_watched(edit watcher)
  }

  crack = whole.filter(cell => voyage.sea.surface(cell) != :floe)
  expect voyage.sea.floes.size == 2
  for _ in 0..12 * ticks.per_second { voyage.tick_watched(edit watcher) }
  expect voyage.breaker.cell().x > 30 and crack.any(cell => watcher.covered.has(cell))
}

// A channel one cell wide along row 10, which never freezes, with a floe on its north side.
fn floe_beside_channel() -> Sea {
  var sea = narrow_channel()
  sea.add_floe(Floe { cells: grid.cells_within(grid.vec(10.5, 8.5), 1.5), surface: :floe })
  sea
}

test "when a freighter leaves a floe that was pressing on her, her cell is marked before it's taken" {
  berth = Cell { x: 11, y: 10 }
  var voyage = Stage {
    sea: floe_beside_channel(),
    leader: Cell { x: 30, y: 10 },
    convoy: line_from(berth),
    wind: blowing(:south, :gale),
  }.voyage()

  var watcher = Lookout.new(voyage.sea)
  voyage.give_order(:hold)
  for _ in 0..each(80..95) { voyage.tick_watched(edit watcher) }
  expect voyage.convoy.cells() == [berth] and watcher.covered.is_empty()

  voyage.give_order(:follow)
  for _ in 0..5 * ticks.per_second { voyage.tick_watched(edit watcher) }
  expect watcher.covered.has(berth)
}

// Returns a voyage in which the channel has just been marked, with the freighter holding beside it.
fn just_marked(leader: Cell) -> Voyage {
  var voyage = Stage {
    sea: floe_beside_channel(),
    leader,
    convoy: line_from(Cell { x: 8, y: 10 }),
    wind: blowing(:south, :strong),
  }.voyage()

  voyage.give_order(:hold)
  while voyage.sea.threat(Cell { x: 9, y: 10 }) is none { voyage.tick() }
  voyage
}

test "a freighter sails into marked water at her usual pace, and doesn't call for help" {
  var voyage = just_marked(Cell { x: 30, y: 10 })
  voyage.give_order(:follow)
  for tick in 1..=36 {
    voyage.tick()
    ship = voyage.convoy.ships[0]
    expect ship.activity == :under_way and ship.cell == Cell { x: 8 + tick / 6, y: 10 }
  }
}

test "the icebreaker sails through marked water just as through any other" {
  leader = Cell { x: 7, y: 10 }
  var voyage = just_marked(leader)
  var unmarked = Stage {
    sea: floe_beside_channel(),
    leader,
    convoy: voyage.convoy,
    wind: blowing(:south, :calm),
  }.voyage()

  for _ in 0..3 * ticks.per_second {
    voyage.steer(:faster)
    unmarked.steer(:faster)
    voyage.tick()
    unmarked.tick()
    expect voyage.breaker == unmarked.breaker
  }

  expect voyage.breaker.cell().x > 11
}

test "a floe that's waiting on a skin doesn't take it in the very tick that it hardens" {
  var sea = Sea.new(20, 20, cell => if cell.y == 1 { :pool } else { :freezing(ice.thin_from) })
  ahead = Cell { x: 10, y: 10 }
  sea.cut(ahead.center(), 0.5)
  wind = blowing(:south, :gale)
  for _ in 0..45 { sea.freeze(wind.now) }
  sea.add_floe(Floe { cells: grid.cells_within(grid.vec(10.5, 8.5), 1.5), surface: :floe })
  var voyage = Stage {
    sea,
    leader: Cell { x: 4, y: 1 },
    convoy: line_from(Cell { x: 1, y: 1 }),
    wind,
  }.voyage()

  var marked = 0
  while voyage.sea.surface(ahead).is_open {
    voyage.tick()
    if voyage.sea.threat(ahead) is not none { marked += 1 }
  }

  expect 0 < marked < 20 and voyage.sea.surface(ahead) == :thin
}

test "a pool never freezes, but ice closes round a ship in a small one, and floes drift into any" {
  puddle = Cell { x: 5, y: 5 }
  var sea = Sea.new(40, 30, cell => {
    if cell == puddle or cell.y >= 15 { :pool } else { :freezing(ice.thin_from) }
  })

  sea.cut(puddle.center(), 2.0)
  sea.add_floe(Floe { cells: grid.cells_within(grid.vec(20.5, 12.5), 1.5), surface: :floe })
  var voyage = Stage {
    sea,
    leader: Cell { x: 35, y: 25 },
    convoy: line_from(puddle),
    wind: blowing(:south, :gale),
  }.voyage()

  voyage.give_order(:hold)
  while not has_alarm(voyage) {
    expect voyage.elapsed < 300 * ticks.per_second
    voyage.tick()
  }

  expect voyage.sea.surface(puddle) == :water
  expect voyage.sea.floes[0].cells.any(cell => voyage.sea.ground(cell) is :pool)
}

fn Voyage.chart_text(self) -> Text {
  var frame = Frame.new((80, 12))
  chart.draw(edit frame, self)
  frame.text()
}

// Her cell was opened last, so the channel shuts ahead of her while she's still on a skin.
test "a freighter on closing ice is drawn as A:, until she calls for help" {
  berth = Cell { x: 1, y: 0 }
  var sea = Sea.new(20, 1, _ => :freezing(ice.thin_from))
  for x in 0..20 { sea.cut(Cell { x, y: 0 }.center(), 0.5) }
  wind = breeze_before(:gale)
  for _ in 0..3 * ticks.per_second { sea.freeze(wind.now) }
  sea.cut(berth.center(), 0.5)
  var voyage = Stage { sea, leader: Cell { x: 10, y: 0 }, convoy: line_from(berth), wind }.voyage()
  var seen = List<(Surface, Text)>()
  voyage.give_order(:hold)
  for _ in 0..40 * ticks.per_second {
    voyage.tick()
    shown = voyage.chart_text()
    drawn = ["A→", "A:", "A!"].first_where(glyphs => shown.contains(glyphs)) else "nothing"
    seen.push_unique((voyage.sea.surface(berth), drawn))
  }

  expect seen == [(:water, "A→"), (:slush, "A→"), (:skin, "A:"), (:skin, "A!"), (:thin, "A!")]
}

test "near the harbor my tow casts off and docks, and the others still hold" {
  (leader, harbor) = (Cell { x: 8, y: 10 }, Cell { x: 39, y: 10 })
  var voyage =
    Stage { sea: narrow_channel(), leader, convoy: Convoy.new(leader, 3), harbor }.voyage()
  voyage.give_order(:tow)
  voyage.give_order(:hold)
  for _ in 0..3 { voyage.steer(:faster) }
  while voyage.convoy.towed() is not none { voyage.tick() }
  expect voyage.convoy.ships[0].cell.x == 18 and voyage.recent_parting() is none

  sail_for(edit voyage, 20)
  expect voyage.convoy.delivered() == 800 and voyage.convoy.cells().map(cell => cell.x) == [4, 2]
  expect instruments(voyage).contains(" A 800 t in      B 1000 t HOLD   C 1200 t HOLD")
  expect bridge.order(voyage.convoy, none)[1].text == " HOLD "
}

test "a captain who turns back at once with a ship in tow saves the ones that were left holding" {
  set_time_limit(120s)
  var stage = Stage { ..in_thin_ice(), convoy: Convoy.new(middle, 2) }
  stage.sea.cut(middle.center(), 6.0)
  var voyage = stage.voyage()
  voyage.give_order(:tow)
  voyage.give_order(:hold)
  for _ in 0..3 { voyage.steer(:faster) }
  while not has_alarm(voyage) { voyage.tick() }
  expect voyage.breaker.cell().x > middle.x + 40 and voyage.convoy.ships[0].is_in_tow()
  voyage.answer_alarm()
  expect losses(voyage) == 0 and voyage.convoy.ships[0].is_in_tow()
}
