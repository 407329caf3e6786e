// These tests read the chart off the whole screen, and compare each cell with the sea.
import random
import ./breaker { Order }
import ./convoy { Convoy }
import ./floe { Floe }
import ./freighter { ShipOrder }
import ./testing/game { Game }
import ./ice { Surface }
import ./testing/lookout { Lookout }
import ./passage { Passage }
import ./testing/pilot { Pilot }
import ./testing/stage { Stage }

// The key in README.md, written out again so that a slip in look.stet can't change both.
table glyphs_for(surface: Surface, can_freeze: Bool) -> Str {
  :water    | true  => "  "
  :water    | false => "~ "
  :slush    | _     => "· "
  :skin     | _     => "::"
  :thin     | _     => "░░"
  :pack     | _     => "▒▒"
  :floe     | _     => "▓▓"
  :old_floe | _     => "██"
  :land     | _     => "^^"
}

// One column of one row of the screen.
data Spot { glyph: Char, style: Style }

// Nothing is drawn here, not even water.
const blank = Spot { glyph: ' ', style: Style {} }

// A row's runs leave out any blanks at its end.
fn spots_of(frame: Frame) -> List<List<Spot>> {
  frame.runs().map(runs => {
    var row =
      runs.flat_map(run => run.text.char_list().map(glyph => Spot { glyph, style: run.style }))
    row.grow_to(frame.columns, blank)
    row
  })
}

// Returns the cell at the top left, going by where the icebreaker is drawn.
fn corner_of(rows: [List<Spot>], breaker: Cell) -> Cell {
  for y, row in rows {
    column = row.find_where(spot => spot.glyph == '@') else continue
    expect column % 2 == 0
    return breaker.minus(Cell { x: column / 2, y })
  }

  panic("the icebreaker is on the chart")
}

// The ships, the quay and the markers are bold. No ice is.
fn is_label(spot: Spot) -> Bool { spot.style.bold }

// A ship or the quay is here.
fn is_occupied(voyage: Voyage, cell: Cell) -> Bool {
  along_quay = cell.minus(voyage.harbor)
  cell == voyage.breaker.cell()
    or voyage.convoy.cells().has(cell)
    or along_quay.y == 0 and 0 <= along_quay.x < 6
}

// The spot is in the top or bottom row, or in a label that reaches the cell at either side.
fn is_at_edge(rows: [List<Spot>], column: Int, y: Int) -> Bool {
  row = rows[y]
  last_cell = row.size / 2 * 2 - 2
  y == 0
    or y == rows.size - 1
    or row[..column].all(is_label)
    or row[min(column, last_cell)..last_cell + 1].all(is_label)
}

// Expects each cell to show its own surface, in its own colors, and any mark beside that. Returns
// the surfaces' glyphs that it saw. Half a cell at the right edge may be blank.
fn expect_true_chart(frame: Frame, voyage: Voyage) -> Set<Text> {
  rows = spots_of(frame)[2..frame.rows - 4]  // between the instruments
  corner = corner_of(rows, voyage.breaker.cell())
  var seen = Set<Text>(), dots = 0, labeled = 0
  for y, row in rows {
    expect row.size == frame.columns
    for column, spot in row {
      cell = corner.plus(Cell { x: column / 2, y })
      surface = voyage.sea.surface(cell)
      glyphs = glyphs_for(surface, voyage.sea.ground(cell) is :freezing(_))
      style = look.of_surface(surface).style
      threat = voyage.sea.threat(cell)
      if column % 2 == 0 and column == row.size - 1 and spot == blank { continue }
      if is_label(spot) {
        labeled += 1
        expect is_occupied(voyage, cell) or is_at_edge(rows, column, y)
      } else if spot.glyph == '•' {
        dots += 1
        expect column % 2 == 0 and spot.style.background == style.background and threat is none
      } else if column % 2 == 1 and threat is some(toward) {
        expect lookout.step_for(spot.glyph) == some(toward.step)
        expect spot.style.background == style.background
      } else {
        expect spot == Spot { glyph: glyphs.char_list()[column % 2], style }
        seen.add(glyphs)
      }
    }
  }

  // Little is hidden: a marker such as "←A 140" for each freighter, the quay and the icebreaker.
  expect dots <= 3 and labeled <= 6 * voyage.convoy.ships.size + 12 + 2
  expect_ships_in_place(rows, corner, voyage)
  seen
}

// Every ship at sea is drawn in her cell, or else has a marker.
fn expect_ships_in_place(rows: [List<Spot>], corner: Cell, voyage: Voyage) {
  for ship in voyage.convoy.ships {
    if not ship.is_at_sea() or ship.cell == voyage.breaker.cell() { continue }
    Cell { x, y } = ship.cell.minus(corner)
    if rows.get(y) is some(row) and row.slice(2 * x, 2 * x + 2) is some([letter, sign]) {
      expect ship.name.starts_with("{letter.glyph}")
      expect "{sign.glyph}" == sign_for(ship, voyage.sea.surface(ship.cell))
    } else {
      expect_marker(rows, ship.letter(), ship.cell.minus(voyage.breaker.cell()))
    }
  }
}

// Unless she's calling, a ship only hides water that isn't about to close.
fn sign_for(ship: Freighter, under: Surface) -> Text {
  if ship.needs_help() { return "!" }
  if under is :water | :slush { return ship.facing.arrow }
  "{glyphs_for(under, true).char_list()[1]}"
}

// A marker gives the distance, and the nearest of the eight arrows.
fn expect_marker(rows: [List<Spot>], name: Str, offset: Cell) {
  way = grid.vec(F64(offset.x), F64(offset.y))
  point = Compass.all.max_by(point => compass.toward(point.bearing()).dot(way)) else panic("eight")
  marker = "{point.arrow}{name} {grid.floor(way.length())}"
  expect rows.any(row => row.map(spot => "{spot.glyph}").join("").contains(marker))
}

test "through a whole voyage, each cell on the screen shows the surface that the ships meet" {
  set_time_limit(120s)
  var game = Game.new(1, :long_sound), captain = Pilot.new(:racer), seen = Set<Text>()
  sizes = [(80, 18), (80, 24), (121, 37), (300, 56)]
  for look_number in 0..200 {
    game.session.resize(sizes[look_number % sizes.size])
    seen.add_all(expect_true_chart(game.frame(), game.app.voyage))
    game.skip(edit captain, 37)
    if game.app.phase is :finished { break }
  }

  expect game.app.phase == :finished
  expect seen
    == Set.of(["  ", "~ ", "· ", "::", "░░", "▒▒", "▓▓", "██", "^^"].map(text => Text(text)))
}

test "wherever she steers, the chart shows the sea and every ship" (which: Passage, seed: u32) {
  set_time_limit(120s)
  var game = Game.new(seed, which), rng = random.new(seed)
  game.session.resize((rng.between(80, 83), rng.between(18, 25)))
  for _ in 0..3 { game.app.steer(:faster) }
  for _ in 0..15 {
    turn = if rng.chance(0.5) { Order.port } else { :starboard }
    for _ in 0..rng.below(5) { game.app.steer(turn) }
    game.app.give_order(if rng.chance(0.3) { :hold } else { :follow })
    for _ in 0..15 { game.app.tick() }
    _ = expect_true_chart(game.frame(), game.app.voyage)
  }
}

test "markers stay at the edge, and hide neither a ship nor each other" (seed: u32) {
  var rng = random.new(seed), frame = Frame.new((rng.between(80, 83), rng.between(12, 19)))
  focus = Cell { x: frame.columns / 4, y: frame.rows / 2 }
  camera = Camera { corner: Cell { x: 0, y: 0 }, focus }

  // A convoy that's strung out across some part of the edge, with the harbor beyond it.
  way = compass.toward(360.0 * rng.float())
  var reach = 0.0
  while camera.shows(frame, Cell.containing(focus.center() + way * reach)) { reach += 1.0 }
  first = reach + F64(rng.between(-4, 2))
  cells = List.filled_by(6, i => Cell.containing(focus.center() + way * (first + 1.5 * F64(i))))

  in_sight = cells.filter(cell => camera.shows(frame, cell)) + [focus]
  var taken = Set.of(in_sight)
  for cell in in_sight {
    camera.put(edit frame, cell, Look { glyphs: "##", style: Style {} })
  }

  beyond = ["A", "B", "C", "D", "E", "Harbor"].last_items(7 - in_sight.size)
  sea = Sea.new(42, 19, _ => :pool)
  for i, name in beyond {
    point_to(edit frame, camera, sea, cells[in_sight.size - 1 + i], name, look.harbor, edit taken)
  }

  rows = spots_of(frame)
  expect frame.text().count("##") == in_sight.size
  for i, name in beyond {
    expect_marker(rows, name, cells[in_sight.size - 1 + i].minus(focus))
  }

  for y, row in rows {
    for column, spot in row { expect not is_label(spot) or is_at_edge(rows, column, y) }
  }
}

test "the legend and the briefing give each kind of ice its own glyphs" {
  var game = Game.at_briefing()
  screen = game.screen()
  expect screen.contains(
    " ~  pool  ·  slush  :: closing  ░░ thin  ▒▒ pack  ▓▓ floe 10kn  ██ old floe 12kn"
  )
  expect screen.contains("· :: Freighters can pass") and screen.contains("░░▒▒ Stops freighters")
  expect screen.contains("▓▓██ Drifting floes")
}

test "the legend and both cards explain the mark, and fit the smallest screen" {
  var game = Game.at_briefing(1, each(Passage.all))
  game.session.resize((80, 18))
  guide = "⇑⇒⇓⇐ Still open, but a floe is coming the way the arrow points."
  for (keys, last_line) in [("", "Enter: cast off    q: quit"), ("\rp", "Enter or p: sail on")] {
    card = game.play(keys)
    expect [guide, "╭ Icebreaker Convoy", last_line, "─╯"].all(words => card.contains(words))
  }

  expect game.play("p").lines()[17]
    == " ⇓ floe coming │ ←→↑↓:helm 1-5:ship 0:all h:hold f:follow t:tow p:pause q:quit"
}

test "the convoy stays in sight on the chart's bottom row while an impact is reported" {
  var game = Game.new()
  screen = game.play("haaaaww", 8)
  expect screen.contains("Only grinding at this speed")
  expect screen.lines()[19].contains("B→~ A→")
}

test "a ship's marker keeps out of the channel that the others are sailing down" {
  set_time_limit(120s)
  var game = Game.new(7, :polar_night), captain = Pilot.new(:racer)
  game.skip(edit captain, 1_060)
  screen = game.screen()
  expect screen.lines().find_where(line => line.contains("↖D 13 ↖B 12 ↖A 11 C↘↖E 14")) == some(2)
}

// Lets a tick pass, and shows the lookout what's then on the screen.
fn Game.tick_watched(edit self, edit watcher: Lookout) {
  @app.tick()
  frame = @frame()
  rows = spots_of(frame)[2..frame.rows - 4]
  corner = corner_of(rows, @app.voyage.breaker.cell())
  watcher.watch(@app.voyage.sea, @app.voyage.convoy.cells(), cell => {
    Cell { x, y } = cell.minus(corner)
    row = try rows.get(y)

    // A cell is in sight if any of it is drawn.
    left = try row.get(2 * x)
    if left == blank { none } else { (row.get(2 * x + 1) else left).glyph }
  })
}

test "a cell shows a mark for the two seconds before a floe covers it" {
  set_time_limit(120s)
  (seed, which, seconds) = each((u32(4), Passage.long_sound, 30), (8, :polar_night, 60))
  var game = Game.new(seed, which), watcher = Lookout.new(game.app.voyage.sea), had_gale = false
  _ = game.play("ww")
  for _ in 0..seconds * ticks.per_second {
    game.tick_watched(edit watcher)
    if game.app.voyage.weather.now.force is :gale { had_gale = true }
  }

  expect not watcher.covered.is_empty() and had_gale == (which == :polar_night)
}

test "wherever she steers, no water on the screen closes unannounced" (which: Passage, seed: u32) {
  set_time_limit(120s)
  var game = Game.new(seed, which), rng = random.new(seed), captain = Pilot.new(:racer)
  game.session.resize((rng.between(80, 83), rng.between(18, 25)))
  var watcher = Lookout.new(game.app.voyage.sea)
  for tick in 0..300 {
    for order in captain.orders(game.app.voyage) { game.app.steer(order) }
    if rng.chance(0.2) { game.app.steer(Order.all[rng.below(4)]) }
    if tick % 30 == 0 {
      game.app.give_order(if rng.chance(0.3) { :hold } else { :follow })
    }

    game.tick_watched(edit watcher)
  }
}

test "when a channel hardens under the ships, they show its ice until they call or sail on" {
  var game = Game.new(5)
  _ = game.play("ww", 5)
  var screen = game.play("ss", 18)
  expect screen.contains("B:A:") and screen.contains("A, B are in a channel that's closing.")
  while not game.screen().contains("B░A:") {
    expect game.app.voyage.elapsed < 31 * ticks.per_second
    game.app.tick()
  }

  expect game.screen().contains("Bergen is in a channel that's closed.")
  screen = game.play("", 2)
  expect screen.contains("B!A░") and screen.contains("Bergen is cut off")
  expect game.play("ww", 2).contains("B!░░A→")
}

// A patchwork of every thickness of ice, with five ships astern of me, each under any order.
fn on_patchwork(edit rng: random.Rng) -> Game {
  thicknesses = [0, ice.slush_from, ice.skin_from, ice.thin_from, ice.pack_from]
  limits = List.filled_by(60 * 20, _ => thicknesses[rng.below(thicknesses.size)])
  sea = Sea.new(60, 20, cell => :freezing(limits[cell.y * 60 + cell.x]))
  (leader, harbor) = (Cell { x: 15, y: 10 }, Cell { x: 54, y: 10 })
  var game = Stage { sea, leader, convoy: Convoy.new(leader, 5), harbor }.game()
  for ship in 0..5 {
    game.app.choose(ship)
    game.app.give_order(ShipOrder.all[rng.below(3)])
  }

  game
}

// The signal that's due while no ship is calling. It names the ships that are on the worst ice.
fn channel_signal(voyage: Voyage) -> Text {
  (ships, sea) = (voyage.convoy.ships, voyage.sea)
  closed = ships.filter(ship => sea.surface(ship.cell) is :thin | :pack)
  closing = ships.filter(ship => sea.surface(ship.cell) is :skin)
  (named, state) = if closed.is_empty() { (closing, "closing") } else { (closed, "closed") }
  match named {
    [] => ""
    [ship] => " {ship.name} is in a channel that's {state}."
    else => " {named.map(ship => ship.letter()).join(", ")} are in a channel that's {state}."
  }
}

test "whatever ice a ship is on, and whatever her order, the chart and the signal tell of it" (
  seed: u32,
) {
  set_time_limit(120s)
  var rng = random.new(seed), game = on_patchwork(edit rng)
  game.session.resize((rng.between(80, 83), rng.between(18, 25)))
  for _ in 0..5 {
    (frame, now) = (game.frame(), game.app.voyage)
    _ = expect_true_chart(frame, now)
    signal = Text(frame.text().lines().last_items(4)[0])
    if now.convoy.ships.any(ship => ship.needs_help()) {
      expect signal.contains("SOS") or signal.contains("cut off")
    } else {
      expect signal == channel_signal(now)
    }

    for _ in 0..5 { game.app.tick() }
  }
}

test "on a screen of any size, floes that drift across its edges mark all the water that it shows" (
  seed: u32,
) {
  set_time_limit(120s)
  var rng = random.new(seed), sea = Sea.new(70, 30, _ => :pool)
  for _ in 0..200 {
    cell = Cell { x: rng.below(70), y: rng.below(30) }
    if cell.y != 15 { sea.add_floe(Floe { cells: [cell], surface: :floe }) }
  }

  (leader, harbor) = (Cell { x: 35, y: 15 }, Cell { x: 99, y: 15 })
  var game = Stage { sea, leader, convoy: Convoy.new(leader, 1), harbor }.game()
  game.session.resize((2 * rng.between(40, 50) + each(0, 1), rng.between(18, 30)))
  var watcher = Lookout.new(game.app.voyage.sea)
  for _ in 0..10 * ticks.per_second { game.tick_watched(edit watcher) }
  expect not watcher.covered.is_empty()
}
