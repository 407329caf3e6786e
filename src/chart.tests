// The chart shows the sea and every ship. rules/ has the tests of marks and of the ice under a
// ship.
import random
import ./breaker { Steering }
import ./passage { Passage }
import ./testing/chart_reader { expect_marker, expect_true_chart, is_at_edge, is_label, spots_of }
import ./testing/game { Game }
import ./testing/pilot { Pilot }

test "through a whole voyage, each cell on the screen shows the surface that the ships meet" {
  set_time_limit(120s)
  var game = Game.new(1, :long_sound), captain = Pilot.new(:racer), seen = Set<Text>()
  sizes = [(80, 18), (80, 24), (121, 37), (300, 56)]
  for look_number in 0..200 {
    game.session.resize(sizes[look_number % sizes.size])
    seen.add_all(expect_true_chart(game.frame(), game.app.voyage))
    game.skip(edit captain, 37)
    if game.app.phase is :finished { break }
  }

  expect game.app.phase == :finished
  expect seen
    == Set.of(["  ", "~ ", "· ", "::", "░░", "▒▒", "▓▓", "██", "^^"].map(text => Text(text)))
}

test "wherever she steers, the chart shows the sea and every ship" (which: Passage, seed: u32) {
  set_time_limit(120s)
  var game = Game.new(seed, which), rng = random.new(seed)
  game.session.resize((rng.between(80, 83), rng.between(18, 25)))
  for _ in 0..3 { game.app.steer(:faster) }
  for _ in 0..15 {
    turn = if rng.chance(0.5) { Steering.port } else { :starboard }
    for _ in 0..rng.below(5) { game.app.steer(turn) }
    game.app.give_order(if rng.chance(0.3) { :hold } else { :follow })
    for _ in 0..15 { game.app.tick() }
    _ = expect_true_chart(game.frame(), game.app.voyage)
  }
}

test "markers stay at the edge, and hide neither a ship nor each other" (seed: u32) {
  var rng = random.new(seed), frame = Frame.new((rng.between(80, 83), rng.between(12, 19)))
  focus = Cell { x: frame.columns / 4, y: frame.rows / 2 }
  camera = Camera { corner: Cell { x: 0, y: 0 }, focus }

  // A convoy that's strung out across some part of the edge, with the harbor beyond it.
  way = compass.toward(360.0 * rng.float())
  var reach = 0.0
  while camera.shows(frame, Cell.containing(focus.center() + way * reach)) { reach += 1.0 }
  first = reach + F64(rng.between(-4, 2))
  cells = List.filled_by(6, i => Cell.containing(focus.center() + way * (first + 1.5 * F64(i))))

  in_sight = cells.filter(cell => camera.shows(frame, cell)) + [focus]
  var taken = Set.of(in_sight)
  for cell in in_sight {
    camera.put(edit frame, cell, Look { glyphs: "##", style: Style {} })
  }

  beyond = ["A", "B", "C", "D", "E", "Harbor"].last_items(7 - in_sight.size)
  sea = Sea.new(42, 19, _ => :pool)
  for i, name in beyond {
    point_to(edit frame, camera, sea, cells[in_sight.size - 1 + i], name, look.harbor, edit taken)
  }

  rows = spots_of(frame)
  expect frame.text().count("##") == in_sight.size
  for i, name in beyond {
    expect_marker(rows, name, cells[in_sight.size - 1 + i].minus(focus))
  }

  for y, row in rows {
    for column, spot in row { expect not is_label(spot) or is_at_edge(rows, column, y) }
  }
}

test "the legend and the briefing give each kind of ice its own glyphs" {
  var game = Game.at_briefing()
  screen = game.screen()
  expect screen.contains(
    " ~  pool  ·  slush  :: closing  ░░ thin  ▒▒ pack  ▓▓ floe 10kn  ██ old floe 12kn"
  )
  expect screen.contains("· :: Freighters can pass") and screen.contains("░░▒▒ Stops freighters")
  expect screen.contains("▓▓██ Drifting floes")
}

test "the legend and both cards explain the mark, and fit the smallest screen" {
  var game = Game.at_briefing(1, each(Passage.all))
  game.session.resize((80, 18))
  guide = "⇑⇒⇓⇐ Still open, but a floe is coming the way the arrow points."
  for (keys, last_line) in [("", "Enter: cast off    q: quit"), ("\rp", "Enter or p: sail on")] {
    card = game.play(keys)
    expect [guide, "╭ Icebreaker Convoy", last_line, "─╯"].all(words => card.contains(words))
  }

  expect game.play("p").lines()[17]
    == " ⇓ floe coming │ ←→↑↓:helm 1-5:ship 0:all h:hold f:follow t:tow p:pause q:quit"
}

test "the convoy stays in sight on the chart's bottom row while an impact is reported" {
  var game = Game.new()
  screen = game.play("haaaaww", 8)
  expect screen.contains("Only grinding at this speed")
  expect screen.lines()[19].contains("B→~ A→")
}

test "a ship's marker keeps out of the channel that the others are sailing down" {
  set_time_limit(120s)
  var game = Game.new(7, :polar_night), captain = Pilot.new(:racer)
  game.skip(edit captain, 1_060)
  screen = game.screen()
  expect screen.lines().find_where(line => line.contains("↖D 13 ↖B 12 ↖A 11 C↘↖E 14")) == some(2)
}
