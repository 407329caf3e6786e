// A freighter shows the ice that's under her, and the signal names her, unless she's calling for
// help.
import random
import extra/tui { Frame }
import ../chart
import ../convoy { Convoy }
import ../freighter { ShipOrder }
import ../grid { Cell }
import ../ice { Surface }
import ../sea { Sea }
import ../testing/chart_reader { expect_true_chart }
import ../testing/game { Game }
import ../testing/last_stretch { on_pack }
import ../testing/stage { Stage, breeze_before, line_from }
import ../ticks
import ../voyage { Voyage }

fn Voyage.chart_text(self) -> Text {
  var frame = Frame.new((80, 12))
  chart.draw(edit frame, self)
  frame.text()
}

// Her cell was opened last, so the channel shuts ahead of her while she's still on a skin.
test "a freighter on closing ice is drawn as A:, until she calls for help" {
  berth = Cell { x: 1, y: 0 }
  var sea = Sea.new(20, 1, _ => :freezing(ice.thin_from))
  for x in 0..20 { sea.cut(Cell { x, y: 0 }.center(), 0.5) }
  wind = breeze_before(:gale)
  for _ in 0..3 * ticks.per_second { sea.freeze(wind.now) }
  sea.cut(berth.center(), 0.5)
  var voyage = Stage { sea, leader: Cell { x: 10, y: 0 }, convoy: line_from(berth), wind }.voyage()
  var seen = List<(Surface, Text)>()
  voyage.give_order(:hold)
  for _ in 0..40 * ticks.per_second {
    voyage.tick()
    shown = voyage.chart_text()
    drawn = ["A→", "A:", "A!"].first_where(glyphs => shown.contains(glyphs)) else "nothing"
    seen.push_unique((voyage.sea.surface(berth), drawn))
  }

  expect seen == [(:water, "A→"), (:slush, "A→"), (:skin, "A:"), (:skin, "A!"), (:thin, "A!")]
}

test "a ship that's holding on pack ice shows it, and her channel is said to be closed" {
  var game = on_pack([24])
  screen = game.play("h", 2)
  expect screen.contains("A▒") and screen.contains("Aurora is in a channel that's closed.")
}

test "when a channel hardens under the ships, they show its ice until they call or sail on" {
  var game = Game.new(5)
  _ = game.play("ww", 5)
  var screen = game.play("ss", 18)
  expect screen.contains("B:A:") and screen.contains("A, B are in a channel that's closing.")
  while not game.screen().contains("B░A:") {
    expect game.app.voyage.elapsed < 31 * ticks.per_second
    game.app.tick()
  }

  expect game.screen().contains("Bergen is in a channel that's closed.")
  screen = game.play("", 2)
  expect screen.contains("B!A░") and screen.contains("Bergen is cut off")
  expect game.play("ww", 2).contains("B!░░A→")
}

// A patchwork of every thickness of ice, with five ships astern of me, each under any order.
fn on_patchwork(edit rng: random.Rng) -> Game {
  thicknesses = [0, ice.slush_from, ice.skin_from, ice.thin_from, ice.pack_from]
  limits = List.filled_by(60 * 20, _ => thicknesses[rng.below(thicknesses.size)])
  sea = Sea.new(60, 20, cell => :freezing(limits[cell.y * 60 + cell.x]))
  (leader, harbor) = (Cell { x: 15, y: 10 }, Cell { x: 54, y: 10 })
  var game = Stage { sea, leader, convoy: Convoy.new(leader, 5), harbor }.game()
  for ship in 0..5 {
    game.app.choose(ship)
    game.app.give_order(ShipOrder.all[rng.below(3)])
  }

  game
}

// The signal that's due while no ship is calling. It names the ships that are on the worst ice.
fn channel_signal(voyage: Voyage) -> Text {
  (ships, sea) = (voyage.convoy.ships, voyage.sea)
  closed = ships.filter(ship => sea.surface(ship.cell) is :thin | :pack)
  closing = ships.filter(ship => sea.surface(ship.cell) is :skin)
  (named, state) = if closed.is_empty() { (closing, "closing") } else { (closed, "closed") }
  match named {
    [] => ""
    [ship] => " {ship.name} is in a channel that's {state}."
    else => " {named.map(ship => ship.letter()).join(", ")} are in a channel that's {state}."
  }
}

test "whatever ice a ship is on, and whatever her order, the chart and the signal tell of it" (
  seed: u32,
) {
  set_time_limit(120s)
  var rng = random.new(seed), game = on_patchwork(edit rng)
  game.session.resize((rng.between(80, 83), rng.between(18, 25)))
  for _ in 0..5 {
    (frame, now) = (game.frame(), game.app.voyage)
    _ = expect_true_chart(frame, now)
    signal = Text(frame.text().lines().last_items(4)[0])
    if now.convoy.ships.any(ship => ship.needs_help()) {
      expect signal.contains("SOS") or signal.contains("cut off")
    } else {
      expect signal == channel_signal(now)
    }

    for _ in 0..5 { game.app.tick() }
  }
}
