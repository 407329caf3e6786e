// Plays the game as a player does, by its keys and its screen. A Session runs the view with no
// terminal.
import extra/term_ui as ui
import extra/tui { Frame }
import ../app { App }
import ../freighter { ShipOrder }
import ../passage { Passage }
import ../ticks
import ../view
import ./pilot { Pilot }

pub data Game { app: App, session: ui.Session }

pub fn Game.at_briefing(seed: u32 = 1, first: Passage = :first_ice) -> Game {
  Game { app: App.new(seed, first), session: ui.Session.new((80, 24)) }
}

pub fn Game.new(seed: u32 = 1, first: Passage = :first_ice) -> Game {
  var game = Game.at_briefing(seed, first)
  _ = game.play("\r")
  game
}

pub fn Game.frame(edit self) -> Frame {
  @session.render((edit provider) => with ui.View = edit provider { view.show(edit @app) })
}

pub fn Game.screen(edit self) -> Text { @frame().text() }

// Types the keys, lets the time pass, and returns what's on the screen.
pub fn Game.play(edit self, keys: Str, seconds: Int = 0) -> Text {
  @session.send_keys(keys)
  for _ in 0..seconds * ticks.per_second {
    _ = @screen()
    @session.advance(ticks.period)
  }

  @screen()
}

// Lets a pilot sail for some ticks, without the cost of drawing them.
pub fn Game.skip(edit self, edit captain: Pilot, count: Int) {
  for _ in 0..count {
    for steering in captain.steering(@app.voyage) { @app.steer(steering) }
    @app.tick()
  }
}

// Reads the order of each ship at sea off her entry on the screen.
pub fn Game.orders(edit self) -> List<ShipOrder> { orders_on(@screen()) }

pub fn orders_on(screen: Str) -> List<ShipOrder> {
  screen.lines().last_items(3)[0].words().filter_map(word => order_for(word))
}

table order_for(word: Str) -> ShipOrder? {
  "FOLLOW" or "FOL" or "F" => :follow
  "HOLD" or "HLD" or "H"   => :hold
  "TOW" or "T"             => :tow
  else                     => none
}
