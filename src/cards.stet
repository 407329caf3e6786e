// The cards that cover the chart while the clock is stopped.
import extra/term_ui as ui
import extra/tui { Run }
import ./app { App }
import ./compass { Compass }
import ./freighter { Freighter }
import ./ice { Surface }
import ./look
import ./passage { Passage }
import ./wording { strong }

const ice_guide: [([Surface; 2], Str); 3] = [
  ([:slush, :skin], "Freighters can pass. The skin (::) is about to close."),
  ([:thin, :pack], "Stops freighters. You cut it at any speed."),
  ([:floe, :old_floe], "Drifting floes. Ram or avoid. With a tow you make 10 knots at most."),
]

const order_guide: [(Str, Str); 3] = [
  ("1-5", "Choose one ship for your next order. 0 drops the choice."),
  ("h f", "Hold or follow. With no choice, all but your tow obey."),
  ("t", "Tow a ship within 3 steps, at 4 knots or less, or cast off."),
]

pub fn title(app: App) -> Text {
  pause = if app.phase is :paused { " · Paused" } else { "" }
  "Icebreaker Convoy · {app.passage.number()} of {Passage.all.size} · {passage.plan(app.passage).title}{pause}"
}

pub fn briefing(app: App) {
  convoy = app.voyage.convoy
  ui.text(
    "Lead {convoy.ships.size} freighters and their {convoy.loaded().with_commas()} tons of cargo east to the harbor. {passage.plan(app.passage).advice}"
  )
  guide()
  ui.label("Enter: cast off    q: quit", style: strong)
}

pub fn paused() {
  guide()
  ui.label("Enter or p: sail on    r: start this voyage again    q: quit", style: strong)
}

fn guide() {
  ui.column(() => {
    for (surfaces, meaning) in ice_guide {
      swatches = surfaces.map(surface => look.of_surface(surface).run())
      ui.styled_text(swatches + [Run { text: " {meaning}" }])
    }

    water = look.of_surface(:water)
    marks = [Compass.north, :east, :south, :west].map(toward => look.of_mark(toward, water).run())
    ui.styled_text(
      marks + [Run { text: " Still open, but a floe is coming the way the arrow points." }]
    )
    ui.styled_text([
      Run { text: "@→", style: look.breaker },
      Run { text: "   You. Sail alongside a beset ship before she's crushed." },
    ])
  })

  ui.column(
    () => for (keys, meaning) in order_guide {
      ui.styled_text([Run { text: keys.pad_end(5), style: strong }, Run { text: meaning }])
    }
  )
}

pub fn result(app: App) {
  convoy = app.voyage.convoy
  ui.column(() => for ship in convoy.ships { ui.label("{ship.name.pad_end(8)} {fate(ship)}") })
  ui.column(() => {
    ui.label(
      "This voyage  {convoy.delivered().with_commas()} of {convoy.loaded().with_commas()} tons"
    )
    ui.label("This season  {app.score().with_commas()} tons", style: strong)
  })

  onward = if app.passage.next() is none { "new season" } else { "next voyage" }
  if app.passage.next() is none {
    ui.column(() => {
      ui.text("The strait has closed for the winter. That's your final score.")
      ui.text(same_seas(app.seed))
    })
  }

  ui.label("Enter: {onward}    r: sail this one again    q: quit", style: strong)
}

pub fn same_seas(seed: u32) -> Text { "For the same seas, use --seed {seed}." }

fn fate(ship: Freighter) -> Text {
  if ship.activity is :crushed { return "was crushed by the ice" }
  spoiled = ship.loaded - ship.cargo
  "delivered {ship.cargo.with_commas()} tons{if spoiled > 0 { ", and lost {spoiled} to leaks" } else { "" }}"
}
