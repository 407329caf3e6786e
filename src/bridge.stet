// The instruments: the two rows above the chart, and the row of ships' entries below it. Each row
// fits in 80 columns.
import extra/tui { Run, Style }
import ./breaker { Breaker, Engine }
import ./compass { Compass }
import ./convoy { Convoy }
import ./fleet { ShipIndex, name_of }
import ./freighter { Freighter, ShipOrder }
import ./grid { Vec }
import ./ice { Surface }
import ./look
import ./ticks
import ./weather { Spell, Weather }
import ./wording { caution, danger, faint, strong }

// The forecast is highlighted for this long before it comes true.
const shift_alert = 10 * ticks.per_second

// The gauge has a mark for each knot. A mark looks like the thickest floe that it would split.
pub fn helm(ship: Breaker) -> List<Run> {
  var runs: List<Run> = [
    Run { text: " Engine ", style: faint },
    Run { text: ship.engine.title.pad_end(7), style: strong },
  ]

  for knots in 1..=grid.floor(Engine.full.knots) {
    runs.push(
      if knots <= ship.speed() { gauge_mark(knots) } else { Run { text: "·", style: faint } }
    )
  }

  runs + [Run { text: "{ship.speed()} kn".pad_start(6) }]
}

fn gauge_mark(knots: Int) -> Run {
  for surface in [Surface.old_floe, :floe] {
    if breaker.toughness(surface) is some(needed) and knots >= needed.ram_knots {
      shown = look.of_surface(surface)
      return Run { text: shown.sign(), style: shown.style }
    }
  }

  Run { text: "■", style: Style { color: :green } }
}

// `current` is the one where the icebreaker is.
pub fn forecast(weather: Weather, current: Vec) -> List<Run> {
  is_imminent = weather.ticks_to_shift < shift_alert
  shift = " {describe(weather.forecast)} in {ticks.seconds(weather.ticks_to_shift)}s "
  [
    Run { text: " Wind   ", style: faint },
    Run { text: describe(weather.now).pad_end(17), style: strong },
    Run { text: "Current ", style: faint },
    Run {
      text: "{Compass.nearest(current).arrow} {current.length().to_fixed(1)} kn  ",
      style: strong,
    },
    Run { text: "Forecast ", style: faint },
    Run {
      text: shift,
      style: if is_imminent { Style { ..caution, reverse: true } } else { strong },
    },
  ]
}

// The arrows point the way that the wind blows, and there are more of them in a harder one.
fn describe(spell: Spell) -> Text {
  arrows = if spell.force is :calm { "" } else { "{spell.toward.arrow.repeat(Int(spell.force))} " }
  "{arrows}{spell.force.name} -{spell.frost}°"
}

// Names the chosen ship, or else sums up the convoy's orders.
pub fn order(convoy: Convoy, chosen: ShipIndex?) -> List<Run> {
  if chosen is some(ship) {
    return [
      Run { text: "  Chosen ", style: faint },
      Run { text: name_of(ship).pad_end(6), style: Style { ..strong, reverse: true } },
    ]
  }

  // This row still shows above a voyage's result. With no orders to sum up it would say TOW there,
  // so it goes by those that the ships had last.
  is_over = convoy.cells().is_empty()
  orders = convoy.ships.filter(ship => ship.is_at_sea() or is_over).map(ship => ship.order)
  shown = if orders.all(given => given is :tow) {
    Run { text: "TOW   ", style: strong }
  } else if not orders.has(:hold) {
    Run { text: "FOLLOW", style: strong }
  } else if not orders.has(:follow) {
    Run { text: " HOLD ", style: Style { ..caution, reverse: true } }
  } else {
    Run { text: "MIXED ", style: caution }
  }

  [Run { text: "  Convoy ", style: faint }, shown]
}

pub fn score(tons: Int) -> List<Run> {
  [
    Run { text: "  Delivered ", style: faint },
    Run { text: "{tons.with_commas()} t", style: strong },
  ]
}

// Each ship has 16 columns, of which her letter and the spaces round it take three.
const status_columns = 13

pub fn entries(convoy: Convoy) -> List<Run> {
  convoy.ships.flat_map(ship => [
    Run { text: " " },
    Run { text: ship.letter(), style: look.of_freighter(ship, false) },
    status(ship),
  ])
}

fn status(ship: Freighter) -> Run {
  (text, style) = match ship.activity {
    :under_way => ("{ship.cargo} t", Style {})
    :waiting if ship.order is :hold => ("{ship.cargo} t", faint)
    :waiting | :behind(_) => ("waits", faint)
    :calling => ("HELP!", caution)
    :beset(countdown) => ("BESET {countdown.seconds()}s", danger)
    :delivered => ("{ship.cargo} t in", Style { color: :green })
    :crushed => ("crushed", faint)
  }

  entry = if ship.is_at_sea() { with_order(text, ship.order) } else { text }
  Run { text: " {entry.pad_end(status_columns)}", style }
}

// The order is shortened to make room for a countdown.
fn with_order(state: Str, given: ShipOrder) -> Text {
  title =
    [given.title, given.short_title].first_where(word => state.size + word.size < status_columns)
  "{state} {title else given.title.first_bytes(1)}"
}

test with_order {
  "2000 t", :follow    => "2000 t FOLLOW"
  "HELP!", :hold       => "HELP! HOLD"
  "BESET 25s", :follow => "BESET 25s FOL"
  "BESET 25s", :hold   => "BESET 25s HLD"
  "BESET 125s", :hold  => "BESET 125s H"
}
