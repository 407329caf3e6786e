// The instruments above and below the chart. Each is one row, which fits in 80 columns.
import extra/tui { Color, Run, Style }
import ./breaker { Breaker, Engine }
import ./compass { Compass }
import ./convoy { Convoy, ShipIndex, name_of }
import ./freighter { Freighter, ShipOrder }
import ./grid { Vec }
import ./ice { Surface }
import ./look { Look }
import ./sea { Sea }
import ./ticks
import ./voyage { Offer, Voyage }
import ./weather { Spell, Weather }
import ./wording { caution, danger, faint, good_news, strong, subject }

// The forecast is highlighted for this long before it comes true.
const shift_alert = 10 * ticks.per_second

// The gauge has a mark for each knot. A mark looks like the thickest floe that it would split.
pub fn helm(ship: Breaker) -> List<Run> {
  var runs: List<Run> = [
    Run { text: " Engine ", style: faint },
    Run { text: ship.engine.title.pad_end(7), style: strong },
  ]

  for knots in 1..=grid.floor(Engine.full.knots) {
    runs.push(
      if knots <= ship.speed() { gauge_mark(knots) } else { Run { text: "·", style: faint } }
    )
  }

  runs + [Run { text: "{ship.speed()} kn".pad_start(6) }]
}

fn gauge_mark(knots: Int) -> Run {
  for surface in [Surface.old_floe, :floe] {
    if breaker.toughness(surface) is some(needed) and knots >= needed.ram_knots {
      shown = look.of_surface(surface)
      return Run { text: shown.sign(), style: shown.style }
    }
  }

  Run { text: "■", style: Style { color: :green } }
}

// The last two rows. The most urgent report takes the legend's place, and the next takes the keys',
// so that none hides a countdown.
pub fn footer(voyage: Voyage) -> List<List<Run>> {
  // Whatever else is going on, a line that's straining has its warning in the first row.
  claim if is_straining(voyage.convoy) { warns_of_strain(result[0]) }

  reports = [
    line_report(voyage),
    refusal_report(voyage),
    obstruction_report(voyage.convoy),
    impact_report(voyage),
  ].filter_map(report => report)
  [reports.get(0) else legend(), reports.get(1) else (mark_legend() + keys())]
}

spec fn is_straining(convoy: Convoy) -> Bool {
  any ship in convoy.ships { ship.strain > 0 }
}

spec fn warns_of_strain(row: [Run]) -> Bool {
  any run in row { run.text.starts_with(" STRAIN! ") }
}

fn line_report(voyage: Voyage) -> List<Run>? {
  claim if is_straining(voyage.convoy) { result is some(row) and warns_of_strain(row) }

  for ship in voyage.convoy.ships {
    seconds = ship.seconds_to_parting() else continue
    return banner(
      " STRAIN! {ship.name}'s line parts in {seconds}s, unless you get back to her. ",
      danger,
    )
  }

  ship = voyage.convoy.ships[try voyage.recent_parting()]
  banner(" {ship.name}'s line has parted! ", danger)
}

fn refusal_report(voyage: Voyage) -> List<Run>? {
  ships = voyage.convoy.ships
  reason = match try voyage.recent_refusal() {
    :not_at_sea(ship) => "{name_of(ship)} isn't at sea"
    :already_towing(ship) => "you're already towing {ships[ship].name}"
    :near_harbor(ship) => "{ships[ship].name} has her own route to the harbor, and needs no tow"
    :all_near_harbor => "every ship has her own route to the harbor, and needs no tow"
    :too_far(ship) =>
      "{ships[ship].name} is too far off, with no route of {convoy.passing_steps} steps or fewer"
    :none_near =>
      "every ship is too far off, with no route of {convoy.passing_steps} steps or fewer"
    :too_fast =>
      "your speed is too high. Slow to {convoy.passing_knots} knots to take a ship in tow"
  }

  banner(" Refused: {reason}. ", caution)
}

fn obstruction_report(convoy: Convoy) -> List<Run>? {
  var holders = List<Freighter>()
  for i, holder in convoy.ships {
    if holder.is_holding() and convoy.ships.any(ship => ship.activity == :behind(i)) {
      holders.push(holder)
    }
  }

  if holders.is_empty() { return none }
  banner(" {subject(holders)} in the way, holding where there's no room to go round. ")
}

fn banner(text: Str, style: Style = Style {}) -> List<Run> {
  [Run { text: " " }, Run { text, style: Style { ..style, reverse: true } }]
}

// Returns none if she hasn't hit anything lately.
pub fn impact_report(voyage: Voyage) -> List<Run>? {
  text = match try voyage.recent_impact() {
    :split => " CRACK! The floe splits. "
    // A countdown allows for grinding, but not for backing off again and again in a jam.
    :too_slow(_) if voyage.convoy.ships.any(ship => ship.activity is :beset(_)) =>
      " Grinding through. With a ship beset, keep going, and don't back off to ram. "
    :too_slow(knots) if voyage.convoy.towed() is not none and F64(knots) > breaker.towing_knots =>
      " To split it, cast off your tow first, then go astern and ram at {knots} knots. "
    :too_slow(knots) =>
      " Only grinding at this speed. To split it, go astern and ram at {knots} knots. "
    :aground => " Aground! Steer away from the shore. "
  }

  banner(text)
}

// `current` is the one where the icebreaker is.
pub fn forecast(weather: Weather, current: Vec) -> List<Run> {
  is_imminent = weather.ticks_to_shift < shift_alert
  shift = " {describe(weather.forecast)} in {ticks.seconds(weather.ticks_to_shift)}s "
  [
    Run { text: " Wind   ", style: faint },
    Run { text: describe(weather.now).pad_end(17), style: strong },
    Run { text: "Current ", style: faint },
    Run {
      text: "{Compass.nearest(current).arrow} {current.length().to_fixed(1)} kn  ",
      style: strong,
    },
    Run { text: "Forecast ", style: faint },
    Run {
      text: shift,
      style: if is_imminent { Style { ..caution, reverse: true } } else { strong },
    },
  ]
}

// The arrows point the way that the wind blows, and there are more of them in a harder one.
fn describe(spell: Spell) -> Text {
  arrows = if spell.force is :calm { "" } else { "{spell.toward.arrow.repeat(Int(spell.force))} " }
  "{arrows}{spell.force.name} -{spell.frost}°"
}

// Names the chosen ship, or else sums up the convoy's orders.
pub fn order(convoy: Convoy, chosen: ShipIndex?) -> List<Run> {
  if chosen is some(ship) {
    return [
      Run { text: "  Chosen ", style: faint },
      Run { text: name_of(ship).pad_end(6), style: Style { ..strong, reverse: true } },
    ]
  }

  is_over = convoy.cells().is_empty()
  orders = convoy.ships.filter(ship => ship.is_at_sea() or is_over).map(ship => ship.order)
  shown = if orders.all(given => given is :tow) {
    Run { text: "TOW   ", style: strong }
  } else if not orders.has(:hold) {
    Run { text: "FOLLOW", style: strong }
  } else if not orders.has(:follow) {
    Run { text: " HOLD ", style: Style { ..caution, reverse: true } }
  } else {
    Run { text: "MIXED ", style: caution }
  }

  [Run { text: "  Convoy ", style: faint }, shown]
}

pub fn score(tons: Int) -> List<Run> {
  [
    Run { text: "  Delivered ", style: faint },
    Run { text: "{tons.with_commas()} t", style: strong },
  ]
}

// The most urgent signal from the convoy.
pub fn signal(convoy: Convoy, sea: Sea) -> List<Run> {
  perils = convoy.ships.filter_map(ship => (try ship.countdown()).seconds()).sorted()
  if perils.first() is some(seconds) {
    names = subject(convoy.ships.filter(ship => ship.activity is :beset(_)))
    text = " SOS {names} beset! Break the ice alongside within {seconds}s. "
    return [Run { text, style: look.alarm }]
  }

  callers = convoy.ships.filter(ship => ship.needs_help())
  if not callers.is_empty() {
    return [
      Run {
        text: " {subject(callers)} cut off, and waiting for you to open a way.",
        style: caution,
      },
    ]
  }

  at_sea = convoy.ships.filter(ship => ship.is_at_sea())
  closed = at_sea.filter(ship => sea.surface(ship.cell).is_solid_ice)
  closing = at_sea.filter(ship => sea.surface(ship.cell) is :skin)
  (named, state) = if closed.is_empty() { (closing, "closing") } else { (closed, "closed") }
  if not named.is_empty() {
    return [
      Run { text: " {subject(named)} in a channel that's {state}.", style: Style { color: :cyan } },
    ]
  }

  lost = convoy.ships.filter(ship => ship.activity is :crushed)
  if lost.is_empty() {
    []
  } else {
    [Run { text: " {subject(lost)} lost, crushed by the ice.", style: danger }]
  }
}

// Ships with a route don't call for help, so any signal that shows beside the offer ends before
// this.
const offer_column = 48

// The offer shares the signal's row, since the reports may need both of the footer's.
pub fn signal_and_offer(voyage: Voyage, offer: Offer?) -> List<Run> {
  signal_row = signal(voyage.convoy, voyage.sea)
  standing = offer else return signal_row
  shown = match standing {
    :open => Run { text: "All bound for harbor. b:bring in", style: good_news }
    :put_off(ship) => Run {
      text: "Not yet: {voyage.convoy.ships[ship].name} would get stuck.",
      style: Style { ..caution, reverse: true },
    }
  }

  gap = "".pad_end(offer_column - signal_row.sum(run => run.text.char_count()))
  signal_row + [Run { text: gap }, shown]
}

// Each ship has 16 columns, of which her letter and the spaces round it take three.
const status_columns = 13

pub fn fleet(convoy: Convoy) -> List<Run> {
  convoy.ships.flat_map(ship => [
    Run { text: " " },
    Run { text: ship.letter(), style: look.of_freighter(ship, false) },
    status(ship),
  ])
}

fn status(ship: Freighter) -> Run {
  (text, style) = match ship.activity {
    :under_way => ("{ship.cargo} t", Style {})
    :waiting if ship.order is :hold => ("{ship.cargo} t", faint)
    :waiting | :behind(_) => ("waits", faint)
    :calling => ("HELP!", caution)
    :beset(countdown) => ("BESET {countdown.seconds()}s", danger)
    :delivered => ("{ship.cargo} t in", Style { color: :green })
    :crushed => ("crushed", faint)
  }

  entry = if ship.is_at_sea() { with_order(text, ship.order) } else { text }
  Run { text: " {entry.pad_end(status_columns)}", style }
}

// The order is shortened to make room for a countdown.
fn with_order(state: Str, given: ShipOrder) -> Text {
  title =
    [given.title, given.short_title].first_where(word => state.size + word.size < status_columns)
  "{state} {title else given.title.first_bytes(1)}"
}

pub fn legend() -> List<Run> {
  ice_entries = [Surface.slush, :skin, :thin, :pack, :floe, :old_floe].flat_map(surface => {
    speed = if breaker.toughness(surface) is some(needed) { " {needed.ram_knots}kn" } else { "" }
    legend_entry(look.of_surface(surface), "{surface.title}{speed}")
  })

  legend_entry(look.pool, "pool") + ice_entries
}

// The legend fills its row, so it runs on in front of the keys. There an impact's report leaves it
// in view, just when a split floe is about to close in.
pub fn mark_legend() -> List<Run> {
  mark = look.of_mark(:south, look.of_surface(:water))
  legend_entry(mark, "floe coming") + [Run { text: "│", style: faint }]
}

fn legend_entry(shown: Look, title: Str) -> List<Run> {
  [Run { text: " " }, shown.run(), Run { text: " {title} ", style: faint }]
}

pub fn keys() -> List<Run> {
  [
    ("←→↑↓", "helm"),
    ("1-5", "ship"),
    ("0", "all"),
    ("h", "hold"),
    ("f", "follow"),
    ("t", "tow"),
    ("p", "pause"),
    ("q", "quit"),
  ].flat_map(((key, action)) => {
    [Run { text: " {key}", style: strong }, Run { text: ":{action}", style: faint }]
  })
}

test with_order {
  "2000 t", :follow    => "2000 t FOLLOW"
  "HELP!", :hold       => "HELP! HOLD"
  "BESET 25s", :follow => "BESET 25s FOL"
  "BESET 25s", :hold   => "BESET 25s HLD"
  "BESET 125s", :hold  => "BESET 125s H"
}
