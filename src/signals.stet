// The row below the chart, which has the convoy's most urgent signal, and the offer of `b`.
import extra/tui { Run, Style }
import ./convoy { Convoy }
import ./look
import ./sea { Sea }
import ./voyage { Offer, Voyage }
import ./wording { caution, danger, good_news, subject }

// Ships with a route don't call for help, so any signal that shows beside the offer ends before
// this.
const offer_column = 48

// The offer shares the signal's row, since the reports may need both of the footer's.
pub fn row(voyage: Voyage, offer: Offer?) -> List<Run> {
  signal_row = most_urgent(voyage.convoy, voyage.sea)
  standing = offer else return signal_row
  shown = match standing {
    :open => Run { text: "All bound for harbor. b:bring in", style: good_news }
    :put_off(ship) => Run {
      text: "Not yet: {voyage.convoy.ships[ship].name} would get stuck.",
      style: Style { ..caution, reverse: true },
    }
  }

  gap = "".pad_end(offer_column - signal_row.sum(run => run.text.char_count()))
  signal_row + [Run { text: gap }, shown]
}

// It's empty if the convoy has nothing to signal.
pub fn most_urgent(convoy: Convoy, sea: Sea) -> List<Run> {
  signal = sos(convoy) else call_for_help(convoy) else ice_underneath(convoy, sea) else loss(convoy)
  if signal is some(run) { [run] } else { [] }
}

fn sos(convoy: Convoy) -> Run? {
  seconds = try convoy.ships.filter_map(ship => ship.countdown()?.seconds()).min()
  beset = convoy.ships.filter(ship => ship.activity is :beset(_))
  text = " SOS {subject(beset)} beset! Break the ice alongside within {seconds}s. "
  Run { text, style: look.alarm }
}

fn call_for_help(convoy: Convoy) -> Run? {
  callers = convoy.ships.filter(ship => ship.needs_help())
  if callers.is_empty() { return none }
  Run { text: " {subject(callers)} cut off, and waiting for you to open a way.", style: caution }
}

// Names the ships on hardened ice, or else those on closing ice.
fn ice_underneath(convoy: Convoy, sea: Sea) -> Run? {
  at_sea = convoy.ships.filter(ship => ship.is_at_sea())
  closed = at_sea.filter(ship => sea.surface(ship.cell).is_solid_ice)
  closing = at_sea.filter(ship => sea.surface(ship.cell) is :skin)
  (named, state) = if closed.is_empty() { (closing, "closing") } else { (closed, "closed") }
  if named.is_empty() { return none }
  Run { text: " {subject(named)} in a channel that's {state}.", style: Style { color: :cyan } }
}

fn loss(convoy: Convoy) -> Run? {
  lost = convoy.ships.filter(ship => ship.activity is :crushed)
  if lost.is_empty() { return none }
  Run { text: " {subject(lost)} lost, crushed by the ice.", style: danger }
}
