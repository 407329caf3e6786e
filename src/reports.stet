// What the last two rows report: the tow line, a refused order, a ship in the way and an impact.
import extra/tui { Run, Style }
import ./breaker
import ./convoy { Convoy }
import ./fleet { name_of }
import ./freighter { Freighter }
import ./legend
import ./voyage { Voyage }
import ./wording { caution, danger, subject }

// The last two rows. The most urgent report takes the legend's place, and the next takes the keys',
// so that none hides a countdown.
pub fn footer(voyage: Voyage) -> List<List<Run>> {
  // Whatever else is going on, a line that's straining has its warning in the first row.
  claim if is_straining(voyage.convoy) { warns_of_strain(result[0]) }

  reports = [
    line_report(voyage),
    refusal_report(voyage),
    obstruction_report(voyage.convoy),
    impact_report(voyage),
  ].filter_map(report => report)
  [reports.get(0) else legend.first_row(), reports.get(1) else legend.second_row()]
}

spec fn is_straining(convoy: Convoy) -> Bool {
  any ship in convoy.ships { ship.strain > 0 }
}

spec fn warns_of_strain(row: [Run]) -> Bool {
  any run in row { run.text.starts_with(" STRAIN! ") }
}

fn line_report(voyage: Voyage) -> List<Run>? {
  claim if is_straining(voyage.convoy) { result is some(row) and warns_of_strain(row) }

  for ship in voyage.convoy.ships {
    seconds = ship.seconds_to_parting() else continue
    return banner(
      " STRAIN! {ship.name}'s line parts in {seconds}s, unless you get back to her. ",
      danger,
    )
  }

  ship = voyage.convoy.ships[try voyage.recent_parting()]
  banner(" {ship.name}'s line has parted! ", danger)
}

fn refusal_report(voyage: Voyage) -> List<Run>? {
  ships = voyage.convoy.ships
  reason = match try voyage.recent_refusal() {
    :not_at_sea(ship) => "{name_of(ship)} isn't at sea"
    :already_towing(ship) => "you're already towing {ships[ship].name}"
    :near_harbor(ship) => "{ships[ship].name} has her own route to the harbor, and needs no tow"
    :all_near_harbor => "every ship has her own route to the harbor, and needs no tow"
    :too_far(ship) =>
      "{ships[ship].name} is too far off, with no route of {convoy.passing_steps} steps or fewer"
    :none_near =>
      "every ship is too far off, with no route of {convoy.passing_steps} steps or fewer"
    :too_fast =>
      "your speed is too high. Slow to {convoy.passing_knots} knots to take a ship in tow"
  }

  banner(" Refused: {reason}. ", caution)
}

fn obstruction_report(convoy: Convoy) -> List<Run>? {
  var holders = List<Freighter>()
  for i, holder in convoy.ships {
    if holder.is_holding() and convoy.ships.any(ship => ship.activity == :behind(i)) {
      holders.push(holder)
    }
  }

  if holders.is_empty() { return none }
  banner(" {subject(holders)} in the way, holding where there's no room to go round. ")
}

// Returns none if she hasn't hit anything lately.
pub fn impact_report(voyage: Voyage) -> List<Run>? {
  text = match try voyage.recent_impact() {
    :split => " CRACK! The floe splits. "
    // A countdown allows for grinding, but not for backing off again and again in a jam.
    :too_slow(_) if voyage.convoy.beset() is not none =>
      " Grinding through. With a ship beset, keep going, and don't back off to ram. "
    :too_slow(knots) if voyage.convoy.towed() is not none and F64(knots) > breaker.towing_knots =>
      " To split it, cast off your tow first, then go astern and ram at {knots} knots. "
    :too_slow(knots) =>
      " Only grinding at this speed. To split it, go astern and ram at {knots} knots. "
    :aground => " Aground! Steer away from the shore. "
  }

  banner(text)
}

fn banner(text: Str, style: Style = Style {}) -> List<Run> {
  [Run { text: " " }, Run { text, style: Style { ..style, reverse: true } }]
}
