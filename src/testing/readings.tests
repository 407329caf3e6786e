// What tests read off a voyage, or out of the screen's text.
import extra/tui { Run }
import ../bridge
import ../reports
import ../signals
import ../voyage { Voyage }

pub fn text_of(runs: [Run]) -> Text { runs.map(run => run.text).join("") }

pub fn in_reverse_video(runs: [Run]) -> Text { text_of(runs.filter(run => run.style.reverse)) }

// The rows below the chart, each of which has to fit the smallest screen.
pub fn instruments(voyage: Voyage) -> Text {
  rows = [signals.most_urgent(voyage.convoy, voyage.sea), bridge.entries(voyage.convoy)]
  lines = (rows + reports.footer(voyage)).map(runs => text_of(runs))
  expect lines.all(line => line.trim_end().char_count() <= 80)
  lines.join("\n")
}

pub fn has_alarm(voyage: Voyage) -> Bool { voyage.convoy.beset() is not none }

pub fn losses(voyage: Voyage) -> Int {
  voyage.convoy.ships.count(ship => ship.activity is :crushed)
}

// Returns the number of seconds that follows `words`, if they're on the screen.
pub fn seconds_after(screen: Str, words: Str) -> Int? {
  (_, rest) = screen.cut_text(words)
  (digits, _) = (try rest).cut('s')
  digits.to_int() else panic("a time follows {words}")
}

pub fn has_every_ship_in(voyage: Voyage) -> Bool {
  voyage.convoy.ships.all(ship => ship.activity is :delivered)
}

// Returns the words on the card, as one line.
pub fn card_text(screen: Str) -> Text {
  lines = screen.lines().map(line => line.split_text("│")).filter(parts => parts.size == 3)
  lines.map(parts => parts[1].trim()).join(" ")
}
