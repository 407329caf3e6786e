// The key to the chart, and the list of keys. They fill the last two rows while there's no report.
import extra/tui { Run }
import ./breaker
import ./ice { Surface }
import ./look { Look }
import ./wording { faint, strong }

pub fn first_row() -> List<Run> {
  ice_entries = [Surface.slush, :skin, :thin, :pack, :floe, :old_floe].flat_map(surface => {
    speed = if breaker.toughness(surface) is some(needed) { " {needed.ram_knots}kn" } else { "" }
    entry(look.of_surface(surface), "{surface.title}{speed}")
  })

  entry(look.pool, "pool") + ice_entries
}

// The first row is full, so the mark's entry runs on in front of the keys. There an impact's report
// leaves it in view, just when a split floe is about to close in.
pub fn second_row() -> List<Run> {
  mark = look.of_mark(:south, look.of_surface(:water))
  entry(mark, "floe coming") + [Run { text: "│", style: faint }] + keys()
}

fn entry(shown: Look, title: Str) -> List<Run> {
  [Run { text: " " }, shown.run(), Run { text: " {title} ", style: faint }]
}

fn keys() -> List<Run> {
  [
    ("←→↑↓", "helm"),
    ("1-5", "ship"),
    ("0", "all"),
    ("h", "hold"),
    ("f", "follow"),
    ("t", "tow"),
    ("p", "pause"),
    ("q", "quit"),
  ].flat_map(((key, action)) => {
    [Run { text: " {key}", style: strong }, Run { text: ":{action}", style: faint }]
  })
}
