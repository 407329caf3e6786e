// The instruments above and below the chart. Each is one row, which fits in 80 columns.
import extra/tui { Color, Run, Style }
import ./breaker { Breaker, Engine }
import ./grid
import ./ice { Surface }
import ./look

const faint = Style { color: Color.numbered(245) }
const strong = Style { bold: true }

// The gauge has a mark for each knot.
pub fn helm(breaker: Breaker) -> List<Run> {
  knots = grid.floor(breaker.knots.abs() + 0.5)
  top = grid.floor(Engine.full.knots)
  [
    Run { text: " Engine ", style: faint },
    Run { text: breaker.engine.title.pad_end(7), style: strong },
    Run { text: "■".repeat(knots), style: Style { color: :green } },
    Run { text: "·".repeat(top - knots), style: faint },
    Run { text: "{knots} kn".pad_start(6) },
  ]
}

pub fn legend() -> List<Run> {
  [Surface.slush, :skin, :thin, :pack].flat_map(surface => {
    shown = look.of_surface(surface)
    [
      Run { text: " " },
      Run { text: shown.glyphs, style: shown.style },
      Run { text: " {surface.name} ", style: faint },
    ]
  })
}

pub fn keys() -> List<Run> {
  [("←→", "steer"), ("↑↓", "engine"), ("q", "quit")].flat_map(((key, action)) => {
    [Run { text: " {key}", style: strong }, Run { text: " {action}  ", style: faint }]
  })
}
