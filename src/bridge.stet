// The instruments above and below the chart. Each is one row, which fits in 80 columns.
import extra/tui { Color, Run, Style }
import ./breaker { Breaker, Engine }
import ./compass { Compass }
import ./grid { Vec }
import ./ice { Surface }
import ./look
import ./ticks
import ./weather { Spell, Weather }

const faint = Style { color: Color.numbered(245) }
const strong = Style { bold: true }

const caution = Style { color: :yellow, bold: true }

// The forecast is highlighted for this long before it comes true.
const shift_alert = 10 * ticks.per_second

// The gauge has a mark for each knot.
pub fn helm(breaker: Breaker) -> List<Run> {
  knots = grid.floor(breaker.knots.abs() + 0.5)
  top = grid.floor(Engine.full.knots)
  [
    Run { text: " Engine ", style: faint },
    Run { text: breaker.engine.title.pad_end(7), style: strong },
    Run { text: "■".repeat(knots), style: Style { color: :green } },
    Run { text: "·".repeat(top - knots), style: faint },
    Run { text: "{knots} kn".pad_start(6) },
  ]
}

// `current` is the one where the icebreaker is.
pub fn forecast(weather: Weather, current: Vec) -> List<Run> {
  is_imminent = weather.ticks_to_shift < shift_alert
  shift = " {describe(weather.forecast)} in {ticks.seconds(weather.ticks_to_shift)}s "
  [
    Run { text: " Wind   ", style: faint },
    Run { text: describe(weather.now).pad_end(17), style: strong },
    Run { text: "Current ", style: faint },
    Run {
      text: "{Compass.nearest(current).arrow} {current.length().to_fixed(1)} kn  ",
      style: strong,
    },
    Run { text: "Forecast", style: faint },
    Run {
      text: shift,
      style: if is_imminent { Style { ..caution, reverse: true } } else { strong },
    },
  ]
}

// The arrows point the way that the wind blows, and there are more of them in a harder one.
fn describe(spell: Spell) -> Text {
  "{spell.toward.arrow.repeat(max(Int(spell.force), 1))} {spell.force.name} -{spell.frost}°"
}

pub fn legend() -> List<Run> {
  [Surface.slush, :skin, :thin, :pack, :floe, :old_floe].flat_map(surface => {
    shown = look.of_surface(surface)
    [
      Run { text: " " },
      Run { text: shown.glyphs, style: shown.style },
      Run { text: " {surface.title} ", style: faint },
    ]
  })
}

pub fn keys() -> List<Run> {
  [("←→", "steer"), ("↑↓", "engine"), ("q", "quit")].flat_map(((key, action)) => {
    [Run { text: " {key}", style: strong }, Run { text: " {action}  ", style: faint }]
  })
}
