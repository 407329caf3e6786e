// What the screen shows, and what each key does.
import extra/term_ui as ui
import extra/tui { Key, Run }
import ./app { App }
import ./breaker { Order }
import ./bridge
import ./chart
import ./ticks

const helm_keys: [(Key, Char, Order); 4] = [
  (:left, 'a', :port),
  (:right, 'd', :starboard),
  (:up, 'w', :faster),
  (:down, 's', :slower),
]

// This runs again after every key or timer, so change the state only inside a handler, such as
// `if ui.is_pressed(…)` or `if ui.every(…)`.
pub fn show(edit app: App) {
  if ui.every("tick", ticks.period) { app.voyage.tick() }
  for (arrow, letter, order) in helm_keys {
    if ui.is_pressed(arrow) or is_typed(letter) { app.voyage.steer(order) }
  }

  if is_typed('h') { app.voyage.set_holding(true) }
  if is_typed('f') { app.voyage.set_holding(false) }
  if is_typed('q') { ui.quit() }

  row(
    bridge.helm(app.voyage.breaker)
      + bridge.order(app.voyage.convoy)
      + bridge.score(app.voyage.convoy.delivered())
  )
  row(bridge.forecast(app.voyage.weather, app.voyage.current.at(app.voyage.breaker.position)))
  ui.canvas((edit frame) => {
    chart.draw(edit frame, app.voyage)
    if app.voyage.recent_impact() is some(impact) {
      frame.put_row(1, frame.rows - 1, [bridge.impact_report(impact)])
    }
  })

  row(bridge.signal(app.voyage.convoy))
  row(bridge.fleet(app.voyage.convoy))
  row(bridge.legend())
  row(bridge.keys())
}

// Caps Lock makes no difference.
fn is_typed(letter: Char) -> Bool {
  ui.is_pressed(:char(letter)) or ui.is_pressed(:char(letter.upper_ascii()))
}

fn row(runs: [Run]) {
  ui.canvas(height: :fixed(1), (edit frame) => frame.put_row(0, 0, runs))
}
