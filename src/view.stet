// What the screen shows, and what each key does.
import extra/term_ui as ui
import extra/tui { Key, Run }
import ./app { App }
import ./breaker { Steering }
import ./bridge
import ./cards
import ./chart
import ./fleet { ShipIndex }
import ./reports
import ./signals
import ./ticks

const helm_keys: [(Key, Char, Steering); 4] = [
  (:left, 'a', :port),
  (:right, 'd', :starboard),
  (:up, 'w', :faster),
  (:down, 's', :slower),
]

const choice_keys: [(Char, ShipIndex?); 6] = [
  ('0', none),
  ('1', 0),
  ('2', 1),
  ('3', 2),
  ('4', 3),
  ('5', 4),
]

// On a smaller screen, a warning could be cut off, so the game pauses.
const min_columns = 80
const min_rows = 18

// This runs again after every key or timer, so change the state only inside a handler, such as
// `if ui.is_pressed(…)` or `if ui.every(…)`.
pub fn show(edit app: App) {
  ui.with_size((columns, rows) => {
    fits = columns >= min_columns and rows >= min_rows
    if app.phase is :sailing and ui.every("tick", ticks.period) {
      if fits { app.tick() } else { app.pause() }
    }

    if not fits {
      ui.text("Paused. Enlarge the terminal to {min_columns} by {min_rows}, or press q to quit.")
      if is_typed('q') { ui.quit() }
      return
    }

    draw(app)
    if app.phase is :sailing { take_orders(edit app) } else { show_card(edit app, rows) }
  })
}

fn draw(app: App) {
  voyage = app.voyage
  row(
    bridge.helm(voyage.breaker)
      + bridge.order(voyage.convoy, app.chosen)
      + bridge.score(app.score())
  )
  row(bridge.forecast(voyage.weather, voyage.current.at(voyage.breaker.position)))
  ui.canvas((edit frame) => chart.draw(edit frame, voyage))
  row(signals.row(voyage, app.offer()))
  row(bridge.entries(voyage.convoy))
  for runs in reports.footer(voyage) { row(runs) }
}

fn take_orders(edit app: App) {
  for (arrow, letter, steering) in helm_keys {
    if ui.is_pressed(arrow) or is_typed(letter) { app.steer(steering) }
  }

  for (digit, ship) in choice_keys {
    if ui.is_pressed(:char(digit)) { app.choose(ship) }
  }

  if is_typed('h') { app.give_order(:hold) }
  if is_typed('f') { app.give_order(:follow) }
  if is_typed('t') { app.give_order(:tow) }
  if is_typed('b') { app.bring_in() }

  // q is next to the helm keys, so at sea it only pauses, and it takes a second one to quit.
  if is_typed('p') or is_typed('q') or ui.is_pressed(:escape) { app.pause() }
}

fn show_card(edit app: App, rows: Int) {
  // On a short screen the pause card closes up, so that it covers no countdown.
  gap = if app.phase is :paused and rows < 20 { 0 } else { 1 }
  ui.dialog("card", cards.title(app), width: :fixed(76), gap: gap, () => {
    match app.phase {
      :briefing => cards.briefing(app)
      :finished => cards.result(app)
      :paused | :sailing => cards.paused()
    }

    if ui.is_pressed(:enter) or app.phase is :paused and is_typed('p') { app.proceed() }
    if is_typed('r') { app.retry() }
    if is_typed('q') { ui.quit() }
  })
}

// Caps Lock makes no difference.
fn is_typed(letter: Char) -> Bool {
  ui.is_pressed(:char(letter)) or ui.is_pressed(:char(letter.upper_ascii()))
}

fn row(runs: [Run]) {
  ui.canvas(height: :fixed(1), (edit frame) => frame.put_row(0, 0, runs))
}
