// What only this module may do to a Voyage, for testing/stage.tests and the tests that use it.

// A voyage with no current, in which the icebreaker is stopped at `leader`.
pub fn in_slack_water(
  take sea: Sea,
  take weather: Weather,
  harbor: Cell,
  leader: Cell,
  take convoy: Convoy,
) -> Voyage {
  current = Current { top_knots: 0.0, offset: 0.0 }
  Voyage { sea, current, harbor, weather, breaker: Breaker.new(leader), convoy }
}

pub fn change_ice(edit voyage: Voyage, change: fn(edit Sea)) { change(edit voyage.sea) }
