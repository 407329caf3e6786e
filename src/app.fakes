// What only this module may do to an App, for testing/stage.tests.

// A season that's partway through this voyage.
pub fn sailing(take voyage: Voyage, which: Passage, banked: Int) -> App {
  App { seed: 1, passage: which, voyage, banked, phase: :sailing }
}
