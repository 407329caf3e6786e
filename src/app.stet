// The state of the game, which knows nothing about the screen.
import ./voyage { Voyage }

pub type App { pub voyage: Voyage }

pub fn App.new(seed: u32) -> App { App { voyage: Voyage.new(seed) } }
