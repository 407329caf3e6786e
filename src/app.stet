// The state of the game, which knows nothing about the screen.
import random
import ./strait { Strait }

pub type App { pub readonly strait: Strait }

pub fn App.new(seed: u32) -> App {
  var rng = random.new(seed)
  App { strait: Strait.new(edit rng, 130) }
}
