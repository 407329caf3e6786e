// One passage from the anchorage to the harbor, advanced a tick at a time.
import random
import ./breaker { Breaker, Order }
import ./grid { Cell }
import ./sea { Sea }
import ./strait { Strait }
import ./weather { Climate, Weather }

pub type Voyage {
  pub readonly sea: Sea,
  pub readonly harbor: Cell,
  pub readonly weather: Weather,
  pub readonly breaker: Breaker,
}

pub fn Voyage.new(seed: u32) -> Voyage {
  var rng = random.new(seed)
  Strait { sea, start, harbor } = Strait.new(edit rng, 130)
  weather = Weather.new(Climate { frost: 18, worst: :gale }, rng)
  Voyage { sea, harbor, weather, breaker: Breaker.new(start) }
}

pub fn Voyage.steer(edit self, order: Order) { @breaker.obey(order) }

pub fn Voyage.tick(edit self) {
  @weather.tick()
  @sea.freeze(@weather.now)
  @breaker.tick(edit @sea)
}
