// One passage from the anchorage to the harbor, advanced a tick at a time.
import random
import ./breaker { Breaker, Order }
import ./grid { Cell }
import ./sea { Sea }
import ./strait { Strait }

pub type Voyage { pub readonly sea: Sea, pub readonly harbor: Cell, pub readonly breaker: Breaker }

pub fn Voyage.new(seed: u32) -> Voyage {
  var rng = random.new(seed)
  Strait { sea, start, harbor } = Strait.new(edit rng, 130)
  Voyage { sea, harbor, breaker: Breaker.new(start) }
}

pub fn Voyage.steer(edit self, order: Order) { @breaker.obey(order) }

pub fn Voyage.tick(edit self) { @breaker.tick(edit @sea) }
