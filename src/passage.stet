// The voyages of a season, from the easiest to the hardest.
import ./fleet { ShipCount }
import ./strait { Layout }
import ./weather { Climate }

pub type Passage = first_ice | long_sound | gale_reach | polar_night

pub data Plan { title: Str, advice: Str, ships: ShipCount, layout: Layout, climate: Climate }

pub table plan(passage: Passage) -> Plan {
  :first_ice   => Plan {
    title: "First Ice",
    advice: "At HALF ahead the freighters can keep up with you. Race on at FULL, and your wake may close before they reach it.",
    ships: 2,
    layout: Layout { length: 120, floes: 170, old_share: 0.0 },
    climate: Climate { frost: 18, worst: :strong },
  }
  :long_sound  => Plan {
    title: "The Long Sound",
    advice: "Old white floes are about, and they take a long run-up. Watch for floes that drift across the channel behind you.",
    ships: 3,
    layout: Layout { length: 140, floes: 260, old_share: 0.25 },
    climate: Climate { frost: 22, worst: :strong },
  }
  :gale_reach  => Plan {
    title: "Gale Reach",
    advice: "A gale across the channel shuts it in seconds. A rippled pool never freezes, but ice can close round a ship in a small one, and floes drift into any.",
    ships: 4,
    layout: Layout { length: 150, floes: 280, old_share: 0.35 },
    climate: Climate { frost: 22, worst: :gale },
  }
  :polar_night => Plan {
    title: "Polar Night",
    advice: "This is the last convoy of the year, and the richest. The cold deepens with every shift of the wind, so don't linger.",
    ships: 5,
    layout: Layout { length: 160, floes: 320, old_share: 0.45 },
    climate: Climate { frost: 26, worst: :gale },
  }
}

pub fn Passage.number(self) -> Int { Int(self) + 1 }

pub fn Passage.next(self) -> Passage? { Passage.all.get(Int(self) + 1) }
