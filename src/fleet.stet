// The five freighters. A voyage sails with the first few of them.
import ./freighter { Tons }

// The ships at the back carry the most, and are the hardest to bring in.
const ships: [(Str, Tons); 5] = [
  ("Aurora", 800),
  ("Bergen", 1_000),
  ("Cygnet", 1_200),
  ("Dunlin", 1_500),
  ("Eider", 2_000),
]

pub type ShipCount = Int where 1 <= it <= 5

// A ship's place in the fleet, and so in her convoy. A voyage may sail without her.
pub type ShipIndex = Int where 0 <= it < 5

pub fn name_of(ship: ShipIndex) -> Str { ships[ship].0 }

pub fn load_of(ship: ShipIndex) -> Tons { ships[ship].1 }
