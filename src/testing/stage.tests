// Puts a voyage or a game together by hand, for a test that needs the ice and the ships just so.
import random
import ../app
import ../compass { Compass }
import ../convoy { Convoy }
import ../fleet { ShipCount }
import ../floe { Floe }
import ../grid { Cell }
import ../ice
import ../passage { Passage }
import ../sea { Sea }
import ../ticks
import ../voyage { Voyage, in_slack_water }
import ../weather { Climate, Force, Weather }
import ./game { Game }

// There's no current, and I'm stopped at `leader`, heading east. The usual harbor is out of reach.
pub data Stage {
  sea: Sea,
  leader: Cell,
  convoy: Convoy,
  wind: Weather = breeze_before(:gale),
  harbor: Cell = Cell { x: 99, y: 99 },
}

pub fn Stage.voyage(self) -> Voyage { in_slack_water(@sea, @wind, @harbor, @leader, @convoy) }

// The clock is running, on the smallest screen. `banked` is what earlier voyages delivered.
pub fn Stage.game(self, which: Passage = :first_ice, banked: Int = 0) -> Game {
  var game = Game.new()
  game.app = app.sailing(@voyage(), which, banked)
  game.session.resize((80, 18))
  game
}

// Aurora is at `first`, and any more freighters are astern of her, two cells apart.
pub fn line_from(first: Cell, count: ShipCount = 1) -> Convoy {
  Convoy.new(first.plus(Cell { x: 2, y: 0 }), count)
}

// The breeze that a voyage starts in, with this force to come in 20 seconds.
pub fn breeze_before(force: Force) -> Weather {
  for seed in 0..100 {
    made = Weather.new(Climate { frost: 15, worst: :gale }, random.new(seed))
    if made.forecast.force == force { return made }
  }

  panic("some seed gives that forecast")
}

// Weather that has just shifted to this wind, with next to no frost.
pub fn blowing(toward: Compass, force: Force) -> Weather {
  for seed in 0..1000 {
    var made = Weather.new(Climate { frost: 0, worst: force }, random.new(seed))
    if made.forecast.toward != toward or made.forecast.force != force { continue }
    while made.now.toward != toward { made.tick() }
    return made
  }

  panic("some seed gives that wind")
}

// A channel one cell wide along row 10, which never freezes.
pub fn narrow_channel() -> Sea {
  Sea.new(40, 20, cell => if cell.y == 10 { :pool } else { :freezing(ice.thin_from) })
}

pub fn sail_for(edit voyage: Voyage, seconds: Int) {
  for _ in 0..seconds * ticks.per_second { voyage.tick() }
}

pub const middle = Cell { x: 50, y: 50 }

// Thin ice, but for a little water round the icebreaker. Aurora is two steps astern of her.
pub fn in_thin_ice(floes: [Floe] = []) -> Stage {
  var sea = Sea.new(100, 100, _ => :freezing(ice.thin_from))
  sea.cut(middle.center(), 3.0)
  for one in floes { sea.add_floe(one) }
  Stage { sea, leader: middle, convoy: Convoy.new(middle, 1) }
}

pub const gap = Cell { x: 11, y: 10 }

// Aurora is in tow in a short channel, with `gap` between us. Cygnet is beset, further back.
pub fn towing_during_an_alarm() -> Voyage {
  sea = Sea.new(40, 20, cell => {
    if cell.y == 10 and 8 <= cell.x <= 12 { :pool } else { :freezing(ice.thin_from) }
  })

  var voyage = Stage {
    sea,
    leader: Cell { x: 12, y: 10 },
    convoy: line_from(Cell { x: 10, y: 10 }, 3),
    wind: blowing(:south, :calm),
  }.voyage()

  voyage.give_order(:hold)
  voyage.give_order(:tow)
  voyage.tick()
  voyage
}
