// Runs a convoy by itself in still ice, from a drawing, with an icebreaker that a test moves by
// hand.
import ../breaker { Breaker }
import ../convoy { Convoy, Refusal }
import ../fleet { ShipIndex }
import ../freighter { Freighter, ShipOrder }
import ../grid { Cell }
import ../sea { Sea }
import ../ticks
import ./drawings

// A convoy and its sea. In the drawing, A, B and C are freighters and @ is the icebreaker.
pub data Scene { sea: Sea, leader: Cell, convoy: Convoy, harbor: Cell = Cell { x: 99, y: 99 } }

pub fn Scene.new(rows: [Str]) -> Scene {
  shown = ["Aurora", "Bergen", "Cygnet"].filter(name => rows.any(row => row.has(name[0])))
  ships = shown.map(name => Freighter.new(name, 1_000, drawings.find(rows, name[0])))
  Scene {
    sea: drawings.sea_of(rows),
    leader: drawings.find(rows, '@'),
    convoy: convoy.of_ships(ships),
  }
}

pub fn Scene.tick(edit self) {
  @convoy.tick(@sea, :gale, @leader, @harbor)
  _ = @convoy.tend_line(@sea, @leader, @harbor)
}

pub fn Scene.run(edit self, seconds: Int) {
  for _ in 0..seconds * ticks.per_second { @tick() }
}

pub fn Scene.ask(edit self, order: ShipOrder, chosen: ShipIndex? = none) -> Refusal? {
  @convoy.give_order(order, chosen, @sea, Breaker.new(@leader), @harbor)
}

// Gives an order that has to be accepted.
pub fn Scene.order(edit self, order: ShipOrder, chosen: ShipIndex? = none) {
  expect @ask(order, chosen) is none
}

pub fn Scene.orders(self) -> List<ShipOrder> { @convoy.ships.map(ship => ship.order) }

pub fn Scene.columns(self) -> List<Int> { @convoy.ships.map(ship => ship.cell.x) }
