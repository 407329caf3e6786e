// Watches the chart a tick at a time, and expects a warning before any water closes.
import ../grid { Cell, Grid }
import ../ice { Surface }
import ../look
import ../sea { Sea }

const two_seconds = 20

// The way that a mark's arrow points. This is written out again so that a slip can't change both.
pub table step_for(sign: Char) -> Cell? {
  '⇑'  => Cell { x: 0, y: -1 }
  '⇗'  => Cell { x: 1, y: -1 }
  '⇒'  => Cell { x: 1, y: 0 }
  '⇘'  => Cell { x: 1, y: 1 }
  '⇓'  => Cell { x: 0, y: 1 }
  '⇙'  => Cell { x: -1, y: 1 }
  '⇐'  => Cell { x: -1, y: 0 }
  '⇖'  => Cell { x: -1, y: -1 }
  else => none
}

// What a cell showed last, and for how many ticks without a break. A cell that's out of sight gets
// the benefit of the doubt.
data Sighting { sign: Char? = none, marked: Int = 0, closing: Int = 0 }

// `covered` has each cell of open water that a floe was seen to take, after its warning.
pub type Lookout { before: Sea, seen: Grid<Sighting>, pub readonly covered: List<Cell> = [] }

pub fn Lookout.new(sea: Sea) -> Lookout {
  Lookout { before: sea, seen: Grid.filled_by(sea.width(), sea.height(), _ => Sighting {}) }
}

fn is_open(surface: Surface) -> Bool { surface is :water | :slush | :skin }

fn is_floe(surface: Surface) -> Bool { surface is :floe | :old_floe }

// Takes in one tick's chart. `sign_at` gives a cell's right half, or none if it's out of sight.
pub fn Lookout.watch(edit self, sea: Sea, ships: [Cell], sign_at: fn(Cell) -> Char?) {
  for y in 0..sea.height() {
    for x in 0..sea.width() {
      cell = Cell { x, y }
      if sea.ground(cell) is :land { continue }
      surface = sea.surface(cell)
      if is_open(@before.surface(cell)) { @expect_warning(cell, surface) }

      // Only a call for help hides the frost that's under a ship.
      sign = sign_at(cell)
      step = step_for(sign else ' ')
      is_calling = ships.has(cell) and sign == some('!')
      shows_skin = sign is none or sign == some(':') or step is not none or is_calling
      @seen.at(cell).note(sign, surface is :skin and shows_skin)

      // Only open water is marked, and only in front of a floe.
      if step is some(toward) {
        expect is_open(surface) and is_floe(@before.surface(cell.minus(toward)))
      }
    }
  }

  @before = sea
}

// Takes in the whole sea, as a chart that was large enough would show it.
pub fn Lookout.survey(edit self, sea: Sea, ships: [Cell]) {
  @watch(sea, ships, cell => {
    if ships.has(cell) { return '!' }
    surface = look.of_cell(sea, cell)
    shown = if sea.threat(cell) is some(toward) { look.of_mark(toward, surface) } else { surface }
    shown.glyphs.char_list().last()
  })
}

// The cell was open a tick ago, and now has this surface.
fn Lookout.expect_warning(edit self, cell: Cell, surface: Surface) {
  seen = @seen.at(cell)
  if is_floe(surface) {
    expect seen.marked >= two_seconds
    sign = seen.sign else return
    expect step_for(sign) is some(step) and is_floe(@before.surface(cell.minus(step)))
    @covered.push(cell)
  } else if not is_open(surface) {
    expect seen.closing >= two_seconds
  }
}

fn Sighting.note(edit self, sign: Char?, is_closing: Bool) {
  if sign is some(shown) and step_for(shown) is none {
    @marked = 0
  } else if sign is none or @sign is none or sign == @sign {
    @marked += 1
  } else {
    @marked = 1
  }

  @sign = sign
  @closing = if is_closing { @closing + 1 } else { 0 }
}
