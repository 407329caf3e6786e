// Reads the chart off the whole screen, and compares each cell with the sea.
import extra/tui { Frame, Style }
import ../compass { Compass }
import ../freighter { Freighter }
import ../grid { Cell }
import ../ice { Surface }
import ../look
import ../voyage { Voyage }
import ./lookout

// The key in README.md, written out again so that a slip in look.stet can't change both.
table glyphs_for(surface: Surface, can_freeze: Bool) -> Str {
  :water    | true  => "  "
  :water    | false => "~ "
  :slush    | _     => "· "
  :skin     | _     => "::"
  :thin     | _     => "░░"
  :pack     | _     => "▒▒"
  :floe     | _     => "▓▓"
  :old_floe | _     => "██"
  :land     | _     => "^^"
}

// One column of one row of the screen.
pub data Spot { glyph: Char, style: Style }

// Nothing is drawn here, not even water.
pub const blank = Spot { glyph: ' ', style: Style {} }

// A row's runs leave out any blanks at its end.
pub fn spots_of(frame: Frame) -> List<List<Spot>> {
  frame.runs().map(runs => {
    var row =
      runs.flat_map(run => run.text.char_list().map(glyph => Spot { glyph, style: run.style }))
    row.grow_to(frame.columns, blank)
    row
  })
}

// Returns the cell at the top left, going by where the icebreaker is drawn.
pub fn corner_of(rows: [List<Spot>], breaker: Cell) -> Cell {
  for y, row in rows {
    column = row.find_where(spot => spot.glyph == '@') else continue
    expect column % 2 == 0
    return breaker.minus(Cell { x: column / 2, y })
  }

  panic("the icebreaker is on the chart")
}

// The ships, the quay and the markers are bold. No ice is.
pub fn is_label(spot: Spot) -> Bool { spot.style.bold }

// A ship or the quay is here.
fn is_occupied(voyage: Voyage, cell: Cell) -> Bool {
  along_quay = cell.minus(voyage.harbor)
  cell == voyage.breaker.cell()
    or voyage.convoy.cells().has(cell)
    or along_quay.y == 0 and 0 <= along_quay.x < 6
}

// The spot is in the top or bottom row, or in a label that reaches the cell at either side.
pub fn is_at_edge(rows: [List<Spot>], column: Int, y: Int) -> Bool {
  row = rows[y]
  last_cell = row.size / 2 * 2 - 2
  y == 0
    or y == rows.size - 1
    or row[..column].all(is_label)
    or row[min(column, last_cell)..last_cell + 1].all(is_label)
}

// Expects each cell to show its own surface, in its own colors, and any mark beside that. Returns
// the surfaces' glyphs that it saw. Half a cell at the right edge may be blank.
pub fn expect_true_chart(frame: Frame, voyage: Voyage) -> Set<Text> {
  rows = spots_of(frame)[2..frame.rows - 4]  // between the instruments
  corner = corner_of(rows, voyage.breaker.cell())
  var seen = Set<Text>(), dots = 0, labeled = 0
  for y, row in rows {
    expect row.size == frame.columns
    for column, spot in row {
      cell = corner.plus(Cell { x: column / 2, y })
      surface = voyage.sea.surface(cell)
      glyphs = glyphs_for(surface, voyage.sea.ground(cell) is :freezing(_))
      style = look.of_surface(surface).style
      threat = voyage.sea.threat(cell)
      if column % 2 == 0 and column == row.size - 1 and spot == blank { continue }
      if is_label(spot) {
        labeled += 1
        expect is_occupied(voyage, cell) or is_at_edge(rows, column, y)
      } else if spot.glyph == '•' {
        dots += 1
        expect column % 2 == 0 and spot.style.background == style.background and threat is none
      } else if column % 2 == 1 and threat is some(toward) {
        expect lookout.step_for(spot.glyph) == some(toward.step)
        expect spot.style.background == style.background
      } else {
        expect spot == Spot { glyph: glyphs.char_list()[column % 2], style }
        seen.add(glyphs)
      }
    }
  }

  // Little is hidden: a marker such as "←A 140" for each freighter, the quay and the icebreaker.
  expect dots <= 3 and labeled <= 6 * voyage.convoy.ships.size + 12 + 2
  expect_ships_in_place(rows, corner, voyage)
  seen
}

// Every ship at sea is drawn in her cell, or else has a marker.
fn expect_ships_in_place(rows: [List<Spot>], corner: Cell, voyage: Voyage) {
  for ship in voyage.convoy.ships {
    if not ship.is_at_sea() or ship.cell == voyage.breaker.cell() { continue }
    Cell { x, y } = ship.cell.minus(corner)
    if rows.get(y) is some(row) and row.slice(2 * x, 2 * x + 2) is some([letter, sign]) {
      expect ship.name.starts_with("{letter.glyph}")
      expect "{sign.glyph}" == sign_for(ship, voyage.sea.surface(ship.cell))
    } else {
      expect_marker(rows, ship.letter(), ship.cell.minus(voyage.breaker.cell()))
    }
  }
}

// Unless she's calling, a ship only hides water that isn't about to close.
fn sign_for(ship: Freighter, under: Surface) -> Text {
  if ship.needs_help() { return "!" }
  if under is :water | :slush { return ship.facing.arrow }
  "{glyphs_for(under, true).char_list()[1]}"
}

// A marker gives the distance, and the nearest of the eight arrows.
pub fn expect_marker(rows: [List<Spot>], name: Str, offset: Cell) {
  way = grid.vec(F64(offset.x), F64(offset.y))
  point = Compass.all.max_by(point => compass.toward(point.bearing()).dot(way)) else panic("eight")
  marker = "{point.arrow}{name} {grid.floor(way.length())}"
  expect rows.any(row => row.map(spot => "{spot.glyph}").join("").contains(marker))
}
