// Draws the part of the sea that fits on the screen.
import extra/tui { Frame, Style }
import ./breaker { Breaker }
import ./compass { Compass }
import ./freighter { Freighter }
import ./grid { Cell }
import ./look { Look }
import ./sea { Sea }
import ./ticks
import ./voyage { Voyage }

// `corner` is the cell at the top left of the screen.
type Camera { corner: Cell, focus: Cell }

// Centers on `focus`, but shows no more land beyond the chart than it has to.
fn Camera.new(frame: Frame, sea: Sea, focus: Cell) -> Camera {
  x = first_shown(focus.x, frame.columns / 2, sea.width())
  y = first_shown(focus.y, frame.rows, sea.height())
  Camera { corner: Cell { x, y }, focus }
}

fn first_shown(focus: Int, shown: Size, total: Size) -> Int {
  if shown >= total { (total - shown) / 2 } else { (focus - shown / 2).clamp(0, total - shown) }
}

fn Camera.put(self, edit frame: Frame, cell: Cell, shown: Look) {
  frame.put((cell.x - @corner.x) * 2, cell.y - @corner.y, shown.glyphs, shown.style)
}

// Returns the cell on the screen that's nearest to this one.
fn Camera.nearest(self, frame: Frame, cell: Cell) -> Cell {
  Cell {
    x: max(@corner.x, min(cell.x, @corner.x + frame.columns / 2 - 1)),
    y: max(@corner.y, min(cell.y, @corner.y + frame.rows - 1)),
  }
}

fn Camera.shows(self, frame: Frame, cell: Cell) -> Bool { @nearest(frame, cell) == cell }

pub fn draw(edit frame: Frame, voyage: Voyage) {
  camera = Camera.new(frame, voyage.sea, voyage.breaker.cell())
  draw_sea(edit frame, camera, voyage.sea)
  draw_course(edit frame, camera, voyage.sea, voyage.breaker)

  // A marker keeps off the cells of ships, and of other markers.
  var taken = Set.of(voyage.convoy.cells() + [voyage.breaker.cell()])
  if camera.shows(frame, voyage.harbor) {
    draw_harbor(edit frame, camera, voyage.harbor)
  } else {
    point_to(edit frame, camera, voyage.sea, voyage.harbor, "Harbor", look.harbor, edit taken)
  }

  is_lamp_lit = voyage.elapsed % ticks.per_second < ticks.per_second / 2
  for ship in voyage.convoy.ships {
    if not ship.is_at_sea() { continue }
    style = look.of_freighter(ship, is_lamp_lit)
    if camera.shows(frame, ship.cell) {
      glyphs = "{ship.letter()}{sign_of(ship, voyage.sea)}"
      camera.put(edit frame, ship.cell, Look { glyphs, style })
    } else {
      point_to(edit frame, camera, voyage.sea, ship.cell, ship.letter(), style, edit taken)
    }
  }

  draw_breaker(edit frame, camera, voyage.breaker)
}

// What's drawn beside a freighter's letter. She fills her cell, so she shows its ice herself.
fn sign_of(ship: Freighter, sea: Sea) -> Text {
  if ship.needs_help() { return "!" }
  surface = sea.surface(ship.cell)
  if surface is :water | :slush { ship.facing.arrow } else { look.of_surface(surface).sign() }
}

// An odd last column stays blank, since half a cell has no room for a mark.
fn draw_sea(edit frame: Frame, camera: Camera, sea: Sea) {
  for y in 0..frame.rows {
    for x in 0..frame.columns / 2 {
      cell = camera.corner.plus(Cell { x, y })
      surface = look.of_cell(sea, cell)
      camera.put(edit frame, cell, surface)
      if sea.threat(cell) is some(toward) {
        mark = look.of_mark(toward, surface)
        frame.put(2 * x + 1, y, mark.glyphs, mark.style)
      }
    }
  }
}

// Dots the course that's been ordered. A dot takes half of its cell, so the ice still shows. A
// marked cell has no half to spare.
fn draw_course(edit frame: Frame, camera: Camera, sea: Sea, breaker: Breaker) {
  for distance in [2.5, 5.0, 7.5] {
    cell = Cell.containing(breaker.position + compass.toward(breaker.course) * distance)
    if sea.threat(cell) is not none { continue }
    style = Style { ..look.of_cell(sea, cell).style, color: look.course_color }
    camera.put(edit frame, cell, Look { glyphs: "•", style })
  }
}

// A quay, whose west end is the cell where ships dock.
fn draw_harbor(edit frame: Frame, camera: Camera, berth: Cell) {
  camera.put(edit frame, berth, Look { glyphs: "╠═ HARBOR ══", style: look.harbor })
}

fn draw_breaker(edit frame: Frame, camera: Camera, breaker: Breaker) {
  glyphs = "@{Compass.nearest(compass.toward(breaker.heading)).arrow}"
  camera.put(edit frame, breaker.cell(), Look { glyphs, style: look.breaker })
}

// Marks the edge of the screen with the direction and distance of something that's beyond it.
// If its place is taken, it moves along the edge, since further in it would hide the channel. It
// also moves off water that's about to close, if there's anywhere else to go.
fn point_to(
  edit frame: Frame,
  camera: Camera,
  sea: Sea,
  cell: Cell,
  name: Str,
  style: Style,
  edit taken: Set<Cell>,
) {
  offset = cell.center() - camera.focus.center()
  glyphs = "{Compass.nearest(offset).arrow}{name} {grid.floor(offset.length())}"
  width = glyphs.char_count().ceil_div(2)
  edge = camera.nearest(frame, cell)
  free = camera.rim(frame, width)
    .filter(place => not row_of(place, width).any(covered => taken.has(covered)))
  nearest = free.min_by(
    place => (
      row_of(place, width).any(covered => shows_warning(sea, covered)),
      (place.center() - edge.center()).length(),
    )
  ) else panic("the edge has room for every marker")
  taken.extend(row_of(nearest, width))
  camera.put(edit frame, nearest, Look { glyphs, style })
}

fn shows_warning(sea: Sea, cell: Cell) -> Bool {
  sea.surface(cell) is :skin or sea.threat(cell) is not none
}

// Returns the cells where a label of `width` cells can start, and touch the edge of the screen.
fn Camera.rim(self, frame: Frame, width: Size) -> List<Cell> {
  (right, bottom) = (frame.columns / 2 - width, frame.rows - 1)
  var places = List<Cell>()
  for x in 0..=right { places.extend([Cell { x, y: 0 }, Cell { x, y: bottom }]) }
  for y in 1..bottom { places.extend([Cell { x: 0, y }, Cell { x: right, y }]) }
  places.map(place => @corner.plus(place))
}

fn row_of(first: Cell, width: Size) -> List<Cell> {
  List.filled_by(width, x => first.plus(Cell { x, y: 0 }))
}

test first_shown {
  50, 40, 100 => 30
  3, 40, 100  => 0
  99, 40, 100 => 60
  5, 60, 40   => -10
}

test "a marker hides neither a ship nor another marker" {
  var frame = Frame.new((20, 5)), taken = Set.of([Cell { x: 1, y: 1 }])
  camera = Camera { corner: Cell { x: 0, y: 0 }, focus: Cell { x: 5, y: 1 } }
  sea = Sea.new(10, 5, _ => :pool)
  point_to(edit frame, camera, sea, Cell { x: -5, y: 1 }, "A", Style {}, edit taken)
  point_to(edit frame, camera, sea, Cell { x: -7, y: 1 }, "B", Style {}, edit taken)
  expect frame.text().lines()[..4] == ["←A 10", "", "←B 12", ""]
}
