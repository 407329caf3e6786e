// Draws the part of the sea that fits on the screen.
import extra/tui { Frame, Style }
import ./breaker { Breaker }
import ./compass { Compass }
import ./grid { Cell }
import ./look { Look }
import ./sea { Sea }
import ./voyage { Voyage }

// The cell in the top left corner of the screen.
type Camera { corner: Cell }

// Centers on `focus`, but shows no more land beyond the chart than it has to.
fn Camera.new(frame: Frame, sea: Sea, focus: Cell) -> Camera {
  x = first_shown(focus.x, frame.columns / 2, sea.width())
  y = first_shown(focus.y, frame.rows, sea.height())
  Camera { corner: Cell { x, y } }
}

fn first_shown(focus: Int, shown: Size, total: Size) -> Int {
  if shown >= total { (total - shown) / 2 } else { (focus - shown / 2).clamp(0, total - shown) }
}

fn Camera.put(self, edit frame: Frame, cell: Cell, shown: Look) {
  frame.put((cell.x - @corner.x) * 2, cell.y - @corner.y, shown.glyphs, shown.style)
}

pub fn draw(edit frame: Frame, voyage: Voyage) {
  camera = Camera.new(frame, voyage.sea, voyage.breaker.cell())
  draw_sea(edit frame, camera, voyage.sea)
  draw_course(edit frame, camera, voyage.sea, voyage.breaker)
  draw_breaker(edit frame, camera, voyage.breaker)
}

fn draw_sea(edit frame: Frame, camera: Camera, sea: Sea) {
  for y in 0..frame.rows {
    for x in 0..frame.columns.ceil_div(2) {
      cell = camera.corner.plus(Cell { x, y })
      camera.put(edit frame, cell, look.of_surface(sea.surface(cell)))
    }
  }
}

// Dots the course that's been ordered. A dot takes half of its cell, so the ice still shows.
fn draw_course(edit frame: Frame, camera: Camera, sea: Sea, breaker: Breaker) {
  for distance in [2.5, 5.0, 7.5] {
    cell = Cell.containing(breaker.position + compass.toward(breaker.course) * distance)
    style = Style { ..look.of_surface(sea.surface(cell)).style, color: look.course_color }
    camera.put(edit frame, cell, Look { glyphs: "•", style })
  }
}

fn draw_breaker(edit frame: Frame, camera: Camera, breaker: Breaker) {
  glyphs = "@{Compass.nearest(compass.toward(breaker.heading)).arrow}"
  camera.put(edit frame, breaker.cell(), Look { glyphs, style: look.breaker })
}

test first_shown {
  50, 40, 100 => 30
  3, 40, 100  => 0
  99, 40, 100 => 60
  5, 60, 40   => -10
}
