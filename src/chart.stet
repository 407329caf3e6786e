// Draws the part of the sea that fits on the screen.
import extra/tui { Frame }
import ./grid { Cell }
import ./look { Look }
import ./sea { Sea }

// The cell in the top left corner of the screen.
type Camera { corner: Cell }

// Centers on `focus`, but shows no more land beyond the chart than it has to.
fn Camera.new(frame: Frame, sea: Sea, focus: Cell) -> Camera {
  x = first_shown(focus.x, frame.columns / 2, sea.width())
  y = first_shown(focus.y, frame.rows, sea.height())
  Camera { corner: Cell { x, y } }
}

fn first_shown(focus: Int, shown: Size, total: Size) -> Int {
  if shown >= total { (total - shown) / 2 } else { (focus - shown / 2).clamp(0, total - shown) }
}

fn Camera.put(self, edit frame: Frame, cell: Cell, shown: Look) {
  frame.put((cell.x - @corner.x) * 2, cell.y - @corner.y, shown.glyphs, shown.style)
}

pub fn draw(edit frame: Frame, sea: Sea, focus: Cell) {
  camera = Camera.new(frame, sea, focus)
  for y in 0..frame.rows {
    for x in 0..frame.columns.ceil_div(2) {
      cell = camera.corner.plus(Cell { x, y })
      camera.put(edit frame, cell, look.of_surface(sea.surface(cell)))
    }
  }
}

test first_shown {
  50, 40, 100 => 30
  3, 40, 100  => 0
  99, 40, 100 => 60
  5, 60, 40   => -10
}
