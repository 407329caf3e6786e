// Builds a small sea from a drawing, for other modules' tests.
import ../grid { Cell }
import ../ice
import ../sea { Sea }

// `:` is a skin, `#` is thin ice and `^` is land. Anything else is open water.
pub fn sea_of(rows: [Str]) -> Sea {
  Sea.new(rows[0].size, rows.size, cell => match rows[cell.y][cell.x] {
    ':' => :freezing(ice.skin_from)
    '#' => :freezing(ice.thin_from)
    '^' => :land
    else => :pool
  })
}

pub fn find(rows: [Str], mark: u8) -> Cell {
  for y, row in rows {
    if row.bytes.find(mark) is some(x) { return Cell { x, y } }
  }

  panic("the drawing has that mark")
}
