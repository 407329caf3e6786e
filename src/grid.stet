// The square cells that the sea is divided into. x runs east and y runs south.
import vectors

// A position or a velocity, measured in cells.
pub type Vec = vectors.Vec2<F64>

pub fn vec(x: F64, y: F64) -> Vec { vectors.vec2(x, y) }

pub data Cell { x: Int, y: Int }

pub fn Cell.containing(position: Vec) -> Cell {
  Cell { x: floor(position.x), y: floor(position.y) }
}

pub fn floor(number: F64) -> Int { number.floor().to_int() else panic("positions are finite") }

pub fn Cell.center(self) -> Vec { vec(F64(@x) + 0.5, F64(@y) + 0.5) }

pub fn Cell.plus(self, offset: Cell) -> Cell { Cell { x: @x + offset.x, y: @y + offset.y } }

pub fn Cell.minus(self, offset: Cell) -> Cell { Cell { x: @x - offset.x, y: @y - offset.y } }

// The four cells that share a side with this one.
pub fn Cell.sides(self) -> [Cell; 4] {
  [
    Cell { x: @x + 1, y: @y },
    Cell { x: @x, y: @y + 1 },
    Cell { x: @x - 1, y: @y },
    Cell { x: @x, y: @y - 1 },
  ]
}

// Returns the cells whose centers are within `radius` of `position`.
pub fn cells_within(position: Vec, radius: F64) -> List<Cell> {
  var cells = List<Cell>()
  for y in floor(position.y - radius)..=floor(position.y + radius) {
    for x in floor(position.x - radius)..=floor(position.x + radius) {
      cell = Cell { x, y }
      if (cell.center() - position).length() <= radius { cells.push(cell) }
    }
  }

  cells
}

pub type Grid<T> { pub readonly width: Size, pub readonly height: Size, items: List<T> }
  claim @items.size == @width * @height

pub fn Grid.filled_by<T>(width: Size, height: Size, item: fn(Cell) -> T) -> Grid<T> {
  items = List.filled_by(width * height, i => item(Cell { x: i % width, y: i / width }))
  Grid { width, height, items }
}

pub fn Grid.has(self, cell: Cell) -> Bool { 0 <= cell.x < @width and 0 <= cell.y < @height }

pub fn Grid.at(self, cell: Cell) -> edit T {
  require @has(cell)

  @items[cell.y * @width + cell.x]
}

test "a position belongs to the cell that it's in, even west of the chart" {
  expect Cell.containing(vec(2.9, -0.1)) == Cell { x: 2, y: -1 }
}

test "a grid keeps an item for each of its cells" {
  grid = Grid.filled_by(3, 2, cell => cell)
  cell = Cell { x: each(0..3), y: each(0..2) }
  expect grid.at(cell) == cell and not grid.has(cell.plus(Cell { x: 3, y: 0 }))
}
