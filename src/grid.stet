// A rectangle of cells, with a value in each.

// x counts from the left and y from the top. A cell may lie outside a grid.
pub data Cell { x: Int, y: Int }

pub fn Cell.moved(self, right: Int, down: Int) -> Cell { Cell { x: @x + right, y: @y + down } }

// The cells that share a side with this one.
pub fn Cell.neighbors(self) -> [Cell; 4] {
  [@moved(0, -1), @moved(1, 0), @moved(0, 1), @moved(-1, 0)]
}

// The two-by-two block that has this cell at its top left, in clockwise order.
pub fn Cell.block(self) -> [Cell; 4] { [self, @moved(1, 0), @moved(1, 1), @moved(0, 1)] }

// The top left cells of the four blocks that this cell is in.
pub fn Cell.block_corners(self) -> [Cell; 4] { @moved(-1, -1).block() }

pub const max_side = 20

pub type Side = Int where 2 <= it <= max_side
pub data Shape { width: Side, height: Side }

pub fn Shape.has(self, cell: Cell) -> Bool { 0 <= cell.x < @width and 0 <= cell.y < @height }

// Every cell, in reading order.
pub fn Shape.cells(self) -> List<Cell> {
  claim every cell in result { @has(cell) }
  claim every cell: Cell {
    if @has(cell) { result.has(cell) }
  }

  cells = List.filled_by(@width * @height, at => Cell { x: at % @width, y: at / @width })
  prove every cell: Cell {
    if @has(cell) { cells[cell.y * @width + cell.x] == cell }
  }

  cells
}

// The cells around the edge, clockwise from the top left.
pub fn Shape.border(self) -> List<Cell> {
  right = @width - 1
  bottom = @height - 1
  var cells = List<Cell>()
  for x in 0..right { cells.push(Cell { x, y: 0 }) }
  for y in 0..bottom { cells.push(Cell { x: right, y }) }
  for x in reverse 1..=right { cells.push(Cell { x, y: bottom }) }
  for y in reverse 1..=bottom { cells.push(Cell { x: 0, y }) }
  cells
}

pub fn Shape.is_on_border(self, cell: Cell) -> Bool {
  @has(cell) and (cell.x == 0 or cell.y == 0 or cell.x == @width - 1 or cell.y == @height - 1)
}

// Where a cell comes in `border`.
pub fn Shape.place_on_border(self, cell: Cell) -> Int {
  require @is_on_border(cell)

  if cell.y == 0 or cell.x == @width - 1 { return cell.x + cell.y }
  2 * (@width + @height - 2) - cell.x - cell.y
}

// Are the cells all on the border, with `between` on the clockwise way from `from` to `to`?
pub fn Shape.is_clockwise(self, from: Cell, between: Cell, to: Cell) -> Bool {
  if not (@is_on_border(from) and @is_on_border(between) and @is_on_border(to)) { return false }
  (a, b, c) = (@place_on_border(from), @place_on_border(between), @place_on_border(to))
  a < b < c or b < c < a or c < a < b
}

pub type Grid<T> { pub readonly shape: Shape, values: List<T> }
  claim @values.size == @shape.width * @shape.height

pub fn Grid.filled<T: Copy>(shape: Shape, value: T) -> Grid<T> {
  claim result.shape == shape
  claim every cell: Cell {
    if shape.has(cell) { identical(result.at(cell), value) }
  }

  Grid { shape, values: List.filled(shape.width * shape.height, value) }
}

pub fn Grid.at<T: Copy>(self, cell: Cell) -> T {
  require @shape.has(cell)

  @values[cell.y * @shape.width + cell.x]
}

pub fn Grid.set<T: Copy>(edit self, cell: Cell, take value: T) {
  require @shape.has(cell)
  claim @shape == old @shape and identical(@at(cell), old value)
  claim every other: Cell {
    if @shape.has(other) and other != cell { identical(@at(other), (old self).at(other)) }
  }

  @values[cell.y * @shape.width + cell.x] = value
}
