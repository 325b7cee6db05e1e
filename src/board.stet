// A grid whose cells are dark, light or still empty.
import ./grid { Cell, Grid, Shape }

pub type Clay = dark | light

pub table Clay.other(self) -> Clay {
  :dark  => :light
  :light => :dark
}

pub type Board = Grid<Clay?>

// Is the cell on the board, and made of this clay?
pub fn holds(board: Board, cell: Cell, clay: Clay) -> Bool {
  board.shape.has(cell) and board.at(cell) == clay
}

// Is the cell on the board, and still empty?
pub fn is_empty_cell(board: Board, cell: Cell) -> Bool {
  board.shape.has(cell) and board.at(cell) is none
}

// Could a piece of this clay pass through the cell, either now or once it's filled?
pub fn is_open_to(board: Board, cell: Cell, clay: Clay) -> Bool {
  board.shape.has(cell) and board.at(cell) != clay.other()
}

pub fn with_dot(take board: Board, cell: Cell, clay: Clay) -> Board {
  require board.shape.has(cell)

  board.set(cell, clay)
  board
}

// Is the block at this top left corner all one clay?
pub fn is_solid(board: Board, corner: Cell) -> Bool {
  is_block_of(board, corner, :dark, :dark) or is_block_of(board, corner, :light, :light)
}

// Does the block at this top left corner have dark on one diagonal and light on the other?
pub fn is_checkerboard(board: Board, corner: Cell) -> Bool {
  is_block_of(board, corner, :dark, :light) or is_block_of(board, corner, :light, :dark)
}

// `falling` is the clay at the block's top left and bottom right, and `rising` is at the other two.
fn is_block_of(board: Board, corner: Cell, falling: Clay, rising: Clay) -> Bool {
  holds(board, corner, falling)
    and holds(board, corner.moved(1, 1), falling)
    and holds(board, corner.moved(1, 0), rising)
    and holds(board, corner.moved(0, 1), rising)
}
