// What the spec's words mean. Claims are stated in these terms, and none of this is ever run.
import ./board { Board, Clay, holds }
import ./grid { Cell }

// The two cells share a side.
pub spec fn touches(a: Cell, b: Cell) -> Bool {
  (a.y == b.y and (a.x == b.x + 1 or b.x == a.x + 1))
    or (a.x == b.x and (a.y == b.y + 1 or b.y == a.y + 1))
}

// The cells are all of this clay, and each shares a side with the one before.
pub spec fn is_route(coloring: Board, clay: Clay, cells: [Cell]) -> Bool {
  cells.size > 0
    and (every i in 0..cells.size { holds(coloring, cells[i], clay) })
    and (every i in 1..cells.size { touches(cells[i - 1], cells[i]) })
}

pub spec data Route { cells: List<Cell> }

pub spec fn leads(coloring: Board, clay: Clay, route: Route, from: Cell, to: Cell) -> Bool {
  is_route(coloring, clay, route.cells)
    and route.cells[0] == from
    and route.cells[route.cells.size - 1] == to
}

pub spec fn are_joined(coloring: Board, clay: Clay, from: Cell, to: Cell) -> Bool {
  any route: Route { leads(coloring, clay, route, from, to) }
}

pub spec fn is_one_piece(coloring: Board, clay: Clay) -> Bool {
  every from: Cell, to: Cell {
    if holds(coloring, from, clay) and holds(coloring, to, clay) {
      are_joined(coloring, clay, from, to)
    }
  }
}

// The two-by-two block at this top left corner is all one clay.
pub spec fn is_solid_block(coloring: Board, corner: Cell, clay: Clay) -> Bool {
  holds(coloring, corner, clay)
    and holds(coloring, Cell { x: corner.x + 1, y: corner.y }, clay)
    and holds(coloring, Cell { x: corner.x, y: corner.y + 1 }, clay)
    and holds(coloring, Cell { x: corner.x + 1, y: corner.y + 1 }, clay)
}

pub spec fn has_solid_block(coloring: Board, clay: Clay) -> Bool {
  any corner: Cell { is_solid_block(coloring, corner, clay) }
}

pub spec fn is_full(coloring: Board) -> Bool {
  every cell: Cell {
    if coloring.shape.has(cell) { coloring.at(cell) is not none }
  }
}

// "Each color forms one piece joined along cell sides, and no two-by-two block is all one color."
pub spec fn is_legal(coloring: Board) -> Bool {
  is_full(coloring)
    and is_one_piece(coloring, :dark)
    and is_one_piece(coloring, :light)
    and not has_solid_block(coloring, :dark)
    and not has_solid_block(coloring, :light)
}

// The coloring agrees with every dot.
pub spec fn fits(coloring: Board, dots: Board) -> Bool {
  coloring.shape == dots.shape and every cell: Cell {
    if dots.shape.has(cell) and dots.at(cell) is not none { coloring.at(cell) == dots.at(cell) }
  }
}

pub spec fn is_answer(coloring: Board, dots: Board) -> Bool {
  is_legal(coloring) and fits(coloring, dots)
}

// The clay can get from one cell to the other, through its own cells and empty ones.
pub spec fn can_travel(board: Board, clay: Clay, from: Cell, to: Cell) -> Bool {
  any coloring: Board {
    fits(coloring, board) and are_joined(coloring, clay, from, to)
  }
}
