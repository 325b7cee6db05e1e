// What each tip tells a reader, the check that it does so at a cell, and the proof that it's right.
// A beginner's puzzle is held to these, and so are the steps at every level.
import ./board { Board, Clay, holds, is_empty_cell, with_dot }
import ./flood { reach }
import ./grid { Cell }
import ./meaning { Route, are_joined, fits, is_answer, is_route, is_solid_block, leads, touches }
import ./routes
import ./tips { Tip }
import ./topology

// The two cells are at opposite corners of a block. `across` is the clay of the far one, and
// `beside` is the clay of the block's other two.
spec fn spans_block(board: Board, cell: Cell, far: Cell, across: Clay, beside: Clay) -> Bool {
  (far.x == cell.x - 1 or far.x == cell.x + 1)
    and (far.y == cell.y - 1 or far.y == cell.y + 1)
    and holds(board, far, across)
    and holds(board, Cell { x: far.x, y: cell.y }, beside)
    and holds(board, Cell { x: cell.x, y: far.y }, beside)
}

spec fn is_in_block(board: Board, cell: Cell, across: Clay, beside: Clay) -> Bool {
  any far: Cell { spans_block(board, cell, far, across, beside) }
}

// No empty cell but `exit` is beside the piece that has `start` in it.
spec fn has_no_other_exit(board: Board, clay: Clay, start: Cell, exit: Cell) -> Bool {
  every inside: Cell, next: Cell {
    if are_joined(board, clay, start, inside) and touches(inside, next) and next != exit {
      not is_empty_cell(board, next)
    }
  }
}

// "A piece has just one empty cell beside it, and more of its color lies elsewhere."
spec fn is_last_exit(board: Board, cell: Cell, clay: Clay) -> Bool {
  any start: Cell, elsewhere: Cell {
    touches(cell, start)
      and holds(board, start, clay)
      and has_no_other_exit(board, clay, start, cell)
      and holds(board, elsewhere, clay)
      and not are_joined(board, clay, start, elsewhere)
  }
}

// The cell is on the edge between two dots of this clay, and the other clay is the other way round.
spec fn is_on_stretch(board: Board, cell: Cell, clay: Clay) -> Bool {
  any from: Cell, to: Cell, avoided: Cell {
    holds(board, from, clay)
      and holds(board, to, clay)
      and holds(board, avoided, clay.other())
      and board.shape.is_clockwise(from, cell, to)
      and board.shape.is_clockwise(to, avoided, from)
  }
}

// The tip's words tell a reader to put this clay in the cell.
pub spec fn tells(tip: Tip, board: Board, cell: Cell, clay: Clay) -> Bool {
  is_empty_cell(board, cell) and match tip {
    :block => is_in_block(board, cell, clay.other(), clay.other())
    :checkerboard => is_in_block(board, cell, clay.other(), clay)
    :last_exit => is_last_exit(board, cell, clay)
    :border => is_on_stretch(board, cell, clay)
  }
}

pub fn applies(tip: Tip, board: Board, cell: Cell, clay: Clay) -> Bool {
  claim if result { tells(tip, board, cell, clay) }

  if not is_empty_cell(board, cell) { return false }
  match tip {
    :block => completes_block(board, cell, clay.other(), clay.other())
    :checkerboard => completes_block(board, cell, clay.other(), clay)
    :last_exit => cell.neighbors().any(start => must_leave_by(board, clay, start, cell))
    :border => joins_border_dots(board, cell, clay)
  }
}

fn completes_block(board: Board, cell: Cell, across: Clay, beside: Clay) -> Bool {
  require board.shape.has(cell)
  claim if result { is_in_block(board, cell, across, beside) }

  [cell.moved(-1, -1), cell.moved(1, -1), cell.moved(1, 1), cell.moved(-1, 1)].any(far => {
    holds(board, far, across)
      and holds(board, Cell { x: far.x, y: cell.y }, beside)
      and holds(board, Cell { x: cell.x, y: far.y }, beside)
  })
}

// Closes the exit, and confirms that the piece can't spread at all, and isn't all of its clay.
fn must_leave_by(board: Board, clay: Clay, start: Cell, exit: Cell) -> Bool {
  require is_empty_cell(board, exit)
  claim if result and touches(exit, start) { is_last_exit(board, exit, clay) }

  if not holds(board, start, clay) { return false }
  closed = with_dot(board, exit, clay.other())
  reached = reach(closed, start, clay)
  prove every route: Route, inside: Cell {
    if leads(board, clay, route, start, inside) { reached.at(inside) }
  } by {
    flood.route_stays_marked(closed, clay, reached, closed, route.cells, route.cells.size - 1)
  }

  cells = board.shape.cells()
  cells.all(cell => not reached.at(cell) or holds(board, cell, clay))
    and cells.any(cell => holds(board, cell, clay) and not reached.at(cell))
}

fn joins_border_dots(board: Board, cell: Cell, clay: Clay) -> Bool {
  claim if result { is_on_stretch(board, cell, clay) }

  border = board.shape.border()
  avoided = border.first_where(each => holds(board, each, clay.other())) else return false
  own = border.filter(each => holds(board, each, clay))
  own.any(from => own.any(to => {
    board.shape.is_clockwise(from, cell, to) and board.shape.is_clockwise(to, avoided, from)
  }))
}

// A reader who takes a tip at its word never goes wrong, on any board and in any order.
pub proof fn never_misleads(tip: Tip, board: Board, cell: Cell, clay: Clay, answer: Board) {
  require tells(tip, board, cell, clay), is_answer(answer, board)
  claim holds(answer, cell, clay)

  if holds(answer, cell, clay) { return }
  prove holds(answer, cell, clay.other())
  match tip {
    :block | :checkerboard => prove every far: Cell, beside: Clay {
      if spans_block(board, cell, far, clay.other(), beside) { false }
    } by {
      no_bad_block(board, answer, cell, far, clay.other(), beside)
    }
    :last_exit => prove every start: Cell, elsewhere: Cell, route: Route {
      if holds(board, start, clay)
          and has_no_other_exit(board, clay, start, cell)
          and leads(answer, clay, route, start, elsewhere) {
        are_joined(board, clay, start, elsewhere)
      }
    } by {
      route_stays_in_piece(board, clay, cell, answer, route.cells, route.cells.size - 1)
    }
    :border => prove every from: Cell, to: Cell, avoided: Cell {
      if holds(answer, from, clay)
          and holds(answer, to, clay)
          and board.shape.is_clockwise(from, cell, to)
          and board.shape.is_clockwise(to, avoided, from) {
        not holds(answer, avoided, clay.other())
      }
    } by {
      topology.no_crossing(answer, clay, from, cell, to, avoided)
    }
  }
}

// A block whose opposite corners are both alike would be solid, or a checkerboard.
proof fn no_bad_block(
  board: Board,
  answer: Board,
  cell: Cell,
  far: Cell,
  across: Clay,
  beside: Clay,
) {
  require is_answer(answer, board), spans_block(board, cell, far, across, beside)
  claim not holds(answer, cell, across)

  keeps_dot(board, answer, far, across)
  keeps_dot(board, answer, Cell { x: far.x, y: cell.y }, beside)
  keeps_dot(board, answer, Cell { x: cell.x, y: far.y }, beside)

  corner = Cell { x: min(cell.x, far.x), y: min(cell.y, far.y) }
  topology.no_checkerboard(answer, corner)
  prove not is_solid_block(answer, corner, across)
}

proof fn keeps_dot(board: Board, answer: Board, cell: Cell, clay: Clay) {
  require fits(answer, board), holds(board, cell, clay)
  claim holds(answer, cell, clay)
}

// If the answer doesn't use a piece's only exit, none of its routes leaves the piece.
proof fn route_stays_in_piece(
  board: Board,
  clay: Clay,
  exit: Cell,
  answer: Board,
  cells: [Cell],
  steps: Int,
) {
  require fits(answer, board), not holds(answer, exit, clay)
  require is_route(answer, clay, cells), 0 <= steps < cells.size
  require holds(board, cells[0], clay), has_no_other_exit(board, clay, cells[0], exit)
  claim are_joined(board, clay, cells[0], cells[steps])

  if steps == 0 {
    routes.joined_to_itself(board, clay, cells[0])
  } else {
    route_stays_in_piece(board, clay, exit, answer, cells, steps - 1)
    routes.joined_one_further(board, clay, cells[0], cells[steps - 1], cells[steps])
  }
}
