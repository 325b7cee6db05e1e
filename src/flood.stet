// Finds how far a clay can spread across a board.
import ./board { Board, Clay, is_open_to }
import ./grid { Cell, Grid }
import ./meaning { Route, are_joined, can_travel, fits, is_full, is_route, leads, touches }
import ./routes

// Marks the cells that the clay could reach from `start`, through its own cells and empty ones.
pub fn reach(board: Board, start: Cell, clay: Clay) -> Grid<Bool> {
  require is_open_to(board, start, clay)
  claim result.shape == board.shape and is_marked(result, start)
  claim marks_are_joined(board, clay, start, result)
  claim has_spread(board, clay, result, [])

  var reached = Grid.filled(board.shape, false), waiting: List<Cell> = [start]
  reached.set(start, true)
  proof if is_full(board) { routes.joined_to_itself(board, clay, start) }

  while waiting.pop() is some(cell) {
    invariant every each in waiting { is_marked(reached, each) }
    invariant has_spread(board, clay, reached, waiting)

    neighbors = cell.neighbors()
    for side, next in neighbors {
      invariant reached.shape == board.shape
        and is_marked(reached, start)
        and is_marked(reached, cell)
      invariant marks_are_joined(board, clay, start, reached)
      invariant has_spread(board, clay, reached, waiting + [cell])
      invariant every i in 0..side {
        if is_open_to(board, neighbors[i], clay) { is_marked(reached, neighbors[i]) }
      }

      if is_open_to(board, next, clay) and not reached.at(next) {
        proof if is_full(board) { routes.joined_one_further(board, clay, start, cell, next) }
        reached.set(next, true)
        waiting.push(next)
      }
    }
  }

  reached
}

pub spec fn is_marked(marks: Grid<Bool>, cell: Cell) -> Bool {
  marks.shape.has(cell) and marks.at(cell)
}

pub spec fn marks_are_joined(board: Board, clay: Clay, start: Cell, marks: Grid<Bool>) -> Bool {
  every cell: Cell {
    if is_full(board) and is_marked(marks, cell) { are_joined(board, clay, start, cell) }
  }
}

// The marks have spread to every open neighbor, except perhaps from the cells that are waiting.
pub spec fn has_spread(board: Board, clay: Clay, marks: Grid<Bool>, waiting: [Cell]) -> Bool {
  every cell: Cell, next: Cell {
    if is_marked(marks, cell) and touches(cell, next) and is_open_to(board, next, clay) {
      is_marked(marks, next) or waiting.has(cell)
    }
  }
}

// However the board is filled in, a route that starts among the marks stays among them.
pub proof fn route_stays_marked(
  board: Board,
  clay: Clay,
  marks: Grid<Bool>,
  coloring: Board,
  cells: [Cell],
  steps: Int,
) {
  require has_spread(board, clay, marks, []), fits(coloring, board)
  require is_route(coloring, clay, cells), is_marked(marks, cells[0]), 0 <= steps < cells.size
  claim is_marked(marks, cells[steps])

  if steps > 0 {
    route_stays_marked(board, clay, marks, coloring, cells, steps - 1)
  }
}

// So the clay can't travel from a marked cell to one that isn't.
pub proof fn marks_all_travel(board: Board, clay: Clay, from: Cell, marks: Grid<Bool>) {
  require has_spread(board, clay, marks, []), is_marked(marks, from)
  claim every to: Cell {
    if can_travel(board, clay, from, to) { is_marked(marks, to) }
  }

  prove every coloring: Board, route: Route, to: Cell {
    if fits(coloring, board) and leads(coloring, clay, route, from, to) { is_marked(marks, to) }
  } by {
    route_stays_marked(board, clay, marks, coloring, route.cells, route.cells.size - 1)
  }
}
