// Finds how far a clay can spread across a board.
import ./board { Board, Clay, is_open_to }
import ./grid { Cell, Grid }
import ./meaning { are_joined, is_full, touches }
import ./routes

// Marks the cells that the clay could reach from `start`, through its own cells and empty ones.
pub fn reach(board: Board, start: Cell, clay: Clay) -> Grid<Bool> {
  require is_open_to(board, start, clay)
  claim result.shape == board.shape and is_marked(result, start)
  claim marks_are_joined(board, clay, start, result)

  var reached = Grid.filled(board.shape, false), waiting: List<Cell> = [start]
  reached.set(start, true)
  proof if is_full(board) { routes.joined_to_itself(board, clay, start) }
  while waiting.pop() is some(cell) {
    invariant reached.shape == board.shape and is_marked(reached, start)
    invariant every each in waiting { is_marked(reached, each) }
    invariant marks_are_joined(board, clay, start, reached)

    for next in cell.neighbors() {
      invariant reached.shape == board.shape
        and is_marked(reached, start)
        and is_marked(reached, cell)
      invariant every each in waiting { is_marked(reached, each) }
      invariant marks_are_joined(board, clay, start, reached)

      if is_open_to(board, next, clay) and not reached.at(next) {
        proof if is_full(board) { routes.joined_one_further(board, clay, start, cell, next) }
        reached.set(next, true)
        waiting.push(next)
      }
    }
  }

  reached
}

pub spec fn is_marked(marks: Grid<Bool>, cell: Cell) -> Bool {
  marks.shape.has(cell) and marks.at(cell)
}

pub spec fn marks_are_joined(board: Board, clay: Clay, start: Cell, marks: Grid<Bool>) -> Bool {
  every cell: Cell {
    if is_full(board) and is_marked(marks, cell) { are_joined(board, clay, start, cell) }
  }
}
