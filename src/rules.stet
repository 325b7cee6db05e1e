// The rules that a finished coloring has to follow.
import ./board { Board, Clay, holds, is_solid }
import ./flood { reach }
import ./grid { Cell }
import ./meaning { are_joined, is_full, is_legal, is_one_piece }
import ./routes

pub fn follows_rules(coloring: Board) -> Bool {
  claim if result { is_legal(coloring) }

  cells = coloring.shape.cells()
  if cells.any(cell => coloring.at(cell) is none or is_solid(coloring, cell)) { return false }

  is_connected(coloring, :dark) and is_connected(coloring, :light)
}

fn is_connected(coloring: Board, clay: Clay) -> Bool {
  claim if result and is_full(coloring) { is_one_piece(coloring, clay) }

  cells = coloring.shape.cells()
  start = cells.first_where(cell => holds(coloring, cell, clay)) else return true
  reached = reach(coloring, start, clay)
  prove every from: Cell, to: Cell {
    if are_joined(coloring, clay, start, from) and are_joined(coloring, clay, start, to) {
      are_joined(coloring, clay, from, to)
    }
  } by {
    routes.joined_by_way_of(coloring, clay, start, from, to)
  }

  cells.all(cell => reached.at(cell) or not holds(coloring, cell, clay))
}
