// The rules that a finished coloring has to follow.
import ./board { Board, Clay, holds, is_solid, reach }

pub fn follows_rules(coloring: Board) -> Bool {
  cells = coloring.shape.cells()
  cells.all(cell => coloring.at(cell) is not none and not is_solid(coloring, cell))
    and is_connected(coloring, :dark)
    and is_connected(coloring, :light)
}

fn is_connected(coloring: Board, clay: Clay) -> Bool {
  cells = coloring.shape.cells()
  start = cells.first_where(cell => holds(coloring, cell, clay)) else return true
  reached = reach(coloring, start, clay)
  cells.all(cell => reached.at(cell) or not holds(coloring, cell, clay))
}
