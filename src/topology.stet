// Proves the two techniques that rest on the fact that a dark route and a light one can't cross.
//
// Both proofs treat one route as a wall. From just below the center of any cell, look to the right
// and count how often the wall crosses the line of sight. Whether that count is odd tells which
// side of the wall the cell is on, and the other route can never change sides.
import ./board { Board, Clay, holds, is_checkerboard }
import ./grid { Cell, Shape }
import ./meaning { Route, are_joined, is_legal, is_route, leads, touches }

// Do the wall's first `steps` steps cross the line of sight from this cell an odd number of times?
spec fn sees_odd(wall: [Cell], steps: Int, cell: Cell) -> Bool {
  if steps <= 0 or steps >= wall.size { return false }
  (from, to) = (wall[steps - 1], wall[steps])
  is_crossed = from.x > cell.x and from.y != to.y and min(from.y, to.y) == cell.y
  sees_odd(wall, steps - 1, cell) != is_crossed
}

// Does a wall's end lie between the lines of sight of two cells that touch?
spec fn is_between_sights(end: Cell, a: Cell, b: Cell) -> Bool {
  a.y != b.y and end.y == max(a.y, b.y) and end.x > a.x
}

// Two cells that touch see the same, except that each end of the wall between their lines of sight
// makes a difference. Only the cell that's lower, or further right, has to be off the wall.
proof fn one_step(coloring: Board, clay: Clay, wall: [Cell], steps: Int, a: Cell, b: Cell) {
  require is_route(coloring, clay, wall), 0 <= steps < wall.size, touches(a, b)
  require not holds(coloring, if a.x > b.x or a.y > b.y { a } else { b }, clay)
  claim (sees_odd(wall, steps, a) != sees_odd(wall, steps, b))
    == (is_between_sights(wall[0], a, b) != is_between_sights(wall[steps], a, b))

  if steps > 0 { one_step(coloring, clay, wall, steps - 1, a, b) }
}

// The side of a wall that's closed into a loop by a diagonal step, from its end back to its start.
spec fn side_of_loop(wall: [Cell], cell: Cell) -> Bool {
  if wall.size == 0 { return false }
  start = wall[0]
  sees_odd(wall, wall.size - 1, cell) != (cell.y == start.y and cell.x <= start.x)
}

proof fn stays_on_its_side_of_loop(
  coloring: Board,
  clay: Clay,
  wall: [Cell],
  path: [Cell],
  steps: Int,
) {
  require is_route(coloring, clay, wall),
    is_route(coloring, clay.other(), path),
    0 <= steps < path.size
  require wall[wall.size - 1].x == wall[0].x + 1, wall[wall.size - 1].y == wall[0].y + 1
  claim side_of_loop(wall, path[steps]) == side_of_loop(wall, path[0])

  if steps > 0 {
    stays_on_its_side_of_loop(coloring, clay, wall, path, steps - 1)
    one_step(coloring, clay, wall, wall.size - 1, path[steps - 1], path[steps])
  }
}

// A wall that joins one diagonal of a checkerboard has the other two cells on different sides.
pub proof fn no_checkerboard(coloring: Board, corner: Cell) {
  require is_legal(coloring), coloring.shape.has(corner)
  claim not is_checkerboard(coloring, corner)

  (right, across, below) = (corner.moved(1, 0), corner.moved(1, 1), corner.moved(0, 1))
  prove every clay: Clay, wall: Route, path: Route {
    if leads(coloring, clay, wall, corner, across)
        and leads(coloring, clay.other(), path, right, below) {
      false
    }
  } by {
    stays_on_its_side_of_loop(coloring, clay, wall.cells, path.cells, path.cells.size - 1)
    one_step(coloring, clay, wall.cells, wall.cells.size - 1, corner, right)
    one_step(coloring, clay, wall.cells, wall.cells.size - 1, corner, below)
  }
}

// A wall's end on the border is carried on out of the grid. This says if that hides the cell.
spec fn is_behind_end(shape: Shape, end: Cell, cell: Cell) -> Bool {
  if end.x == 0 or end.y == 0 { return false }
  if end.x == shape.width - 1 { return cell.y >= end.y }
  cell.y == shape.height - 1 and cell.x < end.x
}

// The side of a wall that has both of its ends on the border.
spec fn side_of_wall(shape: Shape, wall: [Cell], cell: Cell) -> Bool {
  if wall.size == 0 { return false }
  is_behind_one_end =
    is_behind_end(shape, wall[0], cell) != is_behind_end(shape, wall[wall.size - 1], cell)
  sees_odd(wall, wall.size - 1, cell) != is_behind_one_end
}

proof fn stays_on_its_side_of_wall(
  coloring: Board,
  clay: Clay,
  wall: [Cell],
  path: [Cell],
  steps: Int,
) {
  require is_route(coloring, clay, wall),
    is_route(coloring, clay.other(), path),
    0 <= steps < path.size
  require coloring.shape.is_on_border(wall[0]), coloring.shape.is_on_border(wall[wall.size - 1])
  claim side_of_wall(coloring.shape, wall, path[steps])
    == side_of_wall(coloring.shape, wall, path[0])

  if steps > 0 {
    stays_on_its_side_of_wall(coloring, clay, wall, path, steps - 1)
    one_step(coloring, clay, wall, wall.size - 1, path[steps - 1], path[steps])
  }
}

// The line of sight from a border cell cuts the grid in two. This says which part `end` is in.
spec fn is_past_sight(shape: Shape, cell: Cell, end: Cell) -> Bool {
  if cell.x == shape.width - 1 or cell.y == shape.height - 1 { return false }
  if cell.y == 0 { end.y == 0 and end.x > cell.x } else { end.y > cell.y }
}

proof fn seen_from_border(coloring: Board, clay: Clay, wall: [Cell], steps: Int, cell: Cell) {
  require is_route(coloring, clay, wall), 0 <= steps < wall.size
  require coloring.shape.is_on_border(cell), not holds(coloring, cell, clay)
  claim sees_odd(wall, steps, cell)
    == (is_past_sight(coloring.shape, cell, wall[0])
      != is_past_sight(coloring.shape, cell, wall[steps]))

  if steps > 0 { seen_from_border(coloring, clay, wall, steps - 1, cell) }
}

// A wall between two border cells has the two stretches of border on different sides.
pub proof fn no_crossing(
  coloring: Board,
  clay: Clay,
  first: Cell,
  second: Cell,
  third: Cell,
  fourth: Cell,
) {
  require is_legal(coloring)
  require coloring.shape.is_clockwise(first, second, third),
    coloring.shape.is_clockwise(third, fourth, first)
  require holds(coloring, first, clay), holds(coloring, third, clay)
  claim not (holds(coloring, second, clay.other()) and holds(coloring, fourth, clay.other()))

  prove every wall: Route, path: Route {
    if leads(coloring, clay, wall, first, third)
        and leads(coloring, clay.other(), path, second, fourth) {
      false
    }
  } by {
    stays_on_its_side_of_wall(coloring, clay, wall.cells, path.cells, path.cells.size - 1)
    seen_from_border(coloring, clay, wall.cells, wall.cells.size - 1, second)
    seen_from_border(coloring, clay, wall.cells, wall.cells.size - 1, fourth)
  }
}
