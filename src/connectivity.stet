// The solver's techniques that ask how a clay's pieces can still be joined: last exits, pockets and
// bottlenecks.
import ./board { Board, Clay, holds, is_empty_cell, is_open_to }
import ./flood { reach }
import ./deduction { Deduction }
import ./grid { Cell, Grid }

// Cells of one clay that are already joined. `exits` are the empty cells beside them.
data Piece { start: Cell, exits: List<Cell> }

// A piece with one exit has to grow into it, unless it's all that there is of its clay so far.
pub fn find_last_exits(filled: Board) -> List<Deduction> {
  var found = List<Deduction>()
  for clay in Clay.all {
    pieces = pieces_of(filled, clay)
    if pieces.size < 2 { continue }
    for at, piece in pieces {
      [cell] = piece.exits else continue
      another = pieces[(at + 1) % pieces.size]
      found.push(Deduction { cell, clay, clash: :cut_off(piece.start, another.start) })
    }
  }

  found
}

fn pieces_of(filled: Board, clay: Clay) -> List<Piece> {
  var pieces = List<Piece>(), seen = Grid.filled(filled.shape, false)
  for start in filled.shape.cells() {
    if seen.at(start) or not holds(filled, start, clay) { continue }
    var exits = List<Cell>(), waiting: List<Cell> = [start]
    seen.set(start, true)
    while waiting.pop() is some(cell) {
      for next in cell.neighbors() {
        if is_empty_cell(filled, next) {
          exits.push_unique(next)
        } else if holds(filled, next, clay) and not seen.at(next) {
          seen.set(next, true)
          waiting.push(next)
        }
      }
    }

    pieces.push(Piece { start, exits })
  }

  pieces
}

// An empty cell that one clay can't reach has to be the other.
pub fn find_pockets(filled: Board) -> List<Deduction> {
  var found = List<Deduction>()
  cells = filled.shape.cells()
  for clay in Clay.all {
    start = cells.first_where(cell => holds(filled, cell, clay)) else continue
    reached = reach(filled, start, clay)
    for cell in cells {
      if is_empty_cell(filled, cell) and not reached.at(cell) {
        found.push(Deduction { cell, clay: clay.other(), clash: :cut_off(start, cell) })
      }
    }
  }

  found
}

// An empty cell that lies on every route between two cells of a clay has to be that clay.
pub fn find_bottlenecks(filled: Board) -> List<Deduction> {
  var found = List<Deduction>()
  for clay in Clay.all {
    start = filled.shape.cells().first_where(cell => holds(filled, cell, clay)) else continue
    var search = Search { clay, start, order: Grid.filled<Int?>(filled.shape, none) }
    _ = search.visit(filled, start)
    found.append(take search.found)
  }

  found
}

// Tarjan's depth-first search for cut vertices, over the cells that are open to one clay.
type Search {
  clay: Clay,
  start: Cell,
  order: Grid<Int?>,  // when each cell was first visited
  visit_count: Int = 0,
  found: List<Deduction> = [],
}

// The cells that were first visited by way of one cell, including that cell.
data Branch {
  earliest_neighbor: Int,  // the lowest order of any cell in the branch or beside it
  clay_cell: Cell?,        // a cell in the branch that already has the clay
}

fn Search.visit(edit self, filled: Board, cell: Cell) -> Branch {
  order = @visit_count
  @visit_count += 1
  @order.set(cell, order)

  var earliest_neighbor = order
  var clay_cell: Cell? = if holds(filled, cell, @clay) { cell } else { none }
  for next in cell.neighbors() {
    if not is_open_to(filled, next, @clay) { continue }
    if @order.at(next) is some(seen) {
      earliest_neighbor = min(earliest_neighbor, seen)
      continue
    }

    branch = @visit(filled, next)
    earliest_neighbor = min(earliest_neighbor, branch.earliest_neighbor)
    stranded = branch.clay_cell else continue
    clay_cell = stranded
    if branch.earliest_neighbor >= order and is_empty_cell(filled, cell) {
      @found.push(Deduction { cell, clay: @clay, clash: :cut_off(@start, stranded) })
    }
  }

  Branch { earliest_neighbor, clay_cell }
}
