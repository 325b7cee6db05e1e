// Reasons about escape routes: the ways in which a clay's pieces can still be joined.
import ./board { Board, Clay, holds, is_empty_cell }
import ./deduction { Deduction }
import ./grid { Cell, Grid }

// Cells of one clay that are already joined. `exits` are the empty cells beside them.
data Piece { start: Cell, exits: List<Cell> }

// A piece with one exit has to grow into it, unless it's all that there is of its clay so far.
pub fn find_last_exits(filled: Board) -> List<Deduction> {
  var found = List<Deduction>()
  for clay in Clay.all {
    pieces = pieces_of(filled, clay)
    if pieces.size < 2 { continue }
    for at, piece in pieces {
      [cell] = piece.exits else continue
      another = pieces[(at + 1) % pieces.size]
      found.push(Deduction { cell, clay, clash: :cut_off(piece.start, another.start) })
    }
  }

  found
}

fn pieces_of(filled: Board, clay: Clay) -> List<Piece> {
  var pieces = List<Piece>(), seen = Grid.filled(filled.shape, false)
  for start in filled.shape.cells() {
    if seen.at(start) or not holds(filled, start, clay) { continue }
    var exits = List<Cell>(), waiting: List<Cell> = [start]
    seen.set(start, true)
    while waiting.pop() is some(cell) {
      for next in cell.neighbors() {
        if is_empty_cell(filled, next) {
          exits.push_unique(next)
        } else if holds(filled, next, clay) and not seen.at(next) {
          seen.set(next, true)
          waiting.push(next)
        }
      }
    }

    pieces.push(Piece { start, exits })
  }

  pieces
}
