// Solves a puzzle as a person would, by named techniques, and never by guessing.
import ./board { Board, Clay, holds, is_empty_cell }
import ./deduction { Clash, Deduction }
import ./connectivity
import ./grid { Cell }
import ./technique { Technique, max_consequences, what_if_techniques }

// Returns deductions that fill the board, or none if the techniques don't get that far. It always
// uses the first technique that finds something, so list the easiest first.
pub fn solve(dots: Board, techniques: [Technique]) -> List<Deduction>? {
  var filled = dots, made = List<Deduction>()
  empty_count = dots.shape.cells().count(cell => is_empty_cell(dots, cell))
  while made.size < empty_count {
    for found in try find_easiest(filled, techniques) {
      if is_overtaken(filled, found) { continue }
      filled.set(found.cell, found.clay)
      made.push(found)
    }
  }

  made
}

// Has another deduction from the same look at the board filled a cell that this one would fill?
fn is_overtaken(filled: Board, found: Deduction) -> Bool {
  not is_empty_cell(filled, found.cell)
    or found.consequences.any(forced => not is_empty_cell(filled, forced.cell))
}

fn find_easiest(filled: Board, techniques: [Technique]) -> List<Deduction>? {
  for technique in techniques {
    found = find(filled, technique)
    if not found.is_empty() { return found }
  }

  none
}

// Every deduction that the technique makes from the board as it stands.
pub fn find(filled: Board, technique: Technique) -> List<Deduction> {
  match technique {
    :block => find_in_blocks(filled).filter(found => found.clash is :solid_block(_))
    :checkerboard => find_in_blocks(filled).filter(found => found.clash is :checkerboard(_))
    :last_exit => connectivity.find_last_exits(filled)
    :border => find_on_border(filled)
    :pocket => connectivity.find_pockets(filled)
    :bottleneck => connectivity.find_bottlenecks(filled)
    :what_if => find_what_ifs(filled)
  }
}

// Looks at each block that has just one empty cell.
fn find_in_blocks(filled: Board) -> List<Deduction> {
  var found = List<Deduction>()
  for y in 0..filled.shape.height - 1 {
    for x in 0..filled.shape.width - 1 {
      corner = Cell { x, y }
      cells = corner.block()
      gap = cells.find_where(cell => filled.at(cell) is none) else continue
      clay = filled.at(cells[(gap + 2) % 4]) else continue
      beside = filled.at(cells[(gap + 1) % 4]) else continue
      if not holds(filled, cells[(gap + 3) % 4], beside) { continue }

      // Either way, the gap differs from the cell that's diagonally across from it.
      found.push(Deduction {
        cell: cells[gap],
        clay: clay.other(),
        clash: if beside == clay { :solid_block(corner) } else { :checkerboard(corner) },
      })
    }
  }

  found
}

// If both clays are on the border, a gap between two cells of one clay is that clay too.
fn find_on_border(filled: Board) -> List<Deduction> {
  var found = List<Deduction>()
  border = filled.shape.border()
  for clay in Clay.all {
    at = border.find_where(cell => holds(filled, cell, clay.other())) else continue
    around = border[at..] + border[..at]
    first = around.find_where(cell => holds(filled, cell, clay)) else continue
    last = around.find_last_where(cell => holds(filled, cell, clay)) else continue
    for cell in around[first..last] {
      if not is_empty_cell(filled, cell) { continue }
      clash: Clash = :crossing(around[first], cell, around[last], border[at])
      found.push(Deduction { cell, clay, clash })
    }
  }

  found
}

fn find_what_ifs(filled: Board) -> List<Deduction> {
  var found = List<Deduction>()
  for cell in filled.shape.cells().filter(each => is_empty_cell(filled, each)) {
    found.append(Clay.all.filter_map(clay => refute(filled, cell, clay)))
  }

  found
}

// Supposes that the cell is this clay, and follows what that forces, looking for a clash.
fn refute(filled: Board, cell: Cell, supposed: Clay) -> Deduction? {
  var trial = copy filled, consequences = List<Deduction>()
  trial.set(cell, supposed)
  while consequences.size < max_consequences {
    forced = what_if_techniques.flat_map(technique => find(trial, technique))
    for one in forced {
      opposite = forced.first_where(other => other.cell == one.cell and other.clay != one.clay)
      if opposite is some(other) {
        consequences.push(one)
        return Deduction { cell, clay: supposed.other(), clash: other.clash, consequences }
      }
    }

    next = try forced.first()
    trial.set(next.cell, next.clay)
    consequences.push(next)
  }

  none
}
