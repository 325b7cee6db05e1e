// Winds the two clays through a grid. It starts from two interlocking combs, and kneads them by
// small changes, after each of which the coloring still follows the rules.
import random { Rng }
import ./board { Board, Clay, holds, is_solid }
import ./grid { Cell, Grid, Shape }
import ./rules { follows_rules }

// Each round tries a change at as many cells as the grid has. Well before the last round, no trace
// of the combs is left.
const rounds = 40

// How far from a change we look for the flip that mends it, across or down.
const mending_radius = 2

pub fn wind(shape: Shape, edit rng: Rng) -> Board {
  var coloring = combs(shape, edit rng)
  cells = shape.cells()
  for _ in 0..rounds {
    for _ in cells {
      knead(edit coloring, [cells[rng.below(cells.size)]], edit rng)
    }

    for _ in 0..shape.width + shape.height { slide_along_border(edit coloring, edit rng) }
  }

  coloring
}

// Each clay has a spine along one side, and a tooth in every other row or column. The spines take
// the longer sides, so that each clay starts with the share of the border that `is_marbled` asks.
fn combs(shape: Shape, edit rng: Rng) -> Board {
  first: Clay = if rng.chance(0.5) { :dark } else { :light }
  is_upright = if shape.width == shape.height {
    rng.chance(0.5)
  } else {
    shape.width > shape.height
  }

  // Without this, the clays would only ever meet at every other point of the top edge.
  first_tooth = rng.below(2)
  length = if is_upright { shape.height } else { shape.width }
  var coloring = Grid.filled<Clay?>(shape, none)
  for cell in shape.cells() {
    (along, tooth) = if is_upright { (cell.y, cell.x) } else { (cell.x, cell.y) }
    is_first = along == 0 or (along < length - 1 and tooth % 2 == first_tooth)
    coloring.set(cell, if is_first { first } else { first.other() })
  }

  coloring
}

// Tries to move one of the two places where the clays meet on the border. Kneading single cells
// never does, since such a place can only move by two cells at once.
fn slide_along_border(edit coloring: Board, edit rng: Rng) {
  var border = coloring.shape.border()
  if rng.chance(0.5) { border.reverse() }
  around = border + border[..2]
  meetings = List
    .filled_by(border.size, at => at)
    .filter(at => coloring.at(around[at]) != coloring.at(around[at + 1]))
  at = rng.choice(meetings) else panic("each clay keeps a share of the border")
  knead(edit coloring, around[at + 1..at + 3], edit rng)
}

// Flips these cells, if that can be done within the rules. A flip nearly always cuts a clay in two,
// so this also looks for one more flip nearby that joins it up another way.
fn knead(edit coloring: Board, cells: [Cell], edit rng: Rng) {
  if not try_flip(edit coloring, cells) { return }
  if is_marbled(coloring) { return }

  var partners = nearby(coloring.shape, cells[0])
  rng.shuffle(edit partners)
  for partner in partners {
    if not try_flip(edit coloring, [partner]) { continue }
    if is_marbled(coloring) { return }
    flip(edit coloring, [partner])
  }

  flip(edit coloring, cells)
}

// Flips the cells, unless that would make a solid block.
fn try_flip(edit coloring: Board, cells: [Cell]) -> Bool {
  flip(edit coloring, cells)
  makes_block = cells.any(cell => cell.block_corners().any(corner => is_solid(coloring, corner)))
  if makes_block { flip(edit coloring, cells) }
  not makes_block
}

fn flip(edit coloring: Board, cells: [Cell]) {
  for cell in cells {
    coloring.set(cell, if holds(coloring, cell, :dark) { :light } else { :dark })
  }
}

fn nearby(shape: Shape, center: Cell) -> List<Cell> {
  var cells = List<Cell>()
  for down in -mending_radius..=mending_radius {
    for right in -mending_radius..=mending_radius {
      cell = center.moved(right, down)
      if cell != center and shape.has(cell) { cells.push(cell) }
    }
  }

  cells
}

// Left alone, one clay tends to take nearly the whole border, and looks like a frame around the
// other. So each keeps at least a quarter of it.
fn is_marbled(coloring: Board) -> Bool {
  border = coloring.shape.border()
  Clay.all.all(clay => 4 * border.count(cell => holds(coloring, cell, clay)) >= border.size)
    and follows_rules(coloring)
}
