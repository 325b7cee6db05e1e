import ./board { Board, Clay }
import ./grid { Cell, Grid, Shape }

// Reads rows such as "#o. ..#", with # for dark, o for light and . for an empty cell.
pub fn board_of(picture: Str) -> Board {
  rows = picture.words().list()
  var parsed = Grid.filled<Clay?>(Shape { width: rows[0].size, height: rows.size }, none)
  for y, row in rows {
    for x, mark in row.bytes {
      if mark != '.' {
        parsed.set(Cell { x, y }, if mark == '#' { :dark } else { :light })
      }
    }
  }

  parsed
}

// The coloring whose dark cells, in reading order, are the set bits.
pub fn coloring_of(shape: Shape, bits: Int) -> Board {
  var coloring = Grid.filled<Clay?>(shape, :light)
  for at, cell in shape.cells() {
    if ((bits >> at) & 1) == 1 { coloring.set(cell, :dark) }
  }

  coloring
}
