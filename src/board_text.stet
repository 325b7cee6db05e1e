// A board as rows of text, whether a reader typed them or they're written in the source.
import ./board { Board, Clay }
import ./grid { Cell, Grid, Shape }
import ./wording { row_and_column }

table Symbol | character: u8 | clay: Clay? {
  dark       | '#'           | :dark
  light      | 'o'           | :light
  empty      | '.'           | none
}

pub type BadGrid =
  | other_character(Cell)
  | wrong_height(found: Int, wanted: Int)
  | wrong_width(y: Int, found: Int, wanted: Int)

pub BadGrid is Shown {
  fn text(self) -> Text {
    match self {
      :other_character(cell) => "row {row_and_column(cell)} isn't #, o or ."
      :wrong_height(found, wanted) =>
        "the grid has {found.with_noun("row", "rows")}, but the puzzle has {wanted}"
      :wrong_width(y, found, wanted) =>
        "row {y + 1} has {found.with_noun("cell", "cells")}, but the puzzle's rows have {wanted}"
    }
  }
}

// Reads a reader's file, which has a line for each row.
pub fn read_grid(file: [u8], shape: Shape) -> Board {
  rows = file.split('\n')
    .map(line => line.filter(byte => byte != ' ' and byte != '\r'))
    .filter(row => not row.is_empty())
  from_rows(rows, shape)
}

// Reads a picture that's written in the source, such as "#o. ..#", with a space between its rows.
pub fn from_text(picture: Str) -> Board {
  rows = picture.words().map(row => copy row.bytes)
  from_rows(rows, Shape { width: rows[0].size, height: rows.size }) catch _ {
    panic("a picture in the source is a rectangle of symbols")
  }
}

fn from_rows(rows: [List<u8>], shape: Shape) -> Board {
  var parsed = Grid.filled<Clay?>(shape, none)

  // Characters are refused first, since one of several bytes would make its row seem too long.
  for y, row in rows {
    for x, byte in row {
      cell = Cell { x, y }
      symbol = Symbol.all.first_where(each => each.character == byte)
        else fail BadGrid.other_character(cell)
      if shape.has(cell) { parsed.set(cell, symbol.clay) }
    }
  }

  if rows.size != shape.height { fail BadGrid.wrong_height(rows.size, shape.height) }
  if rows.find_where(row => row.size != shape.width) is some(y) {
    fail BadGrid.wrong_width(y, rows[y].size, shape.width)
  }

  parsed
}

// A line for each row. The tests show boards to the slow models this way.
pub fn to_text(board: Board) -> Text {
  var text = ""
  for cell in board.shape.cells() {
    symbol = Symbol.all.first_where(each => each.clay == board.at(cell))
      else panic("there's a symbol for each clay, and for none")
    text.push_char(Char(symbol.character))
    if cell.x == board.shape.width - 1 { text.add("\n") }
  }

  text
}
