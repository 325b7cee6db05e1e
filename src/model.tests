// A slow and plain model, written from the spec's words. It works on pictures, and shares no code
// with the program. It knows nothing of checkerboards or of the border.

// Every coloring that fits the dots, which are lines of #, o and . as `to_text` draws them.
pub fn colorings_that_fit(dots: Str) -> List<Text> {
  var rows = dots.words().map(row => copy row.bytes), found = List<Text>()
  search(edit rows, edit found)
  found
}

fn search(edit rows: List<List<u8>>, edit found: List<Text>) {
  if has_solid_block(rows) or is_split(rows, '#') or is_split(rows, 'o') { return }
  y = rows.find_where(row => row.has('.')) else {
    found.push(rows.map(row => "{row.utf8_lossy()}\n").join(""))
    return
  }

  x = rows[y].find_or_end('.')
  for color in "#o".bytes {
    rows[y][x] = color
    search(edit rows, edit found)
  }

  rows[y][x] = '.'
}

fn has_solid_block(rows: [List<u8>]) -> Bool {
  for y in 1..rows.size {
    for x in 1..rows[y].size {
      color = rows[y][x]
      others = [rows[y][x - 1], rows[y - 1][x], rows[y - 1][x - 1]]
      if color != '.' and others.all(other => other == color) { return true }
    }
  }

  false
}

// Would the color be in several pieces, even if it had all of the empty cells?
pub fn is_split(rows: [List<u8>], color: u8) -> Bool {
  y = rows.find_where(row => row.has(color)) else return false
  var rest = copy rows
  wipe(edit rest, rows[y].find_or_end(color), y, color)
  rest.any(row => row.has(color))
}

// Blanks each cell that the color can travel to from this one.
pub fn wipe(edit rows: List<List<u8>>, x: Int, y: Int, color: u8) {
  if not (0 <= y < rows.size and 0 <= x < rows[y].size) { return }
  if rows[y][x] != color and rows[y][x] != '.' { return }
  rows[y][x] = ' '
  wipe(edit rows, x - 1, y, color)
  wipe(edit rows, x + 1, y, color)
  wipe(edit rows, x, y - 1, color)
  wipe(edit rows, x, y + 1, color)
}

test "the model finds the known number of colorings of an empty square" {
  expect colorings_that_fit("... ... ...").size == 34
  expect colorings_that_fit(".... .... .... ....").size == 96
}
