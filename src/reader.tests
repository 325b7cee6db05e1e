// A slow and plain reader, who knows the reasoning of each level from the sheet's tips and the
// README's table. It works on pictures as the model does, and shares no code with the program.
import ./model { is_split }

pub type Skill = first_three_tips | border_tip | reach | what_if

pub type Rows = List<List<u8>>

// A color for the cell in column x of row y.
pub data Mark { x: Int, y: Int, color: u8 }

// The picture, with all that the skills can add to it.
pub fn filled_in(dots: Str, skills: [Skill]) -> Text {
  var rows = dots.words().map(row => copy row.bytes)
  while fill_by_easiest(edit rows, skills) {}
  picture_of(rows)
}

// The same with every skill, but it only tries a what-if at each of these cells in turn. A search
// for what-ifs takes minutes on the largest grid. A bad hint can only leave cells empty.
pub fn filled_in_with_hints(dots: Str, hints: [(Int, Int)]) -> Text {
  plainer: List<Skill> = [:first_three_tips, :border_tip, :reach]
  var rows = dots.words().map(row => copy row.bytes)
  for (x, y) in hints {
    while fill_by_easiest(edit rows, plainer) {}
    hinted = possible_marks(rows).filter(mark => mark.x == x and mark.y == y)
    if hinted.first_where(mark => is_forced(rows, mark, :what_if)) is some(mark) {
      rows[y][x] = mark.color
    }
  }

  filled_in(picture_of(rows), plainer)
}

pub fn picture_of(rows: Rows) -> Text { rows.map(row => "{row.utf8_lossy()}\n").join("") }

// Returns false if no skill fills a cell.
fn fill_by_easiest(edit rows: Rows, skills: [Skill]) -> Bool {
  for skill in skills {
    forced = possible_marks(rows).filter(mark => is_forced(rows, mark, skill))
    for mark in forced { rows[mark.y][mark.x] = mark.color }
    if not forced.is_empty() { return true }
  }

  false
}

fn is_forced(rows: Rows, mark: Mark, skill: Skill) -> Bool {
  match skill {
    :first_three_tips => avoids_bad_block(rows, mark) or is_last_exit(rows, mark)
    :border_tip => joins_border_dots(rows, mark)
    :reach => has_split(with_mark(rows, opposite(mark)))
    :what_if => clashes_within(with_mark(rows, opposite(mark)), 4)
  }
}

// Would the other color complete a solid block or a checkerboard?
fn avoids_bad_block(rows: Rows, mark: Mark) -> Bool {
  avoids_block(rows, mark, '#') or avoids_block(rows, mark, 'o')
}

// Would it complete a block that has itself on one diagonal, and `flank` on the other?
pub fn avoids_block(rows: Rows, mark: Mark, flank: u8) -> Bool {
  Mark { x, y, color } = mark
  [(-1, -1), (-1, 1), (1, -1), (1, 1)].any(((right, down)) => {
    at(rows, x + right, y + down) == other(color)
      and at(rows, x + right, y) == flank
      and at(rows, x, y + down) == flank
  })
}

pub fn is_last_exit(rows: Rows, mark: Mark) -> Bool {
  beside(mark.x, mark.y).any(((x, y)) => {
    if at(rows, x, y) != mark.color { return false }
    var piece: List<(Int, Int)> = [(x, y)], done = 0
    while done < piece.size {
      for next in beside(piece[done].0, piece[done].1) {
        if at(rows, next.0, next.1) == '.' and next != (mark.x, mark.y) { return false }
        if at(rows, next.0, next.1) == mark.color { piece.push_unique(next) }
      }

      done += 1
    }

    piece.size < rows.sum(row => row.count(color => color == mark.color))
  })
}

// Are the nearest dots both ways along the edge this color, with the other color further on?
pub fn joins_border_dots(rows: Rows, mark: Mark) -> Bool {
  (right, bottom) = (rows[0].size - 1, rows.size - 1)
  if 0 < mark.x < right and 0 < mark.y < bottom { return false }
  var x = mark.x, y = mark.y, dots = List<u8>()
  for _ in 0..2 * (right + bottom) {
    if y == 0 and x < right {
      x += 1
    } else if x == right and y < bottom {
      y += 1
    } else if x > 0 {
      x -= 1
    } else {
      y -= 1
    }

    if rows[y][x] != '.' { dots.push(rows[y][x]) }
  }

  dots.first() == mark.color and dots.last() == mark.color and dots.has(other(mark.color))
}

// Do the four tips lead to a clash by this many forced cells, taken in any order?
fn clashes_within(rows: Rows, count: Int) -> Bool {
  if has_split(rows) { return true }
  forced = possible_marks(rows)
    .filter(mark => is_forced(rows, mark, :first_three_tips) or is_forced(rows, mark, :border_tip))
  forced.any(mark => forced.has(opposite(mark)))
    or (count > 1 and forced.any(mark => clashes_within(with_mark(rows, mark), count - 1)))
}

fn has_split(rows: Rows) -> Bool { is_split(rows, '#') or is_split(rows, 'o') }

pub fn possible_marks(rows: Rows) -> List<Mark> {
  var marks = List<Mark>()
  for y, row in rows {
    for x, color in row {
      if color == '.' {
        marks.append([Mark { x, y, color: '#' }, Mark { x, y, color: 'o' }])
      }
    }
  }

  marks
}

pub fn with_mark(take rows: Rows, mark: Mark) -> Rows {
  rows[mark.y][mark.x] = mark.color
  rows
}

fn at(rows: Rows, x: Int, y: Int) -> u8? { (try rows.get(y)).get(x) }
fn beside(x: Int, y: Int) -> [(Int, Int); 4] { [(x - 1, y), (x + 1, y), (x, y - 1), (x, y + 1)] }

pub fn other(color: u8) -> u8 {
  if color == '#' { 'o' } else { '#' }
}

pub fn opposite(mark: Mark) -> Mark { Mark { ..mark, color: other(mark.color) } }

fn after(skill: Skill, picture: Str) -> Text { filled_in(picture, [skill]).lines().join(" ") }

test after {
  :first_three_tips, "## #."             => "## #o"
  :first_three_tips, "#o o."             => "#o oo"
  :first_three_tips, "#... o... ...#"    => "##.. o... ...#"
  :first_three_tips, "#... o... ...."    => "#... o... ...."
  :first_three_tips, ".#. #.. ..o"       => ".#. #.. ..o"
  :first_three_tips, "#.o.. ..... ..o.#" => "#.o.. ..... ..o.#"
  :border_tip, "..#. #... .... .o.."     => "###. #... .... .o.."
  :border_tip, "..#. #... .o.. ...."     => "..#. #... .o.. ...."
  :reach, ".#. #.. ..o"                  => "##. #.. ..o"
  :what_if, "#.o #.#"                    => "#oo ###"
  :what_if, "... ... ..."                => "... ... ..."
}

test "a hint fills no cell that a what-if doesn't" {
  expect filled_in_with_hints("... ... ...", [(0, 0), (1, 1)]) == "...\n...\n...\n"
}
