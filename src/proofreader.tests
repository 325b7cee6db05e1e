// Reads printed steps as a slow and plain reader would, and judges each by NOTES.md's list of
// reasons. It shares no code with the program.
import ./model { is_split, wipe }
import ./reader {
  Mark, Rows, avoids_block, is_last_exit, joins_border_dots, opposite, other, picture_of,
  possible_marks, with_mark,
}

// The picture after the last step, and the number of the last reason in the list that was needed.
pub data Proofread { picture: Text, hardest_reason: Int }

// Fails the test unless each step takes the first reason that fills a cell, at its first cell.
pub fn proofread(picture: Str, steps: Str) -> Proofread {
  var rows = picture.words().map(row => copy row.bytes), hardest_reason = 0
  lines = steps.lines()
  var next = 0, number = 0
  while next < lines.size {
    line = lines[next]
    indented =
      lines[next + 1..].find_where(each => not each.starts_with(" ")) else lines.size - next - 1
    (reason, mark) = first_plain_step(rows) else (7, mark_named(rows, line))
    number += 1
    expect line == "{number}. Row {sentence(mark, reason)}"
    if reason == 7 {
      check_what_if(with_mark(rows, opposite(mark)), lines[next + 1..next + 1 + indented])
    } else {
      expect indented == 0
    }

    rows = with_mark(rows, mark)
    hardest_reason = max(hardest_reason, reason)
    next += 1 + indented
  }

  Proofread { picture: picture_of(rows), hardest_reason }
}

fn first_plain_step(rows: Rows) -> (Int, Mark)? {
  marks = possible_marks(rows)
  for reason in 1..=6 {
    if marks.first_where(each => is_true(rows, each, reason)) is some(mark) {
      return (reason, mark)
    }
  }

  none
}

fn is_true(rows: Rows, mark: Mark, reason: Int) -> Bool {
  match reason {
    1 => avoids_block(rows, mark, other(mark.color))
    2 => avoids_block(rows, mark, mark.color)
    3 => is_last_exit(rows, mark)
    4 => joins_border_dots(rows, mark)
    5 => is_out_of_reach(rows, opposite(mark))
    else => is_split(with_mark(rows, opposite(mark)), mark.color)
  }
}

fn is_out_of_reach(rows: Rows, mark: Mark) -> Bool {
  var rest = copy rows
  wipe(edit rest, mark.x, mark.y, mark.color)
  0 < count_of(rest, mark.color) == count_of(rows, mark.color)
}

fn count_of(rows: Rows, color: u8) -> Int { rows.sum(row => row.count(each => each == color)) }

fn name_of(color: u8) -> Str {
  if color == '#' { "dark" } else { "light" }
}

const dark_reasons: List<Text> = [
  "light would make a solid block.",
  "light would make a checkerboard.",
  "it is the last way out for a dark piece.",
  "it lies between dark dots on the border.",
  "light cannot reach it.",
  "every route between two dark pieces passes through it.",
  "suppose it were light.",
]

fn sentence(mark: Mark, reason: Int) -> Text {
  dark = "{mark.y + 1}, column {mark.x + 1} is dark: {dark_reasons[reason - 1]}"
  if mark.color == '#' { return dark }
  dark.replace("dark", "*").replace("light", "dark").replace("*", "light")
}

// The empty cell that a line fills.
fn mark_named(rows: Rows, line: Str) -> Mark {
  possible_marks(rows).first_where(mark => {
    line.contains("ow {mark.y + 1}, column {mark.x + 1} is {name_of(mark.color)}:")
  }) else panic("this fills no empty cell: {line}")
}

fn check_what_if(take rows: Rows, lines: [Str]) {
  expect 1 <= lines.size <= 5
  for line in lines[..lines.size - 1] {
    mark = mark_named(rows, line)
    expect [1, 2, 3, 4].any(reason => {
      line == "    Then row {sentence(mark, reason)}" and is_true(rows, mark, reason)
    })

    rows = with_mark(rows, mark)
  }

  clash = lines[lines.size - 1]
  numbers = clash.split_in(ascii_set(" ,;.")).filter_map(word => word.to_int())
  expect clash == "    But now {clash_at(rows, numbers) else "nothing clashes there"}."
}

// What's wrong at these rows and columns, if anything.
fn clash_at(rows: Rows, numbers: [Int]) -> Text? {
  if numbers is [top, bottom, left, right] and bottom == top + 1 and right == left + 1 {
    if block_clash(rows, top, left) is some(clash) { return clash }
  }

  dots = numbers.chunks(2).map(pair => {
    (x, y) = (pair[1] - 1, pair[0] - 1)
    Mark { x, y, color: rows[y][x] }
  })

  if dots.any(dot => dot.color == '.') { return none }
  names = dots.map(dot => "{name_of(dot.color)} dot at row {dot.y + 1}, column {dot.x + 1}")
  if dots is [from, to] and from.color == to.color {
    var rest = copy rows
    wipe(edit rest, from.x, from.y, from.color)
    if rest[to.y][to.x] == to.color { return "the {names[0]} is cut off from the {names[1]}" }
  }

  if not take_turns(rows, dots) { return none }
  "the colors take turns around the border: {names.join("; ")}"
}

fn block_clash(rows: Rows, top: Int, left: Int) -> Text? {
  place = "rows {top} and {top + 1}, columns {left} and {left + 1}"
  block = concat([rows[top - 1][left - 1..left + 1], rows[top][left - 1..left + 1]])
  match block.utf8_lossy() {
    "####" => "{place} make a solid dark block"
    "oooo" => "{place} make a solid light block"
    "#oo#" | "o##o" => "{place} make a checkerboard"
    else => none
  }
}

// Are there four, all on the edge, in clockwise order and of alternate colors?
fn take_turns(rows: Rows, dots: [Mark]) -> Bool {
  (right, bottom) = (rows[0].size - 1, rows.size - 1)
  angles = dots.map(dot => F64(2 * dot.y - bottom).atan2(F64(2 * dot.x - right)))
  dots.size == 4
    and dots.all(dot => dot.x == 0 or dot.y == 0 or dot.x == right or dot.y == bottom)
    and [0, 1, 2].all(each => dots[each].color != dots[each + 1].color)
    and [0, 1, 2, 3].count(each => angles[each] < angles[(each + 1) % 4]) == 3
}
