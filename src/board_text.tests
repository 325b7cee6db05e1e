fn read(file: Str) -> Text {
  marks = read_grid(file, Shape { width: 3, height: 2 }) catch e { return "{e}" }
  to_text(marks).lines().join(" ")
}

test read {
  "#o.\n..#\n"                     => "#o. ..#"
  "#o.\n..#"                       => "#o. ..#"
  "\r\n # o\r . \r\n  \n\n..#\r\n" => "#o. ..#"
  ""                               => "the grid has 0 rows, but the puzzle has 2"
  "#o.\r..#\r"                     => "the grid has 1 row, but the puzzle has 2"
  "#o\n..\n.#\n"                   => "the grid has 3 rows, but the puzzle has 2"
  "#o.\n\n.#\n"                    => "row 2 has 2 cells, but the puzzle's rows have 3"
  "#o..\n.#\n"                     => "row 1 has 4 cells, but the puzzle's rows have 3"
  "#o.\n. O #\n"                   => "row 2, column 2 isn't #, o or ."
  "#o.\t\n..#\n"                   => "row 1, column 4 isn't #, o or ."
  "#o●\n..#\n"                     => "row 1, column 3 isn't #, o or ."
}

test "of all bytes, just three can stand for a cell" {
  shape = Shape { width: 2, height: 2 }
  for code in 0..256 {
    file = concat(["#o\n.", [u8(code)]])
    if "#o.".has(u8(code)) {
      expect to_text(read_grid(file, shape)).bytes == file + ['\n']
    } else {
      expect read_grid(file, shape) fails _
    }
  }
}
