import ./board_text { from_text }
import ./helpers { at }

test "a what-if has an indented line for each forced cell, and one for the clash" {
  forced = Step { cell: at(1, 1), clay: :light, reason: :block }
  trial = Trial { forced: [forced], clash: :checkerboard(at(1, 0)) }
  steps = [
    Step { cell: at(1, 0), clay: :light, reason: :what_if, trial },
    Step { cell: at(1, 1), clay: :dark, reason: :last_exit },
  ]
  expect describe(from_text("#.o #.#"), steps).lines() == [
    "1. Row 1, column 2 is light: suppose it were dark.",
    "    Then row 2, column 2 is light: dark would make a solid block.",
    "    But now rows 1 and 2, columns 2 and 3 make a checkerboard.",
    "2. Row 2, column 2 is dark: it is the last way out for a dark piece.",
  ]
}

test "a clash says which clay it's in, and where" {
  expect describe_clash(from_text("#oo .oo"), :solid_block(at(1, 0)))
    == "rows 1 and 2, columns 2 and 3 make a solid light block"
  expect describe_clash(from_text("#o. .o#"), :cut_off(at(0, 0), at(2, 1)))
    == "the dark dot at row 1, column 1 is cut off from the dark dot at row 2, column 3"
  crossing: Clash = :crossing(at(1, 0), at(2, 1), at(1, 2), at(0, 1))
  expect describe_clash(from_text(".#. o.o .#."), crossing)
    == "the colors take turns around the border: dark dot at row 1, column 2; light dot at row 2, "
      + "column 3; dark dot at row 3, column 2; light dot at row 2, column 1"
}
