import ./board_text { from_text }
import ./helpers { at }

fn is_believed(picture: Str, cell: Cell, clay: Clay, clash: Clash) -> Bool {
  replay(from_text(picture), [Deduction { cell, clay, clash }]) is not none
}

test "the fourth cell of a block is the other clay" {
  expect is_believed("##. #..", at(1, 1), :light, :solid_block(at(0, 0)))
  expect not is_believed("##. #..", at(1, 1), :dark, :solid_block(at(0, 0)))
  expect not is_believed("#.. #..", at(1, 1), :light, :solid_block(at(0, 0)))
}

test "a cell can't complete a checkerboard" {
  expect is_believed("#o. o..", at(1, 1), :light, :checkerboard(at(0, 0)))
  expect not is_believed("#o. o..", at(1, 1), :dark, :checkerboard(at(0, 0)))
}

test "a piece takes its only way out, but only if it has somewhere to go" {
  expect is_believed("#.. o.. ..#", at(1, 0), :dark, :cut_off(at(0, 0), at(2, 2)))
  expect not is_believed("#.. ... ..#", at(1, 0), :dark, :cut_off(at(0, 0), at(2, 2)))
  expect not is_believed("#.. o.. ...", at(1, 0), :dark, :cut_off(at(0, 0), at(2, 2)))
  expect not is_believed("#.. o.. ..o", at(1, 0), :dark, :cut_off(at(0, 0), at(2, 2)))
}

test "the clays can't take turns around the border" {
  (left, top, right, bottom) = (at(0, 1), at(1, 0), at(2, 1), at(1, 2))
  expect is_believed("... #.# .o.", top, :dark, :crossing(left, top, right, bottom))
  expect is_believed("... #.# .o.", top, :dark, :crossing(top, right, bottom, left))
  expect not is_believed("... #.# .#.", top, :dark, :crossing(left, top, right, bottom))

  // These cells aren't in order, are used twice, or aren't on the border.
  expect not is_believed("... #.o .#.", top, :dark, :crossing(left, top, bottom, right))
  expect not is_believed("... #.# ...", top, :dark, :crossing(left, top, right, top))
  expect not is_believed("... #o# ...", top, :dark, :crossing(left, top, right, at(1, 1)))
}

test "a deduction about a filled cell, or about cells off the board, isn't believed" {
  expect not is_believed("##. #o.", at(1, 1), :light, :solid_block(at(0, 0)))
  expect not is_believed("##. #..", at(3, 1), :light, :solid_block(at(0, 0)))
  expect not is_believed("##. #..", at(1, 1), :light, :solid_block(at(Int.max_value(), 0)))
  expect not is_believed("##. #..", at(1, 1), :light, :cut_off(at(0, 0), at(-1, 0)))
}

test "a deduction may rest on those before it, but not on those after it" {
  first = Deduction { cell: at(1, 1), clay: :light, clash: :solid_block(at(0, 0)) }
  second = Deduction { cell: at(2, 1), clay: :light, clash: :checkerboard(at(1, 0)) }
  expect replay(from_text("##o #.."), [first, second]) == from_text("##o #oo")
  expect replay(from_text("##o #.."), [second, first]) is none
}

test "a what-if is believed if each of its consequences follows, and they end in the clash" {
  dots = from_text("#.o #..")
  forced = Deduction { cell: at(1, 1), clay: :light, clash: :solid_block(at(0, 0)) }
  wrong = Deduction { ..forced, clay: :dark }
  what_if = Deduction { cell: at(1, 0), clay: :light, clash: :solid_block(at(0, 0)) }
  expect replay(dots, [Deduction { ..what_if, consequences: [wrong] }]) is none
  expect replay(dots, [Deduction { ..what_if, consequences: [forced] }]) is none

  cornered = Deduction { ..what_if, clash: :checkerboard(at(1, 0)), consequences: [forced] }
  expect replay(from_text("#.o #.#"), [cornered]) == from_text("#oo #.#")
}
