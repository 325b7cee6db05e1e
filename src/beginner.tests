import ./board_text { from_text }
import ./grid { Cell }

test "no tip explains a pocket or a bottleneck, though both are sound" {
  (picture, cell, from, to) = each(
    (".#. #.. ..o", Cell { x: 0, y: 0 }, Cell { x: 2, y: 2 }, Cell { x: 0, y: 0 }),
    ("#.o.. ..... ..o.#", Cell { x: 2, y: 1 }, Cell { x: 0, y: 0 }, Cell { x: 4, y: 2 }),
  )
  steps = [Deduction { cell, clay: :dark, clash: :cut_off(from, to) }]
  after = deduction.replay(from_text(picture), steps) else panic("it isn't sound")
  expect not can_follow([:block, :checkerboard, :last_exit], from_text(picture), steps, after)
}

test "each step has to follow from a known tip in its turn, and the last has to end at the answer" {
  corner = Cell { x: 0, y: 0 }
  first = Deduction { cell: Cell { x: 1, y: 1 }, clay: :light, clash: :solid_block(corner) }
  second = Deduction { ..first, cell: Cell { x: 2, y: 1 } }
  (dots, answer) = (from_text("##o #.."), from_text("##o #oo"))
  expect can_follow([:block, :checkerboard], dots, [first, second], answer)
  expect not can_follow([:block], dots, [first, second], answer)
  expect not can_follow([:block, :checkerboard], dots, [second, first], answer)
  expect not can_follow([:block, :checkerboard], dots, [first], answer)
}
