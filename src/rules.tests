import ./grid { Shape }
import ./board_text { from_text }
import ./helpers { coloring_of }

test "two interlocking pieces follow the rules, and so does a ring around an island" {
  expect follows_rules(from_text("###o #ooo ###o #ooo"))
  expect follows_rules(from_text("### #o# ###"))
}

test "a solid block of either clay breaks the rules, wherever it is" {
  expect not follows_rules(from_text("##o ##o ooo"))
  expect not follows_rules(from_text("### #oo #oo"))
}

test "a clay in two pieces breaks the rules, even if they meet at a corner" {
  expect not follows_rules(from_text("#o# #o#"))
  expect not follows_rules(from_text("o#o o#o"))
  expect not follows_rules(from_text("##o #o# ###"))
}

test "an unfinished coloring doesn't follow the rules" {
  expect not follows_rules(from_text("###o #ooo ###o #oo."))
}

// These are the known counts for this puzzle, which is also called Yin-Yang.
test "the number of colorings of a small square" {
  for (side, expected) in [(2, 12), (3, 34), (4, 96)] {
    shape = Shape { width: side, height: side }
    var count = 0
    for bits in 0..1 << (side * side) {
      if follows_rules(coloring_of(shape, bits)) { count += 1 }
    }

    expect count == expected
  }
}
