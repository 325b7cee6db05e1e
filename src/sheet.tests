import ./grid { Shape }
import ./helpers { between, circles_in }
import ./puzzle
import ./recipe { Level, Recipe }

type SmallSide = Int where 5 <= it <= 8

test "the sheet shows the puzzle's dots, and no others" (
  width: SmallSide,
  height: SmallSide,
  level: Level,
  seed: u32,
) {
  shape = Shape { width, height }
  made = puzzle.make(Recipe { shape, level, explains_border: false, seed })
  expect circles_in(between(draw(made), `<g id="puzzle">`, "</g>"), shape) == made.dots
}

test "the sheet names its puzzle and states the rules" {
  shape = Shape { width: 6, height: 5 }
  svg = draw(puzzle.make(Recipe { shape, level: :expert, explains_border: false, seed: 42 }))
  expect svg.contains("Expert · 6 × 5 · No. 42")
  expect svg.contains("Each color forms one piece") and svg.contains("No two-by-two block")
}
