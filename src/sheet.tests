import ./grid { Shape }
import ./helpers { between, circles_in }
import ./puzzle
import ./recipe { Level, Recipe }

type SmallSide = Int where 5 <= it <= 8

test "the sheet shows the puzzle's dots, and no others" (
  width: SmallSide,
  height: SmallSide,
  level: Level,
  seed: u32,
) {
  shape = Shape { width, height }
  made = puzzle.make(Recipe { shape, level, explains_border: false, seed })
  expect circles_in(between(draw(made), `<g id="puzzle">`, "</g>"), shape) == made.dots
}

test "the sheet names its puzzle and states the rules" {
  shape = Shape { width: 6, height: 5 }
  svg = draw(puzzle.make(Recipe { shape, level: :expert, explains_border: false, seed: 42 }))
  expect svg.contains("Expert · 6 × 5 · No. 42")
  expect svg.contains("Each color forms one piece") and svg.contains("No two-by-two block")
}

fn tip_titles(level: Level, explains_border: Bool) -> Text {
  shape = Shape { width: 6, height: 6 }
  svg = draw(puzzle.make(Recipe { shape, level, explains_border, seed: 1 }))
  svg.split_text(`<g class="tip">`)
    .list()[1..]
    .map(tip => between(between(tip, "<text", "/text>"), ">", "<"))
    .join(", ")
}

test tip_titles {
  :beginner, false     => "No solid blocks, No checkerboards, Escape routes"
  :beginner, true      => "No solid blocks, No checkerboards, Escape routes, Around the border"
  :intermediate, false => ""
  :expert, true        => "Around the border"
}
