import ./board_text { to_text }
import ./grid { Cell, Shape }
import ./helpers {
  Side5To8, all_shapes, between, circles_in, lines_for, number_in, puzzle_of, scattered_dots,
  texts_in,
}
import ./model { colorings_that_fit }
import ./recipe { Level }

test "the sheet shows the puzzle's dots, and no others" (
  width: Side5To8,
  height: Side5To8,
  level: Level,
  seed: u32,
) {
  made = puzzle_of(width, height, level, seed)
  expect circles_in(between(draw(made), `<g id="puzzle">`, "</g>"), Shape { width, height })
    == made.dots
}

test "a sheet of every size shows its dots in a ruled grid, and fits the paper" {
  for shape in all_shapes() {
    dots = scattered_dots(shape)
    svg = draw_page(Recipe { shape, level: :beginner, explains_border: true, seed: 1 }, dots)
    grid = between(svg, `<g id="puzzle">`, "</g>")
    expect circles_in(grid, shape) == dots
    expect between(grid, `<path d="`, `"`) == lines_for(grid, shape)
    expect between(svg, `width="`, `mm"`) == "180"
    expect between(svg, `height="`, `mm"`).to_int() is some(height) and height <= 250

    // No dot is drawn anywhere else, but for the 18 in the tips' examples.
    expect svg.count("<circle") == grid.count("<circle") + 18
  }
}

test "the sheet names its puzzle and states the rules" {
  svg = draw(puzzle_of(6, 5, :expert, 42))
  expect svg.contains("Expert · 6 × 5 · No. 42")
  expect texts_in(between(svg, `<g font-size="16"`, "</g>")) == [
    "Put a dark or a light dot in every empty cell.",
    "Each color forms one piece, joined along the sides of cells. Corners don’t join.",
    "No two-by-two block is all one color.",
    "There is exactly one answer, and you never have to guess.",
  ]
}

fn tip_titles(level: Level, explains_border: Bool) -> Text {
  svg = draw(puzzle_of(6, 6, level, 1, explains_border))
  svg.split_text(`<g class="tip">`)
    .list()[1..]
    .map(tip => between(between(tip, "<text", "/text>"), ">", "<"))
    .join(", ")
}

test tip_titles {
  :beginner, false     => "No solid blocks, No checkerboards, Escape routes"
  :beginner, true      => "No solid blocks, No checkerboards, Escape routes, Around the border"
  :intermediate, false => ""
  :expert, true        => "Around the border"
}

// A tip as it's drawn. `given` is its example without the dots in the shaded cells.
data DrawnTip { title: Text, words: Text, given: Text, filled: Text }

fn read_tip(svg: Str) -> DrawnTip {
  lines = between(svg, `<path d="`, `"`)
  shape = Shape { width: lines.count("v") + 1, height: lines.count("h") + 1 }
  expect lines == lines_for(svg, shape)

  outline = between(svg, "<rect", ">")
  (left, top) = (number_in(outline, "x"), number_in(outline, "y"))
  size = number_in(outline, "width") / F64(shape.width)
  filled = circles_in(svg, shape)
  shaded = shape.cells().filter(cell => {
    svg.contains(
      "d='M{left + size * F64(cell.x)} {top + size * F64(cell.y)}h{size}v{size}h-{size}z'"
    )
  })

  expect svg.count("<path") == shaded.size + 1

  var given = copy filled
  for cell in shaded { given.set(cell, none) }
  texts = texts_in(svg)
  DrawnTip {
    title: texts[0],
    words: texts[1..].join(" "),
    given: to_text(given).lines().join(" "),
    filled: to_text(filled).lines().join(" "),
  }
}

fn tips_on(shape: Shape, level: Level, explains_border: Bool) -> List<DrawnTip> {
  svg = draw_page(Recipe { shape, level, explains_border, seed: 1 }, scattered_dots(shape))
  svg.split_text(`<g class="tip">`).list()[1..].map(tip => read_tip(tip))
}

// src/tip_check.stet says what these words mean, so change both or neither.
const expected_tips: List<DrawnTip> = [
  DrawnTip {
    title: "No solid blocks",
    words: "If three cells of a two-by-two block are one color, the fourth cell must be the other "
      + "color.",
    given: "## #.",
    filled: "## #o",
  },
  DrawnTip {
    title: "No checkerboards",
    words: "A block can’t be dark on one diagonal and light on the other. Joining one pair would "
      + "wall the other pair apart.",
    given: "#o o.",
    filled: "#o oo",
  },
  DrawnTip {
    title: "Escape routes",
    words: "If a piece has just one empty cell beside it, and more of its color lies elsewhere, it "
      + "must grow into that cell.",
    given: "#.. o.. ..#",
    filled: "##. o.. ..#",
  },
  DrawnTip {
    title: "Around the border",
    words: "Once both colors touch the border, each takes one unbroken stretch of it. So join two "
      + "border dots of one color along the edge, the way that avoids the other color.",
    given: "..#. .... #... ...o",
    filled: "###. #... #... ...o",
  },
]

test "on a sheet of every size, each tip has all of its words and its worked example" {
  for shape in all_shapes() {
    expect tips_on(shape, :beginner, false) == expected_tips[..3]
    expect tips_on(shape, :beginner, true) == expected_tips
    for level in [Level.intermediate, :expert] {
      expect tips_on(shape, level, false).is_empty()
      expect tips_on(shape, level, true) == expected_tips[3..]
    }
  }
}

test "each example can be finished, and only with the dots that its tip adds" {
  for tip in tips_on(Shape { width: 8, height: 8 }, :beginner, true) {
    answers = colorings_that_fit(tip.given)
    expect not answers.is_empty() and colorings_that_fit(tip.filled) == answers
  }
}
