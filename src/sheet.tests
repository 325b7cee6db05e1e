import ./grid { Cell, Shape }
import ./helpers { all_shapes, between, circles_in, number_in, scattered_dots }
import ./puzzle
import ./recipe { Level }

type SmallSide = Int where 5 <= it <= 8

test "the sheet shows the puzzle's dots, and no others" (
  width: SmallSide,
  height: SmallSide,
  level: Level,
  seed: u32,
) {
  shape = Shape { width, height }
  made = puzzle.make(Recipe { shape, level, explains_border: false, seed })
  expect circles_in(between(draw(made), `<g id="puzzle">`, "</g>"), shape) == made.dots
}

// The lines that divide the first rectangle into square cells.
fn lines_for(svg: Str, shape: Shape) -> Text {
  outline = between(svg, "<rect", ">")
  (left, top) = (number_in(outline, "x"), number_in(outline, "y"))
  size = number_in(outline, "width") / F64(shape.width)
  (width, height) = (size * F64(shape.width), size * F64(shape.height))
  expect number_in(outline, "height") == height
  List.filled_by(shape.width - 1, x => "M{left + size * F64(x + 1)} {top}v{height}").join("")
    + List.filled_by(shape.height - 1, y => "M{left} {top + size * F64(y + 1)}h{width}").join("")
}

test "a sheet of every size shows its dots in a ruled grid, and fits the paper" {
  for shape in all_shapes() {
    dots = scattered_dots(shape)
    svg = draw_page(Recipe { shape, level: :beginner, explains_border: true, seed: 1 }, dots)
    grid = between(svg, `<g id="puzzle">`, "</g>")
    expect circles_in(grid, shape) == dots
    expect between(grid, `<path d="`, `"`) == lines_for(grid, shape)
    expect between(svg, `width="`, `mm"`) == "180"
    expect between(svg, `height="`, `mm"`).to_int() is some(height) and height <= 250

    // No dot is drawn anywhere else, but for the 18 in the tips' examples.
    expect svg.count("<circle") == grid.count("<circle") + 18
  }
}

test "the sheet names its puzzle and states the rules" {
  shape = Shape { width: 6, height: 5 }
  svg = draw(puzzle.make(Recipe { shape, level: :expert, explains_border: false, seed: 42 }))
  expect svg.contains("Expert · 6 × 5 · No. 42")
  expect svg.contains("Each color forms one piece") and svg.contains("No two-by-two block")
}

fn tip_titles(level: Level, explains_border: Bool) -> Text {
  shape = Shape { width: 6, height: 6 }
  svg = draw(puzzle.make(Recipe { shape, level, explains_border, seed: 1 }))
  svg.split_text(`<g class="tip">`)
    .list()[1..]
    .map(tip => between(between(tip, "<text", "/text>"), ">", "<"))
    .join(", ")
}

test tip_titles {
  :beginner, false     => "No solid blocks, No checkerboards, Escape routes"
  :beginner, true      => "No solid blocks, No checkerboards, Escape routes, Around the border"
  :intermediate, false => ""
  :expert, true        => "Around the border"
}
