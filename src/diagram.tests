import ./grid { Grid, Shape }
import ./helpers { Side5To8, between, circles_in, is_dark_color, number_in, puzzle_of }
import ./recipe { Level }
import ./walkthrough { steps_from }

// What the legend has to say of each reason.
table phrase(reason: Technique) -> Str {
  :block        => "solid block"
  :checkerboard => "checkerboard"
  :last_exit    => "last way out"
  :border       => "on the border"
  :pocket       => "cannot reach"
  :bottleneck   => "Every route"
  :what_if      => "Suppose"
}

// The cell that a point of the page is in.
fn cell_at(svg: Str, shape: Shape, x: F64, y: F64) -> Cell {
  outline = between(between(svg, `<g id="dots">`, "</g>"), "<rect", ">")
  size = number_in(outline, "width") / F64(shape.width)
  Cell {
    x: ((x - number_in(outline, "x")) / size).floor().to_int() else panic("x is huge"),
    y: ((y - number_in(outline, "y")) / size).floor().to_int() else panic("y is huge"),
  }
}

// The cell that starts at, or has in it, a point that's written as "x y".
fn cell_of(svg: Str, shape: Shape, point: Str) -> Cell {
  [some(x), some(y)] = point.words().map(each => each.to_float()) else panic("not a point")
  cell_at(svg, shape, x, y)
}

fn expect_read_back(made: Puzzle) {
  (shape, steps) = (made.dots.shape, steps_from(made.dots, made))
  svg = draw(made, steps)
  expect circles_in(between(svg, `<g id="dots">`, "</svg>"), shape) == made.dots

  var clays = Grid.filled<Clay?>(shape, none)
  for square in between(svg, `<g id="clays"`, "</g>").split_text("<path").list()[1..] {
    clay: Clay = if is_dark_color(between(square, ` fill="`, `"`)) { :dark } else { :light }
    clays.set(cell_of(svg, shape, between(square, `"M`, "h")), clay)
  }

  expect clays == made.answer

  legend = between(svg, `<g id="legend"`, "</svg>").split_text("<g>").list()[1..]
  drawn = between(svg, `<g id="steps"`, `<g id="legend"`).split_text("<g").list()[1..]
  expect drawn.size == steps.size
  for at, step in steps {
    number = between(drawn[at], "<text", "</text>")
    expect number.ends_with(">{at + 1}")
    expect cell_at(svg, shape, number_in(number, "x"), number_in(number, "y")) == step.cell
    expect cell_of(svg, shape, between(drawn[at], "translate(", ")")) == step.cell
    expect is_dark_color(between(drawn[at], ` fill="`, `"`)) == (step.clay == :light)

    // Just one line of the legend has this mark.
    outline = between(drawn[at], ` d="`, `"`)
    [line] = legend.filter(each => between(each, ` d="`, `"`) == outline) else panic("{outline}")
    count = steps.count(each => each.reason == step.reason)
    expect line.contains(phrase(step.reason))
    expect line.contains(if count == 1 { ">1 step<" } else { ">{count} steps<" })
  }

  expect legend.size == Set.of(steps.map(step => step.reason.name)).size
}

test "it shows the dots and each step, and its legend has just the reasons used" (
  width: Side5To8,
  height: Side5To8,
  level: Level,
  seed: u32,
) {
  expect_read_back(puzzle_of(width, height, level, seed))
}

test "it reads back at the most lopsided sizes and the largest" {
  (width, height) = each((20, 5), (5, 20), (20, 20))
  expect_read_back(puzzle_of(width, height, :beginner, 1))
}

test "it has the key's caption, and fits the paper with the tallest grid and every reason" {
  made = puzzle_of(5, 20, :expert, 42)
  cell = Cell { x: 0, y: 0 }
  svg = draw(made, Technique.all.map(reason => Step { cell, clay: :dark, reason }))
  expect svg.contains(">Expert · 5 × 20 · No. 42<")
  expect between(svg, `width="`, `mm"`) == "180"
  expect between(svg, `height="`, `mm"`).to_int() is some(height) and height <= 250
}
