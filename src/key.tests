import vectors { vec2 }
import ./helpers { Side5To9, between, circles_in, is_dark_color, number_in, puzzle_of }
import ./recipe { Level }

// Reads a path of Bézier curves back, as a polygon with several points on each curve.
fn flatten(path: Str) -> List<Point> {
  points = path.trim_chars(ascii_set("MZ")).replace("C", " ").words().map(pair => {
    [some(x), some(y)] = pair.split(',').map(each => each.to_float()) else panic("not a point")
    vec2(x, y)
  })

  var polygon = List<Point>()
  for at in 0..points.size - 1 by 3 {
    for step in 0..8 {
      t = F64(step) / 8.0
      u = 1.0 - t
      polygon.push(
        points[at].scale(u * u * u)
          + points[at + 1].scale(3.0 * u * u * t)
          + points[at + 2].scale(3.0 * u * t * t)
          + points[at + 3].scale(t * t * t)
      )
    }
  }

  polygon
}

fn is_inside(polygon: [Point], point: Point) -> Bool {
  var is_in = false
  for at, from in polygon {
    to = polygon[(at + 1) % polygon.size]
    if (from.y > point.y) == (to.y > point.y) { continue }
    if from.x + (point.y - from.y) / (to.y - from.y) * (to.x - from.x) > point.x {
      is_in = not is_in
    }
  }

  is_in
}

// This reads the outline alone. test/sheet_and_key_pixels.py looks at what's painted over it.
fn expect_answer_in_outline(made: Puzzle) {
  svg = draw(made)
  slab = between(svg, `<g id="light-clay"`, "</g>")
  dark_clay = between(svg, `<path id="dark-clay"`, ">")
  expect not is_dark_color(between(slab, ` fill="`, `"`))
  expect is_dark_color(between(dark_clay, ` fill="`, `"`))

  polygon = flatten(between(dark_clay, ` d="`, `"`))
  origin = vec2(number_in(slab, "x"), number_in(slab, "y"))
  cell_size = number_in(slab, "width") / F64(made.answer.shape.width)
  for cell in made.answer.shape.cells() {
    for (across, down) in [(0.5, 0.5), (0.1, 0.5), (0.9, 0.5), (0.5, 0.1), (0.5, 0.9)] {
      point = origin + vec2(F64(cell.x) + across, F64(cell.y) + down).scale(cell_size)
      expect is_inside(polygon, point) == (made.answer.at(cell) == :dark)
    }
  }
}

test "the middle of each cell, and a good way toward each side, shows the answer's clay" (
  width: Side5To9,
  height: Side5To9,
  seed: u32,
) {
  expect_answer_in_outline(puzzle_of(width, height, :beginner, seed))
}

test "the outline shows the answer on large grids, and at the other levels" {
  (level, width, height) =
    each((Level.beginner, 20, 20), (Level.intermediate, 20, 5), (Level.expert, 5, 20))
  expect_answer_in_outline(puzzle_of(width, height, level, 1, explains_border: true))
}

test "the key marks the dots that were given, and names its puzzle" (seed: u32) {
  made = puzzle_of(7, 5, :beginner, seed)
  svg = draw(made)
  expect circles_in(between(svg, "<defs>", "</svg>"), made.dots.shape) == made.dots
  expect svg.contains("Beginner · 7 × 5 · No. {seed}<")
}
