// What the tests of several modules share. The slow models use none of it.
import random
import ./board { Board, Clay }
import ./grid { Cell, Grid, Shape, Side }
import ./puzzle { Puzzle }
import ./recipe { Level, Recipe }

// Ranges for a generated side. The slower a test is, the smaller its grids have to be. Those from 2
// are for code that takes smaller grids than the command does.
pub type Side2To5 = Int where 2 <= it <= 5
pub type Side2To8 = Int where 2 <= it <= 8
pub type Side5To6 = Int where 5 <= it <= 6
pub type Side5To8 = Int where 5 <= it <= 8
pub type Side5To9 = Int where 5 <= it <= 9

pub fn at(x: Int, y: Int) -> Cell { Cell { x, y } }

pub fn puzzle_of(
  width: Side,
  height: Side,
  level: Level,
  seed: u32,
  explains_border: Bool = false,
) -> Puzzle {
  puzzle.make(Recipe { shape: Shape { width, height }, level, explains_border, seed })
}

// The coloring whose dark cells, in reading order, are the set bits.
pub fn coloring_of(shape: Shape, bits: Int) -> Board {
  var coloring = Grid.filled<Clay?>(shape, :light)
  for place, cell in shape.cells() {
    if ((bits >> place) & 1) == 1 { coloring.set(cell, :dark) }
  }

  coloring
}

// Dots that are dark, light or missing at random. They needn't have an answer.
pub fn scattered_dots(shape: Shape) -> Board {
  var rng = random.new(shape.width * 100 + shape.height), dots = Grid.filled<Clay?>(shape, none)
  for cell in shape.cells() {
    if rng.chance(0.6) {
      dots.set(cell, if rng.chance(0.5) { :dark } else { :light })
    }
  }

  dots
}

// Every size that the command accepts.
pub fn all_shapes() -> List<Shape> {
  List.filled_by(16 * 16, n => Shape { width: 5 + n % 16, height: 5 + n / 16 })
}

// The text between the first `before` and the next `after`.
pub fn between(text: Str, before: Str, after: Str) -> Str {
  rest = text.cut_text(before).1 else panic("there's no {before}")
  rest.cut_text(after).0
}

// The value of the first attribute with this name.
pub fn number_in(svg: Str, name: Str) -> F64 {
  between(svg, " {name}=\"", "\"").to_float() else panic("{name} isn't a number")
}

pub fn texts_in(svg: Str) -> List<Text> {
  svg.split_text("<text").list()[1..].map(text => "{between(text, ">", "<")}")
}

// The lines that divide the first rectangle into square cells.
pub fn lines_for(svg: Str, shape: Shape) -> Text {
  outline = between(svg, "<rect", ">")
  (left, top) = (number_in(outline, "x"), number_in(outline, "y"))
  size = number_in(outline, "width") / F64(shape.width)
  (width, height) = (size * F64(shape.width), size * F64(shape.height))
  expect number_in(outline, "height") == height
  List.filled_by(shape.width - 1, x => "M{left + size * F64(x + 1)} {top}v{height}").join("")
    + List.filled_by(shape.height - 1, y => "M{left} {top + size * F64(y + 1)}h{width}").join("")
}

// Reads the circles in a drawing back into a board, as they lie on its first rectangle.
pub fn circles_in(svg: Str, shape: Shape) -> Board {
  outline = between(svg, "<rect", ">")
  cell_size = number_in(outline, "width") / F64(shape.width)
  var dots = Grid.filled<Clay?>(shape, none)
  for circle in svg.split_text("<circle").list()[1..] {
    x = (number_in(circle, "cx") - number_in(outline, "x")) / cell_size - 0.5
    y = (number_in(circle, "cy") - number_in(outline, "y")) / cell_size - 0.5
    if x != x.round() or y != y.round() { panic("a dot is off center") }
    cell = Cell { x: x.to_int() else panic("x is huge"), y: y.to_int() else panic("y is huge") }
    if dots.at(cell) is not none { panic("a cell has two dots") }
    dots.set(cell, if is_dark_color(between(circle, " fill=\"", "\"")) { :dark } else { :light })
  }

  dots
}

pub fn is_dark_color(color: Str) -> Bool { color < "#800000" }
