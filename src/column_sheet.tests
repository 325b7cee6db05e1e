import server/scenarios { CommandResult, read_file, run_command }
import ./helpers {
  Side5To8, all_shapes, between, circles_in, lines_for, number_in, puzzle_of, scattered_dots,
  texts_in,
}
import ./main { with_tool }
import ./recipe { Level }

test "the column shows the puzzle's dots, and no others" (
  across: Side5To8,
  down: Side5To8,
  level: Level,
  explains_border: Bool,
  seed: u32,
) {
  shape = Shape { width: across, height: down }
  made = puzzle_of(across, down, level, seed, explains_border)
  svg = draw(made)
  grid = between(svg, `<g id="puzzle">`, "</g>")
  expect circles_in(grid, shape) == made.dots and svg.count("<circle") == grid.count("<circle")
}

// Every size, level and choice of tip that a column can have, with the shortest and longest number.
fn all_recipes() -> List<Recipe> {
  var recipes = List<Recipe>()
  for shape in all_shapes().filter(shape => shape.width <= 12) {
    for level in Level.all {
      for explains_border in [false, true] {
        for seed in [u32(0), 4_294_967_295] {
          recipes.push(Recipe { shape, level, explains_border, seed })
        }
      }
    }
  }

  recipes
}

// The values of every attribute with this name.
fn numbers_in(svg: Str, name: Str) -> List<Int> {
  svg.replace("'", `"`).split_text(" {name}=\"").list()[1..].map(rest => {
    rest.cut('"').0.to_int() else panic("{name} isn't a whole number")
  })
}

test "every column shows its dots in a ruled grid, with cells of at least 6 mm" {
  for recipe in all_recipes() {
    dots = scattered_dots(recipe.shape)
    svg = draw_column(recipe, dots)
    grid = between(svg, `<g id="puzzle">`, "</g>")
    expect circles_in(grid, recipe.shape) == dots and svg.count("<circle") == grid.count("<circle")
    expect between(grid, `<path d="`, `"`) == lines_for(grid, recipe.shape)

    outline = between(grid, "<rect", ">")
    (left, across) = (number_in(outline, "x"), number_in(outline, "width"))
    expect across / F64(recipe.shape.width) >= 6.0 * 4.0
    expect left >= 8.0 and left + across + left == 85.0 * 4.0
  }
}

test "every column is 85 mm by at most 240, ends at its last line, and has no small lettering" {
  for recipe in all_recipes() {
    svg = draw_column(recipe, scattered_dots(recipe.shape))
    height = between(svg, `height="`, `mm"`).to_int() else panic("there's no height")
    expect between(svg, `width="`, `mm"`) == "85" and height <= 240
    expect between(svg, `viewBox="`, `"`) == "0 0 {85 * 4} {height * 4}"

    // Under 4 mm is left below the last baseline, for its descenders and a margin.
    expect numbers_in(svg, "y").max() is some(last) and 12 <= height * 4 - last < 16

    // A point is 1/72 of an inch, and nothing is scaled.
    expect numbers_in(svg, "font-size").all(size => F64(size) / 4.0 >= 8.0 * 25.4 / 72.0)
    expect not svg.contains("transform")
  }
}

const expected_rules = "Put a dark or a light dot in every empty cell. "
  + "Each color forms one piece, joined along the sides of cells. Corners don’t join. "
  + "No two-by-two block is all one color. "
  + "There is exactly one answer, and you never have to guess."

const expected_tip = "Around the border: Once both colors touch the border, each takes one "
  + "unbroken stretch of it. So join two border dots of one color along the edge, the way that "
  + "avoids the other color."

test "every column has the title, caption and rules, and just the tip that its caption names" {
  for recipe in all_recipes() {
    svg = draw_column(recipe, scattered_dots(recipe.shape))
    caption = recipe.caption()
    expect caption.contains("with border tip") == recipe.explains_border

    tip = if recipe.explains_border { " {expected_tip}" } else { "" }
    expect texts_in(svg).join(" ") == "Two Clays, Two Pieces {caption} {expected_rules}{tip}"
  }
}

fn caption_on(level: Level, explains_border: Bool, seed: u32) -> List<Text> {
  shape = Shape { width: 12, height: 20 }
  svg = draw_column(Recipe { shape, level, explains_border, seed }, scattered_dots(shape))
  texts_in(between(svg, `<g id="caption"`, "</g>"))
}

test caption_on {
  :intermediate, false, 4_294_967_295 => ["Intermediate · 12 × 20 · No. 4294967295"]
  :beginner, true, 7                  => ["Beginner with border tip · 12 × 20 · No. 7"]
  :beginner, true, 999_999            => ["Beginner with border tip · 12 × 20 ·", "No. 999999"]
}

test "an expert's or an intermediate column has the tip that its caption promises" with scenarios {
  level = each(Level.expert, Level.intermediate)
  stem = "may/clays-{level.name}-border-5x5-1000"
  with_tool(() => {
    options = "--column --level {level.name} --explain-border --width 5 --seed 1000 --out may"
    expect run_command(options) == CommandResult { stdout: "{stem}-column.svg\n{stem}-key.svg\n" }
    svg = read_file("{stem}-column.svg") else panic("there's no column")
    words = texts_in(svg).join(" ")
    expect words.contains("{level.title} with border tip")
    expect words.contains("Around the border: Once both colors touch the border")
  })
}
