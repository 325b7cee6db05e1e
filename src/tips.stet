// The techniques that a sheet can explain, and which of them it does.
import ./recipe { Recipe }
import ./technique { Technique }

// The solver fills in each example, so that a picture can't disagree with its technique.
pub table Tip  | technique: Technique | title: Str          | example: Str          | words: Str {
  block        | :block               | "No solid blocks"   | "## #."               | block_words
  checkerboard | :checkerboard        | "No checkerboards"  | "#o o."               | checkerboard_words
  last_exit    | :last_exit           | "Escape routes"     | "#.. o.. ..#"         | last_exit_words
  border       | :border              | "Around the border" | "..#. .... #... ...o" | border_words
}

// The tip that explains a technique, if any does.
pub fn tip_for(technique: Technique) -> Tip? {
  Tip.all.first_where(tip => tip.technique == technique)
}

// The lines are short enough for DejaVu Serif, which a machine without the page's fonts may use.
const block_words = """
  If three cells of a two-by-two
  block are one color, the fourth
  cell must be the other color.
  """

const checkerboard_words = """
  A block can’t be dark on one
  diagonal and light on the other.
  Joining one pair would wall the
  other pair apart.
  """

const last_exit_words = """
  If a piece has just one empty
  cell beside it, and more of its
  color lies elsewhere, it must
  grow into that cell.
  """

const border_words = """
  Once both colors touch the border,
  each takes one unbroken stretch
  of it. So join two border dots of
  one color along the edge, the way
  that avoids the other color.
  """

// A beginner is told every technique that the puzzle may need. Others get only what was asked for.
pub fn shown_for(recipe: Recipe) -> List<Tip> {
  Tip.all.filter(tip => if tip == :border {
    recipe.explains_border
  } else {
    recipe.level == :beginner
  })
}

// A column has only the tip that was asked for.
pub fn shown_in_column(recipe: Recipe) -> List<Tip> {
  if recipe.explains_border { [:border] } else { [] }
}

// A sheet of either kind has the border tip exactly when its recipe explains the border, which is
// when its caption says so. With the claim on Puzzle, this is SPEC.md's border rule.
claim every asked: Recipe {
  shown_for(asked).has(:border) == asked.explains_border
    and shown_in_column(asked).has(:border) == asked.explains_border
    and asked.caption().contains("with border tip") == asked.explains_border
}
