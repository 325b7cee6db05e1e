// Makes a puzzle, by erasing cells from a wound coloring for as long as the solver can restore
// them.
import random { Rng }
import ./beginner { can_follow, is_taught_by }
import ./board { Board }
import ./deduction { Deduction, replay }
import ./grid { Cell }
import ./marble
import ./meaning { is_answer }
import ./recipe { Recipe }
import ./rules { follows_rules }
import ./solver { solve }
import ./technique { Technique, max_consequences }
import ./tips

pub type Puzzle {
  pub readonly recipe: Recipe,
  pub readonly dots: Board,
  pub readonly answer: Board,
  pub readonly deductions: List<Deduction>,  // These lead from the dots to the answer.
}
  // It has the size that was asked for.
  claim @dots.shape == @recipe.shape

  // The answer follows the rules, and fits the dots.
  claim is_answer(@answer, @dots)

  // No other coloring does.
  claim every other: Board, cell: Cell {
    if is_answer(other, @dots) and @dots.shape.has(cell) { other.at(cell) == @answer.at(cell) }
  }

  // The deductions are enough to solve it.
  claim replay(@dots, @deductions) == @answer

  // Only an expert needs a what-if. It forces at most four cells, and has no what-if inside it.
  claim every each in @deductions {
    each.consequences.size <= (if @recipe.level == :expert { 4 } else { 0 })
      and every forced in each.consequences { forced.consequences.is_empty() }
  }

  // SPEC.md's border rule: "Beginners' puzzles never depend on a border argument unless the sheet
  // explains it." Nor do they need a what-if, in which one could hide. src/tips.stet proves that
  // `explains_border` puts the border tip on both a page and a column.
  claim if @recipe.level == :beginner {
    every each in @deductions {
      each.consequences.is_empty()
        and (each.clash is not :crossing(_, _, _, _) or @recipe.explains_border)
    }
  }

  // A beginner can take every step by a tip that's chosen for the sheet.
  claim if @recipe.level == :beginner {
    is_taught_by(tips.shown_for(@recipe), @dots, @deductions, @answer)
  }

// Every coloring that was tried gave too easy a puzzle, as happens if the grid is too small.
pub type TooEasy {}

pub TooEasy is Shown {
  fn text(self) -> LogLine {
    "found no puzzle of that level; try a larger size or another seed"
  }
}

const max_attempts = 200

pub fn make(recipe: Recipe) -> Puzzle {
  claim if succeeds { result.recipe == recipe }

  var rng = recipe.new_rng()
  for _ in 0..max_attempts {
    answer = marble.wind(recipe.shape, edit rng)
    dots = erase(answer, recipe.techniques(), edit rng)
    if solve(dots, recipe.easier_techniques()) is not none { continue }

    deductions = solve(dots, recipe.techniques()) else panic("each erasure left it solvable")
    return checked(recipe, dots, answer, deductions) else panic("the puzzle failed its check")
  }

  fail TooEasy {}
}

// Tries each dot once, in a random order.
fn erase(take dots: Board, techniques: [Technique], edit rng: Rng) -> Board {
  var cells = dots.shape.cells()
  rng.shuffle(edit cells)
  for cell in cells {
    dot = dots.at(cell)
    dots.set(cell, none)
    if solve(dots, techniques) is none { dots.set(cell, dot) }
  }

  dots
}

// This is the only place where a Puzzle is built, and it trusts neither the winding nor the solver.
fn checked(recipe: Recipe, dots: Board, answer: Board, deductions: [Deduction]) -> Puzzle? {
  if dots.shape != recipe.shape { return none }
  if not follows_rules(answer) or replay(dots, deductions) != answer { return none }
  if not deductions.all(each => suits_level(each, recipe)) { return none }
  if recipe.level == :beginner
      and not can_follow(tips.shown_for(recipe), dots, deductions, answer) {
    return none
  }

  Puzzle { recipe, dots, answer, deductions }
}

fn suits_level(deduction: Deduction, recipe: Recipe) -> Bool {
  forced = deduction.consequences
  match recipe.level {
    :beginner =>
      forced.is_empty() and (deduction.clash is not :crossing(_, _, _, _) or recipe.explains_border)
    :intermediate => forced.is_empty()
    :expert => forced.size <= max_consequences and forced.all(each => each.consequences.is_empty())
  }
}
