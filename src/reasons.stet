// What a step's reason means, and the check that each step follows for the reason that it gives.
import ./board { Board, Clay, holds, is_empty_cell, with_dot }
import ./deduction { Clash, has_clash, shows }
import ./flood { reach }
import ./grid { Cell }
import ./meaning { can_travel, is_answer }
import ./recipe { Recipe }
import ./step { Step }
import ./technique { Technique, max_consequences }
import ./tip_check { applies, tells }
import ./tips { tip_for }

// "Light cannot reach it", which needs some light dot.
spec fn is_out_of_reach(board: Board, cell: Cell, clay: Clay) -> Bool {
  (any dot: Cell { holds(board, dot, clay) }) and every dot: Cell {
    if holds(board, dot, clay) { not can_travel(board, clay, cell, dot) }
  }
}

// "Every route between two dark pieces passes through it."
spec fn is_on_every_route(board: Board, cell: Cell, clay: Clay) -> Bool {
  board.shape.has(cell) and any from: Cell, to: Cell {
    holds(board, from, clay)
      and holds(board, to, clay)
      and not can_travel(with_dot(board, cell, clay.other()), clay, from, to)
  }
}

// The first four reasons mean what the sheet's tips say. This pairs them with their tips by itself,
// so that a slip in the table of tips fails the proof.
spec fn follows_by_tip(board: Board, step: Step) -> Bool {
  opaque
  step.trial is none and match step.reason {
    :block => tells(:block, board, step.cell, step.clay)
    :checkerboard => tells(:checkerboard, board, step.cell, step.clay)
    :last_exit => tells(:last_exit, board, step.cell, step.clay)
    :border => tells(:border, board, step.cell, step.clay)
    :pocket | :bottleneck | :what_if => false
  }
}

// Each forced cell follows in its turn, and then the clash is where it's said to be.
spec fn ends_in_clash(board: Board, forced: [Step], clash: Clash) -> Bool {
  if forced.size == 0 { return shows(board, clash) }
  board.shape.has(forced[0].cell)
    and follows_by_tip(board, forced[0])
    and ends_in_clash(with_dot(board, forced[0].cell, forced[0].clay), forced[1..], clash)
}

spec fn follows(board: Board, step: Step) -> Bool {
  opaque
  (cell, clay) = (step.cell, step.clay)
  is_empty_cell(board, cell) and match step.reason {
    :block | :checkerboard | :last_exit | :border => follows_by_tip(board, step)
    :pocket => step.trial is none and is_out_of_reach(board, cell, clay.other())
    :bottleneck => step.trial is none and is_on_every_route(board, cell, clay)
    :what_if => step.trial is some(trial)
      and trial.forced.size <= 4
      and ends_in_clash(with_dot(board, cell, clay.other()), trial.forced, trial.clash)
  }
}

spec fn is_within_level(reason: Technique, recipe: Recipe) -> Bool {
  match recipe.level {
    :beginner => reason is :block | :checkerboard | :last_exit
      or (reason == :border and recipe.explains_border)
    :intermediate => reason != :what_if
    :expert => true
  }
}

// The steps lead from the board to the answer. Each follows from the cells filled before it, for
// the reason that it gives, which is one of its level's.
pub spec fn is_worked_out(recipe: Recipe, board: Board, steps: [Step], answer: Board) -> Bool {
  if steps.size == 0 { return board == answer }
  board.shape.has(steps[0].cell)
    and follows(board, steps[0])
    and is_within_level(steps[0].reason, recipe)
    and is_worked_out(recipe, with_dot(board, steps[0].cell, steps[0].clay), steps[1..], answer)
}

pub fn check(recipe: Recipe, start: Board, steps: [Step], answer: Board) -> Bool {
  claim if result { is_worked_out(recipe, start, steps, answer) }

  var filled = start
  for step in steps {
    if not check_step(filled, step) or not is_allowed(step.reason, recipe) { return false }
    filled = with_dot(filled, step.cell, step.clay)
  }

  filled == answer
}

fn is_allowed(reason: Technique, recipe: Recipe) -> Bool {
  match reason {
    :block | :checkerboard | :last_exit => true
    :border => recipe.level != :beginner or recipe.explains_border
    :pocket | :bottleneck => recipe.level != :beginner
    :what_if => recipe.level == :expert
  }
}

fn check_step(board: Board, step: Step) -> Bool {
  claim if result { follows(board, step) }

  (cell, clay) = (step.cell, step.clay)
  if not is_empty_cell(board, cell) { return false }
  match step.reason {
    :block | :checkerboard | :last_exit | :border => check_tip(board, step)
    :pocket => step.trial is none and check_pocket(board, cell, clay.other())
    :bottleneck => step.trial is none and check_bottleneck(board, cell, clay)
    :what_if => step.trial is some(trial)
      and trial.forced.size <= max_consequences
      and check_trial(with_dot(board, cell, clay.other()), trial.forced, trial.clash)
  }
}

fn check_tip(board: Board, step: Step) -> Bool {
  claim if result { follows_by_tip(board, step) }

  step.trial is none
    and tip_for(step.reason) is some(tip)
    and applies(tip, board, step.cell, step.clay)
}

fn check_pocket(board: Board, cell: Cell, clay: Clay) -> Bool {
  require is_empty_cell(board, cell)
  claim if result { is_out_of_reach(board, cell, clay) }

  reached = reach(board, cell, clay)
  proof flood.marks_all_travel(board, clay, cell, reached)
  cells = board.shape.cells()
  cells.any(dot => holds(board, dot, clay))
    and cells.all(dot => not (holds(board, dot, clay) and reached.at(dot)))
}

fn check_bottleneck(board: Board, cell: Cell, clay: Clay) -> Bool {
  require is_empty_cell(board, cell)
  claim if result { is_on_every_route(board, cell, clay) }

  cells = board.shape.cells()
  from = cells.first_where(dot => holds(board, dot, clay)) else return false
  closed = with_dot(board, cell, clay.other())
  reached = reach(closed, from, clay)
  proof flood.marks_all_travel(closed, clay, from, reached)
  cells.any(to => holds(board, to, clay) and not reached.at(to))
}

fn check_trial(supposed: Board, forced: [Step], clash: Clash) -> Bool {
  claim if result { ends_in_clash(supposed, forced, clash) }

  var filled = supposed
  for at, step in forced {
    invariant if ends_in_clash(filled, forced[at..], clash) {
      ends_in_clash(supposed, forced, clash)
    }

    if not check_tip(filled, step) { return false }
    filled = with_dot(filled, step.cell, step.clay)
  }

  has_clash(filled, clash)
}

// A reader who takes a step at its word never goes wrong, on any board.
pub proof fn never_misleads(board: Board, step: Step, answer: Board) {
  require follows(board, step), is_answer(answer, board)
  claim holds(answer, step.cell, step.clay)

  (cell, clay) = (step.cell, step.clay)
  if holds(answer, cell, clay) { return }
  supposed = with_dot(board, cell, clay.other())
  keeps_answer(board, cell, clay.other(), answer)
  match step.reason {
    :block | :checkerboard | :last_exit | :border => tip_is_right(board, step, answer)
    :pocket => prove every dot: Cell {
      if holds(board, dot, clay.other()) { can_travel(board, clay.other(), cell, dot) }
    }
    :bottleneck => prove every from: Cell, to: Cell {
      if holds(board, from, clay) and holds(board, to, clay) {
        can_travel(supposed, clay, from, to)
      }
    }
    :what_if => if step.trial is some(trial) {
      answer_never_clashes(supposed, trial.forced, trial.clash, answer)
    }
  }
}

proof fn keeps_answer(board: Board, cell: Cell, clay: Clay, answer: Board) {
  require is_answer(answer, board), holds(answer, cell, clay)
  claim is_answer(answer, with_dot(board, cell, clay))
}

proof fn tip_is_right(board: Board, step: Step, answer: Board) {
  require follows_by_tip(board, step), is_answer(answer, board)
  claim holds(answer, step.cell, step.clay)

  if tip_for(step.reason) is some(tip) {
    tip_check.never_misleads(tip, board, step.cell, step.clay, answer)
  }
}

proof fn answer_never_clashes(board: Board, forced: [Step], clash: Clash, answer: Board) {
  require is_answer(answer, board)
  claim not ends_in_clash(board, forced, clash)

  if not ends_in_clash(board, forced, clash) { return }
  if forced.size == 0 {
    deduction.rules_out(board, clash, answer)
    return
  }

  (cell, clay) = (forced[0].cell, forced[0].clay)
  tip_is_right(board, forced[0], answer)
  answer_never_clashes(with_dot(board, cell, clay), forced[1..], clash, answer)
}
