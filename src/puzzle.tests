import ./board { is_empty_cell }
import ./board_text { from_text, to_text }
import ./grid { Cell, Shape }
import ./helpers { Side5To6, Side5To9, puzzle_of }
import ./model { colorings_that_fit }
import ./reader { Skill, filled_in, filled_in_with_hints }
import ./recipe { Level }

// The model can't search a larger grid quickly.
test "exactly one coloring fits the dots, and it's the answer" (
  width: Side5To6,
  height: Side5To6,
  level: Level,
  explains_border: Bool,
  seed: u32,
) {
  made = puzzle_of(width, height, level, seed, explains_border)
  expect made.dots.shape == Shape { width, height }
  expect colorings_that_fit(to_text(made.dots)) == [to_text(made.answer)]
}

test "a beginner needs the border just when the sheet explains it" (seed: u32) {
  basics: List<Technique> = [:block, :checkerboard, :last_exit]
  expect solve(puzzle_of(6, 6, :beginner, seed).dots, basics) is not none

  with_tip = puzzle_of(6, 6, :beginner, seed, explains_border: true)
  expect solve(with_tip.dots, basics) is none
  expect solve(with_tip.dots, basics + [:border]) is not none
}

test "an intermediate puzzle is beyond any beginner" (explains_border: Bool, seed: u32) {
  dots = puzzle_of(6, 6, :intermediate, seed, explains_border).dots
  expect solve(dots, [:block, :checkerboard, :last_exit, :border]) is none
  expect solve(dots, [:block, :checkerboard, :last_exit, :border, :pocket, :bottleneck]) is not none
}

test "an expert puzzle needs what-ifs, and none forces more than four cells" (seed: u32) {
  made = puzzle_of(6, 6, :expert, seed)
  expect solve(made.dots, Technique.all.filter(each => each != :what_if)) is none
  for each in made.deductions {
    expect each.consequences.size <= 4
    expect each.consequences.all(forced => forced.consequences.is_empty())
  }
}

// The rows of the README's table of levels, each with the skill that it adds.
table Row      | level: Level  | explains_border: Bool | skill: Skill {
  beginner     | :beginner     | false                 | :first_three_tips
  with_border  | :beginner     | true                  | :border_tip
  intermediate | :intermediate | false                 | :reach
  expert       | :expert       | false                 | :what_if
}

// Can the plain reader finish the puzzle with the skills of this many rows?
fn is_finished_by(made: Puzzle, row_count: Int) -> Bool {
  filled_in(to_text(made.dots), Row.all[..row_count].map(row => row.skill)) == to_text(made.answer)
}

test "a plain reader finishes a puzzle by its level's reasoning, and not by less" (
  row: Row,
  width: Side5To9,
  height: Side5To9,
  seed: u32,
) {
  made = puzzle_of(width, height, row.level, seed, row.explains_border)
  expect is_finished_by(made, Int(row) + 1) and not is_finished_by(made, Int(row))
}

test "the plain reader agrees at the usual size, the most lopsided and the largest" {
  set_time_limit(120s)
  (width, height) = each((8, 8), (20, 5), (5, 20), (20, 20))
  row = each(Row.all)
  made = puzzle_of(width, height, row.level, 2027, row.explains_border)
  expect not is_finished_by(made, Int(row))

  if row == :expert and width == 20 and height == 20 {
    what_ifs = made.deductions.filter(step => not step.consequences.is_empty())
    hints = what_ifs.map(step => (step.cell.x, step.cell.y))
    expect filled_in_with_hints(to_text(made.dots), hints) == to_text(made.answer)
  } else {
    expect is_finished_by(made, Int(row) + 1)
  }
}

test "an intermediate puzzle has no dot to spare" (seed: u32) {
  made = puzzle_of(6, 6, :intermediate, seed)
  for cell in made.dots.shape.cells().filter(each => not is_empty_cell(made.dots, each)) {
    var fewer = copy made.dots
    fewer.set(cell, none)
    expect solve(fewer, made.recipe.techniques()) is none
  }
}

test "one seed gives each level its own answer" {
  answers = Level.all.map(level => to_text(puzzle_of(6, 6, level, 1).answer))
  expect Set.of(answers).size == answers.size
}

test "the border tip gives a beginner another answer" {
  expect puzzle_of(6, 6, :beginner, 1, explains_border: true).answer
    != puzzle_of(6, 6, :beginner, 1).answer
}

test "above the beginner's level, the border tip doesn't change the puzzle" {
  level = each(Level.intermediate, Level.expert)
  expect puzzle_of(6, 6, level, 1, explains_border: true).dots == puzzle_of(6, 6, level, 1).dots
}

test "a grid that's too small for its level is refused" {
  expect puzzle_of(2, 2, :intermediate, 1) fails TooEasy {}
}

test "the check refuses a wrong answer, a gap in the reasoning and an unexplained border" {
  made = puzzle_of(6, 6, :beginner, 1, explains_border: true)
  Puzzle { recipe, dots, answer, deductions } = made
  expect checked(recipe, dots, answer, deductions) is not none
  another = puzzle_of(6, 6, :beginner, 2, explains_border: true)
  expect checked(recipe, dots, another.answer, deductions) is none
  expect checked(recipe, dots, answer, deductions[..deductions.size - 1]) is none
  expect checked(Recipe { ..recipe, explains_border: false }, dots, answer, deductions) is none

  solid = from_text("## ##")
  expect checked(Recipe { ..recipe, shape: solid.shape }, solid, solid, []) is none
}

// The solver once proposed such deductions for several of these seeds, and the check refused them.
test "one what-if may fill a cell that another's consequences name" {
  var rng = random.new(each(0..20))
  answer = marble.wind(Shape { width: 6, height: 6 }, edit rng)
  dots = erase(answer, Technique.all, edit rng)
  expect replay(dots, solve(dots, Technique.all) else []) == answer
}

test "the check refuses a what-if for a beginner, even with the border tip" {
  Puzzle { recipe, dots, answer, deductions } = puzzle_of(6, 6, :expert, 1, explains_border: true)
  expect checked(recipe, dots, answer, deductions) is not none
  expect checked(Recipe { ..recipe, level: :beginner }, dots, answer, deductions) is none
}

test "the check refuses a what-if for an intermediate puzzle, and a puzzle of another size" {
  Puzzle { recipe, dots, answer, deductions } = puzzle_of(6, 6, :expert, 1)
  expect checked(Recipe { ..recipe, level: :intermediate }, dots, answer, deductions) is none
  wider = Shape { width: 7, height: 6 }
  expect checked(Recipe { ..recipe, shape: wider }, dots, answer, deductions) is none
}

test "an expert's what-if may force four cells, but not five, nor hold another what-if" {
  expert = Recipe {
    shape: Shape { width: 6, height: 6 },
    level: :expert,
    explains_border: false,
    seed: 1,
  }

  corner = Cell { x: 0, y: 0 }
  plain = Deduction { cell: corner, clay: :dark, clash: :solid_block(corner) }
  what_if = Deduction { ..plain, consequences: [plain] }
  expect suits_level(Deduction { ..plain, consequences: List.filled(4, plain) }, expert)
  expect not suits_level(Deduction { ..plain, consequences: List.filled(5, plain) }, expert)
  expect not suits_level(Deduction { ..plain, consequences: [what_if] }, expert)
}

test "the check refuses a pocket or a bottleneck for a beginner, even with the border tip" {
  Puzzle { recipe, dots, answer, deductions } =
    puzzle_of(6, 6, :intermediate, u32(each(1..=4)), explains_border: true)
  expect checked(recipe, dots, answer, deductions) is not none
  expect checked(Recipe { ..recipe, level: :beginner }, dots, answer, deductions) is none
}

test "the model agrees at the usual size too" {
  made = puzzle_of(8, 8, each(Level.all), 2027)
  expect colorings_that_fit(to_text(made.dots)) == [to_text(made.answer)]
}
