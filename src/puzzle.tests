import ./board { from_text, is_empty_cell, to_text }
import ./grid { Cell, Shape, Side }
import ./model { colorings_that_fit }
import ./reader { Skill, filled_in, filled_in_with_hints }
import ./recipe { Level }

type SmallSide = Int where 5 <= it <= 6

// The model can't search a larger grid quickly.
data SmallRecipe {
  width: SmallSide,
  height: SmallSide,
  level: Level,
  explains_border: Bool,
  seed: u32,
}

fn SmallRecipe.made(self) -> Puzzle {
  shape = Shape { width: @width, height: @height }
  make(Recipe { shape, level: @level, explains_border: @explains_border, seed: @seed })
}

fn square(side: SmallSide, level: Level, explains_border: Bool, seed: u32) -> Puzzle {
  SmallRecipe { width: side, height: side, level, explains_border, seed }.made()
}

test "exactly one coloring fits the dots, and it's the answer" (small: SmallRecipe) {
  made = small.made()
  expect made.dots.shape == Shape { width: small.width, height: small.height }
  expect colorings_that_fit(to_text(made.dots)) == [to_text(made.answer)]
}

test "a beginner needs the border just when the sheet explains it" (seed: u32) {
  basics: List<Technique> = [:block, :checkerboard, :last_exit]
  expect solve(square(6, :beginner, false, seed).dots, basics) is not none

  with_tip = square(6, :beginner, true, seed)
  expect solve(with_tip.dots, basics) is none
  expect solve(with_tip.dots, basics + [:border]) is not none
}

test "an intermediate puzzle is beyond any beginner" (explains_border: Bool, seed: u32) {
  dots = square(6, :intermediate, explains_border, seed).dots
  expect solve(dots, [:block, :checkerboard, :last_exit, :border]) is none
  expect solve(dots, [:block, :checkerboard, :last_exit, :border, :pocket, :bottleneck]) is not none
}

test "an expert puzzle needs what-ifs, and none forces more than four cells" (seed: u32) {
  made = square(6, :expert, false, seed)
  expect solve(made.dots, Technique.all.filter(each => each != :what_if)) is none
  for each in made.deductions {
    expect each.consequences.size <= 4
    expect each.consequences.all(forced => forced.consequences.is_empty())
  }
}

// The rows of the README's table of levels, each with the skill that it adds.
table Row      | level: Level  | explains_border: Bool | skill: Skill {
  beginner     | :beginner     | false                 | :first_three_tips
  with_border  | :beginner     | true                  | :border_tip
  intermediate | :intermediate | false                 | :reach
  expert       | :expert       | false                 | :what_if
}

fn Row.made(self, width: Side, height: Side, seed: u32) -> Puzzle {
  shape = Shape { width, height }
  make(Recipe { shape, level: @level, explains_border: @explains_border, seed })
}

// Can the plain reader finish the puzzle with the skills of this many rows?
fn is_finished_by(made: Puzzle, row_count: Int) -> Bool {
  filled_in(to_text(made.dots), Row.all[..row_count].map(row => row.skill)) == to_text(made.answer)
}

type MiddlingSide = Int where 5 <= it <= 9

test "a plain reader finishes a puzzle by its level's reasoning, and not by less" (
  row: Row,
  width: MiddlingSide,
  height: MiddlingSide,
  seed: u32,
) {
  made = row.made(width, height, seed)
  expect is_finished_by(made, Int(row) + 1) and not is_finished_by(made, Int(row))
}

test "the plain reader agrees at the usual size, the most lopsided and the largest" {
  set_time_limit(120s)
  (width, height) = each((8, 8), (20, 5), (5, 20), (20, 20))
  row = each(Row.all)
  made = row.made(width, height, 2027)
  expect not is_finished_by(made, Int(row))

  if row == :expert and width == 20 and height == 20 {
    what_ifs = made.deductions.filter(step => not step.consequences.is_empty())
    hints = what_ifs.map(step => (step.cell.x, step.cell.y))
    expect filled_in_with_hints(to_text(made.dots), hints) == to_text(made.answer)
  } else {
    expect is_finished_by(made, Int(row) + 1)
  }
}

test "an intermediate puzzle has no dot to spare" (seed: u32) {
  made = square(6, :intermediate, false, seed)
  for cell in made.dots.shape.cells().filter(each => not is_empty_cell(made.dots, each)) {
    var fewer = copy made.dots
    fewer.set(cell, none)
    expect solve(fewer, made.recipe.techniques()) is none
  }
}

test "one seed gives each level its own answer" {
  answers = Level.all.map(level => to_text(square(6, level, false, 1).answer))
  expect Set.of(answers).size == answers.size
}

test "the border tip gives a beginner another answer" {
  expect square(6, :beginner, true, 1).answer != square(6, :beginner, false, 1).answer
}

test "above the beginner's level, the border tip doesn't change the puzzle" {
  level = each(Level.intermediate, Level.expert)
  expect square(6, level, true, 1).dots == square(6, level, false, 1).dots
}

test "a grid that's too small for its level is refused" {
  shape = Shape { width: 2, height: 2 }
  expect make(Recipe {
    shape,
    level: :intermediate,
    explains_border: false,
    seed: 1,
  }) fails TooEasy {}
}

test "the check refuses a wrong answer, a gap in the reasoning and an unexplained border" {
  made = square(6, :beginner, true, 1)
  Puzzle { recipe, dots, answer, deductions } = made
  expect checked(recipe, dots, answer, deductions) is not none
  expect checked(recipe, dots, square(6, :beginner, true, 2).answer, deductions) is none
  expect checked(recipe, dots, answer, deductions[..deductions.size - 1]) is none
  expect checked(Recipe { ..recipe, explains_border: false }, dots, answer, deductions) is none

  solid = from_text("## ##")
  expect checked(Recipe { ..recipe, shape: solid.shape }, solid, solid, []) is none
}

// The solver once proposed such deductions for several of these seeds, and the check refused them.
test "one what-if may fill a cell that another's consequences name" {
  var rng = random.new(each(0..20))
  answer = marble.wind(Shape { width: 6, height: 6 }, edit rng)
  dots = erase(answer, Technique.all, edit rng)
  expect replay(dots, solve(dots, Technique.all) else []) == answer
}

test "the check refuses a what-if for a beginner, even with the border tip" {
  Puzzle { recipe, dots, answer, deductions } = square(6, :expert, true, 1)
  expect checked(recipe, dots, answer, deductions) is not none
  expect checked(Recipe { ..recipe, level: :beginner }, dots, answer, deductions) is none
}

test "the check refuses a what-if for an intermediate puzzle, and a puzzle of another size" {
  Puzzle { recipe, dots, answer, deductions } = square(6, :expert, false, 1)
  expect checked(Recipe { ..recipe, level: :intermediate }, dots, answer, deductions) is none
  wider = Shape { width: 7, height: 6 }
  expect checked(Recipe { ..recipe, shape: wider }, dots, answer, deductions) is none
}

test "an expert's what-if may force four cells, but not five, nor hold another what-if" {
  expert = Recipe {
    shape: Shape { width: 6, height: 6 },
    level: :expert,
    explains_border: false,
    seed: 1,
  }

  corner = Cell { x: 0, y: 0 }
  plain = Deduction { cell: corner, clay: :dark, clash: :solid_block(corner) }
  what_if = Deduction { ..plain, consequences: [plain] }
  expect suits_level(Deduction { ..plain, consequences: List.filled(4, plain) }, expert)
  expect not suits_level(Deduction { ..plain, consequences: List.filled(5, plain) }, expert)
  expect not suits_level(Deduction { ..plain, consequences: [what_if] }, expert)
}

test "the check refuses a pocket or a bottleneck for a beginner, even with the border tip" {
  Puzzle { recipe, dots, answer, deductions } = square(6, :intermediate, true, u32(each(1..=4)))
  expect checked(recipe, dots, answer, deductions) is not none
  expect checked(Recipe { ..recipe, level: :beginner }, dots, answer, deductions) is none
}

test "the model agrees at the usual size too" {
  shape = Shape { width: 8, height: 8 }
  made = make(Recipe { shape, level: each(Level.all), explains_border: false, seed: 2027 })
  expect colorings_that_fit(to_text(made.dots)) == [to_text(made.answer)]
}

// A puzzle's number is printed in the newsletter, so it has to keep its meaning.
test "a number makes the same puzzle that it always has" {
  expect square(6, :beginner, false, 1).dots
    == from_text("#.###. .o.#.. o..#.. .#.#.. .##... .....#")
  expect square(6, :expert, false, 1).dots == from_text(".o.... o..o.. ..o.#. ..o.o. .o.o.. ......")
}
