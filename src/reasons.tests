import ./board_text { from_text }
import ./helpers { at }
import ./step { Trial }

// The reasons that the check accepts for putting the clay in the cell.
fn reasons_for(picture: Str, x: Int, y: Int, clay: Clay) -> List<Technique> {
  Technique.all.filter(reason => {
    check_step(from_text(picture), Step { cell: at(x, y), clay, reason })
  })
}

test reasons_for {
  "## #.", 1, 1, :light              => [:block]
  "## #.", 1, 1, :dark               => []  // There's no light dot that could fail to reach it.
  "## #o", 1, 1, :light              => []
  "#o o.", 1, 1, :light              => [:checkerboard, :last_exit, :border, :pocket, :bottleneck]
  "##o. #... o... ...#", 1, 1, :dark => [:last_exit, :bottleneck]
  "..#. #... .... .o..", 0, 0, :dark => [:border]
  ".#. #.. ..o", 0, 0, :dark         => [:border, :pocket]
  ".#. #.. ..o", 1, 1, :dark         => []
  "#.o.. ..... ..o.#", 2, 1, :dark   => [:bottleneck]
  "#.o.. ..... ..o..", 2, 1, :dark   => []
}

const forced = Step { cell: at(1, 1), clay: :light, reason: :block }

fn what_if(steps: [Step], clash: Clash) -> Step {
  Step { cell: at(1, 0), clay: :light, reason: :what_if, trial: Trial { forced: steps, clash } }
}

test "a what-if needs a true reason for each forced cell, and its clash in the right place" {
  (dots, clash) = (from_text("#.o #.#"), Clash.checkerboard(at(1, 0)))
  expect check_step(dots, what_if([forced], clash))
  expect not check_step(dots, what_if([], clash))
  expect not check_step(dots, what_if([Step { ..forced, reason: :checkerboard }], clash))
  expect not check_step(dots, what_if([forced], :checkerboard(at(0, 0))))
}

test "the steps have to end at the answer, by the reasons of their level" {
  (dots, answer) = (from_text("#.o #.#"), from_text("#oo ###"))
  steps = [
    what_if([forced], :checkerboard(at(1, 0))),
    Step { cell: at(1, 1), clay: :dark, reason: :last_exit },
  ]
  recipe = Recipe { shape: dots.shape, level: :expert, explains_border: false, seed: 1 }
  expect check(recipe, dots, steps, answer)
  expect not check(recipe, dots, steps[..1], answer)
  expect not check(Recipe { ..recipe, level: :intermediate }, dots, steps, answer)
}
