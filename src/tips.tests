import ./board_text { from_text }
import ./grid { Shape }
import ./solver

test "a beginner's sheet explains just the techniques that its puzzle may need" {
  shape = Shape { width: 8, height: 8 }
  asked = Recipe { shape, level: :beginner, explains_border: each(false, true), seed: 1 }
  expect shown_for(asked).map(tip => tip.technique) == asked.techniques()
}

test "each tip's example has something to fill in" {
  tip = each(Tip.all)
  expect not solver.find(from_text(tip.example), tip.technique).is_empty()
}
