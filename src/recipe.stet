// What the editor asks for, and the reasoning that it allows.
import random { Rng }
import ./grid { Shape }
import ./technique { Technique }

pub table Level | title: Str {
  beginner      | "Beginner"
  intermediate  | "Intermediate"
  expert        | "Expert"
}

// One recipe always makes the same puzzle.
pub data Recipe { shape: Shape, level: Level, explains_border: Bool, seed: u32 }

// The whole recipe as one number, in which each part has its own digits.
pub fn Recipe.id(self) -> Int {
  tip = if @explains_border { 1 } else { 0 }
  Int(@seed) * 1_000_000 + @shape.width * 10_000 + @shape.height * 100 + Int(@level) * 10 + tip
}

claim every one: Recipe, other: Recipe {
  if one != other { one.id() != other.id() }
}

// Tells a reader which key goes with which sheet.
pub fn Recipe.caption(self) -> Text {
  (kind, number) = @caption_parts()
  "{kind} {number}"
}

// The caption in two parts, between which a line may break.
pub fn Recipe.caption_parts(self) -> (Text, Text) {
  tip = if @explains_border { " with border tip" } else { "" }
  ("{@level.title}{tip} · {@shape.width} × {@shape.height} ·", "No. {@seed}")
}

// The stages of learning the puzzle, each with the techniques that are new at it.
const stages: List<List<Technique>> = [
  [:block, :checkerboard, :last_exit],
  [:border],
  [:pocket, :bottleneck],
  [:what_if],
]

table stage_count(level: Level, explains_border: Bool) -> Int {
  :beginner     | false => 1
  :beginner     | true  => 2
  :intermediate | _     => 3
  :expert       | _     => 4
}

// An editor may well give every puzzle in an issue the same number. Each stage has its own random
// numbers, so that the beginner's key doesn't give away the expert's answer.
pub fn Recipe.new_rng(self) -> Rng { random.stream(@seed, stage_count(@level, @explains_border)) }

// The techniques that the puzzle may need, easiest first.
pub fn Recipe.techniques(self) -> List<Technique> {
  stages[..stage_count(@level, @explains_border)].flat_map(stage => stage)
}

// The techniques of the stage before, which mustn't be enough.
pub fn Recipe.easier_techniques(self) -> List<Technique> {
  stages[..stage_count(@level, @explains_border) - 1].flat_map(stage => stage)
}
