import random
import ./board_text { from_text, to_text }
import ./flood { reach }
import ./deduction { replay }
import ./grid { Shape }
import ./helpers { Side2To5 }
import ./marble
import ./model { colorings_that_fit }

// The picture, with all that the technique finds in one look filled in.
fn after(technique: Technique, picture: Str) -> Text {
  var filled = from_text(picture)
  for found in find(from_text(picture), technique) {
    if replay(from_text(picture), [found]) is none { panic("the check refused {found}") }
    filled.set(found.cell, found.clay)
  }

  to_text(filled).lines().join(" ")
}

test after {
  :block, "##. #.. .oo"             => "##. #o. .oo"
  :block, "#o. o.. ..."             => "#o. o.. ..."
  :checkerboard, "#o. o.. ..."      => "#o. oo. ..."
  :checkerboard, "##. #.. ..."      => "##. #.. ..."
  :last_exit, "#.. o.. ..#"         => "##. o.. ..#"
  :last_exit, "#.. o.. ..."         => "#.. o.. ..."
  :last_exit, "##o. #... o... ...#" => "##o. ##.. o... ...#"  // Two cells of the piece share its one exit.
  :border, "..#. #... .... .o.."    => "###. #... .... .o.."
  :border, "..#. #... .o.. ...."    => "..#. #... .o.. ...."
  :border, "o... .... #... #..o"    => "oooo ...o #..o #..o"
  :pocket, ".#. #.. ..o"            => "##. #.. ..o"
  :pocket, ".#. #.. ..."            => ".#. #.. ..."
  :bottleneck, "#.o.. ..... ..o.#"  => "#.o.. .###. ..o.#"
  :bottleneck, "#.o.. ..... ..o.."  => "#.o.. ..... ..o.."
  :what_if, "#.o #.#"               => "#oo ###"
  :what_if, "... ... ..."           => "... ... ..."
}

test "the solver gives up where its techniques end" {
  expect solve(from_text("##o #.."), [:block]) is none
  expect solve(from_text("##o #.."), [:block, :checkerboard])?.size == 2
  expect solve(from_text("... ... ..."), Technique.all) is none
}

// A wound coloring, with most of its cells erased at random.
fn some_dots(shape: Shape, seed: u32) -> Board {
  var rng = random.new(seed)
  var dots = marble.wind(shape, edit rng)
  for cell in shape.cells() {
    if rng.chance(0.6) { dots.set(cell, none) }
  }

  dots
}

test "whatever a technique finds is true of every coloring that fits" (
  width: Side2To5,
  height: Side2To5,
  seed: u32,
) {
  dots = some_dots(Shape { width, height }, seed)
  colorings = colorings_that_fit(to_text(dots)).map(text => from_text(text))
  for technique in Technique.all {
    for found in find(dots, technique) {
      expect replay(dots, [found]) is not none
      expect colorings.all(coloring => holds(coloring, found.cell, found.clay))
    }
  }
}

test "the search for bottlenecks finds each cell whose loss would split a clay" (
  width: Side2To5,
  height: Side2To5,
  seed: u32,
) {
  dots = some_dots(Shape { width, height }, seed)
  found = find(dots, :bottleneck)
  for cell in dots.shape.cells().filter(each => is_empty_cell(dots, each)) {
    for clay in Clay.all {
      var blocked = copy dots
      blocked.set(cell, clay.other())
      own = dots.shape.cells().filter(each => holds(dots, each, clay))
      is_split = own.any(each => not reach(blocked, own[0], clay).at(each))
      expect found.any(each => each.cell == cell and each.clay == clay) == is_split
    }
  }
}
