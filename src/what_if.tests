import ./board_text { from_text }
import ./grid { Cell }
import ./helpers { at }

fn clash_in(picture: Str) -> Clash? { find_clash(from_text(picture)) }

test clash_in {
  "... .oo .oo"             => :solid_block(at(1, 1))
  ".#o .o# ..."             => :checkerboard(at(1, 0))
  ".#. o.o .#."             => :crossing(at(1, 0), at(2, 1), at(1, 2), at(0, 1))
  "#o# ... .#."             => none  // Dark's one stretch of the border passes the top left corner.
  "..o.. .o#o. ..o.. ...##" => :cut_off(at(2, 1), at(3, 3))
  "oo... ..#.. .#o#. ..#.." => :cut_off(at(2, 2), at(0, 0))
  "... ... ..."             => none
}

fn plan_for(cell: Cell, forced: [(Cell, Clay)]) -> Deduction {
  clash: Clash = :solid_block(at(0, 0))
  consequences = forced.map(((each, clay)) => Deduction { cell: each, clay, clash })
  Deduction { cell, clay: :light, clash, consequences }
}

test "a what-if leaves out the planned cells that it doesn't need, or that aren't forced" {
  plan = plan_for(at(1, 0), [(at(0, 1), :dark), (at(1, 1), :light)])
  forced = Step { cell: at(1, 1), clay: :light, reason: :block }
  expect find(from_text("#.o #.#"), [plan])?.trial
    == Trial { forced: [forced], clash: :checkerboard(at(1, 0)) }
}

test "there's no what-if at a filled cell, or without a clash" {
  plan = plan_for(at(1, 0), [(at(1, 1), :light)])
  expect find(from_text("#oo #.#"), [plan]) is none
  expect find(from_text("#.. #.."), [plan]) is none
}
