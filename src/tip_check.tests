import ./board_text { from_text }

// The tips that tell a reader to put the clay in the cell.
fn tips_for(picture: Str, x: Int, y: Int, clay: Clay) -> List<Tip> {
  Tip.all.filter(tip => applies(tip, from_text(picture), Cell { x, y }, clay))
}

test tips_for {
  "## #.", 1, 1, :light               => [:block]
  ".o oo", 0, 0, :dark                => [:block]
  "## #.", 1, 1, :dark                => []
  "## #o", 1, 1, :light               => []
  "## #.", 2, 1, :light               => []
  ".... .#o. .o.. ....", 2, 2, :light => [:checkerboard]
  ".... .#o. .o.. ....", 2, 2, :dark  => []
  "#.. o.. ..#", 1, 0, :dark          => [:last_exit, :border]
  "##o. #... o... ...#", 1, 1, :dark  => [:last_exit]
  "#.. o.. ...", 1, 0, :dark          => []  // There's no more dark to join.
  "#.. ... ..#", 1, 0, :dark          => []  // The piece has two exits.
  "..#. #... .... .o..", 0, 0, :dark  => [:border]
  "..#. #... .... .o..", 3, 3, :dark  => []  // This is the way that passes the light dot.
  "..#. #... .o.. ....", 0, 0, :dark  => []  // Light doesn't touch the border.
}
