import ./board_text { to_text }
import ./grid { max_side }
import ./helpers { Side2To8 }

test "a wound coloring follows the rules, and each clay has a share of the border" (
  width: Side2To8,
  height: Side2To8,
  seed: u32,
) {
  var rng = random.new(seed)
  coloring = wind(Shape { width, height }, edit rng)
  expect follows_rules(coloring)
  border = coloring.shape.border()
  dark_count = border.count(cell => holds(coloring, cell, :dark))
  expect border.size <= 4 * dark_count <= 3 * border.size
}

fn wound(side: Side2To8, seed: Int) -> Board {
  var rng = random.new(seed)
  wind(Shape { width: side, height: side }, edit rng)
}

test "different seeds wind different colorings" {
  expect Set.of(List.filled_by(20, seed => to_text(wound(7, seed)))).size == 20
}

// In a comb, every cell is like both of its neighbors along the tooth. The rules themselves favor
// straight runs just inside the border, so this looks further in.
test "the clays wind, and the straight teeth of the combs are gone" {
  var straight_count = 0
  for seed in 0..10 {
    coloring = wound(8, seed)
    for cell in coloring.shape.cells().filter(each => 2 <= each.x < 6 and 2 <= each.y < 6) {
      (above, below) = (coloring.at(cell.moved(0, -1)), coloring.at(cell.moved(0, 1)))
      (left, right) = (coloring.at(cell.moved(-1, 0)), coloring.at(cell.moved(1, 0)))
      if above == below and left == right and above != left { straight_count += 1 }
    }
  }

  expect straight_count < 80  // This is half of the cells that were looked at.
}

test "the clays meet all along the border, and not just at the corners as the combs do" {
  set_time_limit(120s)
  var meetings = Set<Int>()
  for seed in 0..150 {  // Meetings two cells from a corner are rare.
    coloring = wound(7, seed)
    for x in 1..7 {
      if coloring.at(Cell { x, y: 0 }) != coloring.at(Cell { x: x - 1, y: 0 }) { meetings.add(x) }
    }
  }

  expect meetings.size == 6
}

// If they weren't, every change would be refused, and the answer would be a plain comb.
test "the combs are an acceptable start on a grid of any shape" {
  for width in 2..=max_side {
    for height in 2..=max_side {
      for seed in 0..8 {
        var rng = random.new(seed)
        expect is_marbled(combs(Shape { width, height }, edit rng))
      }
    }
  }
}

test "a long and narrow grid is wound too" {
  (width, height) = each((6, 3), (20, 5), (5, 20))
  shape = Shape { width, height }
  seed = each(0..4)
  var rng = random.new(seed), same_rng = random.new(seed)
  expect wind(shape, edit rng) != combs(shape, edit same_rng)
}
