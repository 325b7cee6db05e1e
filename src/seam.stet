// Traces the seam between the two clays, as a smooth closed curve around the dark one. Lengths are
// in cells, from the grid's top left corner.
import vectors { Vec2, vec2 }
import ./board { Board, holds }
import ./grid { Cell, Shape }

pub type Point = Vec2<F64>

// A cubic Bézier curve, which begins where the one before it ends.
pub data Curve { first_control: Point, second_control: Point, end: Point }

// Where the dark clay meets the edge, its outline runs this far outside the grid. So that part
// can be clipped away, and only the seam is left.
const overhang = 1.0

// How far a side's heading leans toward its neighbors. At 0.5 a staircase would be a straight line.
const lean = 0.12

// With control points this share of the way along, a right-angled turn is a quarter of a circle.
const roundness = 0.39

// The dark clay has to be one piece that doesn't surround the light one.
pub fn outline(answer: Board) -> List<Curve> {
  corners = trace_corners(answer).map(corner => position_of(answer.shape, corner))
  smooth(corners)
}

// Walks clockwise around the dark clay, along the sides of its cells. A corner is named by the cell
// that has it at its top left.
fn trace_corners(answer: Board) -> List<Cell> {
  var next_corner = Map<Cell, Cell>()
  for cell in answer.shape.cells().filter(each => holds(answer, each, :dark)) {
    corners = cell.block()
    for side, neighbor in cell.neighbors() {
      if not holds(answer, neighbor, :dark) { next_corner[corners[side]] = corners[(side + 1) % 4] }
    }
  }

  var corner = next_corner.keys()[0], path = List<Cell>()
  while next_corner.swap_remove(corner) is some(next) {
    path.push(corner)
    corner = next
  }

  if not next_corner.is_empty() { panic("the dark clay has more than one outline") }
  path
}

fn position_of(shape: Shape, corner: Cell) -> Point {
  vec2(with_overhang(corner.x, shape.width), with_overhang(corner.y, shape.height))
}

fn with_overhang(line: Int, last_line: Int) -> F64 {
  if line == 0 { -overhang } else if line == last_line { F64(line) + overhang } else { F64(line) }
}

// A point that the curve passes through, and its direction there, as a unit vector.
data Guide { point: Point, heading: Point }

// The curve passes through the middle of each side, so it stays clear of the center of every cell.
fn smooth(corners: [Point]) -> List<Curve> {
  around = corners + corners[..4]
  List.filled_by(
    corners.size,
    at => curve_between(guide_of(around[at..]), guide_of(around[at + 1..])),
  )
}

// The guide for the side from `corners[1]` to `corners[2]`. Its heading leans toward the sides
// before and after it, which softens a staircase into a ripple.
fn guide_of(corners: [Point]) -> Guide {
  before = direction(corners[1] - corners[0])
  own = direction(corners[2] - corners[1])
  after = direction(corners[3] - corners[2])
  Guide {
    point: (corners[1] + corners[2]).scale(0.5),
    heading: direction(own + (before + after).scale(lean)),
  }
}

fn curve_between(from: Guide, to: Guide) -> Curve {
  pull = roundness * (to.point - from.point).length()
  Curve {
    first_control: from.point + from.heading.scale(pull),
    second_control: to.point - to.heading.scale(pull),
    end: to.point,
  }
}

fn direction(step: Point) -> Point {
  step.normalize() else panic("the outline never doubles back")
}
