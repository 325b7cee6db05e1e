// Draws a worked solution: each step's color, number and reason in its cell, and a legend below.
import markup
import ./board { Clay }
import ./drawing { Frame }
import ./grid { Cell }
import ./page
import ./puzzle { Puzzle }
import ./step { Step }
import ./technique { Technique }

// The grid is wider than the sheet's, so that three digits and a mark fit in the smallest cell.
const max_grid_side = page.width - 2 * page.margin
const line_height = 23

// Georgia's digits differ in height, and are hard to read when they're small.
const digit_fonts = "Arial, 'Liberation Sans', sans-serif"

// Each is the data of a path in a square of side 10. They differ in shape, so that they survive a
// black and white copy, and none is round like a dot or points like an arrow.
table mark(reason: Technique) -> Str {
  :block        => "M1 1h8v8h-8z"  // a solid square
  :checkerboard => "M0 0h5v5h-5zM5 5h5v5h-5z"  // two squares, corner to corner
  :last_exit    => "M0 0h2.6v7.4h4.8v-7.4h2.6v10h-10z"  // walls with one opening
  :border       => "M0 0h10v2.6h-7.4v7.4h-2.6z"  // the corner of a frame
  :pocket       => "M0 1.7l1.7-1.7l8.3 8.3l-1.7 1.7zM8.3 0l1.7 1.7l-8.3 8.3l-1.7-1.7z"  // a cross
  :bottleneck   => "M1 0h8l-3.4 5l3.4 5h-8l3.4-5z"  // an hourglass
  :what_if      => question_mark
}

const question_mark =
  "M1.5 3c0-4 7-4 7 0c0 2.4-2.5 2-2.5 4h-2c0-3 2.4-2.6 2.4-4c0-1.5-2.8-1.5-2.8 0zM3.9 8h2.2v2h-2.2z"

table meaning(reason: Technique) -> Str {
  :block        => "The other color would make a solid block."
  :checkerboard => "The other color would make a checkerboard."
  :last_exit    => "It is the last way out for a piece of its color."
  :border       => "It lies between dots of its color on the border."
  :pocket       => "The other color cannot reach it."
  :bottleneck   => "Every route between two pieces of its color passes through it."
  :what_if      => "Suppose it were the other color: a clash soon follows."
}

// The color that stands out against a clay.
table ink_on(clay: Clay) -> Str {
  :dark  => "#fff"
  :light => drawing.ink
}

// `steps` lead from the puzzle's dots to its answer.
pub fn draw(made: Puzzle, steps: [Step]) -> Text {
  frame = page.main_frame(made.dots.shape, max_grid_side)
  used = Technique.all.filter(reason => steps.any(step => step.reason == reason))
  legend_top = frame.bottom() + 62
  legend = List.filled_by(used.size, at => {
    count = steps.count(step => step.reason == used[at])
    draw_legend_line(used[at], count, legend_top + at * line_height)
  })

  body: Html = """
    <g id="clays" shape-rendering="crispEdges">{drawing.each_filled(made.answer, (cell, clay) => draw_cell(frame, cell, clay))}</g>
    <g id="dots">
    <path d="{frame.inner_lines()}" stroke="#a98868"/>
    {frame.draw_outline()}
    {frame.draw_dots(made.dots, radius: frame.cell_size / 3, ring_width: 2.0, ink_on)}
    </g>
    <g id="steps" font-family="{digit_fonts}" font-size="{frame.cell_size * 7 / 16}" text-anchor="middle">{List.filled_by(steps.size, at => draw_step(frame, steps[at], at + 1))}</g>
    <text x="{page.width / 2}" y="{frame.bottom() + 30}" font-size="15" text-anchor="middle">Rings are the given dots. Fill the other cells in order, each for the reason marked.</text>
    <g id="legend" font-size="15">{legend}</g>
    """

  height = legend_top + used.size * line_height
  page.document("{drawing.title}: The Steps", made.recipe, height, body)
}

fn draw_cell(frame: Frame, cell: Cell, clay: Clay) -> Html {
  """
    <path d="{frame.square_of(cell)}" fill="{drawing.fill(clay)}"/>
    """
}

// The number is in the top half of the cell, and the mark is below it.
fn draw_step(frame: Frame, step: Step, number: Int) -> Html {
  (x, y) = frame.center_of(step.cell)
  side = frame.cell_size / 3
  """
    <g fill="{ink_on(step.clay)}"><text x="{x}" y="{y - 1}">{number}</text>{draw_mark(step.reason, x, y + side / 4, side)}</g>
    """
}

// `baseline` is where the words sit.
fn draw_legend_line(reason: Technique, count: Int, baseline: Int) -> Html {
  """
    <g>{draw_mark(reason, page.margin + 20, baseline - 12, 14)}
    <text x="{page.margin + 40}" y="{baseline}">{meaning(reason)}</text>
    <text x="{page.width - page.margin - 12}" y="{baseline}" text-anchor="end">{count.with_noun("step", "steps")}</text></g>
    """
}

fn draw_mark(reason: Technique, center: Int, top: Int, side: Int) -> Html {
  """
    <path d="{mark(reason)}" transform="translate({F64(center) - F64(side) / 2.0} {top}) scale({F64(side) / 10.0})"/>
    """
}
