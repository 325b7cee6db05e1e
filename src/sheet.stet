// Draws the puzzle as its reader gets it: the dots and the rules.
import markup
import ./board { Board, Clay }
import ./page { Frame }
import ./puzzle { Puzzle }

const rules: List<Text> = [
  "Put a dark or a light dot in every empty cell.",
  "Each color forms one piece, joined along the sides of cells. Corners don’t join.",
  "No two-by-two block is all one color.",
  "There is exactly one answer, and you never have to guess.",
]

const line_height = 22

pub fn draw(made: Puzzle) -> Text {
  frame = page.main_frame(made.dots.shape)
  rules_top = frame.bottom() + 38
  rules_bottom = rules_top + rules.size * line_height
  body: Html = """
    <g id="puzzle">{draw_grid(frame, made.dots)}</g>
    <g font-size="16" text-anchor="middle">{draw_lines(rules, page.width / 2, rules_top, line_height)}</g>
    """

  page.document("Two Clays, Two Pieces", made.recipe, rules_bottom + 12, body)
}

fn draw_grid(frame: Frame, dots: Board) -> Html {
  """
    <path d="{frame.inner_lines()}" stroke="#b9a797" stroke-width="1"/>
    <rect x="{frame.left}" y="{frame.top}" width="{frame.width()}" height="{frame.height()}" rx="4" fill="none" stroke="{page.ink}" stroke-width="2.5"/>
    {frame.each_dot(dots, (x, y, clay) => draw_dot(frame, x, y, clay))}
    """
}

// The outline keeps a light dot visible in a black and white copy.
fn draw_dot(frame: Frame, x: Int, y: Int, clay: Clay) -> Html {
  """
    <circle cx="{x}" cy="{y}" r="{frame.cell_size / 3}" fill="{page.fill(clay)}" stroke="{page.ink}" stroke-width="1.5"/>
    """
}

// `top` is the baseline of the first line.
fn draw_lines(lines: [Text], x: Int, top: Int, spacing: Int) -> List<Html> {
  List.filled_by(lines.size, at => "<text x='{x}' y='{top + at * spacing}'>{lines[at]}</text>")
}
