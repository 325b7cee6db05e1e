// Draws the puzzle as its reader gets it: the dots, the rules and any tips.
import markup
import ./board { Board, Clay }
import ./page { Frame }
import ./puzzle { Puzzle }
import ./recipe { Recipe }
import ./solver
import ./tips { Tip }

pub const title = "Two Clays, Two Pieces"

pub const rules = """
  Put a dark or a light dot in every empty cell.
  Each color forms one piece, joined along the sides of cells. Corners don’t join.
  No two-by-two block is all one color.
  There is exactly one answer, and you never have to guess.
  """

const line_height = 22
const tip_width = (page.width - 2 * page.margin) / 2
const tip_height = 108
const example_side = 72

pub fn draw(made: Puzzle) -> Text { draw_page(made.recipe, made.dots) }

// This never sees the answer, so it can't give any of it away.
fn draw_page(recipe: Recipe, dots: Board) -> Text {
  frame = page.main_frame(dots.shape)
  rules_top = frame.bottom() + 38
  rules_bottom = rules_top + rules.lines().size * line_height
  shown = tips.shown_for(recipe)
  body: Html = """
    <g id="puzzle">{draw_grid(frame, dots)}</g>
    <g font-size="16" text-anchor="middle">{draw_lines(rules.lines(), page.width / 2, rules_top, line_height)}</g>
    {draw_tips(shown, rules_bottom)}
    """

  height = rules_bottom + shown.size.ceil_div(2) * tip_height + 12
  page.document(title, recipe, height, body)
}

// Lays the tips out in rows of two. One that's left over is centered.
fn draw_tips(shown: [Tip], top: Int) -> List<Html> {
  List.filled_by(shown.size, at => {
    is_alone = at % 2 == 0 and at == shown.size - 1
    left = page.margin + if is_alone { tip_width / 2 } else { at % 2 * tip_width }
    draw_tip(shown[at], left, top + at / 2 * tip_height + 8)
  })
}

// The cells that the tip fills in are shaded.
fn draw_tip(tip: Tip, left: Int, top: Int) -> Html {
  var example = board.from_text(tip.example), shading = List<Html>()
  size = example_side / example.shape.width
  frame = Frame { shape: example.shape, left, top, cell_size: size }
  for found in solver.find(example, tip.technique) {
    example.set(found.cell, found.clay)
    (x, y) = frame.center_of(found.cell)
    shading.push("<path d='M{x - size / 2} {y - size / 2}h{size}v{size}h{-size}z' fill='#f0b48f'/>")
  }

  text_left = left + example_side + 14
  """
    <g class="tip">
    {shading}
    {draw_grid(frame, example)}
    <text x="{text_left}" y="{top + 11}" font-size="15" font-weight="bold" fill="{page.accent}">{tip.title}</text>
    <g font-size="13">{draw_lines(tip.words.lines(), text_left, top + 29, 16)}</g>
    </g>
    """
}

pub fn draw_grid(frame: Frame, dots: Board) -> Html {
  """
    <path d="{frame.inner_lines()}" stroke="#b9a797" stroke-width="1"/>
    <rect x="{frame.left}" y="{frame.top}" width="{frame.width()}" height="{frame.height()}" rx="4" fill="none" stroke="{page.ink}" stroke-width="2.5"/>
    {frame.each_dot(dots, (x, y, clay) => draw_dot(frame, x, y, clay))}
    """
}

// The outline keeps a light dot visible in a black and white copy.
fn draw_dot(frame: Frame, x: Int, y: Int, clay: Clay) -> Html {
  """
    <circle cx="{x}" cy="{y}" r="{frame.cell_size / 3}" fill="{page.fill(clay)}" stroke="{page.ink}" stroke-width="1.5"/>
    """
}

// `top` is the baseline of the first line.
fn draw_lines(lines: [Str], x: Int, top: Int, spacing: Int) -> List<Html> {
  List.filled_by(lines.size, at => "<text x='{x}' y='{top + at * spacing}'>{lines[at]}</text>")
}
