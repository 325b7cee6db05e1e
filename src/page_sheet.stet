// Draws the sheet as a full page: the dots, the rules and any tips.
import markup
import ./board { Board }
import ./board_text
import ./drawing { Frame }
import ./page
import ./puzzle { Puzzle }
import ./recipe { Recipe }
import ./sheet
import ./solver
import ./tips { Tip }

const line_height = 22
const tip_width = (page.width - 2 * page.margin) / 2
const tip_height = 108
const example_side = 72

pub fn draw(made: Puzzle) -> Text { draw_page(made.recipe, made.dots) }

// This never sees the answer, so it can't give any of it away.
fn draw_page(recipe: Recipe, dots: Board) -> Text {
  frame = page.main_frame(dots.shape)
  rules_top = frame.bottom() + 38
  rules_bottom = rules_top + sheet.rules.lines().size * line_height
  shown = tips.shown_for(recipe)
  body: Html = """
    <g id="puzzle">{sheet.draw_grid(frame, dots)}</g>
    <g font-size="16" text-anchor="middle">{draw_lines(sheet.rules.lines(), page.width / 2, rules_top, line_height)}</g>
    {draw_tips(shown, rules_bottom)}
    """

  height = rules_bottom + shown.size.ceil_div(2) * tip_height + 12
  page.document(drawing.title, recipe, height, body)
}

// Lays the tips out in rows of two. One that's left over is centered.
fn draw_tips(shown: [Tip], top: Int) -> List<Html> {
  List.filled_by(shown.size, at => {
    is_alone = at % 2 == 0 and at == shown.size - 1
    left = page.margin + if is_alone { tip_width / 2 } else { at % 2 * tip_width }
    draw_tip(shown[at], left, top + at / 2 * tip_height + 8)
  })
}

// The cells that the tip fills in are shaded.
fn draw_tip(tip: Tip, left: Int, top: Int) -> Html {
  var example = board_text.from_text(tip.example), shading = List<Html>()
  frame = Frame { shape: example.shape, left, top, cell_size: example_side / example.shape.width }
  for found in solver.find(example, tip.technique) {
    example.set(found.cell, found.clay)
    shading.push("<path d='{frame.square_of(found.cell)}' fill='#f0b48f'/>")
  }

  text_left = left + example_side + 14
  """
    <g class="tip">
    {shading}
    {sheet.draw_grid(frame, example)}
    <text x="{text_left}" y="{top + 11}" font-size="15" font-weight="bold" fill="{drawing.accent}">{tip.title}</text>
    <g font-size="13">{draw_lines(tip.words.lines(), text_left, top + 29, 16)}</g>
    </g>
    """
}

// `top` is the baseline of the first line.
fn draw_lines(lines: [Str], x: Int, top: Int, spacing: Int) -> List<Html> {
  List.filled_by(lines.size, at => "<text x='{x}' y='{top + at * spacing}'>{lines[at]}</text>")
}
