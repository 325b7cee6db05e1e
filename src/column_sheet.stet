// Draws the sheet as one column of the newsletter. Lengths are in quarters of a millimeter, as on
// a page, so a font size of 13 is just over 9 points.
import markup
import unicode/wrapping
import ./board { Board }
import ./drawing { Frame }
import ./grid { Shape }
import ./puzzle { Puzzle }
import ./recipe { Recipe }
import ./sheet
import ./tips { Tip }

pub const max_cells_across = 12

const width = 85 * 4
const max_height = 240 * 4
const margin = 12

const title_baseline = 32
const grid_gap = 14
const line_height = 17
const paragraph_gap = 6

// This many characters fit in DejaVu Serif, which a machine without the page's fonts may use.
const max_line_length = 46

type Paragraph = List<Text>

pub fn draw(made: Puzzle) -> Text { draw_column(made.recipe, made.dots) }

// This never sees the answer, so it can't give any of it away.
fn draw_column(recipe: Recipe, dots: Board) -> Text {
  require dots.shape.width <= max_cells_across

  caption = [wrap_caption(recipe)]
  words = sheet.rules.lines().map(rule => wrap(rule))
    + tips.shown_in_column(recipe).map(tip => wrap_tip(tip))
  grid_top = title_baseline + height_of(caption) + grid_gap
  below_grid = height_of(words) + margin
  frame = largest_frame(dots.shape, grid_top, max_height - below_grid)
  contents: Html = """
    <text x="{width / 2}" y="{title_baseline}" font-size="24" text-anchor="middle">{drawing.title}</text>
    <g id="caption" font-size="13" font-style="italic" text-anchor="middle" fill="{drawing.accent}">{draw_paragraphs(caption, title_baseline)}</g>
    <g id="puzzle">{sheet.draw_grid(frame, dots)}</g>
    <g id="words" font-size="13" text-anchor="middle">{draw_paragraphs(words, frame.bottom())}</g>
    """

  drawing.svg_file(drawing.title, width, frame.bottom() + below_grid, contents)
}

fn largest_frame(shape: Shape, top: Int, max_bottom: Int) -> Frame {
  room = min((width - 2 * margin) / shape.width, (max_bottom - top) / shape.height)
  drawing.centered_frame(shape, room, width, top)
}

fn wrap(words: Str) -> Paragraph {
  wrapping.at_spaces(words, F64(max_line_length), word => F64(word.char_count()))
}

// A tip's example is left out, since a column shows no dots but the puzzle's.
fn wrap_tip(tip: Tip) -> Paragraph { wrap("{tip.title}: {tip.words.lines().join(" ")}") }

// A caption that's too long has the puzzle's number on a second line.
fn wrap_caption(recipe: Recipe) -> Paragraph {
  caption = recipe.caption()
  if caption.char_count() <= max_line_length { return [caption] }
  (kind, number) = recipe.caption_parts()
  [kind, number]
}

// How far the last baseline is below the top.
fn height_of(paragraphs: [Paragraph]) -> Int {
  paragraphs.sum(lines => paragraph_gap + lines.size * line_height)
}

fn draw_paragraphs(paragraphs: [Paragraph], top: Int) -> List<Html> {
  var drawn = List<Html>(), baseline = top
  for lines in paragraphs {
    baseline += paragraph_gap
    for line in lines {
      baseline += line_height
      drawn.push("<text x='{width / 2}' y='{baseline}'>{line}</text>")
    }
  }

  drawn
}
