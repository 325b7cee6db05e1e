// A sheet is the puzzle as its reader gets it. This is what its two forms share, the full page
// (src/page_sheet.stet) and the column (src/column_sheet.stet).
import markup
import ./board { Board }
import ./drawing { Frame }

pub const rules = """
  Put a dark or a light dot in every empty cell.
  Each color forms one piece, joined along the sides of cells. Corners don’t join.
  No two-by-two block is all one color.
  There is exactly one answer, and you never have to guess.
  """

// The ring of ink keeps a light dot visible in a black and white copy.
pub fn draw_grid(frame: Frame, dots: Board) -> Html {
  """
    <path d="{frame.inner_lines()}" stroke="#b9a797" stroke-width="1"/>
    {frame.draw_outline(corner_radius: 4)}
    {frame.draw_dots(dots, radius: frame.cell_size / 3, ring_width: 1.5, _ => drawing.ink)}
    """
}
