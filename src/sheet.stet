// A sheet is the puzzle as its reader gets it. This is what its two forms share, the full page
// (src/page_sheet.stet) and the column (src/column_sheet.stet).
import markup
import ./board { Board, Clay }
import ./drawing { Frame }

pub const title = "Two Clays, Two Pieces"

pub const rules = """
  Put a dark or a light dot in every empty cell.
  Each color forms one piece, joined along the sides of cells. Corners don’t join.
  No two-by-two block is all one color.
  There is exactly one answer, and you never have to guess.
  """

pub fn draw_grid(frame: Frame, dots: Board) -> Html {
  """
    <path d="{frame.inner_lines()}" stroke="#b9a797" stroke-width="1"/>
    <rect x="{frame.left}" y="{frame.top}" width="{frame.width()}" height="{frame.height()}" rx="4" fill="none" stroke="{drawing.ink}" stroke-width="2.5"/>
    {frame.each_dot(dots, (x, y, clay) => draw_dot(frame, x, y, clay))}
    """
}

// The outline keeps a light dot visible in a black and white copy.
fn draw_dot(frame: Frame, x: Int, y: Int, clay: Clay) -> Html {
  """
    <circle cx="{x}" cy="{y}" r="{frame.cell_size / 3}" fill="{drawing.fill(clay)}" stroke="{drawing.ink}" stroke-width="1.5"/>
    """
}
