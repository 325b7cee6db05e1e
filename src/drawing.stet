// What every picture has in common: its title, colors, grid and file. Lengths are in quarters of a
// millimeter.
import markup
import ./board { Board, Clay }
import ./grid { Cell, Shape }

pub const title = "Two Clays, Two Pieces"

pub const ink = "#3a2a22"
pub const accent = "#a8482a"
pub const outline_width = 2.5

const max_cell_size = 64

pub table fill(clay: Clay) -> Str {
  :dark  => "#5b3424"
  :light => "#f6ead3"
}

// Where a grid is drawn.
pub data Frame { shape: Shape, left: Int, top: Int, cell_size: Int }

// `room` is the most that a cell's side may take.
pub fn centered_frame(shape: Shape, room: Int, paper_width: Int, top: Int) -> Frame {
  // An even size puts the center of each cell on a whole number.
  cell_size = min(max_cell_size, room) / 2 * 2
  Frame { shape, left: (paper_width - shape.width * cell_size) / 2, top, cell_size }
}

pub fn Frame.width(self) -> Int { @shape.width * @cell_size }
pub fn Frame.height(self) -> Int { @shape.height * @cell_size }
pub fn Frame.bottom(self) -> Int { @top + @height() }

pub fn Frame.center_of(self, cell: Cell) -> (Int, Int) {
  (@left + cell.x * @cell_size + @cell_size / 2, @top + cell.y * @cell_size + @cell_size / 2)
}

// The lines between the cells, as the data of a path.
pub fn Frame.inner_lines(self) -> Text {
  var path = ""
  for x in 1..@shape.width { path.add("M{@left + x * @cell_size} {@top}v{@height()}") }
  for y in 1..@shape.height { path.add("M{@left} {@top + y * @cell_size}h{@width()}") }
  path
}

// A cell's square, as the data of a path.
pub fn Frame.square_of(self, cell: Cell) -> Text {
  size = @cell_size
  "M{@left + cell.x * size} {@top + cell.y * size}h{size}v{size}h{-size}z"
}

// The line around the grid.
pub fn Frame.draw_outline(self, corner_radius: Int? = none) -> Html {
  @draw_rectangle(corner_radius, fill_color: "none", stroke: ink, stroke_width: "{outline_width}")
}

// The rectangle that the grid covers. An attribute whose value is none is left out.
pub fn Frame.draw_rectangle(
  self,
  corner_radius: Int?,
  fill_color: Str? = none,
  stroke: Str? = none,
  stroke_width: Str? = none,
) -> Html {
  """
    <rect x="{@left}" y="{@top}" width="{@width()}" height="{@height()}" rx="{corner_radius}" fill="{fill_color}" stroke="{stroke}" stroke-width="{stroke_width}"/>
    """
}

// Each dot is filled with its clay, and has a ring around it.
pub fn Frame.draw_dots(
  self,
  dots: Board,
  radius: Int,
  ring_width: F64,
  ring_color: fn(Clay) -> Str,
) -> List<Html> {
  each_filled(dots, (cell, clay) => {
    (x, y) = @center_of(cell)
    """
      <circle cx="{x}" cy="{y}" r="{radius}" fill="{fill(clay)}" stroke="{ring_color(clay)}" stroke-width="{ring_width}"/>
      """
  })
}

// Draws an element for each filled cell, in reading order.
pub fn each_filled(board: Board, draw: fn(Cell, Clay) -> Html) -> List<Html> {
  board.shape.cells().filter_map(cell => draw(cell, try board.at(cell)))
}

// The height is rounded up to a whole millimeter.
pub fn svg_file(heading: Str, paper_width: Int, height: Int, contents: Html) -> Text {
  svg: Html = """
    <svg xmlns="http://www.w3.org/2000/svg" width="{paper_width / 4}mm" height="{height.ceil_div(4)}mm" viewBox="0 0 {paper_width} {height.round_up(4)}" font-family="Georgia, 'Liberation Serif', serif" fill="{ink}">
    <title>{heading}</title>
    <rect width="100%" height="100%" fill="#fff"/>
    {contents}
    </svg>
    """

  "{svg.xml()}\n"
}
