// What a puzzle's sheet, key and steps have in common. Lengths are in quarters of a millimeter, and
// a page fits inside the margins of both A4 and Letter paper.
import markup
import ./board { Board, Clay }
import ./grid { Cell, Shape }
import ./recipe { Recipe }

pub const width = 720
pub const margin = 40
pub const ink = "#3a2a22"
pub const accent = "#a8482a"

const grid_top = 112
const max_grid_side = 520
const max_cell_size = 64

pub table fill(clay: Clay) -> Str {
  :dark  => "#5b3424"
  :light => "#f6ead3"
}

// Where a grid is drawn.
pub data Frame { shape: Shape, left: Int, top: Int, cell_size: Int }

// The place for a page's main grid, centered under the heading.
pub fn main_frame(shape: Shape, max_length: Int = max_grid_side) -> Frame {
  centered_frame(shape, max_length / max(shape.width, shape.height), width, grid_top)
}

// `room` is the most that a cell's side may take.
pub fn centered_frame(shape: Shape, room: Int, paper_width: Int, top: Int) -> Frame {
  // An even size puts the center of each cell on a whole number.
  cell_size = min(max_cell_size, room) / 2 * 2
  Frame { shape, left: (paper_width - shape.width * cell_size) / 2, top, cell_size }
}

pub fn Frame.width(self) -> Int { @shape.width * @cell_size }
pub fn Frame.height(self) -> Int { @shape.height * @cell_size }
pub fn Frame.bottom(self) -> Int { @top + @height() }

pub fn Frame.center_of(self, cell: Cell) -> (Int, Int) {
  (@left + cell.x * @cell_size + @cell_size / 2, @top + cell.y * @cell_size + @cell_size / 2)
}

// The lines between the cells, as the data of a path.
pub fn Frame.inner_lines(self) -> Text {
  var path = ""
  for x in 1..@shape.width { path.add("M{@left + x * @cell_size} {@top}v{@height()}") }
  for y in 1..@shape.height { path.add("M{@left} {@top + y * @cell_size}h{@width()}") }
  path
}

// Draws an element for each filled cell, given its center and its clay.
pub fn Frame.each_dot(self, dots: Board, draw: fn(Int, Int, Clay) -> Html) -> List<Html> {
  dots.shape.cells().filter_map(cell => {
    (x, y) = @center_of(cell)
    draw(x, y, try dots.at(cell))
  })
}

// Tells a reader which key goes with which sheet.
pub fn caption(recipe: Recipe) -> Text {
  level = recipe.level.title
  tip = if recipe.explains_border { " with border tip" } else { "" }
  "{level}{tip} · {recipe.shape.width} × {recipe.shape.height} · No. {recipe.seed}"
}

// A whole page, with a heading above the body.
pub fn document(title: Str, recipe: Recipe, height: Int, body: Html) -> Text {
  contents: Html = """
    <text x="{width / 2}" y="58" font-size="36" text-anchor="middle">{title}</text>
    <text x="{width / 2}" y="88" font-size="16" font-style="italic" text-anchor="middle" fill="{accent}">{caption(recipe)}</text>
    {body}
    """

  svg_file(title, width, height, contents)
}

// The height is rounded up to a whole millimeter.
pub fn svg_file(title: Str, paper_width: Int, height: Int, contents: Html) -> Text {
  svg: Html = """
    <svg xmlns="http://www.w3.org/2000/svg" width="{paper_width / 4}mm" height="{height.ceil_div(4)}mm" viewBox="0 0 {paper_width} {height.round_up(4)}" font-family="Georgia, 'Liberation Serif', serif" fill="{ink}">
    <title>{title}</title>
    <rect width="100%" height="100%" fill="#fff"/>
    {contents}
    </svg>
    """

  "{svg.xml()}\n"
}
