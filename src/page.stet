// The layout of a full page, which a key, the picture of the steps and a full-page sheet share. It
// fits inside the margins of both A4 and Letter paper. Lengths are in quarters of a millimeter.
import markup
import ./drawing { Frame, accent, centered_frame, svg_file }
import ./grid { Shape }
import ./recipe { Recipe }

pub const width = 720
pub const margin = 40

const grid_top = 112
const max_grid_side = 520

// The place for a page's main grid, centered under the heading.
pub fn main_frame(shape: Shape, max_length: Int = max_grid_side) -> Frame {
  centered_frame(shape, max_length / max(shape.width, shape.height), width, grid_top)
}

// A whole page, with a heading above the body.
pub fn document(title: Str, recipe: Recipe, height: Int, body: Html) -> Text {
  contents: Html = """
    <text x="{width / 2}" y="58" font-size="36" text-anchor="middle">{title}</text>
    <text x="{width / 2}" y="88" font-size="16" font-style="italic" text-anchor="middle" fill="{accent}">{recipe.caption()}</text>
    {body}
    """

  svg_file(title, width, height, contents)
}
