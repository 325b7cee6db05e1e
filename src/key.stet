// Draws the answer as a slab of two marbled clays.
import markup
import ./board { Clay }
import ./drawing { Frame }
import ./page
import ./puzzle { Puzzle }
import ./seam { Curve, Point }

// Streaks that follow the seam, as in wedged clay. Each is a stroke along the seam, so a narrower
// one leaves only the edges of the one before. `width` is in hundredths of a cell.
table Streak | width: Int | on_dark: Str | on_light: Str {
  core_edge  | 84         | "#6a3e2a"    | "#eedcbc"
  outer_band | 76         | "#573122"    | "#f8eedb"
  vein       | 52         | "#7a4930"    | "#e7d0a9"
  inner_band | 46         | "#633927"    | "#f3e4c8"
  blush      | 20         | "#8a5235"    | "#e6c79c"
  joint      | 6          | "#a8643c"    | "#cf9f6c"
}

// The outline is written out each time, since some layout programs don't follow a `<use href>`.
pub fn draw(made: Puzzle) -> Text {
  frame = page.main_frame(made.answer.shape)
  outline = path_data(frame, seam.outline(made.answer))

  // Pictures that are pasted into one web page share their ids, so any that's referred to has to be
  // this puzzle's own.
  id = made.recipe.id()
  slab = frame.draw_rectangle(corner_radius: frame.cell_size / 3)
  dots = frame.draw_dots(made.dots, radius: frame.cell_size / 8, ring_width: 1.5, clay => {
    drawing.fill(clay.other())
  })

  body: Html = """
    <defs>
    <clipPath id="slab-{id}">{slab}</clipPath>
    <clipPath id="dark-{id}"><path d="{outline}"/></clipPath>
    </defs>
    <g clip-path="url(#slab-{id})">
    <g id="light-clay" fill="{drawing.fill(:light)}">{slab}</g>
    {draw_streaks(frame, outline, :light)}
    <path id="dark-clay" d="{outline}" fill="{drawing.fill(:dark)}"/>
    <g clip-path="url(#dark-{id})">{draw_streaks(frame, outline, :dark)}</g>
    <path d="{frame.inner_lines()}" stroke="#a98868" stroke-opacity="0.4"/>
    </g>
    <g fill="none" stroke="{drawing.ink}" stroke-width="{drawing.outline_width}">{slab}</g>
    <g id="dots">{dots}</g>
    <text x="{page.width / 2}" y="{frame.bottom() + 34}" font-size="16" text-anchor="middle">The small rings mark the dots that were given.</text>
    """

  page.document("{drawing.title}: The Key", made.recipe, frame.bottom() + 60, body)
}

fn draw_streaks(frame: Frame, outline: Str, clay: Clay) -> List<Html> {
  Streak.all.map(streak => {
    color = if clay == :dark { streak.on_dark } else { streak.on_light }
    width = F64(streak.width * frame.cell_size) / 100.0
    """
      <path d="{outline}" fill="none" stroke="{color}" stroke-width="{width.to_fixed(2)}" stroke-linejoin="round"/>
      """
  })
}

fn path_data(frame: Frame, curves: [Curve]) -> Text {
  var path = "M{on_page(frame, curves[curves.size - 1].end)}"
  for curve in curves {
    points = [curve.first_control, curve.second_control, curve.end]
    path.add("C{points.map(point => on_page(frame, point)).join(" ")}")
  }

  path + "Z"
}

fn on_page(frame: Frame, point: Point) -> Text {
  x = F64(frame.left) + point.x * F64(frame.cell_size)
  y = F64(frame.top) + point.y * F64(frame.cell_size)
  "{x.to_fixed(1)},{y.to_fixed(1)}"
}
