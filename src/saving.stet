// Names a puzzle's files, and saves them. src/main.stet has the claims about their order.
import io
import ./column_sheet
import ./diagram
import ./key
import ./page_sheet
import ./puzzle { Puzzle }
import ./recipe { Recipe }
import ./walkthrough { steps_from }
import ./wording

// The two forms of a sheet, and how each one's file name ends.
pub table Layout | ending: Str {
  page           | "puzzle"
  column         | "column"
}

// Returns the paths of the sheet, the key and any worked solution, in that order.
pub fn save(made: Puzzle, folder: Path, layout: Layout, with_steps: Bool) -> List<Path> {
  claim before save_sheet(_, _, _) { not with_steps or save_steps returned _ }

  io.make_folders(folder)
  key_path = save_key(made, folder)
  steps_paths: List<Path> = if with_steps { save_steps(made, folder) } else { [] }
  sheet_path = save_sheet(made, folder, layout)
  [sheet_path, key_path] + steps_paths
}

fn save_key(made: Puzzle, folder: Path) -> Path {
  claim before io.save(_, contents, is_durable) { contents == key.draw(made).bytes and is_durable }
  claim if succeeds { io.save returned _ }

  path = path_for(made.recipe, folder, "key.svg")
  io.save(path, key.draw(made))
  path
}

// Returns the paths of the picture and the text.
fn save_steps(made: Puzzle, folder: Path) -> List<Path> {
  claim before io.save(_, contents, is_durable) {
    is_durable
      and (contents == diagram.draw(made, steps_from(made.dots, made)).bytes
        or contents == wording.describe(made.dots, steps_from(made.dots, made)).bytes)
  }

  steps = steps_from(made.dots, made)
  picture_path = path_for(made.recipe, folder, "steps.svg")
  text_path = path_for(made.recipe, folder, "steps.txt")
  io.save(picture_path, diagram.draw(made, steps))
  io.save(text_path, wording.describe(made.dots, steps))
  [picture_path, text_path]
}

fn save_sheet(made: Puzzle, folder: Path, layout: Layout) -> Path {
  claim before io.save(_, contents, _) {
    if layout == :page {
      contents == page_sheet.draw(made).bytes
    } else {
      contents == column_sheet.draw(made).bytes
    }
  }

  path = path_for(made.recipe, folder, "{layout.ending}.svg")
  svg = match layout {
    :page => page_sheet.draw(made)
    :column => column_sheet.draw(made)
  }

  io.save(path, svg)
  path
}

// The name holds the whole recipe, so that one puzzle never replaces another.
fn path_for(recipe: Recipe, folder: Path, ending: Str) -> Path {
  tip = if recipe.explains_border { "-border" } else { "" }
  size = "{recipe.shape.width}x{recipe.shape.height}"
  "{folder}/clays-{recipe.level.name}{tip}-{size}-{recipe.seed}-{ending}"
}
