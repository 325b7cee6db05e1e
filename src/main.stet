// Two Clays, Two Pieces: a maker of two-color grid puzzles.
import cli
import io
import system
import ./board { Board }
import ./column_sheet
import ./diagram
import ./grid { Cell }
import ./hint { Count, Refusal, advise, leaves_out_dots, read_grid }
import ./key
import ./options { command_name, read_options }
import ./page
import ./puzzle { Puzzle }
import ./recipe { Recipe }
import ./sheet
import ./walkthrough { steps_from }
import ./wording

// The two forms of a sheet, and how each one's file name ends.
table Layout | ending: Str {
  page       | "puzzle"
  column     | "column"
}

// The name holds the whole recipe, so that one puzzle never replaces another.
fn file_stem(asked: Recipe) -> Text {
  tip = if asked.explains_border { "-border" } else { "" }
  "clays-{asked.level.name}{tip}-{asked.shape.width}x{asked.shape.height}-{asked.seed}"
}

// A sheet is saved only after its own key has been, so a failure can't leave a sheet without one.
claim before save_sheet(made, folder, _) {
  any save_key(keyed, key_folder) returned _ { identical(keyed, made) and key_folder == folder }
}

// The sheet comes last.
claim before save_key(_, _) { save_sheet never called }
claim before save_steps(_, _) { save_sheet never called }

claim never uses files except [io.make_folders, io.save, io.read]
claim never uses io.read except [print_hint]
claim never uses io.save except [save_key, save_steps, save_sheet]
claim never uses advise except [print_hint]

fn save_key(made: Puzzle, folder: Path) -> Path {
  claim before io.save(_, contents, is_durable) { contents == key.draw(made).bytes and is_durable }
  claim if succeeds { io.save returned _ }

  path: Path = "{folder}/{file_stem(made.recipe)}-key.svg"
  io.save(path, key.draw(made))
  path
}

// Returns the paths of the picture and the text.
fn save_steps(made: Puzzle, folder: Path) -> (Path, Path) {
  claim before io.save(_, contents, is_durable) {
    is_durable
      and (contents == diagram.draw(made, steps_from(made.dots, made)).bytes
        or contents == wording.describe(made.dots, steps_from(made.dots, made)).bytes)
  }

  steps = steps_from(made.dots, made)
  picture_path: Path = "{folder}/{file_stem(made.recipe)}-steps.svg"
  text_path: Path = "{folder}/{file_stem(made.recipe)}-steps.txt"
  io.save(picture_path, diagram.draw(made, steps))
  io.save(text_path, wording.describe(made.dots, steps))
  (picture_path, text_path)
}

fn save_sheet(made: Puzzle, folder: Path, layout: Layout) -> Path {
  claim before io.save(_, contents, _) {
    if layout == :page {
      contents == sheet.draw(made).bytes
    } else {
      contents == column_sheet.draw(made).bytes
    }
  }

  path: Path = "{folder}/{file_stem(made.recipe)}-{layout.ending}.svg"
  svg = match layout {
    :page => sheet.draw(made)
    :column => column_sheet.draw(made)
  }

  io.save(path, svg)
  path
}

fn save(made: Puzzle, folder: Path, with_steps: Bool, layout: Layout) {
  claim before save_sheet(_, _, _) { not with_steps or save_steps returned _ }

  io.make_folders(folder)
  key_path = save_key(made, folder)
  var steps_paths = ""
  if with_steps {
    (picture_path, text_path) = save_steps(made, folder)
    steps_paths = "{picture_path}\n{text_path}\n"
  }

  sheet_path = save_sheet(made, folder, layout)
  Stdout.write(system.raw_name_bytes("{sheet_path}\n{key_path}\n{steps_paths}"))
}

// Returns the exit code.
fn make_and_save(
  asked: Recipe,
  folder: Path,
  with_steps: Bool = false,
  layout: Layout = :page,
) -> u8 {
  made = puzzle.make(asked) catch e { return report(1, "{e}") }
  save(made, folder, with_steps, layout) catch e { return report(1, "{e}") }
  0
}

spec fn has_every_dot(marks: Board, dots: Board) -> Bool {
  every cell: Cell {
    if dots.shape.has(cell) and dots.at(cell) is not none { marks.at(cell) == dots.at(cell) }
  }
}

// Only the printed dots can show that the options name some other puzzle than the reader's.
fn warn_of_missing_dots(asked: Recipe) {
  warning = "the grid leaves out printed dots, so check that the reader's sheet says"
  io.print_error("{command_name}: {warning} {page.caption(asked)}")
}

// Returns the exit code.
fn print_hint(asked: Recipe, file: Path, count: Count) -> u8 {
  claim never uses files except [io.read]

  // The advice is about the grid as it was read, and the puzzle that was asked for.
  claim before advise(marks, made, _) {
    made.recipe == asked and any read_grid(_, _) returned typed { identical(typed, marks) }
  }

  // Whoever gets a hint from a grid that lacks a printed dot is told which puzzle it's for.
  claim after advise(marks, made, _) returned _ {
    has_every_dot(marks, made.dots)
      or any io.print_error(line) returned _ { line.ends_with(page.caption(made.recipe)) }
  }

  advice = {
    marks = read_grid(io.read(file), asked.shape)
    made = puzzle.make(asked)
    text = advise(marks, made, count)
    if leaves_out_dots(marks, made.dots) { warn_of_missing_dots(asked) }
    text
  } catch e {
    return match e {
      Refusal(refusal) => report(2, system.unquoted_line("{refusal}"))
      else => report(1, "{e}")
    }
  }

  Stdout.write(advice)
  0
}

// Prints the problem on standard error, and returns `code`.
fn report(code: u8, problem: LogLine) -> u8 {
  io.report(code, "{system.unquoted_line(command_name)}: {problem}")
}

fn main() -> u8 {
  options = read_options() catch e { return cli.report(e) }
  if options.hint is some(file) {
    return print_hint(options.to_recipe(), file.path(), options.count else 1)
  }

  folder: Path = options.out?.path() else "."
  layout: Layout = if options.column { :column } else { :page }
  make_and_save(options.to_recipe(), folder, options.steps, layout)
}
