// Two Clays, Two Pieces: a maker of two-color grid puzzles. This is the only module that uses
// ports.
import cli
import io
import system
import ./board { Board }
import ./column_sheet { max_cells_across }
import ./diagram
import ./grid { Cell, Shape, max_side }
import ./hint { Count, Refusal, advise, leaves_out_dots, read_grid }
import ./key
import ./page
import ./puzzle { Puzzle }
import ./recipe { Level, Recipe }
import ./sheet
import ./walkthrough { steps_from }
import ./wording

// Smaller grids have too few colorings to make puzzles of every level.
type PuzzleSide = Int where 5 <= it <= max_side, "must be from 5 to 20"

// Makes a puzzle, saves its sheet and its key as SVG files, and prints their paths. With --hint, it
// helps a reader who is stuck instead.
// A run replaces files of the same names, so an edited copy needs another name.
data Options {
  width: PuzzleSide = 8,     // cells across, from 5 to 20
  height: PuzzleSide?,       // cells down, if not the same as across
  level: Level = :beginner,  // how hard the reasoning gets
  explain_border: Bool,      // explain the border argument, so that a beginner's puzzle can use it
  seed: u32?,                // the puzzle's number, which is otherwise chosen at random
  out: cli.File?,            // where to save, if not in the working folder
  column: Bool,              // make the sheet 85 mm wide, for a puzzle up to 12 cells across
  steps: Bool,               // also save a worked solution, as a picture and as text
  hint: cli.File?,           // a reader's grid to help with, in rows of # dark, o light and . empty
  count: Count?,             // how many steps a hint gives, if more than one
}
  where hint is none or not column, "--hint saves nothing, so it can't have --column",
    width <= max_cells_across or not column, "--column needs a --width from 5 to 12",
    hint is none or seed is not none, "--hint needs the puzzle's --seed",
    hint is none or out is none, "--hint saves nothing, so it can't have --out",
    hint is none or not steps, "--hint saves nothing, so it can't have --steps",
    count is none or hint is not none, "--count needs --hint"

Options is cli.Cli {
  level as "--level", out as "-o --out FOLDER", hint as "--hint FILE"
}

// The two forms of a sheet, and how each one's file name ends.
table Layout | ending: Str {
  page       | "puzzle"
  column     | "column"
}

// The number is printed on the sheet, so a random one is kept short enough to type.
fn random_seed() -> u32 {
  claim 1 <= result <= 999_999

  u32(1 + Random.below(999_999))
}

fn recipe_of(options: Options) -> Recipe {
  Recipe {
    shape: Shape { width: options.width, height: options.height else options.width },
    level: options.level,
    explains_border: options.explain_border,
    seed: options.seed else random_seed(),
  }
}

// The name holds the whole recipe, so that one puzzle never replaces another.
fn file_stem(asked: Recipe) -> Text {
  tip = if asked.explains_border { "-border" } else { "" }
  "clays-{asked.level.name}{tip}-{asked.shape.width}x{asked.shape.height}-{asked.seed}"
}

// A sheet is saved only after its own key has been, so a failure can't leave a sheet without one.
claim before save_sheet(made, folder, _) {
  any save_key(keyed, key_folder) returned _ { identical(keyed, made) and key_folder == folder }
}

// The sheet comes last.
claim before save_key(_, _) { save_sheet never called }
claim before save_steps(_, _) { save_sheet never called }

claim never uses files except [io.make_folders, io.save, io.read]
claim never uses io.read except [print_hint]
claim never uses io.save except [save_key, save_steps, save_sheet]
claim never uses advise except [print_hint]

fn save_key(made: Puzzle, folder: Path) -> Path {
  claim before io.save(_, contents, is_durable) { contents == key.draw(made).bytes and is_durable }
  claim if succeeds { io.save returned _ }

  path: Path = "{folder}/{file_stem(made.recipe)}-key.svg"
  io.save(path, key.draw(made))
  path
}

// Returns the paths of the picture and the text.
fn save_steps(made: Puzzle, folder: Path) -> (Path, Path) {
  claim before io.save(_, contents, is_durable) {
    is_durable
      and (contents == diagram.draw(made, steps_from(made.dots, made)).bytes
        or contents == wording.describe(made.dots, steps_from(made.dots, made)).bytes)
  }

  steps = steps_from(made.dots, made)
  picture_path: Path = "{folder}/{file_stem(made.recipe)}-steps.svg"
  text_path: Path = "{folder}/{file_stem(made.recipe)}-steps.txt"
  io.save(picture_path, diagram.draw(made, steps))
  io.save(text_path, wording.describe(made.dots, steps))
  (picture_path, text_path)
}

fn save_sheet(made: Puzzle, folder: Path, layout: Layout) -> Path {
  claim before io.save(_, contents, _) {
    if layout == :page {
      contents == sheet.draw(made).bytes
    } else {
      contents == column_sheet.draw(made).bytes
    }
  }

  path: Path = "{folder}/{file_stem(made.recipe)}-{layout.ending}.svg"
  svg = match layout {
    :page => sheet.draw(made)
    :column => column_sheet.draw(made)
  }

  io.save(path, svg)
  path
}

fn save(made: Puzzle, folder: Path, with_steps: Bool, layout: Layout) {
  claim before save_sheet(_, _, _) { not with_steps or save_steps returned _ }

  io.make_folders(folder)
  key_path = save_key(made, folder)
  var steps_paths = ""
  if with_steps {
    (picture_path, text_path) = save_steps(made, folder)
    steps_paths = "{picture_path}\n{text_path}\n"
  }

  sheet_path = save_sheet(made, folder, layout)
  Stdout.write(system.raw_name_bytes("{sheet_path}\n{key_path}\n{steps_paths}"))
}

// Returns the exit code.
fn make_and_save(
  asked: Recipe,
  folder: Path,
  with_steps: Bool = false,
  layout: Layout = :page,
) -> u8 {
  made = puzzle.make(asked) catch e { return io.report(1, "two-clays: {e}") }
  save(made, folder, with_steps, layout) catch e { return io.report(1, "two-clays: {e}") }
  0
}

spec fn has_every_dot(marks: Board, dots: Board) -> Bool {
  every cell: Cell {
    if dots.shape.has(cell) and dots.at(cell) is not none { marks.at(cell) == dots.at(cell) }
  }
}

// Only the printed dots can show that the options name some other puzzle than the reader's.
fn warn_of_missing_dots(asked: Recipe) {
  warning = "the grid leaves out printed dots, so check that the reader's sheet says"
  io.print_error("two-clays: {warning} {page.caption(asked)}")
}

// Returns the exit code.
fn print_hint(asked: Recipe, file: Path, count: Count) -> u8 {
  claim never uses files except [io.read]

  // The advice is about the grid as it was read, and the puzzle that was asked for.
  claim before advise(marks, made, _) {
    made.recipe == asked and any read_grid(_, _) returned typed { identical(typed, marks) }
  }

  // Whoever gets a hint from a grid that lacks a printed dot is told which puzzle it's for.
  claim after advise(marks, made, _) returned _ {
    has_every_dot(marks, made.dots)
      or any io.print_error(line) returned _ { line.ends_with(page.caption(made.recipe)) }
  }

  advice = {
    marks = read_grid(io.read(file), asked.shape)
    made = puzzle.make(asked)
    text = advise(marks, made, count)
    if leaves_out_dots(marks, made.dots) { warn_of_missing_dots(asked) }
    text
  } catch e {
    return match e {
      Refusal(refusal) => io.report(2, "two-clays: {system.unquoted_line("{refusal}")}")
      else => io.report(1, "two-clays: {e}")
    }
  }

  Stdout.write(advice)
  0
}

// A --width that's too large even for a page is refused before the options are compared, in words
// that would offer a column more cells than it can have. Returns the exit code.
fn report_options(error: cli.Error) -> u8 {
  is_bad_width = error.reason == :invalid and "{error.name}" == "--width"
  if is_bad_width and Env.args().any(arg => arg == "--column") {
    return cli.report(cli.invalid("two-clays", "--column needs a --width from 5 to 12"))
  }

  cli.report(error)
}

fn main() -> u8 {
  options = cli.read<Options>("two-clays") catch e { return report_options(e) }
  if options.hint is some(file) {
    return print_hint(recipe_of(options), file.path(), options.count else 1)
  }

  folder: Path = options.out?.path() else "."
  layout: Layout = if options.column { :column } else { :page }
  make_and_save(recipe_of(options), folder, options.steps, layout)
}
