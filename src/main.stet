// Two Clays, Two Pieces: a maker of two-color grid puzzles. This is the only module that uses
// ports.
import cli
import io
import ./grid { Shape, max_side }
import ./key
import ./puzzle { Puzzle }
import ./recipe { Level, Recipe }
import ./sheet

// Smaller grids have too few colorings to make puzzles of every level.
type PuzzleSide = Int where 5 <= it <= max_side, "must be from 5 to 20"

// Makes a puzzle, saves its sheet and its key as SVG files, and prints their paths.
data Options {
  width: PuzzleSide = 8,     // cells across, from 5 to 20
  height: PuzzleSide?,       // cells down, if not the same as across
  level: Level = :beginner,  // how hard the reasoning gets
  explain_border: Bool,      // explain the border argument, so that a beginner's puzzle can use it
  seed: u32?,                // the puzzle's number, which is otherwise chosen at random
  out: cli.File?,            // where to save, if not in the working folder
}

Options is cli.Cli { level as "--level", out as "-o --out FOLDER" }

// The number is printed on the sheet, so a random one is kept short enough to type.
fn random_seed() -> u32 { u32(1 + Random.below(999_999)) }

fn recipe_of(options: Options) -> Recipe {
  Recipe {
    shape: Shape { width: options.width, height: options.height else options.width },
    level: options.level,
    explains_border: options.explain_border,
    seed: options.seed else random_seed(),
  }
}

// The name holds the whole recipe, so that one puzzle never replaces another.
fn file_stem(asked: Recipe) -> Text {
  tip = if asked.explains_border { "-border" } else { "" }
  "clays-{asked.level.name}{tip}-{asked.shape.width}x{asked.shape.height}-{asked.seed}"
}

fn save(made: Puzzle, folder: Path) {
  stem = file_stem(made.recipe)
  sheet_path: Path = "{folder}/{stem}-puzzle.svg"
  key_path: Path = "{folder}/{stem}-key.svg"

  // The key comes first, so that a failure can't leave a sheet without one.
  io.make_folders(folder)
  io.save(key_path, key.draw(made))
  io.save(sheet_path, sheet.draw(made))
  Console.print("{sheet_path}\n{key_path}")
}

fn main() -> u8 {
  options = cli.read<Options>("two-clays") catch e { return cli.report(e) }
  folder: Path = options.out?.path() else "."
  made = puzzle.make(recipe_of(options)) catch e { return io.report(1, "two-clays: {e}") }
  save(made, folder) catch e { return io.report(1, "two-clays: {e}") }
  0
}
