// The command line: what each option means, and which of them go together.
import cli
import ./column_sheet { max_cells_across }
import ./grid { Shape, max_side }
import ./hint { Count }
import ./recipe { Level, Recipe }

pub const command_name = "two-clays"

// Smaller grids have too few colorings to make puzzles of every level.
type PuzzleSide = Int where 5 <= it <= max_side, "must be from 5 to 20"

// Makes a puzzle, saves its sheet and its key as SVG files, and prints their paths. With --hint, it
// helps a reader who is stuck instead.
// A run replaces files of the same names, so an edited copy needs another name.
pub data Options {
  width: PuzzleSide = 8,     // cells across, from 5 to 20
  height: PuzzleSide?,       // cells down, if not the same as across
  level: Level = :beginner,  // how hard the reasoning gets
  explain_border: Bool,      // explain the border argument, so that a beginner's puzzle can use it
  seed: u32?,                // the puzzle's number, which is otherwise chosen at random
  out: cli.File?,            // where to save, if not in the working folder
  column: Bool,              // make the sheet 85 mm wide, for a puzzle up to 12 cells across
  steps: Bool,               // also save a worked solution, as a picture and as text
  hint: cli.File?,           // a reader's grid to help with, in rows of # dark, o light and . empty
  count: Count?,             // how many steps a hint gives, if more than one
}
  where hint is none or not column, "--hint saves nothing, so it can't have --column",
    hint is none or seed is not none, "--hint needs the puzzle's --seed",
    hint is none or out is none, "--hint saves nothing, so it can't have --out",
    hint is none or not steps, "--hint saves nothing, so it can't have --steps"

pub Options is cli.Cli {
  level as "--level", out as "-o --out FOLDER", hint as "--hint FILE"
}

pub fn read_options() -> Options {
  claim if succeeds { result.width <= max_cells_across or not result.column }
  claim if succeeds { result.count is none or result.hint is not none }

  options = cli.read<Options>(command_name) catch e {
    fail if is_about_column_width(e) { bad_column_width() } else { e }
  }

  if options.column and options.width > max_cells_across { fail bad_column_width() }
  if options.count is not none and options.hint is none {
    fail cli.invalid(command_name, "--count needs --hint")
  }

  options
}

fn bad_column_width() -> cli.Error {
  cli.invalid(command_name, "--column needs a --width from 5 to {max_cells_across}")
}

// A width outside 5 to 20 is refused before the other options are read, so only the arguments can
// tell whether it was for a column.
fn is_about_column_width(error: cli.Error) -> Bool {
  error.reason == :invalid
    and "{error.name}" == "--width"
    and Env.args().any(arg => arg == "--column")
}

// Without --seed, each call chooses another number.
pub fn Options.to_recipe(self) -> Recipe {
  Recipe {
    shape: Shape { width: @width, height: @height else @width },
    level: @level,
    explains_border: @explain_border,
    seed: @seed else random_seed(),
  }
}

// The number is printed on the sheet, so a random one is kept short enough to type.
fn random_seed() -> u32 {
  claim 1 <= result <= 999_999

  u32(1 + Random.below(999_999))
}
