// Two Clays, Two Pieces: a maker of two-color grid puzzles.
import cli
import io
import system
import ./board_text { BadGrid, read_grid }
import ./hint { AgainstDot, Count, advise, has_every_dot, warning_for }
import ./options { command_name, read_options }
import ./puzzle
import ./recipe { Recipe }
import ./saving { Layout }

// A sheet is saved only after its own key has been, so a failure can't leave a sheet without one.
claim before saving.save_sheet(made, folder, _) {
  any saving.save_key(keyed, key_folder) returned _ {
    identical(keyed, made) and key_folder == folder
  }
}

// The sheet comes last.
claim before saving.save_key(_, _) { saving.save_sheet never called }
claim before saving.save_steps(_, _) { saving.save_sheet never called }

claim never uses files except [io.make_folders, io.save, io.read]
claim never uses io.read except [print_hint]
claim never uses io.save except [saving.save_key, saving.save_steps, saving.save_sheet]
claim never uses advise except [print_hint]

// Returns the exit code.
fn make_and_save(asked: Recipe, folder: Path, layout: Layout, with_steps: Bool) -> u8 {
  paths = saving.save(puzzle.make(asked), folder, layout, with_steps) catch e {
    return report(1, "{e}")
  }

  Stdout.write(system.raw_name_bytes(paths.map(path => "{path}\n").join("")))
  0
}

// Returns the exit code.
fn print_hint(asked: Recipe, file: Path, count: Count) -> u8 {
  claim never uses files except [io.read]

  // The advice is about the grid as it was read, and the puzzle that was asked for.
  claim before advise(marks, made, _) {
    made.recipe == asked and any read_grid(_, _) returned typed { identical(typed, marks) }
  }

  // Whoever gets a hint from a grid that lacks a printed dot is told which puzzle it's for.
  claim after advise(marks, made, _) returned _ {
    has_every_dot(marks, made.dots)
      or any io.print_error(line) returned _ { line.ends_with(made.recipe.caption()) }
  }

  advice = {
    marks = read_grid(io.read(file), asked.shape)
    made = puzzle.make(asked)
    text = advise(marks, made, count)
    if warning_for(marks, made) is some(warning) { io.print_error("{command_name}: {warning}") }
    text
  } catch e {
    return match e {
      BadGrid(_) | AgainstDot(_) => report(2, system.unquoted_line("{e}"))
      else => report(1, "{e}")
    }
  }

  Stdout.write(advice)
  0
}

// Prints the problem on standard error, and returns `code`.
fn report(code: u8, problem: LogLine) -> u8 {
  io.report(code, "{system.unquoted_line(command_name)}: {problem}")
}

fn main() -> u8 {
  options = read_options() catch e { return cli.report(e) }
  if options.hint is some(file) {
    return print_hint(options.to_recipe(), file.path(), options.count else 1)
  }

  folder: Path = options.out?.path() else "."
  layout: Layout = if options.column { :column } else { :page }
  make_and_save(options.to_recipe(), folder, layout, options.steps)
}
