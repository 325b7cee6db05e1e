// Two Clays, Two Pieces: a maker of two-color grid puzzles.
import cli
import ./board
import ./grid { Shape, Side }
import ./puzzle
import ./recipe { Level, Recipe }

// Prints a puzzle and its answer.
data Options { size: Side = 8, level: Level = :beginner, explain_border: Bool, seed: u32 = 1 }

Options is cli.Cli { level as "--level" }

fn main() -> u8 {
  options = cli.read<Options>("two-clays") catch e { return cli.report(e) }
  made = puzzle.make(Recipe {
    shape: Shape { width: options.size, height: options.size },
    level: options.level,
    explains_border: options.explain_border,
    seed: options.seed,
  })

  Console.print(board.to_text(made.dots))
  Console.print(board.to_text(made.answer).trim_end())
  0
}
