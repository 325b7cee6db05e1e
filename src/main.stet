// Two Clays, Two Pieces: a maker of two-color grid puzzles.
import cli
import ./grid { Shape, Side }
import ./puzzle
import ./recipe { Level, Recipe }
import ./key
import ./sheet

// Prints a puzzle, or its key, as SVG.
data Options {
  size: Side = 8,
  level: Level = :beginner,
  explain_border: Bool,
  seed: u32 = 1,
  key: Bool,
}

Options is cli.Cli { level as "--level" }

fn main() -> u8 {
  options = cli.read<Options>("two-clays") catch e { return cli.report(e) }
  made = puzzle.make(Recipe {
    shape: Shape { width: options.size, height: options.size },
    level: options.level,
    explains_border: options.explain_border,
    seed: options.seed,
  })

  Console.print((if options.key { key.draw(made) } else { sheet.draw(made) }).trim_end())
  0
}
