// Two Clays, Two Pieces: a maker of two-color grid puzzles.
import cli
import random
import ./board
import ./grid { Shape, Side }
import ./marble

// Prints a marbled coloring.
data Options { size: Side = 8, seed: u32 = 1 }

Options is cli.Cli

fn main() -> u8 {
  options = cli.read<Options>("two-clays") catch e { return cli.report(e) }
  var rng = random.new(options.seed)
  coloring = marble.wind(Shape { width: options.size, height: options.size }, edit rng)
  Console.print(board.to_text(coloring).trim_end())
  0
}
