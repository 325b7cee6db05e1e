// Two Clays, Two Pieces: a maker of two-color grid puzzles.

fn main() { Console.print("Two Clays, Two Pieces") }
