# Two Clays, Two Pieces

A maker of two-color grid puzzles, in which each color forms one connected piece and no block of
four is all one color.
