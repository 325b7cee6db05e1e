#!/usr/bin/env python3
"""A puzzle's number is printed in the newsletter, so it has to keep its puzzle.

Only the dots are pinned, so the drawing is free to change. If this fails, mend the program.
"""
import hashlib

from drawings import dots_on, make

SMALL = {
    "--seed 7": "........ .##.oo.. .o..o... .#.o...# oo.o.#o# ..o#..#. #..oo..# ##....#.",
    "--seed 7 --explain-border":
        "........ ..#..... ...oo.oo .o..#... ..#..o.# ..oo.... .....o.. ....o...",
    "--seed 7 --level intermediate":
        "#..o.... ..#.##.. ...#..#. ..o#.#.. ...#.#.. .#.#.#.. .....#.# ........",
    "--seed 7 --level expert":
        "........ ....#... .o...... oo...... ..o..o.. ......o. ..#..o.. ...o.#..",
    "--seed 0 --width 9 --height 5": "o.....##o .#.oo..#. ..#.o.#.. .#..o#... ...o..oo.",
    "--seed 4294967295 --width 5 --height 9 --explain-border":
        "#.... ..... o..#. .o#.. ..... .o... o.... ..#.. #....",
    "--seed 999999 --width 7 --height 6 --level intermediate --explain-border":
        "o...... ....o.. ..oo..o .o.##.. ......# .......",
    "--seed 2027 --width 6 --height 7 --level expert":
        "...... ..oo#. .o.... ..o#.. .##.o. #..... ......",
    "--seed 1 --width 6": "#.###. .o.#.. o..#.. .#.#.. .##... .....#",
    "--seed 1 --width 6 --level expert": ".o.... o..o.. ..o.#. ..o.o. .o.o.. ......",
    # This seed's first coloring gives too easy a puzzle, so it pins the attempts after that.
    "--seed 1 --width 5 --level intermediate": "..... .oo#. .##.. #..#. .....",
}

# Each of these has a digest in place of its picture.
LARGE = {
    "--level beginner --width 20 --seed 1": "f586643efd30",
    "--level beginner --width 20 --height 5 --seed 22": "4374cccee08b",
    "--level beginner --width 5 --height 20 --seed 333": "a99c1b07222e",
    "--level beginner --width 13 --height 11 --seed 4444": "087abff0c3df",
    "--level beginner --explain-border --width 20 --seed 1": "b195215f1ca8",
    "--level beginner --explain-border --width 20 --height 5 --seed 22": "5eea25cd28bf",
    "--level beginner --explain-border --width 5 --height 20 --seed 333": "0487663f3863",
    "--level beginner --explain-border --width 13 --height 11 --seed 4444": "66174ea299f0",
    "--level intermediate --width 20 --seed 1": "abc781cd6011",
    "--level intermediate --width 20 --height 5 --seed 22": "1922d4cc6dd4",
    "--level intermediate --width 5 --height 20 --seed 333": "e39bf88d0534",
    "--level intermediate --width 13 --height 11 --seed 4444": "07d8a4eeae69",
    "--level expert --width 20 --seed 1": "a54b8f54f919",
    "--level expert --width 20 --height 5 --seed 22": "9b743090573f",
    "--level expert --width 5 --height 20 --seed 333": "e8aa1c84b2b7",
    "--level expert --width 13 --height 11 --seed 4444": "d194518c1e74",
}


def picture_for(options):
    sheet, _ = make(options)
    return " ".join(dots_on(sheet))


for options, picture in SMALL.items():
    assert picture_for(options) == picture, options
    assert picture_for(f"{options} --column") == picture, f"{options} --column"

for options, digest in LARGE.items():
    picture = picture_for(options)
    assert hashlib.sha256(picture.encode()).hexdigest()[:12] == digest, f"{options}: {picture}"
