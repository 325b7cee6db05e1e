#!/usr/bin/env python3
"""A printed number has to keep its puzzle at the large sizes too. src/main.tests pins small ones.

Only the dots are pinned, so the drawing is free to change. If a digest differs, mend the program.
"""
import hashlib

from drawings import dots_on, make

PRINTED = {
    "--level beginner --width 20 --seed 1": "f586643efd30",
    "--level beginner --width 20 --height 5 --seed 22": "4374cccee08b",
    "--level beginner --width 5 --height 20 --seed 333": "a99c1b07222e",
    "--level beginner --width 13 --height 11 --seed 4444": "087abff0c3df",
    "--level beginner --explain-border --width 20 --seed 1": "b195215f1ca8",
    "--level beginner --explain-border --width 20 --height 5 --seed 22": "5eea25cd28bf",
    "--level beginner --explain-border --width 5 --height 20 --seed 333": "0487663f3863",
    "--level beginner --explain-border --width 13 --height 11 --seed 4444": "66174ea299f0",
    "--level intermediate --width 20 --seed 1": "abc781cd6011",
    "--level intermediate --width 20 --height 5 --seed 22": "1922d4cc6dd4",
    "--level intermediate --width 5 --height 20 --seed 333": "e39bf88d0534",
    "--level intermediate --width 13 --height 11 --seed 4444": "07d8a4eeae69",
    "--level expert --width 20 --seed 1": "a54b8f54f919",
    "--level expert --width 20 --height 5 --seed 22": "9b743090573f",
    "--level expert --width 5 --height 20 --seed 333": "e8aa1c84b2b7",
    "--level expert --width 13 --height 11 --seed 4444": "d194518c1e74",
}

for options, digest in PRINTED.items():
    sheet, _ = make(options)
    picture = " ".join(dots_on(sheet))
    assert hashlib.sha256(picture.encode()).hexdigest()[:12] == digest, f"{options}: {picture}"
