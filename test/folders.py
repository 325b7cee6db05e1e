#!/usr/bin/env python3
"""Tries --out on a real disk, where the limits in package.stet apply."""
import os
import subprocess

NAMES = ["clays-beginner-5x5-1-puzzle.svg", "clays-beginner-5x5-1-key.svg"]

os.makedirs("home")
os.makedirs("disk/newsletter")
os.symlink("../disk/newsletter", "home/newsletter")
command = [os.environ["PROGRAM"], "--width", "5", "--seed", "1", "--out", "newsletter"]
subprocess.run(command, cwd="home", check=True)
assert sorted(os.listdir("disk/newsletter")) == sorted(NAMES)
