"""Opens SVG files in Chromium, so that a script can look at what a reader would see."""
import base64
import json
import os
import re
import shutil
import subprocess
import sys
from pathlib import Path
from xml.etree import ElementTree

# Replaces the page with the brightness of each picture's pixels, a byte for each.
PAINT = """
onload = () => document.body.innerHTML = [...document.images].map(image => {
  const {width, height} = image
  const context = new OffscreenCanvas(width, height).getContext("2d")
  context.drawImage(image, 0, 0, width, height)
  const rgba = context.getImageData(0, 0, width, height).data
  let bytes = ""
  for (let at = 0; at < rgba.length; at += 4) {
    bytes += String.fromCharCode(0.3 * rgba[at] + 0.59 * rgba[at + 1] + 0.11 * rgba[at + 2])
  }
  return `<p>${btoa(bytes)}</p>`
}).join("")
"""

# Replaces the page with the boxes of each picture's lines of text, and of its grids or its slab.
MEASURE = """
onload = () => document.body.textContent = JSON.stringify(
  [...document.querySelectorAll("svg")].map(svg =>
    [...svg.querySelectorAll("text, g:not(#light-clay) > rect")].map(part => {
      const {x, y, width, height} = part.getBBox()
      return [part.textContent || "a grid", x, y, x + width, y + height]
    })
  )
)
"""

# As in a black and white copy, a pixel is dark (#), light (o) or bare paper (.).
SHADES = bytes(b"#" * 140 + b"o" * 110 + b"." * 6)


def chromium():
    """Skips the calling script if there's no Chromium."""
    path = shutil.which("chromium") or shutil.which("chromium-browser")
    if not path:
        Path(os.environ["SKIP_FILE"]).write_text("there's no Chromium to paint the pictures")
        sys.exit(0)
    return path


def run(page, *extra_flags):
    """Returns the page's HTML, once its script has run."""
    Path("page.html").write_text(f'<meta charset="utf-8">{page}', encoding="utf-8")

    # Chromium won't start its sandbox as root, and it only opens the pictures that we just made.
    flags = ["--headless", "--no-sandbox", "--disable-gpu", "--user-data-dir=profile", "--dump-dom"]
    command = [chromium(), *flags, *extra_flags, Path("page.html").resolve().as_uri()]
    return subprocess.run(command, capture_output=True, check=True, timeout=300).stdout.decode()


def screenshot(page, width, height):
    """Returns a PNG of the page's top left corner."""
    picture = Path("page.png")
    picture.unlink(missing_ok=True)
    run(page, f"--screenshot={picture}", f"--window-size={width},{height}", "--hide-scrollbars")
    return picture.read_bytes()


def paint(paths):
    """Maps each path to its rows of shades, with a pixel for each of the SVG's own units."""
    page, widths = f"<script>{PAINT}</script>", []
    for path in paths:
        _, _, width, height = ElementTree.parse(path).getroot().get("viewBox").split()
        source = base64.b64encode(Path(path).read_bytes()).decode()
        page += f'<img width="{width}" height="{height}" src="data:image/svg+xml;base64,{source}">'
        widths.append(int(width))

    pictures, paragraphs = {}, re.findall(r"<p>([\w+/=]+)</p>", run(page))
    for path, width, encoded in zip(paths, widths, paragraphs, strict=True):
        shades = base64.b64decode(encoded).translate(SHADES).decode()
        pictures[path] = [shades[at : at + width] for at in range(0, len(shades), width)]
    return pictures


def measure(paths, font):
    """Maps each path to a (name, left, top, right, bottom) for each part, when set in this font."""
    # A large picture keeps the letters from being rounded to whole pixels.
    style = f"<style>svg, g {{ font-family: '{font}' }} svg {{ zoom: 8 }}</style>"
    pictures = "".join(Path(path).read_text(encoding="utf-8") for path in paths)
    dump = run(f"<script>{MEASURE}</script>{style}{pictures}")
    return dict(zip(paths, json.loads(re.search(r"<body>(.*)</body>", dump)[1]), strict=True))
