"""Has Chromium load, print or paint an SVG file. A pixel is one of its units, a tenth of a millimetre."""
import base64
import json
import os
import pathlib
import re
import shutil
import subprocess
import sys

from drawing import numbers

BROWSER = shutil.which("chromium") or shutil.which("chromium-browser") or shutil.which("google-chrome")

PAINTER = """
onload = () => {
  document.body.textContent = JSON.stringify([...document.images].map((image, i) => {
    return wanted[i].map(([left, top, right, bottom]) => {
      const [width, height] = [right - left, bottom - top];
      const canvas = new OffscreenCanvas(width, height).getContext("2d", { willReadFrequently: true });
      canvas.fillStyle = "white";
      canvas.fillRect(0, 0, width, height);
      canvas.drawImage(image, -left, -top);
      const bytes = canvas.getImageData(0, 0, width, height).data;
      let text = "";
      for (let at = 0; at < bytes.length; at += 8192) text += String.fromCharCode.apply(null, bytes.subarray(at, at + 8192));
      return btoa(text);
    });
  }));
};
"""


def skip_without_chromium():
    """Ends the script, and has `stet test` report it as skipped. Each that needs the browser calls this first."""
    if BROWSER is None:
        pathlib.Path(os.environ["SKIP_FILE"]).write_text("Chromium isn't installed")
        sys.exit()


def browse(path, *options):
    command = [BROWSER, "--headless", "--no-sandbox", "--disable-gpu", "--disable-background-networking"]
    command += [f"--user-data-dir={os.path.abspath('profile')}", *options, pathlib.Path(path).resolve().as_uri()]
    return subprocess.run(command, check=True, capture_output=True, timeout=120).stdout.decode()


def report_of(page):
    """Loads some HTML whose script replaces its body with JSON, and returns that."""
    pathlib.Path("page.html").write_text(page, "utf-8")
    return json.loads(re.search(r"<body[^>]*>(.*)</body>", browse("page.html", "--dump-dom"))[1])


def printed_pages(path):
    """Prints a file, and returns the width and height of each page in millimetres."""
    browse(path, "--no-pdf-header-footer", "--print-to-pdf=sheet.pdf")
    pages = re.findall(r"/MediaBox \[0 0 ([^]]*)]", pathlib.Path("sheet.pdf").read_text("latin-1"))
    return [[points * 25.4 / 72 for points in numbers(page)] for page in pages]


def paint(jobs):
    """Takes (svg, boxes) pairs. Returns the RGBA bytes in each of each one's boxes."""
    page = f"<script>wanted = {json.dumps([boxes for _, boxes in jobs])};{PAINTER}</script><body hidden>"
    for svg, _ in jobs:
        _, _, width, height = numbers(re.search(r'viewBox="([^"]*)"', svg)[1])
        sized = re.sub(r'width="[^"]*" height="[^"]*"', f'width="{width}" height="{height}"', svg, count=1)
        page += f'<img src="data:image/svg+xml;base64,{base64.b64encode(sized.encode()).decode()}">'
    return [[base64.b64decode(pixels) for pixels in boxes] for boxes in report_of(page)]


def source(name):
    return pathlib.Path(f"box/{name}.svg").read_text("utf-8")


def colors_in(pixels):
    return [pixels[i : i + 3].hex() for i in range(0, len(pixels), 4)]
