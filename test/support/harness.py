"""Runs the built program and Chromium for the scripts."""
import html
import json
import os
import pathlib
import re
import shutil
import subprocess
import sys

PAPERS = {"a4": (210, 297), "letter": (8.5 * 25.4, 11 * 25.4)}  # In millimeters.


def make_files(passage, level, seed, *options):
    """Returns what's in each file that a run saves, by its name."""
    command = [os.environ["PROGRAM"], "--out", "out", "--level", level, "--seed", str(seed)]
    subprocess.run([*command, *options], input=passage.encode(), stdout=subprocess.PIPE, check=True)
    files = {file.name: file.read_text(encoding="utf-8") for file in pathlib.Path("out").iterdir()}
    shutil.rmtree("out")
    return files


def pages_of(files, name):
    """Returns the pages from NAME-1.svg on, in order."""
    count = sum(each.startswith(f"{name}-") for each in files)
    return [files[f"{name}-{number}.svg"] for number in range(1, count + 1)]


def make_pages(passage, level, seed, *options):
    """Returns the SVG files of a puzzle's sheet, and those of its key, in order."""
    files = make_files(passage, level, seed, *options)
    return pages_of(files, "sheet"), pages_of(files, "key")


def make_set(passage, level, seed, count, *options):
    return make_files(passage, level, seed, "--count", str(count), *options)


def booklets_of(files, count):
    """Returns a set's file for visitors and its file for the librarian, with each one's pages."""
    sheets, keys = (
        [page for number in range(1, count + 1) for page in pages_of(files, f"{number:02}-{name}")]
        for name in ("sheet", "key")
    )
    for_librarian = pages_of(files, "answers") + pages_of(files, "hints") + keys
    return (files["visitors.html"], sheets), (files["librarian.html"], for_librarian)


def skip_without_chromium():
    if not shutil.which("chromium"):
        pathlib.Path(os.environ["SKIP_FILE"]).write_text("Chromium isn't installed")
        sys.exit()


def chromium(name, contents, *actions):
    """Has Chromium open a file with this name and these contents, and returns what it prints."""
    pathlib.Path(name).write_text(contents, encoding="utf-8")

    # Chromium's sandbox doesn't start for root, and it's given only our own pages.
    flags = ["--headless", "--no-sandbox", "--user-data-dir=profile", *actions]
    ran = subprocess.run(["chromium", *flags, name], capture_output=True, timeout=240)
    assert ran.returncode == 0, ran.stderr
    return ran.stdout.decode()


def measure(parts, script):
    """Has Chromium draw the parts and run a script, which replaces them with its answer in JSON."""
    page = f"<meta charset=utf-8><body>{''.join(parts)}<script>{script}</script>"
    drawn = chromium("pages.html", page, "--dump-dom")
    return json.loads(html.unescape(re.search("<body>(.*)</body>", drawn)[1]))


def report(failures, total, noun):
    """Ends the script if anything was drawn wrong, with the first failure and their number."""
    if failures:
        sys.exit(f"{failures[0]}\n{len(failures)} of {total} {noun} are drawn wrong")
