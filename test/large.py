#!/usr/bin/env python3
# Stages and checks a book far larger than a real one with the built program, $PROGRAM: 120 units
# in 6 languages, each translated from the one before, with one long history
# and one large drawing.
import filecmp
import os
import subprocess
from pathlib import Path

LANGUAGES = [f"l{n}" for n in range(6)]
UNITS = [f"u{n}" for n in range(120)]
PARTS = ["text", "answers", "d1", "d2", "d3", "d4"]
LONG_HISTORY = 500


def add_revision(unit, position, part, number):
    if position > 0:
        source = f"{LANGUAGES[position - 1]}/{part}.{number}"
    else:
        source = f"{LANGUAGES[0]}/text.{number}" if part == "answers" else "original"
    folder = Path("book", unit, LANGUAGES[position])
    folder.mkdir(parents=True, exist_ok=True)
    (folder / f"{part}.{number}.txt").write_text(f"{folder} {part} {number}")
    (folder / f"{part}.{number}.note").write_text(f"source: {source}\napproved: yes\nchange: minor\n")


for unit in UNITS:
    for position in range(len(LANGUAGES)):
        for part in PARTS:
            count = LONG_HISTORY if unit == "u0" and part in ("text", "answers") else 2
            for number in range(1, count + 1):
                add_revision(unit, position, part, number)

drawings = "".join(f"drawing: {part}\n" for part in PARTS[2:])
Path("book/book.txt").write_text(
    "".join(f"edition: {language}\n" for language in LANGUAGES)
    + "".join(f"unit: {unit}\n{drawings}" for unit in UNITS)
)
Path("book/u1/l5/d1.2.txt").write_bytes(os.urandom(50_000_000))

subprocess.run([os.environ["PROGRAM"], "book", "--out", "press"], check=True, stdout=subprocess.DEVNULL)

assert len(list(Path("press").glob("*/*/*"))) == len(LANGUAGES) * len(UNITS) * len(PARTS)
assert Path("press/l5/001-u0/text.txt").read_text() == f"book/u0/l5 text {LONG_HISTORY}"
assert Path("press/l5/120-u119/answers.txt").read_text() == "book/u119/l5 answers 2"
assert filecmp.cmp("book/u1/l5/d1.2.txt", "press/l5/002-u1/d1.txt", shallow=False)


def check(folder="press"):
    return subprocess.run([os.environ["PROGRAM"], "book", "--check", folder], capture_output=True, text=True)


fresh = check()
assert fresh.returncode == 0
assert fresh.stdout == "".join(f"{code} ({code}): fit to print\n\n" for code in LANGUAGES) + "Fit to print: 6 of 6\n"

# One bit at the very end of the large drawing is enough, in the book or in the copy.
for path in ["book/u1/l5/d1.2.txt", "press/l5/002-u1/d1.txt"]:
    drawing = bytearray(Path(path).read_bytes())
    drawing[-1] ^= 1
    Path(path).write_bytes(drawing)

changed = check()
assert changed.returncode == 1
assert changed.stdout.endswith(
    "l5 (l5): not fit to print\n  002-u1/d1.txt\n    altered: it isn't what was staged\n"
    "    edited: l5/d1.2 changed without a new number\n\nFit to print: 5 of 6\n"
)

# With a keep line for every part of every edition, each gets its first revision.
keeps = "".join(f"keep: {language}/{part}.1\n" for language in LANGUAGES for part in PARTS)
outline = Path("book/book.txt")
outline.write_text(outline.read_text().replace(drawings, keeps + drawings))
kept = subprocess.run([os.environ["PROGRAM"], "book", "--out", "reprint"], capture_output=True, text=True)

assert kept.returncode == 0 and "passed over" not in kept.stdout
copies = list(Path("reprint").glob("*/*/*"))
assert kept.stdout.count(" (kept)\n") == len(copies) == len(LANGUAGES) * len(UNITS) * len(PARTS)
assert all(copy.read_text().endswith(f"/{copy.parts[1]} {copy.stem} 1") for copy in copies)
assert check("reprint").stdout == fresh.stdout
assert check().stdout.count(".1 would be staged now\n") == len(copies)

# The preview is more than a pipe holds, so the run waits between reading the book and copying it.
command = [os.environ["PROGRAM"], "book", "--out", "emptied"]
staging = subprocess.Popen(command, stdout=subprocess.PIPE, stderr=subprocess.PIPE, bufsize=0)
staging.stdout.read(1)
Path("book/u2/l3/text.1.txt").write_text("")
output, message = staging.communicate()

assert staging.returncode == 2 and b"Staged" not in output and not list(Path().glob("*emptied"))
assert message == b"editions: book/u2/l3/text.1.txt was emptied before it could be copied\n"

# However many folders are unlisted, each is named.
unlisted = [f"{unit}/x{n}" for unit in UNITS for n in range(20)]
for path in unlisted:
    Path("book", path).mkdir()

refusal = subprocess.run([os.environ["PROGRAM"], "book", "--out", "later"], capture_output=True, text=True)

assert refusal.returncode == 2 and refusal.stdout == "" and not Path("later").exists()
assert sorted(line.split()[1] for line in refusal.stderr.splitlines()) == sorted(unlisted)
