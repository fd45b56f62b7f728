#!/usr/bin/env python3
"""Runs the built program on a large site's data, with a fault of each kind planted in it."""
import os
import subprocess
from pathlib import Path

PLACES, NAMESAKES, RULES = 200_000, 2_000, 25_000


def write(name, lines):
    Path(name).write_text("\n".join(lines) + "\n")


write("rules", [
    "[ignore]", "the, hotels in, nice, new",
    "[rewrite]", "st => saint", "saint => st", "rio => rio grande", "mt => mount",
    *(f"code{n} => san place{n}" for n in range(RULES)),
    "[rewrite]", "mount => mt", "the big apple => nyc",
    "[synonyms]",
    *(f"san place{n} <=> nickname{n}" for n in range(RULES)),
])
write("places", [
    "id,name", "nyc,New York", "yrk,York", "nce,Nice",
    *(f"p{n},San Place{n}" for n in range(PLACES)),
    *(f"s{n},Springfield" for n in range(NAMESAKES)),
])
write("samples", [
    *(f"hotels in code{n} => p{n}" for n in range(PLACES)),
    *(f"hotels in springfield {n}" for n in range(NAMESAKES)),
    "nice hotels",
])

done = subprocess.run(
    [os.environ["PROGRAM"], "check", "rules", "places", "samples"], capture_output=True, text=True
)
assert (done.returncode, done.stderr) == (1, ""), done.stderr
summary = done.stdout.splitlines()[-2:]
assert summary == [
    "Ran 200,004 place names and 202,001 sample queries, which fired 50,003 of 50,010 rules.",
    "Found 1 wrong place, 1 collapse, 1 erased place, 1 lost place, 1 loop, "
    "1 runaway, 1 cancellation, 1 dead rule.",
], summary

# A week's edit: a comment moves every line, a loop is mended, and 25,000 samples go astray.
write("edited", ["# This week's rules", *(
    line.replace("san place", "san place1", 1) if line.startswith("code") else line
    for line in Path("rules").read_text().splitlines() if line != "saint => st"
)])
done = subprocess.run(
    [os.environ["PROGRAM"], "compare", "rules", "edited", "places", "samples"],
    capture_output=True, text=True,
)
assert (done.returncode, done.stderr) == (1, ""), done.stderr
summary = done.stdout.splitlines()[-4:]
assert summary == [
    "Ran 200,004 place names and 202,001 sample queries, and the searches changed for 25,000.",
    "New or worse: 25,000 wrong places.",
    "Fixed: 1 loop.",
    "Not fixed: 1 wrong place, 1 collapse, 1 erased place, 1 lost place, "
    "1 runaway, 1 cancellation, 1 dead rule.",
], summary

# Exceptions mend the runaway, and hold back each of 25,000 rules in half of its samples.
write("excepted", [
    f"{line} [except {line.split()[0]} grande, old {line.split()[0]}]"
    if line.startswith(("code", "rio")) else line
    for line in Path("rules").read_text().splitlines()
])
write("trips", [f"{word} code{n}" for n in range(RULES) for word in ("old", "to")])
done = subprocess.run(
    [os.environ["PROGRAM"], "compare", "rules", "excepted", "places", "trips"],
    capture_output=True, text=True,
)
assert (done.returncode, done.stderr) == (0, ""), done.stderr
summary = done.stdout.splitlines()[-4:]
assert summary == [
    "Ran 200,004 place names and 50,000 sample queries, and the searches changed for 25,000.",
    "New or worse: nothing.",
    "Fixed: 1 runaway.",
    "Not fixed: 1 wrong place, 1 collapse, 1 erased place, 1 loop, 1 cancellation, 1 dead rule.",
], summary
