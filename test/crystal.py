#!/usr/bin/env python3
"""Runs the examples on 125,000 atoms, and checks every word against a direct calculation."""
import os
import pathlib
import subprocess
import sys

program = os.environ["PROGRAM"]
examples = pathlib.Path(__file__).resolve().parent.parent / "examples"


def output_of(*command):
    return subprocess.run(command, check=True, stdout=subprocess.PIPE, text=True).stdout


image = output_of(sys.executable, examples / "crystal.py", "50")
pathlib.Path("crystal.txt").write_text(image)
for stream in ["fetch", "compute"]:
    for name in [stream, f"force_{stream}", f"force_add_{stream}"]:
        output_of(program, "assemble", stream, examples / f"{name}.s", "--out", f"{name}.bin")

words = [int(word) for word in image.split("#")[0].split()]
forces = words.copy()
at = words[1]
for atom in range(words[0]):
    neighbors = words[at + 1 : at + 1 + words[at]]
    at += 1 + len(neighbors)
    words[8 + 4 * atom + 3] = sum(
        (words[8 + 4 * atom + axis] - words[8 + 4 * other + axis]) ** 2
        for other in neighbors
        for axis in range(3)
    )
    for other in neighbors:
        pull = words[8 + 4 * other] - words[8 + 4 * atom]
        forces[8 + 4 * atom + 3] += pull
        forces[8 + 4 * other + 3] -= pull


def cycles_with(options, prefix="", expected=words):
    files = f"{prefix}fetch.bin {prefix}compute.bin --memory crystal.txt --out after.txt"
    report = output_of(program, "run", *files.split(), *options.split())
    after = pathlib.Path("after.txt")
    assert [int(word) for word in after.read_text().split()] == expected, options
    after.unlink()
    return int(report.split()[2].replace(",", ""))


# Room to run ahead hides memory's latency.
shallow, usual, deepest = map(cycles_with, ["--operand-depth 1", "", "--depth 65536"])
assert shallow > 5 * usual and usual > deepest, (shallow, usual, deepest)

cycles_with("--depth 65536 --hit 1000000 --miss 1000000 --lines 1048576 --line-words 1048576")

# Forces are updated in place, so deep queues only help if results are forwarded.
plain, deep, forwarded, both = (
    cycles_with(options, "force_", forces)
    for options in ["", "--depth 65536", "--forward 2", "--depth 65536 --forward 2"]
)
assert deep > 0.99 * plain and plain > 4 * forwarded and forwarded > both, (plain, deep, forwarded, both)

cycles_with("--depth 65536 --hit 1000000 --miss 1000000 --forward 1000000", "force_", forces)

# If memory does the adding, no load meets a store, so forwarding has nothing to do.
added, added_and_forwarded, added_deep = (
    cycles_with(options, "force_add_", forces) for options in ["", "--forward 2", "--depth 65536"]
)
assert plain > 4 * added and added == added_and_forwarded > added_deep, (plain, added, added_deep)
