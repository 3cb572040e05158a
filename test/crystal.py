#!/usr/bin/env python3
"""Runs the examples on 125,000 atoms, and checks every word against a direct calculation."""
import pathlib
import subprocess
import sys

import sfc

EXAMPLES = pathlib.Path(__file__).resolve().parent.parent / "examples"
IMAGE = subprocess.check_output([sys.executable, EXAMPLES / "crystal.py", "50"], text=True)
WORDS = [int(word) for word in IMAGE.split("#")[0].split()]
TOTAL = 3  # An atom's words are x, y, z and a total, which starts at 0.


def neighboring_atoms():
    """Yields the address of each atom with that of each of its neighbors."""
    at = WORDS[1]
    for atom in range(WORDS[0]):
        neighbors = WORDS[at + 1 : at + 1 + WORDS[at]]
        at += 1 + len(neighbors)
        for other in neighbors:
            yield 8 + 4 * atom, 8 + 4 * other


def with_energies():
    words = WORDS.copy()
    for atom, other in neighboring_atoms():
        words[atom + TOTAL] += sum((WORDS[atom + axis] - WORDS[other + axis]) ** 2 for axis in range(3))
    return words


def with_forces():
    words = WORDS.copy()
    for atom, other in neighboring_atoms():
        pull = WORDS[other] - WORDS[atom]
        words[atom + TOTAL] += pull
        words[other + TOTAL] -= pull
    return words


def use_example(fetch, compute):
    sfc.write_inputs((EXAMPLES / fetch).read_text(), (EXAMPLES / compute).read_text(), IMAGE)


def cycles_to_leave(expected, options):
    report, words = sfc.run_to_end(*options.split(), timeout=None)
    assert words == expected, options
    return int(report.split()[2].replace(",", ""))


@sfc.scenario
def room_to_run_ahead_hides_latency():
    energies = with_energies()
    use_example("fetch.s", "compute.s")
    shallow, usual, deepest = (
        cycles_to_leave(energies, options) for options in ["--operand-depth 1", "", "--depth 65536"]
    )
    assert shallow > 5 * usual and usual > deepest, (shallow, usual, deepest)


@sfc.scenario
def updates_in_place_need_forwarding_or_store_add():
    forces = with_forces()

    # Deep queues only help if results are forwarded.
    use_example("force_fetch.s", "force_compute.s")
    plain, deep, forwarded, both = (
        cycles_to_leave(forces, options)
        for options in ["", "--depth 65536", "--forward 2", "--depth 65536 --forward 2"]
    )
    assert deep > 0.99 * plain, (plain, deep)
    assert plain > 4 * forwarded and forwarded > both, (plain, forwarded, both)

    # If memory does the adding, no load meets a store, so forwarding has nothing to do.
    use_example("force_add_fetch.s", "force_add_compute.s")
    added, added_and_forwarded, added_deep = (
        cycles_to_leave(forces, options) for options in ["", "--forward 2", "--depth 65536"]
    )
    assert plain > 4 * added and added == added_and_forwarded > added_deep, (plain, added, added_deep)


@sfc.scenario
def the_largest_options_leave_the_same_words():
    largest = "--depth 65536 --hit 1000000 --miss 1000000"
    use_example("fetch.s", "compute.s")
    cycles_to_leave(with_energies(), f"{largest} --lines 1048576 --line-words 1048576")
    use_example("force_fetch.s", "force_compute.s")
    cycles_to_leave(with_forces(), f"{largest} --forward 1000000")
