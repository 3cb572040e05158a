#!/usr/bin/env python3
"""Tries --out on real files, links and streams, which the simulated machine doesn't have."""
import itertools
import os
import pathlib
import socket
import subprocess
import tempfile

import sfc

RESULT = pathlib.Path("result")
EARLIER = "earlier\n"  # What RESULT holds before a run.
WORDS = "7\n5\n"  # What a run that finishes saves.


def write_programs():
    """A run finishes, unless it's given `deadlocks` or `loops` for compute."""
    sfc.write_inputs("store 0", "put 7", "4 5")
    sfc.assemble("compute", "take r1", out="deadlocks")
    sfc.assemble("compute", "jump 0", out="loops")


def make_result_and_links():
    RESULT.write_text(EARLIER)
    os.symlink(RESULT, "soft")
    os.mkdir("folder")
    os.symlink("..", "folder/up")


def tree():
    paths = [pathlib.Path(top, name) for top, *names in os.walk(".") for name in sum(names, [])]
    return {path: path.is_file() and path.read_bytes() for path in paths}


def can_be_a_file(path):
    """Asks the system, and leaves nothing behind."""
    is_new = not os.path.exists(path)
    try:
        open(path, "a").close()
    except (FileNotFoundError, NotADirectoryError, IsADirectoryError):
        return False
    if is_new:
        os.unlink(os.path.realpath(path))
    return True


def assert_refused_before_an_endless_run(out):
    before = tree()
    ran = sfc.run("--out", out, compute="loops")
    assert (ran.returncode, ran.stdout) == (3, "") and tree() == before, ran
    assert ran.stderr.splitlines()[-1].startswith(f"sfc: {out}: "), ran


def assert_written_only_by_a_finished_run(out):
    before, is_new = tree(), not os.path.exists(out)
    stuck = sfc.run("--out", out, compute="deadlocks")
    assert (stuck.returncode, stuck.stderr) == (1, "") and tree() == before, stuck
    finished = sfc.run("--out", out)
    assert finished.returncode == 0 and pathlib.Path(out).read_text() == WORDS, finished
    if is_new:
        os.unlink(os.path.realpath(out))


@sfc.scenario
def standard_output_gets_the_report_and_then_any_words_under_any_name():
    write_programs()
    make_result_and_links()
    os.link(RESULT, "hard")
    names = [
        "result", "./result", "folder/../result", "folder/up/result", RESULT.resolve(), "hard", "soft",
        "/dev/stdout", "/dev/fd/1",
    ]
    endings = [("compute", 0, WORDS), ("deadlocks", 1, "")]
    modes = [("w", ""), ("a", EARLIER)]
    for name, (compute, code, words), (mode, kept) in itertools.product(names, endings, modes):
        RESULT.write_text(EARLIER)
        with RESULT.open(mode) as stdout:
            ran = sfc.run("--out", name, compute=compute, stdout=stdout)
        assert (ran.returncode, ran.stderr) == (code, ""), ran
        assert RESULT.read_text() == kept + sfc.run(compute=compute).stdout + words, (ran, mode)
        assert RESULT.samefile("hard"), ran


@sfc.scenario
def an_input_is_refused_even_if_standard_output_goes_to_it():
    write_programs()
    for name in ["fetch", "compute", "memory"]:
        held = pathlib.Path(name).read_bytes()
        with open(name, "a") as stdout:
            for out in [name, "/dev/stdout"]:
                ran = sfc.run("--out", out, stdout=stdout)
                assert ran.returncode == 2 and "which is an input" in ran.stderr, ran
        assert pathlib.Path(name).read_bytes() == held


@sfc.scenario
def any_other_file_gets_just_the_words_whatever_standard_output_is():
    write_programs()
    near, far = socket.socketpair()
    with near, far, open("report", "w") as named, tempfile.TemporaryFile(dir=".") as unnamed:
        for stdout in [named, unnamed, near, subprocess.DEVNULL]:
            RESULT.write_text(EARLIER)
            ran = sfc.run("--out", RESULT, stdout=stdout)
            assert (ran.returncode, ran.stderr, RESULT.read_text()) == (0, "", WORDS), (ran, stdout)


@sfc.scenario
def just_the_paths_that_cannot_be_a_file_are_refused():
    write_programs()
    make_result_and_links()
    links = {
        "to_folder": "folder", "to_new": "folder/made", "to_missing": "missing/made",
        "to_link": "to_missing", "in_file": "result/made", "to_slash": "missing/",
    }
    for name, target in links.items():
        os.symlink(target, name)
    starts = [".", "folder", "result", "soft", "missing", *links]
    ends = ["", "/", "/.", "/new", "/new/", "//new", "/./new", "/up", "/new/new", "/up/./to_new"]
    for top, start, end in itertools.product(["", f"{os.getcwd()}/"], starts, ends):
        RESULT.write_text(EARLIER)
        out = top + start + end
        if can_be_a_file(out):
            assert_written_only_by_a_finished_run(out)
        else:
            assert_refused_before_an_endless_run(out)


@sfc.scenario
def a_loop_of_links_is_a_bad_option_and_no_folder():
    write_programs()
    os.symlink("loop", "loop")
    for out, code in [("loop", 2), ("loop/new", 3)]:
        ran = sfc.run("--out", out, compute="loops")
        assert (ran.returncode, ran.stdout) == (code, ""), ran
