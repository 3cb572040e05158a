#!/usr/bin/env python3
"""Tries --out on real files, links and streams, which the simulated machine doesn't have."""
import itertools
import os
import pathlib
import socket
import subprocess
import tempfile

program = os.environ["PROGRAM"]

for name, stream, source in [
    ("fetch", "fetch", "store 0"),
    ("finishes", "compute", "put 7"),
    ("deadlocks", "compute", "take r1"),
    ("loops", "compute", "jump 0"),
]:
    pathlib.Path("source").write_text(source)
    subprocess.run([program, "assemble", stream, "source", "--out", name], check=True)
pathlib.Path("memory").write_text("4 5")
WORDS = "7\n5\n"


def run(compute, *options, stdout=subprocess.PIPE):
    return subprocess.run(
        [program, "run", "fetch", compute, "--memory", "memory", *options],
        stdout=stdout, stderr=subprocess.PIPE, text=True, timeout=30,
    )


# Under any name, standard output's file keeps what it had, and gets the report and then any words.
result = pathlib.Path("result")
result.touch()
os.mkdir("folder")
os.link("result", "hard")
os.symlink("result", "soft")
os.symlink("..", "folder/up")
names = [
    "result", "./result", "folder/../result", "folder/up/result", result.resolve(), "hard", "soft",
    "/dev/stdout", "/dev/fd/1",
]
endings = [("finishes", 0, WORDS), ("deadlocks", 1, "")]
modes = [("w", ""), ("a", "earlier\n")]
for name, (compute, code, words), (mode, kept) in itertools.product(names, endings, modes):
    result.write_text("earlier\n")
    with result.open(mode) as stdout:
        ran = run(compute, "--out", name, stdout=stdout)
    assert (ran.returncode, ran.stderr) == (code, ""), ran
    assert result.read_text() == kept + run(compute).stdout + words, (ran, mode)
    assert result.samefile("hard"), ran
os.unlink("hard")

# An input is refused, even if standard output goes to it.
for name in ["fetch", "finishes", "memory"]:
    held = pathlib.Path(name).read_bytes()
    with open(name, "a") as stdout:
        for out in [name, "/dev/stdout"]:
            ran = run("finishes", "--out", out, stdout=stdout)
            assert ran.returncode == 2 and "which is an input" in ran.stderr, ran
    assert pathlib.Path(name).read_bytes() == held

# Any other file gets just the words, whatever standard output is.
near, far = socket.socketpair()
for stdout in [open("report", "w"), tempfile.TemporaryFile(dir="."), near, subprocess.DEVNULL]:
    result.write_text("earlier\n")
    ran = run("finishes", "--out", "result", stdout=stdout)
    assert (ran.returncode, ran.stderr, result.read_text()) == (0, "", WORDS), (ran, stdout)


def tree():
    paths = [pathlib.Path(top, name) for top, *names in os.walk(".") for name in sum(names, [])]
    return {path: path.is_file() and path.read_bytes() for path in paths}


# The system says which paths can't be a file. Those are refused before a run that would never end,
# and the rest are only written by a run that finishes.
links = {
    "to_folder": "folder", "to_new": "folder/made", "to_missing": "missing/made",
    "to_link": "to_missing", "in_file": "result/made", "to_slash": "missing/",
}
for name, target in links.items():
    os.symlink(target, name)
starts = [".", "folder", "result", "soft", "missing", *links]
ends = ["", "/", "/.", "/new", "/new/", "//new", "/./new", "/up", "/new/new", "/up/./to_new"]
for top, start, end in itertools.product(["", f"{os.getcwd()}/"], starts, ends):
    out, before = top + start + end, tree()
    is_new = not os.path.exists(out)
    try:
        open(out, "a").close()
    except (FileNotFoundError, NotADirectoryError, IsADirectoryError):
        ran = run("loops", "--out", out)
        assert (ran.returncode, ran.stdout) == (3, "") and tree() == before, ran
        assert ran.stderr.splitlines()[-1].startswith(f"sfc: {out}: "), ran
        continue

    if is_new:
        os.unlink(os.path.realpath(out))
    ran = run("deadlocks", "--out", out)
    assert (ran.returncode, ran.stderr) == (1, "") and tree() == before, ran
    ran = run("finishes", "--out", out)
    assert ran.returncode == 0 and pathlib.Path(out).read_text() == WORDS, ran
    if is_new:
        os.unlink(os.path.realpath(out))
    result.write_text("earlier\n")

# A loop of links is a bad option, and it isn't a folder either.
os.symlink("loop", "loop")
for out, code in [("loop", 2), ("loop/new", 3)]:
    ran = run("loops", "--out", out)
    assert (ran.returncode, ran.stdout) == (code, ""), ran
