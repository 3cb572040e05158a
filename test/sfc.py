"""How the scripts in this folder assemble and run programs with the built tool, $PROGRAM."""
import os
import pathlib
import subprocess


def call(*args, stdout=subprocess.PIPE, timeout=30):
    return subprocess.run(
        [os.environ["PROGRAM"], *args],
        stdout=stdout, stderr=subprocess.PIPE, text=True, timeout=timeout,
    )


def assemble(stream, source, out):
    pathlib.Path("source").write_text(source)
    ran = call("assemble", stream, "source", "--out", out)
    assert ran.returncode == 0, ran


def write_inputs(fetch, compute, memory):
    """Makes the files fetch, compute and memory, from two sources and memory's text."""
    assemble("fetch", fetch, out="fetch")
    assemble("compute", compute, out="compute")
    pathlib.Path("memory").write_text(memory)


def run(*options, compute="compute", **how):
    """Runs the files that write_inputs made."""
    return call("run", "fetch", compute, "--memory", "memory", *options, **how)


def run_to_end(*options, **how):
    """Returns the report and the saved words of a run that has to finish."""
    after = pathlib.Path("after")
    ran = run("--out", after, *options, **how)
    assert ran.returncode == 0, ran
    words = [int(word) for word in after.read_text().split()]
    after.unlink()
    return ran.stdout, words


def scenario(check):
    """A decorator that runs its function at once, in an empty folder of its own."""
    os.mkdir(check.__name__)
    os.chdir(check.__name__)
    check()
    os.chdir("..")
