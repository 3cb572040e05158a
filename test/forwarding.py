#!/usr/bin/env python3
"""Keeps the deepest queues full of forwarded loads, for runs that would take many minutes if a
load, a result or an idle cycle had to search a queue."""
import os
import pathlib
import subprocess

program = os.environ["PROGRAM"]
DEPTH = 65536
ROUNDS = 30


def run(fetch, compute, words, forward, hit=4, miss=200):
    for stream, source in [("fetch", fetch), ("compute", compute)]:
        pathlib.Path("source").write_text(source.replace(";", "\n"))
        subprocess.run([program, "assemble", stream, "source", "--out", stream], check=True)
    pathlib.Path("memory").write_text("0 " * words)
    options = f"--memory memory --out after --depth {DEPTH} --forward {forward}"
    options += f" --hit {hit} --miss {miss}"
    report = subprocess.run(
        [program, "run", "fetch", "compute", *options.split()],
        check=True, stdout=subprocess.PIPE, text=True, timeout=30,
    ).stdout
    return report, [int(word) for word in pathlib.Path("after").read_text().split()]


def peak(report, queue):
    row = next(line.split() for line in report.splitlines() if line.startswith(f"  {queue} "))
    return int(row[2].replace(",", ""))


def repeat(label, register, count, body):
    return (
        f"set {register}, {count}; {label}: {body}; "
        f"sub {register}, {register}, 1; bne {register}, r0, {label}"
    )


# Each load awaits the result that's worked out from the load before it.
count = ROUNDS * DEPTH
report, words = run(
    repeat("a", "r1", count, "load 0; store 0"),
    repeat("a", "r1", count, "take r2; put r2+1"),
    words=1, forward=1_000_000,
)
assert words == [count] and peak(report, "operand") == DEPTH, report
assert f"Forwarded: {count - 1:,} loads" in report, report

# In each round, compute idles while both queues fill with loads. The operands await the results in
# reverse order, and the indexes all await the last one. Each stream adds up what it takes.
fetch_round = [
    "send 0",
    repeat("stores", "r1", DEPTH, "store r1"),
    repeat("loads", "r1", DEPTH, "sub r2, r5, r1; load r2+1; load_index 1"),
    repeat("takes", "r1", DEPTH, "take_index r2; add r3, r3, r2"),
]
compute_round = [
    "take r2",
    repeat("idles", "r1", 5 * DEPTH, ""),
    repeat("puts", "r1", DEPTH, "add r2, r1, r4; put r2"),
    repeat("takes", "r1", DEPTH, "take r2; mul r2, r2, r1; add r3, r3, r2"),
]
report, words = run(
    f"set r5, {DEPTH}; {repeat('round', 'r4', ROUNDS, ';'.join(fetch_round))}; send r3; store 0",
    f"{repeat('round', 'r4', ROUNDS, ';'.join(compute_round))}; take r2; add r3, r3, r2; put r3",
    words=DEPTH + 1, forward=3,
)
rounds, places = range(1, ROUNDS + 1), range(1, DEPTH + 1)
indexes = sum(DEPTH * (1 + n) for n in rounds)
operands = sum((word + n) * (DEPTH + 1 - word) for n in rounds for word in places)
assert words == [indexes + operands] + [word + 1 for word in places], report
assert [peak(report, queue) for queue in ["operand", "index", "address"]] == [DEPTH] * 3, report
assert f"Forwarded: {2 * count:,} loads, {2 * count:,} before" in report, report

# In each round, compute idles while the queues fill with additions to one word, and a load behind
# each. So every load gets a total that depends on all the unfinished stores before it.
compute_round = [
    repeat("idles", "r1", 3 * DEPTH, ""),
    repeat("puts", "r1", DEPTH, "put 3"),
    repeat("takes", "r1", DEPTH, "take r2; add r3, r3, r2"),
]
report, words = run(
    f"{repeat('a', 'r1', count, 'store_add 0; load 0')}; store 1",
    f"{repeat('round', 'r4', ROUNDS, ';'.join(compute_round))}; put r3",
    words=2, forward=3,
)
assert words == [3 * count, 3 * count * (count + 1) // 2], report
assert [peak(report, queue) for queue in ["operand", "address"]] == [DEPTH] * 2, report
assert f"Forwarded: {count:,} loads" in report, report

# Memory is as slow as it can be, so the queues fill with totals that wait for it. Fetch can't start
# a round until compute has taken the last total of the one before.
compute_round = [
    repeat("puts", "r1", DEPTH, "put 3"),
    repeat("takes", "r1", DEPTH, "take r2; add r3, r3, r2"),
    "reply 0",
]
fetch_round = [repeat("adds", "r1", DEPTH, "store_add 0; load 0"), "take_reply r2"]
report, words = run(
    f"{repeat('round', 'r4', ROUNDS, ';'.join(fetch_round))}; store 1",
    f"{repeat('round', 'r4', ROUNDS, ';'.join(compute_round))}; put r3",
    words=2, forward=3, hit=1_000_000, miss=1_000_000,
)
assert words == [3 * count, 3 * count * (count + 1) // 2], report
assert [peak(report, queue) for queue in ["operand", "address"]] == [DEPTH] * 2, report
assert "memory hasn't answered" in report and "being forwarded" not in report, report
