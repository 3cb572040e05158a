#!/usr/bin/env python3
"""Keeps the deepest queues full of forwarded loads, for runs that would take many minutes if a
load, a result or an idle cycle had to search a queue."""
import sfc

DEPTH = 65536
ROUNDS = 30
COUNT = ROUNDS * DEPTH


def run_deep(fetch, compute, size, forward, hit=4, miss=200):
    """Runs two programs, whose lines are joined by semicolons, on `size` words that are all 0."""
    sfc.write_inputs(fetch.replace(";", "\n"), compute.replace(";", "\n"), "0 " * size)
    return sfc.run_to_end(*f"--depth {DEPTH} --forward {forward} --hit {hit} --miss {miss}".split())


def assert_filled(report, *queues):
    for queue in queues:
        row = next(line.split() for line in report.splitlines() if line.startswith(f"  {queue} "))
        peak = int(row[2].replace(",", ""))
        assert peak == DEPTH, report


def repeat(label, register, count, body):
    return (
        f"set {register}, {count}; {label}: {body}; "
        f"sub {register}, {register}, 1; bne {register}, r0, {label}"
    )


def in_each_round(*steps):
    return repeat("round", "r4", ROUNDS, ";".join(steps))


@sfc.scenario
def each_load_awaits_a_result_made_from_the_load_before():
    report, words = run_deep(
        repeat("a", "r1", COUNT, "load 0; store 0"),
        repeat("a", "r1", COUNT, "take r2; put r2+1"),
        size=1, forward=1_000_000,
    )
    assert words == [COUNT], report
    assert_filled(report, "operand")
    assert f"Forwarded: {COUNT - 1:,} loads" in report, report


@sfc.scenario
def loads_await_results_out_of_order():
    """In each round, compute idles while both queues fill with loads. The operands await the results
    in reverse order, and the indexes all await the last one. Each stream adds up what it takes."""
    fetch = in_each_round(
        "send 0",
        repeat("stores", "r1", DEPTH, "store r1"),
        repeat("loads", "r1", DEPTH, "sub r2, r5, r1; load r2+1; load_index 1"),
        repeat("takes", "r1", DEPTH, "take_index r2; add r3, r3, r2"),
    )
    compute = in_each_round(
        "take r2",
        repeat("idles", "r1", 5 * DEPTH, ""),
        repeat("puts", "r1", DEPTH, "add r2, r1, r4; put r2"),
        repeat("takes", "r1", DEPTH, "take r2; mul r2, r2, r1; add r3, r3, r2"),
    )
    report, words = run_deep(
        f"set r5, {DEPTH}; {fetch}; send r3; store 0",
        f"{compute}; take r2; add r3, r3, r2; put r3",
        size=DEPTH + 1, forward=3,
    )
    rounds, places = range(1, ROUNDS + 1), range(1, DEPTH + 1)
    indexes = sum(DEPTH * (1 + n) for n in rounds)
    operands = sum((word + n) * (DEPTH + 1 - word) for n in rounds for word in places)
    assert words == [indexes + operands] + [word + 1 for word in places], report
    assert_filled(report, "operand", "index", "address")
    assert f"Forwarded: {2 * COUNT:,} loads, {2 * COUNT:,} before" in report, report


@sfc.scenario
def each_total_depends_on_all_the_unfinished_stores():
    """In each round, compute idles while the queues fill with additions to one word, and a load
    behind each."""
    fetch = repeat("a", "r1", COUNT, "store_add 0; load 0")
    compute = in_each_round(
        repeat("idles", "r1", 3 * DEPTH, ""),
        repeat("puts", "r1", DEPTH, "put 3"),
        repeat("takes", "r1", DEPTH, "take r2; add r3, r3, r2"),
    )
    report, words = run_deep(f"{fetch}; store 1", f"{compute}; put r3", size=2, forward=3)
    assert words == [3 * COUNT, 3 * COUNT * (COUNT + 1) // 2], report
    assert_filled(report, "operand", "address")
    assert f"Forwarded: {COUNT:,} loads" in report, report


@sfc.scenario
def totals_wait_for_the_slowest_memory():
    """Fetch can't start a round until compute has taken the last total of the one before."""
    fetch = in_each_round(repeat("adds", "r1", DEPTH, "store_add 0; load 0"), "take_reply r2")
    compute = in_each_round(
        repeat("puts", "r1", DEPTH, "put 3"),
        repeat("takes", "r1", DEPTH, "take r2; add r3, r3, r2"),
        "reply 0",
    )
    report, words = run_deep(
        f"{fetch}; store 1", f"{compute}; put r3", size=2, forward=3, hit=1_000_000, miss=1_000_000
    )
    assert words == [3 * COUNT, 3 * COUNT * (COUNT + 1) // 2], report
    assert_filled(report, "operand", "address")
    assert "memory hasn't answered" in report and "being forwarded" not in report, report
