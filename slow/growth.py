#!/usr/bin/env python3
"""Checks how the reports' times grow, on traffic of a drawn shape. More ranker versions should make
little difference to a range, and longer lists of results should cost no more than in proportion. It
compares one server with another, so the machine's speed doesn't matter. It takes a few minutes.

    stet build && slow/growth.py tmp/main [SEED]
"""
import dataclasses
import random
import sys

from load import ALL_DAYS, PORT, REPORTS, Traffic, server_with

RANGES = [report + ALL_DAYS for report in REPORTS if "baseline" not in report]
RANGES += [f"/positions?device=tv&{ALL_DAYS}"]


def too_slow(program, paths, small, large, allowed):
    """Returns the reports that take over `allowed` times as long on the larger traffic."""
    print(small, large, sep="\n")
    failed = []
    with server_with(small, program) as first, server_with(large, program, PORT + 1) as second:
        for path in paths:
            # The servers take turns, since a shared machine's speed drifts.
            turns = [(first.seconds_for(path), second.seconds_for(path)) for _ in range(5)]
            before, after = map(min, zip(*turns))
            print(f"{path}: {before:.2f} s, then {after:.2f} s; {allowed:.1f} times allowed")
            if after > allowed * before:
                failed.append(path)
    return failed


def with_more_versions(program, rng):
    """A report with no range is left out, as it reads the running tallies, which versions add to."""
    results = rng.randint(20, 30)
    few = Traffic(100_000, results, range(results), listings=rng.randint(1000, 10_000))
    many = dataclasses.replace(few, days_per_version=rng.randint(1, 7))
    return too_slow(program, RANGES, few, many, allowed=1.6)


def with_longer_lists(program, rng):
    """The displayed results keep their distance from the end of the list."""
    results, displayed = rng.randint(40, 60), rng.randint(5, 25)
    first = rng.randint(0, results - displayed)
    short = Traffic(10_000, results, range(first, first + displayed), listings=2000, days=1)
    short.id_format = f"hotel-{{:0{rng.randint(4, 20)}}}"
    first += 500 - results
    long = dataclasses.replace(short, results=500, displayed=range(first, first + displayed))
    return too_slow(program, RANGES + ["/daily?device=mobile"], short, long, allowed=500 / results)


program = sys.argv[1]
seed = int(sys.argv[2]) if sys.argv[2:] else random.randrange(1000)
print(f"seed {seed}")
rng = random.Random(seed)
failed = with_more_versions(program, rng) + with_longer_lists(program, rng)
assert not failed, failed
