#!/usr/bin/env python3
"""Checks how the reports' times grow, on traffic of a drawn shape. More ranker versions should make
little difference, and longer lists of results should cost no more than in proportion. It compares
one server with another, so the machine's speed doesn't matter. It takes a few minutes.

    stet build && slow/growth.py tmp/main [SEED]
"""
import dataclasses
import random
import sys

from size import ALL_DAYS, REPORTS, Traffic, seconds_for, server_with

PATHS = [report + ALL_DAYS for report in REPORTS if "baseline" not in report]
PATHS += ["/daily?device=mobile", f"/positions?device=tv&{ALL_DAYS}"]


def times_on(traffic):
    print(traffic)
    with server_with(traffic):
        return {path: min(seconds_for(path) for _ in range(3)) for path in PATHS}


def too_slow(small, large, allowed):
    """Returns the reports that take over `allowed` times as long on the larger traffic."""
    before, after = times_on(small), times_on(large)
    for path in PATHS:
        print(f"{path}: {before[path]:.2f} s, then {after[path]:.2f} s; {allowed:.1f} times allowed")
    return [path for path in PATHS if after[path] > allowed * before[path]]


def with_more_versions(rng):
    results = rng.randint(20, 30)
    few = Traffic(100_000, results, range(results), listings=rng.randint(1000, 10_000))
    return too_slow(few, dataclasses.replace(few, days_per_version=rng.randint(1, 7)), allowed=1.6)


def with_longer_lists(rng):
    """The displayed results keep their distance from the end of the list."""
    results, displayed = rng.randint(40, 60), rng.randint(5, 25)
    first = rng.randint(0, results - displayed)
    short = Traffic(10_000, results, range(first, first + displayed), listings=2000, days=1)
    short.id_format = f"hotel-{{:0{rng.randint(4, 20)}}}"
    first += 500 - results
    long = dataclasses.replace(short, results=500, displayed=range(first, first + displayed))
    return too_slow(short, long, allowed=500 / results)


if __name__ == "__main__":
    seed = int(sys.argv[2]) if sys.argv[2:] else random.randrange(1000)
    print(f"seed {seed}")
    rng = random.Random(seed)
    failed = with_more_versions(rng) + with_longer_lists(rng)
    assert not failed, failed
