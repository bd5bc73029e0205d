#!/usr/bin/env python3
"""Sends the built server the largest inputs that it allows, and reads every report on them."""
import math
import random

from server import call, get, post_all, running_server


def check_baseline(filters, baseline):
    """All of these positions are in one group, so a baseline only rescales the figures."""
    usual = get(f"/positions?{filters}")["positions"]
    factor = usual[baseline - 1]["advantage"]
    moved = get(f"/positions?{filters}&baseline={baseline}")["positions"]
    assert len(moved) == len(usual) and moved[baseline - 1]["advantage"] == 1
    for was, row in zip(usual, moved):
        assert row == dict(was, compared_with=baseline, advantage=row["advantage"]), row
        assert is_product(was["advantage"], row["advantage"], factor), row

    usual = {row["listing"]: row for row in get(f"/appeal?{filters}&limit=1000")["listings"]}
    moved = get(f"/appeal?{filters}&limit=1000&baseline={baseline}")
    assert (moved["baseline_position"], len(moved["listings"])) == (baseline, len(usual))
    for row in moved["listings"]:
        was = usual.pop(row["listing"])
        for figure in ["appeal", "booking_appeal"]:
            assert is_product(row.pop(figure), was.pop(figure), factor), row
        assert row == was, row


def is_product(product, a, b):
    """Each of the three was rounded to six digits."""
    return math.isclose(product, a * b, rel_tol=1.5e-5)


def check_largest():
    """Every field is at its limit, and every listing is at 20 of the 500 positions."""
    rng = random.Random(2)
    names = [f"{n:x>128}" for n in range(500)]
    device, posts = "d" * 64, []
    for n in range(20):
        results, search = rng.sample(names, 500), f"{n:s>128}"
        fields = dict(id=search, query="İ" * 500, device=device, ranker="r" * 64)
        fields["time"] = f"2099-12-{12 + n}T23:59:59.999999999Z"
        posts.append(("/searches", dict(fields, results=results, displayed=results)))
        clicked = results if n == 0 else results[:5]
        posts += [("/clicks", dict(search=search, listing=name)) for name in clicked]
    posts += [("/clicks", dict(search=f"{1:s>128}", listing=name)) for name in names]
    posts += [("/bookings", dict(search=f"{0:s>128}", listing=f"{n:y>128}")) for n in range(2000)]
    post_all(posts)
    repeated = dict(fields, id="repeated", results=names[:-1] + names[:1])
    assert b"has a listing twice" in call("POST", "/searches", repeated, statuses=[400])

    positions = get(f"/positions?device={device}")["positions"]
    assert len(positions) == 500 and all(math.isfinite(row["advantage"]) for row in positions)
    assert len(get(f"/appeal?device={device}&limit=1000")["listings"]) == 500
    assert get(f"/quality?device={device}")["rankers"][0]["searches"] == 20
    assert len(get(f"/searches/{0:s>128}")["uncounted_bookings"]) == 2000
    assert len(get("/dead-ends?min_times=1&limit=1000")["queries"]) == 1

    # Just these searches are dated.
    widest = "since=0000-01-01&until=9999-12-31"
    for path in ["/positions?", "/appeal?limit=1000&", "/quality?", "/daily?"]:
        assert get(f"{path}device={device}&{widest}") == get(f"{path}device={device}"), path
    assert get(f"/daily?device={device}&{widest}")["total"] == 20
    assert get(f"/dead-ends?min_times=1&limit=1000&{widest}")["queries"] == []

    check_baseline(f"device={device}", 3)
    check_baseline(f"device={device}&{widest}", 500)


with running_server():
    # This is the one dead end. It's undated, so a range has to leave it out.
    call("POST", "/searches", dict(id="u", query="rome", device="tv", ranker="v", results=["inn"]))
    check_largest()
