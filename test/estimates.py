#!/usr/bin/env python3
"""Runs the built server on simulated travelers, whose true behavior is known, and checks that the
reports recover it after a kill."""
import collections
import random

from server import get, post_all, running_server

APPEAL = {f"h{n}": 0.9 - 0.07 * n for n in range(12)}
ADVANTAGE = [1, 0.7, 0.5, 0.4, 0.3]


def simulated_posts():
    """Both rankers favor appealing listings, so raw click rates overstate the top's advantage."""
    rng = random.Random(1)
    posts, shown, clicks = [], collections.Counter(), collections.Counter()
    for n in range(8000):
        ranker, noise = rng.choice([("sharp", 0.1), ("vague", 0.6)])
        candidates = rng.sample(sorted(APPEAL), 5)
        results = sorted(candidates, key=lambda name: rng.gauss(-APPEAL[name], noise))
        displayed = results[: rng.choice([3, 5, 5])]
        search = dict(id=f"s{n}", query="rome", device="mobile", ranker=ranker)
        posts.append(("/searches", dict(search, results=results, displayed=displayed)))
        posts.append(("/clicks", dict(search=f"s{n}", listing="never-shown")))
        for at, listing in enumerate(displayed):
            shown[at] += 1
            if rng.random() < APPEAL[listing] * ADVANTAGE[at]:
                clicks[at] += 1
                posts += [("/clicks", dict(search=f"s{n}", listing=listing))] * rng.choice([1, 1, 2])
    rng.shuffle(posts)
    return posts, shown, clicks


def check_estimates(shown, clicks):
    positions = get("/positions?device=mobile")["positions"]
    assert len(positions) == 5
    for at, row in enumerate(positions):
        assert (row["shown"], row["clicks"]) == (shown[at], clicks[at]), row
        assert abs(row["advantage"] - ADVANTAGE[at]) < 0.04, row
    raw_advantage = (clicks[3] / shown[3]) / (clicks[0] / shown[0])
    assert raw_advantage < ADVANTAGE[3] - 0.1, "raw rates should be far off"

    listings = get("/appeal?device=mobile")["listings"]
    assert len(listings) == len(APPEAL)
    for row in listings:
        assert abs(row["appeal"] - APPEAL[row["listing"]]) < 0.06, row

    sharp, vague = get("/quality")["rankers"]
    assert sharp["adjusted_dcg"] > vague["adjusted_dcg"]
    assert sharp["adjusted_mean_position"] < vague["adjusted_mean_position"]


DESKTOP_ADVANTAGE = [1, 0.8, 0.7, 0.25]
BOOKED_SHARE = {name: 0.2 if n % 2 else 0.6 for n, name in enumerate(APPEAL)}


def desktop_posts():
    """An advertisement is always on top, tastes are the reverse of mobile's, and travelers book."""
    rng = random.Random(3)
    posts = []
    for n in range(6000):
        candidates = rng.sample(sorted(APPEAL), 3)
        results = ["ad"] + sorted(candidates, key=lambda name: rng.gauss(APPEAL[name], 0.4))
        search = dict(id=f"d{n}", query="rome", device="desktop", ranker="sharp", results=results)
        posts.append(("/searches", search))
        for at, listing in enumerate(results):
            if rng.random() < (1 - APPEAL.get(listing, 0.1)) * DESKTOP_ADVANTAGE[at]:
                action = dict(search=f"d{n}", listing=listing)
                posts.append(("/clicks", action))
                if rng.random() < BOOKED_SHARE.get(listing, 0):
                    posts.append(("/bookings", action))
    rng.shuffle(posts)
    return posts


def check_desktop():
    mobile = get("/appeal?device=mobile")
    post_all(desktop_posts())
    assert get("/appeal?device=mobile") == mobile

    top, *others = get("/positions?device=desktop")["positions"]
    assert (top["advantage"], top["why_not"], len(others)) == (None, "no_shared_listings", 3), top
    baseline = DESKTOP_ADVANTAGE[1]
    for row, advantage in zip(others, DESKTOP_ADVANTAGE[1:]):
        assert row["compared_with"] == 2 and abs(row["advantage"] - advantage / baseline) < 0.04, row

    *listings, ad = get("/appeal?device=desktop")["listings"]
    assert (ad["listing"], ad["appeal"], len(listings)) == ("ad", None, len(APPEAL)), ad
    for row in listings:
        appeal = (1 - APPEAL[row["listing"]]) * baseline
        assert abs(row["appeal"] - appeal) < 0.06, row
        assert abs(row["booking_appeal"] - appeal * BOOKED_SHARE[row["listing"]]) < 0.04, row


posts, shown, clicks = simulated_posts()
with running_server():
    post_all(posts)
with running_server():
    check_estimates(shown, clicks)
    check_desktop()
