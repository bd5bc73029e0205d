#!/usr/bin/env python3
"""Runs the built server on simulated travelers, whose true behavior is known, and checks that the
reports recover it after a kill. Then sends it the largest inputs that it allows, and last
starts it on data from before searches had days."""
import collections
import concurrent.futures
import http.client
import json
import math
import os
import pathlib
import random
import subprocess
import tarfile
import threading
import time

PORT = int(os.environ["PORT"])
SITE, READER = "site-token-for-this-script", "reader-token-for-this-script"
connections = threading.local()


def call(method, path, body=None, statuses=(200, 201)):
    if not hasattr(connections, "own"):
        connections.own = http.client.HTTPConnection("127.0.0.1", PORT, timeout=60)
    token = READER if method == "GET" else SITE
    headers = {"authorization": f"Bearer {token}", "content-type": "application/json"}
    connections.own.request(method, path, body and json.dumps(body), headers)
    reply = connections.own.getresponse()
    text = reply.read()
    assert reply.status in statuses, (method, path, reply.status, text)
    return text


def get(path):
    return json.loads(call("GET", path))


def post_all(posts):
    with concurrent.futures.ThreadPoolExecutor(32) as pool:
        list(pool.map(lambda post: call("POST", *post), posts))


def start(data="data"):
    env = dict(os.environ, DATA=data, SITE_TOKENS=f"web:{SITE}", READER_TOKENS=f"ann:{READER}")
    server = subprocess.Popen([os.environ["PROGRAM"]], env=env, stderr=open("server.log", "a"))
    for _ in range(600):
        vars(connections).clear()
        try:
            call("GET", "/healthz")
            return server
        except ConnectionError:
            time.sleep(0.1)
    server.kill()
    raise AssertionError("the server didn't start")


APPEAL = {f"h{n}": 0.9 - 0.07 * n for n in range(12)}
ADVANTAGE = [1, 0.7, 0.5, 0.4, 0.3]


def simulated_posts():
    """Both rankers favor appealing listings, so raw click rates overstate the top's advantage."""
    rng = random.Random(1)
    posts, shown, clicks = [], collections.Counter(), collections.Counter()
    for n in range(8000):
        ranker, noise = rng.choice([("sharp", 0.1), ("vague", 0.6)])
        candidates = rng.sample(sorted(APPEAL), 5)
        results = sorted(candidates, key=lambda name: rng.gauss(-APPEAL[name], noise))
        displayed = results[: rng.choice([3, 5, 5])]
        search = dict(id=f"s{n}", query="rome", device="mobile", ranker=ranker)
        posts.append(("/searches", dict(search, results=results, displayed=displayed)))
        posts.append(("/clicks", dict(search=f"s{n}", listing="never-shown")))
        for at, listing in enumerate(displayed):
            shown[at] += 1
            if rng.random() < APPEAL[listing] * ADVANTAGE[at]:
                clicks[at] += 1
                posts += [("/clicks", dict(search=f"s{n}", listing=listing))] * rng.choice([1, 1, 2])
    rng.shuffle(posts)
    return posts, shown, clicks


def check_estimates(shown, clicks):
    positions = get("/positions?device=mobile")["positions"]
    assert len(positions) == 5
    for at, row in enumerate(positions):
        assert (row["shown"], row["clicks"]) == (shown[at], clicks[at]), row
        assert abs(row["advantage"] - ADVANTAGE[at]) < 0.04, row
    raw_advantage = (clicks[3] / shown[3]) / (clicks[0] / shown[0])
    assert raw_advantage < ADVANTAGE[3] - 0.1, "raw rates should be far off"

    listings = get("/appeal?device=mobile")["listings"]
    assert len(listings) == len(APPEAL)
    for row in listings:
        assert abs(row["appeal"] - APPEAL[row["listing"]]) < 0.06, row

    sharp, vague = get("/quality")["rankers"]
    assert sharp["adjusted_dcg"] > vague["adjusted_dcg"]
    assert sharp["adjusted_mean_position"] < vague["adjusted_mean_position"]


DESKTOP_ADVANTAGE = [1, 0.8, 0.7, 0.25]
BOOKED_SHARE = {name: 0.2 if n % 2 else 0.6 for n, name in enumerate(APPEAL)}


def desktop_posts():
    """An advertisement is always on top, tastes are the reverse of mobile's, and travelers book."""
    rng = random.Random(3)
    posts = []
    for n in range(6000):
        candidates = rng.sample(sorted(APPEAL), 3)
        results = ["ad"] + sorted(candidates, key=lambda name: rng.gauss(APPEAL[name], 0.4))
        search = dict(id=f"d{n}", query="rome", device="desktop", ranker="sharp", results=results)
        posts.append(("/searches", search))
        for at, listing in enumerate(results):
            if rng.random() < (1 - APPEAL.get(listing, 0.1)) * DESKTOP_ADVANTAGE[at]:
                action = dict(search=f"d{n}", listing=listing)
                posts.append(("/clicks", action))
                if rng.random() < BOOKED_SHARE.get(listing, 0):
                    posts.append(("/bookings", action))
    rng.shuffle(posts)
    return posts


def check_desktop():
    mobile = get("/appeal?device=mobile")
    post_all(desktop_posts())
    assert get("/appeal?device=mobile") == mobile

    top, *others = get("/positions?device=desktop")["positions"]
    assert (top["advantage"], top["why_not"], len(others)) == (None, "no_shared_listings", 3), top
    baseline = DESKTOP_ADVANTAGE[1]
    for row, advantage in zip(others, DESKTOP_ADVANTAGE[1:]):
        assert row["compared_with"] == 2 and abs(row["advantage"] - advantage / baseline) < 0.04, row

    *listings, ad = get("/appeal?device=desktop")["listings"]
    assert (ad["listing"], ad["appeal"], len(listings)) == ("ad", None, len(APPEAL)), ad
    for row in listings:
        appeal = (1 - APPEAL[row["listing"]]) * baseline
        assert abs(row["appeal"] - appeal) < 0.06, row
        assert abs(row["booking_appeal"] - appeal * BOOKED_SHARE[row["listing"]]) < 0.04, row


def check_quota():
    """A click that's refused before its search arrives is accepted afterward, and counts once."""
    post_all([("/clicks", dict(search="full", listing=f"stray{n}")) for n in range(2000)])
    action = dict(search="full", listing="inn")
    assert b"over_quota" in call("POST", "/clicks", action, statuses=[409])
    call("POST", "/bookings", action, statuses=[201])
    call("POST", "/searches", dict(id="full", query="oslo", device="tv", ranker="v", results=["inn"]))

    def counts():
        [row] = get("/positions?device=tv")["positions"]
        return row["shown"], row["clicks"], row["bookings"]

    assert counts() == (1, 0, 1)
    call("POST", "/clicks", action, statuses=[201])
    call("POST", "/clicks", action, statuses=[200])
    assert counts() == (1, 1, 1)


def check_baseline(filters, baseline):
    """All of these positions are in one group, so a baseline only rescales the figures."""
    usual = get(f"/positions?{filters}")["positions"]
    factor = usual[baseline - 1]["advantage"]
    moved = get(f"/positions?{filters}&baseline={baseline}")["positions"]
    assert len(moved) == len(usual) and moved[baseline - 1]["advantage"] == 1
    for was, row in zip(usual, moved):
        assert row == dict(was, compared_with=baseline, advantage=row["advantage"]), row
        assert is_product(was["advantage"], row["advantage"], factor), row

    usual = {row["listing"]: row for row in get(f"/appeal?{filters}&limit=1000")["listings"]}
    moved = get(f"/appeal?{filters}&limit=1000&baseline={baseline}")
    assert (moved["baseline_position"], len(moved["listings"])) == (baseline, len(usual))
    for row in moved["listings"]:
        was = usual.pop(row["listing"])
        for figure in ["appeal", "booking_appeal"]:
            assert is_product(row.pop(figure), was.pop(figure), factor), row
        assert row == was, row


def is_product(product, a, b):
    """Each of the three was rounded to six digits."""
    return math.isclose(product, a * b, rel_tol=1.5e-5)


def check_largest():
    """Every field is at its limit, and every listing is at 20 of the 500 positions."""
    rng = random.Random(2)
    names = [f"{n:x>128}" for n in range(500)]
    device, posts = "d" * 64, []
    for n in range(20):
        results, search = rng.sample(names, 500), f"{n:s>128}"
        fields = dict(id=search, query="İ" * 500, device=device, ranker="r" * 64)
        fields["time"] = f"2099-12-{12 + n}T23:59:59.999999999Z"
        posts.append(("/searches", dict(fields, results=results, displayed=results)))
        clicked = results if n == 0 else results[:5]
        posts += [("/clicks", dict(search=search, listing=name)) for name in clicked]
    posts += [("/clicks", dict(search=f"{1:s>128}", listing=name)) for name in names]
    posts += [("/bookings", dict(search=f"{0:s>128}", listing=f"{n:y>128}")) for n in range(2000)]
    post_all(posts)
    repeated = dict(fields, id="repeated", results=names[:-1] + names[:1])
    assert b"has a listing twice" in call("POST", "/searches", repeated, statuses=[400])

    positions = get(f"/positions?device={device}")["positions"]
    assert len(positions) == 500 and all(math.isfinite(row["advantage"]) for row in positions)
    assert len(get(f"/appeal?device={device}&limit=1000")["listings"]) == 500
    assert get(f"/quality?device={device}")["rankers"][0]["searches"] == 20
    assert len(get(f"/searches/{0:s>128}")["uncounted_bookings"]) == 2000
    assert len(get("/dead-ends?min_times=1&limit=1000")["queries"]) == 1

    # Just these searches are dated.
    widest = "since=0000-01-01&until=9999-12-31"
    for path in ["/positions?", "/appeal?limit=1000&", "/quality?", "/daily?"]:
        assert get(f"{path}device={device}&{widest}") == get(f"{path}device={device}"), path
    assert get(f"/daily?device={device}&{widest}")["total"] == 20
    assert get(f"/dead-ends?min_times=1&limit=1000&{widest}")["queries"] == []

    check_baseline(f"device={device}", 3)
    check_baseline(f"device={device}&{widest}", 500)


def check_undated(reports):
    """The old data is undated, until a search is posted again with a time."""
    for path, report in reports.items():
        assert get(path) == report, path
        in_range = get(path + ("&" if "?" in path else "?") + "since=2000-01-01")
        assert not any(in_range.values()), in_range
    assert [row["day"] for row in get("/daily?device=mobile")["days"]] == [None, None]

    search = dict(id="b1", query="Rome", device="mobile", ranker="v2", results=["spa", "inn"])
    call("POST", "/searches", dict(search, time="2027-01-04T12:00:00Z"), statuses=[200])
    [row] = get("/quality?since=2000-01-01")["rankers"]
    assert (row["ranker"], row["searches"], row["clicks"], row["bookings"]) == ("v2", 1, 2, 1)
    assert all(get(path) == report for path, report in reports.items())


server = start()
try:
    posts, shown, clicks = simulated_posts()
    post_all(posts)
    server.kill()
    server.wait()
    server = start()
    check_estimates(shown, clicks)
    check_desktop()
    check_quota()
    check_largest()
finally:
    server.kill()
    server.wait()

# This is what the last version without days saved from README.md's example, and what it answered.
undated = pathlib.Path(__file__).parent / "undated"
with tarfile.open(undated / "data.tar.xz") as archive:
    archive.extractall("undated-data")
server = start("undated-data")
try:
    check_undated(json.loads((undated / "reports.json").read_text()))
finally:
    server.kill()
    server.wait()
