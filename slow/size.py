#!/usr/bin/env python3
"""Measures what README.md says under Size, and checks that each report on a week takes under two
seconds. It takes a few minutes, so the gate doesn't run it.

    stet build && slow/size.py tmp/main
"""
import datetime
import json
import os
import random
import selectors
import socket
import subprocess
import sys
import tempfile
import time
import urllib.request

PORT = int(os.environ.get("PORT", 8091))
SITE, READER = "site-token-for-this-script", "reader-token-for-this-script"
SEARCHES, RESULTS, LISTINGS, RANKERS, DAYS = 300_000, 25, 50_000, 3, 90
WEEK, ALL_DAYS = "since=2027-02-01&until=2027-02-07", "since=2027-01-01"
REPORTS = [
    "/positions?device=mobile&",
    "/positions?device=mobile&baseline=25&",
    "/appeal?device=mobile&",
    "/appeal?device=mobile&baseline=25&",
    "/appeal?device=mobile&ranker=v1&",
    "/quality?",
    "/dead-ends?",
    "/daily?device=mobile&",
]


def request(path, body):
    text = json.dumps(body)
    return (
        f"POST {path} HTTP/1.1\r\nhost: 127.0.0.1\r\nauthorization: Bearer {SITE}\r\n"
        f"content-type: application/json\r\ncontent-length: {len(text)}\r\n\r\n{text}"
    ).encode()


def made_up_posts():
    """Ids and results are random, so few searches share a tally, or lie together on the disk."""
    rng = random.Random(1)
    for n in range(SEARCHES):
        day = datetime.date(2027, 1, 1) + datetime.timedelta(n * DAYS // SEARCHES)
        results = [f"h{number}" for number in rng.sample(range(LISTINGS), RESULTS)]
        search = dict(id=f"{rng.getrandbits(64):x}", query=f"city {rng.randrange(100_000)}")
        search.update(device="mobile", ranker=f"v{n % RANKERS}", results=results)
        yield request("/searches", dict(search, time=f"{day}T12:00:00Z"))
        for position, listing in enumerate(results, 1):
            if rng.random() < 0.25 / position:
                yield request("/clicks", dict(search=search["id"], listing=listing))


def post_all(posts):
    """Keeps one post waiting on each of 64 connections."""
    unsent, waiting = iter(posts), selectors.DefaultSelector()
    for _ in range(64):
        connection = socket.create_connection(("127.0.0.1", PORT))
        connection.sendall(next(unsent))
        waiting.register(connection, selectors.EVENT_READ, bytearray())
    while waiting.get_map():
        ready = waiting.select(60)
        assert ready, "the server stopped answering"
        for (connection, _, _, reply), _ in ready:
            reply += connection.recv(4096) or sys.exit("the server hung up")
            if not reply.endswith(b"}"):
                continue
            assert reply.startswith(b"HTTP/1.1 201"), reply
            reply.clear()
            if post := next(unsent, None):
                connection.sendall(post)
            else:
                waiting.unregister(connection)
                connection.close()


def get(path):
    headers = {"authorization": f"Bearer {READER}"}
    call = urllib.request.Request(f"http://127.0.0.1:{PORT}{path}", headers=headers)
    return urllib.request.urlopen(call, timeout=120).read()


def start(data):
    env = dict(os.environ, SITE_TOKENS=f"web:{SITE}", READER_TOKENS=f"ann:{READER}")
    env.update(PORT=str(PORT), DATA=data)
    server = subprocess.Popen([sys.argv[1]], env=env, stderr=subprocess.DEVNULL)
    for _ in range(600):
        try:
            get("/healthz")
            return server
        except OSError:
            time.sleep(0.1)
    server.kill()
    raise AssertionError("the server didn't start")


def peak_memory(server):
    with open(f"/proc/{server.pid}/status") as status:
        [line] = [line for line in status if line.startswith("VmHWM")]
    return f"{int(line.split()[1]) // 1000} MB at the peak so far"


def time_reports(server, days, reports):
    for report in reports:
        began = time.monotonic()
        get(report + days)
        seconds = time.monotonic() - began
        print(f"{report + days}: {seconds:.2f} s, {peak_memory(server)}", flush=True)
        assert days != WEEK or seconds < 2


def measure(server):
    posts = list(made_up_posts())
    began = time.monotonic()
    post_all(posts)
    print(f"{len(posts) / (time.monotonic() - began):.0f} posts a second, {peak_memory(server)}")

    time_reports(server, "", REPORTS[:-1])
    time_reports(server, WEEK, REPORTS)
    time_reports(server, ALL_DAYS, REPORTS)
    time_reports(server, "", REPORTS[-1:])

    assert get(f"/quality?{ALL_DAYS}") == get("/quality")
    days = json.loads(get(f"/daily?device=mobile&limit=1000&{ALL_DAYS}"))["days"]
    assert len(days) == DAYS * RANKERS and sum(row["searches"] for row in days) == SEARCHES


if __name__ == "__main__":
    with tempfile.TemporaryDirectory() as folder:
        server = start(f"{folder}/data")
        try:
            measure(server)
        finally:
            server.kill()
            server.wait()
