#!/usr/bin/env python3
"""Measures what README.md says under Size, and checks that the reports answer in time. Each of its
cases takes a few minutes, so the gate doesn't run it. With no case named, it runs them all.

    stet build && slow/size.py tmp/main [usual] [weekly] [daily] [long]
"""
import contextlib
import dataclasses
import datetime
import itertools
import json
import os
import random
import selectors
import socket
import subprocess
import sys
import tempfile
import time
import urllib.request

PORT = int(os.environ.get("PORT", 8091))
SITE, READER = "site-token-for-this-script", "reader-token-for-this-script"
RANKERS = 3
WEEK, ALL_DAYS = "since=2027-02-01&until=2027-02-07", "since=2027-01-01"
REPORTS = [
    "/positions?device=mobile&",
    "/positions?device=mobile&baseline=25&",
    "/appeal?device=mobile&",
    "/appeal?device=mobile&baseline=25&",
    "/appeal?device=mobile&ranker=v1.0&",
    "/quality?",
    "/dead-ends?",
    "/daily?device=mobile&",
]


def request(path, body):
    text = json.dumps(body)
    return (
        f"POST {path} HTTP/1.1\r\nhost: 127.0.0.1\r\nauthorization: Bearer {SITE}\r\n"
        f"content-type: application/json\r\ncontent-length: {len(text)}\r\n\r\n{text}"
    ).encode()


@dataclasses.dataclass
class Traffic:
    searches: int = 300_000
    results: int = 25
    displayed: range = range(25)
    listings: int = 50_000
    id_format: str = "h{}"
    top_click_rate: float = 0.25
    first_day: datetime.date = datetime.date(2027, 1, 1)
    days: int = 90
    days_per_version: int = 90

    def posts(self):
        """Ids and results are random, so few searches share a tally, or lie together on the disk."""
        rng = random.Random(1)
        names = [self.id_format.format(number) for number in range(self.listings)]
        for n in range(self.searches):
            age, results = n * self.days // self.searches, rng.sample(names, self.results)
            search = dict(id=f"{rng.getrandbits(64):x}", query=f"city {rng.randrange(100_000)}")
            search.update(device="mobile", ranker=f"v{n % RANKERS}.{age // self.days_per_version}")
            search.update(results=results, time=f"{self.first_day + datetime.timedelta(age)}T12:00:00Z")
            if len(self.displayed) < self.results:
                search["displayed"] = [results[at] for at in self.displayed]
            yield request("/searches", search)
            for rank, at in enumerate(self.displayed, 1):
                if rng.random() < self.top_click_rate / rank:
                    yield request("/clicks", dict(search=search["id"], listing=results[at]))


def post_all(posts, port=PORT):
    """Keeps one post waiting on each of 64 connections."""
    unsent, waiting = iter(posts), selectors.DefaultSelector()
    for post in itertools.islice(unsent, 64):
        connection = socket.create_connection(("127.0.0.1", port))
        connection.sendall(post)
        waiting.register(connection, selectors.EVENT_READ, bytearray())
    while waiting.get_map():
        ready = waiting.select(60)
        assert ready, "the server stopped answering"
        for (connection, _, _, reply), _ in ready:
            reply += connection.recv(4096) or sys.exit("the server hung up")
            if not reply.endswith(b"}"):
                continue
            assert reply.startswith(b"HTTP/1.1 201"), reply
            reply.clear()
            if post := next(unsent, None):
                connection.sendall(post)
            else:
                waiting.unregister(connection)
                connection.close()


def get(path, port=PORT):
    headers = {"authorization": f"Bearer {READER}"}
    call = urllib.request.Request(f"http://127.0.0.1:{port}{path}", headers=headers)
    return urllib.request.urlopen(call, timeout=120).read()


def start(data, port):
    env = dict(os.environ, SITE_TOKENS=f"web:{SITE}", READER_TOKENS=f"ann:{READER}")
    env.update(PORT=str(port), DATA=data)
    server = subprocess.Popen([sys.argv[1]], env=env, stderr=subprocess.DEVNULL)
    for _ in range(600):
        try:
            get("/healthz", port)
            return server
        except OSError:
            time.sleep(0.1)
    server.kill()
    raise AssertionError("the server didn't start")


def peak_memory(server):
    with open(f"/proc/{server.pid}/status") as status:
        [line] = [line for line in status if line.startswith("VmHWM")]
    return f"{int(line.split()[1]) // 1000} MB at the peak so far"


@contextlib.contextmanager
def server_with(traffic, port=PORT):
    with tempfile.TemporaryDirectory() as folder:
        server = start(f"{folder}/data", port)
        try:
            posts = list(traffic.posts())
            began = time.monotonic()
            post_all(posts, port)
            rate = len(posts) / (time.monotonic() - began)
            print(f"{rate:.0f} posts a second, {peak_memory(server)}", flush=True)
            yield server
        finally:
            server.kill()
            server.wait()


def seconds_for(path, port=PORT):
    began = time.monotonic()
    get(path, port)
    return time.monotonic() - began


def time_reports(server, days, reports, limit):
    for report in reports:
        seconds = seconds_for(report + days)
        print(f"{report + days}: {seconds:.2f} s, {peak_memory(server)}", flush=True)
        assert seconds < limit


def measure_versions(days_per_version):
    traffic = Traffic(days_per_version=days_per_version)
    with server_with(traffic) as server:
        time_reports(server, "", REPORTS[:-1], limit=20)
        time_reports(server, WEEK, REPORTS, limit=2)
        time_reports(server, ALL_DAYS, REPORTS, limit=20)
        time_reports(server, "", REPORTS[-1:], limit=20)

        for report in ["/positions?device=mobile&", "/appeal?device=mobile&limit=1000&", "/quality?"]:
            assert get(report + ALL_DAYS) == get(report), report
        days = json.loads(get(f"/daily?device=mobile&limit=1000&{ALL_DAYS}"))["days"]
        assert len(days) == traffic.days * RANKERS
        assert sum(row["searches"] for row in days) == traffic.searches


def measure_long_lists():
    traffic = Traffic(
        searches=100_000, results=500, displayed=range(10), listings=2000, id_format="hotel-{:06}",
        top_click_rate=0.2, first_day=datetime.date(2027, 1, 4), days=1,
    )
    with server_with(traffic) as server:
        search = dict(id="tv", query="rome", device="tv", ranker="v1", results=["inn"])
        post_all([request("/searches", dict(search, time="2027-01-04T12:00:00Z"))])
        time_reports(server, "", REPORTS, limit=15)
        time_reports(server, "since=2027-01-04", REPORTS + ["/positions?device=tv&"], limit=15)


CASES = {
    "usual": lambda: measure_versions(days_per_version=90),
    "weekly": lambda: measure_versions(days_per_version=7),
    "daily": lambda: measure_versions(days_per_version=1),
    "long": measure_long_lists,
}

if __name__ == "__main__":
    for name in sys.argv[2:] or CASES:
        print(f"{name}:", flush=True)
        CASES[name]()
