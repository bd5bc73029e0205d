"""What size.py and growth.py share: made-up traffic, the reports that they time, and a server."""
import contextlib
import dataclasses
import datetime
import itertools
import json
import os
import random
import selectors
import socket
import subprocess
import sys
import tempfile
import time
import urllib.request

PORT = int(os.environ.get("PORT", 8091))
SITE, READER = "site-token-for-this-script", "reader-token-for-this-script"
RANKERS = 3
ALL_DAYS = "since=2027-01-01"

# Each path is ready for a range. With none, these read just the running totals.
REPORTS_ON_TOTALS = [
    "/positions?device=mobile&",
    "/positions?device=mobile&baseline=25&",
    "/appeal?device=mobile&",
    "/appeal?device=mobile&baseline=25&",
    "/appeal?device=mobile&ranker=v1.0&",
    "/quality?",
    "/dead-ends?",
]
DAILY_REPORT = "/daily?device=mobile&"
REPORTS = REPORTS_ON_TOTALS + [DAILY_REPORT]


def request(path, body):
    text = json.dumps(body)
    return (
        f"POST {path} HTTP/1.1\r\nhost: 127.0.0.1\r\nauthorization: Bearer {SITE}\r\n"
        f"content-type: application/json\r\ncontent-length: {len(text)}\r\n\r\n{text}"
    ).encode()


@dataclasses.dataclass
class Traffic:
    searches: int = 300_000
    results: int = 25
    displayed: range = range(25)
    listings: int = 50_000
    id_format: str = "h{}"
    top_click_rate: float = 0.25
    first_day: datetime.date = datetime.date(2027, 1, 1)
    days: int = 90
    days_per_version: int = 90

    def posts(self):
        """Ids and results are random, so few searches share a tally, or lie together on the disk."""
        rng = random.Random(1)
        names = [self.id_format.format(number) for number in range(self.listings)]
        for n in range(self.searches):
            age, results = n * self.days // self.searches, rng.sample(names, self.results)
            search = dict(id=f"{rng.getrandbits(64):x}", query=f"city {rng.randrange(100_000)}")
            search.update(device="mobile", ranker=f"v{n % RANKERS}.{age // self.days_per_version}")
            search.update(results=results, time=f"{self.first_day + datetime.timedelta(age)}T12:00:00Z")
            if len(self.displayed) < self.results:
                search["displayed"] = [results[at] for at in self.displayed]
            yield request("/searches", search)
            for rank, at in enumerate(self.displayed, 1):
                if rng.random() < self.top_click_rate / rank:
                    yield request("/clicks", dict(search=search["id"], listing=results[at]))


class Server:
    def __init__(self, program, data, port):
        env = dict(os.environ, SITE_TOKENS=f"web:{SITE}", READER_TOKENS=f"ann:{READER}")
        env.update(PORT=str(port), DATA=data)
        self.port = port
        self.process = subprocess.Popen([program], env=env, stderr=subprocess.DEVNULL)

    def wait_until_up(self):
        for _ in range(600):
            try:
                return self.get("/healthz")
            except OSError:
                time.sleep(0.1)
        raise AssertionError("the server didn't start")

    def kill(self):
        self.process.kill()
        self.process.wait()

    def post_all(self, posts):
        """Keeps one post waiting on each of 64 connections."""
        unsent, waiting = iter(posts), selectors.DefaultSelector()
        for post in itertools.islice(unsent, 64):
            connection = socket.create_connection(("127.0.0.1", self.port))
            connection.sendall(post)
            waiting.register(connection, selectors.EVENT_READ, bytearray())
        while waiting.get_map():
            ready = waiting.select(60)
            assert ready, "the server stopped answering"
            for (connection, _, _, reply), _ in ready:
                reply += connection.recv(4096) or sys.exit("the server hung up")
                if not reply.endswith(b"}"):
                    continue
                assert reply.startswith(b"HTTP/1.1 201"), reply
                reply.clear()
                if post := next(unsent, None):
                    connection.sendall(post)
                else:
                    waiting.unregister(connection)
                    connection.close()

    def get(self, path):
        headers = {"authorization": f"Bearer {READER}"}
        call = urllib.request.Request(f"http://127.0.0.1:{self.port}{path}", headers=headers)
        return urllib.request.urlopen(call, timeout=120).read()

    def seconds_for(self, path):
        began = time.monotonic()
        self.get(path)
        return time.monotonic() - began

    def peak_memory(self):
        with open(f"/proc/{self.process.pid}/status") as status:
            [line] = [line for line in status if line.startswith("VmHWM")]
        return f"{int(line.split()[1]) // 1000} MB at the peak so far"


@contextlib.contextmanager
def server_with(traffic, program, port=PORT):
    """Runs the program on new data, and posts the traffic to it."""
    with tempfile.TemporaryDirectory() as folder:
        server = Server(program, f"{folder}/data", port)
        try:
            server.wait_until_up()
            posts = list(traffic.posts())
            began = time.monotonic()
            server.post_all(posts)
            rate = len(posts) / (time.monotonic() - began)
            print(f"{rate:.0f} posts a second, {server.peak_memory()}", flush=True)
            yield server
        finally:
            server.kill()
