"""Starts and calls the built server, for the scripts beside this file."""
import concurrent.futures
import contextlib
import http.client
import json
import os
import subprocess
import threading
import time

PORT = int(os.environ["PORT"])
SITE, READER = "site-token-for-this-script", "reader-token-for-this-script"
connections = threading.local()


def call(method, path, body=None, statuses=(200, 201)):
    if not hasattr(connections, "own"):
        connections.own = http.client.HTTPConnection("127.0.0.1", PORT, timeout=60)
    token = READER if method == "GET" else SITE
    headers = {"authorization": f"Bearer {token}", "content-type": "application/json"}
    connections.own.request(method, path, body and json.dumps(body), headers)
    reply = connections.own.getresponse()
    text = reply.read()
    assert reply.status in statuses, (method, path, reply.status, text)
    return text


def get(path):
    return json.loads(call("GET", path))


def post_all(posts):
    with concurrent.futures.ThreadPoolExecutor(32) as pool:
        list(pool.map(lambda post: call("POST", *post), posts))


def wait_until_up():
    for _ in range(600):
        vars(connections).clear()
        try:
            return call("GET", "/healthz")
        except ConnectionError:
            time.sleep(0.1)
    raise AssertionError("the server didn't start")


@contextlib.contextmanager
def running_server():
    """The server keeps its data in data/, and is killed at the end of the block."""
    env = dict(os.environ, DATA="data", SITE_TOKENS=f"web:{SITE}", READER_TOKENS=f"ann:{READER}")
    server = subprocess.Popen([os.environ["PROGRAM"]], env=env, stderr=open("server.log", "a"))
    try:
        wait_until_up()
        yield
    finally:
        server.kill()
        server.wait()
