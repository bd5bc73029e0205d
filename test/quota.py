#!/usr/bin/env python3
"""A click that's refused at the quota before its search arrives is accepted afterward, and counts
once."""
from server import call, get, post_all, running_server


def counts():
    [row] = get("/positions?device=tv")["positions"]
    return row["shown"], row["clicks"], row["bookings"]


with running_server():
    post_all([("/clicks", dict(search="full", listing=f"stray{n}")) for n in range(2000)])
    action = dict(search="full", listing="inn")
    assert b"over_quota" in call("POST", "/clicks", action, statuses=[409])
    call("POST", "/bookings", action, statuses=[201])
    call("POST", "/searches", dict(id="full", query="oslo", device="tv", ranker="v", results=["inn"]))
    assert counts() == (1, 0, 1)

    call("POST", "/clicks", action, statuses=[201])
    call("POST", "/clicks", action, statuses=[200])
    assert counts() == (1, 1, 1)
