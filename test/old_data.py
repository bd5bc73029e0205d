#!/usr/bin/env python3
"""Starts the built server on data from before searches had days. undated/ has what the last such
version saved from README.md's example, and what it answered."""
import json
import pathlib
import tarfile

from server import call, get, running_server


def check_undated(reports):
    """The old data is undated, until a search is posted again with a time."""
    for path, report in reports.items():
        assert get(path) == report, path
        in_range = get(path + ("&" if "?" in path else "?") + "since=2000-01-01")
        assert not any(in_range.values()), in_range
    assert [row["day"] for row in get("/daily?device=mobile")["days"]] == [None, None]

    search = dict(id="b1", query="Rome", device="mobile", ranker="v2", results=["spa", "inn"])
    call("POST", "/searches", dict(search, time="2027-01-04T12:00:00Z"), statuses=[200])
    [row] = get("/quality?since=2000-01-01")["rankers"]
    assert (row["ranker"], row["searches"], row["clicks"], row["bookings"]) == ("v2", 1, 2, 1)
    assert all(get(path) == report for path, report in reports.items())


undated = pathlib.Path(__file__).parent / "undated"
with tarfile.open(undated / "data.tar.xz") as archive:
    archive.extractall("data")
with running_server():
    check_undated(json.loads((undated / "reports.json").read_text()))
