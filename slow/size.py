#!/usr/bin/env python3
"""Measures what README.md says under Size, and checks that the reports answer in time. Each of its
cases takes a few minutes, so the gate doesn't run it. With no case named, it runs them all.

    stet build && slow/size.py tmp/main [3-versions] [39-versions] [270-versions] [long-lists]
"""
import datetime
import json
import sys

from load import ALL_DAYS, DAILY_REPORT, RANKERS, REPORTS, REPORTS_ON_TOTALS
from load import Traffic, request, server_with

WEEK = "since=2027-02-01&until=2027-02-07"


def time_reports(server, days, reports, limit):
    for report in reports:
        seconds = server.seconds_for(report + days)
        print(f"{report + days}: {seconds:.2f} s, {server.peak_memory()}", flush=True)
        assert seconds < limit


def measure_versions(program, days_per_version):
    traffic = Traffic(days_per_version=days_per_version)
    with server_with(traffic, program) as server:
        # Peak memory only rises, and /daily reads every search even with no range. So that's timed
        # last, where it can't hide how little the others need.
        time_reports(server, "", REPORTS_ON_TOTALS, limit=20)
        time_reports(server, WEEK, REPORTS, limit=2)
        time_reports(server, ALL_DAYS, REPORTS, limit=20)
        time_reports(server, "", [DAILY_REPORT], limit=20)

        for report in ["/positions?device=mobile&", "/appeal?device=mobile&limit=1000&", "/quality?"]:
            assert server.get(report + ALL_DAYS) == server.get(report), report
        days = json.loads(server.get(f"/daily?device=mobile&limit=1000&{ALL_DAYS}"))["days"]
        assert len(days) == traffic.days * RANKERS
        assert sum(row["searches"] for row in days) == traffic.searches


def measure_long_lists(program):
    traffic = Traffic(
        searches=100_000, results=500, displayed=range(10), listings=2000, id_format="hotel-{:06}",
        top_click_rate=0.2, first_day=datetime.date(2027, 1, 4), days=1,
    )
    with server_with(traffic, program) as server:
        search = dict(id="tv", query="rome", device="tv", ranker="v1", results=["inn"])
        server.post_all([request("/searches", dict(search, time="2027-01-04T12:00:00Z"))])
        time_reports(server, "", REPORTS, limit=15)
        time_reports(server, "since=2027-01-04", REPORTS + ["/positions?device=tv&"], limit=15)


CASES = {
    "3-versions": lambda program: measure_versions(program, days_per_version=90),
    "39-versions": lambda program: measure_versions(program, days_per_version=7),
    "270-versions": lambda program: measure_versions(program, days_per_version=1),
    "long-lists": measure_long_lists,
}

program, *names = sys.argv[1:]
for name in names or CASES:
    print(f"{name}:", flush=True)
    CASES[name](program)
