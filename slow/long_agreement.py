#!/usr/bin/env python3
"""Amends an agreement that has five years of daily outings, while others record and claim theirs.

It takes up to two minutes, depends on a machine that keeps up, and needs an empty database:

    DATA=$(mktemp -d) PROGRAM=tmp/main PORT=8123 kit/bin/with-database slow/long_agreement.py
"""
import threading
import time
from concurrent.futures import ThreadPoolExecutor
from datetime import timedelta

from service import DAY, add, call, times, with_server

DAYS, BUSY_GROUPS = 5 * 365, 3
PERIOD = {"starts_on": str((DAY - timedelta(DAYS)).date()), "ends_on": "2999-12-31"}
LINE = {"activity_id": 1, "hours": 5000, "min_group": 2, "max_group": 4}


def add_group():
    people = [add("/participants", name="Participant") for _ in range(2)]
    for person in people:
        add("/agreements", participant_id=person, reference="Plan", lines=[LINE], **PERIOD)
    return add("/accounts", name="Worker", role="worker"), people


def record_outing(group, days_ago):
    worker, people = group
    start = -days_ago * 24 * 60
    date = str((DAY - timedelta(days_ago)).date())
    outing = add("/outings", title="Walk", activity_id=1, planned_group=2, date=date)
    add(f"/outings/{outing}/shifts", worker_id=worker, **times(start, start + 120))
    for person, stayed in zip(people, [120, 60]):
        add(f"/outings/{outing}/attendance", participant_id=person, **times(start, start + stayed))
    add(f"/outings/{outing}/claims")


def amend_while_busy():
    add("/activities", name="Walking")
    regulars = add_group()
    for days_ago in range(DAYS):
        record_outing(regulars, days_ago)

    done = threading.Event()

    def keep_busy(group):
        for days_ago in range(DAYS):
            if not done.is_set():
                record_outing(group, days_ago)

    with ThreadPoolExecutor(BUSY_GROUPS) as pool:
        others = pool.map(keep_busy, [add_group() for _ in range(BUSY_GROUPS)])
        try:
            for method, path, body, status in [
                ("PUT", "/agreements/1/lines/1", {**LINE, "hours": 6000}, 200),
                ("PUT", "/agreements/1", {"reference": "Renamed", **PERIOD}, 200),
                ("POST", "/agreements/1/lines", {**LINE, "min_group": 5, "max_group": 6}, 201),
                ("PUT", "/agreements/1/lines/1", {**LINE, "min_group": 1}, 200),
            ]:
                time.sleep(1)
                began = time.monotonic()
                call(method, path, body, status)
                print(f"{method} {path} took {time.monotonic() - began:.1f} s")
        finally:
            done.set()
        list(others)

    # The last amendment raised their share of every outing from 60 minutes.
    assert call("GET", "/agreements/1/forecast")["items"][0]["used_minutes"] == 90 * DAYS


with_server(amend_while_busy)
