#!/usr/bin/env python3
"""Takes the largest outing, agreements, corrections and a move through the built program.

It takes about a minute, and needs an empty database:

    DATA=$(mktemp -d) PROGRAM=tmp/main PORT=8123 kit/bin/with-database slow/largest.py
"""
import time
from concurrent.futures import ThreadPoolExecutor
from datetime import datetime, timedelta

from service import DAY, add, call, times, with_server

SHIFTS, PARTICIPANTS, LINES, CHANGES = 100, 200, 100, 100


def fill_outing():
    """Everyone overlaps, and no two come or go together, which makes the most shares."""
    date = str(DAY.date())
    activity = add("/activities", name="Festival")
    outing = add("/outings", title="Festival", activity_id=activity, planned_group=1, date=date)
    lines = [
        {"activity_id": activity, "hours": 100, "min_group": size, "max_group": size}
        for size in range(1, LINES + 1)
    ]
    for n in range(PARTICIPANTS):
        participant = add("/participants", name=f"Participant {n}")
        agreement = add("/agreements", participant_id=participant, reference="Plan",
                        starts_on=date, ends_on="2999-12-31", lines=lines)
        add(f"/outings/{outing}/attendance", participant_id=participant, **times(n, 2160 - n))

    def add_shift(n):
        worker = add("/accounts", name=f"Worker {n}", role="worker")
        add(f"/outings/{outing}/shifts", worker_id=worker, **times(300 + n * 5, 1800 - n * 5))
        return worker

    with ThreadPoolExecutor(4) as pool:
        workers = list(pool.map(add_shift, range(SHIFTS)))

    for path, body, code in [
        (f"/agreements/{agreement}/lines", lines[0], "agreement_full"),
        (f"/outings/{outing}/shifts", {"worker_id": workers[0], **times(0, 1)}, "outing_full"),
        (f"/outings/{outing}/attendance", {"participant_id": participant, **times(0, 1)}, "outing_full"),
    ]:
        assert call("POST", path, body, 409)["code"] == code
    return outing


def timed(method, path, body=None, status=200):
    start = time.monotonic()
    reply = call(method, path, body, status)
    print(f"{method} {path} took {time.monotonic() - start:.2f} s")
    return reply


def correct_largest_outing(outing):
    """Each correction has the most changes, and alters everyone's share."""
    sheet = call("GET", f"/outings/{outing}/timesheet")
    for action, records in [("change_shift", sheet["shifts"]), ("change_attendance", sheet["attendance"])]:
        changes = [
            {"action": action, "id": record["id"], **times(400 + n * 3, 1700 - n * 3)}
            for n, record in enumerate(records[:CHANGES])
        ]
        proposed = add(f"/outings/{outing}/corrections", reason="é" * 2000, changes=changes)
        preview = timed("GET", f"/corrections/{proposed}/preview")
        approved = timed("POST", f"/corrections/{proposed}/approve")
        assert approved["effects"] == preview["effects"] and len(preview["effects"]) == PARTICIPANTS

        # Everyone's line is replaced, apart from the one that was repaid.
        lines = call("GET", f"/claims/{approved['claim_id']}")["lines"]
        after = {each["participant_id"]: each["minutes_after"] for each in preview["effects"]}
        assert len(lines) == PARTICIPANTS - 1
        assert all(line["minutes"] == after[line["participant_id"]] for line in lines)
        assert sum(after.values()) == call("GET", f"/outings/{outing}/shares")["chargeable_minutes"]

    for _ in range(100):
        add(f"/outings/{outing}/corrections", reason="é" * 2000, changes=changes)
    assert len(timed("GET", "/corrections")["items"]) == 100


def move_largest_outing(outing):
    """It goes a day on and back again, once no line is live."""
    path = f"/outings/{outing}"
    shown, sheet, shares = (call("GET", path + part) for part in ["", "/timesheet", "/shares"])

    def move(days, status=200):
        plan = {field: shown[field] for field in ["title", "activity_id", "planned_group"]}
        return timed("PUT", path, {**plan, "date": str(DAY.date() + timedelta(days))}, status)

    assert move(1, 409)["code"] == "would_overcharge"
    while live := call("GET", "/claim-lines?status=submitted")["items"]:
        for line in live:
            call("POST", f"/claim-lines/{line['id']}/withdraw", {"reason": "Wrong date"})

    move(1)
    moved = call("GET", f"{path}/timesheet")
    for was, now in zip(sheet["shifts"] + sheet["attendance"], moved["shifts"] + moved["attendance"]):
        for end in ["starts_at", "ends_at"]:
            assert datetime.fromisoformat(now[end]) - datetime.fromisoformat(was[end]) == timedelta(1)
    assert call("GET", f"{path}/shares")["totals"] == shares["totals"]
    assert move(0) == shown and call("GET", f"{path}/timesheet") == sheet


def claim_largest_outing():
    outing = fill_outing()
    shares = call("GET", f"/outings/{outing}/shares")
    assert len(shares["slices"]) == 2 * (SHIFTS + PARTICIPANTS) - 1

    claim = call("POST", f"/outings/{outing}/claims", status=201)
    claimed = sum(line["minutes"] for line in claim["lines"])
    assert len(claim["lines"]) == PARTICIPANTS
    assert claimed == shares["chargeable_minutes"] <= sum(1500 - n * 10 for n in range(SHIFTS))
    assert len(call("GET", "/claim-lines")["items"]) == 100

    first = claim["lines"][0]
    call("POST", f"/claim-lines/{first['id']}/reject", {"reason": "é" * 2000})
    again = call("POST", f"/claim-lines/{first['id']}/resubmit", status=201)
    assert again["lines"][0]["portions"] == first["portions"]

    path = f"/claim-lines/{claim['lines'][1]['id']}"
    call("POST", f"{path}/pay")
    call("POST", f"{path}/withdraw", {"reason": "é" * 2000})
    assert call("POST", f"{path}/repay")["status"] == "repaid"

    short = call("GET", "/agreements/running-out")["items"]
    assert len({line["agreement_id"] for line in short}) == PARTICIPANTS

    correct_largest_outing(outing)
    move_largest_outing(outing)
    return call("GET", f"/claims/{again['id']}")


saved = with_server(claim_largest_outing)
assert with_server(lambda: call("GET", f"/claims/{saved['id']}")) == saved
