#!/usr/bin/env python3
"""Takes the largest outing and agreements through the built program, and restarts it.

It takes about a minute, and needs an empty database:

    DATA=$(mktemp -d) PROGRAM=tmp/main PORT=8123 kit/bin/with-database slow/largest.py
"""
from concurrent.futures import ThreadPoolExecutor

from service import DAY, add, call, times, with_server

SHIFTS, PARTICIPANTS, LINES = 100, 200, 100


def fill_outing():
    """Everyone overlaps, and no two come or go together, which makes the most shares."""
    date = str(DAY.date())
    activity = add("/activities", name="Festival")
    outing = add("/outings", title="Festival", activity_id=activity, planned_group=1, date=date)
    lines = [
        {"activity_id": activity, "hours": 100, "min_group": size, "max_group": size}
        for size in range(1, LINES + 1)
    ]
    for n in range(PARTICIPANTS):
        participant = add("/participants", name=f"Participant {n}")
        agreement = add("/agreements", participant_id=participant, reference="Plan",
                        starts_on=date, ends_on="2999-12-31", lines=lines)
        add(f"/outings/{outing}/attendance", participant_id=participant, **times(n, 2160 - n))

    def add_shift(n):
        worker = add("/accounts", name=f"Worker {n}", role="worker")
        add(f"/outings/{outing}/shifts", worker_id=worker, **times(300 + n * 5, 1800 - n * 5))
        return worker

    with ThreadPoolExecutor(4) as pool:
        workers = list(pool.map(add_shift, range(SHIFTS)))

    for path, body, code in [
        (f"/agreements/{agreement}/lines", lines[0], "agreement_full"),
        (f"/outings/{outing}/shifts", {"worker_id": workers[0], **times(0, 1)}, "outing_full"),
        (f"/outings/{outing}/attendance", {"participant_id": participant, **times(0, 1)}, "outing_full"),
    ]:
        assert call("POST", path, body, 409)["code"] == code
    return outing


def claim_largest_outing():
    outing = fill_outing()
    shares = call("GET", f"/outings/{outing}/shares")
    assert len(shares["slices"]) == 2 * (SHIFTS + PARTICIPANTS) - 1

    claim = call("POST", f"/outings/{outing}/claims", status=201)
    claimed = sum(line["minutes"] for line in claim["lines"])
    assert len(claim["lines"]) == PARTICIPANTS
    assert claimed == shares["chargeable_minutes"] <= sum(1500 - n * 10 for n in range(SHIFTS))
    assert len(call("GET", "/claim-lines")["items"]) == 100

    first = claim["lines"][0]
    call("POST", f"/claim-lines/{first['id']}/reject", {"reason": "é" * 2000})
    again = call("POST", f"/claim-lines/{first['id']}/resubmit", status=201)
    assert again["lines"][0]["portions"] == first["portions"]

    path = f"/claim-lines/{claim['lines'][1]['id']}"
    call("POST", f"{path}/pay")
    call("POST", f"{path}/withdraw", {"reason": "é" * 2000})
    assert call("POST", f"{path}/repay")["status"] == "repaid"

    short = call("GET", "/agreements/running-out")["items"]
    assert len({line["agreement_id"] for line in short}) == PARTICIPANTS
    return again


saved = with_server(claim_largest_outing)
assert with_server(lambda: call("GET", f"/claims/{saved['id']}")) == saved
