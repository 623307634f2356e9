import keys
import server/scenarios { TestClient }
import ./books
import ./scenes {
  add_di, admin, approve, attendance_added, attendance_changed, attendance_removed, claim_for,
  created, decline, expect_refused, is_conflict, preview, propose, propose_and_approve, shift_added,
  shift_changed, shift_removed, with_day_out, with_day_out_claimed,
}

with scenarios
with Keys, keys.KeyChecks = scenes.test_keys()

fn listed(client: TestClient, query: Str = "") -> List<Int> {
  page = client.get("/corrections{query}")
  List.filled_by(page.int_at("items.size"), at => page.int_at("items.{at}.id"))
}

// ## Proposing and reading

test "a worker proposes a correction to a claimed outing, which alters nothing else" {
  with_day_out_claimed((wes, _) => {
    before = books.load()
    proposed = propose(wes, [add_di()])
    expect proposed.status() == 201 and books.load() == before
    expect proposed.body
      == [
        `{"id":1,"outing_id":1,"status":"pending","reason":"The sheet was wrong","changes":[`,
        `{"action":"add_attendance","participant_id":4,`,
        `"starts_at":"2027-01-31T22:00:00.000Z","ends_at":"2027-02-01T04:00:00.000Z"}],"proposed_by":2}`,
      ].join("")
    for client in [wes, admin()] { expect client.get("/corrections/1").body == proposed.body }
  })
}

test "a change keeps the times that its record had when it was proposed" {
  with_day_out_claimed((wes, _) => {
    _ = created(propose(wes, [attendance_changed(1, "09:00", "12:00"), shift_removed(1)]))
    expect admin().put("/shifts/1", scenes.times("08:00", "16:00").finish()).status() == 200

    shown = wes.get("/corrections/1")
    expect shown.text_at("changes.0.ends_at") == "2027-02-01T01:00:00.000Z"
    for at in [0, 1] {
      expect shown.json_at("changes.{at}.was")
        == `{"starts_at":"2027-01-31T22:00:00.000Z","ends_at":"2027-02-01T04:00:00.000Z"}`
    }
  })
}

test "a worker may propose attendance along with their own shift, and nothing of another's" {
  with_day_out_claimed((_, kim) => {
    own = shift_added("09:00", "15:00")
    expect propose(kim, [add_di()]).status() == 403
    expect propose(kim, [add_di(), shift_added("09:00", "15:00", worker: 2)]).status() == 403
    for change in [
      shift_changed(1, "09:00", "12:00"),
      shift_removed(1),
      attendance_changed(1, "09:00", "12:00"),
      attendance_removed(1),
    ] {
      expect propose(kim, [change]).status() == 404 and propose(kim, [own, change]).status() == 404
    }

    proposed = propose(kim, [add_di(), own])
    expect proposed.status() == 201 and proposed.int_at("changes.1.worker_id") == 3
    for reply in [
      kim.get("/corrections/1/preview"),
      kim.post("/corrections/1/approve", ""),
      kim.post("/corrections/1/decline", `{"reason":"Mine"}`),
    ] {
      expect reply.status() == 403
    }

    expect preview(1).status() == 200 and preview(2).status() == 404
  })
}

test "a correction that's malformed, or names another outing's record, isn't kept" {
  with_day_out_claimed((wes, _) => {
    for changes in [
      List<Text>(),
      List.filled(101, add_di()),
      [attendance_changed(3, "09:00", "12:00"), attendance_removed(3)],
      [shift_removed(1), add_di(), shift_removed(1)],
      [add_di(), shift_added("16:00", "15:30")],
      [shift_changed(1, "12:00", "09:00")],
      [attendance_changed(1, "12:00", "12:00")],
      [attendance_added(4, "12:00", "09:00")],
      [attendance_added(9, "09:00", "12:00")],
      [`{"action":"remove_outing","id":1}`],
      [`{"action":"remove_shift"}`],
      [`{"action":"remove_shift","id":1,"was":{}}`],
    ] {
      expect propose(wes, changes).status() == 400
    }

    expect wes.post("/outings/1/corrections", "\{\"changes\":[{add_di()}]}").status() == 400
    expect propose(admin(), [shift_added("09:00", "10:00")]).text_at("field") == "worker_id"

    other = scenes.plan_outing(3)
    for client in [wes, admin()] {
      for change in [shift_removed(1), attendance_changed(1, "09:00", "12:00")] {
        expect propose(client, [change], other).status() == 404
      }
    }

    expect listed(admin()).is_empty()
    expect propose(wes, List.filled(100, add_di())).status() == 201
  })
}

test "corrections are listed oldest first, and workers see only their own" {
  with_day_out_claimed((wes, kim) => {
    (other, shift) = (scenes.plan_outing(3), shift_added("16:00", "17:00"))
    for (client, outing) in [(wes, 1), (kim, 1), (wes, other)] {
      _ = created(propose(client, [shift], outing))
    }

    expect listed(admin()) == [1, 2, 3] and listed(wes) == [1, 3] and listed(kim) == [2]
    expect listed(admin(), "?outing_id=1") == [1, 2] and listed(wes, "?outing_id=1") == [1]
    expect listed(admin(), "?status=pending&outing_id={other}") == [3]
    expect listed(admin(), "?status=approved").is_empty()
    expect listed(wes, "?after={wes.get("/corrections?limit=1").text_at("next")}") == [3]
    expect kim.get("/corrections/1").status() == 404
      and admin().get("/corrections/4").status() == 404
  })
}

// ## Declining

test "a coordinator declines a correction once, and its proposer sees why" {
  with_day_out_claimed((wes, _) => {
    (id, before) = (created(propose(wes, [add_di()])), books.load())
    (cora, path) = (scenes.add_account("cora", "coordinator"), "/corrections/{id}/decline")
    expect wes.post(path, `{"reason":"Mine"}`).status() == 403
    expect cora.post(path, `{"reason":" "}`).status() == 400

    declined = cora.post(path, `{"reason":"Di was away"}`)
    expect declined.status() == 200 and declined.text_at("status") == "declined"
    expect declined.text_at("decline_reason") == "Di was away"
      and declined.int_at("decided_by") == 4
    for again in [decline(id), preview(id), approve(id)] {
      expect is_conflict(again, "wrong_status")
    }

    expect wes.get("/corrections/{id}").body == declined.body and books.load() == before
    expect listed(wes, "?status=declined") == [id] and listed(wes, "?status=pending").is_empty()
  })
}

test "the database refuses any change to a correction but its decision" {
  with_day_out_claimed((wes, _) => {
    broken = "it broke the rule corrections_are_decided_once"
    _ = created(propose(wes, [add_di()]))
    expect scenes.refusal_of("update correction set changes = '[]'") == broken
    expect decline(1).status() == 200
    expect scenes.refusal_of(
      "update correction set status = 'pending', decided_by = null, decline_reason = null"
    ) == broken
  })
}

// ## Approving changes to the timesheet

// Returns each record's id, its person, and the hours at which it starts and ends.
fn in_hours(entries: [books.Entry]) -> List<(Int, Int, Int, Int)> {
  entries.map(each => (each.id, each.person, each.start / 60, each.end / 60))
}

test "a coordinator hands part of a shift over, and approves that themselves" {
  with_day_out_claimed((wes, _) => {
    cora = scenes.add_account("cora", "coordinator")
    handover = [shift_changed(1, "09:00", "12:00"), shift_added("12:00", "15:00", worker: 3)]
    (id, before) = (created(propose(cora, handover)), books.load())
    expect wes.post("/corrections/{id}/approve", "").status() == 403

    approved = cora.post("/corrections/{id}/approve", "")
    expect approved.status() == 200 and approved.text_at("status") == "approved"
    expect approved.int_at("proposed_by") == 4 and approved.int_at("decided_by") == 4
    expect approved.json_at("effects") == "[]" and not approved.contains("claim_id")
    expect is_conflict(approve(id), "wrong_status") and is_conflict(decline(id), "wrong_status")

    after = books.load()
    expect in_hours(after.shifts) == [(1, 2, 9, 12), (2, 3, 12, 15)]
    expect after == books.Books { ..before, shifts: after.shifts }
  })
}

test "only the resulting timesheet is judged, so records can trade times" {
  with_day_out(["40"], (_, _) => {
    split = [
      attendance_added(1, "13:00", "15:00"),
      shift_added("13:00", "15:00", worker: 2),
      attendance_changed(1, "09:00", "12:00"),
      shift_changed(1, "09:00", "12:00"),
    ]
    trade = [
      attendance_changed(1, "13:00", "15:00"),
      attendance_changed(4, "09:00", "12:00"),
      shift_changed(1, "13:00", "15:00"),
      shift_changed(2, "09:00", "12:00"),
      attendance_removed(2),
    ]

    expect propose_and_approve(split).status() == 200 and propose_and_approve(trade).status() == 200
    after = books.load()
    expect in_hours(after.shifts) == [(1, 2, 13, 15), (2, 2, 9, 12)]
    expect in_hours(after.stays) == [(1, 1, 13, 15), (3, 3, 9, 15), (4, 1, 9, 12)]
    expect after.shares.map(share => share.minutes) == [150]
  })
}

test "a correction is stale once a record that it names has changed or gone" {
  with_day_out(["40"], (wes, _) => {
    // Each would overlap too.
    ids = [
      attendance_changed(3, "09:00", "13:00"),
      attendance_removed(2),
      shift_changed(1, "09:00", "12:00"),
      shift_removed(1),
    ].map(change => created(propose(wes, [attendance_added(1, "10:00", "11:00"), change])))

    expect propose_and_approve([attendance_changed(3, "09:00", "12:00")]).status() == 200
    expect wes.delete("/attendance/2").status() == 204
    expect wes.put("/shifts/1", scenes.times("08:00", "15:00").finish()).status() == 200
    for id in ids {
      expect_refused(id, "stale")
      expect decline(id).status() == 200
    }
  })
}

test "a correction can't put anyone in two places, here or on another outing" {
  with_day_out_claimed((wes, kim) => {
    other = scenes.plan_outing(3)
    _ = created(scenes.work(kim, other, "14:00", "16:00"))
    _ = created(scenes.attend(kim, other, 4, "14:00", "16:00"))
    overlapping: List<List<Text>> = [
      [attendance_removed(2), add_di()],
      [shift_added("09:00", "14:01", worker: 3)],
      [attendance_added(1, "14:59", "16:00")],
      [shift_added("08:00", "09:01", worker: 2)],
      [attendance_added(4, "07:00", "08:00"), attendance_added(4, "07:59", "09:00")],
      [attendance_added(1, "15:00", "16:00"), attendance_changed(1, "09:00", "15:01")],
    ]
    for changes in overlapping {
      expect_refused(created(propose(admin(), changes)), "overlap")
    }

    touching = [shift_added("09:00", "14:00", worker: 3), attendance_added(4, "09:00", "14:00")]
    expect propose_and_approve(touching + [attendance_added(1, "15:00", "16:00")]).status() == 200
    expect approve(created(propose(wes, [shift_added("15:00", "16:00")]))).status() == 200
  })
}

fn one_minute(at: Int, is_shift: Bool) -> Text {
  (start, end) = (scenes.clock_time(at), scenes.clock_time(at + 1))
  if is_shift { shift_added(start, end, worker: 3) } else { attendance_added(4, start, end) }
}

test "a correction can fill an outing, and can then only add what it makes room for" {
  is_shift = each(true, false)
  with_day_out(["40"], (_, _) => {
    room = if is_shift { 100 - 1 } else { 200 - 3 }
    for some_more in List.filled_by(room, at => one_minute(at, is_shift)).chunks(100) {
      expect propose_and_approve(some_more).status() == 200
    }

    extra = one_minute(room, is_shift)
    expect_refused(created(propose(admin(), [extra])), "outing_full")
    expect_refused(created(propose(admin(), [one_minute(0, is_shift)])), "overlap")
    makes_room = if is_shift { shift_removed(2) } else { attendance_removed(4) }
    expect propose_and_approve([extra, makes_room]).status() == 200
  })
}

// ## After the outing has moved

// A morning on the old date is within 36 hours of the day before, but isn't what was meant.
test "a correction is stale while its outing is on another day, even if it only adds records" {
  date = each("2027-01-31", "2027-02-08")
  change = each(
    attendance_added(4, "09:00", "11:00"),
    shift_added("09:00", "11:00", worker: 3),
    attendance_changed(1, "09:00", "11:00"),
    shift_removed(1),
  )

  with_day_out(["40", "40", "40", "40"], (_, _) => {
    proposed = propose(admin(), [change])
    expect scenes.move_outing(1, 3, date).status() == 200

    expect_refused(1, "stale")
    expect admin().get("/corrections/1").body == proposed.body

    expect scenes.move_outing(1, 3, "2027-02-01").status() == 200
    expect approve(1).status() == 200
  })
}

test "a correction that's proposed after a move is claimed for the new date" {
  with_day_out(["40", "40", "40", "40"], (wes, _) => {
    expect scenes.move_outing(1, 3, "2027-02-08").status() == 200
    _ = created(claim_for(1))
    expect propose(wes, [add_di()]).text_at("code") == "bad_times"

    change = scenes.times("09:00", "15:00", "2027-02-08").put("action", "add_attendance")
    id = created(propose(wes, [change.put("participant_id", 4).finish()]))
    expect approve(id).int_at("claim_id") == 2
    expect admin().get("/claims/2").text_at("service_date") == "2027-02-08"
  })
}
