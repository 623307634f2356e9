import keys
import sql
import tasks
import server/scenarios
import server/test_db
import ./books
import ./scenes {
  admin, agree, attend, chargeable_minutes, claim_for, created, line, plan_outing, refusal_of,
  with_beach_day, with_pair_out, with_people, work,
}

with scenarios
with Keys, keys.KeyChecks = scenes.test_keys()

test "an outing's shares show each slice, and why it's charged as it is" {
  with_beach_day(wes => {
    shown = admin().get("/outings/1/shares")
    expect shown.int_at("supplied_minutes") == 180 and shown.int_at("chargeable_minutes") == 150
    expect [0, 1, 2].map(at => shown.int_at("totals.{at}.minutes")) == [80, 50, 20]
    expect shown.int_at("slices.size") == 3
    expect shown.text_at("slices.1.shares.0.basis") == "equal_share"
    expect shown.text_at("slices.2.starts_at") == "2027-02-01T00:00:00.000Z"
    expect shown.json_at("slices.2.shares")
      == `[{"participant_id":1,"basis":"capped","agreement_line_id":1,"minutes":30.00}]`
    expect wes.get("/outings/1/shares").status() == 403
  })
}

test "people with no agreement count toward a group, and can make it too large to charge" {
  with_pair_out(wes => {
    for participant in [3, scenes.add_participant("Di"), scenes.add_participant("Ed")] {
      _ = created(attend(wes, 1, participant, "11:00", "12:00", "2026-12-07"))
    }

    shown = admin().get("/outings/1/shares")
    expect shown.int_at("supplied_minutes") == 180 and shown.int_at("chargeable_minutes") == 120
    for at in 0..5 {
      expect shown.int_at("slices.1.shares.{at}.participant_id") == at + 1
      expect shown.text_at("slices.1.shares.{at}.basis")
        == if at < 3 { "group_too_large" } else { "no_agreement" }
    }

    made = claim_for(1)
    expect made.int_at("lines.size") == 2
    expect [0, 1].map(at => made.int_at("lines.{at}.minutes")) == [60, 60]
  })
}

test "an agreed share of one 25th is shown and charged in full" {
  with_beach_day(wes => {
    expect admin().put("/agreements/2/lines/2", line("10", 25, 25)).status() == 200
    expect wes.put("/attendance/2", scenes.times("09:00", "10:40").finish()).status() == 200
    expect wes.put("/attendance/3", scenes.times("09:00", "09:33").finish()).status() == 200
    shown = admin().get("/outings/1/shares")
    expect shown.json_at("slices.0.shares.1.minutes") == "1.32"
    expect shown.int_at("totals.1.minutes") == 4
  })
}

test "a shift that's submitted after the attendance still counts" {
  with_beach_day(wes => {
    _ = created(attend(wes, 1, 3, "13:00", "14:00"))
    expect admin().get("/outings/1/shares").text_at("slices.3.shares.0.basis") == "no_worker"
    _ = created(work(wes, 1, "13:00", "14:00"))
    expect admin().get("/outings/1/shares").int_at("totals.2.minutes") == 50
  })
}

test "only an agreement for the outing's activity and date applies, even if it's entered late" {
  with_beach_day(wes => {
    outing = plan_outing(1, "2026-12-30")
    _ = created(work(wes, outing, "09:00", "10:00", "2026-12-30"))
    _ = created(attend(wes, outing, 1, "09:00", "10:00", "2026-12-30"))
    _ = created(agree(1, [line("5", 1, 1)], "2026-01-01", "2026-12-29"))
    _ = created(agree(1, [line("5", 1, 1)], "2026-12-31", "2026-12-31"))
    _ = created(agree(1, [line("5", 1, 1, activity: 2)], "2026-01-01", "2026-12-31"))
    expect admin().get("/outings/{outing}/shares").text_at("slices.0.shares.0.basis")
      == "no_agreement"

    _ = created(agree(1, [line("5", 1, 1)], "2026-12-30", "2026-12-30"))
    expect chargeable_minutes(outing) == 60
  })
}

test "outings that are recalculated together each keep to their own date and activity" {
  with_people(() => {
    wes = scenes.add_account("wes", "worker")
    dates = ["2027-02-01", "2027-02-02", "2027-02-03", "2027-02-04"]
    for date in dates {
      outing = plan_outing(2, date)
      _ = created(work(wes, outing, "09:00", "10:00", date))
      for participant in [1, 2] {
        _ = created(attend(wes, outing, participant, "09:00", "10:00", date))
      }
    }

    art = `{"title":"Studio","activity_id":2,"planned_group":2}`
    expect admin().put("/outings/3", art).status() == 200
    _ = created(agree(2, [line("10", 2, 4)], dates[1], dates[2]))
    _ = created(agree(1, [line("10", 2, 4), line("10", 2, 4, activity: 2)]))
    expect books.load().shares.map(share => (share.outing_id, share.line_id))
      == [(1, 2), (2, 1), (2, 2), (3, 3), (4, 2)]
  })
}

fn is_stale_after(statement: sql.Statement) -> Bool {
  refusal_of(statement) == "it broke the rule shares_are_fresh"
}

test "the database refuses a change to an outing's records that isn't recalculated" {
  with_beach_day(_ => {
    expect is_stale_after("update outing set planned_group = 2")
    expect is_stale_after("update outing set activity_id = 2")
    expect is_stale_after("update outing set date = date + 1")
    expect is_stale_after("update outing set day_starts_at = day_starts_at + interval '1 hour'")

    expect is_stale_after("update shift set ends_at = ends_at - interval '1 hour'")
    expect is_stale_after("delete from shift")
    expect is_stale_after("""
      insert into shift (outing_id, worker_id, starts_at, ends_at)
      select outing_id, 1, starts_at, ends_at from shift
      """)

    expect is_stale_after("update attendance set ends_at = ends_at - interval '1 minute'")
    expect is_stale_after("delete from attendance where id = 3")
    expect is_stale_after("""
      insert into attendance (outing_id, participant_id, starts_at, ends_at)
      select outing_id, participant_id, ends_at, ends_at + interval '1 hour' from attendance
      """)

    expect refusal_of("update outing set title = 'Pool'") is none
  })
}

test "attendance can't be emptied from under a live claim" {
  with_beach_day(_ => {
    _ = created(claim_for(1))
    expect is_stale_after("truncate attendance")
  })
}

test "no table that shares depend on can be truncated, and leave them as they were" {
  with_beach_day(_ => {
    watched = test_db.rows(
      "select distinct tgrelid::regclass::text from pg_trigger where tgname like 'marks_stale%' order by 1"
    )
    expect watched.filter_map(row => row[0])
      == ["agreement", "agreement_line", "attendance", "outing", "shift"]

    before = books.load()
    expect refusal_of("truncate agreement cascade") is not none
    expect refusal_of("truncate agreement_line cascade") is not none
    expect refusal_of("truncate attendance cascade") is not none
    expect refusal_of("truncate outing cascade") is not none
    expect refusal_of("truncate shift cascade") is not none
    expect books.load() == before
  })
}

test "the database refuses a change to an agreement that isn't recalculated" {
  with_beach_day(_ => {
    later = created(agree(1, [line("1", 5, 5)], "2027-02-02", "2027-12-31"))
    expect is_stale_after("update agreement set ends_on = '2027-01-31' where id = 1")
    expect is_stale_after("update agreement set starts_on = '2027-02-01' where id = {later}")
    expect is_stale_after("update agreement_line set min_group = 3 where id = 1")
    expect is_stale_after("update agreement_line set max_group = 2 where id = 1")
    expect is_stale_after("update agreement_line set activity_id = 2 where id = 1")
    expect is_stale_after("update agreement_line set agreement_id = {later} where id = 1")
    expect is_stale_after("delete from agreement_line where id = 1")
    expect is_stale_after("""
      insert into agreement_line (agreement_id, activity_id, hours, min_group, max_group)
      values (1, 1, 1, 1, 1)
      """)

    // No outing is in that one's period.
    expect refusal_of("delete from agreement_line where agreement_id = {later}") is none
  })
}

test "a dozen workers can submit their shifts for one outing together" {
  with_beach_day(_ => {
    workers = List.filled_by(12, n => scenes.add_account("worker {n}", "worker"))
    expect tasks.map_index(12, n => work(workers[n], 1, "09:00", "12:00").status())
      == List.filled(12, 201)
    expect chargeable_minutes() == 90 + 60 + 30
  })
}

test "a claim, an amendment and late timesheets that race leave fresh shares and every rule kept" {
  first = each(0..4)
  with_beach_day(wes => {
    di = scenes.add_participant("Di")
    statuses = tasks.map_index(4, i => {
      reply = match (first + i) % 4 {
        0 => claim_for(1)
        1 => admin().put("/agreements/1/lines/1", line("10", 3, 4))
        2 => attend(wes, 1, di, "09:00", "12:00")
        else => agree(di, [line("10", 1, 4)])
      }

      reply.status()
    })

    // Only the two that lower Ann's share can be refused, if the claim is made before them.
    for i, status in statuses {
      expect [[201, 201], [200, 409], [201, 409], [201, 201]][(first + i) % 4].has(status)
    }

    stored = books.load()
    expect not stored.charged().is_empty()
    expect stored.shares == stored.fresh_shares() and stored.broken_rule() is none
  })
}

// Returns how many requests Postgres has for an amendment, which has to leave every share fresh.
fn requests_for(amend: fn() -> scenarios.Reply) -> Int {
  before = scenarios.checkpoint().requests
  expect amend().status() is 200 | 201
  requests = scenarios.checkpoint().requests - before

  stored = books.load()
  expect stored.shares == stored.fresh_shares()
  requests
}

// Ann has this many outings to herself, and each kind of amendment changes her share of them all.
fn requests_for_amendments(outings: Int) -> List<Int> {
  var requests = List<Int>()
  with_people(() => {
    wes = scenes.add_account("wes", "worker")
    for n in 0..outings {
      (outing, start, end) =
        (plan_outing(2), scenes.clock_time(2 * n), scenes.clock_time(2 * n + 2))
      _ = created(work(wes, outing, start, end))
      _ = created(attend(wes, outing, 1, start, end))
    }

    january = `{"reference":"Short","starts_on":"2027-01-01","ends_on":"2027-01-31"}`
    requests = [
      requests_for(() => agree(1, [line("10", 2, 4)])),
      requests_for(() => admin().put("/agreements/1/lines/1", line("10", 1, 4))),
      requests_for(() => admin().delete("/agreements/1/lines/1")),
      requests_for(() => admin().post("/agreements/1/lines", line("10", 2, 4))),
      requests_for(() => admin().put("/agreements/1", january)),
    ]
  })

  requests
}

// A transaction that waits for the database on each outing is too long to commit on a busy day.
test "an amendment takes well under one request to the database for each outing" {
  set_time_limit(5m)
  (few, many) = (requests_for_amendments(1), requests_for_amendments(121))
  for at, requests in many { expect requests - few[at] < 120 / 4 }
}

test "a line for groups of 1 to 4 agrees to a whole worker, and separate lines don't" {
  is_separate = each(false, true)
  lines: List<Text> = if is_separate {
    [line("10", 1, 1), line("10", 2, 4)]
  } else {
    [line("10", 1, 4)]
  }

  with_people(() => {
    (wes, outing, di) =
      (scenes.add_account("wes", "worker"), plan_outing(4), scenes.add_participant("Di"))
    _ = created(agree(di, lines))
    _ = created(work(wes, outing, "09:00", "13:00"))
    _ = created(attend(wes, outing, di, "09:00", "13:00"))
    for companion in 1..=3 {
      _ = created(attend(wes, outing, companion, "09:00", "10:00"))
    }

    expect chargeable_minutes(outing) == if is_separate { 105 } else { 195 }
  })
}
