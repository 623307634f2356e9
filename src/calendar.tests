import keys
import server/scenarios
import ./scenes {
  add_account, admin, agree, between, claim_for, created, line, plan_outing, with_people,
}

with scenarios
with Keys, keys.KeyChecks = scenes.test_keys()

// Records one worker with Ann, whose one-to-one agreement is for the outing's date alone, and
// returns the minutes that are claimed.
fn claim_one_to_one(date: Str, starts_at: Str, ends_at: Str) -> Int {
  (wes, outing) = (add_account("wes", "worker"), plan_outing(1, date))
  _ = created(agree(1, [line("40", 1, 1)], date, date))
  _ = created(wes.post("/outings/{outing}/shifts", between(starts_at, ends_at).finish()))
  stay = between(starts_at, ends_at).put("participant_id", 1).finish()
  _ = created(wes.post("/outings/{outing}/attendance", stay))

  minutes = claim_for(outing).int_at("lines.0.minutes")
  expect admin().get("/outings/{outing}/shares").int_at("supplied_minutes") == minutes
  minutes
}

test "when the clocks change, the minutes that really passed are claimed" {
  (zone, date, starts_at, ends_at, minutes) = each(
    // Sydney repeats the hour from 02:00 in April, and skips it in October.
    (
      "Australia/Sydney",
      "2026-04-05",
      "2026-04-05T01:00:00+11:00",
      "2026-04-05T04:00:00+10:00",
      240,
    ),
    (
      "Australia/Sydney",
      "2026-04-05",
      "2026-04-05T02:45:00+11:00",
      "2026-04-05T02:15:00+10:00",
      30,
    ),
    (
      "Australia/Sydney",
      "2026-10-04",
      "2026-10-04T01:00:00+10:00",
      "2026-10-04T04:00:00+11:00",
      120,
    ),
    // These run overnight, into a day when the clocks change.
    (
      "Australia/Sydney",
      "2026-04-04",
      "2026-04-04T22:00:00+11:00",
      "2026-04-05T06:00:00+10:00",
      540,
    ),
    (
      "Australia/Sydney",
      "2026-10-03",
      "2026-10-03T22:00:00+10:00",
      "2026-10-04T06:00:00+11:00",
      420,
    ),
    // Lord Howe's clocks move by half an hour.
    (
      "Australia/Lord_Howe",
      "2026-10-04",
      "2026-10-04T01:00:00+10:30",
      "2026-10-04T04:00:00+11:00",
      150,
    ),
  )

  with_people(() => {
    scenarios.start(["TIME_ZONE={zone}"])
    expect claim_one_to_one(date, starts_at, ends_at) == minutes
  })
}

test "an outing has the 36 hours from the start of its day, however the clocks change" {
  (zone, date, first, last) = each(
    ("Australia/Sydney", "2026-04-05", "2026-04-05T00:00:00+11:00", "2026-04-06T11:00:00+10:00"),
    ("Australia/Sydney", "2026-10-04", "2026-10-04T00:00:00+10:00", "2026-10-05T13:00:00+11:00"),
    // Santiago skips this midnight, and Havana has this one twice.
    ("America/Santiago", "2026-09-06", "2026-09-06T01:00:00-03:00", "2026-09-07T13:00:00-03:00"),
    ("America/Havana", "2026-11-01", "2026-11-01T00:00:00-04:00", "2026-11-02T11:00:00-05:00"),
  )

  with_people(() => {
    scenarios.start(["TIME_ZONE={zone}"])
    (val, path) = (add_account("val", "worker"), "/outings/{plan_outing(1, date)}/shifts")
    (too_early, too_late) = (
      (time.parse(first) else panic("it's a time")) - 1m,
      (time.parse(last) else panic("it's a time")) + 1m,
    )
    expect val.post(path, between("{too_early}", last).finish()).text_at("code") == "bad_times"
    expect val.post(path, between(first, "{too_late}").finish()).text_at("code") == "bad_times"
    expect claim_one_to_one(date, first, last) == 36 * 60
  })
}

test "the two passes through a repeated hour are different times" {
  with_people(() => {
    (wes, outing) = (add_account("wes", "worker"), plan_outing(1, "2026-04-05"))
    for (offset, status) in [("+11:00", 201), ("+10:00", 201), ("+10:30", 409)] {
      shift = between("2026-04-05T02:00:00{offset}", "2026-04-05T02:45:00{offset}")
      expect wes.post("/outings/{outing}/shifts", shift.finish()).status() == status
    }

    shown = admin().get("/outings/{outing}/shares")
    expect shown.int_at("supplied_minutes") == 90
    expect [0, 1].map(at => shown.text_at("slices.{at}.starts_at"))
      == ["2026-04-04T15:00:00.000Z", "2026-04-04T16:00:00.000Z"]

    // Without its offset, nobody could say which pass this is in.
    unclear = between("2026-04-05T02:50:00", "2026-04-05T02:55:00")
    expect wes.post("/outings/{outing}/shifts", unclear.finish()).status() == 400
  })
}

test "a new TIME_ZONE leaves an old outing's shares as they were" {
  scenes.with_beach_day(wes => {
    before = admin().get("/outings/1/shares").body
    scenarios.start(["TIME_ZONE=America/Santiago"])
    expect wes.put("/shifts/1", scenes.times("09:00", "12:00").finish()).status() == 200
    expect admin().get("/outings/1/shares").body == before
  })
}
