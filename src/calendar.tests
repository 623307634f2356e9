import keys
import server/scenarios
import ./scenes {
  add_account, admin, agree, between, claim_for, created, line, plan_outing, with_people,
}

with scenarios
with Keys, keys.KeyChecks = scenes.test_keys()

// Records one worker with Ann, whose one-to-one agreement is for the outing's date alone, and
// returns the minutes that are claimed.
fn claim_one_to_one(date: Str, starts_at: Str, ends_at: Str) -> Int {
  (wes, outing) = (add_account("wes", "worker"), plan_outing(1, date))
  _ = created(agree(1, [line("40", 1, 1)], date, date))
  _ = created(wes.post("/outings/{outing}/shifts", between(starts_at, ends_at).finish()))
  stay = between(starts_at, ends_at).put("participant_id", 1).finish()
  _ = created(wes.post("/outings/{outing}/attendance", stay))

  minutes = claim_for(outing).int_at("lines.0.minutes")
  expect admin().get("/outings/{outing}/shares").int_at("supplied_minutes") == minutes
  minutes
}

test "when the clocks change, the minutes that really passed are claimed" {
  (zone, date, starts_at, ends_at, minutes) = each(
    // Sydney repeats the hour from 02:00 in April, and skips it in October.
    (
      "Australia/Sydney",
      "2026-04-05",
      "2026-04-05T01:00:00+11:00",
      "2026-04-05T04:00:00+10:00",
      240,
    ),
    (
      "Australia/Sydney",
      "2026-04-05",
      "2026-04-05T02:45:00+11:00",
      "2026-04-05T02:15:00+10:00",
      30,
    ),
    (
      "Australia/Sydney",
      "2026-10-04",
      "2026-10-04T01:00:00+10:00",
      "2026-10-04T04:00:00+11:00",
      120,
    ),
    // These run overnight, into a day when the clocks change.
    (
      "Australia/Sydney",
      "2026-04-04",
      "2026-04-04T22:00:00+11:00",
      "2026-04-05T06:00:00+10:00",
      540,
    ),
    (
      "Australia/Sydney",
      "2026-10-03",
      "2026-10-03T22:00:00+10:00",
      "2026-10-04T06:00:00+11:00",
      420,
    ),
    // Lord Howe's clocks move by half an hour.
    (
      "Australia/Lord_Howe",
      "2026-10-04",
      "2026-10-04T01:00:00+10:30",
      "2026-10-04T04:00:00+11:00",
      150,
    ),
  )

  with_people(() => {
    scenarios.start(["TIME_ZONE={zone}"])
    expect claim_one_to_one(date, starts_at, ends_at) == minutes
  })
}

test "an outing has the 36 hours from the start of its day, however the clocks change" {
  (zone, date, first, last) = each(
    ("Australia/Sydney", "2026-04-05", "2026-04-05T00:00:00+11:00", "2026-04-06T11:00:00+10:00"),
    ("Australia/Sydney", "2026-10-04", "2026-10-04T00:00:00+10:00", "2026-10-05T13:00:00+11:00"),
    // Santiago skips this midnight, and Havana has this one twice.
    ("America/Santiago", "2026-09-06", "2026-09-06T01:00:00-03:00", "2026-09-07T13:00:00-03:00"),
    ("America/Havana", "2026-11-01", "2026-11-01T00:00:00-04:00", "2026-11-02T11:00:00-05:00"),
  )

  with_people(() => {
    scenarios.start(["TIME_ZONE={zone}"])
    (val, path) = (add_account("val", "worker"), "/outings/{plan_outing(1, date)}/shifts")
    (too_early, too_late) = (
      (time.parse(first) else panic("it's a time")) - 1m,
      (time.parse(last) else panic("it's a time")) + 1m,
    )
    expect val.post(path, between("{too_early}", last).finish()).text_at("code") == "bad_times"
    expect val.post(path, between(first, "{too_late}").finish()).text_at("code") == "bad_times"
    expect claim_one_to_one(date, first, last) == 36 * 60
  })
}

test "the two passes through a repeated hour are different times" {
  with_people(() => {
    (wes, outing) = (add_account("wes", "worker"), plan_outing(1, "2026-04-05"))
    for (offset, status) in [("+11:00", 201), ("+10:00", 201), ("+10:30", 409)] {
      shift = between("2026-04-05T02:00:00{offset}", "2026-04-05T02:45:00{offset}")
      expect wes.post("/outings/{outing}/shifts", shift.finish()).status() == status
    }

    shown = admin().get("/outings/{outing}/shares")
    expect shown.int_at("supplied_minutes") == 90
    expect [0, 1].map(at => shown.text_at("slices.{at}.starts_at"))
      == ["2026-04-04T15:00:00.000Z", "2026-04-04T16:00:00.000Z"]

    // Without its offset, nobody could say which pass this is in.
    unclear = between("2026-04-05T02:50:00", "2026-04-05T02:55:00")
    expect wes.post("/outings/{outing}/shifts", unclear.finish()).status() == 400
  })
}

test "a new TIME_ZONE leaves an old outing's shares as they were" {
  scenes.with_beach_day(wes => {
    before = admin().get("/outings/1/shares").body
    scenarios.start(["TIME_ZONE=America/Santiago"])
    expect wes.put("/shifts/1", scenes.times("09:00", "12:00").finish()).status() == 200
    expect admin().get("/outings/1/shares").body == before
  })
}

// ## Moving an outing

// The clocks change in Sydney early on 2026-04-05 and 2026-10-04.
const dates: [Str] = [
  "2026-04-03", "2026-04-04", "2026-04-05", "2026-04-06", "2026-10-03", "2026-10-04", "2027-01-01",
]

type Which = Int where 0 <= it < 7

// The clock times of a record's ends. They're mostly near a change, midnight or the end of 36
// hours.
const half_hours: [Int] = [0, 3, 4, 5, 6, 18, 44, 47, 48, 51, 52, 53, 54, 60, 70, 72]

type Slot = Int where 0 <= it < 16
data Times { first: Slot, last: Slot }
data Sheet { wes: Times, ann: Times, bo: Times }

// Returns none if Sydney skips or repeats the time. It doesn't use the server's time zones.
fn in_sydney(date: Str, slot: Slot) -> Text? {
  first_day = time.Date.parse(date) else panic("it's a date")
  day = first_day.plus_days(half_hours[slot] / 48) else panic("it's in range")
  local: Text = "{day}T{scenes.clock_time(half_hours[slot] * 30)}"
  if local.starts_with("2026-04-05T02") or local.starts_with("2026-10-04T02") { return none }
  if "2026-04-05T02" < local < "2026-10-04T02" { "{local}:00+10:00" } else { "{local}:00+11:00" }
}

// Enters outing 1, and returns false if one of its times can't be entered on that date.
fn enter(date: Str, sheet: Sheet) -> Bool {
  (_, _) = (add_account("wes", "worker"), plan_outing(2, date))
  _ = created(agree(1, [line("40", 2, 4)], "2026-01-01", "2026-04-04"))
  _ = created(agree(1, [line("40", 1, 4)], "2026-04-05", "2026-12-31"))
  _ = created(agree(2, [line("40", 2, 4)], "2026-04-04", "2027-12-31"))
  for (times, kind, role, person) in [
    (sheet.wes, "shifts", "worker_id", 2),
    (sheet.ann, "attendance", "participant_id", 1),
    (sheet.bo, "attendance", "participant_id", 2),
  ] {
    if times.first == times.last { continue }

    starts_at = in_sydney(date, min(times.first, times.last)) else return false
    ends_at = in_sydney(date, max(times.first, times.last)) else return false
    reply =
      admin().post("/outings/1/{kind}", between(starts_at, ends_at).put(role, person).finish())
    if reply.status() != 201 {
      expect reply.text_at("code") == "bad_times"
      return false
    }
  }

  true
}

fn shown() -> List<Text> {
  ["", "/timesheet", "/shares"].map(path => admin().get("/outings/1{path}").body)
}

test "a moved outing is just as if it had been entered on its new date" (
  sheet: Sheet,
  wrong: Which,
  right: Which,
) {
  set_time_limit(5m)
  var if_entered: List<Text>? = none
  with_people(() => if enter(dates[right], sheet) { if_entered = shown() })

  with_people(() => {
    if not enter(dates[wrong], sheet) { return }

    before = shown()
    reply = scenes.move_outing(1, 2, dates[right])
    if if_entered is some(expected) {
      expect reply.status() == 200 and shown() == expected
    } else {
      expect reply.status() == 400 and reply.text_at("code") == "bad_times" and shown() == before
    }
  })
}

// ## Claiming under the outing's date

// Two of these days have 23 or 25 hours. Whoever isn't first starts at 06:00 on the next day.
test "an outing is claimed just if someone starts before the midnight that ends its date" {
  (date, first) = (each("2026-04-04", "2026-04-05", "2026-10-03", "2026-10-04"), each(0..3))
  (slot, is_on_the_day) = each((0, true), (7, true), (8, false))
  times = [0, 1, 2].map(who => Times { first: if who == first { slot } else { 13 }, last: 14 })
  with_people(() => {
    expect enter(date, Sheet { wes: times[0], ann: times[1], bo: times[2] })
    reply = claim_for(1)
    expect if is_on_the_day {
      reply.status() == 201
    } else {
      scenes.is_conflict(reply, "wrong_date")
    }
  })
}
