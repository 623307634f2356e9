// An outing moves to another date with its whole timesheet, or nothing changes.
import keys
import sql
import time
import server/scenarios { Reply }
import ./books
import ./scenes {
  PairOut, add_account, admin, agree, between, claim_for, created, is_conflict, line, plan_outing,
  race, with_pair_out, with_people,
}
import ./sheets { Sheet, enter }

with scenarios
with Keys, keys.KeyChecks = scenes.test_keys()

fn moment(text: Str) -> Moment {
  time.parse(scenes.with_seconds(text)) else panic("it's a time")
}

// Cy has no agreement, so the next that a test adds has the id 3.
const morning_out = PairOut { bo_left: "2026-12-07T11:00+11:00", funded: [1, 2] }

fn night_out(bo_left: Str) -> PairOut {
  PairOut { ..morning_out, start: "2026-12-07T22:00+11:00", end: "2026-12-08T06:00+11:00", bo_left }
}

// Whether outing 1 has just the records of a PairOut, with their ids, at these times.
fn has_times(start: Str, bo_left: Str, end: Str) -> Bool {
  sheet = admin().get("/outings/1/timesheet")
  records = [
    ("shifts.0", 1, "worker_id", 2, end),
    ("attendance.0", 1, "participant_id", 1, end),
    ("attendance.1", 2, "participant_id", 2, bo_left),
  ]

  sheet.int_at("shifts.size") == 1
    and sheet.int_at("attendance.size") == 2
    and records.all(((path, id, role, person, left)) => {
      sheet.int_at("{path}.id") == id
        and sheet.int_at("{path}.{role}") == person
        and time.parse(sheet.text_at("{path}.starts_at")) == moment(start)
        and time.parse(sheet.text_at("{path}.ends_at")) == moment(left)
    })
}

fn minutes_shared() -> List<Int> { books.load().shares.map(share => share.minutes) }

fn move_to_date(date: Str) -> Reply { scenes.move_outing(1, 2, date) }

fn renamed(date: Str) -> Text {
  `{"title":"Pool","activity_id":1,"planned_group":2,"date":"DATE"}`.replace("DATE", date)
}

// Tries to move and rename outing 1, which has to change nothing. Returns the status and the code.
fn refusal_to_move(date: Str) -> Text {
  before = (admin().get("/outings/1").body, books.load())
  reply = admin().put("/outings/1", renamed(date))
  expect (admin().get("/outings/1").body, books.load()) == before
  "{reply.status()} {reply.text_at("code")}"
}

test "an outing moves to another date with its timesheet" {
  with_pair_out(morning_out, wes => {
    moved = admin().put("/outings/1", renamed("2026-12-08"))
    expect moved.status() == 200 and moved.body == wes.get("/outings/1").body
    expect moved.text_at("date") == "2026-12-08" and moved.text_at("title") == "Pool"
    expect has_times("2026-12-08T09:00+11:00", "2026-12-08T11:00+11:00", "2026-12-08T12:00+11:00")
    expect minutes_shared() == [90, 60]
    expect wes.get("/outings?date=2026-12-08").int_at("items.size") == 1
    expect wes.get("/outings?date=2026-12-07").int_at("items.size") == 0

    on_8th = wes.put("/attendance/2", scenes.times("09:00", "10:00", "2026-12-08").finish())
    on_7th = wes.put("/attendance/2", scenes.times("09:00", "10:00", "2026-12-07").finish())
    expect on_8th.status() == 200
    expect on_7th.status() == 400 and on_7th.text_at("code") == "bad_times"
  })
}

test "with no date, or the one that it has, an outing stays where it is" {
  body = each(`{"title":"Pool","activity_id":1,"planned_group":2}`, renamed("2026-12-07"))
  time_zone = each("Australia/Sydney", "America/Santiago")
  with_pair_out(morning_out, _ => {
    scenarios.start(["TIME_ZONE={time_zone}"])
    (shown, before) = (admin().get("/outings/1").body, books.load())
    expect admin().put("/outings/1", body).body == shown.replace("Beach", "Pool")
    expect books.load() == before
  })
}

test "only a coordinator moves an outing, and only to a date that a new one may have" {
  with_pair_out(morning_out, wes => {
    for date in ["2026-02-30", "1999-12-31", "3000-01-01"] {
      expect move_to_date(date).status() == 400 and move_to_date(date).text_at("field") == "date"
    }

    expect wes.put("/outings/1", renamed("2026-12-08")).status() == 403
    expect scenes.move_outing(2, 2, "2026-12-08").status() == 404
    expect add_account("cora", "coordinator").put("/outings/1", renamed("2000-01-01")).status()
      == 200
  })
}

test "a moved outing's shares go to the agreements of its new date" {
  with_pair_out(morning_out, _ => {
    _ = created(agree(1, [line("1", 2, 4)]))
    expect move_to_date("2027-01-04").status() == 200

    used = [1, 2, 3].map(id => admin().get("/agreements/{id}/forecast"))
    expect used.map(forecast => forecast.int_at("items.0.used_minutes")) == [0, 0, 90]
    expect used[2].text_at("items.0.runs_out_on") == "2027-01-04"
    expect admin().get("/outings/1/shares").text_at("slices.0.shares.1.basis") == "no_agreement"
  })
}

test "clock times are kept on a move out of daylight saving" {
  with_pair_out(morning_out, _ => {
    expect move_to_date("2026-09-28").status() == 200
    expect has_times("2026-09-28T09:00+10:00", "2026-09-28T11:00+10:00", "2026-09-28T12:00+10:00")
    expect minutes_shared() == [90, 60]
  })
}

test "an outing that moves to a night when the clocks change has the minutes that really passed" {
  (date, start, end, minutes) = each(
    ("2026-10-03", "2026-10-03T22:00+10:00", "2026-10-04T06:00+11:00", 210),
    ("2026-04-04", "2026-04-04T22:00+11:00", "2026-04-05T06:00+10:00", 270),
  )

  with_pair_out(night_out("2026-12-08T06:00+11:00"), _ => {
    expect minutes_shared() == [240, 240]
    expect move_to_date(date).status() == 200
    expect has_times(start, end, end) and minutes_shared() == [minutes, minutes]
  })
}

test "a time can't move to one that the clocks skip or repeat" {
  with_pair_out(night_out("2026-12-08T02:30+11:00"), _ => {
    for date in ["2026-10-03", "2026-04-04"] { expect refusal_to_move(date) == "400 bad_times" }
  })
}

test "only an outing with no records can move to the future" {
  with_pair_out(morning_out, _ => {
    expect refusal_to_move("2027-03-02") == "400 bad_times"
    for date in ["2027-03-02", "2999-12-31"] {
      expect scenes.move_outing(plan_outing(2), 2, date).text_at("date") == date
    }

    // It's evening in Sydney, so this morning has passed.
    expect move_to_date("2027-03-01").status() == 200
  })
}

test "a time that hasn't passed is not_yet in a proposal, and bad_times in a move" {
  with_pair_out(wes => {
    shift = scenes.shift_added("09:00", "12:00", date: "2999-01-01")
    proposed = scenes.propose(wes, [shift], plan_outing(2, "2999-01-01"))
    expect proposed.status() == 400 and proposed.text_at("code") == "not_yet"
    expect refusal_to_move("2999-01-01") == "400 bad_times"
  })
}

test "a claim keeps its service date, and a later one gets the new date" {
  with_pair_out(morning_out, _ => {
    _ = created(claim_for(1))
    for id in [1, 2] { expect scenes.reject_line(id).status() == 200 }
    expect move_to_date("2026-12-08").status() == 200

    again = scenes.resubmit_line(1)
    expect again.int_at("lines.0.version") == 2 and again.int_at("lines.0.minutes") == 90
    expect again.text_at("service_date") == "2026-12-08"
    expect admin().get("/claims/1").text_at("service_date") == "2026-12-07"
  })
}

test "an outing can't move onto a time when someone is elsewhere" {
  (is_worker, is_claimed) = (each(false, true), each(false, true))
  with_pair_out(morning_out, wes => {
    if is_claimed { _ = created(claim_for(1)) }
    other = plan_outing(2, "2026-12-08")
    _ = created(
      if is_worker {
        scenes.work(wes, other, "11:59", "13:00", "2026-12-08")
      } else {
        scenes.attend(admin(), other, 2, "08:00", "09:01", "2026-12-08")
      }
    )

    expect refusal_to_move("2026-12-08") == "409 overlap"
  })
}

test "a record can move to where another of the outing's was" {
  date = each("2026-12-06", "2026-12-08")
  with_pair_out(morning_out, wes => {
    _ = created(scenes.work(wes, 1, "09:00", "12:00", "2026-12-08"))
    _ = created(scenes.attend(wes, 1, 1, "09:00", "12:00", "2026-12-08"))
    expect move_to_date(date).status() == 200 and minutes_shared() == [180, 60]
  })
}

test "a live line stops a move, whether the share would fall, stay or rise" {
  is_paid = each(false, true)
  with_pair_out(night_out("2026-12-08T06:00+11:00"), _ => {
    _ = created(agree(1, [line("40", 2, 4)]))
    _ = created(claim_for(1))
    expect scenes.reject_line(2).status() == 200
    if is_paid { expect scenes.pay_line(1).status() == 200 }

    // The first night is an hour shorter, the second is under Ann's next agreement, and the last is
    // an hour longer.
    dates = ["2026-10-03", "2027-01-04", "2026-12-08", "2026-04-04"]
    for date in dates { expect refusal_to_move(date) == "409 would_overcharge" }

    expect scenes.withdraw_line(1).status() == 200
    claimed = admin().get("/claims/1").body
    for date in dates {
      expect move_to_date(date).status() == 200 and admin().get("/claims/1").body == claimed
    }
  })
}

test "an outing keeps its date while a line is live" {
  with_pair_out(_ => {
    _ = created(claim_for(1))
    expect scenes.reject_line(2).status() == 200
    for is_paid in [false, true] {
      if is_paid { expect scenes.pay_line(1).status() == 200 }
      expect refusal_to_move("2026-12-08") == "409 would_overcharge"
      expect move_to_date("2026-12-08").text_at("error").starts_with("Claim line 1 ")
    }

    expect admin().put("/outings/1", renamed("2026-12-07")).text_at("title") == "Pool"
    expect refusal_to_move("2027-03-02") == "400 bad_times"

    expect scenes.withdraw_line(1).text_at("status") == "repayment_due"
    expect move_to_date("2026-12-08").status() == 200 and scenes.repay_line(1).status() == 200
    again = scenes.resubmit_line(1)
    expect again.int_at("lines.0.minutes") == 90 and again.text_at("service_date") == "2026-12-08"
  })
}

test "the database refuses a new date for an outing that has a live line" {
  scenes.with_one_to_one_claimed("40", _ => {
    move: sql.Statement = """
      do $$ begin
        update outing set date = date + 1;
        update outing set shares_are_stale = false;
      end $$
      """
    expect scenes.refusal_of(move) == "it broke the rule date_stays_while_live"
    expect scenes.reject_line(1).status() == 200 and scenes.refusal_of(move) is none
  })
}

test "a time can move out of a repeated hour, if the records still make sense" {
  in_that_hour = PairOut {
    date: "2026-04-05",
    start: "2026-04-05T02:30+11:00",
    end: "2026-04-05T02:45+10:00",
    bo_left: "2026-04-05T02:15+10:00",
  }

  with_pair_out(in_that_hour, wes => {
    expect refusal_to_move("2026-04-06") == "400 bad_times"

    later = between("2026-04-05T02:30+11:00", "2026-04-05T02:40+10:00")
    expect wes.put("/attendance/2", later.finish()).status() == 200
    expect move_to_date("2026-04-06").status() == 200
    expect has_times("2026-04-06T02:30+10:00", "2026-04-06T02:40+10:00", "2026-04-06T02:45+10:00")
  })
}

test "a move can't take a time past the outing's 36 hours" {
  with_pair_out(night_out("2026-12-08T12:00+11:00"), _ => {
    expect refusal_to_move("2026-04-04") == "400 bad_times"
  })
}

// ## Drawn outings, around the clock changes

// The clocks change in Sydney early on 2026-04-05 and 2026-10-04.
const drawn_dates: [Str] = [
  "2026-04-03", "2026-04-04", "2026-04-05", "2026-04-06", "2026-10-03", "2026-10-04", "2027-01-01",
]

type Which = Int where 0 <= it < 7

fn shown() -> List<Text> {
  ["", "/timesheet", "/shares"].map(path => admin().get("/outings/1{path}").body)
}

test "a moved outing is just as if it had been entered on its new date" (
  sheet: Sheet,
  wrong: Which,
  right: Which,
) {
  set_time_limit(5m)
  var if_entered: List<Text>? = none
  with_people(() => if enter(drawn_dates[right], sheet) { if_entered = shown() })

  with_people(() => {
    if not enter(drawn_dates[wrong], sheet) { return }

    before = shown()
    reply = scenes.move_outing(1, 2, drawn_dates[right])
    if if_entered is some(expected) {
      expect reply.status() == 200 and shown() == expected
    } else {
      expect reply.status() == 400 and reply.text_at("code") == "bad_times" and shown() == before
    }
  })
}

// ## Moves that race or meet faults

fn is_on(date: Str) -> Bool {
  admin().get("/outings/1").text_at("date") == date
    and has_times("{date}T09:00+11:00", "{date}T11:00+11:00", "{date}T12:00+11:00")
}

test "an outing that's moved twice at once is whole on one of the dates" {
  with_pair_out(morning_out, _ => {
    dates = ["2026-12-08", "2026-12-09"]
    expect race(i => move_to_date(dates[i])).all(reply => reply.status() == 200)
    expect dates.any(date => is_on(date)) and minutes_shared() == [90, 60]
  })
}

test "attendance that's added during a move goes with it, or is refused" {
  is_correction = each(false, true)
  with_pair_out(morning_out, wes => {
    stay = scenes.times("09:00", "12:00", "2026-12-07").put("participant_id", 3)
    body = stay.finish()
    _ = created(scenes.propose(wes, [stay.put("action", "add_attendance").finish()]))
    replies = race(i => {
      if i == 0 { return move_to_date("2026-12-14") }
      if is_correction { scenes.approve(1) } else { wes.post("/outings/1/attendance", body) }
    })

    expect replies[0].status() == 200
    if replies[1].status() == if is_correction { 200 } else { 201 } {
      stays = books.load().stays
      expect stays[2].start == stays[0].start and minutes_shared() == [70, 40]
      expect wes.delete("/attendance/{stays[2].id}").status() == 204
    } else {
      expect replies[1].text_at("code") == if is_correction { "stale" } else { "bad_times" }
    }

    expect is_on("2026-12-14") and minutes_shared() == [90, 60]
  })
}

test "a claim that races with a move has the date and the agreement of the same day" {
  with_pair_out(morning_out, _ => {
    _ = created(agree(1, [line("40", 2, 4)]))
    replies = race(i => if i == 0 { move_to_date("2027-01-04") } else { claim_for(1) })

    (date, line_id) = if replies[0].status() == 200 { ("2027-01-04", 3) } else { ("2026-12-07", 1) }
    expect replies[0].status() == 200 or is_conflict(replies[0], "would_overcharge")
    expect is_on(date) and replies[1].text_at("service_date") == date
    expect replies[1].int_at("lines.0.portions.0.agreement_line_id") == line_id
  })
}

test "a line that's made during a move stops it, or has the new date" {
  is_resubmitted = each(false, true)
  with_pair_out(morning_out, _ => {
    if is_resubmitted {
      _ = created(claim_for(1))
      for id in [1, 2] { expect scenes.reject_line(id).status() == 200 }
    }

    path = if is_resubmitted { "/claim-lines/1/resubmit" } else { "/outings/1/claims" }
    replies = race(i => if i == 0 { move_to_date("2026-12-08") } else { admin().post(path, "") })
    expect replies[0].status() == 200 or is_conflict(replies[0], "would_overcharge")
    date = if replies[0].status() == 200 { "2026-12-08" } else { "2026-12-07" }
    expect is_on(date) and replies[1].text_at("service_date") == date
  })
}

test "a move is whole or absent whatever fails, and can be sent again" {
  set_time_limit(5m)
  with_pair_out(morning_out, _ => {
    _ = created(agree(1, [line("40", 2, 4)]))
    before = books.load()
    _ = simulate(() => move_to_date("2027-01-04"))

    expect books.load() == before or (is_on("2027-01-04") and minutes_shared() == [90])
    expect move_to_date("2027-01-04").status() == 200
    expect is_on("2027-01-04") and minutes_shared() == [90]
  })
}
