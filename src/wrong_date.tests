// No line is made for an outing unless one of its shifts or attendance records starts on its date.
import keys
import server/scenarios
import ./books
import ./scenes {
  PairOut, admin, agree, attend, between, claim_for, created, expect_refused, is_conflict, line,
  pay_line, reject_line, resubmit_line, with_pair_out, with_people, work,
}
import ./sheets { Sheet, Times, enter }
import ./summaries { describe_lines, effects_of }

with scenarios
with Keys, keys.KeyChecks = scenes.test_keys()

const next_day: Str = "2027-01-01"

// It's dated on the day that Ann's and Bo's agreements end, but all of its times are on the next.
const next_morning = PairOut {
  date: "2026-12-31",
  start: "2027-01-01T09:00+11:00",
  end: "2027-01-01T12:00+11:00",
  funded: [1, 2],
}

fn start_shift_at(time: Str) {
  times = between("{time}+11:00", "{next_day}T12:00+11:00")
  expect admin().put("/shifts/1", times.finish()).status() == 200
}

test "an outing isn't claimed until one of its records starts on its date" {
  with_pair_out(next_morning, _ => {
    expect is_conflict(claim_for(1), "wrong_date")
    start_shift_at("2027-01-01T00:00")
    expect is_conflict(claim_for(1), "wrong_date") and books.load().claim_lines.is_empty()

    start_shift_at("2026-12-31T23:59")
    made = claim_for(1)
    expect made.status() == 201 and [0, 1].map(at => made.int_at("lines.{at}.minutes")) == [90, 90]
  })
}

// Two of these days have 23 or 25 hours. Whoever isn't first starts at 06:00 on the next day.
test "an outing is claimed just if someone starts before the midnight that ends its date" {
  (date, first) = (each("2026-04-04", "2026-04-05", "2026-10-03", "2026-10-04"), each(0..3))
  (slot, is_on_the_day) = each((0, true), (7, true), (8, false))
  times = [0, 1, 2].map(who => Times { first: if who == first { slot } else { 13 }, last: 14 })
  with_people(() => {
    expect enter(date, Sheet { wes: times[0], ann: times[1], bo: times[2] })
    reply = claim_for(1)
    expect if is_on_the_day { reply.status() == 201 } else { is_conflict(reply, "wrong_date") }
  })
}

test "an approval makes no line if the resulting timesheet has nothing on the outing's date" {
  with_pair_out(next_morning, wes => {
    start_shift_at("2026-12-31T23:59")
    _ = created(claim_for(1))
    id = created(scenes.propose(wes, [
      scenes.shift_changed(1, "09:00", "12:00", next_day),
      scenes.attendance_changed(2, "09:00", "11:00", next_day),
    ]))

    expect_refused(id, "wrong_date")
  })
}

test "anyone's record on the date is enough, and a correction can add that record itself" {
  on_the_8th = PairOut { start: "2026-12-08T09:00+11:00", end: "2026-12-08T12:00+11:00" }
  with_pair_out(on_the_8th, wes => {
    expect is_conflict(claim_for(1), "wrong_date")
    stay = created(attend(wes, 1, scenes.add_participant("Di"), "23:00", "23:30", "2026-12-07"))
    expect describe_lines(claim_for(1), "lines") == "Ann v1 90, Bo v1 90"
    expect admin().delete("/attendance/{stay}").status() == 204

    cy = scenes.attendance_added(3, "09:00", "12:00", "2026-12-08")
    expect_refused(created(scenes.propose(wes, [cy])), "wrong_date")
    expect effects_of(wes, [cy, scenes.shift_added("23:00", "23:30", date: "2026-12-07")])
      == "Ann 90 to 60 replaced, Bo 90 to 60 replaced, Cy 0 to 60 claimed"
  })
}

test "a line stays when the last record leaves its outing's date, but isn't resubmitted" {
  with_pair_out(next_morning, wes => {
    start_shift_at("2026-12-31T23:59")
    _ = created(claim_for(1))
    id = created(scenes.propose(wes, [scenes.shift_changed(1, "09:00", "12:00", next_day)]))
    expect scenes.approve(id).json_at("effects") == "[]"

    expect is_conflict(claim_for(1), "nothing_to_claim")
      and is_conflict(resubmit_line(1), "still_live")
    expect pay_line(2).status() == 200 and reject_line(1).status() == 200
    expect is_conflict(resubmit_line(1), "wrong_date") and books.load().claim_lines.size == 2
  })
}

test "an outing under the wrong date is put right by emptying, moving and filling it again" {
  with_pair_out(next_morning, wes => {
    _ = created(agree(1, [line("40", 2, 4)]))
    expect is_conflict(claim_for(1), "wrong_date")
    for path in ["/attendance/1", "/attendance/2", "/shifts/1"] {
      expect wes.delete(path).status() == 204
    }

    expect scenes.move_outing(1, 2, next_day).status() == 200
    _ = created(work(wes, 1, "09:00", "12:00", next_day))
    for participant in [1, 2] {
      _ = created(attend(wes, 1, participant, "09:00", "12:00", next_day))
    }

    // Only Ann has an agreement for the new year.
    made = claim_for(1)
    expect made.text_at("service_date") == next_day and made.int_at("lines.size") == 1
    expect made.json_at("lines.0.portions") == `[{"agreement_line_id":3,"minutes":90}]`
  })
}
