// Moves an outing to another date, with its whole timesheet.
import error
import time { Date }
import server/db { Tx }
import ./access { Coordinator }
import ./calendar
import ./outings { Outing }
import ./revisions
import ./timesheets { Entry, Timesheet }

// The caller has to recalculate its shares afterwards.
pub fn move_to(coordinator: Coordinator, edit tx: Tx, outing: Outing, date: Date) -> Outing {
  moved = Outing { ..outing, date, day_starts_at: calendar.start_of(date) }
  tx.save(access.outings_to_edit(coordinator), outing, moved)

  // No record is written until all of the times have passed their checks, and the database then
  // refuses any overlap.
  days = time.days_between(outing.date, date)
  current = timesheets.load(coordinator, edit tx, outing.id.value)
  retimed = Timesheet {
    shifts: current.shifts.map(entry => moved_entry(entry, moved, days)),
    attendance: current.attendance.map(entry => moved_entry(entry, moved, days)),
  }

  revisions.retime(retimed).save(coordinator, edit tx)

  // This comes last, so that bad times and overlaps are reported first.
  check_no_live_line(coordinator, edit tx, outing.id.value)
  moved
}

fn moved_entry(entry: Entry, moved: Outing, days: Int) -> Entry {
  (starts_at, ends_at) = (moved_time(entry.starts_at, days), moved_time(entry.ends_at, days))
  timesheets.check_within(moved, starts_at, ends_at)

  // This isn't `not_yet`, since the work has been done, and waiting won't make the date right.
  error.check(ends_at <= Clock.now(), copy timesheets.not_passed, code: "bad_times")
  Entry { ..entry, starts_at, ends_at }
}

fn moved_time(at: Moment, days: Int) -> Moment {
  calendar.days_later(at, days) else fail error.bad_request(
    "The clocks skip or repeat one of the outing's times on that date.",
    code: "bad_times",
  )
}

// The funder has a live line under the old date, where the same hours could then be billed again.
fn check_no_live_line(coordinator: Coordinator, edit tx: Tx, id: Int) {
  live = tx.one<Int>(
    "select id from {access.claim_lines(coordinator)} where outing_id = {id} and is_live order by id limit 1"
  ) else return
  fail error.conflict(
    "Claim line {live} is live under the outing's date, so it has to be withdrawn first.",
    code: "would_overcharge",
  )
}
