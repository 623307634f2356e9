// Enters a timesheet by Sydney's clock times, on dates when the clocks may change.
import time
import ./scenes { add_account, admin, agree, between, created, line, plan_outing }

// The clock times of a record's ends. They're mostly near a change, midnight or the end of 36
// hours.
const half_hours: [Int] = [0, 3, 4, 5, 6, 18, 44, 47, 48, 51, 52, 53, 54, 60, 70, 72]

pub type Slot = Int where 0 <= it < 16
pub data Times { first: Slot, last: Slot }
pub data Sheet { wes: Times, ann: Times, bo: Times }

// Returns none if Sydney skips or repeats the time. It doesn't use the server's time zones.
fn in_sydney(date: Str, slot: Slot) -> Text? {
  first_day = time.Date.parse(date) else panic("it's a date")
  day = first_day.plus_days(half_hours[slot] / 48) else panic("it's in range")
  local: Text = "{day}T{scenes.clock_time(half_hours[slot] * 30)}"
  if local.starts_with("2026-04-05T02") or local.starts_with("2026-10-04T02") { return none }
  if "2026-04-05T02" < local < "2026-10-04T02" { "{local}:00+10:00" } else { "{local}:00+11:00" }
}

// Enters outing 1, and returns false if one of its times can't be entered on that date.
pub fn enter(date: Str, sheet: Sheet) -> Bool {
  (_, _) = (add_account("wes", "worker"), plan_outing(2, date))
  _ = created(agree(1, [line("40", 2, 4)], "2026-01-01", "2026-04-04"))
  _ = created(agree(1, [line("40", 1, 4)], "2026-04-05", "2026-12-31"))
  _ = created(agree(2, [line("40", 2, 4)], "2026-04-04", "2027-12-31"))
  for (times, kind, role, person) in [
    (sheet.wes, "shifts", "worker_id", 2),
    (sheet.ann, "attendance", "participant_id", 1),
    (sheet.bo, "attendance", "participant_id", 2),
  ] {
    if times.first == times.last { continue }

    starts_at = in_sydney(date, min(times.first, times.last)) else return false
    ends_at = in_sydney(date, max(times.first, times.last)) else return false
    reply =
      admin().post("/outings/1/{kind}", between(starts_at, ends_at).put(role, person).finish())
    if reply.status() != 201 {
      expect reply.text_at("code") == "bad_times"
      return false
    }
  }

  true
}
