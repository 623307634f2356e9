// Which agreements will run out early, if support goes on at its average pace so far, or at its
// recent pace if that's greater. Minutes count as used whether or not they've been claimed, so a
// backlog of claims doesn't hide a shortfall.
import error
import format
import json { Json }
import sql { Row }
import time { Date }
import server/db { Tx }
import server/http
import server/verbs { Verbs }
import ./access { Agreements, Coordinator }
import ./calendar

pub fn add_routes(edit router: http.Router<Text>) {
  router.query("GET /agreements/running-out", list_running_out)
  router.query("GET /agreements/:id/forecast", show_forecast)
}

const recent_days = 28

// Whether the funded minutes are exceeded by `day`, at either of the two averages.
spec fn is_short(funded: Int, used: Int, recent: Int, elapsed: Int, day: Int) -> Bool {
  used * day > funded * elapsed
    or (elapsed >= 28 and used * 28 + recent * (day - elapsed) > funded * 28)
}

// Returns the first day that the funded minutes won't cover, or none if they last. The agreement's
// days are numbered from 1 to `days`. `used` was used in the first `elapsed` of them, and `recent`
// in the last 28 of those.
fn first_short_day(funded: Size, used: Size, recent: Size, elapsed: Size, days: Size) -> Int? {
  require 1 <= elapsed <= days and used <= funded

  claim (result is none) == not is_short(funded, used, recent, elapsed, days)
  claim if result is some(day) {
    elapsed < day <= days
      and is_short(funded, used, recent, elapsed, day)
      and not is_short(funded, used, recent, elapsed, day - 1)
  }

  // Hours that are already used up, with days still to go, are never said to last.
  claim if used > 0 and used == funded and elapsed < days { result == elapsed + 1 }

  // The pace is `minutes` in each `period` of days.
  is_speeding_up = elapsed >= recent_days and recent * elapsed > used * recent_days
  (minutes, period) = if is_speeding_up { (recent, recent_days) } else { (used, elapsed) }
  left = funded - used
  covered = if minutes * (days - elapsed) <= left * period {
    days - elapsed
  } else {
    left * period / minutes
  }

  proof slower_lasts(left, covered, minutes, period, used, elapsed)
  if elapsed >= recent_days {
    proof slower_lasts(left, covered, minutes, period, recent, 28)
  }

  if elapsed + covered < days { elapsed + covered + 1 } else { none }
}

// Minutes that last some days at one pace also last them at a slower one.
proof fn slower_lasts(
  left: Int,
  days: Int,
  fast: Int,
  fast_period: Int,
  slow: Int,
  slow_period: Int,
) {
  require days >= 0 and fast_period > 0 and slow_period > 0
  require slow * fast_period <= fast * slow_period and fast * days <= left * fast_period
  claim slow * days <= left * slow_period
}

data Usage is Json, Row {
  agreement_id: Int,
  participant_id: Int,
  starts_on: Date,
  ends_on: Date,
  agreement_line_id: Int,
  activity_id: Int,
  funded_minutes: Size,
  used_minutes: Size,
}

// What one outing used of an agreement line.
data Use is Row { agreement_line_id: Int, date: Date, minutes: Size }

// Returns the earliest outing date through which more than the funded minutes were used.
fn date_exceeded(funded: Size, used: [Use]) -> Date? {
  claim (result is none) == (used.sum(each => each.minutes) <= funded)
  claim if result is some(date) {
    used.any(each => each.date == date)
      and used.sum(each => if each.date < date { each.minutes } else { 0 }) <= funded
      and used.sum(each => if each.date <= date { each.minutes } else { 0 }) > funded
  }

  in_order = used.sorted_by(each => each.date)
  var total = 0
  for at, next in in_order {
    invariant total == in_order[..at].sum(each => each.minutes) and total <= funded

    total += next.minutes
    if total > funded { return next.date }
  }

  none
}

// A line may have years of outings, so only this many lines are loaded at a time.
const batch_size = 32

// Returns when each line that's exceeded ran out, by the line's id.
fn dates_exceeded(coordinator: Coordinator, edit tx: Tx, lines: [Usage]) -> Map<Int, Date> {
  exceeded = lines.filter(line => line.used_minutes > line.funded_minutes)
  var dates = Map<Int, Date>()
  for batch in exceeded.chunks(batch_size) {
    ids = batch.map(line => line.agreement_line_id)
    found = tx.all<Use>("""
      select agreement_line_id, date, minutes from {access.shares(coordinator)}
      join {access.outings()} on outing.id = share.outing_id where agreement_line_id = any({ids})
      """)
    used = found.group_by(each => each.agreement_line_id)
    for line in batch {
      id = line.agreement_line_id
      dates[id] = date_exceeded(line.funded_minutes, used.get(id) else [])
        else panic("those shares add up to used_minutes")
    }
  }

  dates
}

// For a line that isn't exceeded yet. `recent` is its use in the 28 days that end today.
fn Usage.will_run_out_on(self, recent: Size, today: Date) -> Date? {
  if today < @starts_on { return none }

  days = time.days_between(@starts_on, @ends_on) + 1
  elapsed = time.days_between(@starts_on, min(today, @ends_on)) + 1
  day = try first_short_day(@funded_minutes, @used_minutes, recent, elapsed, days)
  Date.from_day_number(@starts_on.day_number() + day - 1)
}

data UsageRow is Row { usage: Usage, recent_minutes: Size }
data Forecast is Json { usage: format.Flat<Usage>, runs_out_on: Date? }
data Forecasts is Json { items: List<Forecast> }

fn forecast(
  coordinator: Coordinator,
  edit tx: Tx,
  agreements: sql.Rows<Agreements>,
  today: Date,
) -> List<Forecast> {
  lately = access.outings().where("{today}::date - {recent_days}::int < date and date <= {today}")
  rows = tx.all<UsageRow>("""
    select agreement_id, participant_id, starts_on, ends_on,
      line.id as agreement_line_id, activity_id, funded_minutes, used_minutes, recent_minutes
    from {agreements}
    join {access.agreement_lines(coordinator)} line on line.agreement_id = agreement.id
    cross join lateral (
      select coalesce(sum(minutes), 0)::bigint as used_minutes,
        coalesce(sum(minutes) filter (where share.outing_id in (select id from {lately})), 0)::bigint
          as recent_minutes
      from {access.shares(coordinator)} where share.agreement_line_id = line.id) totals
    order by line.id
    """)
  exceeded_on = dates_exceeded(coordinator, edit tx, rows.map(row => row.usage))
  rows.map(row => {
    runs_out_on = exceeded_on.get(row.usage.agreement_line_id)
      else row.usage.will_run_out_on(row.recent_minutes, today)
    Forecast { usage: format.Flat(row.usage), runs_out_on }
  })
}

fn show_forecast(coordinator: Coordinator, edit tx: Tx, id: Int) -> Forecasts {
  wanted = access.agreements(coordinator).where("id = {id}").read_only()
  _ = error.found(tx.one<Int>("select id from {wanted}"))
  Forecasts { items: forecast(coordinator, edit tx, wanted, calendar.today()) }
}

// Lists the lines of agreements that haven't ended, with the soonest to run out first.
fn list_running_out(coordinator: Coordinator, edit tx: Tx) -> Forecasts {
  today = calendar.today()
  current = access.agreements(coordinator).where("ends_on >= {today}").read_only()
  short =
    forecast(coordinator, edit tx, current, today).filter(line => line.runs_out_on is not none)
  Forecasts { items: short.sorted_by(line => line.runs_out_on else panic("it was filtered out")) }
}
