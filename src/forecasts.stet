// Which agreements will run out early, if support goes on at its average pace so far. Minutes count
// as used whether or not they've been claimed, so a backlog of claims doesn't hide a shortfall.
import error
import format
import json { Json }
import sql { Row }
import time { Date }
import server/db { Tx }
import server/http
import server/verbs { Verbs }
import ./access { Agreements, Coordinator }
import ./calendar

pub fn add_routes(edit router: http.Router<Text>) {
  router.query("GET /agreements/running-out", list_running_out)
  router.query("GET /agreements/:id/forecast", show_forecast)
}

// Returns the first day that the funded minutes won't cover, or none if they last. The agreement's
// days are numbered from 1 to `days`, and `used` was used in the first `elapsed` of them.
fn first_short_day(funded: Size, used: Size, elapsed: Size, days: Size) -> Int? {
  require 1 <= elapsed <= days

  claim (result is none) == (used * days <= funded * elapsed)
  claim if result is some(day) {
    1 <= day <= days and used * (day - 1) <= funded * elapsed < used * day
  }

  // Hours that are already used up, with days still to go, are never said to last.
  claim if used > 0 and used >= funded and elapsed < days { result is not none }

  if used * days <= funded * elapsed { none } else { funded * elapsed / used + 1 }
}

data Usage is Json, Row {
  agreement_id: Int,
  participant_id: Int,
  starts_on: Date,
  ends_on: Date,
  agreement_line_id: Int,
  activity_id: Int,
  funded_minutes: Size,
  used_minutes: Size,
}

fn Usage.runs_out_on(self, today: Date) -> Date? {
  if today < @starts_on { return none }

  days = time.days_between(@starts_on, @ends_on) + 1
  elapsed = time.days_between(@starts_on, min(today, @ends_on)) + 1
  day = try first_short_day(@funded_minutes, @used_minutes, elapsed, days)
  Date.from_day_number(@starts_on.day_number() + day - 1)
}

data Forecast is Json { usage: format.Flat<Usage>, runs_out_on: Date? }
data Forecasts is Json { items: List<Forecast> }

fn forecast(
  coordinator: Coordinator,
  edit tx: Tx,
  agreements: sql.Rows<Agreements>,
  today: Date,
) -> List<Forecast> {
  usages = tx.all<Usage>("""
    select agreement_id, participant_id, starts_on, ends_on,
      line.id as agreement_line_id, activity_id, funded_minutes,
      (select coalesce(sum(share.minutes), 0)::bigint from {access.shares(coordinator)}
        where share.agreement_line_id = line.id) as used_minutes
    from {agreements}
    join {access.agreement_lines(coordinator)} line on line.agreement_id = agreement.id
    order by line.id
    """)
  usages.map(usage => Forecast { usage: format.Flat(usage), runs_out_on: usage.runs_out_on(today) })
}

fn show_forecast(coordinator: Coordinator, edit tx: Tx, id: Int) -> Forecasts {
  wanted = access.agreements(coordinator).where("id = {id}").read_only()
  _ = error.found(tx.one<Int>("select id from {wanted}"))
  Forecasts { items: forecast(coordinator, edit tx, wanted, calendar.today()) }
}

// Lists the lines of agreements that haven't ended, with the soonest to run out first.
fn list_running_out(coordinator: Coordinator, edit tx: Tx) -> Forecasts {
  today = calendar.today()
  current = access.agreements(coordinator).where("ends_on >= {today}").read_only()
  short =
    forecast(coordinator, edit tx, current, today).filter(line => line.runs_out_on is not none)
  Forecasts { items: short.sorted_by(line => line.runs_out_on else panic("it was filtered out")) }
}
