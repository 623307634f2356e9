import keys
import server/scenarios { TestClient }
import ./scenes { admin, agree, claim_for, clock_time, created, line, with_beach_day }

with scenarios
with Keys, keys.KeyChecks = scenes.test_keys()

expect first_short_day(100, 10, 10, 1, 10) is none
expect first_short_day(99, 10, 10, 1, 10) == 10
expect first_short_day(100, 100, 100, 4, 10) == 5
expect first_short_day(0, 0, 0, 4, 10) is none
expect first_short_day(100, 56, 56, 56, 100) == 79
expect first_short_day(100, 56, 0, 56, 100) is none

test "agreements that will run out early are listed soonest first, claimed or not" {
  with_beach_day(wes => {
    expect admin().get("/agreements/running-out").int_at("items.size") == 0
    expect wes.get("/agreements/running-out").status() == 403

    // Today is day 60. Ann's 120 minutes will last 90 days, and Bo's 60 will last 72.
    expect admin().put("/agreements/1/lines/1", line("2", 2, 4)).status() == 200
    expect admin().put("/agreements/2/lines/2", line("1", 2, 4)).status() == 200
    short = admin().get("/agreements/running-out")
    expect short.int_at("items.size") == 2
    expect short.int_at("items.0.agreement_id") == 2
    expect short.text_at("items.0.runs_out_on") == "2027-03-14"
    expect short.text_at("items.1.runs_out_on") == "2027-04-01"

    _ = created(claim_for(1))
    expect scenes.reject_line(1).status() == 200
    expect admin().get("/agreements/running-out").body == short.body
  })
}

test "an agreement leaves the list when its last day ends, by the provider's clock" {
  with_beach_day(_ => {
    ends_today = `{"reference":"Short","starts_on":"2027-01-01","ends_on":"2027-03-01"}`
    expect admin().put("/agreements/1", ends_today).status() == 200
    expect admin().put("/agreements/1/lines/1", line("1", 2, 4)).status() == 200
    expect admin().get("/agreements/running-out").int_at("items.size") == 1

    scenarios.wait(4h)
    expect admin().get("/agreements/running-out").int_at("items.size") == 0
    expect admin().get("/agreements/1/forecast").int_at("items.0.used_minutes") == 80
  })
}

test "an agreement that lasts, or hasn't begun, has no date for running out" {
  with_beach_day(_ => {
    future = created(agree(1, [line("1", 2, 4)], "2999-01-01", "2999-12-31"))
    for id in [1, future] {
      shown = admin().get("/agreements/{id}/forecast")
      expect shown.int_at("items.size") == 1 and not shown.contains("runs_out_on")
    }

    expect admin().get("/agreements/9/forecast").status() == 404
  })
}

test "an agreement's last day has 25 hours, if the clocks go back on it" {
  with_beach_day(_ => {
    heading = `{"reference":"Short","starts_on":"2027-01-01","ends_on":"2027-04-04"}`
    expect admin().put("/agreements/1", heading).status() == 200
    expect admin().put("/agreements/1/lines/1", line("1", 2, 4)).status() == 200

    // From 20:00 on 1 March, that's 23:30 on 4 April by the changed clocks.
    scenarios.move_clock(34 * 24h + 4h + 30m)
    expect admin().get("/agreements/running-out").int_at("items.size") == 1
    scenarios.move_clock(1h)
    expect admin().get("/agreements/running-out").int_at("items.size") == 0
  })
}

// Starts at 20:00 on 2027-01-09, and passes a worker to the scene.
fn with_january(scene: fn(TestClient)) {
  scenes.with_people(() => {
    scenarios.move_clock(-51 * 24h)
    scene(scenes.add_account("wes", "worker"))
  })
}

// Records a one-to-one outing. `start` is a minute of its day.
fn support(wes: TestClient, participant: Int, date: Str, minutes: Int, start: Int = 120) {
  (outing, from, to) = (scenes.plan_outing(1, date), clock_time(start), clock_time(start + minutes))
  _ = created(scenes.work(wes, outing, from, to, date))
  _ = created(scenes.attend(wes, outing, participant, from, to, date))
}

fn agree_year_to_march(hours: Str) {
  _ = created(agree(1, [line(hours, 1, 1)], "2026-04-01", "2027-03-31"))
}

fn shown_date(agreement: Int = 1) -> Text? {
  shown = admin().get("/agreements/{agreement}/forecast")
  expect shown.int_at("items.size") == 1
  if shown.contains("runs_out_on") { shown.text_at("items.0.runs_out_on") } else { none }
}

const three_mondays: List<Text> = ["2026-12-21", "2026-12-28", "2027-01-04"]

test "someone who started late is listed as running out" {
  with_january(wes => {
    agree_year_to_march("20")
    for date in three_mondays { support(wes, 1, date, 300) }

    expect shown_date() == "2027-01-19"
    short = admin().get("/agreements/running-out")
    expect short.int_at("items.0.used_minutes") == 900
    expect short.body == admin().get("/agreements/1/forecast").body
  })
}

test "the pace is the greater of the last 28 days' and the whole agreement's" {
  (date, minutes, runs_out_on) = each(
    ("2026-12-13", 900, some("2027-01-19")),
    ("2026-12-12", 900, none),
    ("2026-04-06", 1000, some("2027-03-07")),
  )

  with_january(wes => {
    agree_year_to_march("20")
    support(wes, 1, date, minutes)
    expect shown_date() == runs_out_on.map(each => "{each}")
  })
}

test "hours run out on the same date, in whichever order the outings were entered" {
  order = each([0, 1, 2], [2, 1, 0], [1, 2, 0])
  with_january(wes => {
    agree_year_to_march("60")
    for at in order { support(wes, 1, three_mondays[at], 300) }
    expect shown_date() is none

    for (hours, date) in [
      ("15", "2027-01-10"),
      ("10", "2027-01-04"),
      ("8", "2026-12-28"),
      ("0", "2026-12-21"),
    ] {
      expect admin().put("/agreements/1/lines/1", line(hours, 1, 1)).status() == 200
      expect shown_date() == date
    }
  })
}

test "hours that were exceeded keep their date once the agreement has ended" {
  with_january(wes => {
    agree_year_to_march("8")
    for date in three_mondays { support(wes, 1, date, 300) }
    expect shown_date() == "2026-12-28"

    scenarios.move_clock(400 * 24h)
    expect shown_date() == "2026-12-28"
    expect admin().get("/agreements/running-out").int_at("items.size") == 0

    expect admin().put("/agreements/1/lines/1", line("15", 1, 1)).status() == 200
    expect shown_date() is none
  })
}

test "hours that are exceeded have their date, even if a new TIME_ZONE puts it after today" {
  with_january(wes => {
    _ = created(agree(1, [line("1", 1, 1)], "2027-01-09", "2027-03-31"))
    support(wes, 1, "2027-01-09", 61)
    scenarios.start(["TIME_ZONE=Pacific/Pago_Pago"])
    expect shown_date() == "2027-01-09"
  })
}

test "each of many exceeded lines has its own date" {
  with_january(wes => {
    // That's more lines than are loaded at a time.
    dates = List.filled_by(batch_size + 2, n => date_of(n - 50))
    for date in dates {
      participant = scenes.add_participant("Starts on {date}")
      _ = created(agree(participant, [line("0.5", 1, 1)], "2026-04-01", "2027-03-31"))
      support(wes, participant, date, 31)
    }

    short = admin().get("/agreements/running-out")
    expect short.int_at("items.size") == dates.size
    for at, date in dates { expect short.text_at("items.{at}.runs_out_on") == date }
  })
}

// ## Drawn histories, against a forecast that goes a day at a time
// Here day 0 is today. The days crowd around it, and around the edge of its 28 days.

const past_days: List<Int> = [-27, -28, 0, -1, -26, -29, -13, -45, -90]
const last_days: List<Int> = [200, 30, 2, 1, 0, -1, -28]

type PastDay = Int where 0 <= it < 9
type LastDay = Int where 0 <= it < 7
type Tenths = Int where 1 <= it <= 5  // of an hour

data Visit { is_bo: Bool, on: PastDay, tenths: Tenths }
type Visits = List<Visit> where it.size <= 10

fn date_of(day: Int) -> Text {
  today = Date { year: 2027, month: 1, day: 9 }
  "{today.plus_days(day) else panic("it's within a year")}"
}

data History { first: Int, last: Int, visits: List<Visit> }

fn History.used(self, from: Int, through: Int) -> Int {
  @visits.sum(visit => {
    day = past_days[visit.on]
    if max(from, @first) <= day <= min(through, @last) { 6 * visit.tenths } else { 0 }
  })
}

fn History.runs_out_on(self, funded: Int) -> Text? {
  for day in @first..=0 {
    if @used(@first, day) > funded { return date_of(day) }
  }

  (used, age) = (@used(@first, 0), 1 - @first)
  for day in 1..=@last {
    if used * age + used * day > funded * age { return date_of(day) }
    if age >= 28 and used * 28 + @used(-27, 0) * day > funded * 28 { return date_of(day) }
  }

  none
}

test "forecasts match ones that are worked out a day at a time" (
  began: PastDay,
  ends: LastDay,
  drawn: Visits,
) {
  set_time_limit(5m)

  // Whatever is drawn, Bo has an outing on each side of that edge.
  visits = drawn + [0, 1].map(on => Visit { is_bo: true, on, tenths: 2 })
  with_january(wes => {
    for at, visit in visits {
      who = if visit.is_bo { 2 } else { 1 }
      support(wes, who, date_of(past_days[visit.on]), 6 * visit.tenths, start: 120 + 30 * at)
    }

    // Bo's agreement is the older, so the same outings count differently for the two.
    first = past_days[began]
    histories = [
      History {
        first,
        last: max(first, last_days[ends]),
        visits: visits.filter(each => not each.is_bo),
      },
      History { first: -90, last: last_days[ends], visits: visits.filter(each => each.is_bo) },
    ]
    for at, history in histories {
      _ = created(agree(at + 1, [line("0", 1, 1)], date_of(history.first), date_of(history.last)))
    }

    for spare in [-50, -7, -4, -3, -2, -1, 0, 1, 2, 7, 30] {
      var listed = List<Text>()
      for at, history in histories {
        (id, tenths) = (at + 1, max(history.used(history.first, 0) / 6 + spare, 0))
        terms = line("{tenths / 10}.{tenths % 10}", 1, 1)
        expect admin().put("/agreements/{id}/lines/{id}", terms).status() == 200

        expected = history.runs_out_on(6 * tenths)
        expect shown_date(id) == expected
        if expected is some(date) and history.last >= 0 { listed.push(date) }
      }

      short = admin().get("/agreements/running-out")
      dates =
        List.filled_by(short.int_at("items.size"), at => short.text_at("items.{at}.runs_out_on"))
      expect dates == listed.sorted()
    }
  })
}
