import keys
import server/scenarios { TestClient }
import ./scenes { admin, agree, clock_time, created, line, with_beach_day }

with scenarios
with Keys, keys.KeyChecks = scenes.test_keys()

expect first_short_day(100, 10, 1, 10) is none
expect first_short_day(99, 10, 1, 10) == 10
expect first_short_day(100, 100, 4, 10) == 5
expect first_short_day(0, 0, 4, 10) is none
expect first_short_day(0, 1, 4, 10) == 1

test "agreements that will run out early are listed soonest first, claimed or not" {
  with_beach_day(wes => {
    expect admin().get("/agreements/running-out").int_at("items.size") == 0
    expect wes.get("/agreements/running-out").status() == 403

    // Today is day 60. Ann's 120 minutes will last 90 days, and Bo's 60 will last 72.
    expect admin().put("/agreements/1/lines/1", line("2", 2, 4)).status() == 200
    expect admin().put("/agreements/2/lines/2", line("1", 2, 4)).status() == 200
    short = admin().get("/agreements/running-out")
    expect short.int_at("items.size") == 2
    expect short.int_at("items.0.agreement_id") == 2
    expect short.text_at("items.0.runs_out_on") == "2027-03-14"
    expect short.text_at("items.1.runs_out_on") == "2027-04-01"

    _ = created(admin().post("/outings/1/claims", ""))
    expect scenes.reject_line(1).status() == 200
    expect admin().get("/agreements/running-out").body == short.body
  })
}

test "an agreement leaves the list when its last day ends, by the provider's clock" {
  with_beach_day(_ => {
    ends_today = `{"reference":"Short","starts_on":"2027-01-01","ends_on":"2027-03-01"}`
    expect admin().put("/agreements/1", ends_today).status() == 200
    expect admin().put("/agreements/1/lines/1", line("1", 2, 4)).status() == 200
    expect admin().get("/agreements/running-out").int_at("items.size") == 1

    scenarios.wait(4h)
    expect admin().get("/agreements/running-out").int_at("items.size") == 0
    expect admin().get("/agreements/1/forecast").int_at("items.0.used_minutes") == 80
  })
}

test "an agreement that lasts, or hasn't begun, has no date for running out" {
  with_beach_day(_ => {
    future = created(agree(1, [line("1", 2, 4)], "2999-01-01", "2999-12-31"))
    for id in [1, future] {
      shown = admin().get("/agreements/{id}/forecast")
      expect shown.int_at("items.size") == 1 and not shown.contains("runs_out_on")
    }

    expect admin().get("/agreements/9/forecast").status() == 404
  })
}

test "an agreement's last day has 25 hours, if the clocks go back on it" {
  with_beach_day(_ => {
    heading = `{"reference":"Short","starts_on":"2027-01-01","ends_on":"2027-04-04"}`
    expect admin().put("/agreements/1", heading).status() == 200
    expect admin().put("/agreements/1/lines/1", line("1", 2, 4)).status() == 200

    // From 20:00 on 1 March, that's 23:30 on 4 April by the changed clocks.
    scenarios.move_clock(34 * 24h + 4h + 30m)
    expect admin().get("/agreements/running-out").int_at("items.size") == 1
    scenarios.move_clock(1h)
    expect admin().get("/agreements/running-out").int_at("items.size") == 0
  })
}

// Starts at 20:00 on 2027-01-09, and passes a worker to the scene.
fn with_january(scene: fn(TestClient)) {
  scenes.with_people(() => {
    scenarios.move_clock(-51 * 24h)
    scene(scenes.add_account("wes", "worker"))
  })
}

// Records a one-to-one outing. `start` is a minute of its day.
fn support(wes: TestClient, participant: Int, date: Str, minutes: Int, start: Int = 120) {
  (outing, from, to) = (scenes.plan_outing(1, date), clock_time(start), clock_time(start + minutes))
  _ = created(scenes.work(wes, outing, from, to, date))
  _ = created(scenes.attend(wes, outing, participant, from, to, date))
}

fn agree_year_to_march(hours: Str) {
  _ = created(agree(1, [line(hours, 1, 1)], "2026-04-01", "2027-03-31"))
}

fn shown_date(agreement: Int = 1) -> Text? {
  shown = admin().get("/agreements/{agreement}/forecast")
  expect shown.int_at("items.size") == 1
  if shown.contains("runs_out_on") { shown.text_at("items.0.runs_out_on") } else { none }
}

const three_mondays: List<Text> = ["2026-12-21", "2026-12-28", "2027-01-04"]

test "someone who started late is listed as running out" {
  with_january(wes => {
    agree_year_to_march("20")
    for date in three_mondays { support(wes, 1, date, 300) }

    expect shown_date() == "2027-01-19"
    short = admin().get("/agreements/running-out")
    expect short.int_at("items.0.used_minutes") == 900
    expect short.body == admin().get("/agreements/1/forecast").body
  })
}
