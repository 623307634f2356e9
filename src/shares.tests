import keys
import server/scenarios
import ./scenes { admin, agree, attend, created, line, plan_outing, with_beach_day, work }

with scenarios
with Keys, keys.KeyChecks = scenes.test_keys()

test "an outing's shares show each slice, and why it's charged as it is" {
  with_beach_day(wes => {
    shown = admin().get("/outings/1/shares")
    expect shown.int_at("supplied_minutes") == 180 and shown.int_at("chargeable_minutes") == 150
    expect [0, 1, 2].map(at => shown.int_at("totals.{at}.minutes")) == [80, 50, 20]
    expect shown.int_at("slices.size") == 3
    expect shown.text_at("slices.1.shares.0.basis") == "equal_share"
    expect shown.text_at("slices.2.starts_at") == "2027-02-01T00:00:00.000Z"
    expect shown.json_at("slices.2.shares")
      == `[{"participant_id":1,"basis":"capped","agreement_line_id":1,"minutes":30.00}]`
    expect wes.get("/outings/1/shares").status() == 403
  })
}

test "a shift that's submitted after the attendance still counts" {
  with_beach_day(wes => {
    _ = created(attend(wes, 1, 3, "13:00", "14:00"))
    expect admin().get("/outings/1/shares").text_at("slices.3.shares.0.basis") == "no_worker"
    _ = created(work(wes, 1, "13:00", "14:00"))
    expect admin().get("/outings/1/shares").int_at("totals.2.minutes") == 50
  })
}

test "only an agreement for the outing's activity and date applies, even if it's entered late" {
  with_beach_day(wes => {
    outing = plan_outing(1, "2026-12-30")
    _ = created(work(wes, outing, "09:00", "10:00", "2026-12-30"))
    _ = created(attend(wes, outing, 1, "09:00", "10:00", "2026-12-30"))
    _ = created(agree(1, [line("5", 1, 1)], "2026-01-01", "2026-12-29"))
    _ = created(agree(1, [line("5", 1, 1)], "2026-12-31", "2026-12-31"))
    _ = created(agree(1, [line("5", 1, 1, activity: 2)], "2026-01-01", "2026-12-31"))
    expect admin().get("/outings/{outing}/shares").text_at("slices.0.shares.0.basis")
      == "no_agreement"

    _ = created(agree(1, [line("5", 1, 1)], "2026-12-30", "2026-12-30"))
    expect admin().get("/outings/{outing}/shares").int_at("chargeable_minutes") == 60
  })
}
