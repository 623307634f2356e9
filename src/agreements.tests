import keys
import server/scenarios
import ./scenes {
  add_account, admin, agree, chargeable_minutes, claim_for, created, line, with_beach_day,
  with_people,
}

with scenarios
with Keys, keys.KeyChecks = scenes.test_keys()

test "an agreement reads back with its lines, for coordinators only" {
  with_people(() => {
    id = created(agree(1, [line("10.5", 2, 4), line("3", 1, 1)]))
    shown = add_account("cora", "coordinator").get("/agreements/{id}")
    expect shown.text_at("ends_on") == "2027-12-31" and shown.int_at("lines.size") == 2
    expect shown.json_at("lines.0")
      == `{"id":1,"activity_id":1,"hours":10.50,"min_group":2,"max_group":4}`
    expect admin().get("/agreements?participant_id=1").int_at("items.size") == 1
    expect admin().get("/agreements?participant_id=2").int_at("items.size") == 0
    expect add_account("wes", "worker").get("/agreements/{id}").status() == 403
  })
}

test "an agreement that makes no sense is refused whole" {
  with_people(() => {
    expect agree(9, []).text_at("field") == "participant_id"
    expect agree(1, [line("1", 1, 1, activity: 9)]).text_at("field") == "activity_id"
    for bad in [line("-1", 1, 1), line("1", 0, 1), line("1", 3, 2)] {
      expect agree(1, [bad]).status() == 400
    }

    expect agree(1, [], ends_on: "2026-12-31").status() == 400
    expect admin().get("/agreements").int_at("items.size") == 0
  })
}

test "two of a person's lines never fund the same activity, day and group size" {
  with_people(() => {
    expect agree(1, [line("1", 2, 3), line("1", 3, 4)]).status() == 409
    expect agree(1, [line("1", 2, 3)]).status() == 201
    expect agree(1, [line("1", 3, 4)], "2027-12-31", "2028-12-31").status() == 409
    expect agree(1, [line("1", 3, 4)], "2028-01-01", "2028-12-31").status() == 201
    expect agree(1, [line("1", 4, 4), line("1", 2, 3, activity: 2)]).status() == 201
    expect agree(2, [line("1", 2, 3)]).status() == 201
  })
}

const january: Str = `{"reference":"Amended","starts_on":"2027-01-01","ends_on":"2027-01-31"}`

test "each amendment reaches the outings that have already happened" {
  with_beach_day(_ => {
    expect admin().put("/agreements/1/lines/1", line("10", 3, 3)).int_at("lines.0.min_group") == 3
    expect chargeable_minutes() == 60 + 50 + 20
    expect admin().delete("/agreements/1/lines/1").int_at("lines.size") == 0
    expect chargeable_minutes() == 50 + 20
    expect admin().post("/agreements/1/lines", line("10", 1, 3)).status() == 201
    expect chargeable_minutes() == 110 + 50 + 20
    expect admin().put("/agreements/1", january).text_at("reference") == "Amended"
    expect chargeable_minutes() == 50 + 20
    expect admin().put("/agreements/1/lines/2", line("10", 3, 3)).status() == 404
  })
}

test "an amendment can't make two lines overlap" {
  with_beach_day(_ => {
    next_year = created(agree(1, [line("10", 2, 4)], "2028-01-01", "2028-12-31"))
    expect admin().put("/agreements/{next_year}", january).status() == 409
    expect admin().post("/agreements/1/lines", line("1", 4, 5)).status() == 409
    added = admin().post("/agreements/1/lines", line("1", 5, 5)).int_at("lines.1.id")
    expect admin().put("/agreements/1/lines/{added}", line("1", 4, 5)).status() == 409
  })
}

test "an amendment can't take away what a live line was claimed against" {
  with_beach_day(_ => {
    _ = created(claim_for(1))
    expect admin().put("/agreements/1", january).text_at("code") == "would_overcharge"
    expect admin().put("/agreements/1/lines/1", line("10", 3, 3)).text_at("code")
      == "would_overcharge"
    expect admin().put("/agreements/1/lines/1", line("1", 2, 4)).status() == 409

    expect scenes.reject_line(1).status() == 200
    expect admin().delete("/agreements/1/lines/1").text_at("code") == "has_claims"
    expect admin().put("/agreements/1/lines/1", line("1", 2, 4)).status() == 200
    expect scenes.resubmit_line(1).int_at("lines.0.minutes") == 60
  })
}
