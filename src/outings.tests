import keys
import server/scenarios
import ./scenes { add_account, admin, claim_for, plan_outing, with_beach_day, with_people }

with scenarios
with Keys, keys.KeyChecks = scenes.test_keys()

test "coordinators plan outings, and workers find them by date" {
  with_people(() => {
    wes = add_account("wes", "worker")
    body = `{"title":"Pool","activity_id":1,"planned_group":3,"date":"2027-02-02"}`
    expect wes.post("/outings", body).status() == 403
    expect admin().post("/outings", body.replace(":1,", ":9,")).text_at("field") == "activity_id"
    expect admin().post("/outings", body.replace(":3,", ":0,")).text_at("field") == "planned_group"
    expect admin().post("/outings", body).status() == 201
    _ = plan_outing(2)

    found = wes.get("/outings?date=2027-02-02")
    expect found.int_at("items.size") == 1 and found.text_at("items.0.title") == "Pool"
    expect wes.get("/outings/1").text_at("day_starts_at") == "2027-02-01T13:00:00.000Z"
    expect wes.get("/outings/9").status() == 404
  })
}

test "changing an outing's activity changes its shares, unless they've been claimed" {
  with_beach_day(_ => {
    (swimming, art) = (
      `{"title":"Beach","activity_id":1,"planned_group":3}`,
      `{"title":"Gallery","activity_id":2,"planned_group":3}`,
    )
    expect admin().put("/outings/1", art).text_at("title") == "Gallery"
    expect claim_for(1).text_at("code") == "nothing_to_claim"
    expect admin().put("/outings/1", swimming).status() == 200
    expect claim_for(1).status() == 201
    expect admin().put("/outings/1", art).text_at("code") == "would_overcharge"
  })
}
