import keys
import server/scenarios
import ./scenes { add_account, admin, agree, created, line, with_people }

with scenarios
with Keys, keys.KeyChecks = scenes.test_keys()

test "an agreement reads back with its lines, for coordinators only" {
  with_people(() => {
    id = created(agree(1, [line("10.5", 2, 4), line("3", 1, 1)]))
    shown = add_account("cora", "coordinator").get("/agreements/{id}")
    expect shown.text_at("ends_on") == "2027-12-31" and shown.int_at("lines.size") == 2
    expect shown.json_at("lines.0")
      == `{"id":1,"activity_id":1,"hours":10.50,"min_group":2,"max_group":4}`
    expect admin().get("/agreements?participant_id=1").int_at("items.size") == 1
    expect admin().get("/agreements?participant_id=2").int_at("items.size") == 0
    expect add_account("wes", "worker").get("/agreements/{id}").status() == 403
  })
}

test "an agreement that makes no sense is refused whole" {
  with_people(() => {
    expect agree(9, []).text_at("field") == "participant_id"
    expect agree(1, [line("1", 1, 1, activity: 9)]).text_at("field") == "activity_id"
    for bad in [line("-1", 1, 1), line("1", 0, 1), line("1", 3, 2)] {
      expect agree(1, [bad]).status() == 400
    }

    expect agree(1, [], ends_on: "2026-12-31").status() == 400
    expect admin().get("/agreements").int_at("items.size") == 0
  })
}

test "two of a person's lines never fund the same activity, day and group size" {
  with_people(() => {
    expect agree(1, [line("1", 2, 3), line("1", 3, 4)]).status() == 409
    expect agree(1, [line("1", 2, 3)]).status() == 201
    expect agree(1, [line("1", 3, 4)], "2027-12-31", "2028-12-31").status() == 409
    expect agree(1, [line("1", 3, 4)], "2028-01-01", "2028-12-31").status() == 201
    expect agree(1, [line("1", 4, 4), line("1", 2, 3, activity: 2)]).status() == 201
    expect agree(2, [line("1", 2, 3)]).status() == 201
  })
}
