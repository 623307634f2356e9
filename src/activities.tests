import keys
import server/scenarios
import ./scenes { add_account, admin, with_server }

with scenarios
with Keys, keys.KeyChecks = scenes.test_keys()

test "an activity's name is unique, and workers can only list them" {
  with_server(() => {
    wes = add_account("wes", "worker")
    expect admin().post("/activities", `{"name":"Swimming"}`).status() == 201
    expect admin().post("/activities", `{"name":"Swimming"}`).text_at("code") == "name_taken"
    expect wes.post("/activities", `{"name":"Art"}`).status() == 403
    expect wes.get("/activities").json_at("items") == `[{"id":1,"name":"Swimming"}]`
  })
}
