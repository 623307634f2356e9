import keys
import server/scenarios
import ./scenes { add_account, with_server }

with scenarios
with Keys, keys.KeyChecks = scenes.test_keys()

test "coordinators add participants, and workers list them" {
  with_server(() => {
    (cora, wes) = (add_account("cora", "coordinator"), add_account("wes", "worker"))
    expect cora.post("/participants", `{"name":"Ann"}`).status() == 201
    expect cora.post("/participants", `{"name":" "}`).status() == 400
    expect wes.post("/participants", `{"name":"Bo"}`).status() == 403
    expect wes.get("/participants").json_at("items") == `[{"id":1,"name":"Ann"}]`
  })
}
