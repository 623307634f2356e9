import keys
import server/scenarios { anonymous }
import ./scenes { with_server }

with scenarios
with Keys, keys.KeyChecks = scenes.test_keys()

test "only the admin hands out tokens, and a new token ends the last one" {
  with_server(() => {
    cora = scenes.add_account("cora", "coordinator")
    expect cora.get("/accounts").text_at("items.1.name") == "cora"
    expect anonymous().get("/accounts").status() == 401
    expect cora.post("/accounts/2/token", "").status() == 403
    expect cora.delete("/accounts/2/token").status() == 403
    expect cora.post("/accounts", `{"name":"wes","role":"worker"}`).status() == 403
    expect scenes.admin().post("/accounts/2/token", "").status() == 201
    expect cora.get("/accounts").status() == 401
  })
}

test "a revoked token stops working" {
  with_server(() => {
    wes = scenes.add_account("wes", "worker")
    expect scenes.admin().delete("/accounts/2/token").status() == 204
    expect wes.get("/participants").status() == 401
  })
}

test "there is one admin, with one token" {
  with_server(() => {
    expect scenes.admin().post("/accounts", `{"name":"eve","role":"admin"}`).status() == 400
    expect scenes.admin().post("/accounts/1/token", "").status() == 404
  })
}
