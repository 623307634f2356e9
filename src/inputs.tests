// A write refuses whatever is in its body that it doesn't take.
import keys
import server/scenarios
import ./books
import ./scenes { admin, created, pay_line, with_pair_out }

with scenarios
with Keys, keys.KeyChecks = scenes.test_keys()

// This finds each route by itself, including any that's added later.
// For each, an id of 1 or 2 names something.
test "no write ignores what's in its body" {
  scenes.with_day_out_claimed((wes, _) => {
    _ = created(scenes.propose(wes, [scenes.attendance_removed(1)]))
    before = books.load()
    writes = scenarios.served_routes().filter(((method, _)) => method is not "GET" | "HEAD")
    expect not writes.is_empty()
    for (method, pattern) in writes {
      for path in scenarios.fill_in_path(pattern, ["2", "1"]) {
        refused = admin().call(method, path, `{"stray":1}`)
        expect refused.status() == 400 and refused.text_at("code") == "unknown_name"
        expect refused.text_at("field") == "stray"
        for body in [
          `{"stray":null}`,
          "[30]",
          "[]",
          "null",
          "30",
          `""`,
          " ",
          `{`,
          `{}{}`,
          "stray=1",
        ] {
          expect admin().call(method, path, body).status() == 400
        }

        expect admin().call(method, path, "stray=1", :form).status() == 400
      }
    }

    expect books.load() == before
  })
}

test "a claim, a payment or an approval that's sent with a field is refused" {
  with_pair_out(wes => {
    only_ann = admin().post("/outings/1/claims", `{"participant_id":1}`)
    expect only_ann.status() == 400 and only_ann.text_at("code") == "unknown_name"
    expect only_ann.text_at("field") == "participant_id" and books.load().claim_lines.is_empty()
    expect admin().post("/outings/1/claims", `{}`).status() == 201

    part = admin().post("/claim-lines/1/pay", `{"minutes":30}`)
    expect part.status() == 400 and part.text_at("code") == "unknown_name"
    expect admin().post("/claim-lines/1/pay", "[30]").status() == 400
    expect admin().get("/claim-lines/1").text_at("status") == "submitted"
    expect pay_line(1).text_at("status") == "paid"

    _ = created(scenes.propose(wes, [scenes.attendance_removed(2)]))
    expect admin().post("/corrections/1/approve", `{"reason":"ok"}`).status() == 400
    expect admin().get("/corrections/1").text_at("status") == "pending"
  })
}

test "a write that takes no body works with none, or with an empty object" {
  body = each("", `{}`, ` { } `)
  scenes.with_day_out(["40", "40", "40", "40"], (wes, _) => {
    _ = created(scenes.propose(wes, [scenes.attendance_removed(2)]))
    for (method, path, status) in [
      ("POST", "/accounts/3/token", 201),
      ("DELETE", "/accounts/3/token", 204),
      ("DELETE", "/agreements/4/lines/4", 200),
      ("DELETE", "/attendance/3", 204),
      ("POST", "/corrections/1/approve", 200),
      ("POST", "/outings/1/claims", 201),
      ("POST", "/claim-lines/1/pay", 200),
    ] {
      expect admin().call(method, path, body).status() == status
    }

    expect scenes.withdraw_line(1).status() == 200
    expect admin().post("/claim-lines/1/repay", body).status() == 200
    expect admin().post("/claim-lines/1/resubmit", body).status() == 201
    expect scenes.reject_line(2).status() == 200
    expect admin().call("DELETE", "/shifts/1", body).status() == 204
  })
}

test "the caller is checked before the body, and the body before what the path names" {
  with_pair_out(wes => {
    expect wes.post("/claim-lines/999/pay", `{"minutes":30}`).status() == 403
    expect admin().post("/claim-lines/999/pay", `{"minutes":30}`).status() == 400
    expect pay_line(999).status() == 404

    refused = admin().put("/outings/999", scenes.outing_json(2, "2026-12-07", activity: 999))
    expect refused.status() == 400 and refused.text_at("field") == "activity_id"
  })
}
