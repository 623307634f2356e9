import keys
import tasks
import server/scenarios
import ./claim_rules { Status }
import ./scenes {
  admin, agree, attend, claim_for, created, is_conflict, line, pay_line, plan_outing, refusal_of,
  reject_line, repay_line, resubmit_line, with_beach_day, with_one_to_one_claimed, with_pair_out,
  withdraw_line, work,
}

with scenarios
with Keys, keys.KeyChecks = scenes.test_keys()

test "an outing is claimed once, with a line for each participant" {
  with_beach_day(wes => {
    expect wes.post("/outings/1/claims", "").status() == 403
    made = claim_for(1)
    expect made.text_at("service_date") == "2027-02-01"
    expect [0, 1, 2].map(at => made.int_at("lines.{at}.minutes")) == [80, 50, 20]
    expect not made.contains("withdrawn_by_approval")
    expect made.json_at("lines.1.portions") == `[{"agreement_line_id":2,"minutes":50}]`
    expect admin().get("/claims/1").body == made.body
    expect admin().get("/claim-lines?participant_id=2").json_at("items")
      == "[{made.json_at("lines.1")}]"
    expect claim_for(1).text_at("code") == "nothing_to_claim"
    expect claim_for(9).status() == 404
  })
}

test "someone who was missed gets a claim of their own" {
  with_beach_day(wes => {
    di = scenes.add_participant("Di")
    _ = created(attend(wes, 1, di, "11:00", "12:00"))
    expect claim_for(1).int_at("lines.size") == 3

    _ = created(agree(di, [line("10", 2, 4)]))
    second = claim_for(1)
    expect second.int_at("lines.size") == 1 and second.int_at("lines.0.minutes") == 30
  })
}

test "claims stop at the funded hours, even if they're made together" {
  with_beach_day(wes => {
    // Ann's share of each is 360 minutes, and she has 600.
    for date in ["2027-02-02", "2027-02-03"] {
      outing = plan_outing(2, date)
      _ = created(work(wes, outing, "08:00", "20:00", date))
      _ = created(attend(wes, outing, 1, "08:00", "20:00", date))
    }

    made = tasks.map_index(2, i => claim_for(2 + i))
    amounts =
      made.map(each => (each.int_at("lines.0.minutes"), each.int_at("lines.0.unfunded_minutes")))
    expect amounts.sorted() == [(240, 120), (360, 0)]

    others = claim_for(1)
    expect others.int_at("lines.size") == 2 and others.int_at("lines.0.participant_id") == 2
  })
}

test "a retry gets the same claim, even if a reply is lost" {
  with_beach_day(_ => {
    client = admin().with_header("idempotency-key", "k")
    _ = simulate(only: [:lost_reply], () => client.post("/outings/1/claims", ""))
    expect client.post("/outings/1/claims", "").status() == 201
    expect admin().get("/claim-lines").int_at("items.size") == 3
  })
}

// Sets both Ann's share and her claim, so that the one is still within the other.
fn charge_ann(minutes: Int) -> Text? {
  refusal_of("""
    with raised as (update share set minutes = {minutes} where participant_id = 1)
    update portion set minutes = {minutes} where claim_line_id = 1
    """)
}

test "the database refuses more minutes than were supplied or funded" {
  with_beach_day(_ => {
    _ = created(claim_for(1))
    expect charge_ann(110) is none
    expect charge_ann(111) == "it broke the rule claims_within_supply"
    expect refusal_of("update agreement_line set hours = 1 where id = 2") is none
    expect refusal_of("update agreement_line set hours = 1 where id = 1")
      == "More would be claimed against the agreement line than it funds."
  })
}

test "the database refuses a live line that's above its share" {
  with_beach_day(_ => {
    _ = created(claim_for(1))
    over = "it broke the rule claims_within_shares"
    expect refusal_of("update portion set minutes = 79 where claim_line_id = 1") is none
    expect refusal_of("update portion set minutes = 81 where claim_line_id = 1") == over
    expect refusal_of("update share set minutes = 49 where participant_id = 2") == over
    expect refusal_of("delete from share where participant_id = 2") == over

    // Ann's share would cover Cy's minutes, but it isn't his.
    expect refusal_of("update portion set agreement_line_id = 1 where claim_line_id = 3") == over

    expect reject_line(2).status() == 200
    expect refusal_of("delete from share where participant_id = 2") is none
    expect refusal_of("update claim_line set status = 'paid' where id = 2") == over
  })
}

fn count_awaiting_correction() -> Int {
  admin().get("/claim-lines?status=rejected&latest=true").int_at("items.size")
}

test "a rejected line waits for correction, and its new version replaces it for good" {
  with_beach_day(wes => {
    _ = created(claim_for(1))
    expect wes.post("/claim-lines/2/reject", `{"reason":"No"}`).status() == 403
    expect resubmit_line(2).text_at("code") == "still_live"
    expect reject_line(2).text_at("rejection_reason") == "Wrong times"
    expect count_awaiting_correction() == 1
    expect claim_for(1).text_at("code") == "nothing_to_claim"

    again = resubmit_line(2)
    expect again.int_at("lines.size") == 1 and again.int_at("lines.0.id") == 4
    expect again.int_at("lines.0.version") == 2 and again.int_at("lines.0.minutes") == 50
    expect count_awaiting_correction() == 0
    expect pay_line(2).text_at("code") == "wrong_status"
    expect resubmit_line(2).text_at("code") == "replaced"

    expect reject_line(4).status() == 200
    expect resubmit_line(2).text_at("code") == "replaced"
    expect resubmit_line(4).int_at("lines.0.version") == 3
  })
}

test "a resubmission only gets the hours that later claims have left" {
  with_pair_out(wes => {
    expect admin().put("/agreements/1/lines/1", line("2", 2, 4)).status() == 200
    _ = created(claim_for(1))
    expect reject_line(1).status() == 200

    later = plan_outing(2, "2026-12-08")
    _ = created(work(wes, later, "09:00", "12:00", "2026-12-08"))
    for participant in [1, 2] {
      _ = created(attend(wes, later, participant, "09:00", "12:00", "2026-12-08"))
    }

    expect claim_for(later).int_at("lines.0.minutes") == 90
    again = resubmit_line(1)
    expect again.int_at("lines.0.version") == 2 and again.int_at("lines.0.minutes") == 30
    expect again.int_at("lines.0.unfunded_minutes") == 60
  })
}

test "a paid line stays live until it's withdrawn" {
  with_beach_day(_ => {
    _ = created(claim_for(1))
    expect pay_line(1).text_at("status") == "paid"
    expect reject_line(1).text_at("error") == "A paid line can't become rejected."
    expect resubmit_line(1).text_at("code") == "still_live"
    expect withdraw_line(1).text_at("withdrawal_reason") == "Our mistake"
    expect repay_line(1).status() == 200
    expect resubmit_line(1).status() == 201
  })
}

// These are written apart from claim_rules.status_after, so that they check it.
type Request = pay | reject | withdraw | repay

fn act(client: scenarios.TestClient, request: Request, id: Int) -> scenarios.Reply {
  body = if request is :reject | :withdraw { `{"reason":"Wrong"}` } else { "" }
  client.post("/claim-lines/{id}/{request}", body)
}

table way_to(status: Status) -> List<Request> {
  :submitted     => []
  :paid          => [:pay]
  :rejected      => [:reject]
  :withdrawn     => [:withdraw]
  :repayment_due => [:pay, :withdraw]
  :repaid        => [:pay, :withdraw, :repay]
}

table outcome(status: Status, request: Request) -> Status? {
  :submitted              | :pay      => :paid
  :submitted              | :reject   => :rejected
  :submitted or :rejected | :withdraw => :withdrawn
  :paid                   | :withdraw => :repayment_due
  :withdrawn              | :pay      => :repayment_due
  :repayment_due          | :repay    => :repaid
  _                       | _         => none
}

test "each change is tried on a line of each status, and then a resubmission" {
  (status, request) = (each(Status.all), each(Request.all))
  with_one_to_one_claimed("40", wes => {
    for step in way_to(status) { expect act(admin(), step, 1).status() == 200 }
    expect act(wes, request, 1).status() == 403

    (reply, next) = (act(admin(), request, 1), outcome(status, request))
    expect if next is none { is_conflict(reply, "wrong_status") } else { reply.status() == 200 }
    now = next else status
    expect admin().get("/claim-lines/1").text_at("status") == now.name

    expect wes.post("/claim-lines/1/resubmit", "").status() == 403
    again = resubmit_line(1)
    expect match now {
      :submitted | :paid => is_conflict(again, "still_live")
      :repayment_due => is_conflict(again, "repayment_due")
      :rejected | :withdrawn | :repaid => again.status() == 201
    }
  })
}

test "when coordinators claim or resubmit together, only one succeeds" {
  with_beach_day(_ => {
    expect tasks.map_index(3, _ => claim_for(1).status()).sorted() == [201, 409, 409]
    id = admin().get("/claim-lines?participant_id=3").int_at("items.0.id")
    expect reject_line(id).status() == 200
    expect tasks.map_index(3, _ => resubmit_line(id).status()).sorted() == [201, 409, 409]
    expect admin().get("/claim-lines?participant_id=3&status=submitted").int_at("items.size") == 1
  })
}

test "the database refuses a second live version" {
  with_beach_day(_ => {
    _ = created(claim_for(1))
    expect reject_line(3).status() == 200 and resubmit_line(3).status() == 201
    expect refusal_of("update claim_line set status = 'paid' where id = 3") is not none
    expect reject_line(4).status() == 200
    expect refusal_of("update claim_line set status = 'paid' where id = 3") is none
  })
}
