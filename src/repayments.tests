// A line that was paid is never claimed again until it's been repaid.
import keys
import sql
import server/scenarios { TestClient }
import ./claim_rules { Status }
import ./scenes {
  add_cy, add_di, admin, approve, attend, attendance_removed, claim_for, created, is_conflict,
  pay_line, plan_outing, propose, race, refusal_of, reject_line, repay_line, resubmit_line,
  with_day_out_claimed, with_one_to_one_claimed, with_pair_out, withdraw_line, work,
}
import ./summaries { describe_lines, effects_of, lines }

with scenarios
with Keys, keys.KeyChecks = scenes.test_keys()

// ## A paid line that's withdrawn

test "a paid line that's withdrawn can be corrected, and is claimed again once it's repaid" {
  with_one_to_one_claimed("40", wes => {
    expect pay_line(1).int_at("minutes") == 180
    owed = withdraw_line(1)
    expect owed.text_at("status") == "repayment_due"
    expect owed.text_at("withdrawal_reason") == "Our mistake"

    expect is_conflict(resubmit_line(1), "repayment_due")
    for reply in [pay_line(1), reject_line(1), withdraw_line(1)] {
      expect is_conflict(reply, "wrong_status")
    }

    expect is_conflict(claim_for(1), "nothing_to_claim")
    expect admin().get("/claim-lines?status=repayment_due").json_at("items") == "[{owed.body}]"
    expect wes.put("/attendance/1", scenes.times("09:00", "11:00").finish()).status() == 200

    expect wes.post("/claim-lines/1/repay", "").status() == 403
    repaid = repay_line(1)
    expect repaid.status() == 200 and repaid.text_at("status") == "repaid"
    expect is_conflict(repay_line(1), "wrong_status")
    expect admin().get("/claim-lines?status=repaid").json_at("items") == "[{repaid.body}]"
    expect admin().get("/claim-lines?status=repayment_due").int_at("items.size") == 0

    again = resubmit_line(1)
    expect again.int_at("lines.0.version") == 2 and again.int_at("lines.0.minutes") == 120
  })
}

test "a line's hours are free while it awaits repayment" {
  with_one_to_one_claimed("3", wes => {
    outing = plan_outing(1)
    _ = created(work(wes, outing, "13:00", "16:00"))
    _ = created(attend(wes, outing, 1, "13:00", "16:00"))
    expect pay_line(1).status() == 200 and is_conflict(claim_for(outing), "nothing_to_claim")
    expect withdraw_line(1).status() == 200 and claim_for(outing).int_at("lines.0.minutes") == 180
  })
}

test "the database refuses to forget a payment, or to claim again before it's repaid" {
  with_one_to_one_claimed("40", _ => {
    expect reject_line(1).status() == 200 and resubmit_line(1).status() == 201
    for kept in [Status.paid, Status.repayment_due] {
      reply = if kept == :paid { pay_line(2) } else { withdraw_line(2) }
      expect reply.text_at("status") == kept.name
      for status in [Status.submitted, Status.rejected, Status.withdrawn] {
        expect refusal_of("update claim_line set status = {status} where id = 2")
          == "it broke the rule paid_until_repaid"
      }

      expect refusal_of("update claim_line set status = 'submitted' where id = 1") is not none
    }

    expect repay_line(2).status() == 200
    expect refusal_of("update claim_line set status = 'submitted' where id = 1") is none
  })
}

// ## A withdrawn line that's paid

// Lines 1 and 2 have been replaced by Ann's line 3 and Bo's line 4, and the funder has paid line 1
// all the same.
fn with_late_payment(scene: fn(TestClient)) {
  with_pair_out(wes => {
    _ = created(claim_for(1))
    expect effects_of(wes, [add_cy()])
      == "Ann 90 to 60 replaced, Bo 90 to 60 replaced, Cy 0 to 60 claimed"

    late = pay_line(1)
    expect late.status() == 200 and late.text_at("status") == "repayment_due"
    scene(wes)
  })
}

test "a late payment awaits repayment, and the later version can still be paid" {
  with_late_payment(_ => {
    expect lines("repayment_due") == "Ann v1 90" and is_conflict(pay_line(1), "wrong_status")
    expect lines("submitted") == "Ann v2 60, Bo v2 60, Cy v1 60"
    expect is_conflict(resubmit_line(1), "replaced") and is_conflict(resubmit_line(3), "still_live")
    expect pay_line(3).text_at("status") == "paid"
    expect withdraw_line(3).text_at("status") == "repayment_due"

    expect repay_line(3).status() == 200 and is_conflict(resubmit_line(3), "repayment_due")
    expect repay_line(1).status() == 200
    expect describe_lines(resubmit_line(3), "lines") == "Ann v3 60"
  })
}

test "a rejected version isn't resubmitted until a late payment is repaid" {
  with_late_payment(_ => {
    expect reject_line(3).status() == 200 and is_conflict(pay_line(3), "wrong_status")
    expect is_conflict(resubmit_line(3), "repayment_due") and repay_line(1).status() == 200
    expect describe_lines(resubmit_line(3), "lines") == "Ann v3 60"
  })
}

test "an approval withdraws a line, and doesn't replace it, until a late payment is repaid" {
  with_late_payment(wes => {
    expect effects_of(wes, [attendance_removed(3)])
      == "Ann 60 to 90 withdrawn, Bo 60 to 90 replaced, Cy 60 to 0 withdrawn"
    expect lines("submitted") == "Bo v3 90" and repay_line(1).status() == 200
    expect describe_lines(resubmit_line(3), "lines") == "Ann v3 90"
  })
}

test "a line that an approval withdrew only comes back once no version awaits repayment" {
  is_repaid = each(false, true)
  with_late_payment(wes => {
    expect effects_of(wes, [attendance_removed(3)]).starts_with("Ann 60 to 90 withdrawn")
    if is_repaid { expect repay_line(1).status() == 200 }
    outcome = if is_repaid { "claimed" } else { "none" }
    expect effects_of(wes, [add_cy()])
      == "Ann 90 to 60 {outcome}, Bo 90 to 60 replaced, Cy 0 to 60 claimed"
  })
}

test "a late payment doesn't cost someone a line that a correction would have left as it is" {
  with_day_out_claimed(["1", "40", "40", "40"], (wes, _) => {
    expect withdraw_line(1).status() == 200 and resubmit_line(1).status() == 201
    expect pay_line(1).status() == 200
    expect effects_of(wes, [add_di()]).starts_with("Ann 120 to 90 none")
    expect lines("submitted").starts_with("Ann v2 60")
  })
}

test "a line that's rejected, withdrawn and then paid awaits repayment, and keeps both reasons" {
  with_pair_out(_ => {
    _ = created(claim_for(1))
    expect admin().post("/claim-lines/1/reject", `{"reason":"Unknown plan"}`).status() == 200
    expect withdraw_line(1).status() == 200

    late = pay_line(1)
    expect late.text_at("status") == "repayment_due"
    expect late.text_at("rejection_reason") == "Unknown plan"
    expect late.text_at("withdrawal_reason") == "Our mistake"
  })
}

test "the database refuses a new version while a late payment awaits repayment" {
  with_one_to_one_claimed("40", _ => {
    expect withdraw_line(1).status() == 200 and resubmit_line(1).status() == 201
    expect pay_line(1).status() == 200 and reject_line(2).status() == 200

    third: sql.Statement = """
      insert into claim_line (claim_id, outing_id, participant_id, version, status, unfunded_minutes)
      values (2, 1, 1, 3, 'submitted', 0)
      """
    expect refusal_of(third) == "it broke the rule none_made_until_repaid"
    expect repay_line(1).status() == 200 and refusal_of(third) is none
  })
}

// ## Races

test "a payment that races with a withdrawal and a resubmission has to be repaid" {
  with_one_to_one_claimed("40", _ => {
    replies = race(3, i => match i {
      0 => pay_line(1)
      1 => withdraw_line(1)
      else => resubmit_line(1)
    })

    statuses = replies.map(reply => reply.status())
    lines = admin().get("/claim-lines")
    expect statuses[0] == 200 and statuses[1] == 200 and statuses[2] is 201 | 409
    expect lines.text_at("items.0.status") == "repayment_due"
    expect lines.int_at("items.size") == if statuses[2] == 201 { 2 } else { 1 }
  })
}

test "a payment that races with an approval has to be repaid, whichever comes first" {
  with_day_out_claimed((wes, _) => {
    id = created(propose(wes, [add_di()]))
    replies = race(i => if i == 0 { approve(id) } else { pay_line(1) })
    expect replies[1].status() == 200 and lines("repayment_due") == "Ann v1 120"
    if replies[0].text_at("effects.0.outcome") == "repayment_due" {
      expect lines("submitted") == "Bo v2 90, Cy v2 90, Di v1 90"
    } else {
      expect replies[1].text_at("status") == "repayment_due"
      expect lines("submitted") == "Ann v2 90, Bo v2 90, Cy v2 90, Di v1 90"
    }
  })
}

test "a late payment that races with an approval is kept, and the line follows the outcome" {
  with_day_out_claimed((wes, _) => {
    _ = effects_of(wes, [add_di()])
    id = created(propose(wes, [attendance_removed(4)]))
    replies = race(i => if i == 0 { approve(id) } else { pay_line(1) })
    expect replies[1].status() == 200 and lines("repayment_due") == "Ann v1 120"

    others = "Bo v3 120, Cy v3 120"
    if replies[0].text_at("effects.0.outcome") == "withdrawn" {
      expect lines("submitted") == others
    } else {
      expect lines("submitted") == "Ann v3 120, {others}"
    }
  })
}
