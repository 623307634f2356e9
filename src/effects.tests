// What an approval does to claims, alone and when other requests race with it.
import keys
import sim
import server/scenarios { Reply, TestClient }
import ./books
import ./scenes {
  PairOut, add_cy, add_di, admin, approve, attendance_added, attendance_changed, attendance_removed,
  claim_for, created, is_conflict, pay_line, preview, propose, race, resubmit_line, shift_added,
  with_day_out, with_day_out_claimed, with_pair_out,
}
import ./summaries { describe_lines, effects_of, lines }

with scenarios
with Keys, keys.KeyChecks = scenes.test_keys()

fn new_claim(correction: Int = 1) -> Text {
  id = admin().get("/corrections/{correction}").int_at("claim_id")
  describe_lines(admin().get("/claims/{id}"), "lines")
}

fn made_no_claim() -> Bool { not admin().get("/corrections/1").contains("claim_id") }

test "adding someone who was forgotten replaces everyone's line, in one claim" {
  with_day_out_claimed((wes, _) => {
    expect effects_of(wes, [add_di()])
      == "Ann 120 to 90 replaced, Bo 120 to 90 replaced, Cy 120 to 90 replaced, Di 0 to 90 claimed"
    expect lines("withdrawn") == "Ann v1 120, Bo v1 120, Cy v1 120"
    for id in 1..=3 {
      expect admin().get("/claim-lines/{id}").text_at("withdrawal_reason") == "The sheet was wrong"
    }

    expect new_claim() == "Ann v2 90, Bo v2 90, Cy v2 90, Di v1 90"
      and lines("submitted") == new_claim()
    for again in [approve(1), scenes.decline(1), preview(1)] {
      expect is_conflict(again, "wrong_status")
    }

    expect wes.get("/corrections/1").text_at("status") == "approved"
    for path in ["/corrections/1", "/corrections", "/corrections?status=approved&outing_id=1"] {
      for field in ["effects", "claim_id"] {
        expect admin().get(path).contains(field) and not wes.get(path).contains(field)
      }
    }
  })
}

test "a paid line that's too high awaits repayment, and a rejected one is left" {
  with_day_out_claimed((wes, _) => {
    expect pay_line(1).status() == 200 and scenes.reject_line(2).status() == 200
    expect effects_of(wes, [add_di()])
      == "Ann 120 to 90 repayment_due, Bo 120 to 90 none, Cy 120 to 90 replaced, Di 0 to 90 claimed"
    expect new_claim() == "Cy v2 90, Di v1 90" and lines("rejected") == "Bo v1 120"
    expect admin().get("/claim-lines/1").text_at("withdrawal_reason") == "The sheet was wrong"

    expect resubmit_line(2).int_at("lines.0.minutes") == 90
    expect is_conflict(resubmit_line(1), "repayment_due") and scenes.repay_line(1).status() == 200
    expect resubmit_line(1).int_at("lines.0.minutes") == 90
  })
}

test "a paid line stays paid when the share rises" {
  with_day_out_claimed((wes, _) => {
    expect pay_line(1).status() == 200
    expect effects_of(wes, [attendance_changed(3, "09:00", "12:00")])
      == "Ann 120 to 150 none, Bo 120 to 150 replaced, Cy 120 to 60 replaced"
    expect lines("paid") == "Ann v1 120" and lines("submitted") == "Bo v2 150, Cy v2 60"
  })
}

test "someone who wasn't there has their line withdrawn, with no new version" {
  with_day_out_claimed((wes, _) => {
    expect pay_line(1).status() == 200
    expect effects_of(wes, [attendance_removed(3)])
      == "Ann 120 to 180 none, Bo 120 to 180 replaced, Cy 120 to 0 withdrawn"
    expect lines("submitted") == "Bo v2 180" and lines("withdrawn") == "Bo v1 120, Cy v1 120"
  })
}

test "a line that's held to its hours is replaced only if its portions would differ" {
  (hours, outcome, line) = each(("1", "none", "Cy v1 60"), ("1.75", "replaced", "Cy v2 90"))
  with_day_out_claimed(["40", "40", hours, "40"], (wes, _) => {
    expect effects_of(wes, [add_di()]).contains("Cy 120 to 90 {outcome}")
    expect lines("submitted").contains(line)
  })
}

test "someone with no agreement isn't in the effects, and one with no hours gets no line" {
  has_agreement = each(false, true)
  with_day_out_claimed(["40", "40", "40"], (wes, _) => {
    if has_agreement { _ = created(scenes.agree(4, [scenes.line("0", 2, 4)])) }
    others = "Ann 120 to 90 replaced, Bo 120 to 90 replaced, Cy 120 to 90 replaced"
    expect effects_of(wes, [add_di()])
      == if has_agreement { "{others}, Di 0 to 90 none" } else { others }
    expect lines("submitted") == "Ann v2 90, Bo v2 90, Cy v2 90"
  })
}

test "a break in someone's attendance can be added before their record is shortened" {
  with_day_out_claimed((_, _) => {
    _ = effects_of(admin(), [
      attendance_added(1, "13:00", "15:00"),
      attendance_changed(1, "09:00", "12:00"),
    ])
    expect lines("submitted") == "Ann v2 100, Bo v2 130, Cy v2 130"
  })
}

test "a second worker adds their own shift, and someone who was forgotten" {
  with_day_out_claimed((_, kim) => {
    _ = effects_of(kim, [add_di(), shift_added("09:00", "15:00")])
    expect lines("submitted") == "Ann v2 180, Bo v2 180, Cy v2 180, Di v1 180"
  })
}

test "nothing is claimed for an outing that had no live line" {
  was_rejected = each(false, true)
  with_day_out(["40", "40", "40", "40"], (wes, _) => {
    if was_rejected {
      _ = created(claim_for(1))
      for id in 1..=3 { expect scenes.reject_line(id).status() == 200 }
    }

    expect effects_of(wes, [add_di()])
      == "Ann 120 to 90 none, Bo 120 to 90 none, Cy 120 to 90 none, Di 0 to 90 none"
    expect books.load().stays.size == 4 and lines("submitted") == "" and made_no_claim()
  })
}

test "a newcomer is claimed for even if the correction withdraws every other line" {
  with_day_out_claimed((wes, _) => {
    _ = effects_of(wes, [1, 2, 3].map(id => attendance_removed(id)) + [add_di()])
    expect lines("submitted") == "Di v1 180"
  })
}

test "a share that moves to another agreement line is affected, though its total is the same" {
  is_paid = each(false, true)
  with_day_out_claimed((wes, _) => {
    _ = created(admin().post("/agreements/1/lines", scenes.line("40", 5, 6)))
    if is_paid { expect pay_line(1).status() == 200 }

    // Ann stays four hours longer, but it's all in a group of five.
    var more: List<Text> = [
      attendance_added(4, "09:00", "19:00"),
      scenes.shift_changed(1, "09:00", "19:00"),
    ]
    more.push(attendance_added(scenes.add_participant("Ed"), "09:00", "19:00"))
    for id in 1..=3 { more.push(attendance_changed(id, "09:00", "19:00")) }

    outcome = if is_paid { "repayment_due" } else { "replaced" }
    expect effects_of(wes, more)
      == "Ann 120 to 120 {outcome}, Bo 120 to 0 withdrawn, Cy 120 to 0 withdrawn"
    expect if is_paid { made_no_claim() } else { new_claim() == "Ann v2 120" }
  })
}

test "a paid line awaits repayment if one of its portions is too high, though the share rose" {
  with_pair_out(PairOut { funded: [2, 3] }, wes => {
    lines_of_ann = [scenes.line("0.5", 2, 2), scenes.line("40", 3, 4)]
    _ = created(scenes.agree(1, lines_of_ann, "2026-01-01", "2026-12-31"))
    _ = created(scenes.attend(wes, 1, 3, "11:00", "12:00", "2026-12-07"))

    made = claim_for(1)
    expect describe_lines(made, "lines") == "Ann v1 50, Bo v1 80, Cy v1 20"
    expect [0, 1].map(at => made.int_at("lines.0.portions.{at}.minutes")) == [30, 20]
    expect made.int_at("lines.0.unfunded_minutes") == 30

    expect pay_line(1).status() == 200
    expect effects_of(wes, [attendance_removed(3)])
      == "Ann 80 to 90 repayment_due, Bo 80 to 90 replaced, Cy 20 to 0 withdrawn"
  })
}

// ## Undoing a correction

// Ann, Bo and Cy have submitted lines of 60 minutes, with their own ids.
fn with_three_claimed(scene: fn(TestClient)) {
  with_pair_out(wes => {
    _ = created(scenes.attend(wes, 1, 3, "09:00", "12:00", "2026-12-07"))
    _ = created(claim_for(1))
    scene(wes)
  })
}

const others_return: Str = "Ann 90 to 60 replaced, Bo 90 to 60 replaced"

test "someone who's removed by one correction is claimed for when another puts them back" {
  with_three_claimed(wes => {
    _ = effects_of(wes, [attendance_removed(3)])
    expect effects_of(wes, [add_cy()]) == "{others_return}, Cy 0 to 60 claimed"
    expect new_claim(2) == "Ann v3 60, Bo v3 60, Cy v2 60"
  })
}

type Fate = withdrawn_by_hand | rejected | paid_late | repaid

test "a line that a coordinator or the funder has dealt with is left for the coordinator" {
  fate = each(Fate.all)
  with_three_claimed(wes => {
    if fate == :withdrawn_by_hand {
      // The correction has the same reason.
      body = `{"reason":"The sheet was wrong"}`
      expect admin().post("/claim-lines/3/withdraw", body).status() == 200
    }

    if fate == :rejected { expect scenes.reject_line(3).status() == 200 }
    _ = effects_of(wes, [attendance_removed(3)])
    if fate is :paid_late | :repaid { expect pay_line(3).status() == 200 }
    if fate == :repaid { expect scenes.repay_line(3).status() == 200 }

    expect effects_of(wes, [add_cy()]) == "{others_return}, Cy 0 to 60 none"
    expect lines("submitted") == "Ann v3 60, Bo v3 60"
  })
}

test "lines come back with their shift, though the outing has no live line" {
  with_pair_out(wes => {
    _ = created(claim_for(1))
    expect effects_of(wes, [scenes.shift_removed(1)])
      == "Ann 90 to 0 withdrawn, Bo 90 to 0 withdrawn"
    expect effects_of(wes, [shift_added("09:00", "12:00", date: "2026-12-07")])
      == "Ann 0 to 90 claimed, Bo 0 to 90 claimed"
    expect lines("submitted") == "Ann v2 90, Bo v2 90"
  })
}

// ## Races and faults

// Exactly one request has to succeed, and the other get this refusal. Returns which succeeded.
fn winner(replies: [Reply], code: Str) -> Int {
  won = if replies[0].status() == 200 { 0 } else { 1 }
  expect replies[won].status() == 200 and is_conflict(replies[1 - won], code)
  won
}

const with_di: Str = "Ann v2 90, Bo v2 90, Cy v2 90, Di v1 90"

test "a correction that's decided twice at once takes effect once, or not at all" {
  is_declined_too = each(false, true)
  with_day_out_claimed((wes, _) => {
    (id, before) = (created(propose(wes, [add_di()])), books.load())
    replies = race(i => if i == 1 and is_declined_too { scenes.decline(id) } else { approve(id) })
    if winner(replies, "wrong_status") == 1 and is_declined_too {
      expect books.load() == before
    } else {
      expect lines("submitted") == with_di and books.load().claim_lines.size == 7
    }
  })
}

test "of two corrections to one record that are approved together, the later is stale" {
  with_day_out_claimed((wes, _) => {
    for end in ["12:00", "13:00"] {
      _ = created(propose(wes, [attendance_changed(3, "09:00", end)]))
    }

    won = winner(race(i => approve(i + 1)), "stale")
    expect lines("submitted")
      == if won == 0 {
        "Ann v2 150, Bo v2 150, Cy v2 60"
      } else {
        "Ann v2 140, Bo v2 140, Cy v2 80"
      }

    expect scenes.decline(2 - won).status() == 200
  })
}

test "corrections to different records that are approved together both reach the claims" {
  with_day_out_claimed((wes, _) => {
    for change in [add_di(), attendance_changed(3, "09:00", "12:00")] {
      _ = created(propose(wes, [change]))
    }

    expect race(i => approve(i + 1)).all(reply => reply.status() == 200)
    expect books.load().charged().map(each => each.minutes) == [105, 105, 45, 105]
  })
}

test "two outings' corrections can't both add the same person" {
  with_day_out_claimed((wes, _) => {
    for outing in [1, scenes.plan_outing(3)] { _ = created(propose(admin(), [add_di()], outing)) }
    won = winner(race(i => approve(i + 1)), "overlap")
    expect lines("submitted") == if won == 0 { with_di } else { "Ann v1 120, Bo v1 120, Cy v1 120" }
    expect wes.get("/outings/1/timesheet").int_at("attendance.size") == 4 - won
  })
}

test "a claim that races with an approval ends up with the corrected minutes" {
  with_day_out(["40", "40", "40", "40"], (wes, _) => {
    id = created(propose(wes, [add_di()]))
    replies = race(i => if i == 0 { approve(id) } else { claim_for(1) })
    expect replies.map(reply => reply.status()) == [200, 201]
    expect books.load().charged().map(each => each.minutes) == [90, 90, 90, 90]
  })
}

test "an approval is whole or absent whatever fails, and can be sent again" {
  set_time_limit(5m)
  with_day_out_claimed((wes, _) => {
    (id, before) = (created(propose(wes, [add_di()])), books.load())
    client = admin().with_header("idempotency-key", "k")
    _ = simulate(() => client.post("/corrections/{id}/approve", ""))

    if wes.get("/corrections/{id}").text_at("status") == "pending" { expect books.load() == before }
    expect client.post("/corrections/{id}/approve", "").int_at("effects.size") == 4
    expect lines("submitted") == with_di and books.load().claim_lines.size == 7
  })
}
