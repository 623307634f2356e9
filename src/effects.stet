// What a correction does to an outing's claims. All of it is worked out before anything is written.
import json { Json }
import server/db { Tx }
import ./access { Coordinator }
import ./changes { Change }
import ./claim_rules { Outcome, Standing, Version }
import ./claims { NewClaim, NewClaimLine }
import ./outings
import ./revisions { Revision }
import ./shares { Total }

pub data Effect is Json {
  participant_id: Int,
  minutes_before: Int,
  minutes_after: Int,
  outcome: Outcome,
}

pub type Plan {
  outing_id: Int,
  revision: Revision,
  pub readonly effects: List<Effect> = [],
  withdrawals: List<Version> = [],
  new_claim: NewClaim? = none,
}

// Fails with 409 if the changes, or the lines that they call for, can't be made.
pub fn plan(coordinator: Coordinator, edit tx: Tx, outing_id: Int, proposed: [Change]) -> Plan {
  revision = revisions.revise(coordinator, edit tx, outing_id, proposed)
  before = shares.as_stored(coordinator, edit tx, outing_id)
  outing = outings.find(edit tx, outing_id)
  timesheet = revision.result()
  after = shares.given(coordinator, edit tx, outing, timesheet)
  due = claims.due_for(coordinator, edit tx, after)
  standings = claims.standings(coordinator, edit tx, outing_id)
  was_claimed = standings.any((_, each) => each.latest is some(line) and line.status.is_live)

  var planned = Plan { outing_id, revision }, new_lines = List<NewClaimLine>()
  for participant_id in affected(before, after) {
    standing = standings.get(participant_id) else Standing {}
    theirs = due.filter(each => each.participant_id == participant_id)
    outcome = claim_rules.outcome(standing, theirs, was_claimed)
    if outcome.withdraws {
      planned.withdrawals.push(standing.latest else panic("only a live line is withdrawn"))
    }

    if outcome.claims_anew {
      new_lines.push(NewClaimLine(participant_id, (standing.latest?.number else 0) + 1, theirs))
    }

    planned.effects.push(Effect {
      participant_id,
      minutes_before: minutes_of(participant_id, before),
      minutes_after: minutes_of(participant_id, after),
      outcome,
    })
  }

  if not new_lines.is_empty() { planned.new_claim = NewClaim(outing, timesheet, new_lines) }

  planned
}

// Returns those whose share on any agreement line differs, in order of id.
fn affected(before: [Total], after: [Total]) -> List<Int> {
  (was, now) = (Set.of(before), Set.of(after))
  differing = was.difference(now).union(now.difference(was))
  Set.of(differing.map(total => total.participant_id)).keys().sorted()
}

fn minutes_of(participant_id: Int, totals: [Total]) -> Int {
  totals.filter(total => total.participant_id == participant_id).sum(total => total.minutes)
}

// Returns the id of the claim that has the new lines, if there are any.
pub fn Plan.carry_out(self, coordinator: Coordinator, edit tx: Tx, reason: Str) -> Int? {
  @revision.save(coordinator, edit tx)

  // These come first, since `recalculate` refuses to leave a live line too high.
  for line in @withdrawals {
    claims.take_back(coordinator, edit tx, line.id, line.status, reason, by_approval: true)
  }

  shares.recalculate(edit tx, @outing_id)

  new_claim = try @new_claim
  new_claim.save(coordinator, edit tx)
}
