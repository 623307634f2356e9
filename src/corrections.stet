// A correction is some changes to an outing's timesheet, which anyone may propose and a coordinator
// decides.
import error
import json { Json }
import sql { Row }
import server/db { Page, Tx }
import server/http { Created }
import server/row
import server/row_ids { Id }
import server/verbs { Verbs }
import ./access { Coordinator, Corrections, Paging, User }
import ./changes { Asked, Change }
import ./effects { Effect, Plan }
import ./inputs { NoBody, Reason, Why }
import ./outings { Outing }

pub fn add_routes(edit router: http.Router<Text>) {
  router.change("POST /outings/:id/corrections", add_correction)
  router.read("GET /corrections", list_corrections)
  router.query("GET /corrections/:id", show_correction)
  router.change("POST /corrections/:id/decline", decline_correction)
  router.query("GET /corrections/:id/preview", preview_correction)
  router.change("POST /corrections/:id/approve", approve_correction)
}

// ## Reading

pub type Status = pending | approved | declined
pub Status is Json
pub Status is Row

pub type Changes = distinct List<Change>
pub Changes is Json { is_saved = true }

pub type Effects = distinct List<Effect>
pub Effects is Json { is_saved = true }

pub data Correction is Json, Row {
  id: Id<Corrections>,
  outing_id: Int,
  status: Status,
  reason: Text,
  changes: json.AsText<Changes>,
  proposed_by: Int,
  decided_by: Int?,
  decline_reason: Text?,
  effects: json.AsText<Effects>?,
  claim_id: Int?,
}

fn show_correction(user: User, edit tx: Tx, id: Int) -> Correction {
  error.found(tx.find<Correction>(access.corrections(user), id))
}

data Filter is http.Query { status: Status?, outing_id: Int? }

fn list_corrections(user: User, filter: Filter, paging: Paging) -> Page<Correction> {
  var rows = access.corrections(user)
  if filter.status is some(status) { rows = rows.where("status = {status}") }
  if filter.outing_id is some(id) { rows = rows.where("outing_id = {id}") }
  db.page<Correction>(rows, "id", paging.page())
}

// ## Proposing

type AskedChanges = List<Asked> where 1 <= it.size <= 100, "must have 1 to 100 changes"
data Proposal is Json { reason: Reason, changes: AskedChanges }

fn add_correction(user: User, edit tx: Tx, id: Int, new: Proposal) -> Created<Correction> {
  outing = outings.find(edit tx, id)
  checked = json.AsText(Changes(changes.check(user, edit tx, outing, new.changes)))
  added = row.required(tx.execute_one<Int>("""
    insert into {access.corrections_to_propose(user)}
      (outing_id, day_starts_at, status, reason, changes, proposed_by)
    values ({id}, {outing.day_starts_at}, 'pending', {new.reason}, {checked},
      {access.account_id(user)})
    returning id
    """))
  Created(show_correction(user, edit tx, added))
}

// ## Deciding

fn find_pending(coordinator: Coordinator, edit tx: Tx, id: Int) -> Correction {
  found = error.found(tx.find<Correction>(access.corrections_to_decide(coordinator), id))
  if found.status != :pending {
    fail error.conflict("The correction has already been {found.status}.", code: "wrong_status")
  }

  found
}

fn decline_correction(coordinator: Coordinator, edit tx: Tx, id: Int, why: Why) -> Correction {
  _ = find_pending(coordinator, edit tx, id)
  row.required(tx.execute_one<Correction>("""
    update {access.corrections_to_decide(coordinator)}
    set status = 'declined', decided_by = {access.coordinator_id(coordinator)},
      decline_reason = {why.reason}
    where id = {id} returning *
    """))
}

fn plan_approval(coordinator: Coordinator, edit tx: Tx, correction: Correction) -> Plan {
  // Its times are for the day that the outing was on, and one that only adds records has no `was`.
  moved = tx.one<Int>("""
    select outing.id from {access.corrections_to_decide(coordinator)}
    join {access.outings()} on outing.id = correction.outing_id
    where correction.id = {correction.id} and correction.day_starts_at <> outing.day_starts_at
    """)
  if moved is not none {
    fail error.conflict("The outing has moved since this was proposed.", code: "stale")
  }

  effects.plan(coordinator, edit tx, correction.outing_id, correction.changes.value.value)
}

data Preview is Json { effects: List<Effect> }

fn preview_correction(coordinator: Coordinator, edit tx: Tx, id: Int) -> Preview {
  correction = find_pending(coordinator, edit tx, id)
  Preview { effects: plan_approval(coordinator, edit tx, correction).effects }
}

fn approve_correction(coordinator: Coordinator, edit tx: Tx, id: Int, _: NoBody) -> Correction {
  correction = find_pending(coordinator, edit tx, id)

  // If the timesheet has just changed, this starts the transaction again. Without it, the slower of
  // two approvals could be refused for overlapping the other, and not for being decided or stale.
  _ = tx.find_for_update<Outing>(access.outings_to_edit(coordinator), correction.outing_id)

  plan = plan_approval(coordinator, edit tx, correction)
  claim_id = plan.carry_out(coordinator, edit tx, correction.reason)
  row.required(tx.execute_one<Correction>("""
    update {access.corrections_to_decide(coordinator)}
    set status = 'approved', decided_by = {access.coordinator_id(coordinator)},
      effects = {json.AsText(Effects(plan.effects))}, claim_id = {claim_id}
    where id = {id} returning *
    """))
}
