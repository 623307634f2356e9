// Claims. A claim line charges one participant for one outing, in a portion for each agreement line
// that their time went to. Its minutes never change, so a correction makes a new version of it.
import error
import format
import json { Json }
import sql { Row }
import time { Date }
import server/db { Page, Tx }
import server/http { Created }
import server/row
import server/row_ids { Id }
import server/verbs { Verbs }
import ./access { ClaimLines, Coordinator, Paging }
import ./calendar
import ./claim_rules { Action, Due, Portion, Standing, Status, Version }
import ./inputs { NoBody, Why }
import ./outings { Outing }
import ./shares { Total }
import ./timesheets { Timesheet }

pub fn add_routes(edit router: http.Router<Text>) {
  router.change("POST /outings/:id/claims", claim_outing)
  router.query("GET /claims/:id", show_claim)
  router.query("GET /claim-lines", list_lines)
  router.query("GET /claim-lines/:id", show_line)
  router.change("POST /claim-lines/:id/pay", pay)
  router.change("POST /claim-lines/:id/reject", reject)
  router.change("POST /claim-lines/:id/withdraw", withdraw)
  router.change("POST /claim-lines/:id/repay", repay)
  router.change("POST /claim-lines/:id/resubmit", resubmit)
}

// ## Reading

data ClaimLine is Row {
  id: Id<ClaimLines>,
  claim_id: Int,
  outing_id: Int,
  participant_id: Int,
  version: Int,
  status: Status,
  rejection_reason: Text?,
  withdrawal_reason: Text?,
  unfunded_minutes: Int,  // What was left out of their share, as the hours had run out.
  withdrawn_by_approval: Bool = false,
}

ClaimLine is Json { skip withdrawn_by_approval }
ClaimLine is row_ids.Searchable

data PortionRow is Row { claim_line_id: Int, portion: Portion }

data ClaimLineView is Json { line: format.Flat<ClaimLine>, minutes: Int, portions: List<Portion> }

fn load_portions(coordinator: Coordinator, edit tx: Tx, lines: [ClaimLine]) -> List<PortionRow> {
  ids = lines.map(line => line.id.value)
  tx.all<PortionRow>("""
    select * from {access.portions(coordinator)} where claim_line_id = any({ids})
    order by agreement_line_id
    """)
}

fn ClaimLine.portions_in(self, loaded: [PortionRow]) -> List<Portion> {
  loaded.filter(each => each.claim_line_id == @id.value).map(each => each.portion)
}

fn with_portions(coordinator: Coordinator, edit tx: Tx, lines: [ClaimLine]) -> List<ClaimLineView> {
  loaded = load_portions(coordinator, edit tx, lines)
  lines.map(line => {
    portions = line.portions_in(loaded)
    minutes = portions.sum(portion => portion.minutes)
    ClaimLineView { line: format.Flat(line), minutes, portions }
  })
}

fn find_line(coordinator: Coordinator, edit tx: Tx, id: Int) -> ClaimLine {
  error.found(tx.find<ClaimLine>(access.claim_lines(coordinator), id))
}

fn show_line(coordinator: Coordinator, edit tx: Tx, id: Int) -> ClaimLineView {
  line = find_line(coordinator, edit tx, id)
  with_portions(coordinator, edit tx, [line])[0]
}

data Filter is http.Query {
  outing_id: Int?,
  participant_id: Int?,
  status: Status?,
  latest: Bool = false,
}

fn list_lines(
  coordinator: Coordinator,
  edit tx: Tx,
  filter: Filter,
  paging: Paging,
) -> Page<ClaimLineView> {
  var rows = access.claim_lines(coordinator)
  if filter.outing_id is some(id) { rows = rows.where("outing_id = {id}") }
  if filter.participant_id is some(id) { rows = rows.where("participant_id = {id}") }
  if filter.status is some(status) { rows = rows.where("status = {status}") }
  if filter.latest {
    rows = rows.where("""
      not exists (select 1 from {access.claim_lines(coordinator)} later
        where later.outing_id = claim_line.outing_id
          and later.participant_id = claim_line.participant_id
          and later.version > claim_line.version)
      """)
  }

  page = tx.page<ClaimLine>(rows, "id", paging.page())
  Page { items: with_portions(coordinator, edit tx, page.items), next: page.next }
}

data ClaimRow is Json, Row { id: Int, outing_id: Int, created_at: Moment, service_date: Date }
data Claim is Json { heading: format.Flat<ClaimRow>, lines: List<ClaimLineView> }

fn show_claim(coordinator: Coordinator, edit tx: Tx, id: Int) -> Claim {
  heading = error.found(tx.find<ClaimRow>(access.claims(coordinator), id))
  lines = tx.all<ClaimLine>(
    "select * from {access.claim_lines(coordinator)} where claim_id = {id} order by id"
  )
  Claim { heading: format.Flat(heading), lines: with_portions(coordinator, edit tx, lines) }
}

// Returns the standing of each participant who has had a line for the outing, by their id.
pub fn standings(coordinator: Coordinator, edit tx: Tx, outing_id: Int) -> Map<Int, Standing> {
  lines = tx.all<ClaimLine>("""
    select distinct on (participant_id) * from {access.claim_lines(coordinator)}
    where outing_id = {outing_id} order by participant_id, version desc
    """)
  loaded = load_portions(coordinator, edit tx, lines)
  awaiting_repayment = tx.all<Int>("""
    select participant_id from {access.claim_lines(coordinator)}
    where outing_id = {outing_id} and status = 'repayment_due'
    """)

  Map.of(lines, line => {
    latest = Version {
      id: line.id.value,
      number: line.version,
      status: line.status,
      portions: line.portions_in(loaded),
      withdrawn_by_approval: line.withdrawn_by_approval,
    }

    awaits_repayment = awaiting_repayment.has(line.participant_id)
    (line.participant_id, Standing { latest, awaits_repayment })
  })
}

// ## Claiming

fn load_due(coordinator: Coordinator, edit tx: Tx, outing_id: Int) -> List<Due> {
  stored: sql.Rows<Total> =
    "select * from {access.shares(coordinator)} where outing_id = {outing_id}"
  with_funding(coordinator, edit tx, stored)
}

// For shares that aren't stored, since a preview can't write. They're sent as rows, so that an
// approval finds the hours that are left by the same statement as a claim does.
pub fn due_for(coordinator: Coordinator, edit tx: Tx, totals: [Total]) -> List<Due> {
  outing_ids = totals.map(total => total.outing_id)
  people = totals.map(total => total.participant_id)
  lines = totals.map(total => total.agreement_line_id)
  minutes = totals.map(total => total.minutes)
  unsaved: sql.Rows<Total> = """
    select unnest({outing_ids}::bigint[]) as outing_id, unnest({people}::bigint[]) as participant_id,
      unnest({lines}::bigint[]) as agreement_line_id, unnest({minutes}::bigint[]) as minutes
    """
  with_funding(coordinator, edit tx, unsaved)
}

// The outing's own lines aren't counted as claimed, since a new version takes their place.
fn with_funding(coordinator: Coordinator, edit tx: Tx, totals: sql.Rows<Total>) -> List<Due> {
  tx.all<Due>("""
    select share.participant_id, share.agreement_line_id, share.minutes, line.funded_minutes,
      (select coalesce(sum(live.minutes), 0)::bigint from {access.live_portions(coordinator)} live
        where live.agreement_line_id = line.id and live.outing_id <> share.outing_id)
        as claimed_minutes
    from {totals} share
    join {access.agreement_lines(coordinator)} line on line.id = share.agreement_line_id
    order by share.participant_id, share.agreement_line_id
    """)
}

// Claims for those who have no line for the outing yet. A line that was rejected or withdrawn is
// left for a coordinator to correct and resubmit.
fn claim_outing(coordinator: Coordinator, edit tx: Tx, id: Int, _: NoBody) -> Created<Claim> {
  _ = outings.find(edit tx, id)
  claimed = tx.all<Int>(
    "select participant_id from {access.claim_lines(coordinator)} where outing_id = {id} and version = 1"
  )
  due = load_due(coordinator, edit tx, id).filter(each => not claimed.has(each.participant_id))
  Created(submit(coordinator, edit tx, id, version: 1, due: due))
}

// Saves a claim with a line for each participant in `due` who has funded hours left.
fn submit(
  coordinator: Coordinator,
  edit tx: Tx,
  outing_id: Int,
  version: Int,
  due: [Due],
) -> Claim {
  lines = due
    .group_by(each => each.participant_id)
    .map((participant_id, theirs) => NewClaimLine(participant_id, version, theirs))
    .filter(line => not line.portions.is_empty())
  if lines.is_empty() {
    fail error.conflict("There are no funded minutes to claim.", code: "nothing_to_claim")
  }

  timesheet = timesheets.load(coordinator, edit tx, outing_id)
  new = NewClaim(outings.find(edit tx, outing_id), timesheet, lines)
  show_claim(coordinator, edit tx, new.save(coordinator, edit tx))
}

pub type NewClaimLine { participant_id: Int, version: Int, portions: List<Portion>, unfunded: Int }

pub fn NewClaimLine.new(participant_id: Int, version: Int, due: [Due]) -> NewClaimLine {
  portions = claim_rules.portions_for(due)
  unfunded = due.sum(share => share.minutes) - portions.sum(portion => portion.minutes)
  NewClaimLine { participant_id, version, portions, unfunded }
}

// Every line is saved through one of these, so none can skip the check of its date.
pub type NewClaim { outing_id: Int, service_date: Date, lines: List<NewClaimLine> }

// A timesheet may run into the next day, but one that's wholly there belongs to that day.
pub fn NewClaim.new(outing: Outing, timesheet: Timesheet, lines: [NewClaimLine]) -> NewClaim {
  entries = timesheet.shifts + timesheet.attendance
  if not entries.any(entry => calendar.date_of(entry.starts_at) == outing.date) {
    fail error.conflict(
      "None of the outing's shifts or attendance starts on its date.",
      code: "wrong_date",
    )
  }

  NewClaim { outing_id: outing.id.value, service_date: outing.date, lines }
}

// Returns the claim's id.
pub fn NewClaim.save(self, coordinator: Coordinator, edit tx: Tx) -> Int {
  claim_id = row.required(tx.execute_one<Int>("""
    insert into {access.claims(coordinator)} (outing_id, service_date)
    values ({@outing_id}, {@service_date}) returning id
    """))

  var portions = List<PortionRow>()
  for line in @lines {
    claim_line_id = row.required(tx.execute_one<Int>("""
      insert into {access.claim_lines(coordinator)}
        (claim_id, outing_id, participant_id, version, status, unfunded_minutes)
      values ({claim_id}, {@outing_id}, {line.participant_id}, {line.version}, 'submitted',
        {line.unfunded})
      returning id
      """))
    for portion in line.portions { portions.push(PortionRow { claim_line_id, portion }) }
  }

  _ = tx.insert_all(access.portions(coordinator), portions)
  claim_id
}

// ## Outcomes

// `current` is the status that the line has.
fn set_status(coordinator: Coordinator, edit tx: Tx, id: Int, current: Status, action: Action) {
  next = claim_rules.status_after(current, action) else fail error.conflict(
    "A {current} line can't become {action.asks_for}.",
    code: "wrong_status",
  )
  tx.must_change("update {access.claim_lines(coordinator)} set status = {next} where id = {id}")
}

fn pay(coordinator: Coordinator, edit tx: Tx, id: Int, _: NoBody) -> ClaimLineView {
  set_status(coordinator, edit tx, id, find_line(coordinator, edit tx, id).status, :pay)
  show_line(coordinator, edit tx, id)
}

fn reject(coordinator: Coordinator, edit tx: Tx, id: Int, why: Why) -> ClaimLineView {
  set_status(coordinator, edit tx, id, find_line(coordinator, edit tx, id).status, :reject)
  tx.must_change(
    "update {access.claim_lines(coordinator)} set rejection_reason = {why.reason} where id = {id}"
  )
  show_line(coordinator, edit tx, id)
}

fn withdraw(coordinator: Coordinator, edit tx: Tx, id: Int, why: Why) -> ClaimLineView {
  current = find_line(coordinator, edit tx, id).status
  take_back(coordinator, edit tx, id, current, why.reason, by_approval: false)
  show_line(coordinator, edit tx, id)
}

pub fn take_back(
  coordinator: Coordinator,
  edit tx: Tx,
  id: Int,
  current: Status,
  reason: Str,
  by_approval: Bool,
) {
  set_status(coordinator, edit tx, id, current, :withdraw)
  tx.must_change("""
    update {access.claim_lines(coordinator)}
    set withdrawal_reason = {reason}, withdrawn_by_approval = {by_approval} where id = {id}
    """)
}

fn repay(coordinator: Coordinator, edit tx: Tx, id: Int, _: NoBody) -> ClaimLineView {
  set_status(coordinator, edit tx, id, find_line(coordinator, edit tx, id).status, :repay)
  show_line(coordinator, edit tx, id)
}

// The new version is worked out from the records as they are now, and goes in a claim of its own.
fn resubmit(coordinator: Coordinator, edit tx: Tx, id: Int, _: NoBody) -> Created<Claim> {
  line = find_line(coordinator, edit tx, id)
  history = tx.all<Status>("""
    select status from {access.claim_lines(coordinator)}
    where outing_id = {line.outing_id} and participant_id = {line.participant_id} order by version
    """)
  if claim_rules.refusal_to_resubmit(history, line.version) is some(refusal) {
    fail match refusal {
      :still_live =>
        error.conflict("The line hasn't been rejected or withdrawn.", code: "still_live")
      :repayment_due => error.conflict("The line has to be repaid first.", code: "repayment_due")
      :replaced => error.conflict("The line has a later version.", code: "replaced")
    }
  }

  due = load_due(coordinator, edit tx, line.outing_id)
  theirs = due.filter(each => each.participant_id == line.participant_id)
  Created(submit(coordinator, edit tx, line.outing_id, line.version + 1, theirs))
}
