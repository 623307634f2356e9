// Service agreements. Each of an agreement's lines funds some hours of one activity, in groups of
// the sizes that it permits.
import error
import format
import json { Json }
import sql { Row }
import time { Date }
import server/db { Page, Tx }
import server/http { Created }
import server/row
import server/row_ids { Id }
import server/verbs { Verbs }
import ./access { Agreements, Coordinator, Paging }
import ./activities
import ./inputs { Day, Name, NoBody }
import ./participants
import ./shares
import ./sharing { GroupSize }

pub fn add_routes(edit router: http.Router<Text>) {
  router.read("GET /agreements", list_agreements)
  router.query("GET /agreements/:id", show_agreement)
  router.change("POST /agreements", add_agreement)
  router.change("PUT /agreements/:id", amend_agreement)
  router.change("POST /agreements/:id/lines", add_line)
  router.change("PUT /agreements/:id/lines/:line_id", amend_line)
  router.change("DELETE /agreements/:id/lines/:line_id", remove_line)
}

const max_lines = 100

data Agreement is Json, Row {
  id: Id<Agreements>,
  participant_id: Int,
  reference: Text,
  starts_on: Date,
  ends_on: Date,
}

fn find(coordinator: Coordinator, edit tx: Tx, id: Int) -> Agreement {
  error.found(tx.find<Agreement>(access.agreements(coordinator), id))
}

data Filter is http.Query { participant_id: Int? = none }

fn list_agreements(coordinator: Coordinator, filter: Filter, paging: Paging) -> Page<Agreement> {
  var rows = access.agreements(coordinator)
  if filter.participant_id is some(id) { rows = rows.where("participant_id = {id}") }
  db.page<Agreement>(rows, "id", paging.page())
}

type Hundredths = Decimal(2)
type Hours = Hundredths where 0 <= it <= 1_000_000

data AgreementLine is Json, Row {
  id: Int,
  activity_id: Int,
  hours: Hours,
  min_group: GroupSize,
  max_group: GroupSize,
}

data WithLines is Json { agreement: format.Flat<Agreement>, lines: List<AgreementLine> }

fn show_agreement(coordinator: Coordinator, edit tx: Tx, id: Int) -> WithLines {
  agreement = find(coordinator, edit tx, id)
  lines = tx.all<AgreementLine>(
    "select * from {access.agreement_lines(coordinator)} where agreement_id = {id} order by id"
  )
  WithLines { agreement: format.Flat(agreement), lines }
}

data LineTerms { activity_id: Int, hours: Hours, min_group: GroupSize, max_group: GroupSize }
  where min_group <= max_group, "min_group can't be more than max_group"

LineTerms is Json, Row

type NewLines = List<LineTerms> where it.size <= max_lines

data NewAgreement {
  participant_id: Int,
  reference: Name,
  starts_on: Day,
  ends_on: Day,
  lines: NewLines,
} where starts_on <= ends_on, "ends_on can't be before starts_on"

NewAgreement is Json

fn add_agreement(coordinator: Coordinator, edit tx: Tx, new: NewAgreement) -> Created<WithLines> {
  participants.check_exists(edit tx, new.participant_id)
  id = row.required(tx.execute_one<Int>("""
    insert into {access.agreements(coordinator)} (participant_id, reference, starts_on, ends_on)
    values ({new.participant_id}, {new.reference}, {new.starts_on}, {new.ends_on}) returning id
    """))
  insert_lines(coordinator, edit tx, id, new.lines)

  shares.recalculate_for(coordinator, edit tx, new.participant_id, new.starts_on, new.ends_on)
  Created(show_agreement(coordinator, edit tx, id))
}

data TermsRow is Row { agreement_id: Int, line: LineTerms }

fn insert_lines(coordinator: Coordinator, edit tx: Tx, agreement_id: Int, lines: [LineTerms]) {
  for id in Set.of(lines.map(line => line.activity_id)) { activities.check_exists(edit tx, id) }

  rows = lines.map(line => TermsRow { agreement_id, line })
  _ = tx.insert_all(access.agreement_lines(coordinator), rows)
}

// ## Amendments
// Each applies to the whole of the agreement's period, including outings that have already
// happened.

data Heading { reference: Name, starts_on: Day, ends_on: Day }
  where starts_on <= ends_on, "ends_on can't be before starts_on"

Heading is Json

fn amend_agreement(coordinator: Coordinator, edit tx: Tx, id: Int, new: Heading) -> WithLines {
  current = find(coordinator, edit tx, id)
  tx.must_change("""
    update {access.agreements(coordinator)}
    set reference = {new.reference}, starts_on = {new.starts_on}, ends_on = {new.ends_on}
    where id = {id}
    """)

  (first, last) = (min(current.starts_on, new.starts_on), max(current.ends_on, new.ends_on))
  shares.recalculate_for(coordinator, edit tx, current.participant_id, first, last)
  show_agreement(coordinator, edit tx, id)
}

fn add_line(coordinator: Coordinator, edit tx: Tx, id: Int, new: LineTerms) -> Created<WithLines> {
  if show_agreement(coordinator, edit tx, id).lines.size >= max_lines {
    fail error.conflict("An agreement can have at most {max_lines} lines.", code: "agreement_full")
  }

  insert_lines(coordinator, edit tx, id, [new])
  Created(apply_lines(coordinator, edit tx, id))
}

fn amend_line(
  coordinator: Coordinator,
  edit tx: Tx,
  id: Int,
  line_id: Int,
  new: LineTerms,
) -> WithLines {
  activities.check_exists(edit tx, new.activity_id)
  tx.must_change("""
    update {access.agreement_lines(coordinator)}
    set activity_id = {new.activity_id}, hours = {new.hours},
      min_group = {new.min_group}, max_group = {new.max_group}
    where id = {line_id} and agreement_id = {id}
    """)
  apply_lines(coordinator, edit tx, id)
}

fn remove_line(
  coordinator: Coordinator,
  edit tx: Tx,
  id: Int,
  line_id: Int,
  _: NoBody,
) -> WithLines {
  lines = access.agreement_lines(coordinator).where("agreement_id = {id}")
  line = error.found(tx.find<AgreementLine>(lines, line_id))
  claimed_by = tx.one<Int>(
    "select claim_line_id from {access.portions(coordinator)} where agreement_line_id = {line_id} limit 1"
  )
  if claimed_by is not none {
    fail error.conflict("A line that has been claimed against has to be kept.", code: "has_claims")
  }

  tx.delete(lines, line)
  apply_lines(coordinator, edit tx, id)
}

// Brings the participant's shares up to date with the agreement's lines, and returns the agreement.
fn apply_lines(coordinator: Coordinator, edit tx: Tx, id: Int) -> WithLines {
  shown = show_agreement(coordinator, edit tx, id)
  agreement = shown.agreement.value
  shares.recalculate_for(
    coordinator,
    edit tx,
    agreement.participant_id,
    agreement.starts_on,
    agreement.ends_on,
  )
  shown
}
