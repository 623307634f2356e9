// Service agreements. Each of an agreement's lines funds some hours of one activity, in groups of
// the sizes that it permits.
import error
import format
import json { Json }
import sql { Row }
import time { Date }
import server/db { Page, Tx }
import server/http { Created }
import server/row
import server/row_ids { Id }
import server/verbs { Verbs }
import ./access { Agreements, Coordinator, Paging }
import ./activities
import ./inputs { Day, Name }
import ./participants
import ./shares
import ./sharing { GroupSize }

pub fn add_routes(edit router: http.Router<Text>) {
  router.read("GET /agreements", list_agreements)
  router.query("GET /agreements/:id", show_agreement)
  router.change("POST /agreements", add_agreement)
}

const max_lines = 100

data Agreement is Json, Row {
  id: Id<Agreements>,
  participant_id: Int,
  reference: Text,
  starts_on: Date,
  ends_on: Date,
}

data Filter is http.Query { participant_id: Int? = none }

fn list_agreements(coordinator: Coordinator, filter: Filter, paging: Paging) -> Page<Agreement> {
  var rows = access.agreements(coordinator)
  if filter.participant_id is some(id) { rows = rows.where("participant_id = {id}") }
  db.page<Agreement>(rows, "id", paging.page())
}

type Hundredths = Decimal(2)
type Hours = Hundredths where 0 <= it <= 1_000_000

data Line is Json, Row {
  id: Int,
  activity_id: Int,
  hours: Hours,
  min_group: GroupSize,
  max_group: GroupSize,
}

data WithLines is Json { agreement: format.Flat<Agreement>, lines: List<Line> }

fn show_agreement(coordinator: Coordinator, edit tx: Tx, id: Int) -> WithLines {
  agreement = error.found(tx.find<Agreement>(access.agreements(coordinator), id))
  lines = tx.all<Line>(
    "select * from {access.agreement_lines(coordinator)} where agreement_id = {id} order by id"
  )
  WithLines { agreement: format.Flat(agreement), lines }
}

data NewLine { activity_id: Int, hours: Hours, min_group: GroupSize, max_group: GroupSize }
  where min_group <= max_group, "min_group can't be more than max_group"

NewLine is Json

type NewLines = List<NewLine> where it.size <= max_lines

data NewAgreement {
  participant_id: Int,
  reference: Name,
  starts_on: Day,
  ends_on: Day,
  lines: NewLines,
} where starts_on <= ends_on, "ends_on can't be before starts_on"

NewAgreement is Json

fn add_agreement(coordinator: Coordinator, edit tx: Tx, new: NewAgreement) -> Created<WithLines> {
  participants.check_exists(edit tx, new.participant_id)
  id = row.required(tx.execute_one<Int>("""
    insert into {access.agreements(coordinator)} (participant_id, reference, starts_on, ends_on)
    values ({new.participant_id}, {new.reference}, {new.starts_on}, {new.ends_on}) returning id
    """))
  for line in new.lines { insert_line(coordinator, edit tx, id, line) }

  shares.recalculate_for(edit tx, new.participant_id, new.starts_on, new.ends_on)
  Created(show_agreement(coordinator, edit tx, id))
}

fn insert_line(coordinator: Coordinator, edit tx: Tx, agreement_id: Int, line: NewLine) {
  activities.check_exists(edit tx, line.activity_id)
  tx.execute("""
    insert into {access.agreement_lines(coordinator)}
      (agreement_id, activity_id, hours, min_group, max_group)
    values ({agreement_id}, {line.activity_id}, {line.hours}, {line.min_group}, {line.max_group})
    """)
}
