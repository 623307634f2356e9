// Keeps the table `share`, which has what each outing may charge to each agreement line, and shows
// how that was worked out. Any change that can alter a share has to call `recalculate`, or
// `recalculate_for`, in its own transaction, or the database refuses to commit it.
import error
import json { Json }
import sql { Row }
import time { Date }
import server/db { Tx }
import server/http
import server/row
import server/verbs { Verbs }
import ./access { Coordinator }
import ./outings { Outing }
import ./sharing { Basis, Line, Records }
import ./slicing { GroupSlice, Span, Stay }

pub fn add_routes(edit router: http.Router<Text>) {
  router.query("GET /outings/:id/shares", show_shares)
}

data Times is Row { starts_at: Moment, ends_at: Moment }
data StayRow is Row { participant_id: Int, times: Times }
data LineRow is Row { participant_id: Int, line: Line }

fn Times.span(self, outing: Outing) -> Span {
  outing.span(@starts_at, @ends_at) else panic("times are checked before they're saved")
}

fn load_records(edit tx: Tx, outing: Outing) -> Records {
  shifts = tx.all<Times>("select * from {access.all_shifts()} where outing_id = {outing.id}")
  stays = tx.all<StayRow>(
    "select * from {access.all_attendance()} where outing_id = {outing.id} order by participant_id"
  )

  attended = stays.map(stay => stay.participant_id)
  funded = tx.all<LineRow>("""
    select participant_id, line.id, min_group, max_group from {access.all_agreements()}
    join {access.all_agreement_lines()} line on line.agreement_id = agreement.id
    where participant_id = any({attended}) and activity_id = {outing.activity_id}
      and starts_on <= {outing.date} and {outing.date} <= ends_on
    """)

  var lines = Map<Int, List<Line>>()
  for found in funded {
    lines.get_or_insert(found.participant_id, []).push(found.line)
  }

  Records {
    planned_group: outing.planned_group,
    shifts: shifts.map(shift => shift.span(outing)),
    stays: stays.map(stay => Stay {
      participant: stay.participant_id,
      span: stay.times.span(outing),
    }),
    lines,
  }
}

data Total is Json, Row {
  outing_id: Int,
  participant_id: Int,
  agreement_line_id: Int,
  minutes: Int,
}

fn stored_totals(edit tx: Tx, outing: Outing) -> List<Total> {
  tx.all<Total>(
    "select * from {access.all_shares()} where outing_id = {outing.id} order by agreement_line_id"
  )
}

// Fails if the outing's records no longer support one of its live claim lines. The refusal only
// names that line if it's for a coordinator.
pub fn recalculate(edit tx: Tx, outing_id: Int, coordinator: Coordinator?) {
  outing = row.required(
    tx.execute_one<Outing>(
      "update {access.all_outings()} set shares_are_stale = false where id = {outing_id} returning *"
    )
  )
  charges = sharing.charges(load_records(edit tx, outing)).filter(charge => charge.minutes > 0)
  totals = charges.sorted_by(charge => charge.line_id).map(charge => Total {
    outing_id: outing.id.value,
    participant_id: charge.participant_id,
    agreement_line_id: charge.line_id,
    minutes: charge.minutes,
  })

  if totals == stored_totals(edit tx, outing) { return }

  tx.execute("delete from {access.all_shares()} where outing_id = {outing.id}")
  _ = tx.insert_all(access.all_shares(), totals)
  if first_overcharged_line(edit tx, outing) is some(id) { fail would_overcharge(id, coordinator) }
}

// One person's times change what the others owe, so this looks at everyone's lines.
fn first_overcharged_line(edit tx: Tx, outing: Outing) -> Int? {
  tx.one<Int>("""
    select live.claim_line_id from {access.all_live_portions()} live
    left join {access.all_shares()}
      on share.outing_id = live.outing_id and share.agreement_line_id = live.agreement_line_id
    where live.outing_id = {outing.id} and live.minutes > coalesce(share.minutes, 0)
    order by live.claim_line_id limit 1
    """)
}

fn would_overcharge(claim_line_id: Int, coordinator: Coordinator?) -> error.Error {
  if coordinator is none {
    return error.conflict("A coordinator has to deal with that change.", code: "would_overcharge")
  }

  error.conflict(
    "Claim line {claim_line_id} would charge more than the records support, so it has to be withdrawn first.",
    code: "would_overcharge",
  )
}

// Recalculates the outings that a participant attended from one date through another.
pub fn recalculate_for(
  coordinator: Coordinator,
  edit tx: Tx,
  participant_id: Int,
  first: Date,
  last: Date,
) {
  attended = tx.all<Int>("""
    select id from {access.outings()} where {first} <= date and date <= {last}
      and id in (select outing_id from {access.all_attendance()} where participant_id = {participant_id})
    order by id
    """)
  for outing_id in attended { recalculate(edit tx, outing_id, coordinator) }
}

type Hundredths = Decimal(2)

data ShareView is Json {
  participant_id: Int,
  basis: Basis,
  agreement_line_id: Int?,
  minutes: Hundredths,
}

data SliceView is Json { starts_at: Moment, ends_at: Moment, workers: Int, shares: List<ShareView> }

data Breakdown is Json {
  supplied_minutes: Int,
  chargeable_minutes: Int,
  totals: List<Total>,
  slices: List<SliceView>,
}

fn show_shares(_: Coordinator, edit tx: Tx, id: Int) -> Breakdown {
  outing = outings.find(edit tx, id)
  records = load_records(edit tx, outing)
  totals = stored_totals(edit tx, outing)
  slices = slicing.slice(records.shifts, records.stays)
  Breakdown {
    supplied_minutes: records.shifts.sum(shift => shift.minutes()),
    chargeable_minutes: totals.sum(total => total.minutes),
    totals,
    slices: slices.map(group => view_slice(group, records, outing.day_starts_at)),
  }
}

fn view_slice(group: GroupSlice, records: Records, day_starts_at: Moment) -> SliceView {
  shares = group.participants.map(participant_id => {
    share = sharing.share(group, records.planned_group, records.lines_of(participant_id))
    minutes = Hundredths.units(sharing.whole_minutes(share.parts.mul_int(100)))
    ShareView { participant_id, basis: share.basis, agreement_line_id: share.line_id, minutes }
  })

  SliceView {
    starts_at: day_starts_at + 1m * group.span.start,
    ends_at: day_starts_at + 1m * group.span.end,
    workers: group.workers,
    shares,
  }
}
