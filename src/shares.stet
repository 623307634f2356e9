// Keeps the table `share`, which has what each outing may charge to each agreement line, and shows
// how that was worked out. Any change that can alter a share has to call `recalculate`, or
// `recalculate_for`, in its own transaction, or the database refuses to commit it.
import error
import json { Json }
import sql { Row }
import time { Date }
import server/db { Tx }
import server/http
import server/verbs { Verbs }
import ./access { Coordinator }
import ./outings { Outing }
import ./sharing { Basis, FundingLine, Records }
import ./slicing { GroupSlice, Span, Stay }
import ./timesheets { Entry, Timesheet }

pub fn add_routes(edit router: http.Router<Text>) {
  router.query("GET /outings/:id/shares", show_shares)
}

data DatedFundingLine is Row {
  participant_id: Int,
  activity_id: Int,
  starts_on: Date,
  ends_on: Date,
  line: FundingLine,
}

fn span_of(entry: Entry, outing: Outing) -> Span {
  outing.span(entry.starts_at, entry.ends_at) else panic("times are checked before they're saved")
}

// The rows that some outings' shares depend on.
data Loaded {
  shifts: Map<Int, List<Entry>>,            // by outing
  stays: Map<Int, List<Entry>>,             // by outing
  lines: Map<Int, List<DatedFundingLine>>,  // by participant
}

fn load_records(edit tx: Tx, wanted: [Outing]) -> Loaded {
  ids = wanted.map(outing => outing.id.value)
  all_shifts = timesheets.shift_entries(access.all_shifts())
  all_stays = timesheets.attendance_entries(access.all_attendance())
  shifts = tx.all<Entry>("select * from {all_shifts} entry where outing_id = any({ids})")
  stays =
    tx.all<Entry>("select * from {all_stays} entry where outing_id = any({ids}) order by person")
  with_lines(edit tx, wanted, shifts, stays)
}

fn with_lines(edit tx: Tx, wanted: [Outing], shifts: [Entry], stays: [Entry]) -> Loaded {
  attended = stays.map(stay => stay.person)
  (activities, dates) =
    (wanted.map(outing => outing.activity_id), wanted.map(outing => outing.date))
  lines = tx.all<DatedFundingLine>("""
    select participant_id, activity_id, starts_on, ends_on, line.id, min_group, max_group
    from {access.all_agreements()}
    join {access.all_agreement_lines()} line on line.agreement_id = agreement.id
    where participant_id = any({attended}) and activity_id = any({activities})
      and starts_on <= {dates.max()} and {dates.min()} <= ends_on
    """)

  Loaded {
    shifts: shifts.group_by(shift => shift.outing_id),
    stays: stays.group_by(stay => stay.outing_id),
    lines: lines.group_by(line => line.participant_id),
  }
}

fn DatedFundingLine.applies_to(self, outing: Outing) -> Bool {
  @activity_id == outing.activity_id and @starts_on <= outing.date <= @ends_on
}

fn Loaded.records_of(self, outing: Outing) -> Records {
  stays = @stays.get(outing.id.value) else []
  var lines = Map<Int, List<FundingLine>>()
  for stay in stays {
    theirs = @lines.get(stay.person) else []
    lines[stay.person] = theirs.filter(each => each.applies_to(outing)).map(each => each.line)
  }

  Records {
    planned_group: outing.planned_group,
    shifts: (@shifts.get(outing.id.value) else []).map(shift => span_of(shift, outing)),
    stays: stays.map(stay => Stay { participant: stay.person, span: span_of(stay, outing) }),
    lines,
  }
}

pub data Total is Json, Row {
  outing_id: Int,
  participant_id: Int,
  agreement_line_id: Int,
  minutes: Int,
}

fn stored_totals(edit tx: Tx, outing_ids: [Int]) -> List<Total> {
  tx.all<Total>(
    "select * from {access.all_shares()} where outing_id = any({outing_ids}) order by agreement_line_id"
  )
}

fn fresh_totals(outing: Outing, loaded: Loaded) -> List<Total> {
  charges = sharing.charges(loaded.records_of(outing)).filter(charge => charge.minutes > 0)
  charges.map(charge => Total {
    outing_id: outing.id.value,
    participant_id: charge.participant_id,
    agreement_line_id: charge.line_id,
    minutes: charge.minutes,
  })
}

pub fn as_stored(_: Coordinator, edit tx: Tx, outing_id: Int) -> List<Total> {
  stored_totals(edit tx, [outing_id])
}

// Returns what `recalculate` would store if the outing had this timesheet.
pub fn given(_: Coordinator, edit tx: Tx, outing: Outing, timesheet: Timesheet) -> List<Total> {
  fresh_totals(outing, with_lines(edit tx, [outing], timesheet.shifts, timesheet.attendance))
}

// Fails if the outing's records no longer support one of its live claim lines, and names that line.
// A worker never gets that refusal, since they can't change an outing that has one.
pub fn recalculate(edit tx: Tx, outing_id: Int) { recalculate_all(edit tx, [outing_id]) }

fn recalculate_all(edit tx: Tx, outing_ids: [Int]) {
  cleared = tx.execute_all<Outing>(
    "update {access.all_outings()} set shares_are_stale = false where id = any({outing_ids}) returning *"
  )
  loaded = load_records(edit tx, cleared)
  fresh = Set.of(cleared.flat_map(outing => fresh_totals(outing, loaded)))
  stored = Set.of(stored_totals(edit tx, outing_ids))
  if fresh == stored { return }

  // The database checks its rules for each row that's written, so those that are right are left.
  wrong = stored.difference(fresh)
  (of_outings, of_lines) =
    (wrong.map(total => total.outing_id), wrong.map(total => total.agreement_line_id))
  tx.execute("""
    delete from {access.all_shares()} where (outing_id, agreement_line_id) in
      (select unnest({of_outings}::bigint[]), unnest({of_lines}::bigint[]))
    """)
  _ = tx.insert_all(access.all_shares(), fresh.difference(stored).keys())
  if first_overcharged_line(edit tx, outing_ids) is some(id) { fail would_overcharge(id) }
}

// One person's times change what the others owe, so this looks at everyone's lines.
fn first_overcharged_line(edit tx: Tx, outing_ids: [Int]) -> Int? {
  tx.one<Int>("""
    select live.claim_line_id from {access.all_live_portions()} live
    left join {access.all_shares()}
      on share.outing_id = live.outing_id and share.agreement_line_id = live.agreement_line_id
    where live.outing_id = any({outing_ids}) and live.minutes > coalesce(share.minutes, 0)
    order by live.claim_line_id limit 1
    """)
}

fn would_overcharge(claim_line_id: Int) -> error.Error {
  error.conflict(
    "Claim line {claim_line_id} would charge more than the records support, so it has to be withdrawn first.",
    code: "would_overcharge",
  )
}

// A transaction that takes seconds may conflict on every try, so outings are recalculated many at a
// time. Other requests on this core wait for each batch, which is about 0.4 s of the largest
// outings.
const batch_size = 32

// Recalculates the outings that a participant attended from one date through another.
pub fn recalculate_for(_: Coordinator, edit tx: Tx, participant_id: Int, first: Date, last: Date) {
  attended = tx.all<Int>("""
    select id from {access.outings()} where {first} <= date and date <= {last}
      and id in (select outing_id from {access.all_attendance()} where participant_id = {participant_id})
    order by id
    """)
  for batch in attended.chunks(batch_size) { recalculate_all(edit tx, batch) }
}

type Hundredths = Decimal(2)

data ShareView is Json {
  participant_id: Int,
  basis: Basis,
  agreement_line_id: Int?,
  minutes: Hundredths,
}

data SliceView is Json { starts_at: Moment, ends_at: Moment, workers: Int, shares: List<ShareView> }

data Breakdown is Json {
  supplied_minutes: Int,
  chargeable_minutes: Int,
  totals: List<Total>,
  slices: List<SliceView>,
}

fn show_shares(_: Coordinator, edit tx: Tx, id: Int) -> Breakdown {
  outing = outings.find(edit tx, id)
  records = load_records(edit tx, [outing]).records_of(outing)
  totals = stored_totals(edit tx, [id])
  slices = slicing.slice(records.shifts, records.stays)
  Breakdown {
    supplied_minutes: records.shifts.sum(shift => shift.minutes()),
    chargeable_minutes: totals.sum(total => total.minutes),
    totals,
    slices: slices.map(group => view_slice(group, records, outing.day_starts_at)),
  }
}

fn view_slice(group: GroupSlice, records: Records, day_starts_at: Moment) -> SliceView {
  shares = group.participants.map(participant_id => {
    share = sharing.share(group, records.planned_group, records.lines_of(participant_id))
    minutes = Hundredths.units(sharing.whole_minutes(share.parts.mul_int(100)))
    ShareView { participant_id, basis: share.basis, agreement_line_id: share.line_id, minutes }
  })

  SliceView {
    starts_at: day_starts_at + 1m * group.span.start,
    ends_at: day_starts_at + 1m * group.span.end,
    workers: group.workers,
    shares,
  }
}
