// A plain copy of the database's rows, and the rules in NOTES.md as they apply to it. A day counts
// from 2027-02-01, and a time is the minutes since that day began in Sydney.
import sql { Row }
import server/db
import server/test_db
import ./claim_rules { Status }
import ./model
import ./sharing { Records }
import ./slicing { Span, Stay }

pub data Outing is Row { id: Int, activity_id: Int, planned_group: Int, day: Int }

// A worker's shift, or a participant's stay.
pub data Entry is Row { id: Int, outing_id: Int, person: Int, start: Int, end: Int }

pub fn Entry.day(self) -> Int { @start.floor_div(24 * 60) }

pub data Agreement is Row { id: Int, participant_id: Int, first_day: Int, last_day: Int }

pub data AgreementLine is Row {
  id: Int,
  agreement_id: Int,
  activity_id: Int,
  funded_minutes: Int,
  min_group: Int,
  max_group: Int,
}

pub data Share is Row { outing_id: Int, participant_id: Int, line_id: Int, minutes: Int }

pub data ClaimLine is Row {
  id: Int,
  outing_id: Int,
  participant_id: Int,
  version: Int,
  status: Status,
  unfunded_minutes: Int,
  service_day: Int,
  withdrawal_reason: Text? = none,
}

pub fn ClaimLine.is_live(self) -> Bool { @status is :submitted | :paid }

fn ClaimLine.is_version_of(self, other: ClaimLine) -> Bool {
  @outing_id == other.outing_id and @participant_id == other.participant_id
}

pub data Portion is Row { claim_line_id: Int, line_id: Int, minutes: Int }

pub data Books {
  outings: List<Outing>,
  shifts: List<Entry>,
  stays: List<Entry>,
  agreements: List<Agreement>,
  lines: List<AgreementLine>,
  shares: List<Share>,
  claim_lines: List<ClaimLine>,
  portions: List<Portion>,
}

const start_and_end: Sql = """
  (extract(epoch from starts_at - '2027-02-01T00:00+11') / 60)::bigint as start,
  (extract(epoch from ends_at - '2027-02-01T00:00+11') / 60)::bigint as end
  """

pub fn load() -> Books {
  with db.Pool = db.new_pool(), db.Db = test_db.of_scene() {
    Books {
      outings: db.all<Outing>("select *, date - '2027-02-01' as day from outing order by id"),
      shifts: db.all<Entry>(
        "select *, worker_id as person, {start_and_end} from shift order by id"
      ),
      stays: db.all<Entry>(
        "select *, participant_id as person, {start_and_end} from attendance order by id"
      ),
      agreements: db.all<Agreement>("""
        select *, starts_on - '2027-02-01' as first_day, ends_on - '2027-02-01' as last_day
        from agreement order by id
        """),
      lines: db.all<AgreementLine>("select * from agreement_line order by id"),
      shares: db.all<Share>(
        "select *, agreement_line_id as line_id from share order by outing_id, line_id"
      ),
      claim_lines: db.all<ClaimLine>("""
        select claim_line.*, service_date - '2027-02-01' as service_day
        from claim_line join claim on claim.id = claim_id order by claim_line.id
        """),
      portions: db.all<Portion>(
        "select *, agreement_line_id as line_id from portion order by claim_line_id, line_id"
      ),
    }
  }
}

// Returns the id that the table's next row will get. Refused requests use some up.
pub fn next_id(table_name: Str) -> Int {
  with db.Pool = db.new_pool(), db.Db = test_db.of_scene() {
    last = db.one<Int>(
      "select coalesce(last_value, 0) from pg_sequences where sequencename = {table_name} || '_id_seq'"
    )
    (last else panic("the table has no sequence")) + 1
  }
}

pub fn Books.outing(self, id: Int) -> Outing {
  @outings.first_where(outing => outing.id == id) else panic("there's a foreign key")
}

fn Books.agreement_of(self, line: AgreementLine) -> Agreement {
  @agreements.first_where(each => each.id == line.agreement_id) else panic("there's a foreign key")
}

fn Entry.span_in(self, outing: Outing) -> Span {
  midnight = outing.day * 24 * 60
  Span { start: @start - midnight, end: @end - midnight }
}

fn Books.records_of(self, outing: Outing) -> Records {
  var records = Records { planned_group: outing.planned_group, shifts: [], stays: [], lines: Map() }
  for shift in @shifts.filter(each => each.outing_id == outing.id) {
    records.shifts.push(shift.span_in(outing))
  }

  for stay in @stays.filter(each => each.outing_id == outing.id) {
    records.stays.push(Stay { participant: stay.person, span: stay.span_in(outing) })
  }

  for line in @lines.filter(each => each.activity_id == outing.activity_id) {
    agreement = @agreement_of(line)
    if agreement.first_day <= outing.day <= agreement.last_day {
      sizes = sharing.FundingLine {
        id: line.id,
        min_group: line.min_group,
        max_group: line.max_group,
      }

      records.lines.get_or_insert(agreement.participant_id, []).push(sizes)
    }
  }

  records
}

// Works out every outing's shares from its records, without looking at the stored ones.
pub fn Books.fresh_shares(self) -> List<Share> {
  var shares = List<Share>()
  for outing in @outings {
    for (line_id, minutes) in model.minute_by_minute(@records_of(outing)) {
      line = @lines.first_where(each => each.id == line_id) else panic("it came from there")
      participant_id = @agreement_of(line).participant_id
      if minutes > 0 {
        shares.push(Share { outing_id: outing.id, participant_id, line_id, minutes })
      }
    }
  }

  shares
}

// What each live line charges to each agreement line.
pub fn Books.charged(self) -> List<Share> {
  @portions.filter_map(portion => {
    line = try @claim_lines.first_where(each => each.id == portion.claim_line_id and each.is_live())
    some(Share {
      outing_id: line.outing_id,
      participant_id: line.participant_id,
      line_id: portion.line_id,
      minutes: portion.minutes,
    })
  })
}

pub fn Books.minutes_left(self, line_id: Int) -> Int {
  @lines.filter(line => line.id == line_id).sum(line => line.funded_minutes)
    - @charged().filter(charge => charge.line_id == line_id).sum(charge => charge.minutes)
}

fn any_pair<T>(items: [T], test: fn(T, T) -> Bool) -> Bool {
  for at, item in items {
    if items[..at].any(earlier => test(earlier, item)) { return true }
  }

  false
}

fn Entry.overlaps(self, other: Entry) -> Bool {
  @person == other.person and @start < other.end and other.start < @end
}

fn Books.lines_overlap(self, x: AgreementLine, y: AgreementLine) -> Bool {
  (a, b) = (@agreement_of(x), @agreement_of(y))
  a.participant_id == b.participant_id
    and x.activity_id == y.activity_id
    and max(a.first_day, b.first_day) <= min(a.last_day, b.last_day)
    and max(x.min_group, y.min_group) <= min(x.max_group, y.max_group)
}

pub type Rule =
  | in_one_place
  | lines_apart
  | within_records
  | within_supply
  | within_funding
  | one_live_version
  | billed_on_its_date
  | repaid_first
  | happened_on_its_date

pub fn Books.broken_rule(self) -> Rule? {
  if any_pair(@shifts, Entry.overlaps) or any_pair(@stays, Entry.overlaps) { return :in_one_place }
  if any_pair(@lines, (x, y) => @lines_overlap(x, y)) { return :lines_apart }

  (charged, fresh) = (@charged(), @fresh_shares())
  for charge in charged {
    if not fresh.any(
      share => Share { ..share, minutes: min(share.minutes, charge.minutes) } == charge
    ) {
      return :within_records
    }
  }

  for outing in @outings {
    if charged.filter(charge => charge.outing_id == outing.id).sum(charge => charge.minutes)
        > @records_of(outing).shifts.sum(shift => shift.end - shift.start) {
      return :within_supply
    }
  }

  if @lines.any(line => @minutes_left(line.id) < 0) { return :within_funding }

  live = @claim_lines.filter(line => line.is_live())
  if any_pair(live, ClaimLine.is_version_of) { return :one_live_version }
  if live.any(line => line.service_day != @outing(line.outing_id).day) {
    return :billed_on_its_date
  }

  none
}

// Adds the rules about what a request may change, given the rows from before it.
pub fn Books.broken_since(self, before: Books) -> Rule? {
  if @broken_rule() is some(rule) { return rule }

  for made in @claim_lines[before.claim_lines.size..] {
    if before.claim_lines.any(
      line => line.is_version_of(made) and line.status is :paid | :repayment_due
    ) {
      return :repaid_first
    }

    if not (@shifts + @stays).any(
      entry => entry.outing_id == made.outing_id and entry.day() == made.service_day
    ) {
      return :happened_on_its_date
    }
  }

  none
}
