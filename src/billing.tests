// What claims and approvals should do to the plain copy of the rows in books.tests. It's written
// from the rules in NOTES.md and README.md, and calls none of the code that it's compared with.
import json
import ./books { Books, ClaimLine, Entry, Portion, next_id }

// The reasons that scenes gives, which tell the copy who withdrew a line.
const by_hand: Str = "Our mistake"
const by_approval: Str = "The sheet was wrong"

// ## Claims

pub fn versions(rows: Books, outing_id: Int, participant_id: Int) -> Int {
  rows.claim_lines.count(
    line => line.outing_id == outing_id and line.participant_id == participant_id
  )
}

// Adds the person's next version, unless none of their share is funded.
fn Books.add_version(edit self, id: Int, outing_id: Int, participant_id: Int) {
  due = @fresh_shares()
    .filter(share => share.outing_id == outing_id and share.participant_id == participant_id)
  portions = due
    .map(share => Portion {
      claim_line_id: id,
      line_id: share.line_id,
      minutes: min(share.minutes, @minutes_left(share.line_id)),
    })
    .filter(portion => portion.minutes > 0)
  if portions.is_empty() { return }

  version = versions(self, outing_id, participant_id) + 1
  unfunded_minutes = due.sum(share => share.minutes) - portions.sum(portion => portion.minutes)
  @claim_lines.push(ClaimLine {
    id,
    outing_id,
    participant_id,
    version,
    status: :submitted,
    unfunded_minutes,
    service_day: @outing(outing_id).day,
  })

  @portions.extend(portions)
}

// Returns false if there's nobody to claim for.
pub fn claim_outing(edit rows: Books, outing_id: Int) -> Bool {
  (first_id, count) = (next_id("claim_line"), rows.claim_lines.size)
  for participant_id in 1..=3 {
    if versions(rows, outing_id, participant_id) == 0 {
      rows.add_version(first_id + rows.claim_lines.size - count, outing_id, participant_id)
    }
  }

  rows.claim_lines.size > count
}

// Returns false if the line has a later version, or nothing is funded.
pub fn resubmit(edit rows: Books, at: Int) -> Bool {
  (line, count) = (rows.claim_lines[at], rows.claim_lines.size)
  if line.version == versions(rows, line.outing_id, line.participant_id) {
    rows.add_version(next_id("claim_line"), line.outing_id, line.participant_id)
  }

  rows.claim_lines.size > count
}

pub type Outcome = pay | reject | withdraw | repay

// Returns false if that makes no sense for the line, as when a paid one is rejected.
pub fn settle(edit rows: Books, at: Int, outcome: Outcome) -> Bool {
  edit line = rows.claim_lines[at]
  is_possible = match outcome {
    :pay => line.status is :submitted | :withdrawn
    :reject => line.status == :submitted
    :withdraw => line.status is :submitted | :paid | :rejected
    :repay => line.status == :repayment_due
  }

  line.status = match outcome {
    :pay if line.status == :withdrawn => :repayment_due
    :pay => :paid
    :reject => :rejected
    :withdraw if line.status == :paid => :repayment_due
    :withdraw => :withdrawn
    :repay => :repaid
  }

  if outcome == :withdraw { line.withdrawal_reason = by_hand }
  is_possible
}

// ## Approvals

// A record as it was when the change was proposed, and as it's to be.
pub data Change { is_shift: Bool, was: Entry?, now: Entry? }

// Returns the code of the refusal, if there should be one.
pub fn change_timesheet(edit rows: Books, changes: [Change]) -> Text? {
  var next_ids = [next_id("attendance"), next_id("shift")]
  for change in changes {
    edit entries = if change.is_shift { rows.shifts } else { rows.stays }
    if change.was is some(was) {
      at = entries.find(was) else return "stale"
      if change.now is some(now) { entries[at] = now } else { _ = entries.remove(at) }
    } else if change.now is some(now) {
      edit id = next_ids[if change.is_shift { 1 } else { 0 }]
      entries.push(Entry { ..now, id })
      id += 1
    }
  }

  if rows.broken_rule() == :in_one_place { "overlap" } else { none }
}

fn Books.portions_of(self, claim_line_id: Int) -> List<(Int, Int)> {
  @portions
    .filter(portion => portion.claim_line_id == claim_line_id)
    .map(portion => (portion.line_id, portion.minutes))
}

fn Books.awaits_repayment(self, outing_id: Int, person: Int) -> Bool {
  @claim_lines.any(line => {
    line.outing_id == outing_id and line.participant_id == person and line.status == :repayment_due
  })
}

// Puts one person's claim right, and returns the outcome. A new line gets the id `id`.
fn Books.put_right(edit self, id: Int, outing_id: Int, person: Int, was_claimed: Bool) -> Text {
  if versions(self, outing_id, person) == 0 {
    if was_claimed { @add_version(id, outing_id, person) }
    return if versions(self, outing_id, person) == 0 { "none" } else { "claimed" }
  }

  at = @claim_lines.find_last_where(
    line => line.outing_id == outing_id and line.participant_id == person
  ) else panic("they have a version")
  if @claim_lines[at].status == :withdrawn and @claim_lines[at].withdrawal_reason == by_approval {
    if not @awaits_repayment(outing_id, person) { @add_version(id, outing_id, person) }
    return if @portions_of(id).is_empty() { "none" } else { "claimed" }
  }

  if not @claim_lines[at].is_live() { return "none" }
  charged = @portions_of(@claim_lines[at].id)
  if @claim_lines[at].status == :paid {
    shares = @fresh_shares().filter(share => share.outing_id == outing_id)
    if charged.all(
      ((line_id, minutes)) => shares.any(
        share => share.line_id == line_id and share.minutes >= minutes
      )
    ) {
      return "none"
    }

    @claim_lines[at].status = :repayment_due
    @claim_lines[at].withdrawal_reason = by_approval
    return "repayment_due"
  }

  var resubmitted = copy self
  resubmitted.claim_lines[at].status = :withdrawn
  resubmitted.add_version(id, outing_id, person)
  if resubmitted.portions_of(id) == charged { return "none" }

  @claim_lines[at].status = :withdrawn
  @claim_lines[at].withdrawal_reason = by_approval
  if not @awaits_repayment(outing_id, person) { @add_version(id, outing_id, person) }
  if @portions_of(id).is_empty() { "withdrawn" } else { "replaced" }
}

// Returns the JSON of the effects. The stored shares have to be those from before the correction.
pub fn put_claims_right(edit rows: Books, outing_id: Int) -> Text {
  was_claimed = rows.claim_lines.any(line => line.outing_id == outing_id and line.is_live())
  (first_id, count, fresh) = (next_id("claim_line"), rows.claim_lines.size, rows.fresh_shares())
  var effects = List<Text>()
  for person in 1..=3 {
    before =
      rows.shares.filter(each => each.outing_id == outing_id and each.participant_id == person)
    after = fresh.filter(each => each.outing_id == outing_id and each.participant_id == person)
    if before == after { continue }

    outcome =
      rows.put_right(first_id + rows.claim_lines.size - count, outing_id, person, was_claimed)
    effects.push(
      json.object()
        .put("participant_id", person)
        .put("minutes_before", before.sum(share => share.minutes))
        .put("minutes_after", after.sum(share => share.minutes))
        .put("outcome", outcome)
        .finish()
    )
  }

  rows.shares = fresh
  "[{effects.join(",")}]"
}
