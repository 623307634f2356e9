// Divides each slice of an outing among the people in it, and matches the shares to agreement
// lines.
import big { Integer }
import json { Json }
import sql { Row }
import ./slicing { GroupSlice, Span, Stay, attended_minutes, supplied_minutes }

// How many participants there are for each worker.
pub type GroupSize = Int where 1 <= it <= 200

// The most participants that an outing can have at once.
pub const max_people = 200

// An agreement line that funds the outing's activity on its date.
pub data FundingLine { id: Int, min_group: GroupSize, max_group: GroupSize }
  where min_group <= max_group

pub FundingLine is Row

// All that an outing's charges depend on.
pub data Records {
  planned_group: GroupSize,
  shifts: List<Span>,
  stays: List<Stay>,
  lines: Map<Int, List<FundingLine>>,  // by participant
}

pub fn Records.lines_of(self, participant: Int) -> [FundingLine] {
  // The claims about charges call this too, so they'd miss a slip in it.
  claim if @lines.get(participant) is some(own) { result == own[..] } else { result.is_empty() }

  @lines.get(participant) else []
}

// ## Parts of a minute
// Shares are added up in these, so that cutting an outing into slices doesn't round its minutes
// away. A minute has to divide exactly among any number of people, so it has about 10^89 of them.

pub type Parts = Integer where not it.negative

const one_minute: Integer = least_multiple_of_all_to(max_people)

spec fn parts_per_minute() -> Int { one_minute.value() }

fn least_multiple_of_all_to(last: Size) -> Integer {
  var multiple = Integer.from_int(1)
  for n in 1..=last {
    shared = multiple.magnitude.gcd(big.Nat.from_u64(u64(n)))
    multiple = divide(multiple.mul_int(n), shared.to_integer())
  }

  multiple
}

fn divide(parts: Integer, by: Integer) -> Integer {
  claim by.value() != 0
  claim if parts.value() >= 0 and by.value() > 0 { result.value() == parts.value() / by.value() }

  (parts.div_rem_floor(by) else panic("nothing is shared among nobody")).quotient
}

// Returns `minutes / among`, in parts.
fn parts_for_each(minutes: Size, among: Size) -> Parts {
  require among >= 1

  claim result.value() == minutes * parts_per_minute() / among
  claim if among <= max_people { result.value() * among == minutes * parts_per_minute() }

  prove every n in 1..=max_people { parts_per_minute() % n == 0 }
  prove if among <= max_people {
    minutes * parts_per_minute() == minutes * (parts_per_minute() / among) * among
  }

  divide(one_minute.mul_int(minutes), Integer.from_int(among))
}

// Rounds down.
pub fn whole_minutes(parts: Parts) -> Int {
  claim result * parts_per_minute() <= parts.value() < (result + 1) * parts_per_minute()

  divide(parts, one_minute).to_int() else panic("an outing is 36 hours at most")
}

// ## A slice

pub type Basis =
  | equal_share
  | capped  // The group was smaller than the line permits.
  | no_worker
  | no_agreement
  | group_too_large

pub Basis is Json

pub data Share { basis: Basis, line_id: Int? = none, parts: Parts = Integer.from_int(0) }

spec fn FundingLine.permits(self, size: Int) -> Bool { @min_group <= size <= @max_group }

spec fn none_permits(lines: [FundingLine], least: Int, below: Int) -> Bool {
  every size in least..below {
    not any line in lines { line.permits(size) }
  }
}

// No size of group is permitted by two of the lines. The database refuses any that overlap.
spec fn are_apart(lines: [FundingLine]) -> Bool {
  every a in lines {
    every b in lines {
      a == b or a.max_group < b.min_group or b.max_group < a.min_group
    }
  }
}

// The person has agreed to pay for at most one worker divided by `smallest`, since none of their
// lines for the planned size or above permits a smaller group.
spec fn has_agreed(lines: [FundingLine], planned_group: Int, smallest: Int) -> Bool {
  every line in lines { line.max_group < planned_group or smallest <= line.min_group }
}

// So their line for the planned size sets their agreed share, and failing that, their next line for
// larger groups does.
pub proof fn sets_agreed_share(line: FundingLine, lines: [FundingLine], planned_group: Int) {
  require lines.has(line), are_apart(lines)

  claim if line.permits(planned_group) { has_agreed(lines, planned_group, line.min_group) }
  claim if none_permits(lines, planned_group, line.min_group) {
    has_agreed(lines, planned_group, line.min_group)
  }

  prove every other in lines {
    other.max_group < planned_group or other.permits(max(planned_group, other.min_group))
  }
}

// One of the lines has this id, and is for the planned size or above.
spec fn can_charge(lines: [FundingLine], planned_group: Int, line_id: Int) -> Bool {
  any line in lines { line.id == line_id and planned_group <= line.max_group }
}

// Returns the line that permits a group of this size, or failing that the next for larger groups.
fn line_for(size: Int, lines: [FundingLine]) -> FundingLine? {
  claim (result is none) == every line in lines { line.max_group < size }
  claim if result is some(found) {
    lines.has(found) and size <= found.max_group and every line in lines {
      if size <= line.max_group { found.max_group <= line.max_group }
    }
  }

  lines.filter(line => size <= line.max_group).min_by(line => line.max_group)
}

// Returns the share of one of the group's participants, given that person's lines.
pub fn share(group: GroupSlice, planned_group: GroupSize, lines: [FundingLine]) -> Share {
  require not group.participants.is_empty()

  // Nobody pays for more than an equal share of the workers, or more than their agreed share.
  claim result.parts.value() * group.participants.size <= group.supplied() * parts_per_minute()
  claim every smallest: GroupSize {
    if has_agreed(lines, planned_group, smallest) {
      result.parts.value() * smallest <= group.span.minutes() * parts_per_minute()
    }
  }

  // A share only goes to one of their own lines, and never in a larger group than that permits.
  // Nor is it more than they'd pay in that line's smallest group.
  claim if result.line_id is some(id) {
    can_charge(lines, planned_group, id) and any line in lines {
      line.id == id
        and group.participants.size <= line.max_group * group.workers
        and result.parts.value() * line.min_group <= group.span.minutes() * parts_per_minute()
    }
  }

  // Nothing is rounded off. It's exactly an equal share, or what they'd pay in that smallest group.
  claim if result.line_id is some(id) and group.participants.size <= max_people {
    result.parts.value() * group.participants.size == group.supplied() * parts_per_minute()
      or any line in lines {
        line.id == id
          and result.parts.value() * line.min_group == group.span.minutes() * parts_per_minute()
      }
  }

  // It's charged to a line whenever they have one for a group as large as this and as planned.
  claim (result.line_id is not none) == any line in lines {
    planned_group <= line.max_group and group.participants.size <= line.max_group * group.workers
  }

  // While their agreed line permits the group's size, they pay exactly an equal share on that line.
  claim every line in lines {
    if are_apart(lines)
        and group.participants.size <= max_people
        and line.permits(planned_group)
        and line.min_group * group.workers
          <= group.participants.size
          <= line.max_group * group.workers {
      result.line_id == line.id
        and result.parts.value() * group.participants.size == group.supplied() * parts_per_minute()
    }
  }

  if group.workers == 0 { return Share { basis: :no_worker } }
  if lines.is_empty() { return Share { basis: :no_agreement } }

  // A group that has shrunk is still matched as it was planned. Otherwise whoever stays to the end
  // would be moved to their one-to-one line, and pay for the whole worker.
  size = max(planned_group, group.participants.size.ceil_div(group.workers))
  line = line_for(size, lines) else return Share { basis: :group_too_large }

  if group.participants.size < line.min_group * group.workers {
    cap = parts_for_each(group.span.minutes(), among: line.min_group)
    return Share { basis: :capped, line_id: line.id, parts: cap }
  }

  equal = parts_for_each(group.span.minutes() * group.workers, among: group.participants.size)
  spec one_worker = group.span.minutes() * parts_per_minute()
  prove equal.value() * line.min_group <= one_worker by {
    prove equal.value() * line.min_group * group.workers <= one_worker * group.workers
  }

  Share { basis: :equal_share, line_id: line.id, parts: equal }
}

// ## An outing

pub data Charge { participant_id: Int, line_id: Int, minutes: Int }

// Everyone in the slice has a line that permits both the planned size and the actual one.
spec fn is_as_agreed(group: GroupSlice, records: Records) -> Bool {
  size = group.participants.size
  1 <= size <= max_people and every who in group.participants {
    are_apart(records.lines_of(who)) and any line in records.lines_of(who) {
      line.permits(records.planned_group)
        and line.min_group * group.workers <= size <= line.max_group * group.workers
    }
  }
}

spec fn supplied_as_agreed(slices: [GroupSlice], records: Records) -> Int {
  slices.sum(group => if is_as_agreed(group, records) { group.supplied() } else { 0 })
}

// Returns the total for each agreement line, rounded down. The provider bears the fractions.
pub fn charges(records: Records) -> List<Charge> {
  // The minutes charged to participants never exceed the minutes that workers supplied.
  claim result.sum(charge => charge.minutes) <= supplied_minutes(records.shifts)

  // Of what workers supplied while the group was as everyone agreed, the provider bears less than a
  // minute for each charge.
  claim supplied_as_agreed(slicing.slice(records.shifts, records.stays), records)
    < result.sum(charge => charge.minutes) + max(result.size, 1)

  // Whoever else comes or goes, nobody pays more than their agreed share of the time they attended.
  claim every who: Int, smallest: GroupSize {
    if has_agreed(records.lines_of(who), records.planned_group, smallest) {
      charged_to(result, who) * smallest <= attended_minutes(records.stays, who)
    }
  }

  // Nobody is charged on another's line, or on one for smaller groups than were planned. So someone
  // who has no other line isn't charged at all.
  claim every charge in result {
    can_charge(records.lines_of(charge.participant_id), records.planned_group, charge.line_id)
  }

  var totals: Totals = Map()
  slices = slicing.slice(records.shifts, records.stays)
  for at, group in slices {
    invariant are_on_own_lines(totals, records)
    invariant supplied_as_agreed(slices[..at], records) * parts_per_minute() <= all_parts(totals)
    invariant all_parts(totals) <= slices[..at].sum(each => each.supplied()) * parts_per_minute()
    invariant every who: Int, smallest: GroupSize {
      if has_agreed(records.lines_of(who), records.planned_group, smallest) {
        parts_of(totals, who) * smallest
          <= slices[..at].sum(each => each.attended(who)) * parts_per_minute()
      }
    }

    add_shares(edit totals, group, records)
  }

  round_down(totals)
}

data Payer { participant_id: Int, line_id: Int }
type Totals = Map<Payer, Parts>

spec fn all_parts(totals: Totals) -> Int { totals.entry_list().sum(total => total.value.value()) }

spec fn parts_of(totals: Totals, who: Int) -> Int {
  totals.entry_list()
    .sum(total => if total.key.participant_id == who { total.value.value() } else { 0 })
}

spec fn charged_to(found: [Charge], who: Int) -> Int {
  found.sum(charge => if charge.participant_id == who { charge.minutes } else { 0 })
}

spec fn are_on_own_lines(totals: Totals, records: Records) -> Bool {
  every payer, _ in totals {
    can_charge(records.lines_of(payer.participant_id), records.planned_group, payer.line_id)
  }
}

fn add_shares(edit totals: Totals, group: GroupSlice, records: Records) {
  claim if are_on_own_lines(old totals, records) { are_on_own_lines(totals, records) }
  claim all_parts(totals) - all_parts(old totals) <= group.supplied() * parts_per_minute()
  claim all_parts(old totals) <= all_parts(totals)
  claim if is_as_agreed(group, records) {
    all_parts(totals) - all_parts(old totals) == group.supplied() * parts_per_minute()
  }

  claim every who: Int, smallest: GroupSize {
    if has_agreed(records.lines_of(who), records.planned_group, smallest) {
      (parts_of(totals, who) - parts_of(old totals, who)) * smallest
        <= group.attended(who) * parts_per_minute()
    }
  }

  for at, participant in group.participants {
    invariant if are_on_own_lines(old totals, records) { are_on_own_lines(totals, records) }
    invariant (all_parts(totals) - all_parts(old totals)) * group.participants.size
      <= at * group.supplied() * parts_per_minute()
    invariant all_parts(old totals) <= all_parts(totals)
    invariant if is_as_agreed(group, records) {
      (all_parts(totals) - all_parts(old totals)) * group.participants.size
        == at * group.supplied() * parts_per_minute()
    }

    invariant every who: Int, smallest: GroupSize {
      if has_agreed(records.lines_of(who), records.planned_group, smallest) {
        (parts_of(totals, who) - parts_of(old totals, who)) * smallest
          <= group.span.minutes() * group.participants[..at].count(each => each == who)
            * parts_per_minute()
      }
    }

    theirs = share(group, records.planned_group, records.lines_of(participant))
    if theirs.line_id is some(line_id) {
      add_parts(edit totals, participant, line_id, theirs.parts)
    }
  }
}

fn add_parts(edit totals: Totals, participant_id: Int, line_id: Int, parts: Parts) {
  claim all_parts(totals) == all_parts(old totals) + parts.value()
  claim every who: Int {
    parts_of(totals, who)
      == parts_of(old totals, who) + if who == participant_id { parts.value() } else { 0 }
  }

  edit total = totals.get_or_insert(Payer { participant_id, line_id }, Integer.from_int(0))
  total = total.add(parts)
}

fn round_down(totals: Totals) -> List<Charge> {
  claim every charge in result {
    totals.has(Payer { participant_id: charge.participant_id, line_id: charge.line_id })
  }

  claim result.sum(charge => charge.minutes) * parts_per_minute() <= all_parts(totals)
  claim all_parts(totals)
    < (result.sum(charge => charge.minutes) + max(result.size, 1)) * parts_per_minute()
  claim every who: Int {
    charged_to(result, who) * parts_per_minute() <= parts_of(totals, who)
  }

  entries = totals.entry_list()
  var found = List<Charge>()
  for at, total in entries {
    invariant entries[..at].sum(each => each.value.value()) + found.size
      <= (found.sum(charge => charge.minutes) + found.size) * parts_per_minute()
    invariant found.sum(charge => charge.minutes) * parts_per_minute()
      <= entries[..at].sum(each => each.value.value())
    invariant every who: Int {
      charged_to(found, who) * parts_per_minute()
        <= entries[..at].sum(each => if each.key.participant_id == who {
          each.value.value()
        } else {
          0
        })
    }

    found.push(Charge {
      participant_id: total.key.participant_id,
      line_id: total.key.line_id,
      minutes: whole_minutes(total.value),
    })
  }

  found
}
