// Cuts an outing wherever someone comes or goes. A time here is a count of minutes from the start
// of the outing's day.

// An outing may run on until about noon of the next day.
pub const last_minute = 36 * 60

pub type Minute = Int where 0 <= it <= last_minute

// It includes its start and not its end, so two spans that only touch share no time.
pub data Span { start: Minute, end: Minute } where start < end

pub fn Span.minutes(self) -> Int { @end - @start }

fn Span.covers(self, other: Span) -> Bool { @start <= other.start and other.end <= @end }

// Someone who leaves and comes back has several stays.
pub data Stay { participant: Int, span: Span }

// A stretch of time in which nobody comes or goes.
pub data GroupSlice { span: Span, workers: Size, participants: List<Int> }

pub spec fn supplied_minutes(shifts: [Span]) -> Int { shifts.sum(shift => shift.end - shift.start) }

pub spec fn attended_minutes(stays: [Stay], who: Int) -> Int {
  stays.sum(stay => if stay.participant == who { stay.span.end - stay.span.start } else { 0 })
}

pub spec fn GroupSlice.supplied(self) -> Int { (@span.end - @span.start) * @workers }

pub spec fn GroupSlice.attended(self, who: Int) -> Int {
  (@span.end - @span.start) * @participants.count(participant => participant == who)
}

spec fn GroupSlice.is_recorded_in(self, shifts: [Span], stays: [Stay]) -> Bool {
  @workers == shifts.count(shift => shift.start <= @span.start and @span.end <= shift.end)
    and every who: Int {
      @participants.count(participant => participant == who) == stays.count(
        stay => stay.span.start <= @span.start
          and @span.end <= stay.span.end
          and stay.participant == who
      )
    }
}

// Returns the slices in order of time, leaving out those in which nobody is there.
pub fn slice(shifts: [Span], stays: [Stay]) -> List<GroupSlice> {
  // Slicing neither makes up time nor loses any, for the workers or for any participant.
  claim result.sum(each => each.supplied()) == supplied_minutes(shifts)
  claim every who: Int {
    result.sum(each => each.attended(who)) == attended_minutes(stays, who)
  }

  // A slice has just the workers and the participants who were there throughout it.
  claim every group in result { group.is_recorded_in(shifts, stays) }

  times = changes(shifts, stays)
  var slices = List<GroupSlice>(), start: Minute = 0
  for at, end in times {
    invariant every earlier in 0..at { times[earlier] <= start }
    invariant slices.sum(each => each.supplied()) == supplied_before(shifts, start)
    invariant every who: Int {
      slices.sum(each => each.attended(who)) == attended_before(stays, who, start)
    }

    if end <= start { continue }  // Several people came or went at once.

    span = Span { start, end }
    group = group_during(span, shifts, stays)

    // Nobody comes or goes partway through the span.
    prove every time in times { time <= start or end <= time }
    proof supply_grows(shifts, span)
    prove every who: Int {
      attended_before(stays, who, start) + group.attended(who) == attended_before(stays, who, end)
    } by {
      attendance_grows(stays, who, span)
    }

    if group.workers > 0 or not group.participants.is_empty() { slices.push(group) }
    start = end
  }

  slices
}

fn changes(shifts: [Span], stays: [Stay]) -> List<Minute> {
  claim result.is_sorted()
  claim every shift in shifts { result.has(shift.start) and result.has(shift.end) }
  claim every stay in stays { result.has(stay.span.start) and result.has(stay.span.end) }

  var times = List<Minute>()
  for shift in shifts { times.extend([shift.start, shift.end]) }
  for stay in stays { times.extend([stay.span.start, stay.span.end]) }
  times.sort()
  times
}

fn group_during(span: Span, shifts: [Span], stays: [Stay]) -> GroupSlice {
  claim result.is_recorded_in(shifts, stays)
  claim result.supplied() == span.minutes() * shifts.count(shift => shift.covers(span))
  claim every who: Int {
    result.attended(who) == span.minutes() * stays_covering(stays, who, span)
  }

  GroupSlice {
    span,
    workers: shifts.count(shift => shift.covers(span)),
    participants: stays.filter(stay => stay.span.covers(span)).map(stay => stay.participant),
  }
}

// ## Proof

spec fn minutes_before(span: Span, time: Int) -> Int { max(min(time, span.end) - span.start, 0) }

spec fn supplied_before(shifts: [Span], time: Int) -> Int {
  shifts.sum(shift => minutes_before(shift, time))
}

spec fn attended_before(stays: [Stay], who: Int, time: Int) -> Int {
  stays.sum(stay => if stay.participant == who { minutes_before(stay.span, time) } else { 0 })
}

spec fn stays_covering(stays: [Stay], who: Int, span: Span) -> Int {
  stays.count(stay => stay.span.covers(span) and stay.participant == who)
}

// Neither of its ends is partway through `span`.
spec fn Span.is_steady_in(self, span: Span) -> Bool {
  not (span.start < @start < span.end) and not (span.start < @end < span.end)
}

proof fn supply_grows(shifts: [Span], span: Span) {
  require every shift in shifts { shift.is_steady_in(span) }

  claim supplied_before(shifts, span.start)
      + span.minutes() * shifts.count(shift => shift.covers(span))
    == supplied_before(shifts, span.end)

  if not shifts.is_empty() { supply_grows(shifts[..shifts.size - 1], span) }
}

proof fn attendance_grows(stays: [Stay], who: Int, span: Span) {
  require every stay in stays { stay.span.is_steady_in(span) }

  claim attended_before(stays, who, span.start) + span.minutes() * stays_covering(stays, who, span)
    == attended_before(stays, who, span.end)

  if not stays.is_empty() { attendance_grows(stays[..stays.size - 1], who, span) }
}
