import ./model

fn during(start: Int, end: Int) -> Span { Span { start, end } }

// Participants are numbered from 1, and each has a line for each range of sizes. Participant 2's
// lines are 20, 21 and so on.
fn outing(
  planned_group: Int,
  sizes: [(Int, Int)],
  shifts: [(Int, Int)],
  stays: [(Int, Int)],
) -> Records {
  var records = Records {
    planned_group,
    shifts: shifts.map(((start, end)) => during(start, end)),
    stays: [],
    lines: Map(),
  }

  for at, (start, end) in stays {
    participant = at + 1
    records.stays.push(Stay { participant, span: during(start, end) })
    for index, (min_group, max_group) in sizes {
      line = FundingLine { id: participant * 10 + index, min_group, max_group }
      records.lines.get_or_insert(participant, []).push(line)
    }
  }

  records
}

fn minutes_by_line(records: Records) -> List<(Int, Int)> {
  charges(records).map(charge => (charge.line_id, charge.minutes)).sorted()
}

test "a share follows the group while its size is permitted" {
  records = outing(3, [(2, 4)], [(0, 120)], [(0, 120), (0, 120), (0, 60)])
  expect minutes_by_line(records) == [(10, 50), (20, 50), (30, 20)]
}

test "whoever is left alone pays their agreed share, even if they have a one-to-one line" {
  records = outing(3, [(1, 1), (3, 3)], [(0, 180)], [(0, 180), (0, 60), (0, 60)])
  expect minutes_by_line(records) == [(11, 60), (21, 20), (31, 20)]
}

test "without a line for the planned size, the next for larger groups sets the agreed share" {
  (shifts, stays) = ([(0, 120)], [(0, 120), (0, 60)])
  expect minutes_by_line(outing(2, [(6, 8), (1, 1), (4, 5)], shifts, stays)) == [(12, 30), (22, 15)]
  expect minutes_by_line(outing(2, [(1, 1)], shifts, stays)).is_empty()
}

test "when a worker leaves, the larger group goes to the line that permits it, or is free" {
  (shifts, stays) = ([(0, 120), (0, 60)], [(0, 120); 4])
  expect minutes_by_line(outing(2, [(2, 2), (3, 4)], shifts, stays))[..2] == [(10, 30), (11, 15)]
  expect minutes_by_line(outing(2, [(2, 3)], shifts, stays))[..2] == [(10, 30), (20, 30)]
}

test "five people with two workers are charged as a group of three" {
  records = outing(2, [(2, 2), (3, 3)], [(0, 60); 2], [(0, 60); 5])
  expect minutes_by_line(records)[0] == (11, 20)
}

test "time without a worker or an agreement is free" {
  expect minutes_by_line(outing(1, [(1, 1)], [(30, 90)], [(0, 60)])) == [(10, 30)]
  expect minutes_by_line(outing(1, [], [(0, 60)], [(0, 60)])).is_empty()
}

test "minutes are rounded down once, however many slices they come from" {
  handovers = List.filled_by(20, minute => (minute, minute + 1))
  expect minutes_by_line(outing(3, [(3, 3)], handovers, [(0, 20); 3]))
    == [(10, 6), (20, 6), (30, 6)]
}

test "a handover between workers costs a large group none of its minutes" {
  shifts = List.filled(5, (0, 100)) + [(0, 33), (33, 100)]
  expect charges(outing(4, [(2, 8)], shifts, [(0, 100); 25])).map(charge => charge.minutes)
    == List.filled(25, 24)
}

test "someone who leaves and comes back is charged for both stays, by their own agreement" {
  var records = outing(3, [(2, 4)], [(0, 180)], [(0, 180), (0, 60)])
  records.stays.push(Stay { participant: 2, span: during(120, 180) })
  records.lines[1] = [FundingLine { id: 10, min_group: 3, max_group: 3 }]
  expect minutes_by_line(records) == [(10, 60), (20, 60)]
}

type Early = Int where 0 <= it < 30
type Few = Int where 1 <= it <= 6

// The group sizes of each of their lines, and how long they're away and then there, for each stay.
data Person { ranges: List<(Few, Few)>, visits: List<(Early, Early)> }

// Their lines and their stays don't overlap, since the database refuses any that do.
fn Records.add_person(edit self, participant: Int, person: Person) {
  for index, (a, b) in person.ranges.first_items(10) {
    line = FundingLine { id: participant * 10 + index, min_group: min(a, b), max_group: max(a, b) }
    edit lines = @lines.get_or_insert(participant, [])
    if lines.all(other => line.max_group < other.min_group or other.max_group < line.min_group) {
      lines.push(line)
    }
  }

  var left = 0
  for (away, more) in person.visits.first_items(4) {
    span = during(left + away, left + away + 1 + more)
    @stays.push(Stay { participant, span })
    left = span.end
  }
}

test "charges match a minute-by-minute model" (
  planned_group: Few,
  worked: [(Early, Early)],
  people: [Person],
) {
  shifts = worked.first_items(4).map(((start, more)) => (Int(start), start + 1 + 4 * more))
  var records = outing(planned_group, [], shifts, [])
  for at, person in people.first_items(8) { records.add_person(at + 1, person) }

  expect minutes_by_line(records) == model.minute_by_minute(records)
  expect charges(records).all(charge => charge.participant_id == charge.line_id / 10)
}

test "a share that comes to whole minutes is charged in full, in a group of any size" {
  size = each(2..=200)
  with_handover = [(0, 1), (1, size)]
  expect minutes_by_line(outing(1, [(1, 200)], with_handover, List.filled(size, (0, size))))
    == List.filled_by(size, at => (10 * (at + 1), 1))
  expect minutes_by_line(outing(1, [(size, size)], with_handover, [(0, size)])) == [(10, 1)]
}

// Most stay for a minute for each person, so that their totals are often whole, or only just short.
test "a crowd's charges match the model too" (
  size: GroupSize,
  min_group: GroupSize,
  workers: Few,
  handovers: [Early],
  leave_at: [Early],
) {
  var shifts = List.filled(workers, (0, Int(size)))
  for minute in handovers.first_items(4) {
    shifts.extend([(0, minute + 1), (minute + 1, size + 30)])
  }

  stays = List.filled_by(
    size,
    at => (0, if at < min(leave_at.size, 4) { leave_at[at] + 1 } else { size }),
  )
  records = outing(1, [(min_group, 200)], shifts, stays)
  expect minutes_by_line(records) == model.minute_by_minute(records)
}
