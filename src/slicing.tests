fn during(start: Minute, end: Minute) -> Span { Span { start, end } }

expect slice([], []).is_empty()

test "an outing is cut at each arrival and departure, in whatever order they were recorded" {
  stays = [
    Stay { participant: 2, span: during(630, 720) },
    Stay { participant: 1, span: during(600, 660) },
  ]

  expect slice([during(660, 700), during(590, 660)], stays) == [
    GroupSlice { span: during(590, 600), workers: 1, participants: [] },
    GroupSlice { span: during(600, 630), workers: 1, participants: [1] },
    GroupSlice { span: during(630, 660), workers: 1, participants: [2, 1] },
    GroupSlice { span: during(660, 700), workers: 1, participants: [2] },
    GroupSlice { span: during(700, 720), workers: 0, participants: [2] },
  ]
}

type Early = Int where 0 <= it < 20

test "each minute that someone is there is in one slice, with those who were there" (
  worked: [(Early, Early)],
  attended: [(Early, Early)],
) {
  shifts = worked.map(((start, more)) => during(start, start + 1 + more))
  var stays = List<Stay>()
  for participant, (start, more) in attended {
    stays.push(Stay { participant, span: during(start, start + 1 + more) })
  }

  slices = slice(shifts, stays)
  for minute in 0..=40 {
    workers = shifts.count(shift => shift.start <= minute < shift.end)
    there = stays.filter(stay => stay.span.start <= minute < stay.span.end)
    found = slices.filter(group => group.span.start <= minute < group.span.end)
    expect found.size == if workers + there.size == 0 { 0 } else { 1 }
    for group in found {
      expect group.workers == workers and group.participants == there.map(stay => stay.participant)
    }
  }
}
