// What an outing charges, worked out slowly from the rules in NOTES.md. It calls none of the code
// that it's compared with.
import ./sharing { Records }

// Returns the minutes for each agreement line that someone's time goes to, in order of id. It walks
// through the day a minute at a time, in 840ths, which groups of up to 8 divide exactly.
pub fn minute_by_minute(records: Records) -> List<(Int, Int)> {
  var owed = Map<Int, Int>()
  for minute in 0..(records.stays.map(stay => stay.span.end).max() else 0) {
    workers = records.shifts.count(shift => shift.start <= minute < shift.end)
    there = records.stays.filter(stay => stay.span.start <= minute < stay.span.end)
    for stay in there {
      lines = records.lines.get(stay.participant) else continue
      for line in lines.sorted_by(each => each.min_group) {
        if line.max_group < records.planned_group or line.max_group * workers < there.size {
          continue
        }

        owed.get_or_insert(line.id, 0) += min(840 * workers / there.size, 840 / line.min_group)
        break
      }
    }
  }

  owed.map((id, amount) => (id, amount / 840)).sorted()
}
