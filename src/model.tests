// What an outing charges, worked out slowly from the rules in NOTES.md. It calls none of the code
// that it's compared with.
import big { Integer }
import ./sharing { Records }

// Numerators, by their denominators.
type Fractions = Map<Int, Int>

// Returns the minutes for each agreement line that someone's time goes to, in order of id. It walks
// through the day a minute at a time.
pub fn minute_by_minute(records: Records) -> List<(Int, Int)> {
  var owed = Map<Int, Fractions>()
  for minute in 0..(records.stays.map(stay => stay.span.end).max() else 0) {
    workers = records.shifts.count(shift => shift.start <= minute < shift.end)
    there = records.stays.filter(stay => stay.span.start <= minute < stay.span.end)
    for stay in there {
      lines = records.lines.get(stay.participant) else continue
      for line in lines.sorted_by(each => each.min_group) {
        if line.max_group < records.planned_group or line.max_group * workers < there.size {
          continue
        }

        edit fractions = owed.get_or_insert(line.id, Map())
        if there.size < line.min_group * workers {
          fractions.get_or_insert(line.min_group, 0) += 1
        } else {
          fractions.get_or_insert(there.size, 0) += workers
        }

        break
      }
    }
  }

  owed.map((id, fractions) => (id, whole_part_of_sum(fractions))).sorted()
}

fn whole_part_of_sum(fractions: Fractions) -> Int {
  var above = Integer.from_int(0), below = Integer.from_int(1)
  for denominator, numerator in fractions {
    above = above.mul_int(denominator).add(below.mul_int(numerator))
    below = below.mul_int(denominator)
  }

  above.div_rem_floor(below)?.quotient.to_int() else panic("it's at most the outing's length")
}
