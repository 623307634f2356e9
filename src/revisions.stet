// A revision changes many of a timesheet's records together, for an approval or a move. It's worked
// out in full before any of it is saved.
import error
import sql
import server/db { Tx }
import ./access { Coordinator }
import ./changes { Change, Changed }
import ./timesheets { Entry, Times, Timesheet }

// What becomes of an outing's shifts, or of its attendance. A record that's changed is both removed
// and written.
type Edits { kept: List<Entry>, removed: List<Int> = [], written: List<Entry> = [] }

fn Edits.result(self) -> List<Entry> { @kept + @written }

fn Edits.add(edit self, outing_id: Int, person: Int, starts_at: Moment, ends_at: Moment) {
  @written.push(Entry { id: none, outing_id, person, starts_at, ends_at })
}

fn Edits.remove(edit self, id: Int, was: Times) -> Entry {
  at = @kept.find_where(
    each => each.id == id and each.starts_at == was.starts_at and each.ends_at == was.ends_at
  ) else fail error.conflict("A record has changed since this was proposed.", code: "stale")
  @removed.push(id)
  @kept.remove(at)
}

fn Edits.change(edit self, new: Changed) {
  current = @remove(new.id, new.was)
  @written.push(Entry { ..current, starts_at: new.starts_at, ends_at: new.ends_at })
}

pub type Revision { shifts: Edits, attendance: Edits }

pub fn Revision.result(self) -> Timesheet {
  Timesheet { shifts: @shifts.result(), attendance: @attendance.result() }
}

// Fails with 409 unless all of the changes can be made together. It writes nothing.
pub fn revise(
  coordinator: Coordinator,
  edit tx: Tx,
  outing_id: Int,
  changes: [Change],
) -> Revision {
  current = timesheets.load(coordinator, edit tx, outing_id)
  var shifts = Edits { kept: current.shifts }, attendance = Edits { kept: current.attendance }
  for change in changes {
    match change {
      :add_shift(new) => shifts.add(outing_id, new.worker_id, new.starts_at, new.ends_at)
      :change_shift(new) => shifts.change(new)
      :remove_shift(named) => _ = shifts.remove(named.id, named.was)
      :add_attendance(new) =>
        attendance.add(outing_id, new.participant_id, new.starts_at, new.ends_at)
      :change_attendance(new) => attendance.change(new)
      :remove_attendance(named) => _ = attendance.remove(named.id, named.was)
    }
  }

  all_shifts = timesheets.shift_entries(access.everyones_shifts(coordinator))
  all_attendance = timesheets.attendance_entries(access.everyones_attendance(coordinator))
  check_apart(edit tx, all_shifts, outing_id, shifts)
  check_apart(edit tx, all_attendance, outing_id, attendance)
  if shifts.result().size > timesheets.max_shifts
      or attendance.result().size > timesheets.max_attendance {
    fail timesheets.outing_full()
  }

  Revision { shifts, attendance }
}

fn overlap(a: Entry, b: Entry) -> Bool {
  a.person == b.person and a.starts_at < b.ends_at and b.starts_at < a.ends_at
}

// The database refuses an overlap too, but only once it's written.
fn check_apart(edit tx: Tx, recorded: sql.Rows<Entry>, outing_id: Int, edits: Edits) {
  for at, entry in edits.written {
    if edits.kept.any(other => overlap(entry, other))
        or edits.written[..at].any(other => overlap(entry, other)) {
      fail timesheets.overlap()
    }
  }

  people = edits.written.map(entry => entry.person)
  starts = edits.written.map(entry => entry.starts_at)
  ends = edits.written.map(entry => entry.ends_at)

  // This is worded as the constraints are, so that it can use their indexes.
  elsewhere = tx.one<Int>("""
    select other.outing_id
    from unnest({people}::bigint[], {starts}::timestamptz[], {ends}::timestamptz[])
      as entry (person, starts_at, ends_at)
    join {recorded} other
      on int8range(other.person, other.person, '[]') && int8range(entry.person, entry.person, '[]')
        and tstzrange(other.starts_at, other.ends_at) && tstzrange(entry.starts_at, entry.ends_at)
    where other.outing_id <> {outing_id} limit 1
    """)
  if elsewhere is not none { fail timesheets.overlap() }
}

// Gives every record of a timesheet the times that it has in `retimed`. It checks nothing.
pub fn retime(retimed: Timesheet) -> Revision {
  Revision { shifts: rewritten(retimed.shifts), attendance: rewritten(retimed.attendance) }
}

fn rewritten(entries: [Entry]) -> Edits {
  removed = entries.map(entry => entry.id else panic("it was read from the database"))
  Edits { kept: [], removed, written: entries }
}

// The database looks for overlaps after each row, so records can't be changed where they are, or
// two couldn't trade times. They're all deleted first, and are then put back under the same ids.
pub fn Revision.save(self, coordinator: Coordinator, edit tx: Tx) {
  shifts = access.shifts_to_revise(coordinator)
  tx.execute("delete from {shifts} where id = any({@shifts.removed})")
  for entry in @shifts.written {
    tx.execute("""
      insert into {shifts} (id, outing_id, worker_id, starts_at, ends_at)
      values (coalesce({entry.id}, nextval('shift_id_seq')),
        {entry.outing_id}, {entry.person}, {entry.starts_at}, {entry.ends_at})
      """)
  }

  attendance = access.attendance_to_revise(coordinator)
  tx.execute("delete from {attendance} where id = any({@attendance.removed})")
  for entry in @attendance.written {
    tx.execute("""
      insert into {attendance} (id, outing_id, participant_id, starts_at, ends_at)
      values (coalesce({entry.id}, nextval('attendance_id_seq')),
        {entry.outing_id}, {entry.person}, {entry.starts_at}, {entry.ends_at})
      """)
  }
}
