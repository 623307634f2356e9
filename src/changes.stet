// The changes that a correction, or a move to another date, makes to an outing's timesheet.
import error
import json { Json }
import sql
import server/db { Tx }
import ./access { Coordinator, User }
import ./calendar
import ./outings { Outing }
import ./participants
import ./timesheets { Entry, NewAttendance, NewShift, Times, Timesheet, check_times }

// ## Proposing

// A change as it's sent.
pub type Asked =
  | add_shift(NewShift)
  | change_shift(NewTimes)
  | remove_shift(Named)
  | add_attendance(NewAttendance)
  | change_attendance(NewTimes)
  | remove_attendance(Named)

pub Asked is Json { tag = :member("action") }

pub data NewTimes { id: Int, starts_at: Moment, ends_at: Moment }
pub data Named { id: Int }

// A change as it's kept and shown.
pub type Change =
  | add_shift(AddedShift)
  | change_shift(Changed)
  | remove_shift(Removed)
  | add_attendance(AddedAttendance)
  | change_attendance(Changed)
  | remove_attendance(Removed)

pub Change is Json { tag = :member("action") }

pub data AddedShift { worker_id: Int, starts_at: Moment, ends_at: Moment }
pub data AddedAttendance { participant_id: Int, starts_at: Moment, ends_at: Moment }
pub data Changed { id: Int, starts_at: Moment, ends_at: Moment, was: Times }
pub data Removed { id: Int, was: Times }

type Record = shift(Int) | attendance(Int)

fn Asked.record(self) -> Record? {
  match self {
    :add_shift(_) | :add_attendance(_) => none
    :change_shift(NewTimes { id, .. }) | :remove_shift(Named { id }) => :shift(id)
    :change_attendance(NewTimes { id, .. }) | :remove_attendance(Named { id }) => :attendance(id)
  }
}

// Gives each change the 400, 403 or 404 that its own route would.
pub fn check(user: User, edit tx: Tx, outing: Outing, asked: [Asked]) -> List<Change> {
  named = asked.filter_map(each => each.record())
  error.check(Set.of(named).size == named.size, "A correction can only name a record once.")

  // A worker can only add a shift of their own.
  adds_shift = asked.any(each => each is :add_shift(_))
  visible = timesheets.visible_to(user, edit tx, outing.id.value)
  shifts = Map.of(visible.shifts, each => (each.id, each.times()))
  attendance = Map.of(visible.attendance, each => (each.id, each.times()))

  asked.map(each => match each {
    :add_shift(new) => {
      worker_id = access.worker_for(user, edit tx, new.worker_id)
      check_times(outing, new.starts_at, new.ends_at)
      Change.add_shift(AddedShift { worker_id, starts_at: new.starts_at, ends_at: new.ends_at })
    }
    :add_attendance(NewAttendance { participant_id, starts_at, ends_at }) => {
      if not adds_shift {
        access.check_may_record_attendance(user, edit tx, outing.id.value)
      }

      participants.check_exists(edit tx, participant_id)
      check_times(outing, starts_at, ends_at)
      Change.add_attendance(AddedAttendance { participant_id, starts_at, ends_at })
    }
    :change_shift(new) => Change.change_shift(changed(outing, shifts, new))
    :change_attendance(new) => Change.change_attendance(changed(outing, attendance, new))
    :remove_shift(Named { id }) => Change.remove_shift(removed(shifts, id))
    :remove_attendance(Named { id }) => Change.remove_attendance(removed(attendance, id))
  })
}

fn changed(outing: Outing, recorded: Map<Int, Times>, new: NewTimes) -> Changed {
  was = error.found(copy recorded.get(new.id))
  check_times(outing, new.starts_at, new.ends_at)
  Changed { id: new.id, starts_at: new.starts_at, ends_at: new.ends_at, was }
}

fn removed(recorded: Map<Int, Times>, id: Int) -> Removed {
  Removed { id, was: error.found(copy recorded.get(id)) }
}

// ## Working out the resulting timesheet

// What becomes of an outing's shifts, or of its attendance. A record that's changed is both removed
// and written.
type Edits { kept: List<Entry>, removed: List<Int> = [], written: List<Entry> = [] }

fn Edits.result(self) -> List<Entry> { @kept + @written }

fn Edits.add(edit self, outing_id: Int, person: Int, starts_at: Moment, ends_at: Moment) {
  @written.push(Entry { id: none, outing_id, person, starts_at, ends_at })
}

fn Edits.remove(edit self, id: Int, was: Times) -> Entry {
  at = @kept.find_where(
    each => each.id == id and each.starts_at == was.starts_at and each.ends_at == was.ends_at
  ) else fail error.conflict("A record has changed since this was proposed.", code: "stale")
  @removed.push(id)
  @kept.remove(at)
}

fn Edits.change(edit self, new: Changed) {
  current = @remove(new.id, new.was)
  @written.push(Entry { ..current, starts_at: new.starts_at, ends_at: new.ends_at })
}

pub type Revision { shifts: Edits, attendance: Edits }

pub fn Revision.result(self) -> Timesheet {
  Timesheet { shifts: @shifts.result(), attendance: @attendance.result() }
}

// Fails with 409 unless all of the changes can be made together. It writes nothing.
pub fn revise(
  coordinator: Coordinator,
  edit tx: Tx,
  outing_id: Int,
  changes: [Change],
) -> Revision {
  current = timesheets.load(coordinator, edit tx, outing_id)
  var shifts = Edits { kept: current.shifts }, attendance = Edits { kept: current.attendance }
  for change in changes {
    match change {
      :add_shift(new) => shifts.add(outing_id, new.worker_id, new.starts_at, new.ends_at)
      :change_shift(new) => shifts.change(new)
      :remove_shift(named) => _ = shifts.remove(named.id, named.was)
      :add_attendance(new) => attendance.add(outing_id, new.participant_id, new.starts_at, new.ends_at)
      :change_attendance(new) => attendance.change(new)
      :remove_attendance(named) => _ = attendance.remove(named.id, named.was)
    }
  }

  all_shifts = timesheets.shift_entries(access.everyones_shifts(coordinator))
  all_attendance = timesheets.attendance_entries(access.everyones_attendance(coordinator))
  check_apart(edit tx, all_shifts, outing_id, shifts)
  check_apart(edit tx, all_attendance, outing_id, attendance)
  if shifts.result().size > timesheets.max_shifts
      or attendance.result().size > timesheets.max_attendance {
    fail timesheets.outing_full()
  }

  Revision { shifts, attendance }
}

fn overlap(a: Entry, b: Entry) -> Bool {
  a.person == b.person and a.starts_at < b.ends_at and b.starts_at < a.ends_at
}

// The database refuses an overlap too, but only once it's written.
fn check_apart(edit tx: Tx, recorded: sql.Rows<Entry>, outing_id: Int, edits: Edits) {
  for at, entry in edits.written {
    if edits.kept.any(other => overlap(entry, other))
        or edits.written[..at].any(other => overlap(entry, other)) {
      fail timesheets.overlap()
    }
  }

  people = edits.written.map(entry => entry.person)
  starts = edits.written.map(entry => entry.starts_at)
  ends = edits.written.map(entry => entry.ends_at)

  // This is worded as the constraints are, so that it can use their indexes.
  elsewhere = tx.one<Int>("""
    select other.outing_id
    from unnest({people}::bigint[], {starts}::timestamptz[], {ends}::timestamptz[])
      as entry (person, starts_at, ends_at)
    join {recorded} other
      on int8range(other.person, other.person, '[]') && int8range(entry.person, entry.person, '[]')
        and tstzrange(other.starts_at, other.ends_at) && tstzrange(entry.starts_at, entry.ends_at)
    where other.outing_id <> {outing_id} limit 1
    """)
  if elsewhere is not none { fail timesheets.overlap() }
}

// ## Moving

// Moves every record of an outing whose date has just moved by `days`. Nothing is written until all
// of the times have passed their checks, and the database then refuses any overlap.
pub fn move_timesheet(coordinator: Coordinator, edit tx: Tx, moved: Outing, days: Int) {
  current = timesheets.load(coordinator, edit tx, moved.id.value)
  shifts = rewritten(current.shifts.map(entry => moved_entry(entry, moved, days)))
  attendance = rewritten(current.attendance.map(entry => moved_entry(entry, moved, days)))
  Revision { shifts, attendance }.save(coordinator, edit tx)
}

fn rewritten(entries: [Entry]) -> Edits {
  removed = entries.map(entry => entry.id else panic("it was read from the database"))
  Edits { kept: [], removed, written: entries }
}

fn moved_entry(entry: Entry, outing: Outing, days: Int) -> Entry {
  (starts_at, ends_at) = (moved_time(entry.starts_at, days), moved_time(entry.ends_at, days))
  check_times(outing, starts_at, ends_at, future_code: "bad_times")
  Entry { ..entry, starts_at, ends_at }
}

fn moved_time(at: Moment, days: Int) -> Moment {
  calendar.days_later(at, days) else fail error.bad_request(
    "The clocks skip or repeat one of the outing's times on that date.",
    code: "bad_times",
  )
}

// ## Saving

// The database looks for overlaps after each row, so records can't be changed where they are, or
// two couldn't trade times. They're all deleted first, and are then put back under the same ids.
pub fn Revision.save(self, coordinator: Coordinator, edit tx: Tx) {
  shifts = access.shifts_to_correct(coordinator)
  tx.execute("delete from {shifts} where id = any({@shifts.removed})")
  for entry in @shifts.written {
    tx.execute("""
      insert into {shifts} (id, outing_id, worker_id, starts_at, ends_at)
      values (coalesce({entry.id}, nextval('shift_id_seq')),
        {entry.outing_id}, {entry.person}, {entry.starts_at}, {entry.ends_at})
      """)
  }

  attendance = access.attendance_to_correct(coordinator)
  tx.execute("delete from {attendance} where id = any({@attendance.removed})")
  for entry in @attendance.written {
    tx.execute("""
      insert into {attendance} (id, outing_id, participant_id, starts_at, ends_at)
      values (coalesce({entry.id}, nextval('attendance_id_seq')),
        {entry.outing_id}, {entry.person}, {entry.starts_at}, {entry.ends_at})
      """)
  }
}
