// Who was at an outing, and when: workers' shifts and participants' attendance.
import error
import json { Json }
import sql { Row }
import server/db { Tx }
import server/http { Created }
import server/row
import server/verbs { Verbs }
import ./access { Attendances, Coordinator, Shifts, User }
import ./inputs { NoBody }
import ./outings { Outing }
import ./participants
import ./shares
import ./sharing

pub fn add_routes(edit router: http.Router<Text>) {
  router.query("GET /outings/:id/timesheet", show_timesheet)
  router.change("POST /outings/:id/shifts", add_shift)
  router.change("PUT /shifts/:id", change_shift)
  router.change("DELETE /shifts/:id", remove_shift)
  router.change("POST /outings/:id/attendance", add_attendance)
  router.change("PUT /attendance/:id", change_attendance)
  router.change("DELETE /attendance/:id", remove_attendance)
}

// For each outing.
pub const max_shifts = 100
pub const max_attendance = sharing.max_people

// ## Working with a timesheet

// A worker's shift, or a participant's attendance. One that a correction would add has no id yet.
pub data Entry is Row { id: Int?, outing_id: Int, person: Int, starts_at: Moment, ends_at: Moment }

// All of an outing's records, as they are or as a correction would leave them.
pub data Timesheet { shifts: List<Entry>, attendance: List<Entry> }

pub fn shift_entries(shifts: sql.Rows<Shifts>) -> sql.Rows<Entry> {
  "select id, outing_id, worker_id as person, starts_at, ends_at from {shifts}"
}

pub fn attendance_entries(attendance: sql.Rows<Attendances>) -> sql.Rows<Entry> {
  "select id, outing_id, participant_id as person, starts_at, ends_at from {attendance}"
}

pub fn load(coordinator: Coordinator, edit tx: Tx, outing_id: Int) -> Timesheet {
  shifts = shift_entries(access.everyones_shifts(coordinator))
  attendance = attendance_entries(access.everyones_attendance(coordinator))
  Timesheet {
    shifts: tx.all<Entry>("select * from {shifts} entry where outing_id = {outing_id}"),
    attendance: tx.all<Entry>("select * from {attendance} entry where outing_id = {outing_id}"),
  }
}

// ## Refusals

// For times that someone has sent. `not_yet` tells them that the same ones will do later.
pub fn check_times(outing: Outing, starts_at: Moment, ends_at: Moment) {
  check_within(outing, starts_at, ends_at)
  error.check(ends_at <= Clock.now(), copy not_passed, code: "not_yet")
}

pub const not_passed: error.Sentence = "Time can't be recorded until it has passed."

pub fn check_within(outing: Outing, starts_at: Moment, ends_at: Moment) {
  error.check(starts_at < ends_at, "ends_at has to be after starts_at.", code: "bad_times")
  error.check(
    outing.span(starts_at, ends_at) is not none,
    "Times have to be whole minutes, within 36 hours after the outing's day starts.",
    code: "bad_times",
  )
}

pub fn overlap() -> error.Error {
  error.conflict("That person is already recorded for some of that time.", code: "overlap")
}

pub fn outing_full() -> error.Error {
  error.conflict("The outing has as many of those as it can hold.", code: "outing_full")
}

// ## Showing one
// A reply names a record's person by their role, so the routes have a type for each table.

pub data Shift is Json, Row {
  id: Int,
  outing_id: Int,
  worker_id: Int,
  starts_at: Moment,
  ends_at: Moment,
}

pub data Attendance is Json, Row {
  id: Int,
  outing_id: Int,
  participant_id: Int,
  starts_at: Moment,
  ends_at: Moment,
}

pub fn Shift.times(self) -> Times { Times { starts_at: @starts_at, ends_at: @ends_at } }
pub fn Attendance.times(self) -> Times { Times { starts_at: @starts_at, ends_at: @ends_at } }

pub data TimesheetView is Json { shifts: List<Shift>, attendance: List<Attendance> }

fn show_timesheet(user: User, edit tx: Tx, id: Int) -> TimesheetView {
  _ = outings.find(edit tx, id)
  visible_to(user, edit tx, id)
}

// Returns as much of an outing's timesheet as the user may see.
pub fn visible_to(user: User, edit tx: Tx, id: Int) -> TimesheetView {
  shifts = tx.all<Shift>("select * from {access.shifts(user)} where outing_id = {id} order by id")
  attendance =
    tx.all<Attendance>("select * from {access.attendance(user)} where outing_id = {id} order by id")
  TimesheetView { shifts, attendance }
}

// ## Adding records

pub data NewShift is Json { worker_id: Int?, starts_at: Moment, ends_at: Moment }

fn add_shift(user: User, edit tx: Tx, id: Int, new: NewShift) -> Created<Shift> {
  outing = outings.find(edit tx, id)
  worker_id = access.worker_for(user, edit tx, new.worker_id)
  check_times(outing, new.starts_at, new.ends_at)
  shifts = access.shifts_to_edit(user, edit tx, id)
  if access.count_shifts(edit tx, id) >= max_shifts { fail outing_full() }

  added = row.required(tx.execute_one<Shift>("""
    insert into {shifts} (outing_id, worker_id, starts_at, ends_at)
    values ({id}, {worker_id}, {new.starts_at}, {new.ends_at}) returning *
    """))
  shares.recalculate(edit tx, id)
  Created(added)
}

pub data NewAttendance is Json { participant_id: Int, starts_at: Moment, ends_at: Moment }

fn add_attendance(user: User, edit tx: Tx, id: Int, new: NewAttendance) -> Created<Attendance> {
  outing = outings.find(edit tx, id)
  access.check_may_record_attendance(user, edit tx, id)
  participants.check_exists(edit tx, new.participant_id)
  check_times(outing, new.starts_at, new.ends_at)
  attendance = access.attendance_to_edit(user, edit tx, id)
  count = row.required(tx.one<Int>("select count(*) from {attendance} where outing_id = {id}"))
  if count >= max_attendance { fail outing_full() }

  added = row.required(tx.execute_one<Attendance>("""
    insert into {attendance} (outing_id, participant_id, starts_at, ends_at)
    values ({id}, {new.participant_id}, {new.starts_at}, {new.ends_at}) returning *
    """))
  shares.recalculate(edit tx, id)
  Created(added)
}

// ## Changing and removing

pub data Times is Json { starts_at: Moment, ends_at: Moment }

fn change_shift(user: User, edit tx: Tx, id: Int, new: Times) -> Shift {
  current = error.found(tx.find<Shift>(access.shifts(user), id))
  outing = outings.find(edit tx, current.outing_id)
  check_times(outing, new.starts_at, new.ends_at)

  corrected = Shift { ..current, starts_at: new.starts_at, ends_at: new.ends_at }
  shifts = access.shifts_to_edit(user, edit tx, current.outing_id)
  tx.save(shifts, current, corrected)
  shares.recalculate(edit tx, current.outing_id)
  corrected
}

fn remove_shift(user: User, edit tx: Tx, id: Int, _: NoBody) {
  current = error.found(tx.find<Shift>(access.shifts(user), id))
  shifts = access.shifts_to_edit(user, edit tx, current.outing_id)
  tx.delete(shifts, current)
  shares.recalculate(edit tx, current.outing_id)
}

fn change_attendance(user: User, edit tx: Tx, id: Int, new: Times) -> Attendance {
  current = error.found(tx.find<Attendance>(access.attendance(user), id))
  outing = outings.find(edit tx, current.outing_id)
  check_times(outing, new.starts_at, new.ends_at)

  corrected = Attendance { ..current, starts_at: new.starts_at, ends_at: new.ends_at }
  attendance = access.attendance_to_edit(user, edit tx, current.outing_id)
  tx.save(attendance, current, corrected)
  shares.recalculate(edit tx, current.outing_id)
  corrected
}

fn remove_attendance(user: User, edit tx: Tx, id: Int, _: NoBody) {
  current = error.found(tx.find<Attendance>(access.attendance(user), id))
  attendance = access.attendance_to_edit(user, edit tx, current.outing_id)
  tx.delete(attendance, current)
  shares.recalculate(edit tx, current.outing_id)
}
