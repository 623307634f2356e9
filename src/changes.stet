// The changes that a correction proposes to an outing's timesheet, and their checks. revisions.stet
// makes them.
import error
import json { Json }
import server/db { Tx }
import ./access { User }
import ./outings { Outing }
import ./participants
import ./timesheets { NewAttendance, NewShift, Times, check_times }

// A change as it's sent.
pub type Asked =
  | add_shift(NewShift)
  | change_shift(NewTimes)
  | remove_shift(Named)
  | add_attendance(NewAttendance)
  | change_attendance(NewTimes)
  | remove_attendance(Named)

pub Asked is Json { tag = :member("action") }

pub data NewTimes { id: Int, starts_at: Moment, ends_at: Moment }
pub data Named { id: Int }

// A change as it's kept and shown.
pub type Change =
  | add_shift(AddedShift)
  | change_shift(Changed)
  | remove_shift(Removed)
  | add_attendance(AddedAttendance)
  | change_attendance(Changed)
  | remove_attendance(Removed)

pub Change is Json { tag = :member("action") }

pub data AddedShift { worker_id: Int, starts_at: Moment, ends_at: Moment }
pub data AddedAttendance { participant_id: Int, starts_at: Moment, ends_at: Moment }
pub data Changed { id: Int, starts_at: Moment, ends_at: Moment, was: Times }
pub data Removed { id: Int, was: Times }

type Record = shift(Int) | attendance(Int)

fn Asked.record(self) -> Record? {
  match self {
    :add_shift(_) | :add_attendance(_) => none
    :change_shift(NewTimes { id, .. }) | :remove_shift(Named { id }) => :shift(id)
    :change_attendance(NewTimes { id, .. }) | :remove_attendance(Named { id }) => :attendance(id)
  }
}

// Gives each change the 400, 403 or 404 that its own route would.
pub fn check(user: User, edit tx: Tx, outing: Outing, asked: [Asked]) -> List<Change> {
  named = asked.filter_map(each => each.record())
  error.check(Set.of(named).size == named.size, "A correction can only name a record once.")

  // A worker can only add a shift of their own.
  adds_shift = asked.any(each => each is :add_shift(_))
  visible = timesheets.visible_to(user, edit tx, outing.id.value)
  shifts = Map.of(visible.shifts, each => (each.id, each.times()))
  attendance = Map.of(visible.attendance, each => (each.id, each.times()))

  asked.map(each => match each {
    :add_shift(new) => {
      worker_id = access.worker_for(user, edit tx, new.worker_id)
      check_times(outing, new.starts_at, new.ends_at)
      Change.add_shift(AddedShift { worker_id, starts_at: new.starts_at, ends_at: new.ends_at })
    }
    :add_attendance(NewAttendance { participant_id, starts_at, ends_at }) => {
      if not adds_shift {
        access.check_may_record_attendance(user, edit tx, outing.id.value)
      }

      participants.check_exists(edit tx, participant_id)
      check_times(outing, starts_at, ends_at)
      Change.add_attendance(AddedAttendance { participant_id, starts_at, ends_at })
    }
    :change_shift(new) => Change.change_shift(changed(outing, shifts, new))
    :change_attendance(new) => Change.change_attendance(changed(outing, attendance, new))
    :remove_shift(Named { id }) => Change.remove_shift(removed(shifts, id))
    :remove_attendance(Named { id }) => Change.remove_attendance(removed(attendance, id))
  })
}

fn changed(outing: Outing, recorded: Map<Int, Times>, new: NewTimes) -> Changed {
  was = error.found(copy recorded.get(new.id))
  check_times(outing, new.starts_at, new.ends_at)
  Changed { id: new.id, starts_at: new.starts_at, ends_at: new.ends_at, was }
}

fn removed(recorded: Map<Int, Times>, id: Int) -> Removed {
  Removed { id, was: error.found(copy recorded.get(id)) }
}
