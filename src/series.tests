// Sends the server drawn series of requests, and compares its rows with a plain copy after each.
// steps.tests and rounds.tests do the sending, and books.tests and billing.tests have the model.
import keys
import server/scenarios { TestClient }
import ./billing { Change, Outcome }
import ./books { Books, Entry }
import ./rounds { Round, change_json, play_correction, play_round }
import ./scenes { propose_and_approve }
import ./steps { Day, Group, Id, Period, Pick, Slot, Step, Terms, Times, take_step, val_account }

with scenarios
with Keys, keys.KeyChecks = scenes.test_keys()

const ann = 1
const bo = 2
const cy = 3

// The opening's three outings.
const first_outing = 1
const later_outing = 2
const next_days_outing = 3

fn during(first: Slot, last: Slot) -> Times { Times { first, last } }

fn swimming(first: Group, last: Group, is_short: Bool = false) -> Terms {
  Terms { is_art: false, is_short, first, last }
}

// Everyone has different lines, and Bo leaves and comes back. The first outing is claimed, with
// Bo's line paid and Cy's rejected.
fn opening() -> List<Step> {
  always = Period { first: -1, last: 2 }
  [
    :add_agreement(ann, always, swimming(1, 2)),
    :add_line(0, swimming(3, 4)),
    :add_agreement(bo, always, swimming(2, 3, is_short: true)),
    :add_agreement(cy, always, swimming(3, 3)),
    :add_shift(first_outing, false, during(0, 3)),
    :add_stay(first_outing, ann, during(0, 3)),
    :add_stay(first_outing, bo, during(0, 0)),
    :add_stay(first_outing, bo, during(2, 3)),
    :add_stay(first_outing, cy, during(0, 1)),
    :add_shift(later_outing, true, during(3, 5)),
    :add_stay(later_outing, cy, during(3, 5)),
    :add_shift(next_days_outing, true, during(0, 5)),
    :add_stay(next_days_outing, ann, during(0, 5)),
    :add_stay(next_days_outing, bo, during(1, 4)),
    :claim_outing(first_outing),
    :settle(1, :pay),
    :settle(2, :reject),
  ]
}

type Steps = List<Step> where it.size <= 40

fn after_opening(scene: fn(edit Books, [TestClient])) {
  scenes.with_people(() => {
    workers = [scenes.add_account("wes", "worker"), scenes.add_account("val", "worker")]
    for day in [0, 0, 1] { _ = scenes.plan_outing(2, steps.date_of(day)) }

    var current = books.load()
    for step in opening() { take_step(edit current, step, workers) }
    expect current.charged().size == 3

    scene(edit current, workers)
  })
}

test "stored shares and claims match fresh ones, after each of a series of requests" (
  drawn: Steps,
) {
  set_time_limit(5m)
  after_opening((current, workers) => {
    for step in drawn { take_step(edit current, step, workers) }
  })
}

type Rounds = List<Round> where it.size <= 12

test "each of a series of corrections does what the rules say, and what its preview showed" (
  drawn: Rounds,
) {
  set_time_limit(5m)
  after_opening((current, workers) => {
    take_step(edit current, :claim_outing(next_days_outing), workers)
    for round in drawn { play_round(edit current, round, workers) }
  })
}

// ## The life of one outing's lines
// The series above seldom come back to the same line. These only touch the next day's outing.

type Event =
  | settle_latest(Id, Outcome)
  | settle_previous(Id, Outcome)
  | resubmit_latest(Id)
  | claim_the_rest
  | move_to(Day)
  | toggle_stay(Id)
  | toggle_shift
  | redate(Bool)

// Returns where a person's line is among the rows, counting back from their latest version.
fn Books.pick_line(self, person: Int, back: Int) -> Pick? {
  version = billing.versions(self, next_days_outing, person) - back
  wanted = (next_days_outing, person, version)
  at = @claim_lines.find_where(
    line => (line.outing_id, line.participant_id, line.version) == wanted
  )
  Pick.of(try at)
}

// Removes the person's record, or adds it if there's none.
fn Books.toggled(self, is_shift: Bool, person: Int) -> Change {
  entries = if is_shift { @shifts } else { @stays }
  was = copy entries.first_where(
    entry => entry.outing_id == next_days_outing and entry.person == person
  )
  throughout = during(0, 5).entry(0, person, @outing(next_days_outing))
  Change { is_shift, was, now: if was is none { throughout } else { none } }
}

// Puts every record on the outing's own day, or on the next morning.
fn Books.redated(self, is_next_day: Bool) -> List<Change> {
  day = @outing(next_days_outing).day + if is_next_day { 1 } else { 0 }
  [true, false].flat_map(is_shift => {
    entries = if is_shift { @shifts } else { @stays }
    entries.filter(entry => entry.outing_id == next_days_outing).map(was => {
      minutes = (day - was.day()) * 24 * 60
      Change {
        is_shift,
        was,
        now: Entry { ..was, start: was.start + minutes, end: was.end + minutes },
      }
    })
  })
}

fn Books.step_for(self, event: Event) -> Step? {
  match event {
    :settle_latest(person, outcome) => Step.settle(try @pick_line(person, 0), outcome)
    :settle_previous(person, outcome) => Step.settle(try @pick_line(person, 1), outcome)
    :resubmit_latest(person) => Step.resubmit(try @pick_line(person, 0))
    :claim_the_rest => Step.claim_outing(next_days_outing)
    :move_to(day) => Step.move_outing(next_days_outing, day, 2)
    :toggle_stay(_) | :toggle_shift | :redate(_) => none
  }
}

fn play_event(edit current: Books, event: Event, workers: [TestClient]) {
  changes: List<Change> = match event {
    :toggle_stay(person) => [current.toggled(is_shift: false, person: person)]
    :toggle_shift => [current.toggled(is_shift: true, person: val_account)]
    :redate(is_next_day) => current.redated(is_next_day)
    else => return take_step(edit current, current.step_for(event) else return, workers)
  }

  play_correction(edit current, next_days_outing, changes, [], workers)
}

type Events = List<Event> where it.size <= 30

test "lines follow the rules, in whatever order corrections, moves and the funder's answers come" (
  is_paid_late: Bool,
  events: Events,
) {
  set_time_limit(5m)
  after_opening((current, workers) => {
    // Cy joins after the claim, which replaces Ann's line.
    take_step(edit current, :claim_outing(next_days_outing), workers)
    play_event(edit current, :toggle_stay(cy), workers)
    expect billing.versions(current, next_days_outing, ann) == 2
    if is_paid_late {
      play_event(edit current, :settle_previous(ann, :pay), workers)
    }

    for event in events { play_event(edit current, event, workers) }
  })
}

// A participant's record, or else Val's shift.
type Toggles = List<Id?> where it.size <= 4

// This doesn't rely on the model's outcomes, which could share a mistake with the rules.
test "corrections that are undone leave everyone billed as they were" (toggles: Toggles) {
  set_time_limit(5m)
  after_opening((current, workers) => {
    // Bo and Cy now stay throughout, as they will whenever they're put back.
    for event in [Event.toggle_stay(bo), :toggle_stay(bo), :toggle_stay(cy), :claim_the_rest] {
      play_event(edit current, event, workers)
    }

    billed = current.charged()
    for toggle in toggles + toggles.reversed() {
      change = books.load().toggled(toggle is none, toggle else val_account)
      expect propose_and_approve([change_json(change)], next_days_outing).status() == 200
    }

    expect Set.of(books.load().charged()) == Set.of(billed)
  })
}
