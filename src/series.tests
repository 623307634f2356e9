// Sends the server drawn series of requests, and compares its rows with a plain copy after each.
import json
import keys
import server/scenarios { TestClient }
import ./billing { Change, Outcome }
import ./books { Books, Entry }
import ./scenes { admin, created, expect_refused, propose_and_approve }
import ./steps {
  Day, Group, Id, Period, Pick, Slot, Step, Terms, Times, date_of, position, take_step, times_json,
  val_account, wes_account,
}

with scenarios
with Keys, keys.KeyChecks = scenes.test_keys()

fn during(first: Slot, last: Slot) -> Times { Times { first, last } }

fn swimming(first: Group, last: Group, is_short: Bool = false) -> Terms {
  Terms { is_art: false, is_short, first, last }
}

// Everyone has different lines, and Bo leaves and comes back. Outing 1 is claimed, with Bo's line
// paid and Cy's rejected. Outing 2 is later that day, and outing 3 the next.
fn opening() -> List<Step> {
  always = Period { first: -1, last: 2 }
  [
    :add_agreement(1, always, swimming(1, 2)),
    :add_line(0, swimming(3, 4)),
    :add_agreement(2, always, swimming(2, 3, is_short: true)),
    :add_agreement(3, always, swimming(3, 3)),
    :add_shift(1, false, during(0, 3)),
    :add_stay(1, 1, during(0, 3)),
    :add_stay(1, 2, during(0, 0)),
    :add_stay(1, 2, during(2, 3)),
    :add_stay(1, 3, during(0, 1)),
    :add_shift(2, true, during(3, 5)),
    :add_stay(2, 3, during(3, 5)),
    :add_shift(3, true, during(0, 5)),
    :add_stay(3, 1, during(0, 5)),
    :add_stay(3, 2, during(1, 4)),
    :claim_outing(1),
    :settle(1, :pay),
    :settle(2, :reject),
  ]
}

type Steps = List<Step> where it.size <= 40

fn after_opening(scene: fn(edit Books, [TestClient])) {
  scenes.with_people(() => {
    workers = [scenes.add_account("wes", "worker"), scenes.add_account("val", "worker")]
    for day in [0, 0, 1] { _ = scenes.plan_outing(2, date_of(day)) }

    var current = books.load()
    for step in opening() { take_step(edit current, step, workers) }
    expect current.charged().size == 3

    scene(edit current, workers)
  })
}

test "stored shares and claims match fresh ones, after each of a series of requests" (
  drawn: Steps,
) {
  set_time_limit(5m)
  after_opening((current, workers) => {
    for step in drawn { take_step(edit current, step, workers) }
  })
}

// ## Corrections

type Action = add(Id, Times) | change(Pick, Times) | remove(Pick)
data Drawn { is_shift: Bool, action: Action }

// Leaves out those that would name a record twice, or have none to name.
fn Books.changes_for(self, outing_id: Int, drawn: [Drawn]) -> List<Change> {
  var changes = List<Change>()
  for Drawn { is_shift, action } in drawn {
    unnamed = (if is_shift { @shifts } else { @stays }).filter(entry => {
      entry.outing_id == outing_id
        and not changes.any(other => other.is_shift == is_shift and other.was == entry)
    })

    changes.push(match action {
      :add(id, times) => {
        person = if is_shift { [wes_account, val_account][id % 2] } else { id }
        Change { is_shift, was: none, now: times.entry(0, person, @outing(outing_id)) }
      }
      :change(pick, times) => {
        was = unnamed[position(unnamed, pick) else continue]
        Change { is_shift, was, now: times.onto(was, @outing(outing_id)) }
      }
      :remove(pick) => Change {
        is_shift,
        was: unnamed[position(unnamed, pick) else continue],
        now: none,
      }
    })
  }

  changes
}

fn Change.to_json(self) -> Text {
  (kind, person) = if @is_shift { ("shift", "worker_id") } else { ("attendance", "participant_id") }
  var body = if @now is some(now) { times_json(now) } else { json.object() }
  if @was is some(was) { body = body.put("id", was.id) }
  if @was is none and @now is some(now) { body = body.put(person, now.person) }
  verb = if @was is none { "add" } else if @now is none { "remove" } else { "change" }
  body.put("action", "{verb}_{kind}").finish()
}

type FewDrawn = List<Drawn> where it.size <= 2
type FewSteps = List<Step> where it.size <= 2

// A correction, and the requests that come between its proposal and its approval.
data Round { outing_id: Id, first: Drawn, more: FewDrawn, meanwhile: FewSteps }

fn play_round(edit current: Books, round: Round, workers: [TestClient]) {
  changes = current.changes_for(round.outing_id, [round.first] + round.more)
  play_correction(edit current, round.outing_id, changes, round.meanwhile, workers)
}

fn play_correction(
  edit current: Books,
  outing_id: Int,
  changes: [Change],
  meanwhile: [Step],
  workers: [TestClient],
) {
  if changes.is_empty() { return }

  id = created(scenes.propose(admin(), changes.map(change => change.to_json()), outing_id))
  proposed_for = current.outing(outing_id).day
  for step in meanwhile { take_step(edit current, step, workers) }
  expect books.load() == current

  var changed = copy current
  if current.outing(outing_id).day != proposed_for { return expect_refused(id, "stale") }
  if billing.change_timesheet(edit changed, changes) is some(code) {
    return expect_refused(id, code)
  }

  effects = billing.put_claims_right(edit changed, outing_id)
  broken = changed.broken_since(current)
  if broken == :happened_on_its_date { return expect_refused(id, "wrong_date") }

  expect scenes.preview(id).json_at("effects") == effects
  approved = scenes.approve(id)
  expect approved.json_at("effects") == effects and broken is none
  expect approved.contains("claim_id") == (changed.claim_lines.size > current.claim_lines.size)
  current = changed
  expect books.load() == current
}

type Rounds = List<Round> where it.size <= 12

test "each of a series of corrections does what the rules say, and what its preview showed" (
  rounds: Rounds,
) {
  set_time_limit(5m)
  after_opening((current, workers) => {
    take_step(edit current, :claim_outing(3), workers)
    for round in rounds { play_round(edit current, round, workers) }
  })
}

// ## The life of one outing's lines
// The series above seldom come back to the same line. These only touch outing 3's.

type Event =
  | settle_latest(Id, Outcome)
  | settle_previous(Id, Outcome)
  | resubmit_latest(Id)
  | claim_the_rest
  | move_to(Day)
  | toggle_stay(Id)
  | toggle_shift
  | redate(Bool)

// Returns where a person's line is among the rows, counting back from their latest version.
fn Books.pick_line(self, person: Int, back: Int) -> Pick? {
  version = billing.versions(self, 3, person) - back
  Pick.of(
    try @claim_lines.find_where(
      line => line.outing_id == 3 and line.participant_id == person and line.version == version
    )
  )
}

// Removes the person's record, or adds it if there's none.
fn Books.toggled(self, is_shift: Bool, person: Int) -> Change {
  entries = if is_shift { @shifts } else { @stays }
  was = copy entries.first_where(entry => entry.outing_id == 3 and entry.person == person)
  blank = Entry { id: 0, outing_id: 3, person, start: 0, end: 0 }
  Change {
    is_shift,
    was,
    now: if was is none { during(0, 5).onto(blank, @outing(3)) } else { none },
  }
}

// Puts every record on the outing's own day, or on the next morning.
fn Books.redated(self, is_next_day: Bool) -> List<Change> {
  day = @outing(3).day + if is_next_day { 1 } else { 0 }
  [true, false].flat_map(is_shift => {
    (if is_shift { @shifts } else { @stays }).filter(entry => entry.outing_id == 3).map(was => {
      minutes = (day - was.day()) * 24 * 60
      Change {
        is_shift,
        was,
        now: Entry { ..was, start: was.start + minutes, end: was.end + minutes },
      }
    })
  })
}

fn Books.step_for(self, event: Event) -> Step? {
  match event {
    :settle_latest(person, outcome) => Step.settle(try @pick_line(person, 0), outcome)
    :settle_previous(person, outcome) => Step.settle(try @pick_line(person, 1), outcome)
    :resubmit_latest(person) => Step.resubmit(try @pick_line(person, 0))
    :claim_the_rest => Step.claim_outing(3)
    :move_to(day) => Step.move_outing(3, day, 2)
    :toggle_stay(_) | :toggle_shift | :redate(_) => none
  }
}

fn play_event(edit current: Books, event: Event, workers: [TestClient]) {
  changes: List<Change> = match event {
    :toggle_stay(person) => [current.toggled(false, person)]
    :toggle_shift => [current.toggled(true, 3)]
    :redate(is_next_day) => current.redated(is_next_day)
    else => return take_step(edit current, current.step_for(event) else return, workers)
  }

  play_correction(edit current, 3, changes, [], workers)
}

type Events = List<Event> where it.size <= 30

test "lines follow the rules, in whatever order corrections, moves and the funder's answers come" (
  is_paid_late: Bool,
  events: Events,
) {
  set_time_limit(5m)
  after_opening((current, workers) => {
    // Cy joins after the claim, which replaces Ann's line.
    take_step(edit current, :claim_outing(3), workers)
    play_event(edit current, :toggle_stay(3), workers)
    expect billing.versions(current, 3, 1) == 2
    if is_paid_late { play_event(edit current, :settle_previous(1, :pay), workers) }

    for event in events { play_event(edit current, event, workers) }
  })
}

// A participant's record, or else the shift.
type Toggles = List<Id?> where it.size <= 4

// This doesn't rely on the model's outcomes, which could share a mistake with the rules.
test "corrections that are undone leave everyone billed as they were" (toggles: Toggles) {
  set_time_limit(5m)
  after_opening((current, workers) => {
    // Bo and Cy now stay throughout, as they will whenever they're put back.
    for event in [Event.toggle_stay(2), :toggle_stay(2), :toggle_stay(3), :claim_the_rest] {
      play_event(edit current, event, workers)
    }

    billed = current.charged()
    for toggle in toggles + toggles.reversed() {
      change = books.load().toggled(toggle is none, toggle else 3)
      expect propose_and_approve([change.to_json()], 3).status() == 200
    }

    expect Set.of(books.load().charged()) == Set.of(billed)
  })
}
