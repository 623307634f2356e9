// Sends the server drawn series of requests, and makes the same changes to a plain copy of its
// rows. A change has to be refused just when it would break a rule, and the rows have to agree
// after each.
import json
import keys
import server/scenarios { Reply, TestClient }
import ./billing { Change, Outcome }
import ./books { Agreement, Books, Entry, Line, Outing, next_id }
import ./scenes {
  admin, claim_for, clock_time, created, expect_refused, move_outing, propose_and_approve,
}

with scenarios
with Keys, keys.KeyChecks = scenes.test_keys()

// Each has few values, so that requests often meet. A Pick chooses among the rows that there are.
type Pick = Int where 0 <= it < 120
type Id = Int where 1 <= it <= 3
type Group = Int where 1 <= it <= 4
type Day = Int where -1 <= it <= 2
type Slot = Int where 0 <= it < 6

data Times { first: Slot, last: Slot }
data Period { first: Day, last: Day }
data Terms { is_art: Bool, is_short: Bool, first: Group, last: Group }

type Step =
  | add_shift(Id, Bool, Times)
  | correct_shift(Pick, Times)
  | remove_shift(Pick)
  | add_stay(Id, Id, Times)
  | correct_stay(Pick, Times)
  | remove_stay(Pick)
  | correct_outing(Id, Bool, Group)
  | move_outing(Id, Day, Group)
  | add_agreement(Id, Period, Terms)
  | amend_agreement(Pick, Period)
  | add_line(Pick, Terms)
  | amend_line(Pick, Terms)
  | remove_line(Pick)
  | claim_outing(Id)
  | settle(Pick, Outcome)
  | resubmit(Pick)

// ## Values, as rows and as JSON

fn date_of(day: Int) -> Text {
  if day < 0 { "2027-01-31" } else { "2027-02-0{day + 1}" }
}

// A slot is 13 minutes, so that shares seldom come out whole.
fn Times.onto(self, entry: Entry, outing: Outing) -> Entry {
  midnight = outing.day * 24 * 60
  Entry {
    ..entry,
    start: midnight + 13 * min(@first, @last),
    end: midnight + 13 * (max(@first, @last) + 1),
  }
}

fn times_json(entry: Entry) -> json.Writer {
  day = entry.day()
  midnight = day * 24 * 60
  scenes.times(clock_time(entry.start - midnight), clock_time(entry.end - midnight), date_of(day))
}

fn Period.onto(self, agreement: Agreement) -> Agreement {
  Agreement { ..agreement, first_day: min(@first, @last), last_day: max(@first, @last) }
}

fn Terms.line(self, id: Int, agreement_id: Int) -> Line {
  Line {
    id,
    agreement_id,
    activity_id: if @is_art { 2 } else { 1 },
    funded_minutes: if @is_short { 19 } else { 600 },
    min_group: min(@first, @last),
    max_group: max(@first, @last),
  }
}

fn line_json(line: Line) -> Text {
  hours = if line.funded_minutes == 19 { "0.33" } else { "10" }
  scenes.line(hours, line.min_group, line.max_group, line.activity_id)
}

// ## Steps
// Each changes the copy without looking at the rules, and returns what the server made of it.

// `is_possible` is false if the change makes no sense, as when a paid line is rejected.
data Sent { reply: Reply, is_possible: Bool = true }

fn position<T>(rows: [T], pick: Pick) -> Int? {
  if rows.is_empty() { none } else { pick % rows.size }
}

// While the outing has a live line, the worker has to be refused, and the admin then tries for
// them.
fn Books.send_as(self, worker: TestClient, outing_id: Int, send: fn(TestClient) -> Reply) -> Sent {
  reply = send(worker)
  is_claimed = @claim_lines.any(line => line.outing_id == outing_id and line.is_live())
  expect scenes.is_outing_claimed(reply) == is_claimed
  Sent { reply: if is_claimed { send(admin()) } else { reply } }
}

// Workers have the accounts 2 and 3. The admin records attendance if neither has a shift there.
fn Books.send_stay(
  self,
  workers: [TestClient],
  stay: Entry,
  send: fn(TestClient) -> Reply,
) -> Sent {
  shift = @shifts.first_where(each => each.outing_id == stay.outing_id)
    else return Sent { reply: send(admin()) }
  @send_as(workers[shift.person - 2], stay.outing_id, send)
}

fn Books.send(edit self, step: Step, workers: [TestClient]) -> Sent? {
  match step {
    :add_shift(outing_id, is_val, times) => {
      blank = Entry {
        id: next_id("shift"),
        outing_id,
        person: if is_val { 3 } else { 2 },
        start: 0,
        end: 0,
      }

      shift = times.onto(blank, @outing(outing_id))
      @shifts.push(shift)
      body = times_json(shift).put("worker_id", shift.person).finish()
      @send_as(
        workers[shift.person - 2],
        outing_id,
        client => client.post("/outings/{outing_id}/shifts", body),
      )
    }
    :correct_shift(pick, times) => {
      at = try position(@shifts, pick)
      shift = times.onto(@shifts[at], @outing(@shifts[at].outing_id))
      @shifts[at] = shift
      @send_as(
        workers[shift.person - 2],
        shift.outing_id,
        client => client.put("/shifts/{shift.id}", times_json(shift).finish()),
      )
    }
    :remove_shift(pick) => {
      shift = @shifts.remove(try position(@shifts, pick))
      @send_as(
        workers[shift.person - 2],
        shift.outing_id,
        client => client.delete("/shifts/{shift.id}"),
      )
    }
    :add_stay(outing_id, person, times) => {
      blank = Entry { id: next_id("attendance"), outing_id, person, start: 0, end: 0 }
      stay = times.onto(blank, @outing(outing_id))
      @stays.push(stay)
      body = times_json(stay).put("participant_id", person).finish()
      @send_stay(workers, stay, client => client.post("/outings/{outing_id}/attendance", body))
    }
    :correct_stay(pick, times) => {
      at = try position(@stays, pick)
      stay = times.onto(@stays[at], @outing(@stays[at].outing_id))
      @stays[at] = stay
      @send_stay(
        workers,
        stay,
        client => client.put("/attendance/{stay.id}", times_json(stay).finish()),
      )
    }
    :remove_stay(pick) => {
      stay = @stays.remove(try position(@stays, pick))
      @send_stay(workers, stay, client => client.delete("/attendance/{stay.id}"))
    }
    :correct_outing(id, is_art, planned_group) => {
      activity_id = if is_art { 2 } else { 1 }
      @outings[id - 1] = Outing { ..@outing(id), activity_id, planned_group }
      body = json.object().put("title", "Beach").put("activity_id", activity_id)
      Sent {
        reply: admin().put("/outings/{id}", body.put("planned_group", planned_group).finish()),
      }
    }
    :move_outing(id, day, planned_group) => {
      minutes = (day - @outing(id).day) * 24 * 60
      move_entries(edit @shifts, id, minutes)
      move_entries(edit @stays, id, minutes)
      @outings[id - 1] = Outing { ..@outing(id), activity_id: 1, planned_group, day }
      Sent { reply: move_outing(id, planned_group, date_of(day)) }
    }
    :add_agreement(participant_id, period, terms) => {
      agreement = period.onto(Agreement {
        id: next_id("agreement"),
        participant_id,
        first_day: 0,
        last_day: 0,
      })

      line = terms.line(next_id("agreement_line"), agreement.id)
      @agreements.push(agreement)
      @lines.push(line)
      (first, last) = (date_of(agreement.first_day), date_of(agreement.last_day))
      Sent { reply: scenes.agree(participant_id, [line_json(line)], first, last) }
    }
    :amend_agreement(pick, period) => {
      at = try position(@agreements, pick)
      agreement = period.onto(@agreements[at])
      @agreements[at] = agreement
      body = json.object()
        .put("reference", "Amended")
        .put("starts_on", date_of(agreement.first_day))
        .put("ends_on", date_of(agreement.last_day))
      Sent { reply: admin().put("/agreements/{agreement.id}", body.finish()) }
    }
    :add_line(pick, terms) => {
      line = terms.line(next_id("agreement_line"), @agreements[try position(@agreements, pick)].id)
      @lines.push(line)
      Sent { reply: admin().post("/agreements/{line.agreement_id}/lines", line_json(line)) }
    }
    :amend_line(pick, terms) => {
      at = try position(@lines, pick)
      line = terms.line(@lines[at].id, @lines[at].agreement_id)
      @lines[at] = line
      Sent {
        reply: admin().put("/agreements/{line.agreement_id}/lines/{line.id}", line_json(line)),
      }
    }
    :remove_line(pick) => {
      line = @lines.remove(try position(@lines, pick))
      Sent {
        reply: admin().delete("/agreements/{line.agreement_id}/lines/{line.id}"),
        is_possible: @portions.all(portion => portion.line_id != line.id),
      }
    }
    :claim_outing(outing_id) => {
      is_possible = billing.claim_outing(edit self, outing_id)
      Sent { reply: claim_for(outing_id), is_possible }
    }
    :settle(pick, outcome) => {
      at = try position(@claim_lines, pick)
      (id, is_possible) = (@claim_lines[at].id, billing.settle(edit self, at, outcome))
      reply = match outcome {
        :pay => scenes.pay_line(id)
        :reject => scenes.reject_line(id)
        :withdraw => scenes.withdraw_line(id)
        :repay => scenes.repay_line(id)
      }

      Sent { reply, is_possible }
    }
    :resubmit(pick) => {
      at = try position(@claim_lines, pick)
      is_possible = billing.resubmit(edit self, at)
      Sent { reply: scenes.resubmit_line(@claim_lines[at].id), is_possible }
    }
  }
}

// The clocks don't change on any of these days. calendar.tests has moves where they do.
fn move_entries(edit entries: [Entry], outing_id: Int, minutes: Int) {
  for edit entry in entries {
    if entry.outing_id != outing_id { continue }
    entry.start += minutes
    entry.end += minutes
  }
}

// ## The test

fn take_step(edit current: Books, step: Step, workers: [TestClient]) {
  var changed = copy current
  sent = changed.send(step, workers) else return
  if sent.is_possible and changed.broken_since(current) is none {
    expect sent.reply.status() is 200 | 201 | 204
    current = Books { ..changed, shares: changed.fresh_shares() }
  } else {
    expect sent.reply.status() == 409
  }

  expect books.load() == current
}

fn during(first: Slot, last: Slot) -> Times { Times { first, last } }

fn swimming(first: Group, last: Group, is_short: Bool = false) -> Terms {
  Terms { is_art: false, is_short, first, last }
}

// Everyone has different lines, and Bo leaves and comes back. Outing 1 is claimed, with Bo's line
// paid and Cy's rejected. Outing 2 is later that day, and outing 3 the next.
fn opening() -> List<Step> {
  always = Period { first: -1, last: 2 }
  [
    :add_agreement(1, always, swimming(1, 2)),
    :add_line(0, swimming(3, 4)),
    :add_agreement(2, always, swimming(2, 3, is_short: true)),
    :add_agreement(3, always, swimming(3, 3)),
    :add_shift(1, false, during(0, 3)),
    :add_stay(1, 1, during(0, 3)),
    :add_stay(1, 2, during(0, 0)),
    :add_stay(1, 2, during(2, 3)),
    :add_stay(1, 3, during(0, 1)),
    :add_shift(2, true, during(3, 5)),
    :add_stay(2, 3, during(3, 5)),
    :add_shift(3, true, during(0, 5)),
    :add_stay(3, 1, during(0, 5)),
    :add_stay(3, 2, during(1, 4)),
    :claim_outing(1),
    :settle(1, :pay),
    :settle(2, :reject),
  ]
}

type Steps = List<Step> where it.size <= 40

fn after_opening(scene: fn(edit Books, [TestClient])) {
  scenes.with_people(() => {
    workers = [scenes.add_account("wes", "worker"), scenes.add_account("val", "worker")]
    for day in [0, 0, 1] { _ = scenes.plan_outing(2, date_of(day)) }

    var current = books.load()
    for step in opening() { take_step(edit current, step, workers) }
    expect current.charged().size == 3

    scene(edit current, workers)
  })
}

test "stored shares and claims match fresh ones, after each of a series of requests" (
  steps: Steps,
) {
  set_time_limit(5m)
  after_opening((current, workers) => {
    for step in steps { take_step(edit current, step, workers) }
  })
}

// ## Corrections

type Action = add(Id, Times) | change(Pick, Times) | remove(Pick)
data Drawn { is_shift: Bool, action: Action }

// Leaves out those that would name a record twice, or have none to name.
fn Books.changes_for(self, outing_id: Int, drawn: [Drawn]) -> List<Change> {
  var changes = List<Change>()
  for Drawn { is_shift, action } in drawn {
    unnamed = (if is_shift { @shifts } else { @stays }).filter(entry => {
      entry.outing_id == outing_id
        and not changes.any(other => other.is_shift == is_shift and other.was == entry)
    })

    changes.push(match action {
      :add(id, times) => {
        person = if is_shift { 2 + id % 2 } else { id }
        blank = Entry { id: 0, outing_id, person, start: 0, end: 0 }
        Change { is_shift, was: none, now: times.onto(blank, @outing(outing_id)) }
      }
      :change(pick, times) => {
        was = unnamed[position(unnamed, pick) else continue]
        Change { is_shift, was, now: times.onto(was, @outing(outing_id)) }
      }
      :remove(pick) => Change {
        is_shift,
        was: unnamed[position(unnamed, pick) else continue],
        now: none,
      }
    })
  }

  changes
}

fn Change.to_json(self) -> Text {
  (kind, person) = if @is_shift { ("shift", "worker_id") } else { ("attendance", "participant_id") }
  var body = if @now is some(now) { times_json(now) } else { json.object() }
  if @was is some(was) { body = body.put("id", was.id) }
  if @was is none and @now is some(now) { body = body.put(person, now.person) }
  verb = if @was is none { "add" } else if @now is none { "remove" } else { "change" }
  body.put("action", "{verb}_{kind}").finish()
}

type FewDrawn = List<Drawn> where it.size <= 2
type FewSteps = List<Step> where it.size <= 2

// A correction, and the requests that come between its proposal and its approval.
data Round { outing_id: Id, first: Drawn, more: FewDrawn, meanwhile: FewSteps }

fn play_round(edit current: Books, round: Round, workers: [TestClient]) {
  changes = current.changes_for(round.outing_id, [round.first] + round.more)
  play_correction(edit current, round.outing_id, changes, round.meanwhile, workers)
}

fn play_correction(
  edit current: Books,
  outing_id: Int,
  changes: [Change],
  meanwhile: [Step],
  workers: [TestClient],
) {
  if changes.is_empty() { return }

  id = created(scenes.propose(admin(), changes.map(change => change.to_json()), outing_id))
  proposed_for = current.outing(outing_id).day
  for step in meanwhile { take_step(edit current, step, workers) }
  expect books.load() == current

  var changed = copy current
  if current.outing(outing_id).day != proposed_for { return expect_refused(id, "stale") }
  if billing.change_timesheet(edit changed, changes) is some(code) {
    return expect_refused(id, code)
  }

  effects = billing.put_claims_right(edit changed, outing_id)
  broken = changed.broken_since(current)
  if broken == :happened_on_its_date { return expect_refused(id, "wrong_date") }

  expect scenes.preview(id).json_at("effects") == effects
  approved = scenes.approve(id)
  expect approved.json_at("effects") == effects and broken is none
  expect approved.contains("claim_id") == (changed.claim_lines.size > current.claim_lines.size)
  current = changed
  expect books.load() == current
}

type Rounds = List<Round> where it.size <= 12

test "each of a series of corrections does what the rules say, and what its preview showed" (
  rounds: Rounds,
) {
  set_time_limit(5m)
  after_opening((current, workers) => {
    take_step(edit current, :claim_outing(3), workers)
    for round in rounds { play_round(edit current, round, workers) }
  })
}

// ## The life of one outing's lines
// The series above seldom come back to the same line. These only touch outing 3's.

type Event =
  | settle_latest(Id, Outcome)
  | settle_previous(Id, Outcome)
  | resubmit_latest(Id)
  | claim_the_rest
  | move_to(Day)
  | toggle_stay(Id)
  | toggle_shift
  | redate(Bool)

// Returns where a person's line is among the rows, counting back from their latest version.
fn Books.pick_line(self, person: Int, back: Int) -> Pick? {
  version = billing.versions(self, 3, person) - back
  Pick.of(
    try @claim_lines.find_where(
      line => line.outing_id == 3 and line.participant_id == person and line.version == version
    )
  )
}

// Removes the person's record, or adds it if there's none.
fn Books.toggled(self, is_shift: Bool, person: Int) -> Change {
  entries = if is_shift { @shifts } else { @stays }
  was = copy entries.first_where(entry => entry.outing_id == 3 and entry.person == person)
  blank = Entry { id: 0, outing_id: 3, person, start: 0, end: 0 }
  Change {
    is_shift,
    was,
    now: if was is none { during(0, 5).onto(blank, @outing(3)) } else { none },
  }
}

// Puts every record on the outing's own day, or on the next morning.
fn Books.redated(self, is_next_day: Bool) -> List<Change> {
  day = @outing(3).day + if is_next_day { 1 } else { 0 }
  [true, false].flat_map(is_shift => {
    (if is_shift { @shifts } else { @stays }).filter(entry => entry.outing_id == 3).map(was => {
      minutes = (day - was.day()) * 24 * 60
      Change {
        is_shift,
        was,
        now: Entry { ..was, start: was.start + minutes, end: was.end + minutes },
      }
    })
  })
}

fn Books.step_for(self, event: Event) -> Step? {
  match event {
    :settle_latest(person, outcome) => Step.settle(try @pick_line(person, 0), outcome)
    :settle_previous(person, outcome) => Step.settle(try @pick_line(person, 1), outcome)
    :resubmit_latest(person) => Step.resubmit(try @pick_line(person, 0))
    :claim_the_rest => Step.claim_outing(3)
    :move_to(day) => Step.move_outing(3, day, 2)
    :toggle_stay(_) | :toggle_shift | :redate(_) => none
  }
}

fn play_event(edit current: Books, event: Event, workers: [TestClient]) {
  changes: List<Change> = match event {
    :toggle_stay(person) => [current.toggled(false, person)]
    :toggle_shift => [current.toggled(true, 3)]
    :redate(is_next_day) => current.redated(is_next_day)
    else => return take_step(edit current, current.step_for(event) else return, workers)
  }

  play_correction(edit current, 3, changes, [], workers)
}

type Events = List<Event> where it.size <= 30

test "lines follow the rules, in whatever order corrections, moves and the funder's answers come" (
  is_paid_late: Bool,
  events: Events,
) {
  set_time_limit(5m)
  after_opening((current, workers) => {
    // Cy joins after the claim, which replaces Ann's line.
    take_step(edit current, :claim_outing(3), workers)
    play_event(edit current, :toggle_stay(3), workers)
    expect billing.versions(current, 3, 1) == 2
    if is_paid_late { play_event(edit current, :settle_previous(1, :pay), workers) }

    for event in events { play_event(edit current, event, workers) }
  })
}

// A participant's record, or else the shift.
type Toggles = List<Id?> where it.size <= 4

// This doesn't rely on the model's outcomes, which could share a mistake with the rules.
test "corrections that are undone leave everyone billed as they were" (toggles: Toggles) {
  set_time_limit(5m)
  after_opening((current, workers) => {
    // Bo and Cy now stay throughout, as they will whenever they're put back.
    for event in [Event.toggle_stay(2), :toggle_stay(2), :toggle_stay(3), :claim_the_rest] {
      play_event(edit current, event, workers)
    }

    billed = current.charged()
    for toggle in toggles + toggles.reversed() {
      change = books.load().toggled(toggle is none, toggle else 3)
      expect propose_and_approve([change.to_json()], 3).status() == 200
    }

    expect Set.of(books.load().charged()) == Set.of(billed)
  })
}
