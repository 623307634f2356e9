// A step is one drawn request. It's sent to the server, and the same change is made to a plain copy
// of the rows. It has to be refused just when it would break a rule, and the rows then have to
// agree.
import json
import server/scenarios { Reply, TestClient }
import ./billing { Outcome }
import ./books { Agreement, AgreementLine, Books, Entry, Outing, next_id }
import ./scenes { admin, clock_time }

// A list of workers has their clients in this order.
pub const wes_account = 2
pub const val_account = 3

// Each has few values, so that requests often meet. A Pick chooses among the rows that there are.
pub type Pick = Int where 0 <= it < 120
pub type Id = Int where 1 <= it <= 3
pub type Group = Int where 1 <= it <= 4
pub type Day = Int where -1 <= it <= 2
pub type Slot = Int where 0 <= it < 6

pub data Times { first: Slot, last: Slot }
pub data Period { first: Day, last: Day }
pub data Terms { is_art: Bool, is_short: Bool, first: Group, last: Group }

pub type Step =
  | add_shift(Id, Bool, Times)
  | change_shift(Pick, Times)
  | remove_shift(Pick)
  | add_stay(Id, Id, Times)
  | change_stay(Pick, Times)
  | remove_stay(Pick)
  | change_outing(Id, Bool, Group)
  | move_outing(Id, Day, Group)
  | add_agreement(Id, Period, Terms)
  | amend_agreement(Pick, Period)
  | add_line(Pick, Terms)
  | amend_line(Pick, Terms)
  | remove_line(Pick)
  | claim_outing(Id)
  | settle(Pick, Outcome)
  | resubmit(Pick)

// ## Values, as rows and as JSON

pub fn date_of(day: Int) -> Text {
  if day < 0 { "2027-01-31" } else { "2027-02-0{day + 1}" }
}

// A slot is 13 minutes, so that shares seldom come out whole.
pub fn Times.entry(self, id: Int, person: Int, outing: Outing) -> Entry {
  midnight = outing.day * 24 * 60
  Entry {
    id,
    outing_id: outing.id,
    person,
    start: midnight + 13 * min(@first, @last),
    end: midnight + 13 * (max(@first, @last) + 1),
  }
}

pub fn Times.onto(self, entry: Entry, outing: Outing) -> Entry {
  @entry(entry.id, entry.person, outing)
}

pub fn times_json(entry: Entry) -> json.Writer {
  day = entry.day()
  midnight = day * 24 * 60
  scenes.times(clock_time(entry.start - midnight), clock_time(entry.end - midnight), date_of(day))
}

fn Period.agreement(self, id: Int, participant_id: Int) -> Agreement {
  Agreement { id, participant_id, first_day: min(@first, @last), last_day: max(@first, @last) }
}

fn Terms.line(self, id: Int, agreement_id: Int) -> AgreementLine {
  AgreementLine {
    id,
    agreement_id,
    activity_id: if @is_art { 2 } else { 1 },
    funded_minutes: if @is_short { 19 } else { 600 },
    min_group: min(@first, @last),
    max_group: max(@first, @last),
  }
}

fn line_json(line: AgreementLine) -> Text {
  hours = if line.funded_minutes == 19 { "0.33" } else { "10" }
  scenes.line(hours, line.min_group, line.max_group, line.activity_id)
}

// ## Taking a step

// `is_possible` is false if the change makes no sense, as when a paid line is rejected.
data Sent { reply: Reply, is_possible: Bool = true }

pub fn take_step(edit current: Books, step: Step, workers: [TestClient]) {
  var changed = copy current
  sent = changed.send(step, workers) else return
  if sent.is_possible and changed.broken_since(current) is none {
    expect sent.reply.status() is 200 | 201 | 204
    current = Books { ..changed, shares: changed.fresh_shares() }
  } else {
    expect sent.reply.status() == 409
  }

  expect books.load() == current
}

// Changes the copy without looking at the rules, and returns what the server made of the request.
// It's none if there's no row to pick.
fn Books.send(edit self, step: Step, workers: [TestClient]) -> Sent? {
  match step {
    :add_shift(outing_id, is_val, times) => @add_shift(outing_id, is_val, times, workers)
    :change_shift(pick, times) => @change_shift(try position(@shifts, pick), times, workers)
    :remove_shift(pick) => @remove_shift(try position(@shifts, pick), workers)
    :add_stay(outing_id, person, times) => @add_stay(outing_id, person, times, workers)
    :change_stay(pick, times) => @change_stay(try position(@stays, pick), times, workers)
    :remove_stay(pick) => @remove_stay(try position(@stays, pick), workers)
    :change_outing(id, is_art, planned_group) => @change_outing(id, is_art, planned_group)
    :move_outing(id, day, planned_group) => @move_outing(id, day, planned_group)
    :add_agreement(participant_id, period, terms) => @add_agreement(participant_id, period, terms)
    :amend_agreement(pick, period) => @amend_agreement(try position(@agreements, pick), period)
    :add_line(pick, terms) => @add_line(@agreements[try position(@agreements, pick)].id, terms)
    :amend_line(pick, terms) => @amend_line(try position(@lines, pick), terms)
    :remove_line(pick) => @remove_line(try position(@lines, pick))
    :claim_outing(outing_id) => @claim_outing(outing_id)
    :settle(pick, outcome) => @settle(try position(@claim_lines, pick), outcome)
    :resubmit(pick) => @resubmit(try position(@claim_lines, pick))
  }
}

pub fn position<T>(rows: [T], pick: Pick) -> Int? {
  if rows.is_empty() { none } else { pick % rows.size }
}

// ## Timesheets

fn Books.add_shift(
  edit self,
  outing_id: Int,
  is_val: Bool,
  times: Times,
  workers: [TestClient],
) -> Sent {
  person = if is_val { val_account } else { wes_account }
  shift = times.entry(next_id("shift"), person, @outing(outing_id))
  @shifts.push(shift)
  body = times_json(shift).put("worker_id", person).finish()
  @send_shift(workers, shift, client => client.post("/outings/{outing_id}/shifts", body))
}

fn Books.change_shift(edit self, at: Int, times: Times, workers: [TestClient]) -> Sent {
  shift = times.onto(@shifts[at], @outing(@shifts[at].outing_id))
  @shifts[at] = shift
  body = times_json(shift).finish()
  @send_shift(workers, shift, client => client.put("/shifts/{shift.id}", body))
}

fn Books.remove_shift(edit self, at: Int, workers: [TestClient]) -> Sent {
  shift = @shifts.remove(at)
  @send_shift(workers, shift, client => client.delete("/shifts/{shift.id}"))
}

fn Books.add_stay(
  edit self,
  outing_id: Int,
  person: Int,
  times: Times,
  workers: [TestClient],
) -> Sent {
  stay = times.entry(next_id("attendance"), person, @outing(outing_id))
  @stays.push(stay)
  body = times_json(stay).put("participant_id", person).finish()
  @send_stay(workers, stay, client => client.post("/outings/{outing_id}/attendance", body))
}

fn Books.change_stay(edit self, at: Int, times: Times, workers: [TestClient]) -> Sent {
  stay = times.onto(@stays[at], @outing(@stays[at].outing_id))
  @stays[at] = stay
  body = times_json(stay).finish()
  @send_stay(workers, stay, client => client.put("/attendance/{stay.id}", body))
}

fn Books.remove_stay(edit self, at: Int, workers: [TestClient]) -> Sent {
  stay = @stays.remove(at)
  @send_stay(workers, stay, client => client.delete("/attendance/{stay.id}"))
}

// The shift's own worker sends it. While the outing has a live line they have to be refused, and
// the admin then tries for them.
fn Books.send_shift(
  self,
  workers: [TestClient],
  shift: Entry,
  send: fn(TestClient) -> Reply,
) -> Sent {
  reply = send(workers[shift.person - wes_account])
  is_claimed = @claim_lines.any(line => line.outing_id == shift.outing_id and line.is_live())
  expect scenes.is_outing_claimed(reply) == is_claimed
  Sent { reply: if is_claimed { send(admin()) } else { reply } }
}

// It's sent as the outing's first shift would be, or by the admin if there's no shift.
fn Books.send_stay(
  self,
  workers: [TestClient],
  stay: Entry,
  send: fn(TestClient) -> Reply,
) -> Sent {
  shift = @shifts.first_where(each => each.outing_id == stay.outing_id)
    else return Sent { reply: send(admin()) }
  @send_shift(workers, shift, send)
}

// ## Outings

fn Books.change_outing(edit self, id: Int, is_art: Bool, planned_group: Int) -> Sent {
  activity_id = if is_art { 2 } else { 1 }
  @outings[id - 1] = Outing { ..@outing(id), activity_id, planned_group }
  body = json.object().put("title", "Beach").put("activity_id", activity_id)
  Sent { reply: admin().put("/outings/{id}", body.put("planned_group", planned_group).finish()) }
}

fn Books.move_outing(edit self, id: Int, day: Int, planned_group: Int) -> Sent {
  minutes = (day - @outing(id).day) * 24 * 60
  move_entries(edit @shifts, id, minutes)
  move_entries(edit @stays, id, minutes)
  @outings[id - 1] = Outing { ..@outing(id), activity_id: 1, planned_group, day }
  Sent { reply: scenes.move_outing(id, planned_group, date_of(day)) }
}

// The clocks don't change on any of these days. moves.tests has moves where they do.
fn move_entries(edit entries: [Entry], outing_id: Int, minutes: Int) {
  for edit entry in entries {
    if entry.outing_id != outing_id { continue }
    entry.start += minutes
    entry.end += minutes
  }
}

// ## Agreements

fn Books.add_agreement(edit self, participant_id: Int, period: Period, terms: Terms) -> Sent {
  agreement = period.agreement(next_id("agreement"), participant_id)
  line = terms.line(next_id("agreement_line"), agreement.id)
  @agreements.push(agreement)
  @lines.push(line)
  (first, last) = (date_of(agreement.first_day), date_of(agreement.last_day))
  Sent { reply: scenes.agree(participant_id, [line_json(line)], first, last) }
}

fn Books.amend_agreement(edit self, at: Int, period: Period) -> Sent {
  agreement = period.agreement(@agreements[at].id, @agreements[at].participant_id)
  @agreements[at] = agreement
  body = json.object()
    .put("reference", "Amended")
    .put("starts_on", date_of(agreement.first_day))
    .put("ends_on", date_of(agreement.last_day))
  Sent { reply: admin().put("/agreements/{agreement.id}", body.finish()) }
}

fn Books.add_line(edit self, agreement_id: Int, terms: Terms) -> Sent {
  line = terms.line(next_id("agreement_line"), agreement_id)
  @lines.push(line)
  Sent { reply: admin().post("/agreements/{agreement_id}/lines", line_json(line)) }
}

fn Books.amend_line(edit self, at: Int, terms: Terms) -> Sent {
  line = terms.line(@lines[at].id, @lines[at].agreement_id)
  @lines[at] = line
  Sent { reply: admin().put("/agreements/{line.agreement_id}/lines/{line.id}", line_json(line)) }
}

fn Books.remove_line(edit self, at: Int) -> Sent {
  line = @lines.remove(at)
  Sent {
    reply: admin().delete("/agreements/{line.agreement_id}/lines/{line.id}"),
    is_possible: @portions.all(portion => portion.line_id != line.id),
  }
}

// ## Claims

fn Books.claim_outing(edit self, outing_id: Int) -> Sent {
  is_possible = billing.claim_outing(edit self, outing_id)
  Sent { reply: scenes.claim_for(outing_id), is_possible }
}

fn Books.settle(edit self, at: Int, outcome: Outcome) -> Sent {
  (id, is_possible) = (@claim_lines[at].id, billing.settle(edit self, at, outcome))
  reply = match outcome {
    :pay => scenes.pay_line(id)
    :reject => scenes.reject_line(id)
    :withdraw => scenes.withdraw_line(id)
    :repay => scenes.repay_line(id)
  }

  Sent { reply, is_possible }
}

fn Books.resubmit(edit self, at: Int) -> Sent {
  is_possible = billing.resubmit(edit self, at)
  Sent { reply: scenes.resubmit_line(@claim_lines[at].id), is_possible }
}
