// A round is one drawn correction. It's sent to the server, and made on a plain copy of the rows.
import json
import server/scenarios { TestClient }
import ./billing { Change }
import ./books { Books }
import ./scenes { admin, created, expect_refused }
import ./steps { Id, Pick, Step, Times, position, take_step, times_json, val_account, wes_account }

type Action = add(Id, Times) | change(Pick, Times) | remove(Pick)
data Drawn { is_shift: Bool, action: Action }

// Leaves out those that would name a record twice, or have none to name.
fn Books.changes_for(self, outing_id: Int, drawn: [Drawn]) -> List<Change> {
  var changes = List<Change>()
  for Drawn { is_shift, action } in drawn {
    unnamed = (if is_shift { @shifts } else { @stays }).filter(entry => {
      entry.outing_id == outing_id
        and not changes.any(other => other.is_shift == is_shift and other.was == entry)
    })

    changes.push(match action {
      :add(id, times) => {
        person = if is_shift { [wes_account, val_account][id % 2] } else { id }
        Change { is_shift, was: none, now: times.entry(0, person, @outing(outing_id)) }
      }
      :change(pick, times) => {
        was = unnamed[position(unnamed, pick) else continue]
        Change { is_shift, was, now: times.onto(was, @outing(outing_id)) }
      }
      :remove(pick) => Change {
        is_shift,
        was: unnamed[position(unnamed, pick) else continue],
        now: none,
      }
    })
  }

  changes
}

pub fn change_json(change: Change) -> Text {
  (kind, person) = if change.is_shift {
    ("shift", "worker_id")
  } else {
    ("attendance", "participant_id")
  }

  var body = if change.now is some(now) { times_json(now) } else { json.object() }
  if change.was is some(was) { body = body.put("id", was.id) }
  if change.was is none and change.now is some(now) { body = body.put(person, now.person) }
  verb = if change.was is none { "add" } else if change.now is none { "remove" } else { "change" }
  body.put("action", "{verb}_{kind}").finish()
}

type FewDrawn = List<Drawn> where it.size <= 2
type FewSteps = List<Step> where it.size <= 2

// A correction, and the requests that come between its proposal and its approval.
pub data Round { outing_id: Id, first: Drawn, more: FewDrawn, meanwhile: FewSteps }

pub fn play_round(edit current: Books, round: Round, workers: [TestClient]) {
  changes = current.changes_for(round.outing_id, [round.first] + round.more)
  play_correction(edit current, round.outing_id, changes, round.meanwhile, workers)
}

// Proposes the changes, takes the steps, and then compares the preview and the approval with the
// model's.
pub fn play_correction(
  edit current: Books,
  outing_id: Int,
  changes: [Change],
  meanwhile: [Step],
  workers: [TestClient],
) {
  if changes.is_empty() { return }

  id = created(scenes.propose(admin(), changes.map(change => change_json(change)), outing_id))
  proposed_for = current.outing(outing_id).day
  for step in meanwhile { take_step(edit current, step, workers) }
  expect books.load() == current

  var changed = copy current
  if current.outing(outing_id).day != proposed_for { return expect_refused(id, "stale") }
  if billing.change_timesheet(edit changed, changes) is some(code) {
    return expect_refused(id, code)
  }

  effects = billing.put_claims_right(edit changed, outing_id)
  broken = changed.broken_since(current)
  if broken == :happened_on_its_date { return expect_refused(id, "wrong_date") }

  expect scenes.preview(id).json_at("effects") == effects
  approved = scenes.approve(id)
  expect approved.json_at("effects") == effects and broken is none
  expect approved.contains("claim_id") == (changed.claim_lines.size > current.claim_lines.size)
  current = changed
  expect books.load() == current
}
