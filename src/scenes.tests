// Steps for the tests that run the real server, beside an empty database and on a simulated network
// and clock. The clock starts on 2027-03-01, just after 09:00 UTC.
import json
import keys { FakeKeys }
import sql
import tasks
import server/db { Schema }
import server/scenarios { Reply, TestClient, as_user }
import server/test_db
import ./books
import ./database
import ./main

const admin_token: Str = "the admin's token for tests"

// The test database accepts any client, so its password is empty.
pub fn test_keys() -> FakeKeys {
  FakeKeys.with_keys([("DATABASE_URL", "".bytes), ("ADMIN_TOKEN", admin_token.bytes)])
}

pub fn with_server(scene: fn()) {
  test_db.run(main.main, database.Migrations.steps, settings: ["TIME_ZONE=Australia/Sydney"], scene)
}

fn with_token(name: Str, token: Str) -> TestClient {
  as_user(name).with_header("authorization", "Bearer {token}")
}

pub fn admin() -> TestClient { with_token("admin", admin_token) }

// Returns the id of what a request added.
pub fn created(reply: Reply) -> Int {
  expect reply.status() == 201
  reply.int_at("id")
}

pub fn add_account(name: Str, role: Str) -> TestClient {
  id = created(
    admin().post("/accounts", json.object().put("name", name).put("role", role).finish())
  )
  with_token(name, admin().post("/accounts/{id}/token", "").text_at("token"))
}

pub fn add_participant(name: Str) -> Int {
  created(admin().post("/participants", json.object().put("name", name).finish()))
}

pub fn add_activity(name: Str) -> Int {
  created(admin().post("/activities", json.object().put("name", name).finish()))
}

// Adds participants 1 to 3, and activities 1 and 2.
pub fn add_people() {
  for name in ["Ann", "Bo", "Cy"] { _ = add_participant(name) }
  for name in ["Swimming", "Art"] { _ = add_activity(name) }
}

pub fn with_people(scene: fn()) {
  with_server(() => {
    add_people()
    scene()
  })
}

// Returns an agreement line's JSON.
pub fn line(hours: Str, min_group: Int, max_group: Int, activity: Int = 1) -> Text {
  """
    \{"activity_id":{activity},"hours":{hours},"min_group":{min_group},"max_group":{max_group}}
    """
}

pub fn agreement_json(participant: Int, lines: [Text], starts_on: Str, ends_on: Str) -> Text {
  """
    \{"participant_id":{participant},"reference":"Plan of participant {participant}",
    "starts_on":"{starts_on}","ends_on":"{ends_on}","lines":[{lines.join(",")}]}
    """
}

pub fn agree(
  participant: Int,
  lines: [Text],
  starts_on: Str = "2027-01-01",
  ends_on: Str = "2027-12-31",
) -> Reply {
  admin().post("/agreements", agreement_json(participant, lines, starts_on, ends_on))
}

pub fn outing_json(planned_group: Int, date: Str, activity: Int = 1) -> Text {
  """
    \{"title":"Beach","activity_id":{activity},"planned_group":{planned_group},"date":"{date}"}
    """
}

// The outing is for activity 1.
pub fn plan_outing(planned_group: Int, date: Str = "2027-02-01") -> Int {
  created(admin().post("/outings", outing_json(planned_group, date)))
}

pub fn move_outing(id: Int, planned_group: Int, date: Str) -> Reply {
  admin().put("/outings/{id}", outing_json(planned_group, date))
}

pub fn clock_time(minute: Int) -> Text {
  "{(minute / 60 % 24).zero_pad(2)}:{(minute % 60).zero_pad(2)}"
}

// A test may leave the seconds out of a time, as in "2026-12-07T09:00+11:00".
pub fn with_seconds(time: Str) -> Text {
  if time[16..].starts_with(":") { time } else { "{time[..16]}:00{time[16..]}" }
}

// Begins a body with two times, which each have their date and offset.
pub fn between(starts_at: Str, ends_at: Str) -> json.Writer {
  json.object().put("starts_at", with_seconds(starts_at)).put("ends_at", with_seconds(ends_at))
}

// Begins a body with two times of day, in Sydney's summer time.
pub fn times(start: Str, end: Str, date: Str = "2027-02-01") -> json.Writer {
  between("{date}T{start}+11:00", "{date}T{end}+11:00")
}

pub fn work(
  worker: TestClient,
  outing: Int,
  start: Str,
  end: Str,
  date: Str = "2027-02-01",
) -> Reply {
  worker.post("/outings/{outing}/shifts", times(start, end, date).finish())
}

pub fn attend(
  worker: TestClient,
  outing: Int,
  participant: Int,
  start: Str,
  end: Str,
  date: Str = "2027-02-01",
) -> Reply {
  body = times(start, end, date).put("participant_id", participant).finish()
  worker.post("/outings/{outing}/attendance", body)
}

// Starts after outing 1, which was planned for three, and passes its worker to the scene. He worked
// from 09:00 to 12:00. Ann stayed throughout, Bo left at 11:00 and Cy at 10:00. Each has ten hours
// in groups of 2 to 4, on the agreement and the line that have their own id. So their shares are
// 80, 50 and 20 minutes.
pub fn with_beach_day(scene: fn(TestClient)) {
  with_people(() => {
    (wes, outing) = (add_account("wes", "worker"), plan_outing(3))
    _ = created(work(wes, outing, "09:00", "12:00"))
    for (participant, left) in [(1, "12:00"), (2, "11:00"), (3, "10:00")] {
      _ = created(agree(participant, [line("10", 2, 4)]))
      _ = created(attend(wes, outing, participant, "09:00", left))
    }

    scene(wes)
  })
}

// Starts after outing 1, and passes its worker to the scene. He was with Ann alone from 09:00 to
// 12:00, and that has been claimed as line 1, against her hours for groups of 1.
pub fn with_one_to_one_claimed(hours: Str, scene: fn(TestClient)) {
  with_people(() => {
    (wes, outing) = (add_account("wes", "worker"), plan_outing(1))
    _ = created(agree(1, [line(hours, 1, 1)]))
    _ = created(work(wes, outing, "09:00", "12:00"))
    _ = created(attend(wes, outing, 1, "09:00", "12:00"))
    _ = created(claim_for(outing))
    scene(wes)
  })
}

pub fn is_outing_claimed(reply: Reply) -> Bool {
  reply.status() == 409
    and reply.body
      == `{"error":"The outing has been claimed, so propose a correction instead.","code":"outing_claimed"}`
}

pub fn chargeable_minutes(outing: Int = 1) -> Int {
  admin().get("/outings/{outing}/shares").int_at("chargeable_minutes")
}

pub fn claim_for(outing: Int) -> Reply { admin().post("/outings/{outing}/claims", "") }

pub fn reject_line(id: Int) -> Reply {
  admin().post("/claim-lines/{id}/reject", `{"reason":"Wrong times"}`)
}

pub fn withdraw_line(id: Int) -> Reply {
  admin().post("/claim-lines/{id}/withdraw", `{"reason":"Our mistake"}`)
}

pub fn pay_line(id: Int) -> Reply { admin().post("/claim-lines/{id}/pay", "") }
pub fn repay_line(id: Int) -> Reply { admin().post("/claim-lines/{id}/repay", "") }
pub fn resubmit_line(id: Int) -> Reply { admin().post("/claim-lines/{id}/resubmit", "") }

// Starts after outing 1, which was planned for three, and passes the workers Wes and Kim to the
// scene. Their accounts are 2 and 3. Wes worked from 09:00 to 15:00, and Ann, Bo and Cy stayed
// throughout, so each has a share of 120 minutes. Di, who is participant 4, isn't recorded. Each
// has `hours` in groups of 2 to 4, on the agreement and the line that have their own id.
pub fn with_day_out(hours: [Str], scene: fn(TestClient, TestClient)) {
  with_people(() => {
    (wes, kim) = (add_account("wes", "worker"), add_account("kim", "worker"))
    (outing, _) = (plan_outing(3), add_participant("Di"))
    for at, theirs in hours { _ = created(agree(at + 1, [line(theirs, 2, 4)])) }
    _ = created(work(wes, outing, "09:00", "15:00"))
    for participant in 1..=3 {
      _ = created(attend(wes, outing, participant, "09:00", "15:00"))
    }

    scene(wes, kim)
  })
}

// The same, once Ann, Bo and Cy have submitted lines with their own ids.
pub fn with_day_out_claimed(
  hours: [Str] = ["40", "40", "40", "40"],
  scene: fn(TestClient, TestClient),
) {
  with_day_out(hours, (wes, kim) => {
    _ = created(claim_for(1))
    scene(wes, kim)
  })
}

// Outing 1, which is planned for two. Wes works from `start` to `end`, and Ann and Bo attend. With
// the defaults, each of the two has a share of 90 minutes.
pub data PairOut {
  date: Text = "2026-12-07",
  start: Text = "2026-12-07T09:00+11:00",
  end: Text = "2026-12-07T12:00+11:00",
  bo_left: Text? = none,  // He stays to the end if it's none.

  // These participants have 40 hours in groups of 2 to 4, for all of 2026.
  funded: List<Int> = [1, 2, 3],
}

// Enters it after `add_people`, and returns Wes.
pub fn PairOut.enter(self) -> TestClient {
  (wes, outing) = (add_account("wes", "worker"), plan_outing(2, @date))
  for participant in @funded {
    _ = created(agree(participant, [line("40", 2, 4)], "2026-01-01", "2026-12-31"))
  }

  _ = created(wes.post("/outings/{outing}/shifts", between(@start, @end).finish()))
  for (participant, left) in [(1, @end), (2, @bo_left else @end)] {
    stay = between(@start, left).put("participant_id", participant)
    _ = created(wes.post("/outings/{outing}/attendance", stay.finish()))
  }

  wes
}

// Starts after that outing, and passes its worker to the scene.
pub fn with_pair_out(outing: PairOut = PairOut {}, scene: fn(TestClient)) {
  with_people(() => scene(outing.enter()))
}

// These return the JSON of a correction's changes.
pub fn shift_added(start: Str, end: Str, worker: Int? = none, date: Str = "2027-02-01") -> Text {
  change = times(start, end, date).put("action", "add_shift")
  if worker is some(id) { change.put("worker_id", id).finish() } else { change.finish() }
}

pub fn shift_changed(id: Int, start: Str, end: Str, date: Str = "2027-02-01") -> Text {
  times(start, end, date).put("action", "change_shift").put("id", id).finish()
}

pub fn shift_removed(id: Int) -> Text {
  json.object().put("action", "remove_shift").put("id", id).finish()
}

pub fn attendance_added(participant: Int, start: Str, end: Str, date: Str = "2027-02-01") -> Text {
  times(start, end, date)
    .put("action", "add_attendance")
    .put("participant_id", participant)
    .finish()
}

pub fn attendance_changed(id: Int, start: Str, end: Str, date: Str = "2027-02-01") -> Text {
  times(start, end, date).put("action", "change_attendance").put("id", id).finish()
}

pub fn attendance_removed(id: Int) -> Text {
  json.object().put("action", "remove_attendance").put("id", id).finish()
}

// Adds Di to the whole of `with_day_out`'s outing.
pub fn add_di() -> Text { attendance_added(4, "09:00", "15:00") }

// Adds Cy to the whole of a default PairOut.
pub fn add_cy() -> Text { attendance_added(3, "09:00", "12:00", "2026-12-07") }

pub fn propose(client: TestClient, changes: [Text], outing: Int = 1) -> Reply {
  client.post(
    "/outings/{outing}/corrections",
    """
      \{"reason":"The sheet was wrong","changes":[{changes.join(",")}]}
      """,
  )
}

pub fn preview(id: Int) -> Reply { admin().get("/corrections/{id}/preview") }
pub fn approve(id: Int) -> Reply { admin().post("/corrections/{id}/approve", "") }

pub fn decline(id: Int) -> Reply {
  admin().post("/corrections/{id}/decline", `{"reason":"The sheet was right"}`)
}

pub fn propose_and_approve(changes: [Text], outing: Int = 1) -> Reply {
  approve(created(propose(admin(), changes, outing)))
}

pub fn is_conflict(reply: Reply, code: Str) -> Bool {
  reply.status() == 409 and reply.text_at("code") == code
}

// A correction's preview and its approval both have to get this refusal, and leave it pending with
// nothing altered.
pub fn expect_refused(correction: Int, code: Str) {
  before = books.load()
  expect is_conflict(preview(correction), code) and is_conflict(approve(correction), code)
  expect books.load() == before
  expect admin().get("/corrections/{correction}").text_at("status") == "pending"
}

// Sends requests at about the same time, in each of several orders.
pub fn race(count: Size = 2, send: concurrent fn(Int) -> Reply) -> List<Reply> {
  (later, delay) = (each(0..count), each(0ms, 1ms, 2ms, 3ms, 5ms, 10ms, 20ms, 50ms, 100ms, 1s))
  tasks.map_index(count, i => {
    if i == later { _ = tasks.sleep(delay) }
    send(i)
  })
}

// Sends a statement straight to the database, as a route with a bug might, and returns why it was
// refused.
pub fn refusal_of(statement: sql.Statement) -> Text? {
  with db.Pool = db.new_pool(), db.Db = test_db.of_scene() {
    _ = db.execute(statement) catch e { return "{e}" }
  }

  none
}
