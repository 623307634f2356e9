import json
import keys
import server/access_test { Customer }
import server/request_search
import server/scenarios { Reply }
import server/test_db
import ./books
import ./scenes { add_account, admin, attend, claim_for, created, line, times, with_server, work }

with scenarios
with Keys, keys.KeyChecks = scenes.test_keys()

fn done(reply: Reply) { expect reply.status() == 200 }

// Takes one outing from its agreement to a resubmitted claim line, and leaves others with a line
// that's live and one that awaits repayment, so that each route has work to do. The request search
// only learns from what the team's own people send, so the admin just makes their accounts.
fn set_up_team(name: Str) -> Customer {
  coordinator = add_account("{name} coordinator", "coordinator")
  worker_name: Text = "{name} worker"
  (worker, other) = (add_account(worker_name, "worker"), add_account("{name} other", "worker"))
  named = json.object().put("name", name).finish()
  participant = created(coordinator.post("/participants", named))
  activity = created(coordinator.post("/activities", named))
  terms =
    scenes.agreement_json(participant, [line("2", 2, 4, activity)], "2027-01-01", "2027-12-31")
  agreement = created(coordinator.post("/agreements", terms))
  spare = coordinator.post("/agreements/{agreement}/lines", line("1", 5, 5, activity))
    .int_at("lines.1.id")
  _ = coordinator.put("/agreements/{agreement}/lines/{spare}", line("2", 5, 6, activity))

  plan = scenes.outing_json(2, "2027-02-01", activity)
  planned = List.filled_by(4, _ => created(coordinator.post("/outings", plan)))
  (claimed, owed, live, open) = (planned[0], planned[1], planned[2], planned[3])
  for (outing, start, end) in [
    (claimed, "09:00", "10:00"),
    (owed, "10:00", "11:00"),
    (open, "11:00", "12:00"),
    (live, "12:00", "13:00"),
  ] {
    shift = created(work(worker, outing, start, end))
    stay = created(attend(worker, outing, participant, start, end))
    _ = worker.put("/shifts/{shift}", times(start, end).finish())
    _ = worker.put("/attendance/{stay}", times(start, end).finish())
  }

  done(coordinator.put("/outings/{claimed}", scenes.outing_json(2, "2027-02-02", activity)))
  first = coordinator.post("/outings/{claimed}/claims", "").int_at("lines.0.id")
  done(coordinator.post("/claim-lines/{first}/reject", `{"reason":"Wrong times"}`))
  second = coordinator.post("/claim-lines/{first}/resubmit", "").int_at("lines.0.id")
  done(coordinator.post("/claim-lines/{second}/reject", `{"reason":"Wrong times"}`))
  paid = coordinator.post("/outings/{owed}/claims", "").int_at("lines.0.id")
  done(coordinator.post("/claim-lines/{paid}/pay", ""))
  done(coordinator.post("/claim-lines/{paid}/withdraw", `{"reason":"Our mistake"}`))
  _ = created(coordinator.post("/outings/{live}/claims", ""))

  // One is approved and one declined, and the rest are left pending.
  sheet = worker.get("/outings/{live}/timesheet")
  (shift, stay) = (sheet.int_at("shifts.0.id"), sheet.int_at("attendance.0.id"))
  proposed = [
    scenes.attendance_changed(stay, "12:00", "12:30"),
    scenes.attendance_removed(stay),
    scenes.attendance_added(participant, "12:30", "13:00"),
    scenes.shift_changed(shift, "12:00", "12:20"),
    scenes.shift_removed(shift),
    scenes.shift_added("13:00", "14:00", sheet.int_at("shifts.0.worker_id")),
  ].map(change => created(scenes.propose(worker, [change], live)))
  done(coordinator.post("/corrections/{proposed[0]}/approve", ""))
  done(coordinator.post("/corrections/{proposed[1]}/decline", `{"reason":"The sheet was right"}`))

  workers_reads = [
    "/participants /activities /outings /outings/:id /outings/:id/timesheet /healthz",
    "/corrections /corrections/:id",
  ].join(" ")
  workers_writes =
    "/outings/:id/shifts /outings/:id/attendance /shifts/* /attendance/* /outings/:id/corrections"
  Customer {
    people: [coordinator, worker, other],
    refused: [
      (worker, "GET /* except {workers_reads}"),
      (worker, "POST PUT DELETE /* except {workers_writes}"),
    ],
    never_changes: [
      ([worker], "select * from claim_line order by id"),
      ([worker], "select * from correction where status <> 'pending' order by id"),
      (
        [other],
        "select shift.* from shift join account on account.id = worker_id where name = {worker_name} order by id",
      ),
    ],
    never_sees: [
      ([worker], "select reference from agreement"),
      ([worker], "select rejection_reason from claim_line"),
    ],
  }
}

// This finds each route by itself, including any that's added later.
test "workers never see agreements or claims, or change each other's shifts" {
  set_time_limit(10m)

  // Only the admin writes accounts, and accounts.tests covers that.
  access_test.run(
    with_server,
    set_up_team,
    [:shared("/*"), :untested("POST /accounts"), :untested("/accounts/:id/token")],
    read_rows: test_db.rows,
  )
}

// Outing 1 is claimed, and each participant's agreement and line have their id.
test "a write to a path that names nothing gets 404, whatever its ids name elsewhere" {
  scenes.with_beach_day(_ => {
    _ = created(claim_for(1))
    before = books.load()
    for agreement in 1..=4 {
      for line_id in 1..=4 {
        if agreement == line_id and agreement < 4 { continue }

        path: Text = "/agreements/{agreement}/lines/{line_id}"
        expect admin().put(path, line("1", 2, 4)).status() == 404
        expect admin().delete(path).status() == 404
      }
    }

    for reply in [
      admin()
        .put("/agreements/4", `{"reference":"No","starts_on":"2027-01-01","ends_on":"2027-01-02"}`),
      admin().post("/agreements/4/lines", line("1", 2, 4)),
      admin().put("/outings/4", `{"title":"No","activity_id":1,"planned_group":2}`),
      admin().post("/outings/4/shifts", times("09:00", "10:00").put("worker_id", 2).finish()),
      attend(admin(), 4, 1, "09:00", "10:00"),
      claim_for(4),
      scenes.propose(admin(), [scenes.attendance_removed(1)], outing: 4),
      scenes.approve(4),
      scenes.decline(4),
      scenes.pay_line(4),
      scenes.reject_line(4),
      scenes.withdraw_line(4),
      scenes.repay_line(4),
      scenes.resubmit_line(4),
    ] {
      expect reply.status() == 404
    }

    for path in ["/shifts/4", "/attendance/4"] {
      expect admin().put(path, times("09:00", "10:00").finish()).status() == 404
      expect admin().delete(path).status() == 404
    }

    expect books.load() == before
  })
}

// Each seed takes about three minutes.
type FewSeeds = request_search.Seed where it < 8

test "no request panics or breaks one of the database's rules" (seed: FewSeeds) {
  set_time_limit(20m)
  admin_only: [Str] = ["POST /accounts", "POST /accounts/:id/token", "DELETE /accounts/:id/token"]
  request_search.run(with_server, seed, set_up_team, except: admin_only)
}
