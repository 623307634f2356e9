// How much a worker can learn of agreements, claims and others' timesheets. Each scene runs in two
// worlds that differ in a secret, and the worker's replies have to be the same in both, byte for
// byte.
import keys
import server/scenarios { Reply, TestClient }
import server/two_worlds
import ./scenes {
  PairOut, add_account, add_people, admin, agree, attend, claim_for, created, line, pay_line,
  reject_line, resubmit_line, times, with_pair_out, with_server, withdraw_line, work,
}

with scenarios
with Keys, keys.KeyChecks = scenes.test_keys()

// Nobody has an agreement until `claim_for_both`, so that a world can keep those secret.
const unfunded = PairOut {
  date: "2027-02-01",
  start: "2027-02-01T09:00+11:00",
  end: "2027-02-01T12:00+11:00",
  funded: [],
}

fn claim_for_both(hours: Str = "10") -> Reply {
  for participant in [1, 2] { _ = created(agree(participant, [line(hours, 2, 4)])) }
  claim_for(1)
}

// Sends each kind of write that can lower a share, and returns their statuses.
fn lower_shares(wes: TestClient) -> List<Int> {
  shorter = times("09:00", "10:00").finish()
  replies = [
    attend(wes, 1, 3, "09:00", "12:00"),
    wes.put("/attendance/1", shorter),
    wes.put("/shifts/1", shorter),
    wes.delete("/attendance/2"),
    wes.delete("/shifts/1"),
  ]

  replies.map(reply => reply.status())
}

test "while no line is live, a worker can't tell that there are agreements or claims" {
  set_time_limit(10m)
  two_worlds.run(with_server, worlds => {
    add_people()
    wes = unfunded.enter()
    _ = worlds.secretly(admin(), [wes], () => {
      _ = claim_for_both()
      expect reject_line(1).status() == 200 and pay_line(2).status() == 200
      withdraw_line(2)
    })

    expect wes.delete("/agreements/1/lines/1").status() == 403
    expect lower_shares(wes) == [201, 200, 200, 204, 204]
  })
}

test "a worker's refusal is the same, whichever line is in the way" {
  set_time_limit(10m)
  two_worlds.run(with_server, worlds => {
    add_people()
    wes = unfunded.enter()
    _ = created(claim_for_both())
    _ = worlds.secretly(admin(), [wes], () => {
      for id in [1, 2] {
        expect reject_line(id).status() == 200
        expect pay_line(resubmit_line(id).int_at("lines.0.id")).status() == 200
      }

      admin().put("/agreements/1/lines/1", line("3", 2, 6))
    })

    expect wes.post("/claim-lines/1/repay", "").status() == 403
    id = created(scenes.propose(wes, [scenes.attendance_removed(1)]))
    expect wes.post("/corrections/{id}/approve", "").status() == 403
    expect lower_shares(wes) == [409; 5]
  })
}

test "only a change to the timesheet tells a worker that there's a live line" {
  set_time_limit(10m)
  timesheet_writes: [Str] = [
    "POST /outings/:id/shifts",
    "PUT /shifts/:id",
    "DELETE /shifts/:id",
    "POST /outings/:id/attendance",
    "PUT /attendance/:id",
    "DELETE /attendance/:id",
  ]

  two_worlds.run(with_server, except: timesheet_writes, worlds => {
    add_people()
    wes = unfunded.enter()
    _ = worlds.secretly(admin(), [wes], () => claim_for_both())
    expect wes.delete("/agreements/1/lines/1").status() == 403
  })
}

type Tenths = Int where 1 <= it <= 15  // of an hour
type Whose = ann | bo | both

// Claims the outing, and returns Wes's replies as he tries ever shorter times there, and on an
// outing that's unclaimed. He then has shorter ones approved as corrections.
fn replies_with(tenths: Tenths, live: Whose, is_paid: Bool) -> List<(Int, Text)> {
  var replies = List<Reply>()
  with_pair_out(unfunded, wes => {
    unclaimed = scenes.plan_outing(2)
    _ = created(claim_for_both("{tenths / 10}.{tenths % 10}"))
    for (id, whose) in [(1, Whose.ann), (2, Whose.bo)] {
      if live != whose and live != :both {
        expect reject_line(id).status() == 200
      } else if is_paid {
        expect pay_line(id).status() == 200
      }
    }

    for at, minutes in [200, 179, 150, 120, 90, 60, 36, 24, 12, 1] {
      end = scenes.clock_time(9 * 60 + minutes)
      for path in ["/attendance/1", "/attendance/2", "/shifts/1"] {
        replies.push(wes.put(path, times("09:00", end).finish()))
      }

      replies.push(attend(wes, 1, 3, "09:00", end))
      replies.push(work(wes, unclaimed, "{13 + at}:00", "{13 + at}:30"))
      replies.push(attend(wes, unclaimed, 1, "{13 + at}:00", "{13 + at}:30"))
    }

    replies.push(work(wes, 1, "08:00", "09:00"))
    for path in ["/attendance/1", "/attendance/2", "/shifts/1"] { replies.push(wes.delete(path)) }

    for end in ["11:00", "09:30", "09:01"] {
      proposed = scenes.propose(wes, [scenes.shift_changed(1, "09:00", end)])
      replies.push(proposed)
      expect scenes.approve(created(proposed)).status() == 200
      for path in ["/corrections/{created(proposed)}", "/corrections", "/outings/1/timesheet"] {
        replies.push(wes.get(path))
      }
    }
  })

  replies.map(reply => (reply.status(), reply.body))
}

test "a worker's replies don't depend on a live line's minutes, or on whose it is" (
  tenths: Tenths,
  live: Whose,
  is_paid: Bool,
) {
  set_time_limit(5m)
  expect replies_with(tenths, live, is_paid) == replies_with(15, :both, false)
}

test "a worker who has no shift can't tell what's on any timesheet" {
  set_time_limit(10m)

  // Submitting a shift is how they come to see the attendance.
  two_worlds.run(with_server, except: ["POST /outings/:id/shifts"], worlds => {
    (wes, val) = (add_account("wes", "worker"), add_account("val", "worker"))
    (_, ann) = (scenes.add_activity("Swimming"), scenes.add_participant("Ann"))
    outings = [scenes.plan_outing(2), scenes.plan_outing(2)]
    _ = worlds.secretly(admin(), [val], () => {
      _ = created(work(wes, outings[0], "09:00", "12:00"))
      attend(wes, outings[0], ann, "09:00", "12:00")
    })

    expect val.post("/outings/1/claims", "").status() == 403
    for (start, end) in [
      ("08:00", "09:00"),
      ("08:00", "13:00"),
      ("10:00", "11:00"),
      ("11:00", "10:00"),
    ] {
      for outing in outings { _ = attend(val, outing, ann, start, end) }
      for path in ["/shifts/1", "/attendance/1"] { _ = val.put(path, times(start, end).finish()) }
      for change in [
        scenes.attendance_added(ann, start, end),
        scenes.attendance_changed(1, start, end),
        scenes.shift_changed(1, start, end),
      ] {
        _ = scenes.propose(val, [scenes.shift_added(start, end), change])
      }
    }
  })
}
