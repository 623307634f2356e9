import keys
import tasks
import server/scenarios
import ./books
import ./scenes {
  add_account, admin, attend, between, chargeable_minutes, claim_for, created, is_outing_claimed,
  plan_outing, race, reject_line, resubmit_line, times, with_beach_day, with_people, withdraw_line,
  work,
}

with scenarios
with Keys, keys.KeyChecks = scenes.test_keys()

test "a worker records their own shift, and attendance where they worked" {
  with_people(() => {
    (wes, val, outing) =
      (add_account("wes", "worker"), add_account("val", "worker"), plan_outing(2))
    expect work(wes, outing, "09:00", "12:00").int_at("worker_id") == 2
    expect attend(wes, outing, 1, "09:00", "10:00").status() == 201
    expect attend(val, outing, 2, "09:00", "10:00").status() == 403

    path = "/outings/{outing}/timesheet"
    expect val.get(path).body == `{"shifts":[],"attendance":[]}`
    expect wes.get(path).int_at("attendance.size") == 1
    expect admin().get(path).body == wes.get(path).body
  })
}

test "a worker with no shift there is refused, whether or not the participant was there" {
  with_beach_day(_ => {
    val = add_account("val", "worker")
    expect attend(val, 1, 3, "10:00", "10:01").status() == 403
    expect attend(val, 1, 3, "09:59", "10:00").status() == 403
  })
}

test "only a coordinator enters a shift for someone else" {
  with_people(() => {
    (wes, cora) = (add_account("wes", "worker"), add_account("cora", "coordinator"))
    path = "/outings/{plan_outing(2)}/shifts"
    expect wes.post(path, times("09:00", "10:00").put("worker_id", 3).finish()).status() == 403
    expect cora.post(path, times("09:00", "10:00").finish()).text_at("field") == "worker_id"
    expect cora.post(path, times("09:00", "10:00").put("worker_id", 9).finish()).status() == 400
    expect cora.post(path, times("09:00", "10:00").put("worker_id", 2).finish()).status() == 201
  })
}

test "times are whole minutes of the outing's day or the next morning, and have passed" {
  with_people(() => {
    (wes, path) = (add_account("wes", "worker"), "/outings/{plan_outing(2)}/shifts")
    for (starts_at, ends_at, status) in [
      ("2027-02-01T09:00:00", "2027-02-01T09:00:00", 400),
      ("2027-02-01T09:00:30", "2027-02-01T10:00:00", 400),
      ("2027-01-31T23:59:00", "2027-02-01T10:00:00", 400),
      ("2027-02-01T09:00:00", "2027-02-02T12:01:00", 400),
      ("2027-02-01T00:00:00", "2027-02-02T12:00:00", 201),
    ] {
      body = between("{starts_at}+11:00", "{ends_at}+11:00")
      expect wes.post(path, body.finish()).status() == status
    }

    // It's just after 20:00 in Sydney.
    today = plan_outing(2, "2027-03-01")
    expect work(wes, today, "19:00", "21:00", "2027-03-01").text_at("code") == "not_yet"
    expect work(wes, today, "19:00", "20:00", "2027-03-01").status() == 201
  })
}

test "nobody is in two places at once, even if both are submitted together" {
  with_people(() => {
    (wes, ids) = (add_account("wes", "worker"), [plan_outing(2), plan_outing(2)])
    shifts = tasks.map_index(2, i => work(wes, ids[i], "09:00", "10:00").status())
    stays = tasks.map_index(2, i => attend(admin(), ids[i], 1, "09:00", "10:00").status())
    expect shifts.sorted() == [201, 409] and stays.sorted() == [201, 409]
    for outing in ids {
      expect work(wes, outing, "09:59", "11:00").text_at("code") == "overlap"
      expect attend(admin(), outing, 1, "09:59", "11:00").text_at("code") == "overlap"
    }

    expect work(wes, ids[0], "10:00", "11:00").status() == 201
    expect attend(wes, ids[0], 1, "10:00", "11:00").status() == 201
  })
}

test "a worker changes and removes their own records, and the shares follow" {
  with_beach_day(wes => {
    (val, shorter) = (add_account("val", "worker"), times("09:00", "11:00").finish())
    for path in ["/shifts/1", "/attendance/1"] {
      expect val.put(path, shorter).status() == 404 and val.delete(path).status() == 404
      expect wes.put(path, times("11:00", "09:00").finish()).text_at("code") == "bad_times"
    }

    expect wes.put("/shifts/1", shorter).status() == 200 and chargeable_minutes() == 120
    expect wes.delete("/attendance/2").status() == 204 and chargeable_minutes() == 90
    expect wes.put("/attendance/3", shorter).status() == 200 and chargeable_minutes() == 120
    expect wes.delete("/shifts/1").status() == 204 and chargeable_minutes() == 0
  })
}

test "a resubmitted line has the corrected minutes" {
  with_beach_day(wes => {
    _ = created(claim_for(1))
    shorter = times("09:00", "11:30").finish()
    expect admin().put("/shifts/1", shorter).text_at("code") == "would_overcharge"
    expect chargeable_minutes() == 150

    expect reject_line(1).status() == 200
    expect is_outing_claimed(wes.put("/shifts/1", shorter))
    expect admin().put("/shifts/1", shorter).status() == 200
    expect resubmit_line(1).int_at("lines.0.minutes") == 65
    expect admin().get("/claim-lines/1").int_at("minutes") == 80
  })
}

test "changing one person's times can't leave another's line too high" {
  with_beach_day(wes => {
    _ = created(claim_for(1))
    expect scenes.pay_line(2).status() == 200 and reject_line(3).status() == 200

    // Cy really stayed until 11:00, so Ann and Bo were charged for part of Cy's share.
    longer = times("09:00", "11:00").finish()
    for id in [1, 2] {
      expect is_outing_claimed(wes.put("/attendance/3", longer))
      expect admin().put("/attendance/3", longer).text_at("error").starts_with("Claim line {id} ")
      expect withdraw_line(id).status() == 200
    }

    expect wes.put("/attendance/3", longer).status() == 200
    expect scenes.repay_line(2).status() == 200
    expect [1, 2, 3].map(id => resubmit_line(id).int_at("lines.0.minutes")) == [70, 40, 40]
  })
}

test "a worker can't change an outing's timesheet while it has a live line" {
  is_paid = each(false, true)
  scenes.with_one_to_one_claimed("0.62", wes => {
    expect admin().get("/claim-lines/1").int_at("minutes") == 37
    if is_paid { expect scenes.pay_line(1).status() == 200 }

    (before, timesheet) = (books.load(), admin().get("/outings/1/timesheet"))
    for reply in [
      // Only the first of these would make the line too high.
      wes.put("/shifts/1", times("09:00", "09:36").finish()),
      wes.put("/shifts/1", times("09:00", "09:37").finish()),
      wes.put("/shifts/1", times("09:00", "12:30").finish()),
      wes.delete("/shifts/1"),
      work(wes, 1, "13:00", "14:00"),
      attend(wes, 1, 2, "09:00", "12:00"),
      wes.put("/attendance/1", times("09:00", "11:00").finish()),
      wes.delete("/attendance/1"),
      // These would overlap, or change nothing.
      work(wes, 1, "09:00", "10:00"),
      attend(wes, 1, 1, "09:00", "10:00"),
      wes.put("/shifts/1", times("09:00", "12:00").finish()),
    ] {
      expect is_outing_claimed(reply)
    }

    expect books.load() == before and wes.get("/outings/1/timesheet").body == timesheet.body
    expect work(wes, plan_outing(1), "13:00", "14:00").status() == 201
  })
}

test "a worker's 400, 403 and 404 refusals come before a claimed outing's" {
  scenes.with_one_to_one_claimed("0.62", wes => {
    (val, backwards) = (add_account("val", "worker"), times("10:00", "09:00").finish())
    expect work(wes, 1, "14:00", "13:00").status() == 400
    expect attend(wes, 1, 2, "14:00", "13:00").status() == 400
    expect attend(wes, 1, 9, "13:00", "14:00").status() == 400
    for path in ["/shifts/1", "/attendance/1"] {
      expect wes.put(path, backwards).status() == 400
      expect val.put(path, times("09:00", "10:00").finish()).status() == 404
      expect val.delete(path).status() == 404
    }

    for_wes = times("13:00", "14:00").put("worker_id", 2).finish()
    expect val.post("/outings/1/shifts", for_wes).status() == 403
    expect attend(val, 1, 2, "09:00", "10:00").status() == 403
    expect is_outing_claimed(work(val, 1, "09:00", "10:00"))
  })
}

test "a claimed outing that's full gives a worker the same refusal" {
  scenes.with_one_to_one_claimed("0.62", wes => {
    for n in 1..max_attendance {
      (start, end) = (scenes.clock_time(720 + n), scenes.clock_time(721 + n))
      _ = created(attend(admin(), 1, 1, start, end))
      if n < max_shifts {
        _ = created(
          admin().post("/outings/1/shifts", times(start, end).put("worker_id", 2).finish())
        )
      }
    }

    expect is_outing_claimed(work(wes, 1, "07:00", "08:00"))
    expect is_outing_claimed(attend(wes, 1, 1, "07:00", "08:00"))
    expect reject_line(1).status() == 200
    expect work(wes, 1, "07:00", "08:00").text_at("code") == "outing_full"
    expect attend(wes, 1, 1, "07:00", "08:00").text_at("code") == "outing_full"
  })
}

test "a coordinator can change a claimed outing, and a worker can again once no line is live" {
  scenes.with_one_to_one_claimed("0.62", wes => {
    (cora, too_short) = (add_account("cora", "coordinator"), times("09:00", "09:36").finish())
    expect cora.put("/shifts/1", times("09:00", "12:30").finish()).status() == 200
    refused = cora.put("/shifts/1", too_short)
    expect refused.status() == 409 and refused.text_at("code") == "would_overcharge"
    expect reject_line(1).status() == 200 and wes.put("/shifts/1", too_short).status() == 200
  })
}

test "a late shift that races with a claim is either in the claim or refused" {
  with_beach_day(wes => {
    _ = created(attend(wes, 1, 1, "13:00", "14:00"))
    replies = race(i => if i == 0 { work(wes, 1, "13:00", "14:00") } else { claim_for(1) })
    claimed = replies[1].int_at("lines.0.minutes")
    if replies[0].status() == 201 {
      expect claimed == 80 + 30
    } else {
      expect is_outing_claimed(replies[0]) and claimed == 80
    }
  })
}

test "a claim and the removal of its shift can't both succeed" {
  with_beach_day(wes => {
    statuses = tasks.map_index(2, i => {
      reply = if i == 0 { claim_for(1) } else { wes.delete("/shifts/1") }
      reply.status()
    })

    expect statuses == [201, 409] or statuses == [409, 204]
  })
}

test "changes that are made together all reach the shares" {
  with_beach_day(wes => {
    shorter = times("09:00", "09:30").finish()
    expect tasks.map_index(3, i => wes.put("/attendance/{i + 1}", shorter).status()) == [200; 3]
    expect chargeable_minutes() == 30
  })
}
