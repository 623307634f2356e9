import keys
import tasks
import server/scenarios
import ./scenes { add_account, admin, attend, plan_outing, times, with_people, work }

with scenarios
with Keys, keys.KeyChecks = scenes.test_keys()

test "a worker records their own shift, and attendance where they worked" {
  with_people(() => {
    (wes, val, outing) =
      (add_account("wes", "worker"), add_account("val", "worker"), plan_outing(2))
    expect work(wes, outing, "09:00", "12:00").int_at("worker_id") == 2
    expect attend(wes, outing, 1, "09:00", "10:00").status() == 201
    expect attend(val, outing, 2, "09:00", "10:00").status() == 403

    path = "/outings/{outing}/timesheet"
    expect val.get(path).body == `{"shifts":[],"attendance":[]}`
    expect wes.get(path).int_at("attendance.size") == 1
    expect admin().get(path).body == wes.get(path).body
  })
}

test "only a coordinator enters a shift for someone else" {
  with_people(() => {
    (wes, cora) = (add_account("wes", "worker"), add_account("cora", "coordinator"))
    path = "/outings/{plan_outing(2)}/shifts"
    expect wes.post(path, times("09:00", "10:00").put("worker_id", 3).finish()).status() == 403
    expect cora.post(path, times("09:00", "10:00").finish()).text_at("field") == "worker_id"
    expect cora.post(path, times("09:00", "10:00").put("worker_id", 9).finish()).status() == 400
    expect cora.post(path, times("09:00", "10:00").put("worker_id", 2).finish()).status() == 201
  })
}

test "times are whole minutes of the outing's day or the next morning, and have passed" {
  with_people(() => {
    (wes, path) = (add_account("wes", "worker"), "/outings/{plan_outing(2)}/shifts")
    for (starts_at, ends_at, status) in [
      ("2027-02-01T09:00:00", "2027-02-01T09:00:00", 400),
      ("2027-02-01T09:00:30", "2027-02-01T10:00:00", 400),
      ("2027-01-31T23:59:00", "2027-02-01T10:00:00", 400),
      ("2027-02-01T09:00:00", "2027-02-02T12:01:00", 400),
      ("2027-02-01T00:00:00", "2027-02-02T12:00:00", 201),
    ] {
      body = json.object().put("starts_at", "{starts_at}+11:00").put("ends_at", "{ends_at}+11:00")
      expect wes.post(path, body.finish()).status() == status
    }

    // It's just after 20:00 in Sydney.
    today = plan_outing(2, "2027-03-01")
    expect work(wes, today, "19:00", "21:00", "2027-03-01").text_at("code") == "not_yet"
    expect work(wes, today, "19:00", "20:00", "2027-03-01").status() == 201
  })
}

test "nobody is in two places at once, even if both are submitted together" {
  with_people(() => {
    (wes, ids) = (add_account("wes", "worker"), [plan_outing(2), plan_outing(2)])
    shifts = tasks.map_index(2, i => work(wes, ids[i], "09:00", "10:00").status())
    stays = tasks.map_index(2, i => attend(admin(), ids[i], 1, "09:00", "10:00").status())
    expect shifts.sorted() == [201, 409] and stays.sorted() == [201, 409]
    for outing in ids {
      expect work(wes, outing, "09:59", "11:00").text_at("code") == "overlap"
      expect attend(admin(), outing, 1, "09:59", "11:00").text_at("code") == "overlap"
    }

    expect work(wes, ids[0], "10:00", "11:00").status() == 201
    expect attend(wes, ids[0], 1, "10:00", "11:00").status() == 201
  })
}
