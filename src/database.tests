import keys
import sql
import server/db
import server/scenarios
import server/test_db
import ./main
import ./scenes { admin, chargeable_minutes, times }

with scenarios
with Keys, keys.KeyChecks = scenes.test_keys()

// These old schemas are each named for the first migration that they lack. A step's name can't be
// read, so they're counted, and the counts hold because steps are only ever added at the end.
fn before_claims_within_shares() -> List<db.Step> { copy Migrations.steps[..15] }
fn before_add_service_date() -> List<db.Step> { copy Migrations.steps[..23] }

const claimed_outing: Sql = """
  insert into account (name, role) values ('Wes', 'worker');
  insert into participant (name) values ('Ann');
  insert into activity (name) values ('Swimming');
  insert into agreement values (1, 1, 'Plan', '2027-01-01', '2027-12-31');
  insert into agreement_line (agreement_id, activity_id, hours, min_group, max_group)
    values (1, 1, 10, 1, 1);
  insert into outing values (1, 'Beach', 1, 1, '2027-02-01', '2027-02-01T00:00+11');
  insert into shift values (1, 1, 2, '2027-02-01T09:00+11', '2027-02-01T10:00+11');
  insert into attendance values (1, 1, 1, '2027-02-01T09:00+11', '2027-02-01T12:00+11');
  insert into share values (1, 1, 1, 60);
  insert into claim (outing_id) values (1);
  insert into claim_line (claim_id, outing_id, participant_id, version, status, unfunded_minutes)
    values (1, 1, 1, 1, 'paid', 0);
  insert into portion values (1, 1, 60)
  """

// The server starts on an old database that has those rows, and runs the later migrations.
fn with_old_claim(more: [Sql] = [], scene: fn()) {
  test_db.run(main.main, before_claims_within_shares(), inserts: [claimed_outing] + more, scene)
}

test "the rules about shares can be added to a database that has claims" {
  with_old_claim(() => {
    expect scenes.refusal_of("delete from share") == "it broke the rule claims_within_shares"
    expect admin().put("/shifts/1", times("09:00", "11:00").finish()).status() == 200
    expect chargeable_minutes() == 120
  })
}

test "a line that was withdrawn before repayments were tracked stays so" {
  withdrawn: Sql = "update claim_line set status = 'withdrawn'"
  with_old_claim([withdrawn], () => {
    expect admin().get("/claim-lines/1").text_at("status") == "withdrawn"
    expect scenes.repay_line(1).text_at("code") == "wrong_status"
  })
}

test "an approval doesn't bring back a line from before it was recorded who withdrew one" {
  withdrawn: Sql = """
    update claim_line set status = 'withdrawn', withdrawal_reason = 'The sheet was wrong'
    """
  with_old_claim([withdrawn], () => {
    scenarios.start(["TIME_ZONE=Australia/Sydney"])
    _ = scenes.created(scenes.propose(admin(), [scenes.shift_changed(1, "09:00", "11:00")]))
    expect scenes.approve(1).json_at("effects")
      == `[{"participant_id":1,"minutes_before":60,"minutes_after":120,"outcome":"none"}]`
    expect scenes.resubmit_line(1).int_at("lines.0.minutes") == 120
  })
}

test "a line that was paid before repayments were tracked has to be repaid" {
  with_old_claim(() => {
    expect scenes.withdraw_line(1).text_at("status") == "repayment_due"
    expect scenes.repay_line(1).text_at("status") == "repaid"
  })
}

test "a claim from before service dates were kept has its own outing's date" {
  another: Sql = """
    insert into outing values (2, 'Pool', 1, 1, '2027-02-05', '2027-02-05T00:00+11');
    insert into claim (outing_id) values (2)
    """
  with_old_claim([another], () => {
    expect admin().get("/claims/1").text_at("service_date") == "2027-02-01"
    expect admin().get("/claims/2").text_at("service_date") == "2027-02-05"
  })
}

const corrected_outing: Sql = """
  insert into account (name, role) values ('Wes', 'worker');
  insert into activity (name) values ('Swimming');
  insert into outing values (1, 'Beach', 1, 1, '2027-02-01', '2027-02-01T00:00+11');
  insert into correction (outing_id, status, reason, changes, proposed_by, decided_by)
  select 1, status, 'Wes was there', jsonb_build_array(jsonb_build_object(
      'action', 'add_shift', 'worker_id', 2,
      'starts_at', '2027-01-31T23:00:00.000Z', 'ends_at', '2027-02-01T00:00:00.000Z')),
    2, decided_by
  from (values ('pending', null), ('approved', 1)) as kinds (status, decided_by)
  """

test "a correction from before outings could move is for the day that its outing was on" {
  test_db.run(main.main, before_add_service_date(), inserts: [corrected_outing], () => {
    expect scenes.refusal_of("update correction set changes = '[]'")
      == "it broke the rule corrections_are_decided_once"
    expect scenes.preview(1).status() == 200
    expect scenes.move_outing(1, 1, "2027-02-08").status() == 200
    expect scenes.is_conflict(scenes.approve(1), "stale")
  })
}
