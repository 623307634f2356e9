// Who is calling, and which rows they may reach. A statement takes each table from one of these
// functions, whose parameter is the kind of caller that it's open to.

import error
import json { Json }
import keys
import sql { Row }
import server/auth
import server/db { Tx }
import server/http { MaybeStaff, Staff }
import server/owned
import server/row
import server/row_ids
import server/tables
import server/verbs
import ./corrections { Correction }

// ## Callers

// In order of rank, since the library knows a role by its number.
pub type Role = worker | coordinator | admin
pub Role is Json
pub Role is Row

// Anyone who has signed in. Its `staff` is none for a worker.
pub type User = MaybeStaff<Text>

// A coordinator, or the admin.
pub type Coordinator = Staff<Text>
pub type Admin = verbs.HasRole<Text, 2>

// The first migration adds this account.
const admin_id: Str = "1"

data TokenOwner is Row { id: Int, role: Role }

// The admin's token is a setting. Every other is stored, as its hash.
pub fn sign_in(request: http.SignInRequest, admin_token: keys.Key) -> auth.SignIn<Text> {
  proof = auth.verify_key("ADMIN_TOKEN", request.bearer(), admin_token) catch e {
    return auth.key_unavailable(e)
  }

  if proof is not none {
    return auth.by_proof_lookup(proof, _ => :found(copy admin_id, Int(Role.admin)))
  }

  auth.by_hash(request.bearer(), hash => {
    owner = Accounts.whole().find_by_token<TokenOwner>("token_hash", hash) else return :unknown
    :found("{owner.id}", Int(owner.role))
  })
}

// Reads a list's `after` and `limit` from the query string.
pub type Paging = owned.Wanted<100>

// ## Accounts

pub fn account_id(user: User) -> Int { as_number(user.caller.id) }
pub fn coordinator_id(coordinator: Coordinator) -> Int { as_number(coordinator.id) }

fn as_number(id: Str) -> Int { id.to_int() else panic("sign_in gives numbers as ids") }

pub type Accounts {}
Accounts is tables.Shared { name = "account" }

pub fn accounts(_: Coordinator) -> sql.Rows<Accounts> { Accounts.rows().read_only() }

// The admin's own account is left out, so that only ADMIN_TOKEN ever signs in as the admin.
pub fn accounts_to_edit(_: Admin) -> sql.Writable<Accounts, sql.Everyone> {
  Accounts.rows().where("role <> 'admin'")
}

// ## What coordinators keep, and everyone reads

pub type Participants {}
Participants is tables.Shared { name = "participant" }

pub Participants is row_ids.Table {
  Key = Int
  fn column() -> row_ids.Column { Participants.whole().ids_in("id") }
}

pub fn participants() -> sql.Rows<Participants> { Participants.rows().read_only() }

pub fn participants_to_edit(_: Coordinator) -> sql.Writable<Participants, sql.Everyone> {
  Participants.rows()
}

pub type Activities {}
Activities is tables.Shared { name = "activity" }

pub Activities is row_ids.Table {
  Key = Int
  fn column() -> row_ids.Column { Activities.whole().ids_in("id") }
}

pub fn activities() -> sql.Rows<Activities> { Activities.rows().read_only() }

pub fn activities_to_edit(_: Coordinator) -> sql.Writable<Activities, sql.Everyone> {
  Activities.rows()
}

pub type Outings {}
Outings is tables.Shared { name = "outing" }

pub Outings is row_ids.Table {
  Key = Int
  fn column() -> row_ids.Column { Outings.whole().ids_in("id") }
}

pub fn outings() -> sql.Rows<Outings> { Outings.rows().read_only() }

pub fn outings_to_edit(_: Coordinator) -> sql.Writable<Outings, sql.Everyone> { Outings.rows() }

// ## Timesheets

pub type Shifts {}
Shifts is tables.Shared { name = "shift" }

pub type Attendances {}
Attendances is tables.Shared { name = "attendance" }

// Returns whose shift is being entered. A worker's is their own, and a coordinator has to say.
pub fn worker_for(user: User, edit tx: Tx, named: Int?) -> Int {
  if user.staff is none {
    if named is some(id) and id != account_id(user) { fail error.forbidden() }
    return account_id(user)
  }

  found = tx.one<Int>("select id from {Accounts.rows()} where id = {named} and role <> 'admin'")
  error.check_field("worker_id", found, "has to be the account of whoever worked")
}

// A worker reaches only their own.
fn shifts_of(user: User) -> sql.Writable<Shifts, sql.Everyone> {
  if user.staff is not none { return Shifts.rows() }
  Shifts.rows().restrict_to("worker_id = {account_id(user)}")
}

pub fn shifts(user: User) -> sql.Rows<Shifts> { shifts_of(user).read_only() }

pub fn everyones_shifts(_: Coordinator) -> sql.Rows<Shifts> { Shifts.rows().read_only() }

pub fn shifts_to_edit(
  user: User,
  edit tx: Tx,
  outing_id: Int,
) -> sql.Writable<Shifts, sql.Everyone> {
  check_open_to(user, edit tx, outing_id)
  shifts_of(user).restrict_to("outing_id = {outing_id}")
}

// This counts every worker's.
pub fn count_shifts(edit tx: Tx, outing_id: Int) -> Int {
  row.required(tx.one<Int>("select count(*) from {Shifts.rows()} where outing_id = {outing_id}"))
}

// A worker reaches only that of the outings where they have a shift.
fn attendance_of(user: User) -> sql.Writable<Attendances, sql.Everyone> {
  if user.staff is not none { return Attendances.rows() }
  Attendances.rows().restrict_to(
    "exists (select 1 from {shifts(user)} own where own.outing_id = attendance.outing_id)"
  )
}

pub fn attendance(user: User) -> sql.Rows<Attendances> { attendance_of(user).read_only() }

pub fn everyones_attendance(_: Coordinator) -> sql.Rows<Attendances> {
  Attendances.rows().read_only()
}

pub fn attendance_to_edit(
  user: User,
  edit tx: Tx,
  outing_id: Int,
) -> sql.Writable<Attendances, sql.Everyone> {
  check_open_to(user, edit tx, outing_id)
  attendance_of(user).restrict_to("outing_id = {outing_id}")
}

// An outing with a live line is closed to workers, whatever the change. If only the changes that
// overcharge were refused, they could find a line's minutes by trying some.
fn check_open_to(user: User, edit tx: Tx, outing_id: Int) {
  if user.staff is not none { return }

  live = tx.one<Int>(
    "select id from {ClaimLines.rows()} where outing_id = {outing_id} and is_live limit 1"
  )
  if live is not none {
    fail error.conflict(
      "The outing has been claimed, so propose a correction instead.",
      code: "outing_claimed",
    )
  }
}

// Call this before adding attendance. `attendance_to_edit` refuses the row too, but only after the
// database has said whether it overlaps one that the worker may not see.
pub fn check_may_record_attendance(user: User, edit tx: Tx, outing_id: Int) {
  if user.staff is not none { return }

  own = tx.one<Int>("select id from {shifts(user)} where outing_id = {outing_id} limit 1")
  if own is none {
    fail error.forbidden("Submit your shift for the outing first.")
  }
}

// ## Corrections

pub type Corrections {}

Corrections is tables.Shared {
  name = "correction"
  fixed = ["outing_id", "day_starts_at", "reason", "changes", "proposed_by"]
}

pub Corrections is row_ids.Table {
  Key = Int
  fn column() -> row_ids.Column { Corrections.whole().ids_in("id") }
}

// A worker reaches only their own, and not what those did to shares and claims.
pub fn corrections(user: User) -> sql.Rows<Correction> {
  if user.staff is not none { return "select * from {Corrections.rows()}" }
  """
    select id, outing_id, status, reason, changes, proposed_by, decided_by, decline_reason,
      null::jsonb as effects, null::bigint as claim_id
    from {Corrections.rows()} where proposed_by = {account_id(user)}
    """
}

pub fn corrections_to_propose(user: User) -> sql.Writable<Corrections, sql.Everyone> {
  Corrections.rows().restrict_to("proposed_by = {account_id(user)} and status = 'pending'")
}

pub fn corrections_to_decide(_: Coordinator) -> sql.Writable<Corrections, sql.Everyone> {
  Corrections.rows()
}

// For saving an approval or a move. package.stet lets only revisions.stet use them.
pub fn shifts_to_revise(_: Coordinator) -> sql.Writable<Shifts, sql.Everyone> { Shifts.rows() }

pub fn attendance_to_revise(_: Coordinator) -> sql.Writable<Attendances, sql.Everyone> {
  Attendances.rows()
}

// ## Agreements and claims, which workers never see

pub type Agreements {}
Agreements is tables.Shared { name = "agreement" }

pub Agreements is row_ids.Table {
  Key = Int
  fn column() -> row_ids.Column { Agreements.whole().ids_in("id") }
}

pub type AgreementLines {}
AgreementLines is tables.Shared { name = "agreement_line" }

pub fn agreements(_: Coordinator) -> sql.Writable<Agreements, sql.Everyone> { Agreements.rows() }

pub fn agreement_lines(_: Coordinator) -> sql.Writable<AgreementLines, sql.Everyone> {
  AgreementLines.rows()
}

pub type Shares {}
Shares is tables.Shared { name = "share" }

pub fn shares(_: Coordinator) -> sql.Rows<Shares> { Shares.rows().read_only() }

pub type Claims {}

Claims is tables.Shared {
  name = "claim"
  fixed = ["service_date"]
}

pub type ClaimLines {}
ClaimLines is tables.Shared { name = "claim_line" }

pub ClaimLines is row_ids.Table {
  Key = Int
  fn column() -> row_ids.Column { ClaimLines.whole().ids_in("id") }
}

pub type Portions {}
Portions is tables.Shared { name = "portion" }

pub fn claims(_: Coordinator) -> sql.Writable<Claims, sql.Everyone> { Claims.rows() }
pub fn claim_lines(_: Coordinator) -> sql.Writable<ClaimLines, sql.Everyone> { ClaimLines.rows() }
pub fn portions(_: Coordinator) -> sql.Writable<Portions, sql.Everyone> { Portions.rows() }

pub data LivePortion is Row {
  claim_line_id: Int,
  outing_id: Int,
  agreement_line_id: Int,
  minutes: Int,
}

pub fn live_portions(_: Coordinator) -> sql.Rows<LivePortion> { all_live_portions() }

// ## For working out shares
// A worker's change alters shares too, so these have no caller. package.stet lets only shares.stet
// use them.

pub fn all_outings() -> sql.Writable<Outings, sql.Everyone> { Outings.rows() }
pub fn all_shifts() -> sql.Rows<Shifts> { Shifts.rows().read_only() }
pub fn all_attendance() -> sql.Rows<Attendances> { Attendances.rows().read_only() }
pub fn all_agreements() -> sql.Rows<Agreements> { Agreements.rows().read_only() }
pub fn all_agreement_lines() -> sql.Rows<AgreementLines> { AgreementLines.rows().read_only() }
pub fn all_shares() -> sql.Writable<Shares, sql.Everyone> { Shares.rows() }

pub fn all_live_portions() -> sql.Rows<LivePortion> {
  """
    select claim_line_id, outing_id, agreement_line_id, minutes from {Portions.rows()}
    join {ClaimLines.rows()} on claim_line.id = portion.claim_line_id where is_live
    """
}
