// Who is calling, and which rows they may reach. A statement takes each table from one of these
// functions, whose parameter is the kind of caller that it's open to.

import json { Json }
import keys
import sql { Row }
import server/auth
import server/http { SignedIn, Staff }
import server/owned
import server/row_ids
import server/tables
import server/verbs

// ## Callers

// In order of rank, since the library knows a role by its number.
pub type Role = worker | coordinator | admin
pub Role is Json
pub Role is Row

// A coordinator, or the admin.
pub type Coordinator = Staff<Text>
pub type Admin = verbs.HasRole<Text, 2>

// The first migration adds this account.
const admin_id: Str = "1"

data TokenOwner is Row { id: Int, role: Role }

// The admin's token is a setting. Every other is stored, as its hash.
pub fn sign_in(request: http.SignInRequest, admin_token: keys.Key) -> auth.SignIn<Text> {
  proof = auth.verify_key("ADMIN_TOKEN", request.bearer(), admin_token) catch e {
    return auth.key_unavailable(e)
  }

  if proof is not none {
    return auth.by_proof_lookup(proof, _ => :found(copy admin_id, Int(Role.admin)))
  }

  auth.by_hash(request.bearer(), hash => {
    owner = Accounts.whole().find_by_token<TokenOwner>("token_hash", hash) else return :unknown
    :found("{owner.id}", Int(owner.role))
  })
}

// Reads a list's `after` and `limit` from the query string.
pub type Paging = owned.Wanted<100>

// ## Accounts

pub type Accounts {}
Accounts is tables.Shared { name = "account" }

pub fn accounts(_: Coordinator) -> sql.Rows<Accounts> { Accounts.rows().read_only() }

// The admin's own account is left out, so that only ADMIN_TOKEN ever signs in as the admin.
pub fn accounts_to_edit(_: Admin) -> sql.Writable<Accounts, sql.Everyone> {
  Accounts.rows().where("role <> 'admin'")
}

// ## What coordinators keep, and everyone reads

pub type Participants {}
Participants is tables.Shared { name = "participant" }

pub Participants is row_ids.Table {
  Key = Int
  fn column() -> row_ids.Column { Participants.whole().ids_in("id") }
}

pub fn participants() -> sql.Rows<Participants> { Participants.rows().read_only() }

pub fn participants_to_edit(_: Coordinator) -> sql.Writable<Participants, sql.Everyone> {
  Participants.rows()
}

pub type Activities {}
Activities is tables.Shared { name = "activity" }

pub Activities is row_ids.Table {
  Key = Int
  fn column() -> row_ids.Column { Activities.whole().ids_in("id") }
}

pub fn activities() -> sql.Rows<Activities> { Activities.rows().read_only() }

pub fn activities_to_edit(_: Coordinator) -> sql.Writable<Activities, sql.Everyone> {
  Activities.rows()
}

pub type Outings {}
Outings is tables.Shared { name = "outing" }

pub Outings is row_ids.Table {
  Key = Int
  fn column() -> row_ids.Column { Outings.whole().ids_in("id") }
}

pub fn outings() -> sql.Rows<Outings> { Outings.rows().read_only() }

pub fn outings_to_edit(_: Coordinator) -> sql.Writable<Outings, sql.Everyone> { Outings.rows() }

// ## Agreements, which workers never see

pub type Agreements {}
Agreements is tables.Shared { name = "agreement" }

pub Agreements is row_ids.Table {
  Key = Int
  fn column() -> row_ids.Column { Agreements.whole().ids_in("id") }
}

pub type AgreementLines {}
AgreementLines is tables.Shared { name = "agreement_line" }

pub fn agreements(_: Coordinator) -> sql.Writable<Agreements, sql.Everyone> { Agreements.rows() }

pub fn agreement_lines(_: Coordinator) -> sql.Writable<AgreementLines, sql.Everyone> {
  AgreementLines.rows()
}
