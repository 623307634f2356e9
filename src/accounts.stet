// The admin adds workers and coordinators, and hands out their tokens.
import json { Json }
import sql { Row }
import server/auth
import server/db { Page, Tx }
import server/http { Created }
import server/row
import server/verbs { Verbs }
import ./access { Admin, Coordinator, Paging, Role }
import ./inputs { Name, NoBody }

pub fn add_routes(edit router: http.Router<Text>) {
  router.read("GET /accounts", list_accounts)
  router.change("POST /accounts", add_account)

  // A token is never stored, so a retry can't be sent the same one. It gets a new one.
  router.change("POST /accounts/:id/token", replace_token, key: :ignored)
  router.change("DELETE /accounts/:id/token", revoke_token)
}

data Account is Json, Row { id: Int, name: Text, role: Role }

fn list_accounts(coordinator: Coordinator, paging: Paging) -> Page<Account> {
  db.page<Account>(access.accounts(coordinator), "id", paging.page())
}

type GivenRole = Role where it != :admin, "must be worker or coordinator"
data NewAccount is Json { name: Name, role: GivenRole }
data Added is Json, Row { id: Int }

fn add_account(admin: Admin, edit tx: Tx, new: NewAccount) -> Created<Added> {
  Created(row.required(tx.execute_one<Added>("""
    insert into {access.accounts_to_edit(admin)} (name, role) values ({new.name}, {new.role})
    returning *
    """)))
}

// The account's last token stops working.
fn replace_token(admin: Admin, edit tx: Tx, id: Int, _: NoBody) -> http.Response {
  token = auth.new_token()
  tx.must_change(
    "update {access.accounts_to_edit(admin)} set token_hash = {token.hash} where id = {id}"
  )
  http.json_with_token(201, "token", token)
}

fn revoke_token(admin: Admin, edit tx: Tx, id: Int, _: NoBody) {
  tx.must_change("update {access.accounts_to_edit(admin)} set token_hash = null where id = {id}")
}
