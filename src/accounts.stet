// The admin adds accounts, and makes and ends their tokens. Anyone signed in may list them.
import error
import json { Json }
import sql { Row }
import server/auth
import server/db { Page, Tx }
import server/http { Created, SignedIn }
import server/row
import server/verbs { Verbs }
import ./access { Account, Admin, Bearer, Role }
import ./fields { Name }
import ./queries { Paging }

pub fn add_routes(edit router: http.Router<Bearer>) {
  router.read("GET /accounts", list_accounts)
  router.change("POST /accounts", add_account)

  // A token is never stored, so a retry can't be sent the same one. It gets a new one.
  router.change("POST /accounts/:id/token", replace_token, key: :ignored)
  router.change("DELETE /accounts/:id/token", end_token)
}

fn list_accounts(_: SignedIn<Bearer>, paging: Paging) -> Page<Account> {
  db.page<Account>(access.accounts(), "id", paging.page())
}

data NewAccount is Json { name: Name, role: Role }
data Added is Json, Row { id: Int }

fn add_account(admin: Admin, edit tx: Tx, new: NewAccount) -> Created<Added> {
  Created(row.required(tx.execute_one<Added>("""
    insert into {access.accounts_to_change(admin)} (name, role) values ({new.name}, {new.role})
    returning *
    """)))
}

fn replace_token(admin: Admin, edit tx: Tx, id: Int) -> http.Response {
  token = auth.new_token()
  set_token(admin, edit tx, id, token.hash)
  http.json_with_token(201, "token", token)
}

fn end_token(admin: Admin, edit tx: Tx, id: Int) { set_token(admin, edit tx, id, none) }

// The account's last token stops working. `must_change` fails with 404 if no row matches.
fn set_token(admin: Admin, edit tx: Tx, id: Int, hash: [u8; 32]?) {
  if id == access.admin_id {
    fail error.conflict("the admin's only token is ADMIN_TOKEN", code: "admin_account")
  }

  tx.must_change(
    "update {access.accounts_to_change(admin)} set token_hash = {hash} where id = {id}"
  )
}
