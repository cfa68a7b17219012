// Who is calling, and which rows they may reach. Everyone who is signed in may read the whole
// catalog, so the functions here differ in who may change a table.

import json { Json }
import keys
import sql { Row }
import server/auth
import server/db { Tx }
import server/http { SignedIn, Staff }
import server/row
import server/row_ids
import server/tables
import server/verbs

// ## Callers

// In order of rank, since the library knows a role by its number. Curators are its `Staff`.
pub type Role = researcher | curator
pub Role is Json
pub Role is Row

// The first migration adds this account, which is a curator's.
const admin_id: Str = "1"

data TokenOwner is Row { id: Int, role: Role }

// The admin's token is a setting. Every other is stored, as its hash.
pub fn sign_in(request: http.SignInRequest, admin_token: keys.Key) -> auth.SignIn<Text> {
  proof = auth.verify_key("ADMIN_TOKEN", request.bearer(), admin_token) catch e {
    return auth.key_unavailable(e)
  }

  if proof is not none {
    return auth.by_proof_lookup(proof, _ => :found(copy admin_id, Int(Role.curator)))
  }

  auth.by_hash(request.bearer(), hash => {
    owner = Accounts.whole().find_by_token<TokenOwner>("token_hash", hash) else return :unknown
    :found("{owner.id}", Int(owner.role))
  })
}

// A curator who holds the catalog's lock until the transaction ends. Whether a write is allowed
// depends on other rows, so writers take turns, and each sees all that the last one saved.
pub check Curator { pub readonly account_id: Int }

pub Curator is verbs.Caller<Text> {
  checks = ["curator"]
  fn admit(take by: Staff<Text>, _given: (), edit tx: Tx) -> Curator {
    lock_catalog(edit tx)
    Curator { account_id: account_id_of(by.id) }
  }
}

// Anyone who is signed in, holding the same lock.
pub check Researcher { pub readonly account_id: Int }

pub Researcher is verbs.Caller<Text> {
  checks = ["signed in"]
  fn admit(take by: SignedIn<Text>, _given: (), edit tx: Tx) -> Researcher {
    lock_catalog(edit tx)
    Researcher { account_id: account_id_of(by.id) }
  }
}

fn account_id_of(caller_id: Str) -> Int {
  caller_id.to_int() else panic("sign_in gives each caller their account's id")
}

type CatalogLock {}
CatalogLock is tables.Shared { name = "catalog_lock" }

fn lock_catalog(edit tx: Tx) {
  _ = row.required(tx.one<Int>("select id from {CatalogLock.rows()} for update"))
}

// ## Tables

pub type Accounts {}

Accounts is tables.OfMember {
  name = "account"
  member_column = "id"
}

pub fn accounts_to_change(curator: Staff<Text>) -> sql.Writable<Accounts, sql.Everyone> {
  Accounts.whole().for_staff(curator)
}

pub type Layers {}
Layers is tables.Shared { name = "layer" }

pub Layers is row_ids.Table {
  Key = Int
  fn column() -> row_ids.Column { Layers.whole().ids_in("id") }
}

pub fn layers() -> sql.Rows<Layers> { Layers.rows().read_only() }
pub fn layers_to_change(_: Staff<Text>) -> sql.Writable<Layers, sql.Everyone> { Layers.rows() }

pub type Decisions {}
Decisions is tables.Shared { name = "decision" }

pub Decisions is row_ids.Table {
  Key = Int
  fn column() -> row_ids.Column { Decisions.whole().ids_in("id") }
}

pub fn decisions() -> sql.Rows<Decisions> { Decisions.rows().read_only() }
pub fn decisions_to_change(_: Curator) -> sql.Writable<Decisions, sql.Everyone> { Decisions.rows() }

pub type Specimens {}
Specimens is tables.Shared { name = "specimen" }

pub Specimens is row_ids.Table {
  Key = Int
  fn column() -> row_ids.Column { Specimens.whole().ids_in("id") }
}

pub fn specimens() -> sql.Rows<Specimens> { Specimens.rows().read_only() }
pub fn specimens_to_add(_: Researcher) -> sql.Writable<Specimens, sql.Everyone> { Specimens.rows() }
pub fn specimens_to_remove(_: Curator) -> sql.Writable<Specimens, sql.Everyone> { Specimens.rows() }

pub type Labels {}
Labels is tables.Shared { name = "label" }

pub Labels is row_ids.Table {
  Key = Int
  fn column() -> row_ids.Column { Labels.whole().ids_in("id") }
}

pub fn labels() -> sql.Rows<Labels> { Labels.rows().read_only() }
pub fn labels_to_add(_: Researcher) -> sql.Writable<Labels, sql.Everyone> { Labels.rows() }
pub fn labels_to_remove(_: Curator) -> sql.Writable<Labels, sql.Everyone> { Labels.rows() }
