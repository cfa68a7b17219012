// Who is calling, and which rows they may reach. Everyone who is signed in may read the whole
// catalog, so the functions here differ in who may change a table.

import json { Json }
import keys
import sql { Row }
import server/auth
import server/http { SignedIn, Staff }
import server/row_ids
import server/tables

// ## Callers

// In order of rank, since the library knows a role by its number. Curators are its `Staff`.
pub type Role = researcher | curator
pub Role is Json
pub Role is Row

// The first migration adds this account, which is a curator's.
const admin_id: Str = "1"

data TokenOwner is Row { id: Int, role: Role }

// The admin's token is a setting. Every other is stored, as its hash.
pub fn sign_in(request: http.SignInRequest, admin_token: keys.Key) -> auth.SignIn<Text> {
  proof = auth.verify_key("ADMIN_TOKEN", request.bearer(), admin_token) catch e {
    return auth.key_unavailable(e)
  }

  if proof is not none {
    return auth.by_proof_lookup(proof, _ => :found(copy admin_id, Int(Role.curator)))
  }

  auth.by_hash(request.bearer(), hash => {
    owner = Accounts.whole().find_by_token<TokenOwner>("token_hash", hash) else return :unknown
    :found("{owner.id}", Int(owner.role))
  })
}

// ## Tables

pub type Accounts {}

Accounts is tables.OfMember {
  name = "account"
  member_column = "id"
}

pub fn accounts_to_change(curator: Staff<Text>) -> sql.Writable<Accounts, sql.Everyone> {
  Accounts.whole().for_staff(curator)
}

pub type Layers {}
Layers is tables.Shared { name = "layer" }

pub Layers is row_ids.Table {
  Key = Int
  fn column() -> row_ids.Column { Layers.whole().ids_in("id") }
}

pub fn layers() -> sql.Rows<Layers> { Layers.rows().read_only() }
pub fn layers_to_change(_: Staff<Text>) -> sql.Writable<Layers, sql.Everyone> { Layers.rows() }
