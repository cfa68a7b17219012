// Who is calling, and which rows they may reach. Everyone who is signed in may read the whole
// catalog, so the functions here differ in who may change a table.

import error
import json { Json }
import keys
import sql { Row }
import server/auth
import server/db { Tx }
import server/http { SignedIn, Staff }
import server/row
import server/row_ids
import server/tables
import server/verbs

// ## Callers

// In order of rank, since the library knows a role by its number. Curators are its `Staff`.
pub type Role = researcher | curator
pub Role is Json
pub Role is Row

// The first migration adds this account, which is a curator's.
pub const admin_id = 1

// Who has signed in, and with which stored token. The admin's setting isn't one.
pub type Bearer { account_id: Int, token_hash: [u8; 32]? }
  // Nobody else acts in the admin's name, whatever the database holds.
  claim (@account_id == admin_id) == (@token_hash is none)

pub fn Bearer.is_admin(self) -> Bool { @token_hash is none }

fn name_of(bearer: Bearer) -> Text { "{bearer.account_id}" }

data TokenOwner is Row { id: Int, role: Role }

// The admin's token is a setting. Every other is stored, as its hash.
pub fn sign_in(request: http.SignInRequest, admin_token: keys.Key) -> auth.SignIn<Bearer> {
  proof = auth.verify_key("ADMIN_TOKEN", request.bearer(), admin_token) catch e {
    return auth.key_unavailable(e)
  }

  if proof is not none {
    admin = Bearer { account_id: admin_id, token_hash: none }
    return auth.by_proof_lookup_with_id(proof, _ => :found(admin, Int(Role.curator)), name_of)
  }

  auth.by_hash_with_id(request.bearer(), find_bearer, name_of)
}

fn find_bearer(take hash: [u8; 32]) -> auth.LookupResult<Bearer> {
  claim if succeeds and result is :found(bearer, _) { not bearer.is_admin() }

  owner = Accounts.whole().find_by_token<TokenOwner>("token_hash", hash) else return :unknown
  if owner.id == admin_id { return :unknown }  // An older build that's still serving can store one.
  :found(Bearer { account_id: owner.id, token_hash: hash }, Int(owner.role))
}

// A curator who holds the catalog's lock until the transaction ends. Whether a write is allowed
// depends on other rows, so writers take turns, and each sees all that the last one saved.
pub check Curator { pub readonly account_id: Int }

pub Curator is verbs.Caller<Bearer> {
  checks = ["curator"]
  fn admit(take by: Staff<Bearer>, _given: (), edit tx: Tx) -> Curator {
    claim if succeeds { begin_write returned _ }

    begin_write(edit tx, http.caller_of_staff(by))
    Curator { account_id: by.id.account_id }
  }
}

// The admin, holding the same lock. Only they may give or end access.
pub check Admin {}

pub Admin is verbs.Caller<Bearer> {
  checks = ["curator", "admin"]
  fn admit(take by: Staff<Bearer>, _given: (), edit tx: Tx) -> Admin {
    claim if succeeds { by.id.is_admin() and begin_write returned _ }

    if not by.id.is_admin() { fail error.forbidden("only the admin may do that") }
    begin_write(edit tx, http.caller_of_staff(by))
    Admin {}
  }
}

// Anyone who is signed in, holding the same lock.
pub check Researcher { pub readonly account_id: Int }

pub Researcher is verbs.Caller<Bearer> {
  checks = ["signed in"]
  fn admit(take by: SignedIn<Bearer>, _given: (), edit tx: Tx) -> Researcher {
    claim if succeeds { begin_write returned _ }

    begin_write(edit tx, by)
    Researcher { account_id: by.id.account_id }
  }
}

// A token may have been ended since its request signed in. That takes the lock too, so one that's
// still good here stays so until the commit.
fn begin_write(edit tx: Tx, by: SignedIn<Bearer>) {
  claim if succeeds { is_locked_or_read_only() }

  // Before it reads or refuses a large body, the library also admits the caller in a read-only
  // transaction. That can't take the lock, and doesn't need it.
  if not is_read_only(edit tx) { lock_catalog(edit tx) }
  hash = by.id.token_hash else return
  owner = tx.one<Int>("select id from {Accounts.rows()} where token_hash = {hash}")
  if owner != by.id.account_id { fail error.new(401, "this token has been ended or replaced") }
}

type CatalogLock {}
CatalogLock is tables.Shared { name = "catalog_lock" }

// Each of these is read by just one statement below, which is how a claim knows that it was sent.
data LockRow is Row { id: Int }
data Mode is Row { is_read_only: Bool }

// The transaction has asked for the catalog's lock and got its row, or else Postgres has said that
// it can't write. This names the library's calls, so that no function here can meet it by returning
// early.
pub spec fn is_locked_or_read_only() -> Bool {
  Tx.one<LockRow> returned some(_) or Tx.one<Mode> returned some(Mode { is_read_only: true })
}

fn lock_catalog(edit tx: Tx) {
  _ = row.required(tx.one<LockRow>("select id from {CatalogLock.rows()} for update"))
}

fn is_read_only(edit tx: Tx) -> Bool {
  mode = tx.one<Mode>("select current_setting('transaction_read_only') = 'on' as is_read_only")
  row.required(mode).is_read_only
}

// ## Tables

pub type Accounts {}
Accounts is tables.Shared { name = "account" }

// All that may be shown of an account, which leaves out its token's hash.
pub data Account is Json, Row { id: Int, name: Text, role: Role, has_token: Bool }

pub fn accounts() -> sql.Rows<Account> {
  """
    select id, name, role, (id = {admin_id} or token_hash is not null) as has_token
    from {Accounts.rows()}
    """
}

pub fn accounts_to_change(_: Admin) -> sql.Writable<Accounts, sql.Everyone> { Accounts.rows() }

pub type Layers {}
Layers is tables.Shared { name = "layer" }

pub Layers is row_ids.Table {
  Key = Int
  fn column() -> row_ids.Column { Layers.whole().ids_in("id") }
}

pub fn layers() -> sql.Rows<Layers> { Layers.rows().read_only() }
pub fn layers_to_change(_: Curator) -> sql.Writable<Layers, sql.Everyone> { Layers.rows() }

pub type Decisions {}

// Only a decision's date and its citation can be corrected.
Decisions is tables.Shared {
  name = "decision"
  fixed = ["id", "kind", "from_names", "to_names", "recorded_by"]
}

pub Decisions is row_ids.Table {
  Key = Int
  fn column() -> row_ids.Column { Decisions.whole().ids_in("id") }
}

pub fn decisions() -> sql.Rows<Decisions> { Decisions.rows().read_only() }
pub fn decisions_to_change(_: Curator) -> sql.Writable<Decisions, sql.Everyone> { Decisions.rows() }

pub type Specimens {}
Specimens is tables.Shared { name = "specimen" }

pub Specimens is row_ids.Table {
  Key = Int
  fn column() -> row_ids.Column { Specimens.whole().ids_in("id") }
}

pub fn specimens() -> sql.Rows<Specimens> { Specimens.rows().read_only() }
pub fn specimens_to_add(_: Researcher) -> sql.Writable<Specimens, sql.Everyone> { Specimens.rows() }
pub fn specimens_to_remove(_: Curator) -> sql.Writable<Specimens, sql.Everyone> { Specimens.rows() }

pub type Labels {}
Labels is tables.Shared { name = "label" }

pub Labels is row_ids.Table {
  Key = Int
  fn column() -> row_ids.Column { Labels.whole().ids_in("id") }
}

pub fn labels() -> sql.Rows<Labels> { Labels.rows().read_only() }
pub fn labels_to_add(_: Researcher) -> sql.Writable<Labels, sql.Everyone> { Labels.rows() }
pub fn labels_to_remove(_: Curator) -> sql.Writable<Labels, sql.Everyone> { Labels.rows() }
