// Who is calling, and which rows they may reach. The service is for one workshop, so everyone who
// is signed in may read all of its work. Roles decide who may change it.

import error
import json { Json }
import keys
import sql { Row }
import server/auth
import server/db { Tx }
import server/http { MaybeStaff, SignedIn, Staff }
import server/row_ids
import server/tables

// ## Callers

// In order of rank, since the library knows a role by its number. Its `Staff` is a manager.
pub type Role = inspector | manager
pub Role is Json
pub Role is Row

// The first migration adds this account, which is a manager's.
pub const admin_id = 1

// Who sent a request, and with which token. The admin's isn't stored, so it has no hash.
pub type Bearer { account_id: Int, token_hash: [u8; 32]? = none }

fn id_text(bearer: Bearer) -> Text { "{bearer.account_id}" }

data TokenOwner is Row { id: Int, role: Role }

// The admin's token is a setting. Every other is stored, as its hash.
pub fn sign_in(request: http.SignInRequest, admin_token: keys.Key) -> auth.SignIn<Bearer> {
  proof = auth.verify_key("ADMIN_TOKEN", request.bearer(), admin_token) catch e {
    return auth.key_unavailable(e)
  }

  if proof is not none {
    admin = Bearer { account_id: admin_id }
    return auth.by_proof_lookup_with_id(proof, _ => :found(admin, Int(Role.manager)), id_text)
  }

  auth.by_hash_with_id(request.bearer(), hash => find_bearer(hash), id_text)
}

fn find_bearer(token_hash: [u8; 32]) -> auth.LookupResult<Bearer> {
  owner = Accounts.whole().find_by_token<TokenOwner>("token_hash", token_hash) else return :unknown
  :found(Bearer { account_id: owner.id, token_hash }, Int(owner.role))
}

// A request is signed in before its body arrives, and its token can be replaced meanwhile. So a
// write looks again, and locks the account so that a replacement has to wait for its commit.
pub fn hold_token(edit tx: Tx, caller: SignedIn<Bearer>) {
  hash = caller.id.token_hash else return
  own = Accounts.writable(caller.owner())
  if tx.one<Int>("select id from {own} where token_hash = {hash} for update") is none {
    fail error.new(401, "That token has been replaced.", code: "token_replaced")
  }
}

// ## Tables

pub type Accounts {}

Accounts is tables.OfMember {
  name = "account"
  member_column = "id"
}

pub fn accounts_for_manager(manager: Staff<Bearer>) -> sql.Writable<Accounts, sql.Everyone> {
  Accounts.whole().for_staff(manager)
}

pub type Routes {}
Routes is tables.Shared { name = "route" }

// A change's reply needs its row's `Id`, to be repeated for the same idempotency key.
pub Routes is row_ids.Table {
  Key = Int
  fn column() -> row_ids.Column { Routes.whole().ids_in("id") }
}

pub fn routes() -> sql.Rows<Routes> { Routes.rows().read_only() }

pub fn routes_for_manager(_: Staff<Bearer>) -> sql.Writable<Routes, sql.Everyone> { Routes.rows() }

pub type Orders {}

Orders is tables.Shared {
  name = "work_order"
  fixed = ["route_id"]
}

pub Orders is row_ids.Table {
  Key = Int
  fn column() -> row_ids.Column { Orders.whole().ids_in("id") }
}

pub fn orders() -> sql.Rows<Orders> { Orders.rows().read_only() }

pub fn orders_for_manager(_: Staff<Bearer>) -> sql.Writable<Orders, sql.Everyone> { Orders.rows() }

pub type Piles {}
Piles is tables.Shared { name = "pile" }

// These two are for saving an order's pieces, so package.stet lets only orders.stet call them.
pub fn order_totals() -> sql.Writable<Orders, sql.Everyone> { Orders.rows() }
pub fn piles() -> sql.Writable<Piles, sql.Everyone> { Piles.rows() }

pub type Inspections {}

Inspections is tables.Shared {
  name = "inspection"
  fixed = ["order_id", "inspector_id", "step", "sent"]
}

pub Inspections is row_ids.Table {
  Key = Int
  fn column() -> row_ids.Column { Inspections.whole().ids_in("id") }
}

pub fn inspections() -> sql.Rows<Inspections> { Inspections.rows().read_only() }

pub fn account_id(caller: SignedIn<Bearer>) -> Int { caller.id.account_id }

pub fn own_inspections(caller: SignedIn<Bearer>) -> sql.Writable<Inspections, sql.Everyone> {
  Inspections.rows().restrict_to("inspector_id = {account_id(caller)}")
}

// A manager may void anyone's inspection, and an inspector only their own.
pub fn voidable_inspections(user: MaybeStaff<Bearer>) -> sql.Writable<Inspections, sql.Everyone> {
  if user.staff is none { own_inspections(user.caller) } else { Inspections.rows() }
}

pub type Tallies {}
Tallies is tables.Shared { name = "tally" }

// package.stet lets only history.stet call this.
pub fn tallies() -> sql.Writable<Tallies, sql.Everyone> { Tallies.rows() }
