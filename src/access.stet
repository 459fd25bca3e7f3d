// Who is calling, and which tables they reach. There's one workshop, so whoever is signed in may
// read all of its records, and roles only limit who writes what.

import error
import json { Json }
import keys
import sql { Row }
import server/auth
import server/http { SignedIn, Staff }
import server/row_ids { Id }
import server/tables
import server/verbs

// ## Callers
// The library knows a role by its number, and its `Staff` are the highest, who are our managers.
pub type Role = mechanic | storekeeper | manager
pub Role is Json
pub Role is Row

// The first migration adds this account, which is a manager.
pub const admin_id = 1

data TokenOwner is Row { id: Int, role: Role }

// The admin's token is a setting. Every other is stored, as its hash.
pub fn sign_in(request: http.SignInRequest, admin_token: keys.Key) -> auth.SignIn<Text> {
  proof = auth.verify_key("ADMIN_TOKEN", request.bearer(), admin_token) catch e {
    return auth.key_unavailable(e)
  }

  if proof is not none {
    return auth.by_proof_lookup(proof, _ => :found("{admin_id}", Int(Role.manager)))
  }

  auth.by_hash(request.bearer(), hash => {
    owner = Accounts.whole().find_by_token<TokenOwner>("token_hash", hash) else return :unknown
    :found("{owner.id}", Int(owner.role))
  })
}

// Returns the caller's account, if they have this role. A manager may stand in for anyone.
fn account_with(role: Role, caller: SignedIn<Text>) -> Int {
  if caller.role != Int(role) and caller.role != Int(Role.manager) {
    fail error.forbidden(code: "wrong_role")
  }

  caller.id.to_int() else panic("sign_in gives an account's number")
}

pub check Mechanic { pub readonly id: Int }

pub Mechanic is verbs.Caller<Text> {
  checks = ["not a storekeeper"]
  fn admit(take by: SignedIn<Text>, _given: (), edit _tx: verbs.NoDatabase) -> Mechanic {
    Mechanic { id: account_with(:mechanic, by) }
  }
}

pub check Storekeeper { pub readonly id: Int }

pub Storekeeper is verbs.Caller<Text> {
  checks = ["not a mechanic"]
  fn admit(take by: SignedIn<Text>, _given: (), edit _tx: verbs.NoDatabase) -> Storekeeper {
    Storekeeper { id: account_with(:storekeeper, by) }
  }
}

// ## Tables
pub type Accounts {}
Accounts is tables.Shared { name = "account" }

pub fn accounts_for_staff(staff: Staff<Text>) -> sql.Writable<Accounts, sql.Everyone> {
  Accounts.whole().for_staff(staff)
}

pub data Colleague is Json, Row { id: Int, name: Text, role: Role }

pub fn colleagues() -> sql.Rows<Colleague> { "select id, name, role from {Accounts.rows()}" }

// Any statement may name these.
pub const workshop_tables = tables.plain([
  "part", "vehicle", "position", "fit", "trip", "chain", "borrowing", "installation",
  "purchase_order",
])

// Each table has its own type of id, so that one can't be passed for another.
pub type Parts {}
pub type PartId = Id<Parts>
Parts is tables.Shared { name = "part" }
pub fn parts() -> sql.Writable<Parts, sql.Everyone> { Parts.rows() }

pub Parts is row_ids.Table {
  Key = Int
  fn column() -> row_ids.Column { Parts.whole().ids_in("id") }
}

pub type Vehicles {}
pub type VehicleId = Id<Vehicles>
Vehicles is tables.Shared { name = "vehicle" }
pub fn vehicles() -> sql.Writable<Vehicles, sql.Everyone> { Vehicles.rows() }

pub Vehicles is row_ids.Table {
  Key = Int
  fn column() -> row_ids.Column { Vehicles.whole().ids_in("id") }
}

pub type Positions {}
pub type PositionId = Id<Positions>
Positions is tables.Shared { name = "position" }

pub Positions is row_ids.Table {
  Key = Int
  fn column() -> row_ids.Column { Positions.whole().ids_in("id") }
}

pub type Trips {}
pub type TripId = Id<Trips>
Trips is tables.Shared { name = "trip" }
pub fn trips() -> sql.Writable<Trips, sql.Everyone> { Trips.rows() }

pub Trips is row_ids.Table {
  Key = Int
  fn column() -> row_ids.Column { Trips.whole().ids_in("id") }
}

pub type Chains {}
pub type ChainId = Id<Chains>
Chains is tables.Shared { name = "chain" }
pub fn chains() -> sql.Writable<Chains, sql.Everyone> { Chains.rows() }

pub Chains is row_ids.Table {
  Key = Int
  fn column() -> row_ids.Column { Chains.whole().ids_in("id") }
}

pub type Orders {}
pub type OrderId = Id<Orders>
Orders is tables.Shared { name = "purchase_order" }
pub fn orders() -> sql.Writable<Orders, sql.Everyone> { Orders.rows() }

pub Orders is row_ids.Table {
  Key = Int
  fn column() -> row_ids.Column { Orders.whole().ids_in("id") }
}
