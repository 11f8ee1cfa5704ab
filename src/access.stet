// Who is calling, and what they may change. Everyone who's signed in can read all of the gear and
// its costs. A statement can only write to a table that it gets here, by showing the right caller.

import error
import json { Json }
import keys
import sql { Row }
import server/auth
import server/http { MaybeStaff, SignedIn, Staff }
import server/row_ids { Id }
import server/tables
import server/verbs

// ## Callers

// The library knows a role by its number, and its `Staff` are the admins.
pub type Role = supply_officer | warehouse | admin
pub Role is Json
pub Role is Row

// The first migration adds this account, which is an admin.
pub const first_admin_id = 1

data TokenOwner is Row { id: Int, role: Role }

// The admin's token is a setting. Every other is stored, as its hash.
pub fn sign_in(request: http.SignInRequest, admin_token: keys.Key) -> auth.SignIn<Text> {
  proof = auth.verify_key("ADMIN_TOKEN", request.bearer(), admin_token) catch e {
    return auth.key_unavailable(e)
  }

  if proof is not none {
    return auth.by_proof_lookup(proof, _ => :found("{first_admin_id}", Int(Role.admin)))
  }

  auth.by_hash(request.bearer(), hash => {
    owner = Accounts.whole().find_by_token<TokenOwner>("token_hash", hash) else return :unknown
    :found("{owner.id}", Int(owner.role))
  })
}

fn check_role(caller: SignedIn<Text>, needed: Role) {
  if caller.role != Int(needed) and caller.role != Int(Role.admin) { fail error.forbidden() }
}

fn account_id(caller: SignedIn<Text>) -> Int {
  caller.id.to_int() else panic("sign_in names each caller by their account's number")
}

// A supply officer, or an admin.
pub check Officer { pub account_id: Int }

pub Officer is verbs.Caller<Text> {
  checks = ["supply_officer"]
  fn admit(take by: SignedIn<Text>, _given: (), edit _tx: verbs.NoDatabase) -> Officer {
    check_role(by, :supply_officer)
    Officer { account_id: account_id(by) }
  }
}

// One of the warehouse's staff, or an admin.
pub check Storekeeper { pub account_id: Int }

pub Storekeeper is verbs.Caller<Text> {
  checks = ["warehouse"]
  fn admit(take by: SignedIn<Text>, _given: (), edit _tx: verbs.NoDatabase) -> Storekeeper {
    check_role(by, :warehouse)
    Storekeeper { account_id: account_id(by) }
  }
}

// ## Accounts

pub type Accounts {}

Accounts is tables.OfMember {
  name = "account"
  member_column = "id"
}

pub fn accounts_for_staff(staff: Staff<Text>) -> sql.Writable<Accounts, sql.Everyone> {
  Accounts.whole().for_staff(staff)
}

// ## Fires

pub type Fires {}
Fires is tables.Shared { name = "fire" }

pub Fires is row_ids.Table {
  Key = Int
  fn column() -> row_ids.Column { Fires.whole().ids_in("id") }
}

pub fn fires() -> sql.Rows<Fires> { Fires.rows().read_only() }
pub fn Officer.fires(self) -> sql.Writable<Fires, sql.Everyone> { Fires.rows() }

pub type Needs {}
Needs is tables.Shared { name = "need" }

pub fn needs() -> sql.Rows<Needs> { Needs.rows().read_only() }
pub fn Officer.needs(self) -> sql.Writable<Needs, sql.Everyone> { Needs.rows() }

// ## Gear

pub type Items {}
Items is tables.Shared { name = "item" }

pub Items is row_ids.Table {
  Key = Int
  fn column() -> row_ids.Column { Items.whole().ids_in("id") }
}

pub fn items() -> sql.Rows<Items> { Items.rows().read_only() }
pub fn Storekeeper.items(self) -> sql.Writable<Items, sql.Everyone> { Items.rows() }

pub type Pumps {}
Pumps is tables.Shared { name = "pump" }

pub Pumps is row_ids.Table {
  Key = Int
  fn column() -> row_ids.Column { Pumps.whole().ids_in("id") }
}

pub fn pumps() -> sql.Rows<Pumps> { Pumps.rows().read_only() }
pub fn Officer.pumps(self) -> sql.Writable<Pumps, sql.Everyone> { Pumps.rows() }
pub fn Storekeeper.pumps(self) -> sql.Writable<Pumps, sql.Everyone> { Pumps.rows() }

// ## Movements

pub type Movements {}
Movements is tables.Shared { name = "movement" }

pub fn movements() -> sql.Rows<Movements> { Movements.rows().read_only() }
pub fn Officer.movements(self) -> sql.Writable<Movements, sql.Everyone> { Movements.rows() }

pub type Lots {}
Lots is tables.Shared { name = "lot" }

pub fn lots() -> sql.Rows<Lots> { Lots.rows().read_only() }
pub fn Officer.lots(self) -> sql.Writable<Lots, sql.Everyone> { Lots.rows() }

pub type Piles {}
Piles is tables.Shared { name = "pile" }

pub fn piles() -> sql.Rows<Piles> { Piles.rows().read_only() }
pub fn Officer.piles(self) -> sql.Writable<Piles, sql.Everyone> { Piles.rows() }
pub fn Storekeeper.piles(self) -> sql.Writable<Piles, sql.Everyone> { Piles.rows() }

// ## Money

pub type Costs {}
Costs is tables.Shared { name = "cost" }

pub fn costs() -> sql.Rows<Costs> { Costs.rows().read_only() }
pub fn Storekeeper.costs(self) -> sql.Writable<Costs, sql.Everyone> { Costs.rows() }

pub type Charges {}
Charges is tables.Shared { name = "charge" }

pub fn charges() -> sql.Rows<Charges> { Charges.rows().read_only() }
pub fn Storekeeper.charges(self) -> sql.Writable<Charges, sql.Everyone> { Charges.rows() }
