// Who is calling, and what they may change. Everyone who's signed in can read all of the gear and
// its costs. A statement can only write to a table that it gets here, by showing the right caller.

import error
import json { Json }
import keys
import sql { Row }
import server/auth
import server/db { Tx }
import server/http { SignedIn, Staff }
import server/row_ids { Id }
import server/tables
import server/verbs

// ## Callers

// The library knows a role by its number, and its `Staff` are the admins.
pub type Role = supply_officer | warehouse | admin
pub Role is Json
pub Role is Row

// The first migration adds this account, which is an admin.
pub const first_admin_id = 1

// Who signed in, and with which stored token. There's none for ADMIN_TOKEN.
pub type User { account_id: Int, token_hash: [u8; 32]? }

fn User.name(self) -> Text { "{@account_id}" }

data TokenOwner is Row { id: Int, role: Role }

// The admin's token is a setting. Every other is stored, as its hash.
pub fn sign_in(request: http.SignInRequest, admin_token: keys.Key) -> auth.SignIn<User> {
  proof = auth.verify_key("ADMIN_TOKEN", request.bearer(), admin_token) catch e {
    return auth.key_unavailable(e)
  }

  if proof is not none {
    admin = User { account_id: first_admin_id, token_hash: none }
    return auth.by_proof_lookup_with_id(proof, _ => :found(admin, Int(Role.admin)), User.name)
  }

  auth.by_hash_with_id(request.bearer(), hash => {
    owner = Accounts.whole().find_by_token<TokenOwner>("token_hash", hash) else return :unknown
    :found(User { account_id: owner.id, token_hash: hash }, Int(owner.role))
  }, User.name)
}

// A token can be replaced while its request is on the way, so each change looks at it again.
fn check_caller(caller: SignedIn<User>, edit tx: Tx, needed: Role) {
  if caller.role != Int(needed) and caller.role != Int(Role.admin) { fail error.forbidden() }
  hash = caller.id.token_hash else return
  own = Accounts.readable(caller.owner())
  if tx.one<Int>("select id from {own} where token_hash = {hash}") is none {
    fail error.new(401, "That token has been replaced.", code: "token_replaced")
  }
}

// A supply officer, or an admin.
pub check Officer { pub account_id: Int }

pub Officer is verbs.Caller<User> {
  checks = ["supply_officer"]
  fn admit(take by: SignedIn<User>, _given: (), edit tx: Tx) -> Officer {
    check_caller(by, edit tx, :supply_officer)
    Officer { account_id: by.id.account_id }
  }
}

// One of the warehouse's staff, or an admin.
pub check Storekeeper { pub account_id: Int }

pub Storekeeper is verbs.Caller<User> {
  checks = ["warehouse"]
  fn admit(take by: SignedIn<User>, _given: (), edit tx: Tx) -> Storekeeper {
    check_caller(by, edit tx, :warehouse)
    Storekeeper { account_id: by.id.account_id }
  }
}

pub check Admin { staff: Staff<User> }

pub Admin is verbs.Caller<User> {
  checks = ["admin"]
  fn admit(take by: Staff<User>, _given: (), edit tx: Tx) -> Admin {
    check_caller(http.caller_of_staff(by), edit tx, :admin)
    Admin { staff: by }
  }
}

// ## Accounts

pub type Accounts {}

Accounts is tables.OfMember {
  name = "account"
  member_column = "id"
}

pub fn Admin.accounts(self) -> sql.Writable<Accounts, sql.Everyone> {
  Accounts.whole().for_staff(@staff)
}

// ## Fires

pub type Fires {}
Fires is tables.Shared { name = "fire" }

pub Fires is row_ids.Table {
  Key = Int
  fn column() -> row_ids.Column { Fires.whole().ids_in("id") }
}

pub fn fires() -> sql.Rows<Fires> { Fires.rows().read_only() }
pub fn Officer.fires(self) -> sql.Writable<Fires, sql.Everyone> { Fires.rows() }

pub type Needs {}
Needs is tables.Shared { name = "need" }

pub fn needs() -> sql.Rows<Needs> { Needs.rows().read_only() }
pub fn Officer.needs(self) -> sql.Writable<Needs, sql.Everyone> { Needs.rows() }

// ## Gear

pub type Items {}
Items is tables.Shared { name = "item" }

pub Items is row_ids.Table {
  Key = Int
  fn column() -> row_ids.Column { Items.whole().ids_in("id") }
}

pub fn items() -> sql.Rows<Items> { Items.rows().read_only() }
pub fn Storekeeper.items(self) -> sql.Writable<Items, sql.Everyone> { Items.rows() }

pub type Pumps {}
Pumps is tables.Shared { name = "pump" }

pub Pumps is row_ids.Table {
  Key = Int
  fn column() -> row_ids.Column { Pumps.whole().ids_in("id") }
}

pub fn pumps() -> sql.Rows<Pumps> { Pumps.rows().read_only() }
pub fn Storekeeper.pumps(self) -> sql.Writable<Pumps, sql.Everyone> { Pumps.rows() }

pub type Readings {}
Readings is tables.Shared { name = "reading" }

pub fn readings() -> sql.Rows<Readings> { Readings.rows().read_only() }

// A pump's meter and its readings change together, and either role may change them.
pub data Meters {
  pumps: sql.Writable<Pumps, sql.Everyone>,
  readings: sql.Writable<Readings, sql.Everyone>,
}

pub fn Officer.meters(self) -> Meters { Meters { pumps: Pumps.rows(), readings: Readings.rows() } }

pub fn Storekeeper.meters(self) -> Meters {
  Meters { pumps: Pumps.rows(), readings: Readings.rows() }
}

// ## Movements

pub type Movements {}
Movements is tables.Shared { name = "movement" }

pub fn movements() -> sql.Rows<Movements> { Movements.rows().read_only() }
pub fn Officer.movements(self) -> sql.Writable<Movements, sql.Everyone> { Movements.rows() }

pub type Lines {}
Lines is tables.Shared { name = "line" }

pub fn lines() -> sql.Rows<Lines> { Lines.rows().read_only() }
pub fn Officer.lines(self) -> sql.Writable<Lines, sql.Everyone> { Lines.rows() }

pub type Lots {}
Lots is tables.Shared { name = "lot" }

pub fn lots() -> sql.Rows<Lots> { Lots.rows().read_only() }
pub fn Officer.lots(self) -> sql.Writable<Lots, sql.Everyone> { Lots.rows() }

pub type Disorder {}
Disorder is tables.Shared { name = "disorder" }

pub fn Officer.disorder(self) -> sql.Writable<Disorder, sql.Everyone> { Disorder.rows() }

pub type Piles {}
Piles is tables.Shared { name = "pile" }

pub fn piles() -> sql.Rows<Piles> { Piles.rows().read_only() }
pub fn Officer.piles(self) -> sql.Writable<Piles, sql.Everyone> { Piles.rows() }
pub fn Storekeeper.piles(self) -> sql.Writable<Piles, sql.Everyone> { Piles.rows() }

// ## Money

// An officer's movement can have a cost divided again, but only a storekeeper says what it is.

pub type Costs {}
Costs is tables.Shared { name = "cost" }

pub fn costs() -> sql.Rows<Costs> { Costs.rows().read_only() }
pub fn Officer.costs(self) -> sql.Writable<Costs, sql.Everyone> { Costs.rows() }
pub fn Storekeeper.costs(self) -> sql.Writable<Costs, sql.Everyone> { Costs.rows() }

pub type Charges {}
Charges is tables.Shared { name = "charge" }

pub fn charges() -> sql.Rows<Charges> { Charges.rows().read_only() }
pub fn Officer.charges(self) -> sql.Writable<Charges, sql.Everyone> { Charges.rows() }
pub fn Storekeeper.charges(self) -> sql.Writable<Charges, sql.Everyone> { Charges.rows() }

pub type Adjustments {}
Adjustments is tables.Shared { name = "adjustment" }

pub fn adjustments() -> sql.Rows<Adjustments> { Adjustments.rows().read_only() }

pub fn Officer.adjustments(self) -> sql.Writable<Adjustments, sql.Everyone> { Adjustments.rows() }

pub fn Storekeeper.adjustments(self) -> sql.Writable<Adjustments, sql.Everyone> {
  Adjustments.rows()
}
