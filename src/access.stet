// Who is calling, and which rows they may reach. A statement takes each table from one of these
// functions, so a handler can't forget whose rows it may reach.

import error
import json { Json }
import keys
import sql { Row }
import time { Date }
import server/auth
import server/db { Tx }
import server/http { MaybeStaff, SignedIn, Staff }
import server/rate
import server/row_ids { Id }
import server/tables
import server/verbs
import ./calendar { Day }

// ## Callers

// In order of rank, since the library knows a role by its number.
pub type Role = couple | staff
pub Role is Json
pub Role is Row

// The first migration adds this account, which is staff.
pub const admin_id = 1

// Whose token a request came with. `token_hash` is none for ADMIN_TOKEN.
pub type Login { account_id: Int, token_hash: [u8; 32]? }

fn Login.name(self) -> Text { "{@account_id}" }

data TokenOwner is Row { id: Int, role: Role }

// The admin's token is a setting. Every other is stored, as its hash.
pub fn sign_in(request: http.SignInRequest, admin_token: keys.Key) -> auth.SignIn<Login> {
  proof = auth.verify_key("ADMIN_TOKEN", request.bearer(), admin_token) catch e {
    return auth.key_unavailable(e)
  }

  if proof is not none {
    return auth.by_proof_lookup_with_id(
      proof,
      _ => :found(Login { account_id: admin_id, token_hash: none }, Int(Role.staff)),
      login => login.name(),
    )
  }

  auth.by_hash_with_id(
    request.bearer(),
    hash => {
      owner = Accounts.whole().find_by_token<TokenOwner>("token_hash", hash) else return :unknown
      :found(Login { account_id: owner.id, token_hash: hash }, Int(owner.role))
    },
    login => login.name(),
  )
}

// `sign_in` runs before a request's body has arrived, and the token can be replaced meanwhile. So
// every caller is checked again, in the request's own transaction.
fn check_token(edit tx: Tx, caller: SignedIn<Login>) {
  hash = caller.id.token_hash else return
  own = Accounts.readable(caller.owner())
  if tx.one<Int>("select id from {own} where token_hash = {hash}") is none {
    fail error.new(401, "that token has been replaced", code: "token_replaced")
  }
}

// Staff or a couple.
pub check User { account_id: Int, is_staff: Bool }

pub User is verbs.Caller<Login> {
  checks = ["a current token"]
  fn admit(take by: MaybeStaff<Login>, _given: (), edit tx: Tx) -> User {
    check_token(edit tx, by.caller)
    User { account_id: by.caller.id.account_id, is_staff: by.staff is not none }
  }
}

pub check Employee { by: Staff<Login> }

pub fn Employee.account_id(self) -> Int { http.caller_of_staff(@by).id.account_id }

pub Employee is verbs.Caller<Login> {
  checks = ["staff", "a current token"]
  fn admit(take by: Staff<Login>, _given: (), edit tx: Tx) -> Employee {
    check_token(edit tx, http.caller_of_staff(by))
    Employee { by }
  }
}

// ## Accounts

pub type Accounts {}

Accounts is tables.OfMember {
  name = "account"
  member_column = "id"
}

pub fn accounts_for_staff(staff: Employee) -> sql.Writable<Accounts, sql.Everyone> {
  Accounts.whole().for_staff(staff.by)
}

// ## The store

pub type Products {}
Products is tables.Shared { name = "product" }

pub Products is row_ids.Table {
  Key = Int
  fn column() -> row_ids.Column { Products.whole().ids_in("id") }
}

pub fn products() -> sql.Rows<Products> { Products.rows().read_only() }

pub fn products_for_staff(_: Employee) -> sql.Writable<Products, sql.Everyone> { Products.rows() }

pub type Arrivals {}
Arrivals is tables.Shared { name = "arrival" }

pub fn arrivals_for_staff(_: Employee) -> sql.Writable<Arrivals, sql.Everyone> { Arrivals.rows() }

pub type Breakages {}
Breakages is tables.Shared { name = "breakage" }

pub fn breakages_for_staff(_: Employee) -> sql.Writable<Breakages, sql.Everyone> {
  Breakages.rows()
}

pub type Miscounts {}
Miscounts is tables.Shared { name = "miscount" }

pub fn miscounts_for_staff(_: Employee) -> sql.Writable<Miscounts, sql.Everyone> {
  Miscounts.rows()
}

// This table has one row.
pub type Rooms {}
Rooms is tables.Shared { name = "room" }

pub fn room() -> sql.Rows<Rooms> { Rooms.rows().read_only() }
pub fn room_for_staff(_: Employee) -> sql.Writable<Rooms, sql.Everyone> { Rooms.rows() }

// ## Registries

pub type Registries {}

Registries is tables.Shared {
  name = "registry"
  fixed = ["couple_id"]
}

pub Registries is row_ids.Table {
  Key = Int
  fn column() -> row_ids.Column { Registries.whole().ids_in("id") }
}

// An older build may have stored blank `names` or a blank `address`.
pub data Registry is Json, Row {
  id: Id<Registries>,
  couple_id: Int,
  names: Text,
  address: Text,
  wedding_on: Day,
  deadline_on: Day,
  home_days: List<Date>,
}

// From the holding deadline on, all that's held is due to ship.
pub fn Registry.is_due_on(self, day: Date) -> Bool { day >= @deadline_on }

pub fn registries_for_staff(_: Employee) -> sql.Writable<Registries, sql.Everyone> {
  Registries.rows()
}

pub fn visible_registries(user: User) -> sql.Rows<Registries> {
  if user.is_staff { return Registries.rows().read_only() }
  Registries.rows().where("couple_id = {user.account_id}").read_only()
}

data InRegistry { registry_id: Int }

// Staff, or the couple whose registry is in the path. Another couple gets 404.
pub check Party { pub registry: Registry }

pub Party is verbs.Caller<Login> {
  checks = ["staff or the registry's couple"]
  fn admit(take by: MaybeStaff<Login>, given: InRegistry, edit tx: Tx) -> Party {
    user = User.admit(by, (), edit tx)
    Party { registry: error.found(tx.find<Registry>(visible_registries(user), given.registry_id)) }
  }
}

// A write's reply may be kept for a day, so this bounds what one couple can store. It's enough to
// list, resize and consent to every item of the largest registry at one sitting.
const couple_writes = rate.Rate { name: "couple_writes", n: 2000, per: 24h, burst: 2000 }

// The couple whose registry is in the path. Staff can't make their choices for them.
pub check Couple { pub party: Party }

pub Couple is verbs.Caller<Login> {
  checks = ["the registry's couple"]

  fn enter(by: MaybeStaff<Login>, _request: http.Request) {
    rate.enforce(couple_writes, by.caller.id.name())
  }

  fn admit(take by: MaybeStaff<Login>, given: InRegistry, edit tx: Tx) -> Couple {
    claim if by.staff is not none { fails }

    if by.staff is not none { fail error.forbidden("only the couple can do that") }
    Couple { party: Party.admit(by, given, edit tx) }
  }
}

// Staff, at work on the registry that's in the path.
pub check Clerk { pub staff: Employee, pub party: Party }

pub Clerk is verbs.Caller<Login> {
  checks = ["staff"]
  fn admit(take by: Staff<Login>, given: InRegistry, edit tx: Tx) -> Clerk {
    staff = Employee.admit(by, (), edit tx)
    registry = error.found(tx.find<Registry>(registries_for_staff(staff), given.registry_id))
    Clerk { staff, party: Party { registry } }
  }
}

// ## One registry's rows

pub fn registry_for_couple(couple: Couple) -> sql.Writable<Registries, sql.Everyone> {
  Registries.rows().where("id = {couple.party.registry.id}")
}

pub type Items {}

Items is tables.Shared {
  name = "item"
  fixed = ["registry_id", "product_id"]
}

pub fn items(party: Party) -> sql.Rows<Items> {
  Items.rows().where("registry_id = {party.registry.id}").read_only()
}

pub fn items_for_couple(couple: Couple) -> sql.Writable<Items, sql.Everyone> {
  Items.rows().where("registry_id = {couple.party.registry.id}")
}

pub fn items_to_ship(clerk: Clerk) -> sql.Writable<Items, sql.Everyone> {
  Items.rows().where("registry_id = {clerk.party.registry.id}")
}

pub type Gifts {}
Gifts is tables.Shared { name = "gift" }

pub Gifts is row_ids.Table {
  Key = Int
  fn column() -> row_ids.Column { Gifts.whole().ids_in("id") }
}

pub fn gifts(party: Party) -> sql.Rows<Gifts> {
  Gifts.rows().where("registry_id = {party.registry.id}").read_only()
}

pub fn gifts_for_clerk(clerk: Clerk) -> sql.Writable<Gifts, sql.Everyone> {
  Gifts.rows().where("registry_id = {clerk.party.registry.id}")
}

pub fn gifts_for_couple(couple: Couple) -> sql.Writable<Gifts, sql.Everyone> {
  Gifts.rows().where("registry_id = {couple.party.registry.id}")
}

pub type Pieces {}
Pieces is tables.Shared { name = "piece" }

pub fn pieces(party: Party) -> sql.Rows<Pieces> {
  Pieces.rows().where("registry_id = {party.registry.id}").read_only()
}

pub type Payments {}
Payments is tables.Shared { name = "payment" }

pub fn payments(party: Party) -> sql.Rows<Payments> {
  Payments.rows().where("registry_id = {party.registry.id}").read_only()
}

pub fn payments_for_clerk(clerk: Clerk) -> sql.Writable<Payments, sql.Everyone> {
  Payments.rows().where("registry_id = {clerk.party.registry.id}")
}

pub type Finishings {}
Finishings is tables.Shared { name = "finishing" }

pub fn finishings_for_couple(couple: Couple) -> sql.Writable<Finishings, sql.Everyone> {
  Finishings.rows().where("registry_id = {couple.party.registry.id}")
}

pub fn finishings_for_staff(_: Employee) -> sql.Rows<Finishings> { Finishings.rows().read_only() }

pub type Deliveries {}

Deliveries is tables.Shared {
  name = "delivery"
  fixed = ["registry_id", "reason", "made_on"]
}

pub fn deliveries(party: Party) -> sql.Rows<Deliveries> {
  Deliveries.rows().where("registry_id = {party.registry.id}").read_only()
}

pub fn deliveries_for_staff(_: Employee) -> sql.Rows<Deliveries> { Deliveries.rows().read_only() }

// ## Everyone's rows
// These take no caller, so package.stet says which modules may use each.

pub fn all_registries() -> sql.Rows<Registries> { Registries.rows().read_only() }
pub fn all_items() -> sql.Rows<Items> { Items.rows().read_only() }
pub fn all_pieces() -> sql.Rows<Pieces> { Pieces.rows().read_only() }

pub fn pieces_to_change() -> sql.Writable<Pieces, sql.Everyone> { Pieces.rows() }
pub fn spares_to_change() -> sql.Writable<Products, sql.Everyone> { Products.rows() }
pub fn deliveries_to_change() -> sql.Writable<Deliveries, sql.Everyone> { Deliveries.rows() }
