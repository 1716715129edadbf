// Who is calling, and which rows they may reach. A statement takes each table from one of these
// functions, so a handler can't forget whose rows they are.
import error
import json { Json }
import keys
import sql { Row }
import server/auth
import server/db { Tx }
import server/http { SignedIn }
import server/row_ids { Id }
import server/tables
import server/verbs

// ## Callers

pub type Role = admin | buyer | shop | supplier | arbiter
pub Role is Json
pub Role is Row

// The migrations add this account.
pub const first_admin_id = 1

// The library can rank roles, but ours have no order.
const rank = 0

// Whose token a request came with. The first admin's has no hash.
pub type Bearer { account_id: Int, token_hash: [u8; 32]? }

fn Bearer.name(self) -> Text { "{@account_id}" }

data TokenOwner is Row { id: Int }

// The first admin's token is a setting. Every other is stored, as its hash.
pub fn sign_in(request: http.SignInRequest, admin_token: keys.Key) -> auth.SignIn<Bearer> {
  proof = auth.verify_key("ADMIN_TOKEN", request.bearer(), admin_token) catch e {
    return auth.key_unavailable(e)
  }

  if proof is not none {
    first_admin = Bearer { account_id: first_admin_id, token_hash: none }
    return auth.by_proof_lookup_with_id(proof, _ => :found(first_admin, rank), Bearer.name)
  }

  auth.by_hash_with_id(request.bearer(), hash => {
    owner = Accounts.whole().find_by_token<TokenOwner>("token_hash", hash) else return :unknown
    :found(Bearer { account_id: owner.id, token_hash: hash }, rank)
  }, Bearer.name)
}

// The roles that may call a route.
pub trait Group { const roles: [Role] }

pub type Admins {}
pub Admins is Group { roles = [:admin] }

pub type Buyers {}
pub Buyers is Group { roles = [:buyer] }

pub type Shop {}
pub Shop is Group { roles = [:shop] }

pub type NotSuppliers {}
pub NotSuppliers is Group { roles = [:admin, :buyer, :shop, :arbiter] }

pub type SupplierStaff {}
pub SupplierStaff is Group { roles = [:supplier] }

pub type Arbiters {}
pub Arbiters is Group { roles = [:arbiter] }

pub type ShopOrArbiters {}
pub ShopOrArbiters is Group { roles = [:shop, :arbiter] }

pub type Parties {}
pub Parties is Group { roles = [:buyer, :supplier] }

pub type Everyone {}
pub Everyone is Group { roles = Role.all }

// A handler's first parameter. Only a supplier's account has a `supplier_id`.
pub check Caller<G> { pub account_id: Int, role: Role, supplier_id: Int? }

pub fn Caller.is_arbiter<G>(self) -> Bool { @role == :arbiter }

data Holder is Row { id: Int, role: Role, supplier_id: Int? }

pub Caller<G: Group> is verbs.Caller<Bearer> {
  checks = Role.all.filter(role => not G.roles.has(role)).map(role => role.name)

  fn admit(take by: SignedIn<Bearer>, _given: (), edit tx: Tx) -> Caller<G> {
    // `sign_in` ran before the body arrived, and the token may have ended since.
    var rows = Accounts.rows()
    if by.id.token_hash is some(hash) { rows = rows.where("token_hash = {hash}") }
    holder = tx.find<Holder>(rows, by.id.account_id)
      else fail error.new(401, "The token was revoked or replaced.", code: "token_ended")
    if not G.roles.has(holder.role) { fail error.forbidden("Your role can't do that.") }
    Caller { account_id: holder.id, role: holder.role, supplier_id: holder.supplier_id }
  }
}

// ## Tables
// A supplier reaches only its own rows. The mine's people and the arbiters reach every supplier's.

pub type Rows<T> = sql.Writable<T, sql.Everyone>

fn Caller.narrow<G, T: sql.Named>(self, take rows: Rows<T>) -> Rows<T> {
  own = @supplier_id else return rows
  rows.where("supplier_id = {own}")
}

pub type Accounts {}

Accounts is tables.Shared {
  name = "account"
  fixed = ["role", "supplier_id"]
}

pub Accounts is row_ids.Table {
  Key = Int
  fn column() -> row_ids.Column { Accounts.whole().ids_in("id") }
}

pub fn accounts(_: Caller<Admins>) -> Rows<Accounts> { Accounts.rows() }

pub type Suppliers {}
Suppliers is tables.Shared { name = "supplier" }

pub Suppliers is row_ids.Table {
  Key = Int
  fn column() -> row_ids.Column { Suppliers.whole().ids_in("id") }
}

pub fn suppliers<G>(caller: Caller<G>) -> Rows<Suppliers> {
  own = caller.supplier_id else return Suppliers.rows()
  Suppliers.rows().where("id = {own}")
}

pub type Orders {}

Orders is tables.Shared {
  name = "purchase_order"
  fixed = ["supplier_id"]
}

pub Orders is row_ids.Table {
  Key = Int
  fn column() -> row_ids.Column { Orders.whole().ids_in("id") }
}

pub fn orders<G>(caller: Caller<G>) -> Rows<Orders> { caller.narrow(Orders.rows()) }

pub type Lines {}

Lines is tables.Shared {
  name = "line"
  fixed = ["order_id", "supplier_id", "unit_price_cents", "guaranteed_hours"]
}

pub Lines is row_ids.Table {
  Key = Int
  fn column() -> row_ids.Column { Lines.whole().ids_in("id") }
}

pub fn lines<G>(caller: Caller<G>) -> Rows<Lines> { caller.narrow(Lines.rows()) }

pub type Tires {}

Tires is tables.Shared {
  name = "tire"
  fixed = ["supplier_id"]
}

pub Tires is row_ids.Table {
  Key = Int
  fn column() -> row_ids.Column { Tires.whole().ids_in("id") }
}

pub fn tires<G>(caller: Caller<G>) -> Rows<Tires> { caller.narrow(Tires.rows()) }

// A truck carries several suppliers' tires, so no supplier reaches the trucks or their readings.
pub trait SeesTrucks {}
pub Shop is SeesTrucks
pub Arbiters is SeesTrucks
pub ShopOrArbiters is SeesTrucks
pub NotSuppliers is SeesTrucks

pub type Trucks {}

Trucks is tables.Shared {
  name = "truck"
  fixed = ["positions"]
}

pub Trucks is row_ids.Table {
  Key = Int
  fn column() -> row_ids.Column { Trucks.whole().ids_in("id") }
}

pub fn trucks<G: SeesTrucks>(_: Caller<G>) -> Rows<Trucks> { Trucks.rows() }

pub type Readings {}

Readings is tables.Shared {
  name = "reading"
  fixed = ["truck_id", "at"]
}

pub Readings is row_ids.Table {
  Key = Int
  fn column() -> row_ids.Column { Readings.whole().ids_in("id") }
}

pub fn readings<G: SeesTrucks>(_: Caller<G>) -> Rows<Readings> { Readings.rows() }

pub data LatestMeter is Row { truck_id: Int, meter: Int? }

// For working out a fitted tire's hours, whoever is asking.
pub fn latest_meters() -> sql.Rows<LatestMeter> {
  """
    select id as truck_id,
      (select max(reading.meter) from {Readings.rows()} where reading.truck_id = truck.id) as meter
    from {Trucks.rows()}
    """
}

pub data PastMeter is Row { truck_id: Int, at: Moment, meter: Int }

// For working out a tire's hours at an inspection, whoever is asking.
pub fn past_meters() -> sql.Rows<PastMeter> { "select truck_id, at, meter from {Readings.rows()}" }

pub type Fittings {}

Fittings is tables.Shared {
  name = "fitting"
  fixed = ["tire_id", "supplier_id", "truck_id", "position", "fitted_at"]
}

pub Fittings is row_ids.Table {
  Key = Int
  fn column() -> row_ids.Column { Fittings.whole().ids_in("id") }
}

pub fn fittings<G>(caller: Caller<G>) -> Rows<Fittings> { caller.narrow(Fittings.rows()) }

pub type Amendments {}

Amendments is tables.Shared {
  name = "amendment"
  fixed = ["line_id", "supplier_id"]
}

pub Amendments is row_ids.Table {
  Key = Int
  fn column() -> row_ids.Column { Amendments.whole().ids_in("id") }
}

pub fn amendments<G>(caller: Caller<G>) -> Rows<Amendments> { caller.narrow(Amendments.rows()) }

pub type Inspections {}

Inspections is tables.Shared {
  name = "inspection"
  fixed = ["tire_id", "supplier_id", "at", "tread_mm"]
}

pub Inspections is row_ids.Table {
  Key = Int
  fn column() -> row_ids.Column { Inspections.whole().ids_in("id") }
}

pub fn inspections<G>(caller: Caller<G>) -> Rows<Inspections> { caller.narrow(Inspections.rows()) }

pub type Failures {}

Failures is tables.Shared {
  name = "failure"
  fixed = ["tire_id", "supplier_id", "reported_cause", "reported_tread_mm"]
}

pub Failures is row_ids.Table {
  Key = Int
  fn column() -> row_ids.Column { Failures.whole().ids_in("id") }
}

pub fn failures<G>(caller: Caller<G>) -> Rows<Failures> { caller.narrow(Failures.rows()) }

pub type Credits {}

Credits is tables.Shared {
  name = "credit"
  fixed = ["line_id", "supplier_id", "cents"]
}

pub Credits is row_ids.Table {
  Key = Int
  fn column() -> row_ids.Column { Credits.whole().ids_in("id") }
}

pub fn credits<G>(caller: Caller<G>) -> Rows<Credits> { caller.narrow(Credits.rows()) }
