// Who is calling, and which rows they may reach. A statement takes each table from one of these
// functions, and the library adds the owner's condition, so a handler can't forget it.

import error
import json { Json }
import keys
import sql { Row }
import server/auth
import server/http { MaybeStaff, SignedIn, Staff }
import server/tables
import server/verbs

// ## Callers
// In order of rank, since the library knows a role by its number. Sellers are outsiders. From buyer
// up they're the mill's staff, and each may do all that the one before may.
pub type Role = seller | buyer | sales | admin
pub Role is Json
pub Role is Row

// Staff outrank a seller, but don't offer lots.
pub check Seller { pub caller: SignedIn<Text> }

pub Seller is verbs.Caller<Text> {
  checks = ["seller"]
  fn admit(take by: SignedIn<Text>, _given: (), edit _tx: verbs.NoDatabase) -> Seller {
    if by.role != Int(Role.seller) { fail error.forbidden("only a seller may do that") }
    Seller { caller: by }
  }
}

pub check Sales { pub staff: Staff<Text> }

pub Sales is verbs.Caller<Text> {
  checks = ["sales"]
  role = Int(Role.sales)
  fn admit(take by: Staff<Text>, _given: (), edit _tx: verbs.NoDatabase) -> Sales {
    Sales { staff: by }
  }
}

pub check Admin { staff: Staff<Text> }

pub Admin is verbs.Caller<Text> {
  checks = ["admin"]
  role = Int(Role.admin)
  fn admit(take by: Staff<Text>, _given: (), edit _tx: verbs.NoDatabase) -> Admin {
    Admin { staff: by }
  }
}

// The first migration adds this account.
pub const first_admin_id = 1

data TokenOwner is Row { id: Int, role: Role }

// The first admin's only token is a setting. Every other account's is stored, as its hash.
pub fn sign_in(request: http.SignInRequest, admin_token: keys.Key) -> auth.SignIn<Text> {
  proof = auth.verify_key("ADMIN_TOKEN", request.bearer(), admin_token) catch e {
    return auth.key_unavailable(e)
  }

  if proof is not none {
    return auth.by_proof_lookup(proof, _ => :found("{first_admin_id}", Int(Role.admin)))
  }

  auth.by_hash(request.bearer(), hash => {
    owner = Accounts.whole().find_by_token<TokenOwner>("token_hash", hash) else return :unknown
    if owner.id == first_admin_id { return :unknown }
    :found("{owner.id}", Int(owner.role))
  })
}

// ## Tables
// Each has a line that says whose its rows are.

pub type Accounts {}

Accounts is tables.OfMember {
  name = "account"
  member_column = "id"
}

pub fn accounts(staff: Staff<Text>) -> sql.Rows<Accounts> {
  Accounts.whole().for_staff(staff).read_only()
}

pub fn accounts_to_edit(admin: Admin) -> sql.Writable<Accounts, sql.Everyone> {
  Accounts.whole().for_staff(admin.staff)
}

pub type SpeciesTable {}
SpeciesTable is tables.Shared { name = "species" }

pub fn species() -> sql.Rows<SpeciesTable> { SpeciesTable.rows().read_only() }

pub fn species_to_edit(_: Admin) -> sql.Writable<SpeciesTable, sql.Everyone> { SpeciesTable.rows() }

pub type Lots {}

Lots is tables.OfMember {
  name = "lot"
  member_column = "seller_id"
}

pub type Logs {}

Logs is tables.OfParent {
  Parent = Lots
  name = "log"
  parent_column = "lot_id"
}

pub fn own_lots(caller: SignedIn<Text>) -> sql.Writable<Lots> { Lots.writable(caller.owner()) }

pub fn own_logs(caller: SignedIn<Text>) -> sql.Writable<Logs, sql.Children> {
  Logs.under(Lots.as_parents(caller.owner())).writable()
}

pub fn all_lots(staff: Staff<Text>) -> sql.Writable<Lots, sql.Everyone> {
  Lots.whole().for_staff(staff)
}

pub fn all_logs(staff: Staff<Text>) -> sql.Rows<Logs> {
  Logs.whole(Lots.whole()).for_staff(staff).read_only()
}

// Staff see everyone's lots, and a seller only their own.
pub fn visible_lots(user: MaybeStaff<Text>) -> sql.Rows<Lots> {
  if user.staff is some(staff) {
    all_lots(staff).read_only()
  } else {
    own_lots(user.caller).read_only()
  }
}

pub fn visible_logs(user: MaybeStaff<Text>) -> sql.Rows<Logs> {
  if user.staff is some(staff) { all_logs(staff) } else { own_logs(user.caller).read_only() }
}

// A table that sellers never reach. The claims in main.stet see to that.
fn mills_own<T: tables.Shared>() -> sql.Writable<T, sql.Everyone> { T.rows() }

pub type Orders {}
Orders is tables.Shared { name = "customer_order" }

pub fn orders(_: Staff<Text>) -> sql.Rows<Orders> { mills_own<Orders>().read_only() }

pub fn orders_to_edit(_: Sales) -> sql.Writable<Orders, sql.Everyone> { mills_own<Orders>() }

pub type OrderLines {}
OrderLines is tables.Shared { name = "order_line" }

pub fn order_lines(_: Staff<Text>) -> sql.Rows<OrderLines> { mills_own<OrderLines>().read_only() }

pub fn order_lines_to_edit(_: Sales) -> sql.Writable<OrderLines, sql.Everyone> {
  mills_own<OrderLines>()
}

pub type Stock {}
Stock is tables.Shared { name = "stock" }

pub fn stock(_: Staff<Text>) -> sql.Rows<Stock> { mills_own<Stock>().read_only() }

pub fn stock_to_edit(_: Sales) -> sql.Writable<Stock, sql.Everyone> { mills_own<Stock>() }

pub type Purchases {}
Purchases is tables.Shared { name = "purchase" }

pub fn purchases(_: Staff<Text>) -> sql.Writable<Purchases, sql.Everyone> { mills_own<Purchases>() }

pub type Supplies {}
Supplies is tables.Shared { name = "supply" }

pub fn supplies(_: Staff<Text>) -> sql.Writable<Supplies, sql.Everyone> { mills_own<Supplies>() }
