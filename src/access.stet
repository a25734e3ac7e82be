// Who is calling, and which tables they may change. Everyone works for the same authority, so
// anyone who's signed in may read all but the accounts.

import json { Json }
import keys
import sql { Row }
import server/auth
import server/http { Staff }
import server/row_ids
import server/tables

// ## Callers

// In order of rank, since the library knows a role by its number. An officer is its `Staff`.
pub type Role = crew | officer
pub Role is Json
pub Role is Row

// The first migration adds this account, which is an officer's.
const admin_id: Str = "1"

data TokenOwner is Row { id: Int, role: Role }

// The admin's token is a setting. Every other is stored, as its hash.
pub fn sign_in(request: http.SignInRequest, admin_token: keys.Key) -> auth.SignIn<Text> {
  proof = auth.verify_key("ADMIN_TOKEN", request.bearer(), admin_token) catch e {
    return auth.key_unavailable(e)
  }

  if proof is not none {
    return auth.by_proof_lookup(proof, _ => :found(copy admin_id, Int(Role.officer)))
  }

  auth.by_hash(request.bearer(), hash => {
    owner = Accounts.whole().find_by_token<TokenOwner>("token_hash", hash) else return :unknown
    :found("{owner.id}", Int(owner.role))
  })
}

// ## Tables

pub type Accounts {}

Accounts is tables.OfMember {
  name = "account"
  member_column = "id"
}

pub fn accounts_for(officer: Staff<Text>) -> sql.Writable<Accounts, sql.Everyone> {
  Accounts.whole().for_staff(officer)
}

pub type Depots {}
Depots is tables.Shared { name = "depot" }

pub fn depots() -> sql.Rows<Depots> { Depots.rows().read_only() }
pub fn depots_for(_: Staff<Text>) -> sql.Writable<Depots, sql.Everyone> { Depots.rows() }

pub type Gauges {}
Gauges is tables.Shared { name = "gauge" }

pub fn gauges() -> sql.Rows<Gauges> { Gauges.rows().read_only() }
pub fn gauges_for(_: Staff<Text>) -> sql.Writable<Gauges, sql.Everyone> { Gauges.rows() }

pub type Levels {}
Levels is tables.Shared { name = "forecast_level" }

pub fn levels() -> sql.Rows<Levels> { Levels.rows().read_only() }
pub fn levels_for(_: Staff<Text>) -> sql.Writable<Levels, sql.Everyone> { Levels.rows() }

pub type Standards {}
Standards is tables.Shared { name = "standard" }

pub fn standards() -> sql.Rows<Standards> { Standards.rows().read_only() }
pub fn standards_for(_: Staff<Text>) -> sql.Writable<Standards, sql.Everyone> { Standards.rows() }

pub type TableRows {}
TableRows is tables.Shared { name = "bag_table_row" }

pub fn table_rows() -> sql.Rows<TableRows> { TableRows.rows().read_only() }
pub fn table_rows_for(_: Staff<Text>) -> sql.Writable<TableRows, sql.Everyone> { TableRows.rows() }

pub type Sites {}
Sites is tables.Shared { name = "site" }

pub fn sites() -> sql.Rows<Sites> { Sites.rows().read_only() }
pub fn sites_for(_: Staff<Text>) -> sql.Writable<Sites, sql.Everyone> { Sites.rows() }

pub type Roads {}
Roads is tables.Shared { name = "road" }

pub fn roads() -> sql.Rows<Roads> { Roads.rows().read_only() }
pub fn roads_for(_: Staff<Text>) -> sql.Writable<Roads, sql.Everyone> { Roads.rows() }

pub type Routes {}
Routes is tables.Shared { name = "route" }

pub fn routes() -> sql.Rows<Routes> { Routes.rows().read_only() }
pub fn routes_for(_: Staff<Text>) -> sql.Writable<Routes, sql.Everyone> { Routes.rows() }

pub type RouteLegs {}
RouteLegs is tables.Shared { name = "route_leg" }

pub fn legs() -> sql.Rows<RouteLegs> { RouteLegs.rows().read_only() }
pub fn legs_for(_: Staff<Text>) -> sql.Writable<RouteLegs, sql.Everyone> { RouteLegs.rows() }

pub type Trucks {}
Trucks is tables.Shared { name = "truck" }

pub fn trucks() -> sql.Rows<Trucks> { Trucks.rows().read_only() }
pub fn trucks_for(_: Staff<Text>) -> sql.Writable<Trucks, sql.Everyone> { Trucks.rows() }

// ## What crews change
// package.stet says which modules may call the functions here that write.

pub type Entries {}
Entries is tables.Shared { name = "ledger_entry" }

pub Entries is row_ids.Table {
  Key = Int
  fn column() -> row_ids.Column { Entries.whole().ids_in("id") }
}

pub fn entries() -> sql.Rows<Entries> { Entries.rows().read_only() }
pub fn entries_for_ledger() -> sql.Writable<Entries, sql.Everyone> { Entries.rows() }
pub fn stocks_for_ledger() -> sql.Writable<Depots, sql.Everyone> { Depots.rows() }
pub fn walls_for_ledger() -> sql.Writable<Sites, sql.Everyone> { Sites.rows() }

pub type Loads {}
Loads is tables.Shared { name = "truck_load" }

pub Loads is row_ids.Table {
  Key = Int
  fn column() -> row_ids.Column { Loads.whole().ids_in("id") }
}

pub fn loads() -> sql.Rows<Loads> { Loads.rows().read_only() }
pub fn loads_for_crew() -> sql.Writable<Loads, sql.Everyone> { Loads.rows() }
