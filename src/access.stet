// Who is calling, and which tables they may change. Everyone works for the same authority, so
// anyone who's signed in may read all but the accounts.

import error
import json { Json }
import keys
import sql { Row }
import server/auth
import server/db { Tx }
import server/http { SignedIn, Staff }
import server/row_ids
import server/tables
import server/verbs

// ## Callers

// In order of rank, since the library knows a role by its number. An officer is its `Staff`.
pub type Role = crew | officer
pub Role is Json
pub Role is Row

// The first migration adds this account, which is an officer's.
pub const admin_id = 1

// An account, and the token that it signed in with. The admin's is a setting, and has no hash.
pub type Login { account_id: Int, token_hash: [u8; 32]? }

data TokenOwner is Row { id: Int, role: Role }

pub fn sign_in(request: http.SignInRequest, admin_token: keys.Key) -> auth.SignIn<Login> {
  proof = auth.verify_key("ADMIN_TOKEN", request.bearer(), admin_token) catch e {
    return auth.key_unavailable(e)
  }

  if proof is not none {
    return auth.by_proof_lookup_with_id(
      proof,
      _ => :found(Login { account_id: admin_id, token_hash: none }, Int(Role.officer)),
      login => "{login.account_id}",
    )
  }

  auth.by_hash_with_id(request.bearer(), look_up, login => "{login.account_id}")
}

fn look_up(take hash: [u8; 32]) -> auth.LookupResult<Login> {
  owner = Accounts.whole().find_by_token<TokenOwner>("token_hash", hash) else return :unknown
  :found(Login { account_id: owner.id, token_hash: hash }, Int(owner.role))
}

// A token can end while its request is still arriving.
fn check_token(edit tx: Tx, caller: SignedIn<Login>) {
  hash = caller.id.token_hash else return
  account = Accounts.readable(caller.owner())
  if tx.one<Int>("select id from {account} where token_hash = {hash}") is none {
    fail error.new(401, code: "token_ended")
  }
}

// A crew or an officer.
pub check Worker { pub id: Int }

pub Worker is verbs.Caller<Login> {
  checks = ["token"]
  fn admit(take by: SignedIn<Login>, _: (), edit tx: Tx) -> Worker {
    check_token(edit tx, by)
    Worker { id: by.id.account_id }
  }
}

pub check Officer { pub id: Int, staff: Staff<Login> }

pub Officer is verbs.Caller<Login> {
  checks = ["token", "officer"]
  fn admit(take by: Staff<Login>, _: (), edit tx: Tx) -> Officer {
    check_token(edit tx, http.caller_of_staff(by))
    Officer { id: by.id.account_id, staff: by }
  }
}

// ## Tables

pub type Accounts {}

Accounts is tables.OfMember {
  name = "account"
  member_column = "id"
}

pub fn accounts_for(officer: Officer) -> sql.Writable<Accounts, sql.Everyone> {
  Accounts.whole().for_staff(officer.staff)
}

pub type Depots {}
Depots is tables.Shared { name = "depot" }

pub fn depots() -> sql.Rows<Depots> { Depots.rows().read_only() }
pub fn depots_for(_: Officer) -> sql.Writable<Depots, sql.Everyone> { Depots.rows() }

pub type Gauges {}
Gauges is tables.Shared { name = "gauge" }

pub fn gauges() -> sql.Rows<Gauges> { Gauges.rows().read_only() }
pub fn gauges_for(_: Officer) -> sql.Writable<Gauges, sql.Everyone> { Gauges.rows() }

pub type Levels {}
Levels is tables.Shared { name = "forecast_level" }

pub fn levels() -> sql.Rows<Levels> { Levels.rows().read_only() }
pub fn levels_for(_: Officer) -> sql.Writable<Levels, sql.Everyone> { Levels.rows() }

pub type Bands {}
Bands is tables.Shared { name = "past_rise" }

pub fn bands() -> sql.Rows<Bands> { Bands.rows().read_only() }
pub fn bands_for(_: Officer) -> sql.Writable<Bands, sql.Everyone> { Bands.rows() }

pub type Standards {}
Standards is tables.Shared { name = "standard" }

pub fn standards() -> sql.Rows<Standards> { Standards.rows().read_only() }
pub fn standards_for(_: Officer) -> sql.Writable<Standards, sql.Everyone> { Standards.rows() }

pub type TableRows {}
TableRows is tables.Shared { name = "bag_table_row" }

pub fn table_rows() -> sql.Rows<TableRows> { TableRows.rows().read_only() }
pub fn table_rows_for(_: Officer) -> sql.Writable<TableRows, sql.Everyone> { TableRows.rows() }

pub type Sites {}
Sites is tables.Shared { name = "site" }

pub fn sites() -> sql.Rows<Sites> { Sites.rows().read_only() }
pub fn sites_for(_: Officer) -> sql.Writable<Sites, sql.Everyone> { Sites.rows() }

pub type Roads {}
Roads is tables.Shared { name = "road" }

pub fn roads() -> sql.Rows<Roads> { Roads.rows().read_only() }
pub fn roads_for(_: Officer) -> sql.Writable<Roads, sql.Everyone> { Roads.rows() }

pub type Routes {}
Routes is tables.Shared { name = "route" }

pub fn routes() -> sql.Rows<Routes> { Routes.rows().read_only() }
pub fn routes_for(_: Officer) -> sql.Writable<Routes, sql.Everyone> { Routes.rows() }

pub type RouteLegs {}
RouteLegs is tables.Shared { name = "route_leg" }

pub fn legs() -> sql.Rows<RouteLegs> { RouteLegs.rows().read_only() }
pub fn legs_for(_: Officer) -> sql.Writable<RouteLegs, sql.Everyone> { RouteLegs.rows() }

pub type Trucks {}
Trucks is tables.Shared { name = "truck" }

pub fn trucks() -> sql.Rows<Trucks> { Trucks.rows().read_only() }
pub fn trucks_for(_: Officer) -> sql.Writable<Trucks, sql.Everyone> { Trucks.rows() }

// ## The records
// package.stet says which modules may call the functions here that write.

pub type Entries {}
Entries is tables.Shared { name = "ledger_entry" }

pub Entries is row_ids.Table {
  Key = Int
  fn column() -> row_ids.Column { Entries.whole().ids_in("id") }
}

pub fn entries() -> sql.Rows<Entries> { Entries.rows().read_only() }
pub fn entries_for_ledger() -> sql.Writable<Entries, sql.Everyone> { Entries.rows() }
pub fn stocks_for_ledger() -> sql.Writable<Depots, sql.Everyone> { Depots.rows() }
pub fn walls_for_ledger() -> sql.Writable<Sites, sql.Everyone> { Sites.rows() }

pub type Loads {}
Loads is tables.Shared { name = "truck_load" }

pub Loads is row_ids.Table {
  Key = Int
  fn column() -> row_ids.Column { Loads.whole().ids_in("id") }
}

pub fn loads() -> sql.Rows<Loads> { Loads.rows().read_only() }
pub fn loads_for_crew(_: Worker) -> sql.Writable<Loads, sql.Everyone> { Loads.rows() }
pub fn loads_for_officer(_: Officer) -> sql.Writable<Loads, sql.Everyone> { Loads.rows() }
pub fn loads_for_ledger() -> sql.Writable<Loads, sql.Everyone> { Loads.rows() }
