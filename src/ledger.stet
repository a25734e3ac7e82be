// The ledger. Every count of bags or sand is changed by `record`, which also writes who did what.
import error
import json { Json }
import sql { Row }
import server/db { Page, Tx }
import server/http { Created }
import server/owned
import server/row
import server/row_ids { Id }
import server/verbs { Verbs }
import ./access { Login, Officer, Worker }
import ./depots
import ./standard
import ./stock { Change, Holdings, Movement, Refusal, Stock }
import ./units { Amount, Bags, Name }

pub fn add_routes(edit router: http.Router<Login>) {
  router.read("GET /ledger", list_entries)
  router.change("POST /depots/:depot/received", receive)
  router.change("POST /depots/:depot/written-off", write_off)
  router.change("POST /depots/:depot/filled", fill)
  router.change("POST /sites/:site/recovered", recover)
}

pub type Kind = received | written_off | filled | loaded | returned | placed | recovered
Kind is Row

table kind_of(movement: Movement) -> Kind {
  :received(_)     => :received
  :written_off(_)  => :written_off
  :filled(_, _)    => :filled
  :loaded(_)       => :loaded
  :returned(_)     => :returned
  :placed(_)       => :placed
  :recovered(_, _) => :recovered
}

// Where a movement happens. Each has a depot, which its bags came from or go to.
pub data Place { depot: Name, site: Name? = none, load_id: Int? = none }
Place is Row

pub data Entry {
  id: Id<access.Entries>,
  kind: Kind,
  place: Place,
  change: Change,
  recorded_by: Int,
  recorded_at: Moment,
}

pub Entry is Json
Entry is Row
pub Entry is row_ids.Searchable { skip place }  // It's part of the entry's own row.

pub fn record(edit tx: Tx, recorded_by: Int, place: Place, movement: Movement) -> Entry {
  change = movement.change()
  before = read_holdings(edit tx, place)
  after = before.after(movement) catch refusal { fail as_conflict(refusal) }
  save_holdings(edit tx, place, after, change)

  row.required(tx.execute_one<Entry>("""
    insert into {access.entries_for_ledger()} (kind, depot, site, load_id, recorded_by,
      empty_bags, sand_kg, filled_bags, loaded_bags, placed_bags)
    values ({kind_of(movement)}, {place.depot}, {place.site}, {place.load_id}, {recorded_by},
      {change.empty_bags}, {change.sand_kg}, {change.filled_bags}, {change.loaded_bags},
      {change.placed_bags})
    returning *
    """))
}

fn read_holdings(edit tx: Tx, place: Place) -> Holdings {
  depot = error.found(tx.one<Stock>("select * from {access.depots()} where name = {place.depot}"))
  var holdings = Holdings { depot, loaded_bags: 0, placed_bags: 0 }
  if place.load_id is some(id) {
    holdings.loaded_bags =
      error.found(tx.one<Amount>("select bags_left from {access.loads()} where id = {id}"))
  }

  if place.site is some(name) {
    holdings.placed_bags =
      error.found(tx.one<Amount>("select placed_bags from {access.sites()} where name = {name}"))
  }

  holdings
}

// Only what changed is written, so that crews at different sites don't compete for a depot's row.
fn save_holdings(edit tx: Tx, place: Place, after: Holdings, change: Change) {
  if change.empty_bags != 0 or change.sand_kg != 0 or change.filled_bags != 0 {
    tx.must_change("""
      update {access.stocks_for_ledger()} set empty_bags = {after.depot.empty_bags},
        sand_kg = {after.depot.sand_kg}, filled_bags = {after.depot.filled_bags}
      where name = {place.depot}
      """)
  }

  if change.loaded_bags != 0 {
    id = place.load_id else panic("a movement of loaded bags names its load")
    tx.must_change("""
      update {access.loads_for_ledger()}
      set bags_left = {after.loaded_bags}, bags_placed = bags_placed + {change.placed_bags}
      where id = {id}
      """)
  }

  if change.placed_bags != 0 {
    name = place.site else panic("a movement of placed bags names its site")
    tx.must_change(
      "update {access.walls_for_ledger()} set placed_bags = {after.placed_bags} where name = {name}"
    )
  }
}

fn as_conflict(refusal: Refusal) -> error.Error {
  match refusal {
    :not_enough_empty_bags =>
      error.conflict("The depot has too few empty bags.", code: "not_enough_empty_bags")
    :not_enough_sand => error.conflict("The depot has too little sand.", code: "not_enough_sand")
    :not_enough_filled_bags =>
      error.conflict("The depot has too few filled bags.", code: "not_enough_filled_bags")
    :not_enough_loaded_bags =>
      error.conflict("The load has too few bags left.", code: "not_enough_loaded_bags")
    :not_enough_placed_bags =>
      error.conflict("The site has too few placed bags.", code: "not_enough_placed_bags")
    :too_much_stock =>
      error.conflict("That's more than can be kept in one place.", code: "too_much_stock")
  }
}

fn receive(caller: Worker, edit tx: Tx, depot: Name, body: Stock) -> Created<Entry> {
  Created(record(edit tx, caller.id, Place { depot }, :received(body)))
}

fn write_off(officer: Officer, edit tx: Tx, depot: Name, body: Stock) -> Created<Entry> {
  Created(record(edit tx, officer.id, Place { depot }, :written_off(body)))
}

pub data BagsBody is Json { bags: Bags }

fn fill(caller: Worker, edit tx: Tx, depot: Name, body: BagsBody) -> Created<Entry> {
  sand_kg_per_bag = standard.current(edit tx).sand_kg_per_bag
  Created(record(edit tx, caller.id, Place { depot }, :filled(body.bags, sand_kg_per_bag)))
}

// Bags that are taken out of a wall. The reusable ones go back in a depot's stock, still filled.
data Recovery is Json { depot: Name, reusable: Amount, discarded: Amount }

fn recover(caller: Worker, edit tx: Tx, site: Name, body: Recovery) -> Created<Entry> {
  depots.check_known(edit tx, body.depot)
  place = Place { depot: body.depot, site }
  Created(record(edit tx, caller.id, place, :recovered(body.reusable, body.discarded)))
}

fn list_entries(_: Worker, paging: owned.Wanted<100>) -> Page<Entry> {
  db.page<Entry>(access.entries(), "id desc", paging.page())
}
