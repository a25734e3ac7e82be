// The ledger. Every count of bags or sand is changed by `record`, which also writes who did what.
import error
import json { Json }
import sql { Row }
import server/db { Page, Tx }
import server/http { Created, SignedIn, Staff }
import server/owned
import server/row
import server/row_ids { Id }
import server/verbs { Verbs }
import ./access
import ./standard
import ./stock { Change, Holdings, Movement, Refusal, Stock }
import ./units { Bags, Name }

pub fn add_routes(edit router: http.Router<Text>) {
  router.read("GET /ledger", list_entries)
  router.change("POST /depots/:depot/received", receive)
  router.change("POST /depots/:depot/written-off", write_off)
  router.change("POST /depots/:depot/filled", fill)
}

pub type Kind = received | written_off | filled | loaded | returned | placed | recovered
Kind is Row

table kind_of(movement: Movement) -> Kind {
  :received(_)     => :received
  :written_off(_)  => :written_off
  :filled(_, _)    => :filled
  :loaded(_)       => :loaded
  :returned(_)     => :returned
  :placed(_)       => :placed
  :recovered(_, _) => :recovered
}

pub data Entry {
  id: Id<access.Entries>,
  kind: Kind,
  depot: Name,
  change: Change,
  recorded_by: Int,
  recorded_at: Moment,
}

pub Entry is Json
Entry is Row

fn record(edit tx: Tx, account_id: Str, depot: Name, movement: Movement) -> Entry {
  stocks = access.stocks_for_ledger()
  in_depot = error.found(tx.one<Stock>("select * from {stocks} where name = {depot}"))
  before = Holdings { depot: in_depot, loaded_bags: 0, placed_bags: 0 }
  after = before.after(movement) catch refusal { fail as_conflict(refusal) }
  tx.must_change("""
    update {stocks} set empty_bags = {after.depot.empty_bags}, sand_kg = {after.depot.sand_kg},
      filled_bags = {after.depot.filled_bags}
    where name = {depot}
    """)

  change = movement.change()
  recorded_by = account_id.to_int() else panic("an account's id is a number")
  row.required(tx.execute_one<Entry>("""
    insert into {access.entries_for_ledger()}
      (kind, depot, recorded_by, empty_bags, sand_kg, filled_bags, loaded_bags, placed_bags)
    values ({kind_of(movement)}, {depot}, {recorded_by}, {change.empty_bags}, {change.sand_kg},
      {change.filled_bags}, {change.loaded_bags}, {change.placed_bags})
    returning *
    """))
}

fn as_conflict(refusal: Refusal) -> error.Error {
  match refusal {
    :not_enough_empty_bags =>
      error.conflict("The depot has too few empty bags.", code: "not_enough_empty_bags")
    :not_enough_sand => error.conflict("The depot has too little sand.", code: "not_enough_sand")
    :not_enough_filled_bags =>
      error.conflict("The depot has too few filled bags.", code: "not_enough_filled_bags")
    :not_enough_loaded_bags =>
      error.conflict("The load has too few bags left.", code: "not_enough_loaded_bags")
    :not_enough_placed_bags =>
      error.conflict("The site has too few placed bags.", code: "not_enough_placed_bags")
    :too_much_stock =>
      error.conflict("That's more than can be kept in one place.", code: "too_much_stock")
  }
}

fn receive(caller: SignedIn<Text>, edit tx: Tx, depot: Name, body: Stock) -> Created<Entry> {
  Created(record(edit tx, caller.id, depot, :received(body)))
}

fn write_off(officer: Staff<Text>, edit tx: Tx, depot: Name, body: Stock) -> Created<Entry> {
  Created(record(edit tx, officer.id, depot, :written_off(body)))
}

data BagsBody is Json { bags: Bags }

fn fill(caller: SignedIn<Text>, edit tx: Tx, depot: Name, body: BagsBody) -> Created<Entry> {
  sand_kg_per_bag = standard.current(edit tx).sand_kg_per_bag
  Created(record(edit tx, caller.id, depot, :filled(body.bags, sand_kg_per_bag)))
}

fn list_entries(_: SignedIn<Text>, paging: owned.Wanted<100>) -> Page<Entry> {
  db.page<Entry>(access.entries(), "id desc", paging.page())
}
