// The authority's standard: how much sand goes in a bag, and how many bags go in a wall.
import error
import json { Json }
import server/db { Tx }
import server/http
import server/verbs { Verbs }
import ./access { Login, Officer, Worker }
import ./need { BagTable, TableRow }
import ./units { KgPerBag }

pub fn add_routes(edit router: http.Router<Login>) {
  router.query("GET /standard", show_standard)
  router.change("PUT /standard", put_standard)
}

pub data Standard { sand_kg_per_bag: KgPerBag, bag_table: BagTable }
Standard is Json

// There's no default, since a made-up table would give needs that look real.
pub fn current(edit tx: Tx) -> Standard {
  sand_kg_per_bag = tx.one<KgPerBag>("select sand_kg_per_bag from {access.standards()}")
    else fail error.conflict("An officer has to enter the standard first.", code: "no_standard")
  bag_table = tx.all<TableRow>("select * from {access.table_rows()} order by wall_cm")

  // allow(slow-guard): the stored table is checked as it's read, and has at most 200 rows
  Standard { sand_kg_per_bag, bag_table }
}

fn show_standard(_: Worker, edit tx: Tx) -> Standard { current(edit tx) }

fn put_standard(officer: Officer, edit tx: Tx, body: Standard) {
  tx.execute("""
    insert into {access.standards_for(officer)} (sand_kg_per_bag) values ({body.sand_kg_per_bag})
    on conflict (is_only_row) do update set sand_kg_per_bag = excluded.sand_kg_per_bag
    """)

  rows = access.table_rows_for(officer)
  tx.execute("delete from {rows}")
  _ = tx.insert_all(rows, body.bag_table)
}
