// No route should be able to break the database's rules, so these tests write to it directly.
import keys
import sql
import server/scenarios
import server/test_db
import ./ledger { Place }
import ./scenes { crew_with_filled_bags, load_truck, test_keys, with_server }
import ./stock { Change }

with scenarios
with Keys, keys.KeyChecks = test_keys()

// The depot has 100 of each kind of bag, and sand for 100. Load 1 has 60 left, and 40 are placed.
fn enter_records() {
  ann = crew_with_filled_bags(200)
  expect ann.post("/depots/tiel/received", `{"empty_bags":100,"sand_kg":1500}`).status() == 201
  expect load_truck(ann, 100).status() == 201
  expect ann.post("/loads/1/placed", `{"bags":40}`).status() == 201
}

// Sends the statements as one transaction, and returns "saved" or the reason why it wasn't.
fn outcome(statements: [sql.Statement]) -> Text {
  with db.Pool = db.new_pool(), db.Db = test_db.of_scene() {
    db.transaction(tx => for statement in statements { tx.execute(statement) }) catch e {
      return "{e}"
    }
  }

  "saved"
}

const in_depot = Place { depot: "tiel" }
const at_site = Place { depot: "tiel", site: "km-12" }
const in_load = Place { depot: "tiel", site: "km-12", load_id: 1 }

fn add_entry(kind: Str, place: Place, change: Change) -> sql.Statement {
  """
    insert into ledger_entry (kind, depot, site, load_id, recorded_by,
      empty_bags, sand_kg, filled_bags, loaded_bags, placed_bags)
    values ({kind}, {place.depot}, {place.site}, {place.load_id}, 1, {change.empty_bags},
      {change.sand_kg}, {change.filled_bags}, {change.loaded_bags}, {change.placed_bags})
    """
}

test "an entry can't be edited or deleted" {
  with_server(() => {
    enter_records()
    expect outcome([add_entry("written_off", in_depot, Change {})]) == "saved"
    expect outcome(["update ledger_entry set recorded_by = 1"]).contains("entry_is_never_edited")
    expect outcome(["delete from ledger_entry where kind = 'written_off'"])
      .contains("entry_is_never_deleted")
  })
}

test "an entry moves just what its kind says" {
  with_server(() => {
    enter_records()
    for entry in [
      add_entry("received", in_depot, Change { sand_kg: -1 }),
      add_entry("received", in_depot, Change { placed_bags: 1 }),
      add_entry("written_off", in_depot, Change { filled_bags: 1 }),
      add_entry("filled", in_depot, Change { empty_bags: -1, sand_kg: -30, filled_bags: 2 }),
      add_entry("loaded", in_load, Change { filled_bags: -1, loaded_bags: 2 }),
      add_entry("loaded", in_load, Change { filled_bags: -1, loaded_bags: 1, sand_kg: 1 }),
      add_entry("loaded", at_site, Change { filled_bags: -1, loaded_bags: 1 }),
      add_entry("returned", in_load, Change { placed_bags: -1, filled_bags: 1 }),
      add_entry("placed", in_load, Change { loaded_bags: -1, placed_bags: 1, filled_bags: 1 }),
      add_entry("recovered", at_site, Change { placed_bags: -1, filled_bags: 2 }),
      add_entry("borrowed", in_depot, Change {}),
    ] {
      // The error doesn't name a check constraint, but this table has only one.
      expect outcome([entry]) == "a value is invalid"
    }
  })
}

test "a filling is only saved with the set sand" {
  with_server(() => {
    enter_records()
    for (kg, expected) in [(29, "uses_the_set_sand"), (31, "uses_the_set_sand"), (30, "saved")] {
      expect outcome([
        add_entry("filled", in_depot, Change { empty_bags: -2, sand_kg: -kg, filled_bags: 2 }),
        "update depot set empty_bags = 98, sand_kg = {1500 - kg}, filled_bags = 102",
      ]).contains(expected)
    }
  })
}
