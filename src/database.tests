// No route should be able to break the database's rules, so these tests write to it directly.
import keys
import sql
import server/scenarios
import server/test_db
import ./bodies { site_body }
import ./ledger { Place }
import ./main
import ./scenes { add_crew, enter, enter_district, load_truck, officer, test_keys, with_server }
import ./stock { Change }

with scenarios
with Keys, keys.KeyChecks = test_keys()

// The depot has 100 of each kind of bag, and sand for 100. Load 1 has 60 left, and 40 are placed.
fn enter_records() {
  enter_district(filled_bags: 200)
  ann = add_crew("ann")
  expect ann.post("/depots/tiel/received", `{"empty_bags":100,"sand_kg":1500}`).status() == 201
  expect load_truck(ann, 100).status() == 201
  expect ann.post("/loads/1/placed", `{"bags":40}`).status() == 201
}

// Sends the statements as one transaction, and returns "saved" or the reason why it wasn't.
fn outcome(statements: [sql.Statement]) -> Text {
  with db.Pool = db.new_pool(), db.Db = test_db.of_scene() {
    db.transaction(tx => for statement in statements { tx.execute(statement) }) catch e {
      return "{e}"
    }
  }

  "saved"
}

const in_depot = Place { depot: "tiel" }
const at_site = Place { depot: "tiel", site: "town" }
const in_load = Place { depot: "tiel", site: "town", load_id: 1 }

fn add_entry(kind: Str, place: Place, change: Change) -> sql.Statement {
  """
    insert into ledger_entry (kind, depot, site, load_id, recorded_by,
      empty_bags, sand_kg, filled_bags, loaded_bags, placed_bags)
    values ({kind}, {place.depot}, {place.site}, {place.load_id}, 1, {change.empty_bags},
      {change.sand_kg}, {change.filled_bags}, {change.loaded_bags}, {change.placed_bags})
    """
}

test "an entry can't be edited or deleted" {
  with_server(() => {
    enter_records()
    expect outcome([add_entry("written_off", in_depot, Change {})]) == "saved"
    expect outcome(["update ledger_entry set recorded_by = 1"]).contains("entry_is_never_edited")
    expect outcome(["delete from ledger_entry where kind = 'written_off'"])
      .contains("entry_is_never_deleted")
  })
}

test "an entry moves just what its kind says" {
  with_server(() => {
    enter_records()
    for entry in [
      add_entry("received", in_depot, Change { sand_kg: -1 }),
      add_entry("received", in_depot, Change { placed_bags: 1 }),
      add_entry("written_off", in_depot, Change { filled_bags: 1 }),
      add_entry("filled", in_depot, Change { empty_bags: -1, sand_kg: -30, filled_bags: 2 }),
      add_entry("loaded", in_load, Change { filled_bags: -1, loaded_bags: 2 }),
      add_entry("loaded", in_load, Change { filled_bags: -1, loaded_bags: 1, sand_kg: 1 }),
      add_entry("loaded", at_site, Change { filled_bags: -1, loaded_bags: 1 }),
      add_entry("returned", in_load, Change { placed_bags: -1, filled_bags: 1 }),
      add_entry("placed", in_load, Change { loaded_bags: -1, placed_bags: 1, filled_bags: 1 }),
      add_entry("recovered", at_site, Change { placed_bags: -1, filled_bags: 2 }),
      add_entry("borrowed", in_depot, Change {}),
    ] {
      // The error doesn't name a check constraint, but this table has only one.
      expect outcome([entry]) == "a value is invalid"
    }
  })
}

test "a filling is only saved with the set sand" {
  with_server(() => {
    enter_records()
    for (kg, expected) in [(29, "uses_the_set_sand"), (31, "uses_the_set_sand"), (30, "saved")] {
      expect outcome([
        add_entry("filled", in_depot, Change { empty_bags: -2, sand_kg: -kg, filled_bags: 2 }),
        "update depot set empty_bags = 98, sand_kg = {1500 - kg}, filled_bags = 102",
      ]).contains(expected)
    }
  })
}

test "no count changes without an entry" {
  with_server(() => {
    enter_records()
    expect outcome(["update depot set empty_bags = 101"]).contains("depot_matches_ledger")
    expect outcome(["update depot set sand_kg = 0"]).contains("depot_matches_ledger")
    expect outcome(["update depot set filled_bags = 140"]).contains("depot_matches_ledger")
    expect outcome(["insert into depot values ('ochten', 0, 1, 0, 0)"])
      .contains("depot_matches_ledger")
    expect outcome(["update site set placed_bags = 0"]).contains("site_matches_ledger")
    expect outcome(["update truck_load set bags = 101"]).contains("load_matches_ledger")
    expect outcome(["update truck_load set bags_left = 59"]).contains("load_matches_ledger")
    expect outcome(["update truck_load set bags_placed = 0"]).contains("load_matches_ledger")
  })
}

test "an entry is only saved along with every count that it changes" {
  with_server(() => {
    enter_records()
    placing = add_entry("placed", in_load, Change { loaded_bags: -1, placed_bags: 1 })
    from_load: sql.Statement = "update truck_load set bags_left = 59, bags_placed = 41"
    into_wall: sql.Statement = "update site set placed_bags = 41"
    expect outcome([placing, from_load]).contains("site_matches_ledger")
    expect outcome([placing, into_wall]).contains("load_matches_ledger")
    expect outcome([placing, from_load, into_wall]) == "saved"

    receipt = add_entry("received", in_depot, Change { sand_kg: 1 })
    expect outcome([receipt]).contains("depot_matches_ledger")
    expect outcome([receipt, "update depot set sand_kg = 1501"]) == "saved"
  })
}

test "a load keeps the depot and the site of its entries" {
  with_server(() => {
    enter_records()
    enter("/depots/ochten", `{"fill_bags_per_hour":0}`)
    enter("/sites/polder", site_body())
    expect outcome(["update truck_load set depot = 'ochten'"]).contains("load_matches_ledger")
    expect outcome(["update truck_load set site = 'polder'"]).contains("load_matches_ledger")
  })
}

// ## Data from older versions

// The steps that had run before the one whose statement has these words.
fn steps_before(words: Str) -> List<db.Step> {
  has_words =
    Migrations.steps.map(step => step.statement().text_if_constant()?.contains(words) == true)
  expect has_words.count(each => each) == 1
  copy Migrations.steps[..has_words.find(true) else panic("one step has them")]
}

const first_ledger_rule: Str = "add constraint entry_fits_its_kind"

test "records from before the ledger's rules are accepted, even if the set sand has changed" {
  inserts: Sql = """
    insert into standard values (true, 20);
    insert into bag_table_row values (25, 10);
    insert into depot values ('tiel', 600, 8, 70, 2);
    insert into ledger_entry
      (kind, depot, empty_bags, sand_kg, filled_bags, loaded_bags, placed_bags, recorded_by)
    values ('received', 'tiel', 10, 100, 0, 0, 0, 1), ('filled', 'tiel', -2, -30, 2, 0, 0, 1)
    """

  test_db.run(main.main, steps_before(first_ledger_rule), inserts: [inserts], () => {
    expect officer().post("/depots/tiel/filled", `{"bags":1}`).status() == 201
    expect officer().get("/depots").int_at("0.stock.sand_kg") == 50
  })
}

test "a token that was stored for the admin is ended, and no other can be stored" {
  inserts: Sql = "update account set token_hash = sha256('old')"
  test_db.run(main.main, steps_before(first_ledger_rule), inserts: [inserts], () => {
    expect test_db.rows("select id from account where token_hash is not null").is_empty()
    expect outcome(["update account set token_hash = sha256('new')"]) == "a value is invalid"
  })
}

test "an old load is given its route's roads, and its truck is back if it had delivered" {
  inserts: Sql = """
    insert into gauge values ('waal');
    insert into depot values ('tiel', 0, 0, 0, 0);
    insert into site values ('town', 'waal', 300, 20, 1);
    insert into road values ('kade', 'waal', 250), ('veer', 'waal', 250);
    insert into route values ('town', 'tiel', 'town');
    insert into route_leg values ('town', 1, 'kade', 5), ('town', 0, 'veer', 5);
    insert into truck_load values
      (1, 'daf', 'town', 'tiel', 'town', 1, 0, 1, now(), now(), now(), now(), now()),
      (2, 'man', 'gone', 'tiel', 'town', 1, 1, 0, now(), now(), now(), now(), now());
    insert into ledger_entry (kind, depot, site, load_id,
      empty_bags, sand_kg, filled_bags, loaded_bags, placed_bags, recorded_by)
    values ('received', 'tiel', null, null, 0, 0, 2, 0, 0, 1),
      ('loaded', 'tiel', 'town', 1, 0, 0, -1, 1, 0, 1),
      ('placed', 'tiel', 'town', 1, 0, 0, 0, -1, 1, 1),
      ('loaded', 'tiel', 'town', 2, 0, 0, -1, 1, 0, 1)
    """

  test_db.run(main.main, steps_before(first_ledger_rule), inserts: [inserts], () => {
    saved = officer().get("/loads")
    expect saved.json_at("items.1.roads") == `["veer","kade"]`
    expect saved.json_at("items.1.is_truck_back") == "true"
    expect saved.json_at("items.0.roads") == "[]"
    expect saved.json_at("items.0.is_truck_back") == "false"
  })
}

test "a forecast that was saved though it begins later is still planned with" {
  with_server(() => {
    enter_district(filled_bags: 200)
    ann = add_crew("ann")
    expect outcome(["update forecast_level set at = at + interval '1 day'"]) == "saved"
    expect ann.get("/gauges").text_at("0.forecast.0.at") == "2027-03-02T09:01:00.000Z"
    expect ann.get("/plan").text_at("trips.0.times.loads_at") == "2027-03-01T09:01:00.000Z"
  })
}

test "old loads that share a truck, or whose truck was back at an unknown time, still count" {
  inserts: Sql = """
    insert into depot values ('tiel', 0, 0, 0, 0);
    insert into gauge values ('waal');
    insert into site values ('town', 'waal', 300, 20, 0);
    insert into truck values ('daf', 'tiel', 100, 10, 5);
    with saved as (
      insert into truck_load
      select id, 'daf', 'town', 'tiel', 'town', 50, 50, 0, now(), now(), now() + interval '2h',
        now() + interval '2h', now() + interval '3h', array['kade'], null, id = 1
      from generate_series(1, 3) id)
    insert into ledger_entry (kind, depot, site, load_id,
      empty_bags, sand_kg, filled_bags, loaded_bags, placed_bags, recorded_by)
    select 'loaded', 'tiel', 'town', id, 0, 0, -50, 50, 0, 1 from generate_series(1, 3) id
    union all select 'received', 'tiel', null, null, 0, 0, 150, 0, 0, 1
    """

  test_db.run(main.main, steps_before("create index load_by_truck"), inserts: [inserts], () => {
    enter_district(filled_bags: 0)
    expect officer().post("/loads/1/truck-back", "").status() == 204
    expect officer().get("/plan").int_at("sites.0.underway_bags") == 150
    expect load_truck(officer(), 1).text_at("error").contains("with load 2.")

    expect officer().post("/loads/2/truck-back", "").status() == 204
    expect officer().get("/plan").int_at("sites.0.underway_bags") == 100
    expect load_truck(officer(), 1).text_at("error").contains("with load 3.")
  })
}

test "an old site has priority 2, and its wall takes no time to build" {
  inserts: Sql = """
    insert into gauge values ('waal');
    insert into site values ('town', 'waal', 300, 20, 0)
    """

  test_db.run(main.main, steps_before("add priority"), inserts: [inserts], () => {
    shown = officer().get("/sites")
    expect shown.int_at("0.priority") == 2 and shown.json_at("0.place_bags_per_hour") == "null"
  })
}

test "an old road has no closes_at" {
  inserts: Sql = """
    insert into gauge values ('waal');
    insert into road values ('kade', 'waal', 250)
    """

  test_db.run(main.main, steps_before("add closes_at"), inserts: [inserts], () => {
    expect officer().get("/roads").json_at("0.closes_at") == "null"
  })
}

test "an old load has lost its truck if that's gone, and is neither back nor due back" {
  inserts: Sql = """
    insert into depot values ('tiel', 0, 0, 0, 0);
    insert into gauge values ('waal');
    insert into site values ('town', 'waal', 300, 20, 0);
    insert into truck values ('t1', 'tiel', 100, 10, 5);
    with saved as (
      insert into truck_load
      select id, 't' || id, 'town', 'tiel', 'town', 50, 50, 0, now(), now(), now(), now(),
        case when id = 2 then timestamptz '2000-01-01' else '3000-01-01' end, array['kade'], null, id = 3
      from generate_series(1, 4) id)
    insert into ledger_entry (kind, depot, site, load_id,
      empty_bags, sand_kg, filled_bags, loaded_bags, placed_bags, recorded_by)
    select 'loaded', 'tiel', 'town', id, 0, 0, -50, 50, 0, 1 from generate_series(1, 4) id
    union all select 'received', 'tiel', null, null, 0, 0, 200, 0, 0, 1
    """

  test_db.run(main.main, steps_before("add is_truck_lost"), inserts: [inserts], () => {
    newest_first = officer().get("/loads")
    expect List.filled_by(4, i => newest_first.json_at("items.{i}.is_truck_lost"))
      == ["true", "false", "false", "false"]
  })
}
