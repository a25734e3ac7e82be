// The tables.
import server/db
import server/db_rules
import server/idempotency_sql

pub type Migrations {}

// At startup the server runs any of these that it hasn't run before. To change a table, add a step
// at the end, and never edit one that has run.
pub Migrations is db.Schema {
  steps = [
    // Another app has another id, so neither starts on the other's database.
    db.app_id("b1c67e9adcada439"),
    idempotency_sql.create_table,
    db.step(
      "create_account",
      """
        create table account (
          id bigserial primary key,
          name text not null,
          role text not null,
          token_hash bytea unique);
        insert into account (name, role) values ('admin', 'officer')
        """,
    ),
    db.step(
      "create_depot",
      """
        create table depot (
          name text primary key,
          fill_bags_per_hour bigint not null check (fill_bags_per_hour >= 0))
        """,
    ),
    db.step(
      "create_gauge",
      """
        create table gauge (name text primary key);
        create table forecast_level (
          gauge text references gauge on delete cascade,
          at timestamptz,
          level_cm bigint not null,
          primary key (gauge, at))
        """,
    ),
    db.step(
      "create_standard",
      """
        create table standard (
          is_only_row boolean primary key default true check (is_only_row),
          sand_kg_per_bag bigint not null check (sand_kg_per_bag > 0));
        create table bag_table_row (wall_cm bigint primary key, bags_per_metre bigint not null)
        """,
    ),
    db.step(
      "create_site_and_road",
      """
        create table site (
          name text primary key,
          gauge text not null references gauge,
          height_cm bigint not null,
          length_m bigint not null check (length_m > 0));
        create table road (
          name text primary key,
          gauge text not null references gauge,
          height_cm bigint not null)
        """,
    ),
    db.step(
      "create_route_and_truck",
      """
        create table route (
          name text primary key,
          depot text not null references depot,
          site text not null references site);
        create index route_by_site on route (site);
        create table route_leg (
          route text references route on delete cascade,
          position bigint,
          road text not null references road,
          minutes bigint not null check (minutes > 0),
          primary key (route, position));
        create table truck (
          name text primary key,
          depot text not null references depot,
          capacity_bags bigint not null check (capacity_bags > 0),
          load_minutes bigint not null check (load_minutes > 0),
          unload_minutes bigint not null check (unload_minutes > 0))
        """,
    ),
    db.step(
      "create_ledger",
      """
        alter table depot
          add empty_bags bigint not null default 0 check (empty_bags >= 0),
          add sand_kg bigint not null default 0 check (sand_kg >= 0),
          add filled_bags bigint not null default 0 check (filled_bags >= 0);
        create table ledger_entry (
          id bigserial primary key,
          kind text not null,
          depot text not null references depot,
          empty_bags bigint not null,
          sand_kg bigint not null,
          filled_bags bigint not null,
          loaded_bags bigint not null,
          placed_bags bigint not null,
          recorded_by bigint not null references account,
          recorded_at timestamptz not null default now())
        """,
    ),
    // A load outlasts its truck and its route, which an officer deletes when they can't be used.
    db.step(
      "create_load",
      """
        alter table site add placed_bags bigint not null default 0 check (placed_bags >= 0);
        create table truck_load (
          id bigserial primary key,
          truck text not null,
          route text not null,
          depot text not null references depot,
          site text not null references site,
          bags bigint not null,
          bags_left bigint not null default 0 check (bags_left >= 0),
          bags_placed bigint not null default 0 check (bags_placed >= 0),
          loads_at timestamptz not null,
          departs_at timestamptz not null,
          arrives_at timestamptz not null,
          unloaded_at timestamptz not null,
          back_at timestamptz not null,
          check (bags_left + bags_placed <= bags));
        alter table ledger_entry add site text references site, add load_id bigint references truck_load
        """,
    ),
    // These quotas keep a plan to a few seconds' work, and each list to one reply.
    db_rules.on_insert(
      "gauge_quota",
      "gauge",
      "(select count(*) from gauge) <= 100",
      message: "There can be at most 100 gauges.",
    ),
    db_rules.on_insert(
      "depot_quota",
      "depot",
      "(select count(*) from depot) <= 100",
      message: "There can be at most 100 depots.",
    ),
    db_rules.on_insert(
      "site_quota",
      "site",
      "(select count(*) from site) <= 1000",
      message: "There can be at most 1000 sites.",
    ),
    db_rules.on_insert(
      "road_quota",
      "road",
      "(select count(*) from road) <= 2000",
      message: "There can be at most 2000 roads.",
    ),
    db_rules.on_insert(
      "route_quota",
      "route",
      "(select count(*) from route) <= 5000",
      message: "There can be at most 5000 routes.",
    ),
    db_rules.on_insert(
      "truck_quota",
      "truck",
      "(select count(*) from truck) <= 500",
      message: "There can be at most 500 trucks.",
    ),
    db_rules.always(
      "routes_per_site_quota",
      "site",
      "(select count(*) from route where route.site = site.name) <= 10",
      message: "There can be at most 10 routes to a site.",
    ),
    // The ledger only grows, and each entry moves just what its kind says.
    db.step(
      "entry_fits_its_kind",
      """
        alter table ledger_entry add constraint entry_fits_its_kind check (
          (load_id is not null) = (kind in ('loaded', 'returned', 'placed'))
          and (site is not null) = (load_id is not null or kind = 'recovered')
          and case when site is null then loaded_bags = 0 and placed_bags = 0
            else empty_bags = 0 and sand_kg = 0 end
          and case kind
            when 'received' then least(empty_bags, sand_kg, filled_bags) >= 0
            when 'written_off' then greatest(empty_bags, sand_kg, filled_bags) <= 0
            when 'filled' then filled_bags > 0 and empty_bags = -filled_bags
            when 'loaded' then loaded_bags > 0 and filled_bags = -loaded_bags and placed_bags = 0
            when 'returned' then filled_bags > 0 and loaded_bags = -filled_bags and placed_bags = 0
            when 'placed' then placed_bags > 0 and loaded_bags = -placed_bags and filled_bags = 0
            when 'recovered' then filled_bags between 0 and -placed_bags and loaded_bags = 0
            else false end)
        """,
    ),
    // This is a plain trigger, since a step from db_rules would make all records take turns. It
    // fails with the same code as those, so that the log names the rule.
    db.step(
      "filling_uses_the_set_sand",
      """
        create function check_filling() returns trigger language plpgsql as $$ begin
          if not exists (select from standard where new.sand_kg = -new.filled_bags * sand_kg_per_bag)
          then raise using errcode = '23R01', constraint = 'filling_uses_the_set_sand'; end if;
          return null;
        end $$;
        create trigger filling_uses_the_set_sand after insert on ledger_entry
          for each row when (new.kind = 'filled') execute function check_filling()
        """,
    ),
    db_rules.on_update("entry_is_never_edited", "ledger_entry", "false"),
    db_rules.on_delete("entry_is_never_deleted", "ledger_entry", "false"),
    // Every count is the sum of its entries in the ledger.
    db.step(
      "index_ledger",
      """
        create index entry_by_depot on ledger_entry (depot) where kind <> 'placed';
        create index entry_by_site on ledger_entry (site) where site is not null;
        create index entry_by_load on ledger_entry (load_id) where load_id is not null
        """,
    ),
    // Another plain trigger. It skips placings, which leave the stock alone, so that crews at
    // different sites don't compete for a depot. The update at the end checks the stored rows.
    db.step(
      "depot_matches_ledger",
      """
        create function check_depot() returns trigger language plpgsql as $$
        declare depot_name text := to_jsonb(new) ->> tg_argv[0];
        begin
          if exists (
            select from depot where name = depot_name and (empty_bags, sand_kg, filled_bags) <> (
              select coalesce(sum(entry.empty_bags), 0), coalesce(sum(entry.sand_kg), 0),
                coalesce(sum(entry.filled_bags), 0)
              from ledger_entry entry where entry.depot = depot_name and entry.kind <> 'placed'))
          then raise using errcode = '23R01', constraint = 'depot_matches_ledger'; end if;
          return null;
        end $$;
        create constraint trigger depot_matches_ledger after insert or update on depot
          initially deferred for each row execute function check_depot('name');
        create constraint trigger depot_matches_ledger after insert on ledger_entry
          initially deferred for each row when (new.kind <> 'placed')
          execute function check_depot('depot');
        update depot set empty_bags = empty_bags
        """,
    ),
    db_rules.always(
      "site_matches_ledger",
      "site",
      """
        placed_bags = (
          select coalesce(sum(entry.placed_bags), 0)
          from ledger_entry entry where entry.site = site.name)
        """,
    ),
    db_rules.always(
      "load_matches_ledger",
      "truck_load",
      """
        (bags, bags_left, bags_placed, true) = (
          select sum(entry.loaded_bags) filter (where entry.kind = 'loaded'),
            sum(entry.loaded_bags), sum(entry.placed_bags),
            bool_and(entry.depot = truck_load.depot and entry.site = truck_load.site)
          from ledger_entry entry where entry.load_id = truck_load.id)
        """,
    ),
    // The admin's only token is ADMIN_TOKEN, so changing that ends all access to the account.
    db.step(
      "admin_has_no_stored_token",
      """
        update account set token_hash = null where id = 1;
        alter table account add constraint admin_has_no_stored_token
          check (id <> 1 or token_hash is null)
        """,
    ),
    // For a load from before this step, its route's roads are all that there is to go by.
    db.step(
      "add_load_roads",
      """
        alter table truck_load add roads text[] not null default array[]::text[];
        update truck_load set roads =
          array(select road from route_leg leg where leg.route = truck_load.route order by position)
        """,
    ),
    db.step(
      "add_load_was_safe",
      """
        alter table truck_load add was_safe boolean;
        create index unsettled_load on truck_load (back_at) where was_safe is null
        """,
    ),
    // Trucks that were taken to be back before this step stay so.
    db.step(
      "add_load_is_truck_back",
      """
        alter table truck_load add is_truck_back boolean not null default false;
        update truck_load set is_truck_back = true where bags_placed > 0 and back_at <= now()
        """,
    ),
    db.step("index_load_by_truck", "create index load_by_truck on truck_load (truck)"),
    db.step("add_load_truck_back_at", "alter table truck_load add truck_back_at timestamptz"),
    db.step(
      "add_site_priority_and_rate",
      """
        alter table site
          add priority bigint not null default 2 check (priority between 1 and 3),
          add place_bags_per_hour bigint check (place_bags_per_hour between 1 and 1000000)
        """,
    ),
    db.step("add_road_closes_at", "alter table road add closes_at timestamptz"),
    // Older versions didn't save when a truck was deleted. But one that's gone, and isn't due back
    // yet, was deleted while it was out.
    db.step(
      "add_load_is_truck_lost",
      """
        alter table truck_load add is_truck_lost boolean not null default false;
        update truck_load set is_truck_lost = true
          where not is_truck_back and back_at > now() and truck not in (select name from truck)
        """,
    ),
    db.step(
      "create_past_rise",
      """
        create table past_rise (
          gauge text references gauge on delete cascade,
          above_cm bigint,
          from_at timestamptz not null,
          from_cm bigint not null,
          to_at timestamptz not null,
          to_cm bigint not null,
          known_until timestamptz not null,
          primary key (gauge, above_cm))
        """,
    ),
  ]
}
