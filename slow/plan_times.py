#!/usr/bin/env python3
"""Times the plans of random and of hard districts that fill every quota. After `stet build`, run:

    PROGRAM=tmp/main PORT=8091 URL=http://127.0.0.1:8091 kit/bin/with-database slow/plan_times.py

As in test/largest.py, each step starts from the same district, and steps can be picked by name.
"""
import random
import sys
from pathlib import Path

sys.path.insert(0, str(Path(__file__).parent.parent / "test"))
from largest import FLAT_TABLE, enter_bag_table, expect, plan_at_once, run_sql, run_steps, timed_plan


def stock_every_depot():
    for depot in range(100):
        stock = {"empty_bags": 10**12, "sand_kg": 10**12}
        expect(201, "POST", f"/depots/depot-{depot}/received", stock)


def time_random_districts():
    for seed in range(24):
        choose = random.Random(seed).choice
        rate = choose([500, 2000, 20_000, 1_000_000])
        depots = choose([1, 1, 10, 100])
        run_sql(f"""
            do $$ begin perform setseed({seed / 100}); end $$;
            update depot set fill_bags_per_hour = {rate};
            update truck set capacity_bags = {choose([1, 100])} + random() * {choose([0, 500])},
              depot = 'depot-' || floor(random() * {depots * choose([3, 1, 1])})::int % 100;
            update route set depot = 'depot-' || floor(random() * {depots});
            update site set height_cm = random() * {choose([5, 990])},
              length_m = {choose([1, 100, 100_000])}, priority = 1 + floor(random() * 3),
              place_bags_per_hour = {choose(["null", "1 + random() * 1000"])};
            update road set height_cm = 990 - random() * {choose([0, 900])}
            """)
        timed_plan()


def enter_hard_district(sites, depots, length_m):
    """One huge, slow truck makes every wall look possible, and most fail at the limit on trips."""
    enter_bag_table(FLAT_TABLE)
    run_sql(f"""
        update depot set fill_bags_per_hour = 2000;
        update road set height_cm = 990;
        update truck set capacity_bags = 100, depot = 'depot-' || substr(name, 7)::int % {depots};
        update truck set capacity_bags = 100000000, depot = 'depot-99' where name = 'truck-499';
        update route set depot = 'depot-' || substr(name, 7)::int % {depots},
          site = 'site-' || substr(name, 7)::int / {5000 // sites};
        update site set height_cm = 980, length_m = {length_m}, place_bags_per_hour = 1000000,
          priority = 1 + substr(name, 6)::int % 3
        """)


def time_hard_districts():
    for sites, depots, length_m in [(500, 10, 10_001), (1000, 5, 10_001), (1000, 1, 5001), (1000, 100, 11)]:
        enter_hard_district(sites, depots, length_m)
        timed_plan()


def time_every_order():
    """Five walls, of which any four fit within the limit on trips, are tried in every order."""
    enter_hard_district(sites=500, depots=100, length_m=2400)
    run_sql("update site set height_cm = 2000 where name !~ '-[0-4]$'")
    timed_plan()


def time_walls_that_just_fail():
    """Each wall needs a little more than can be brought, but for a short one that's tried last."""
    enter_bag_table(FLAT_TABLE)
    for seed in range(12):
        choose = random.Random(seed).choice
        sites, depots = choose([(1000, 1), (1000, 5), (500, 1), (500, 10)])
        spread = choose([0, 10, 200])
        run_sql(f"""
            do $$ begin perform setseed({seed / 100}); end $$;
            update depot set fill_bags_per_hour = {(14_000 + 70 * spread) // depots};
            update road set height_cm = 990,
              closes_at = date_trunc('minute', now()) + interval '4200 minutes';
            update truck set capacity_bags = 100 + random() * {spread},
              load_minutes = 5 + random() * {choose([0, 7, 200])}, unload_minutes = 5,
              depot = 'depot-' || substr(name, 7)::int % {depots};
            update route_leg set minutes = 1 + random() * {choose([0, 2])} where position = 0;
            update route_leg set minutes = 1 where position > 0 and minutes > 1;
            update route set depot = 'depot-' || substr(name, 7)::int % {depots},
              site = 'site-' || substr(name, 7)::int / {5000 // sites};
            update site set height_cm = 980, length_m = 100000,
              priority = 1 + floor(random() * 3), place_bags_per_hour = {choose(["null", 1_000_000])}
            """)
        most_bags = sum(trip["bags"] for trip in timed_plan()["trips"])
        run_sql(f"""
            update site set length_m = {most_bags // 100 + 3} + random() * {choose([0, 5])};
            update site set length_m = {most_bags // 200}, priority = 3, height_cm = 985
              where name = 'site-499'
            """)
        # Half of what's promised, so that a slower machine keeps the promise too.
        assert any(site["finished_at"] for site in timed_plan(most_seconds=5)["sites"])
        if seed == 5:  # It's the slowest, so these take longer than a request usually may.
            plan_at_once(48)


run_steps(stock_every_depot, [
    time_random_districts,
    time_hard_districts,
    time_every_order,
    time_walls_that_just_fail,
])
