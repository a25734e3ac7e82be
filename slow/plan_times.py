#!/usr/bin/env python3
"""Times the plans of random districts that fill every quota. After `stet build`, run:

    PROGRAM=tmp/main PORT=8091 URL=http://127.0.0.1:8091 kit/bin/with-database slow/plan_times.py
"""
import random
import sys
from pathlib import Path

sys.path.insert(0, str(Path(__file__).parent.parent / "test"))
from largest import expect, largest_district, run_sql, timed_plan

with largest_district():
    expect(201, "POST", "/depots/depot-0/received", {"empty_bags": 10**12, "sand_kg": 10**12})
    for seed in range(24):
        choose = random.Random(seed).choice
        rate = choose([500, 2000, 20_000, 1_000_000])
        expect(204, "PUT", "/depots/depot-0", {"fill_bags_per_hour": rate})
        run_sql(f"""
            do $$ begin perform setseed({seed / 100}); end $$;
            update truck set capacity_bags = {choose([1, 100])} + random() * {choose([0, 500])},
              depot = case when random() < {choose([0.3, 1, 1])} then 'depot-0' else 'depot-1' end;
            update site set height_cm = random() * {choose([5, 990])},
              length_m = {choose([1, 100, 100_000])};
            update road set height_cm = 990 - random() * {choose([0, 900])}
            """)
        timed_plan()
