#!/usr/bin/env python3
"""Fills every quota of the built server, in the way that gives the planner the most work.

Each step starts from the district of `enter_district` with the records of `work_at_once`, and makes its
own changes to that. To run just some steps, pass their names.
"""
import json
import os
import subprocess
import sys
import time
import urllib.error
import urllib.request
from concurrent.futures import ThreadPoolExecutor
from datetime import datetime, timedelta, timezone

TOKEN = "a-token-for-this-script"


def call(method, path, body=None):
    request = urllib.request.Request(
        os.environ["URL"] + path,
        method=method,
        data=None if body is None else json.dumps(body).encode(),
        headers={"authorization": f"Bearer {TOKEN}", "content-type": "application/json"},
    )
    try:
        with urllib.request.urlopen(request, timeout=300) as reply:
            return reply.status, json.loads(reply.read() or "null")
    except urllib.error.HTTPError as refusal:
        return refusal.code, refusal.read().decode()


def expect(status, method, path, body=None):
    got, reply = call(method, path, body)
    assert got == status, f"{method} {path}: {got} {reply}"
    return reply


def wait_until_up():
    for _ in range(300):
        try:
            return urllib.request.urlopen(os.environ["URL"] + "/healthz").close()
        except OSError:
            time.sleep(0.1)
    raise SystemExit("the server didn't start")


def fill_quota(kind, quota, body, already=0):
    for i in range(already, quota):
        expect(204, "PUT", f"/{kind}s/{kind}-{i}", body)
    assert f"at most {quota}" in expect(409, "PUT", f"/{kind}s/one-more", body)
    expect(204, "PUT", f"/{kind}s/{kind}-{quota - 1}", body)
    assert len(expect(200, "GET", f"/{kind}s")) == quota


def run_sql(statements):
    subprocess.run(["psql", "-q", os.environ["DATABASE_URL"], "-c", statements], check=True)


def enter_bag_table(rows):
    table = [{"wall_cm": cm, "bags_per_metre": bags} for cm, bags in rows]
    expect(204, "PUT", "/standard", {"sand_kg_per_bag": 15, "bag_table": table})


LARGEST_TABLE = [(5 * i, 500 * i) for i in range(1, 201)]
FLAT_TABLE = [(10_000, 100)]  # Any wall takes 100 bags a metre.


def enter_district():
    """The bulk goes straight into the database, which is quicker. The last of each kind is sent."""
    enter_bag_table(LARGEST_TABLE)

    now = datetime.now(timezone.utc)
    levels = [{"at": (now + timedelta(hours=i)).isoformat(), "level_cm": i} for i in range(1000)]
    fill_quota("gauge", 100, {"forecast": levels})
    fill_quota("depot", 100, {"fill_bags_per_hour": 1_000_000})

    run_sql("""
        insert into site select 'site-' || i, 'gauge-' || i % 100, 1 + i % 5, 100000
          from generate_series(0, 998) i;
        insert into road select 'road-' || i, 'gauge-' || i % 100, 990
          from generate_series(0, 1998) i;
        insert into truck select 'truck-' || i, 'depot-0', 100 + i, 10, 5
          from generate_series(0, 498) i;
        insert into route select 'route-' || i, 'depot-0', 'site-' || i / 10
          from generate_series(0, 4998) i;
        insert into route_leg select 'route-' || i, leg, 'road-' || (i + leg) % 1999, 1
          from generate_series(0, 4998) i, generate_series(0, 49) leg
        """)
    fill_quota("site", 1000, {"gauge": "gauge-0", "height_cm": -100_000, "length_m": 100_000}, 999)
    fill_quota("road", 2000, {"gauge": "gauge-0", "height_cm": 100_000}, 1999)
    times = {"load_minutes": 1440, "unload_minutes": 1440}
    fill_quota("truck", 500, {"depot": "depot-0", "capacity_bags": 100_000_000, **times}, 499)

    legs = [{"road": f"road-{i}", "minutes": 1440} for i in range(50)]
    route = {"depot": "depot-0", "site": "site-499", "legs": legs}
    assert "at most 10 routes" in expect(409, "PUT", "/routes/eleventh", {**route, "site": "site-0"})
    fill_quota("route", 5000, route, 4999)


# What a step may change besides the bag table: a table, its key, and the columns that are put back.
CHANGEABLE = [
    ("depot", "name", "fill_bags_per_hour"),
    ("site", "name", "gauge, height_cm, length_m, priority, place_bags_per_hour"),
    ("road", "name", "gauge, height_cm, closes_at"),
    ("truck", "name", "depot, capacity_bags, load_minutes, unload_minutes"),
    ("route", "name", "depot, site"),
    ("route_leg", "route, position", "road, minutes"),
    ("truck_load", "id", "is_truck_back"),
]


def save_district():
    for table, _, _ in CHANGEABLE:
        run_sql(f"create table saved_{table} as table {table}")


def restore_district():
    """This takes a fraction of the time that entering it again would."""
    enter_bag_table(LARGEST_TABLE)
    for table, key, columns in CHANGEABLE:
        run_sql(f"""
            with changed as (table saved_{table} except table {table})
            update {table} set ({columns}) = row({of("changed", columns)})
            from changed where ({of(table, key)}) = ({of("changed", key)})
            """)


def of(table, columns):
    return ", ".join(f"{table}.{column}" for column in columns.split(", "))


def run_steps(enter_records, steps):
    """Records can't be erased, so they're made once. A step has to leave every count as it found it."""
    server = subprocess.Popen([os.environ["PROGRAM"]], env={**os.environ, "ADMIN_TOKEN": TOKEN})
    try:
        wait_until_up()
        enter_district()
        enter_records()
        save_district()
        by_name = {step.__name__: step for step in steps}
        for name in sys.argv[1:] or by_name:
            print(name, flush=True)
            restore_district()
            by_name[name]()
    finally:
        server.terminate()
        server.wait()


def work_at_once():
    """Gives depot-0 materials. Sixteen crews then fill and send 64 loads, and place 60 bags of each."""
    expect(201, "POST", "/depots/depot-0/received", {"empty_bags": 10**12, "sand_kg": 10**12})

    def work(i):
        expect(201, "POST", "/depots/depot-0/filled", {"bags": 100})
        load = {"truck": f"truck-{i}", "route": f"route-{i}", "bags": 100}
        load_id = expect(201, "POST", "/loads", load)["load"]["id"]
        expect(201, "POST", f"/loads/{load_id}/placed", {"bags": 60})

    with ThreadPoolExecutor(16) as crews:
        list(crews.map(work, range(64)))
    stock = expect(200, "GET", "/depots")[0]["stock"]
    assert stock == {"empty_bags": 10**12 - 6400, "sand_kg": 10**12 - 96_000, "filled_bags": 0}


def check_one_truck_at_once():
    """Sixteen crews record the same load, and the one that's saved is then returned."""
    expect(201, "POST", "/depots/depot-0/received", {"filled_bags": 16})
    load = {"truck": "truck-499", "route": "route-4999", "bags": 1}
    with ThreadPoolExecutor(16) as crews:
        replies = list(crews.map(lambda _: call("POST", "/loads", load), range(16)))
    assert sum(status == 409 and "truck_still_out" in reply for status, reply in replies) == 15
    [load_id] = [reply["load"]["id"] for status, reply in replies if status == 201]
    expect(201, "POST", f"/loads/{load_id}/returned", {"bags": 1})
    expect(201, "POST", "/depots/depot-0/written-off", {"filled_bags": 16})


def timed_plan(most_seconds=10):
    started = time.monotonic()
    plan = expect(200, "GET", "/plan")
    seconds = time.monotonic() - started
    print(f"a plan of {len(plan['trips'])} trips took {seconds:.1f} s", flush=True)
    assert seconds <= most_seconds, f"a plan may take {most_seconds} seconds at most"
    return plan


def plan_at_once(callers):
    """Plans that share the cores take longer, but none may fail for that."""
    with ThreadPoolExecutor(callers) as pool:
        list(pool.map(lambda _: expect(200, "GET", "/plan"), range(callers)))


def check_plans_around_loads():
    """The plans count the 64 loads of `work_at_once`."""
    # Trucks that wait for bags are much more work to choose among.
    for fill_bags_per_hour, is_at_trip_limit in [(1_000_000, True), (2000, False)]:
        expect(204, "PUT", "/depots/depot-0", {"fill_bags_per_hour": fill_bags_per_hour})
        plan = timed_plan()
        assert plan["is_at_trip_limit"] == (len(plan["trips"]) == 10_000) == is_at_trip_limit
        if not is_at_trip_limit:
            # It sends all that can be filled until the last loading, which is just after hour 988.
            assert sum(trip["bags"] for trip in plan["trips"]) >= 987 * fill_bags_per_hour
        assert len(plan["short_sites"]) == 1000
        assert sum(site["placed_bags"] for site in plan["sites"]) == 64 * 60
        assert sum(site["underway_bags"] for site in plan["sites"]) == 64 * 40


def leave_one_wall_possible():
    """Only site-99, the least important, can be finished. The rest run out of trips."""
    run_sql("update site set length_m = 100, priority = 1 + height_cm % 2")
    site = {"gauge": "gauge-0", "height_cm": 900, "length_m": 100, "priority": 3}
    expect(204, "PUT", "/sites/site-99", {**site, "place_bags_per_hour": 2000})


def check_passing_over():
    leave_one_wall_possible()
    plan = timed_plan()
    assert plan["is_at_trip_limit"] and len(plan["short_sites"]) == 999
    assert [site["site"] for site in plan["sites"] if site["finished_at"]] == ["site-99"]


def check_closing_times():
    """Every road is closed after a day, which is long before the water comes."""
    leave_one_wall_possible()
    closes_at = (datetime.now(timezone.utc) + timedelta(days=1)).strftime("%Y-%m-%dT%H:%M:00.000Z")
    run_sql(f"update road set closes_at = '{closes_at}' where name <> 'road-0'")
    expect(204, "PUT", "/roads/road-0", {"gauge": "gauge-0", "height_cm": 990, "closes_at": closes_at})
    assert [road["closes_at"] for road in expect(200, "GET", "/roads")] == [closes_at] * 2000
    plan = timed_plan()
    assert list(plan["roads_open_until"].values()) == [closes_at] * 2000
    assert plan["trips"] and all(trip["times"]["back_at"] <= closes_at for trip in plan["trips"])


def check_walls_that_just_fail():
    """Every wall needs 995,000 bags, and the roads close when not quite that many are filled."""
    enter_bag_table(FLAT_TABLE)
    run_sql("""
        update truck_load set is_truck_back = true;
        update road set height_cm = 990,
          closes_at = date_trunc('minute', now()) + interval '4201 minutes';
        update truck set capacity_bags = 100, load_minutes = 10, unload_minutes = 5;
        update route_leg set minutes = 1 where minutes > 1;
        update depot set fill_bags_per_hour = 14500;
        update site set height_cm = 980, length_m = 9950;
        update route set site = 'site-' || substr(name, 7)::int / 5
        """)
    unlike_trucks = """
        update truck set capacity_bags = 100 + substr(name, 7)::int % 5,
          load_minutes = 5 + substr(name, 7)::int % 7
        """
    for change in ["", unlike_trucks]:
        run_sql(change)
        plan = timed_plan()
        assert len(plan["short_sites"]) == 1000
        assert sum(trip["bags"] for trip in plan["trips"]) > 980_000
    plan_at_once(12)


if __name__ == "__main__":
    run_steps(work_at_once, [
        check_one_truck_at_once,
        check_plans_around_loads,
        check_passing_over,
        check_closing_times,
        check_walls_that_just_fail,
    ])
