# Sandbags Before the Water

This is an HTTP service for a water authority that has to sandbag the weak spots of a dike before the
water comes. Crews record the bags that they fill, load, place and recover. A duty officer enters the
forecast, and the heights of the weak spots (the *sites*) and of the roads to them.

The service's main job is to make a plan. It works out each site's need from the authority's bag
table, schedules filling and truck trips before the water closes the roads, and reports every site that
will be short. It finishes as many walls as it can before the water, the most important first.

## Running it

You need Stet, and Postgres 14 or later. These commands build the service, start it on a development
database at http://127.0.0.1:8080, and wait until it answers.

    stet build
    export ADMIN_TOKEN=$(openssl rand -hex 16)
    kit/bin/with-database tmp/main &
    until curl -sf 127.0.0.1:8080/healthz; do sleep 1; done

`ADMIN_TOKEN` is the token of the first officer. In production, also set `DATABASE_URL`, `HOST`, `PORT`
and `HOSTS`, which lists the names that the service answers to.

## An example

Run this in the same shell. It uses curl 7.82 or later, and GNU date. It enters a district with one
depot, one site and one truck, and then asks for the plan.

    call() { curl -sS -X $1 127.0.0.1:8080$2 -H "Authorization: Bearer $ADMIN_TOKEN" ${3:+--json "$3"}; }
    in_hours() { date -u -d "$1 hours" +%FT%H:%M:00Z; }

    call PUT /standard '{"sand_kg_per_bag":15,"bag_table":[{"wall_cm":25,"bags_per_metre":10},{"wall_cm":50,"bags_per_metre":40}]}'
    call PUT /gauges/waal '{"forecast":[{"at":"'$(in_hours 0)'","level_cm":100},{"at":"'$(in_hours 4)'","level_cm":340}]}'
    call PUT /depots/tiel '{"fill_bags_per_hour":600}'
    call PUT /sites/km-12 '{"gauge":"waal","height_cm":300,"length_m":20}'
    call PUT /roads/kade '{"gauge":"waal","height_cm":250}'
    call PUT /routes/low '{"depot":"tiel","site":"km-12","legs":[{"road":"kade","minutes":20}]}'
    call PUT /trucks/daf '{"depot":"tiel","capacity_bags":300,"load_minutes":10,"unload_minutes":5}'
    call POST /depots/tiel/received '{"empty_bags":5000,"sand_kg":60000}'
    call GET /plan

The site needs 800 bags. The road closes in two and a half hours, which leaves time to fill and bring
two loads, so the plan reports km-12 as 200 short. A crew then records that it has filled, loaded
and placed the first 300 bags.

    call POST /depots/tiel/filled '{"bags":300}'
    call POST /loads '{"truck":"daf","route":"low","bags":300}'
    call POST /loads/1/placed '{"bags":300}'

## Requests

Heights and levels are whole centimetres above NAP. Names are lower-case letters, digits and hyphens.

| An officer | To |
|-|-|
| `PUT /standard` | Set the sand in a bag, and the bags per metre for each wall height |
| `PUT` or `DELETE` `/gauges/:name`, `/depots/:name`, `/sites/:name`, `/roads/:name`, `/routes/:name`, `/trucks/:name` | Add, replace or remove one, with the bodies above |
| `POST /depots/:name/written-off` | Take `empty_bags`, `sand_kg` or `filled_bags` off the books |
| `GET` or `POST /accounts` | List accounts, or add one with a `name` and a `role` of `crew` or `officer` |
| `POST /accounts/:id/token` | Get a token for an account, which ends its last one. The first officer's is only replaced by changing `ADMIN_TOKEN` |

| A crew or an officer | To |
|-|-|
| `POST /depots/:name/received` | Add `empty_bags`, `sand_kg` or `filled_bags` |
| `POST /depots/:name/filled` | Record `bags` as filled |
| `POST /loads` | Record that a `truck` is leaving by a `route` with `bags`. The reply says whether it `is_safe` |
| `POST /loads/:id/placed`, `/loads/:id/returned` | Move a load's `bags` into its site's wall, or back to its depot |
| `POST /loads/:id/truck-back` | Record that a load's truck is at its depot again. That's only needed if it's back early, or after an unsafe load |
| `POST /sites/:name/recovered` | Take bags out of a wall: the `reusable` go to a `depot`, and the rest are `discarded` |
| `GET /plan` | See what to do from now on |
| `GET /standard`, `/gauges`, `/depots`, `/sites`, `/roads`, `/routes`, `/trucks` | See what's entered, with stock and placed bags |
| `GET /ledger`, `/loads`, `/loads?has_bags_left=true` | Page through the records, newest first. Pass a page's `next` as `after` |

Send a record with an `Idempotency-Key` header, so that a retry doesn't count twice. A refusal is JSON
with an `error`. Lack of stock is a 409, with a `code` such as `not_enough_sand`. `GET /healthz` needs
no token.

A site may have a `priority` of 1 (the most important), 2 (the default) or 3, and a
`place_bags_per_hour` of 1 to 1,000,000. Without a rate, building takes no time. A `PUT` replaces both.

A road may have a `closes_at`, for when a barrier goes up or a gate is shut. It's written like a
forecast's times, has to be a whole minute, and may have passed. A `PUT` replaces it, so leaving it out
clears it, and a new forecast leaves it alone. Trucks may be on the road up to that minute. It can only
bring a closing forward: if the water reaches the road sooner, or its forecast ends sooner, the road
closes then.

A forecast whose first level is later than the next whole minute gets 400 `forecast_starts_later`, so
put the present level first. One that begins or ends in the past is accepted.

## The plan

A plan starts at the next whole minute. It isn't saved and reserves nothing, since only records move bags.

| Field | What it has |
|-|-|
| `short_sites` | Each site that has `missing_bags`, has `late_bags`, or whose wall `is_beyond_table` |
| `unsafe_loads` | The recorded loads that can't be counted on, as explained under "Unsafe loads" |
| `expired_forecasts` | Gauges whose forecast has ended, and needs renewing |
| `sites` | For every site: `priority`, `wall_cm`, `needed_bags`, how many are placed, underway and scheduled, and `needed_by`. That's when the water reaches it, or else when the forecast ends, or null if the water is there from the start. Needed bags that come but aren't placed by then are late. `finished_at` is the minute from which the last needed bag counts, or null if bags are missing or no more need placing |
| `closed_roads`, `roads_open_until` | The roads that start out under water, and until when the others may be used, which may have passed |
| `fillings`, `trips` | What each depot fills and by when, and each truck's trips in order of loading |
| `is_at_trip_limit` | Whether it stopped at 10,000 trips. What's left is then reported as missing |

### Building

A site's crew places bags at its rate whenever it has any, however many trucks bring them. It has a
trip's bags, or those left in a load that counts, from their `unloaded_at`, and never before the plan
starts. A bag counts from the first whole minute at which it's done, and idle time isn't saved up.
Each plan has the crew start afresh on the bags that aren't recorded as placed, so record them as the
wall goes up. The rate never refuses a record.

### Who goes short

A wall is *finished* if it has no missing bags, and *in time* if it has no late ones either, even if
it's beyond the table. Of two plans, the first difference in this list decides which is better:
1. More walls in time at priority 1, and then more finished at priority 1.
2. The same at priority 2, and then at priority 3.
3. Fewer missing bags at priority 1, then at 2, then at 3.
4. Fewer late bags.

The plan is the best of the schedules that are tried. This much is promised:
- With one truck, only filled bags, and at most five sites that lack bags, no plan that serves sites one
  after another beats it on points 1 and 2.
- On those points, the sites down to any priority do at least as well as they would if the less
  important ones weren't there.
- In a district of any size, a wall that can't be finished is passed over for one that can. It still
  gets the spare bags and truck time.
- Until the limit on trips is reached, a site that has missing bags can't be given one more trip without
  changing another, whether before, between or after a truck's trips.
- The same situation always gets the same plan.
- A plan takes at most ten seconds, even at the quotas. Fewer schedules are tried when each is much
  work, which is counted in steps and not by the clock.

## Loads

A *load* is the bags that one truck took toward one site. It's taken to leave at the next whole minute
after it's recorded, and gets a timetable from its truck and its route. Its bags count toward the site
from then on, unless it's unsafe. An unsafe load is still saved, since a record says what a crew has
already done.

A load gets 409 `truck_still_out` if its truck is due back after the load would leave, or if the plan
is doing without the truck because of an unsafe load. The error gives the earlier load's id. Recording
the truck as back, or returning all of that load's bags, frees it. `wrong_depot` and `over_capacity`
come before this refusal, and lack of bags comes after it.

### Unsafe loads

A load is unsafe for any of these reasons:
1. **A road closes too soon.** By the timetable, its truck is still on one of its roads, on the way out
   or back, after the water reaches that road, its forecast ends or its `closes_at` comes.
2. **Its route has changed.** The route has been deleted, or now joins other places, uses other roads or
   takes longer. So add a detour under a new name.
3. **Its truck turned round.** The truck was first recorded as back (the load's `truck_back_at`) before
   the load's `unloaded_at`.
4. **Its truck was deleted** before it was due back, and hadn't been recorded as back. The load then
   `is_truck_lost`, even if the truck is added again or recorded as back.
5. **It was unsafe when it was due back.** Nothing that's entered later makes it safe.

Until it's due back, a load is judged by the latest forecast, roads and route. So a correction can clear
the first two reasons. A load that was safe when it was due back can still become unsafe, through a
changed route, or news of water or a `closes_at` during its trip.

A new forecast may start with a road under water. If a truck was due to have left that road for the last
time by then, its load is judged by what the forecasts before said of the road. So a forecast can be
renewed from the present level on while trucks are driving home.

An unsafe load has these effects:
- Its bags don't count toward its site until some of them are placed.
- Its truck isn't scheduled, and gets no other load, until it's recorded as back.
- It's listed in the plan's `unsafe_loads`.

All of that ends once all of its bags are returned, or once it's known to have made its round trip. That's
when some of it is placed, and either its truck is recorded as back or it was safe when it was due back.

## Limits

- There can be 100 gauges of 1,000 levels, 100 depots, 1,000 sites, 2,000 roads, 500 trucks, and 5,000
  routes of 50 legs, with 10 to a site. A plan stops at 10,000 trips.
- The ten seconds for a plan are measured, and not proved. On machines with four cores, the hardest plan
  that slow/plan_times.py has found has taken from 2.4 to 5 seconds. A slower or busier machine makes a
  plan late, and only gives it up after an hour.
- A record that changes a depot's stock has the database add up that depot's entries again. At 10,000
  entries that sum alone takes 4 to 5 ms. A whole request to record a filling then takes 7 to 15 ms,
  timed by a client on the same machine.
- A plan may not be the best possible. One more truck can give a worse plan, and cost a wall.
- A road that's under water stays closed for the whole forecast, even on a falling tide. It opens when
  a forecast is entered that leaves the high water out.
- A site isn't sent bags that are already on their way, even if they'll be late. So a wall can be reported
  as late although spare bags from a nearer depot would have been in time. The promises under "Who goes
  short" are among plans that send no such bags either.
- A load is judged by its timetable. So a road that closes after its truck came home early can make it
  unsafe, and the site is sent its bags again.
- Making a route longer makes its delivered loads unsafe, until some of each is placed.
- One placed bag makes an unsafe load count, even once that bag is recovered, which can hide a shortage.
- If a truck is first recorded as back at `unloaded_at` or later, nobody can tell whether it turned
  round. Its load counts, and can hide a shortage until the bags that came back are recorded as returned.
- Deleting a truck at its `back_at` or later changes nothing. If it broke down on the way, its bags
  count, and can hide a shortage until they're recorded as returned.
- If a truck really left by a flooded road, a forecast without that high water makes its load count
  again, which can hide a shortage. Keep past high water in the forecast until such a truck is due back.
- If a load seemed safe when it was due back, and some of it is placed, its truck is taken to be home,
  even if an officer later enters a closing that cut it off.

## What's proved, and what's tested

The numbers are those of the rules in NOTES.md. `stet prove` checks the proofs, and
`stet test --scripts` runs the tests.

### Proved

These hold for every input on which the calculations return. The claims are in src/stock.stet,
src/need.stet, src/water.stet and src/travel.stet, and on `make` in src/plan.stet.
- (1) Filling uses one empty bag and the set sand for each bag.
- (2, 3) Loading, returning, placing and recovering move just the bags that they name, and only
  recovery takes bags from a wall. The total of bags changes only by what's received, written off or
  discarded, and the sand only by what's received, written off or filled.
- (2) A plan takes no more from a depot than its filled bags, and those that it has the empty bags
  and sand to fill. So it never uses placed ones.
- (4) Each scheduled trip follows a route from its truck's depot to its site. Its times allow exactly
  for loading, driving, unloading and driving back, and none is before the plan's start.
- (4) On the way out and back, a scheduled truck is off each road by the time that the forecast
  water reaches it, the forecast ends or its `closes_at` comes, whichever is first.
- The time at which a forecast's water is taken to reach a height is the last whole minute that's dry,
  for any time within 9,000 years of 1970.
- (5) A forecast whose peak is at least as high never lowers a site's need. The need is that of the
  table's cheapest row that's high enough, if there is one, and the plan shows it.
- (6) If the forecast water gets over a site that isn't reported as short, the table has a high
  enough wall, and the site has that wall's bags. They're placed already, or are due early enough to
  be placed at its crew's rate by the time that the water reaches it.
- (6, 11) The bags left in a recorded load count only if some of that load has been placed, or else
  its roads stay open for the round trip, and its truck is neither marked as lost nor was recorded as
  back before `unloaded_at`. They never count from before the plan's start.
- (7) No scheduled trip overloads its truck, or is loaded before the truck is back from another.
- (7) After a recorded load, a truck is only scheduled once it's due back, and only if its roads home
  were open. A crew frees it sooner by recording it as back, or returning all of its bags.
- (7) No scheduled trip loads bags before its depot has had time to fill them. A depot's fillings are
  just what its trips take beyond its filled bags, with the set sand, and can be done by their end.
- (9) A load is found to keep its truck out just when the truck is due back later or the load is in
  `unsafe_loads`, unless the truck is recorded as back or all the bags are returned. No request books
  bags onto a truck without passing the check for such loads in the same transaction (src/main.stet).

For a recorded load, (6), (7) and (9) go by the forecasts and closing times that are entered, and the
water that's kept from earlier forecasts, which may not be what its truck met. They also allow for
the last item under "Limits".

Whether a load seemed safe when it was due back is saved as its `was_safe`. It's proved that no
request changes a forecast, a road or a route without first calling the function that saves it
(src/main.stet). That it saves the right answer is only tested, and so is the saving of `truck_back_at`
and `is_truck_lost`.

The search for trips isn't proved. That each trip it chooses starts at its truck's depot, and can be
booked there, is checked on every call.

The proofs start from the rows as they were read, and end before the JSON is written. They assume
that names are unique, as the database's keys make them. A plan that had no trips and reported every
site would meet them, and they say nothing of what crews really do.

### Checked by the database

The database checks these before each commit, whichever route or program writes (src/database.stet).
- (1) A filling's entry uses one empty bag for each bag, and the sand that's set at the time.
- (2, 3) Every other entry moves just what its kind says, and no entry is edited or deleted.
- (2, 3) Each depot's stock, each load's counts and each site's placed bags are the sum of their
  entries, and none is negative.
- The quotas hold, and the first officer has no token but `ADMIN_TOKEN`.

### Only tested

- (8) A forecast that begins later is refused.
- (12) The right water is kept from replaced forecasts, and a renewal makes no load unsafe.
- A `closes_at` is saved, replaced and refused as described.
- The plan closes no road too early, with or without a `closes_at`, and trucks do use a road until it
  closes.
- (9) The check for a truck that's out reads the right truck's loads and refuses the new one, even when
  crews record at the same moment.
- The scheduler finds trips at all, sends no spare bags, and reports no site that its trips protect.
- (10, 13) The promises under "Who goes short" are kept. Random districts are planned with and without
  their less important sites, and those with one truck are compared with every order of their sites.
  One more trip is tried on every truck and route, at every minute.
- A site's figures other than its need, such as `finished_at` and `late_bags`, are right, and a bag only
  counts from a whole minute.
- `unsafe_loads`, the warning on a recorded load, `closed_roads`, `expired_forecasts` and
  `is_at_trip_limit` are right.
- A valid record is accepted, and is booked to the right depot, load and site.
- A recorded load is refused if it's too much for its truck, or leaves from another depot.
- The rows are read and the JSON is written correctly. Roles, ended tokens and retries work as
  described, and crews can work at once.

src/plan.tests acts out plans for random districts a minute at a time, with and without recorded
loads. src/ledger.tests sends random records to the server, and compares it with plain books.

## Where to read the code

src/main.stet lists the modules that serve requests. src/plan.stet makes the plan, from the trips that
src/search.stet chooses and src/schedule.stet books. src/safety.stet says whether a load is safe, and
src/ledger.stet moves the bags. The tests that run the server start from the district in src/scenes.tests.
