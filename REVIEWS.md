# Reviews

## 2027-01-08, of commit 76f92af

Tried on the built server:
- README.md's example, 30 odd values of `closes_at`, forecasts from year 0 to 9999, and bad names and ids.
- Loads followed in real time, with closings entered before, during and after their trips.
- 1,562 random districts against a separate model of closing times, `finished_at` and who's short.
  Half had one truck and were compared with every order of their sites. The rest were planned again
  without their less important sites. None differed.
- A stranger, a crew doing an officer's work, an ended token, repeated keys, twelve callers at once,
  and a kill while busy followed by retries. The books added up.
- Hard districts at the quotas, on four cores.

Below, the set-up is README.md's standard, road kade (250 cm), truck daf (300 bags, 10 minutes to load
and 5 to unload), a forecast of 100 at T and 340 at T+480, and 5,000 filled bags in tiel. Town is
300 cm high, 20 m long and 20 minutes away by kade. T is the next whole minute.

### Bugs

**1. Within the quotas, a plan can take 18 seconds, or fail with 500.**
- Input: a table of one row (50 cm, 100 bags a metre), a forecast of 100 at T and 340 at T+6000, and
  kade at 400 cm with `closes_at` T+4200. One depot fills 14,500 an hour, and has only empty bags (10^7)
  and sand (10^9 kg). Truck i of 500 takes 100 + i % 5 bags, and 5 + i % 7 minutes to load and 5 to
  unload. Each of 1,000 sites is 300 cm high and 9,950 m long, and has five routes of 50 minutes by kade.
- Right: a plan within ten seconds, as README.md promises.
- Seen: `GET /plan` took 12 to 16 s in all of ten tries, with routes of one leg or of 50.
- In a like district, 8 of 11 requests gave no plan at all. After 11 s they got 500 "this needs more CPU
  time than a request's limit of 250 ms", with no other caller. With mixed trucks, priorities and rates
  it took up to 18 s. To build it, run `enter_district` of test/largest.py, give depot-0 10^8 empty
  bags and 10^10 kg of sand, enter a table of one row (10,000 cm, 100 bags a metre), and then:

      update road set height_cm = 990, closes_at = date_trunc('minute', now()) + interval '4201 minutes';
      update truck set capacity_bags = 100, load_minutes = 10, unload_minutes = 5, depot = 'depot-0';
      update route_leg set minutes = 1;
      update depot set fill_bags_per_hour = 14500;
      update site set height_cm = 980, length_m = 9950;
      update route set site = 'site-' || substr(name, 7)::int / 5, depot = 'depot-0';

**2. A road that closes after a truck is home makes its load unsafe.**
- Input: town is 5 m long (200 bags) and 3 minutes away, and daf takes a minute to load and to unload.
  A load of 200 leaves at T, so it's unloaded at T+4 and due back at T+7. The truck is recorded as
  back 20 seconds after T+5, and town isn't short. Kade is then given `closes_at` T+6.
- Right: the load still counts. README.md says that it does if the truck is back at `unloaded_at` or
  later, and that `unsafe_loads` is for roads that don't stay open for the round trip. This one did.
- Seen: the load is in `unsafe_loads`, and town is missing 200. A forecast that begins at T+6 with kade
  under water does the same. When the `closes_at` was cleared after T+7, the load stayed unsafe, and
  the plan sent town another 200 bags.

**3. A forecast time with seconds closes a road a minute early, which can cost a whole trip.**
- Input: a forecast of 100 at one second before T, as when the present level is stamped by the clock,
  and 340 at T+265.
- Right: the water reaches kade 37 seconds after T+165. By NOTES.md the road closes then, so the third
  trip, which is back at T+165, fits and town isn't short. That's the plan if the first level is at T.
- Seen: kade is open until a second before T+165, there are two trips, and town is missing 200.

### For the owner to decide

Each of these is as NOTES.md or README.md says, and each was seen. The first five can hide a shortage.
- **A closing that's entered late doesn't hold back a truck that it cut off.** A load is due back at T+3,
  and its 300 bags are placed at T+2. If kade's `closes_at` T+2 is entered before T+3, the truck is held
  and town is missing 500. If it's entered five seconds after T+3, nothing is unsafe, the truck is
  scheduled from its depot by another road, and town isn't reported. Should it be held until a crew
  records it as back?
- **A new forecast can clear a truck that drove into the water.** A load left with kade at 260 cm of
  water, and was unsafe. After a forecast that began dry, it counted and its site wasn't reported.
- **A truck that's recorded as back at `unloaded_at` or later is taken to have delivered,** even with
  nothing placed. Its site wasn't reported.
- **One placed bag makes a whole unsafe load count.** With 1 of 200 placed and the truck recorded as
  back before `unloaded_at`, the other 199 counted, and the plan had no warning.
- **A truck that's given another depot is there at once.** It was scheduled to load there at T.
- **Bags that will be late aren't replaced.** With 200 bags five hours away, the wall was reported as
  late and got no trip, though an idle truck with spare bags was ten minutes away.
- **A `closes_at` after the water's time is accepted and has no effect.** With T+400, kade was open until
  T+300. The ticket calls it "the road's closing time". This is the open question in NOTES.md.

## 2027-01-08, a second review, of commit a8c3b3f

This looked where the first didn't. Tried on the built server:
- About 7,400 random districts with mixed trucks and filling, looking for a trip that could be added
  to the plan. Most were planned again with a truck fewer, and some with one short site alone.
- Loads followed in real time on a route of two roads, while the forecast was renewed or the route changed.
- 150 districts of 10 to 60 sites planned again without their less important sites, and 50 after a
  restart. None did better without them, and the restart changed no plan.
- A new forecast after 12,000 loads had come due, and after 5,000 at the quotas with 60-letter names.
  It was always saved, within two seconds even while eight crews recorded.
- Two copies of the server on one database, whose connections were cut 15 times while eight crews sent
  6,400 records with keys and retried. The books added up.
- Paging, odd account names and JSON, a key shared by two crews, and deleting what's in use.

The set-up and T are as in the first review.

### Bugs

**4. A site is left short while a truck stands idle and its bags could be filled in time.**
- Input: tiel has no filled bags, but 20,000 empty ones and 300,000 kg of sand, and fills 1,200 an hour.
  Kade is 160 cm high, so it closes at T+120. Town is 35 m long (1,400 bags). Trucks daf and man each take
  600 bags and 5 minutes to unload. Daf takes 5 minutes to load, and man 30.
- Right: town isn't short. Beside the plan's own trips, man can load 400 at T+40, when 800 are filled, and
  be back at T+115. By T+70 there are 1,400, so daf loses nothing. README.md promises even a wall that
  can't be finished "the spare bags and truck time".
- Seen: daf loads 400 at T+20 and 600 at T+70, man gets no trip, and town is missing 400. With town 100 m
  long, the trips are the same. A trip could be added in this way, moving no other, to 46 of 435 random
  plans for 10 to 60 sites, with up to 1,000 bags. It could to 7 of 2,233 for up to six sites.

**5. Renewing a forecast strands a truck that left the low road in time and is on its way home.**
- Input: the forecast is 220 at T, 340 at T+24 and 340 at T+480, so kade closes at T+6. Town is 5 m long
  (200 bags), and its route is 3 minutes on hoog (400 cm) and then 1 on kade. Polder is 330 cm high, 5 m
  long and 3 minutes away by hoog. Daf takes a minute to load and to unload. A load of 200 leaves for town
  at T, so it's off kade at T+6 and home at T+9. Just after T+7 the same forecast is entered from the
  present level on: 255 at T+7, 340 at T+24 and 340 at T+480.
- Right: nothing changes, and neither site is short. The two forecasts agree, the truck was off kade before
  the new one begins, and README.md keeps `unsafe_loads` for roads that don't stay open for the round trip.
  NOTES.md does judge a truck that's out by the latest forecast, but this one holds no news.
- Seen: the load is in `unsafe_loads`, and town is missing the 200 that lie beside it. Daf is taken out of the
  plan, so polder gets nothing, and at T+9 its next load gets 409 `truck_still_out`. Entering the first
  forecast again then doesn't help. Recording daf as back frees it, but town stays 200 short.
  Unlike in bug 2, no closing is entered or moved, and nobody records the truck as home early.

### For the owner to decide

README.md or NOTES.md allows each of these, and each was seen. The first two can hide a shortage.
- **A deleted truck's load still counts.** Town needed 200, and they had just left on daf. Daf was deleted,
  as NOTES.md says to do with a truck that's out of use. Town wasn't reported, and an idle truck got no trip.
  If a truck breaks down on the way, its bags count until they're recorded as returned.
- **A placing on the wrong load can't be put right.** Town needed 200, and its load of 300 was unsafe. Then 50
  were recorded as placed, and recovered again as NOTES.md says. The load stayed in `unsafe_loads`, but its
  other 250 counted, so town wasn't reported although its wall had no bags.
- **One more truck can cost a wall.** Tiel has only empty bags and sand, and fills 600 an hour. Town is 50 m
  long (2,000 bags) and 30 minutes away. Daf (1,000 bags, 20 minutes to load and 20 to unload) finishes it
  in time. With a van as well (100 bags, 5 and 10 minutes), town is missing 700. README.md says that a plan
  may not be the best, but nothing tells the officer that deleting the van would save the wall.
- **Adding a minute to a route undoes the deliveries that aren't placed yet.** Two loads of 200 had been
  delivered by one truck, which was recorded as back from the second. The route was then made a minute
  longer. Both loads became unsafe, the site was missing 400, and the truck was "still out" with the first.
- **A road that's wet now is closed for the whole forecast, even if the tide is going out.** With 250 at T,
  100 at T+120 and 340 at T+720, kade is dry for eight hours. There were no trips, and town was missing 800.
