# Reviews

## 2027-01-08, of commit 76f92af

Tried on the built server:
- README.md's example, 30 odd values of `closes_at`, forecasts from year 0 to 9999, and bad names and ids.
- Loads followed in real time, with closings entered before, during and after their trips.
- 1,562 random districts against a separate model of closing times, `finished_at` and who's short.
  Half had one truck and were compared with every order of their sites. The rest were planned again
  without their less important sites. None differed.
- A stranger, a crew doing an officer's work, an ended token, repeated keys, twelve callers at once,
  and a kill while busy followed by retries. The books added up.
- Hard districts at the quotas, on four cores.

Below, the set-up is README.md's standard, road kade (250 cm), truck daf (300 bags, 10 minutes to load
and 5 to unload), a forecast of 100 at T and 340 at T+480, and 5,000 filled bags in tiel. Town is
300 cm high, 20 m long and 20 minutes away by kade. T is the next whole minute.

### Bugs

**1. Within the quotas, a plan can take 18 seconds, or fail with 500.**
- Input: a table of one row (50 cm, 100 bags a metre), a forecast of 100 at T and 340 at T+6000, and
  kade at 400 cm with `closes_at` T+4200. One depot fills 14,500 an hour, and has only empty bags (10^7)
  and sand (10^9 kg). Truck i of 500 takes 100 + i % 5 bags, and 5 + i % 7 minutes to load and 5 to
  unload. Each of 1,000 sites is 300 cm high and 9,950 m long, and has five routes of 50 minutes by kade.
- Right: a plan within ten seconds, as README.md promises.
- Seen: `GET /plan` took 12 to 16 s in all of ten tries, with routes of one leg or of 50.
- In a like district, 8 of 11 requests gave no plan at all. After 11 s they got 500 "this needs more CPU
  time than a request's limit of 250 ms", with no other caller. With mixed trucks, priorities and rates
  it took up to 18 s. To build it, run `enter_district` of test/largest.py, give depot-0 10^8 empty
  bags and 10^10 kg of sand, enter a table of one row (10,000 cm, 100 bags a metre), and then:

      update road set height_cm = 990, closes_at = date_trunc('minute', now()) + interval '4201 minutes';
      update truck set capacity_bags = 100, load_minutes = 10, unload_minutes = 5, depot = 'depot-0';
      update route_leg set minutes = 1;
      update depot set fill_bags_per_hour = 14500;
      update site set height_cm = 980, length_m = 9950;
      update route set site = 'site-' || substr(name, 7)::int / 5, depot = 'depot-0';

**2. A road that closes after a truck is home makes its load unsafe.**
- Input: town is 5 m long (200 bags) and 3 minutes away, and daf takes a minute to load and to unload.
  A load of 200 leaves at T, so it's unloaded at T+4 and due back at T+7. The truck is recorded as
  back 20 seconds after T+5, and town isn't short. Kade is then given `closes_at` T+6.
- Right: the load still counts. README.md says that it does if the truck is back at `unloaded_at` or
  later, and that `unsafe_loads` is for roads that don't stay open for the round trip. This one did.
- Seen: the load is in `unsafe_loads`, and town is missing 200. A forecast that begins at T+6 with kade
  under water does the same. When the `closes_at` was cleared after T+7, the load stayed unsafe, and
  the plan sent town another 200 bags.

**3. A forecast time with seconds closes a road a minute early, which can cost a whole trip.**
- Input: a forecast of 100 at one second before T, as when the present level is stamped by the clock,
  and 340 at T+265.
- Right: the water reaches kade 37 seconds after T+165. By NOTES.md the road closes then, so the third
  trip, which is back at T+165, fits and town isn't short. That's the plan if the first level is at T.
- Seen: kade is open until a second before T+165, there are two trips, and town is missing 200.

### For the owner to decide

Each of these is as NOTES.md or README.md says, and each was seen. The first five can hide a shortage.
- **A closing that's entered late doesn't hold back a truck that it cut off.** A load is due back at T+3,
  and its 300 bags are placed at T+2. If kade's `closes_at` T+2 is entered before T+3, the truck is held
  and town is missing 500. If it's entered five seconds after T+3, nothing is unsafe, the truck is
  scheduled from its depot by another road, and town isn't reported. Should it be held until a crew
  records it as back?
- **A new forecast can clear a truck that drove into the water.** A load left with kade at 260 cm of
  water, and was unsafe. After a forecast that began dry, it counted and its site wasn't reported.
- **A truck that's recorded as back at `unloaded_at` or later is taken to have delivered,** even with
  nothing placed. Its site wasn't reported.
- **One placed bag makes a whole unsafe load count.** With 1 of 200 placed and the truck recorded as
  back before `unloaded_at`, the other 199 counted, and the plan had no warning.
- **A truck that's given another depot is there at once.** It was scheduled to load there at T.
- **Bags that will be late aren't replaced.** With 200 bags five hours away, the wall was reported as
  late and got no trip, though an idle truck with spare bags was ten minutes away.
- **A `closes_at` after the water's time is accepted and has no effect.** With T+400, kade was open until
  T+300. The ticket calls it "the road's closing time". This is the open question in NOTES.md.
