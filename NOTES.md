# Notes

## Rules that must always hold
1. Filling a bag always uses one empty bag and the set amount of sand.
2. Placed bags never count as available.
3. No bag appears or vanishes unrecorded, and none is handed out twice.
4. No truck is scheduled on a road after that closes, on the way out or back. A road closes when the
   water reaches it, its forecast ends or its `closes_at` comes, whichever is first.
5. A higher forecast never lowers a site's requirement.
6. Every site that will be short is reported. One that needs a wall, and isn't reported, can have all
   of it placed at its crew's rate by the time that the water reaches it.
7. A plan can be carried out: no truck is overloaded or in two places at once, and no bag is loaded
   before it's filled.
8. A new forecast never puts a truck on a road before that forecast begins.
9. A truck that's still out is never given another load, even when crews record at the same moment.
10. Less important sites never cost more important walls. In walls in time and walls finished, the
    sites down to any priority do at least as well as if the less important ones weren't there.
11. Bags on a truck that was deleted while it was out never count toward a site until some are placed.
12. A forecast that only repeats the last one from a later time never makes a load unsafe.
13. Below the limit on trips, no site has missing bags that one more trip could bring without changing
    another.

## Other rules
- Water moves in a straight line between a forecast's levels. Before the first, it's at that level,
  which matters for a forecast that an older version saved.
- When the water reaches a road or a site, its closing time or `needed_by` is that moment, rounded down
  to a whole minute of the clock. A road is open until the exact end of a forecast that leaves it dry.
- A wall is as high as the forecast's peak is above the site, even if that peak has passed. No margin
  is added to a wall or a road, so the authority puts its own in the table and the heights.
- A site whose wall is higher than the bag table goes is planned for the table's last row.
- A bag table is refused if a higher wall takes fewer bags.
- Bags are on time if they're placed by when the water reaches the site's own height, whatever wall
  is already there. After that the site is still sent its bags while a road is open, and its crew works
  on, so a late wall has a `finished_at` too.
- A `finished_at` past the year 20237, where the clock ends, is shown as that end.
- A truck serves one site on a trip, and comes back to its own depot by the same roads.
- A truck that's given another depot is taken to be there as soon as it's free.
- A truck waits for a full load, unless a part load catches the road, gets bags placed before the
  water, saves a trip, or is all that other trips can spare.
- Bags are only filled in depots, and nothing is scheduled from one depot to another.
- If several loads keep a truck out, `truck_still_out` names the oldest, and each needs its own record.
- A truck is back from the moment that's first recorded, which isn't rounded and can't be undone. That
  moves no bags, so any that it brought are returned by their own record.
- The water from before a forecast is compared with a road's present gauge and height, so either can
  still be corrected.
- Changing the sand in a bag only affects later filling.
- A wrong record is put right by another: a write-off, a receipt, a return or a recovery.
- A depot or a site that has records can't be deleted, and nor can anything that a site, a road, a
  route or a truck refers to. To take a truck or a route out of use, delete it.
- Until the standard is entered, filling and the plan get 409 `no_standard`.
- In data from an older version, a load has lost its truck if, at the upgrade, that was gone and not yet
  due back. A truck that was recorded as back without a time isn't taken to have turned round, and
  forecasts that were replaced aren't known.
