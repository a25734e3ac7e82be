# Notes

## Open questions
- **What does a site need when its wall is higher than the bag table goes?** The service doesn't
  extrapolate. It plans for the table's last row, and always reports the site as short.
- **May a road be used again once the water falls?** Not under the same forecast. It stays closed
  until the officer enters a forecast that leaves the high water out.
- **Should a load be refused if its road will close?** No: a record says what a crew has already
  done. The load is saved with a warning, and isn't counted toward its site.

## Rules that must always hold
1. Filling a bag always uses one empty bag and the set amount of sand.
2. Placed bags never count as available.
3. No bag appears or vanishes unrecorded, and none is handed out twice.
4. No truck is scheduled on a road after its forecast closing, including the trip back.
5. A higher forecast never lowers a site's requirement.
6. Every site that will be short is reported.
7. A plan can be carried out: no truck is overloaded or in two places at once, and no bag is loaded
   before it's filled.
