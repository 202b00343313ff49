# Notes

## Open questions
- **Which dies were good, failed or lost after assembly?** Final test gives only counts, yet each die
  has to be counted under exactly one heading. So the dies that went to assembly share those three
  counts evenly, in a fixed order, and are marked `allocated`. A lot's totals are exact, but a
  wafer's good, failed and unexplained counts are only its share of them.
- **What if the good parts fit the maps, but the good and failed parts together don't?** The spec
  flags only too many good parts. The unexplained count would be negative, so this is flagged too.
- **How many dies had a wafer that was scrapped before it was mapped?** The files don't say, and its
  name may be a typo. The lot is rejected until the maps list that wafer's dies, with any bin code.

## Rules that must always hold
1. Every die that a lot started is counted exactly once: as good, scrapped, inked, failed at test or
   unexplained.
2. A die on a scrapped wafer is counted as scrapped, and never as inked.
3. The unexplained count is never negative. A lot whose final test reports more parts than its maps
   allow is flagged, and not reconciled.
4. The same files always give the same attribution.
5. A lot that was accepted is never lost or left waiting, even if the server crashes.
6. One team's backlog doesn't keep another team's lot waiting.
7. Nobody outside a team sees or changes its lots.
