# Notes

## Open questions about the spec
- **What does a missing day mean?** The spec doesn't say, and a guess such as zero would end up in
  every figure below it. So a gauge whose record has a gap is refused until the gap is filled.
- **What is in a reach on the first day?** No file says, so reaches start empty. Start the river a
  few days before the figures that matter.
- **How is a reservoir run?** It releases a fixed amount each day while it has the water, and spills
  what it can't hold. There are no seasonal rules, withdrawals or evaporation.
- **Can a river split?** Here it can't: each station flows to at most one other, and all of a day's
  water arrives together, a whole number of days later.

## Rules that must always hold
1. After any corrections, my figures equal a complete recalculation, to the unit.
2. A correction never alters a station that isn't downstream of it, or a day before its water could
   have arrived.
3. A file that's resent with the same values causes no rewriting.
4. No water appears or vanishes in a reservoir, and it never holds more than it can.
5. A damaged or half-delivered file never gets into my figures.
6. A crash never leaves me half a station file, and the next run finishes the update.
7. I'm told of every correction, with each station and day that it changed.
