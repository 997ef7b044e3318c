# Notes

## Open questions about the spec
- **May a carton lie on its side?** We assume not, since a crush limit is rated for one way up. A carton only turns by a quarter on its base.
- **Does the crush limit count the carton's own weight?** We assume not. It limits what rests on the carton.
- **Does the bottom layer need support too?** We assume so. The deck is solid, and the part of a base that overhangs it isn't supported.
- **May the top layer be incomplete?** We assume so, in a plain grid too, since the goal is the most cartons.
- **Do the height and weight limits count the pallet itself?** They count `--deck-height` and `--pallet-weight`, which are 0 unless they're given.

## Rules that must always hold
1. No two cartons overlap.
2. No carton sticks out past the pallet's edge by more than I allowed.
3. Every carton has at least the share of its base supported that I asked for, and none floats.
4. No carton carries more than its crush limit, counting all the weight from above, with each carton's load divided among its supporters by contact area.
5. The load is never taller or heavier than the pallet's limits.
6. I never get fewer cartons than the best valid plain grid holds.
7. The report gives every carton's position, and those are the positions that were checked.

## Other rules that a user would notice
- A value that's exactly at its limit is allowed.
- Among loads with as many cartons, the one with the fewest layers wins, then the least overhang, then the fullest lower layers, and then the most cartons that bridge two or more below.
- A lower layer may have gaps too, where a pattern's carton would lack support.
- Loads are rounded up by less than a ten-billionth of a carton's weight at each contact. So an interlocked stack that's exactly at the crush limit may be passed over. Columns are always exact.
- The load that's printed is rounded to the nearest 0.001, and the support is rounded down.
- The search is limited by work and not by time, so a job gets the same answer on every machine. Large layers get fewer patterns, and a job with room for over 20,000 cartons in one layer just gets its best plain grid.
- Tipping isn't checked. With `--support` at 50 or below, a carton's center may be over nothing.
- Layers aren't drawn if a carton's short side is under a thirtieth of the load's length.
