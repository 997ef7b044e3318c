# Notes

## Open questions about the spec
- **May a carton lie on its side?** We assume not, since a crush limit is rated for one way up. A carton only turns by a quarter on its base.
- **Does the crush limit count the carton's own weight?** We assume not. It limits what rests on the carton.
- **Does the bottom layer need support too?** We assume so. The deck is solid, and the part of a base that overhangs it isn't supported.
- **May the top layer be incomplete?** We assume so, in a plain grid too, since the goal is the most cartons.
- **Do the height and weight limits count the pallet itself?** They count `--deck-height` and `--pallet-weight`, which are 0 unless they're given.
- **Is a grid with corners left out a plain grid?** We assume not. If it is, rule 6 can be missed when there's overhang, since the search doesn't move a layer off center to save two of its corners. Cartons of 297x297 on 1100x1100 with an overhang of 100 get 12 in a layer, where such a grid holds 14.
- **Should a load that would tip be refused?** We assume not, since the spec only asks for a share of each base. With `--support` at 50 or below, a carton's center may be over nothing. Even at 51, upper layers can reach far enough past the deck to topple the cartons under them.
- **Should a job with a huge count be refused?** We assume not. The options allow ten billion cartons, and each million takes about 175 MB, so such a job runs out of memory.
- **Must a stack that's exactly at the crush limit always be accepted?** We assume that erring on the safe side is enough. Loads are rounded up by less than a ten-billionth of a carton's weight at each contact, so an interlocked stack or a straddling carton may be passed over, which can cost a carton or two. Columns are always exact.
- **Must a job get the same count whichever side is given first?** We assume not, since the search's strategy is ours. Swapping the deck's sides or the carton's can change the count, as from 47 to 52, and a slightly tighter limit can find a carton more.

## Rules that must always hold
1. No two cartons overlap.
2. No carton sticks out past the pallet's edge by more than I allowed.
3. Every carton has at least the share of its base supported that I asked for, and none floats.
4. No carton carries more than its crush limit, counting all the weight from above, with each carton's load divided among its supporters by contact area.
5. The load is never taller or heavier than the pallet's limits.
6. I never get fewer cartons than the best valid plain grid holds.
7. The report gives every carton's position, and those are the positions that were checked.

## Other rules that a user would notice
- A value that's exactly at its limit is allowed.
- Among loads with as many cartons, the one with the fewest layers wins, then the least overhang, then the fullest lower layers, and then the most cartons that bridge two or more below. A load that the search didn't try may be better.
- A lower layer may have gaps too, where a pattern's carton would lack support.
- The load that's printed is rounded to the nearest 0.001, and the support is rounded down.
- The search is limited by work and not by time, so a job gets the same answer on every machine. Large layers get fewer patterns, and a job with room for over 20,000 cartons in one layer just gets its best plain grid.
- Layers aren't drawn if a carton's short side is under a thirtieth of the deck's longer side, counting any overhang.
