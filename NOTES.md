# Notes

## Open questions about the spec
None.

## Rules that must always hold
1. No two cartons overlap.
2. No carton sticks out past the pallet's edge by more than I allowed.
3. Every carton has at least the share that I asked for of the face that it rests on supported, and none floats.
4. No carton carries more than the crush limit for the way that it's placed, counting all the weight from above, with each carton's load divided among its supporters by contact area.
5. The load is never taller or heavier than the pallet's limits, and never holds more than 1000000 cartons.
6. In each way up that I allowed, I never get fewer cartons than the best valid plain grid holds, or than I would get by retyping the carton that way up, with that way's limit.
7. Allowing one more way up never gives me fewer cartons, unless the job is then refused.
8. A carton is only laid down in a way that I allowed, and only if the load then holds more than I'd get with all of them upright.
9. I get the same count whichever side of the pallet, or of the carton's base, I give first.
10. The report gives every carton's position. Those are the positions that were checked, and the off-center figures are true of them.
11. A job that's refused prints no load, and says why.
12. With `--center` I get the same cartons in the same layers, each moved by the same amount, and the load never ends up further off center along either axis.
13. Centering never takes a bottom-layer carton's center past the deck's edge, or further past it.

## Other rules that a user would notice
- Cartons only turn by a quarter on the face that they rest on.
- A carton's own weight doesn't count against its crush limit.
- The deck is solid and supports the bottom layer. The part of a base that overhangs it isn't supported.
- The top layer may be incomplete, and a lower layer may have gaps where a pattern's carton would lack support.
- A plain grid is all one way up, and all of its places, filled or not, keep rules 2 and 3. So its top layer may be incomplete, but a grid with its corners left out isn't a plain grid.
- A value that's exactly at its limit is allowed, except that rounding may err on the safe side at exactly the crush limit. Loads are rounded up by less than a ten-billionth of a carton's weight at each contact, which can cost an interlocked stack a carton or two. Columns are always exact.
- Among the loads that are tried and have as many cartons, the one with the most upright wins, then the fewest layers, then the least overhang, then the fullest lower layers, and then the most cartons that bridge two or more below.
- If the whole slide of `--center` would break rule 2, 3 or 13, the load slides straight toward the middle until a limit stops it. It then goes on along x and along y, until 0.001 more along either would break a rule or take it past the rounded slide.
- Large layers get fewer patterns, and a job with room for over 20,000 cartons in one layer gets only plain grids that way up, with at most some cartons that straddle them on top.
- A way up gets no beam search if there's room for over 1000 cartons in a layer or for over 200 layers, or if the carton's sides add up to over 400 different lengths along the deck.
- The load that's printed is rounded to the nearest 0.001, and the support is rounded down.
- No count in the report has a separator.
- A layer isn't drawn if the short side of the face that its cartons rest on is under a thirtieth of the deck's longer side, counting any overhang.
