# Notes

## Open questions about the spec
None.

## Rules that must always hold
1. No two cartons overlap.
2. No carton sticks out past the pallet's edge by more than I allowed.
3. Every carton has at least the share that I asked for of the face that it rests on supported, and none floats.
4. No carton carries more than the crush limit for the way that it's placed, counting all the weight from above, with each carton's load divided among its supporters by contact area.
5. The load is never taller or heavier than the pallet's limits.
6. I never get fewer cartons than the best valid plain grid holds, in any way up that I allowed.
7. The report gives every carton's position, and those are the positions that were checked.
8. I get the same count whichever side of the pallet, or of the carton's base, I give first.
9. A job that's refused prints no load, and says why.
10. No carton is placed a way up that I didn't allow.
11. Allowing one more way up never gives me fewer cartons, unless the job is then refused.
12. No carton is laid down unless the load holds more than I'd get with all of them upright.
13. I never get fewer cartons than I would by retyping the carton in a way up that I allowed, with that way's limit.
14. With `--center` I get the same cartons in the same layers, each moved by the same amount.
15. With `--center` the load never ends up further off center, along either axis, than it was.
16. The off-center figures are true of the printed positions.
17. Centering never takes a bottom-layer carton's center past the deck's edge, or further past it.
18. No load holds more than 1000000 cartons.

## Other rules that a user would notice
- Cartons only turn by a quarter on the face that they rest on.
- A plain grid is all one way up.
- A carton's own weight doesn't count against its crush limit.
- The deck is solid and supports the bottom layer. The part of a base that overhangs it isn't supported.
- The top layer may be incomplete, in a plain grid too.
- The pallet's own height and weight count against the limits only when they're given.
- A grid with its corners left out isn't a plain grid.
- Tipping isn't checked, apart from rule 17. A center that's exactly on the edge isn't past it.
- A value that's exactly at its limit is allowed, except that rounding may err on the safe side at exactly the crush limit. Loads are rounded up by less than a ten-billionth of a carton's weight at each contact, which can cost an interlocked stack a carton or two. Columns are always exact.
- Very thin cartons that cross may be slow.
- Among loads with as many cartons, the one with the most upright wins, then the fewest layers, then the least overhang, then the fullest lower layers, and then the most cartons that bridge two or more below. A load that the search didn't try may be better, and the second search only looks for loads with more cartons than the first found.
- With `--center`, that choice is made before the slide, which may then use more of the allowed overhang and leave less support.
- If the whole slide would break rule 2, 3 or 17, the load slides straight toward the middle until a limit stops it. It then goes on along x and along y, until 0.001 more along either would break a rule or take it past the rounded slide.
- A lower layer may have gaps too, where a pattern's carton would lack support.
- The load that's printed is rounded to the nearest 0.001, and the support is rounded down.
- No count in the report has a separator.
- The search is limited by work and not by time, so a job gets the same answer on every machine. Large layers get fewer patterns, and a job with room for over 20,000 cartons in one layer gets only plain grids that way up, with at most some cartons that straddle them on top.
- A way up gets no second search if there's room for over 1000 cartons in a layer or for over 200 layers, or if the carton's sides add up to over 400 different lengths along the deck.
- A layer isn't drawn if the short side of the face that its cartons rest on is under a thirtieth of the deck's longer side, counting any overhang.
