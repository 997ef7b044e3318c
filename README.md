# palletize

Finds how many identical cartons safely fit on a pallet, and where each one goes. It searches guillotine and pinwheel layers, stacks them in columns, mirrored or mixed, and checks every carton's overhang, support and crush load. The answer is the best load that it found, which isn't always the best that exists, so a looser limit may now and then find a carton fewer. The count, the number of layers and the most overhang are the same whichever side of the pallet, or of the carton's base, you give first, except that `--center` may change the overhang.

**Tipping isn't checked.** With overhang or a low `--support`, a load may keep every rule and still topple.

Build it with `stet build`, and run it:

    tmp/main --carton 450x330x700 --weight 12.5 --crush 60 \
      --pallet 1200x1000 --deck-height 144 --max-height 1600 --max-weight 1000

It prints a summary, a drawing of each different layer from above, and every carton's position:

    14 cartons in 2 layers (the best plain grid holds 12)

    Height         1544 (limit 1600)
    Weight         175 (limit 1000)
    Most overhang  0 (limit 0)
    Least support  86.363% (required 75%)
    Greatest load  13.75 (crush limit 60)
    …
    carton  layer    x    y    z  size x  size y  support %    load
         1      1   45   50  144     330     450        100   13.75
         2      1   45  500  144     330     450        100   13.75
    …

x runs along the first side given in `--pallet` and y along the second, from one corner of the deck, and z is measured from the floor. They give the carton's corner that's lowest in all three. `load` is the weight that rests on the carton.

| Option | Meaning | Default |
|-|-|-|
| `--carton LxWxH` | The carton's size when it's upright | required |
| `--weight` | The weight of one carton | required |
| `--crush` | The most weight that may rest on one upright carton | required |
| `--side-crush` | Allows cartons on their side, with the shorter of L and W vertical, and gives their crush limit that way | not allowed |
| `--end-crush` | The same for cartons on their end, with the longer vertical. It's refused if L equals W | not allowed |
| `--pallet LxW` | The deck's size | required |
| `--max-height`, `--max-weight` | The limits for the loaded pallet | required |
| `--deck-height`, `--pallet-weight` | What the empty pallet takes from those limits | 0 |
| `--overhang` | How far a carton may stick out past each edge | 0 |
| `--support` | The percentage of each base that has to be supported. One above 0 and at most 1 is refused, as it looks like a fraction | 75 |
| `--center` | Slide the load to center its weight on the deck, as far as `--overhang` and `--support` allow | |
| `--json` | Print the counts, totals and positions as JSON | |

Use one unit for all lengths and one for all weights, such as mm and kg, or inches and pounds. A number may have three decimal places. Lengths go up to 100,000 and weights up to 10,000,000. A job is refused if its best plain grid holds more than 1000000 cartons in any allowed way up, within all of its limits.

It exits with 0 if it found a load, 1 if not even one carton fits, 2 for a wrong option or a job that's too large, 3 if the output couldn't be written, and 141 if its reader went away, as after `| head`.

It searches up to four orders of the sides at once, on as many cores. On four, an ordinary job takes under a second, or about two if a layer has hundreds of cartons, and a million cartons take 3 to 10 seconds and 200 MB to 1 GB. On one core it takes up to four times as long. The time also grows with the number of contacts, so it can be minutes if very thin cartons cross, each resting on thousands of others.

## Laying cartons down
`--carton 570x240x280 --weight 8 --crush 100 --pallet 1200x1000 --deck-height 144 --max-height 1800 --max-weight 1000` holds 40, and with `--side-crush 60` it holds at least 46. A limit of 0 allows that way with nothing on top.

All cartons in a layer are the same way up. A carton's support is a share of the face that it rests on, and its crush limit is that of its own way. Each allowed way is searched by itself, and each is tried under each other one, with one change of way in a load. Cartons are only laid down if the load then holds more, and among loads with as many cartons, the one with the most upright wins.

With either option, the report names each layer's way, gives the greatest load for each way that's used, adds `size z` to the table, and has a line `Upright only` with what the job holds without the options. The JSON gains `upright_count`, `layer_ways` ("upright", "side" or "end") and each carton's `size_z`.

With both options, on four cores, an ordinary job takes under a second, or up to about 7 seconds if it has overhang and hundreds of cartons in a layer. A million cartons take up to about half a minute, and may need over 1 GB.

## Centering the load
With `--center`, the search chooses the same load, which then slides along x and y as one piece to bring its center of weight over the middle of the deck. The center of weight is the average of all the cartons' centers, and the pallet's own weight plays no part. For `--carton 413x260x173 --weight 17 --crush 56 --pallet 1200x800 --max-height 1800 --max-weight 1000 --center`, the figures end with:

    Off center     x 0, y 0 (moved x -55.103, y 4.483)

"Off center" is the center of weight minus the middle of the deck, after the slide, and "moved" is what was added to every carton's x and y. Both are rounded to the nearest 0.001, with an exact half going toward zero. The JSON gains `moved_x`, `moved_y`, `off_center_x` and `off_center_y`. The positions, the drawings and the other figures are those after the slide.

**Your limits come first.** The slide may use all of the `--overhang` that you allow, and take the bottom layer down to `--support`. If the whole slide would break either limit, the load stops short, and "Off center" shows what's left. So a load that reaches both ends of the deck, with no overhang allowed, doesn't move that way at all.

Centering adds up to about a second for a million cartons.

## What's proved, and what's tested
src/rules.stet states the rules. The proofs cover any job, but only calls that return.

**Every load that the search returns is proved to keep these rules, and to keep them after it's centered:**
- Each layer's cartons are all one way up, which the job allows. No two of them overlap, and none sticks out by more than the overhang.
- No layer is empty. Every carton rests on the deck or on the layer below, with at least the required share of the face that it rests on.
- No carton's exact load is over the crush limit for its way, with weight passed down by contact area.
- The load is within the height and weight limits.
- It holds no fewer cartons than any valid plain grid in any allowed way up, facing either way and placed anywhere in steps of 0.001. A grid counts if all of its places, filled or not, keep the overhang and support rules.

The first four are checked on every call. What's proved is that the check lets no unsafe stack through, and that neither the search nor the slide can return a stack without it.

**These are proved too:**
- Allowing one more way up never gives fewer cartons, if both jobs are searched.
- The load never holds fewer than the job does with neither option, which is its `upright_count`, and no carton is laid down unless it holds more.
- Swapping the pallet's sides, the carton's length and width, or both, changes neither the count, the number of layers nor the most overhang of the load that the search finds. The upright count is the highest that the search finds in any of those orders. A load from another order is turned to suit the job and checked again, and that it passes is only tested.
- No search is made for a support above 0 and at most 1, or for a job with a valid plain grid of over a million cartons in any allowed way. That other jobs aren't refused is only tested.
- When it exits with 1 or 2, it has printed no load, and has reported an error. The error's words are only tested.
- The best plain grid always passes the check, and laying it out always ends and never panics.
- The check accepts every safe stack, unless rounding its shares up takes a load over the crush limit.
- The list that the table and the JSON are made from has each checked carton once, with its layer, position and size, and its support rounded down. Its load is the one that was checked, to the nearest 0.001, so the exact load is less than 0.0005 above it.
- The count, height, weight, most overhang, least support and greatest load are worked out rightly. Putting them and the list into text is only tested.
- When the search of one way weighs a stack against its best so far, it keeps the better one by the order in NOTES.md, if that passes the check. Which stacks it tries is only tested, and so is keeping the safe part of one that's too tall.
- Centering gives the same cartons in the same layers and ways up, each moved by the same amount, and never leaves the load further off center along either axis. The load is checked again in its new place, and that it passes is only tested.
- The whole slide is made if the overhang and support limits allow it. If not, then along each axis where it stops short, 0.001 more would break one of them.
- The off-center figures are true of the listed positions, and "moved" is the slide that was made. Putting them into text, and centering just when `--center` is given, are only tested.
- Once it has a load to print, it exits with 0 if all of the text was written, and with 3 if the write failed.

**These are only tested,** mostly against a plain model that uses exact fractions. The generated jobs have tiny sizes, the sizes of real pallets, and very large numbers.
- Choosing among the ways: that the load holds what each laid way's retyped job does. So are which mixed stacks are tried, and that the most upright wins a tie.
- Reading the options, searching for the job that they describe and printing that load, or saying why no carton fits.
- The text of the report and the JSON. Every figure is worked out again from the printed positions, and the drawings are read back and compared with the cartons.
- That a printed load is above the exact one by no more than NOTES.md allows, and that the count given for the best plain grid isn't too high.
- How dense the layers are. On small decks they match a search of every guillotine cut, and on six hard pinwheel decks they hold the most that's possible.
- That ordinary jobs take under two seconds, or five with every way allowed, and that tall, narrow and thin-carton jobs take seconds. Nothing about time is proved.
- That the check, the search and the printing finish without a panic, up to a million cartons. Overflow is checked at run time, so it would stop the program and not give a wrong answer. Only the plain grid's count is capped, so a job whose upper layers are far wider than the deck can still run out of memory.
