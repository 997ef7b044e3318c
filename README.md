# palletize

Finds how many identical cartons safely fit on a pallet, and where each one goes. It searches guillotine and pinwheel layers, stacks them in columns, mirrored or mixed, and checks every carton's overhang, support and crush load. The answer is the best load that it found, which isn't always the best that exists, so a looser limit now and then holds fewer (see "How good the load is"). The count, the number of layers and the most overhang are the same whichever side of the pallet, or of the carton's base, you give first, except that `--center` may change the overhang.

**Tipping isn't checked,** except that centering pushes no carton's center off the deck. With overhang or a low `--support`, a load may keep every rule and still topple.

Build it with `stet build`, and run it:

    tmp/main --carton 450x330x700 --weight 12.5 --crush 60 \
      --pallet 1200x1000 --deck-height 144 --max-height 1600 --max-weight 1000

It prints a summary, a drawing of each different layer from above, and every carton's position:

    14 cartons in 2 layers (the best plain grid holds 12)

    Height         1544 (limit 1600)
    Weight         175 (limit 1000)
    Most overhang  0 (limit 0)
    Least support  86.363% (required 75%)
    Greatest load  13.75 (crush limit 60)
    …
    carton  layer    x    y    z  size x  size y  support %    load
         1      1   45   50  144     330     450        100   13.75
         2      1   45  500  144     330     450        100   13.75
    …

x runs along the first side given in `--pallet` and y along the second, from one corner of the deck, and z is measured from the floor. They give the carton's corner that's lowest in all three. `load` is the weight that rests on the carton. In the drawings only bare deck is dotted, so a gap past the deck's edge can look like a carton. The table is what counts.

| Option | Meaning | Default |
|-|-|-|
| `--carton LxWxH` | The carton's size when it's upright | required |
| `--weight` | The weight of one carton | required |
| `--crush` | The most weight that may rest on one upright carton | required |
| `--side-crush` | Allows cartons on their side, with the shorter of L and W vertical, and gives their crush limit that way | not allowed |
| `--end-crush` | The same for cartons on their end, with the longer vertical. It's refused if L equals W | not allowed |
| `--pallet LxW` | The deck's size | required |
| `--max-height`, `--max-weight` | The limits for the loaded pallet | required |
| `--deck-height`, `--pallet-weight` | What the empty pallet takes from those limits | 0 |
| `--overhang` | How far a carton may stick out past each edge | 0 |
| `--support` | The percentage of each base that has to be supported. One above 0 and at most 1 is refused, as it looks like a fraction | 75 |
| `--center` | Slide the load to center its weight on the deck, as far as `--overhang` and `--support` allow, and without pushing a carton's center off the deck | |
| `--json` | Print the counts, totals and positions as JSON | |

Use one unit for all lengths and one for all weights, such as mm and kg, or inches and pounds. A number may have three decimal places. Lengths go up to 100,000 and weights up to 10,000,000. No load holds more than 1000000 cartons. A job is refused if its best plain grid holds more than that in any allowed way up, within all of its limits, and any other load stops at that count.

It exits with 0 if it found a load, 1 if not even one carton fits, 2 for a wrong option or a job that's too large, 3 if the output couldn't be written, and 141 if its reader went away, as after `| head`.

It uses up to four cores. On four, an ordinary job takes about a second at most, or two to three if a layer has hundreds of cartons, and a million cartons take 3 to 15 seconds and 200 MB to 1 GB. On one core it takes up to four times as long. The time also grows with the number of contacts, so it can be minutes if very thin cartons cross, each resting on thousands of others.

## How good the load is
There are two searches. The first stacks a few dense layers that are planned for your deck. The second builds stacks a layer at a time, from a wide choice of layers that changes little when the deck or the overhang grows, and its load is taken if it holds more. Both stop after a fixed amount of work, so a job gets the same answer on every machine.

**A looser limit still loses cartons in about 1 step in 350, and more than one carton in about 1 in 900.** That was measured on drawn jobs of real sizes, about half of which allowed laying down:

| What was loosened | Steps | Lost one carton | Lost more |
|-|-:|-:|-:|
| The deck or the overhang, by four steps for each job, as test/looser.sh does | 6400 | 16 | 13 |
| The deck, from one standard pallet to the next | 4200 | 6 | 1 |
| The overhang, by 10 to 40 mm | 1200 | 1 | 0 |
| The support, crush, height or weight limit | 1000 | 0 | 0 |

**The worst loss measured was 11 cartons of 272, or 4%.** `--carton 257x250x137 --weight 10 --crush 1000 --side-crush 58 --max-height 2200 --max-weight 10000 --overhang 25` holds 272 on `--pallet 1120x1120`, and 261 on `1140x1140`. The next worst was 5 of 196. Most losses of more than one carton were in jobs with both overhang and laying down. Jobs that are too large for the second search (see NOTES.md) weren't measured.

## Laying cartons down
`--carton 570x240x280 --weight 8 --crush 100 --pallet 1200x1000 --deck-height 144 --max-height 1800 --max-weight 1000` holds 40, and with `--side-crush 60` it holds at least 46. A limit of 0 allows that way with nothing on top.

All cartons in a layer are the same way up. A carton's support is a share of the face that it rests on, and its crush limit is that of its own way. Each allowed way is searched by itself, and each is tried under each other one, with one change of way in a load. Cartons are only laid down if the load then holds more, and among loads with as many cartons, the one with the most upright wins.

With either option, the report names each layer's way, gives the greatest load for each way that's used, adds `size z` to the table, and has a line `Upright only` with what the job holds without the options. The JSON gains `upright_count`, `layer_ways` ("upright", "side" or "end") and each carton's `size_z`.

With both options, on four cores, an ordinary job takes under two seconds. With overhang and small cartons it takes longer, up to about 10 seconds if a layer has hundreds. A million cartons take up to about half a minute, and may need over 1 GB.

## Centering the load
With `--center`, the search chooses the same load, which then slides along x and y as one piece to bring its center of weight over the middle of the deck. The center of weight is the average of all the cartons' centers, and the pallet's own weight plays no part. For `--carton 413x260x173 --weight 17 --crush 56 --pallet 1200x800 --max-height 1800 --max-weight 1000 --center`, the figures end with:

    Off center     x 0, y 0 (moved x -55.103, y 4.483)

"Off center" is the center of weight minus the middle of the deck, after the slide, and "moved" is what was added to every carton's x and y. Both are rounded to the nearest 0.001, with an exact half going toward zero. The JSON gains `moved_x`, `moved_y`, `off_center_x` and `off_center_y`. The positions, the drawings and the other figures are those after the slide.

**Your limits come first.** The slide may use all of the `--overhang` that you allow, and take the bottom layer down to `--support`. It never takes the center of a carton in the bottom layer past an edge of the deck, or further past that edge than it was, though exactly on the edge is allowed. If the whole slide would break any of these three limits, the load stops short, the exit code is still 0, and "Off center" shows what's left. So a load that reaches both ends of the deck, with no overhang allowed, doesn't move that way at all.

Centering adds up to about a second for a million cartons.

## What's proved, and what's tested
src/rules.stet states the rules. The proofs cover any job, but only calls that return.

**Every load that the search returns is proved to keep these rules, and to keep them after it's centered:**
- Each layer's cartons are all one way up, which the job allows. No two of them overlap, and none sticks out by more than the overhang.
- No layer is empty. Every carton rests on the deck or on the layer below, with at least the required share of the face that it rests on.
- No carton's exact load is over the crush limit for its way, with weight passed down by contact area.
- The load is within the height and weight limits, and has at most 1000000 cartons.
- It holds no fewer cartons than any valid plain grid in any allowed way up, facing either way and placed anywhere in steps of 0.001. A grid counts if all of its places, filled or not, keep the overhang and support rules.

The first four are checked on every call. What's proved is that the check lets no unsafe stack through, and that neither the search nor the slide can return a stack without it. The check is also proved to accept the best plain grid, and any other safe stack unless rounding up takes the weight on a carton over its crush limit.

**Proved about the search:**
- Allowing one more way up never gives fewer cartons, unless the job is then refused.
- "Upright only" is what the job holds without `--side-crush` and `--end-crush`. The load never holds fewer, and no carton is laid down unless the load then holds more.
- Swapping the pallet's sides, the carton's length and width, or both, doesn't change the count, the number of layers, or the most overhang before centering.
- When the first search compares two stacks that pass the check and are all the same way up, it keeps the better one by the order in NOTES.md.

**Proved about centering:**
- It gives the same cartons in the same layers and ways up, each moved by the same amount.
- It never leaves the load further off center along either axis.
- It never takes a bottom-layer carton's center past an edge of the deck, or further past it.
- The whole slide is made if that rule and the overhang and support limits allow it. If not, 0.001 more along an axis where it stops short would break one of them. That no other slide would end nearer the middle isn't proved.

**Proved about the figures,** before they're put into text:
- Each checked carton is listed once, with its layer, position and size. Its support is rounded down, and the weight on it is never understated by as much as 0.0005.
- The count, height, weight, most overhang, least support, greatest load and off-center figures are true of the listed cartons, and "moved" is the slide that was made.

**Proved about refusals and exit codes:**
- No search is made for a `--support` above 0 and at most 1, or for a job with a valid plain grid of over a million cartons in any allowed way.
- When it exits with 1 or 2, it has printed no load, and has reported an error.
- Once it has a load to print, it exits with 0 if all of the text was written, and with 3 if the write failed, unless its reader went away.

**It's neither proved nor always true** that the load is the best that exists, or that a looser limit holds as many cartons.

**These are only tested,** mostly against a plain model that uses exact fractions. The generated jobs have tiny sizes, the sizes of real pallets, and very large numbers.
- Which stacks are tried, and keeping the safe part of one that's too tall.
- That the first search's load is only given up for a better one.
- That on a fixed sample of jobs, a larger deck or more overhang loses at most one carton, and no load of one or two centered blocks in columns, under columns of such a layer another way up, holds more.
- That allowing a way up holds at least what you'd get by typing the carton in that way up, with that way's crush limit, and that the load with the most upright cartons wins a tie.
- Reading the options, searching for the job that they describe, centering just when `--center` is given, and printing that load.
- That no job is refused without cause, and the words of each error, including why no carton fits.
- The text of the report and the JSON. Every figure is worked out again from the printed positions, and the drawings are read back and compared with the cartons.
- That the weight printed for a carton to carry is above the exact one by no more than NOTES.md allows, and that the count given for the best plain grid isn't too high.
- How dense the layers are. On small decks they match a search of every guillotine cut, and on six hard pinwheel decks they hold the most that's possible.
- That ordinary jobs take under two seconds of processor time, or ten with every way allowed, and that a sample of tall, narrow and thin-carton jobs take seconds. Nothing about time is proved.
- That the check, the search and the printing finish without a panic, up to a million cartons. A load is checked again after it's centered, or turned to suit the order of your sides. Failing that check, like an overflow, would stop the program and not give a wrong answer. Memory is only measured by hand.
