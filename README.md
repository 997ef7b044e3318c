# palletize

Finds how many identical cartons safely fit on a pallet, and where each one goes. It searches guillotine and pinwheel layers, stacks them in columns, mirrored or mixed, and checks every carton's overhang, support and crush load. The answer is the best load that it found, which isn't always the best that exists.

Build it with `stet build`, and run it:

    tmp/main --carton 450x330x700 --weight 12.5 --crush 60 \
      --pallet 1200x1000 --deck-height 144 --max-height 1600 --max-weight 1000

It prints a summary, a drawing of each different layer from above, and every carton's position:

    14 cartons in 2 layers (the best plain grid holds 12)

    Height         1544 (limit 1600)
    Weight         175 (limit 1000)
    Most overhang  0 (limit 0)
    Least support  86.363% (required 75%)
    Greatest load  13.75 (crush limit 60)
    …
    carton  layer    x    y    z  size x  size y  support %    load
         1      1   45   50  144     330     450        100   13.75
         2      1   45  500  144     330     450        100   13.75
    …

x runs along the pallet's length and y along its width, from one corner of the deck, and z is measured from the floor. They give the carton's corner that's lowest in all three. `load` is the weight that rests on the carton.

| Option | Meaning | Default |
|-|-|-|
| `--carton LxWxH` | The carton's size. It stays upright | required |
| `--weight` | The weight of one carton | required |
| `--crush` | The most weight that may rest on one carton | required |
| `--pallet LxW` | The deck's size | required |
| `--max-height`, `--max-weight` | The limits for the loaded pallet | required |
| `--deck-height`, `--pallet-weight` | What the empty pallet takes from those limits | 0 |
| `--overhang` | How far a carton may stick out past each edge | 0 |
| `--support` | The percentage of each base that has to be supported | 75 |
| `--json` | Print the counts, totals and positions as JSON | |

Use one unit for all lengths and one for all weights, such as mm and kg, or inches and pounds. A number may have three decimal places. Lengths go up to 100,000 and weights up to 10,000,000.

It exits with 0 if it found a load, 1 if not even one carton fits, 2 for a wrong option, and 3 if the output couldn't be written. An ordinary job takes under a second, and a million cartons take several seconds and about 200 MB.

## What's proved, and what's tested
src/rules.stet states the rules. These are proved of every load that the search returns, for any job:
- No two cartons in a layer overlap, and none sticks out by more than the overhang.
- Every carton rests on the deck or on the layer below, with at least the required share of its base.
- No carton's exact load is over the crush limit, with weight passed down by contact area.
- The load is within the height and weight limits.
- It holds no fewer cartons than any valid plain grid, facing either way and placed anywhere in steps of 0.001.

The first four are checked on every call. What's proved is that the check lets no unsafe stack through, and that the search can't return a stack without it. That the plain grid passes the check is only tested, and the program would panic if it didn't.

These are only tested, mostly against a plain model that uses exact fractions:
- That the check doesn't refuse safe stacks.
- Reading the options, and printing the positions, figures and drawings.
- How dense the layers are. On small decks they match a search of every guillotine cut, and on six hard pinwheel decks they hold the most that's possible.
