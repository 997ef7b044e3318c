# palletize

This command finds how many identical cartons safely fit on a pallet, and where each one goes. You give it the carton's size, weight and crush limit, and the pallet's size and limits. It tries many layer patterns and ways to stack them, checks every carton's overhang, support and crush load, and prints the best load that it found.

## Running it
Build it, and then describe a job. This one is in millimeters and kilograms.

    stet build
    tmp/main --carton 450x330x700 --weight 12.5 --crush 60 \
      --pallet 1200x1000 --deck-height 144 --max-height 1600 --max-weight 1000

The report begins with the load's figures. A plain grid has all of its cartons facing one way, in straight columns.

    14 cartons in 2 layers (the best plain grid holds 12)

    Height         1544 (limit 1600)
    Weight         175 (limit 1000)
    Most overhang  0 (limit 0)
    Least support  86.363% (required 75%)
    Greatest load  13.75 (crush limit 60)

Next it draws each different layer from above. This is the first of the two.

    Layer 1: 7 cartons
    ····························┌─────────────────┐··
    ··┌────────────┬────────────┤                 │··
    ··│            │            │                 │··
    ··│            │            │                 │··
    ··│            │            │                 │··
    ··│            │            │                 │··
    ··│            │            │                 │··
    ··│            │            ├─────────────────┤··
    ··│            │            │                 │··
    ··│            │            │                 │··
    ··├────────────┼────────────┤                 │··
    ··│            │            │                 │··
    ··│            │            │                 │··
    ··│            │            ├─────────────────┤··
    ··│            │            │                 │··
    ··│            │            │                 │··
    ··│            │            │                 │··
    ··│            │            │                 │··
    ··│            │            │                 │··
    ··└────────────┴────────────┤                 │··
    ····························└─────────────────┘··

It ends with a table of every carton, which starts like this.

    carton  layer    x    y    z  size x  size y  support %    load
         1      1   45   50  144     330     450        100   13.75
         2      1   45  500  144     330     450        100   13.75
         3      1  375   50  144     330     450        100  12.955

x runs along the first side given in `--pallet` and y along the second, from one corner of the deck, and z is measured from the floor. They give the carton's corner that's lowest in all three. `load` is the weight that rests on the carton. In the drawings only bare deck is dotted, so a gap past the deck's edge can look like a carton. The table is what counts.

**Tipping isn't checked.** With overhang or a low `--support`, a load may keep every rule and still topple.

## Options
Use one unit for all lengths and one for all weights, such as mm and kg, or inches and pounds.

| Option | Meaning | Default |
|-|-|-|
| `--carton LxWxH` | The carton's size when it's upright | required |
| `--weight` | The weight of one carton | required |
| `--crush` | The most weight that may rest on one upright carton | required |
| `--side-crush` | Allows cartons on their side, with the shorter of L and W vertical, and gives their crush limit that way | not allowed |
| `--end-crush` | The same for cartons on their end, with the longer vertical. It's refused if L equals W | not allowed |
| `--pallet LxW` | The deck's size | required |
| `--max-height`, `--max-weight` | The limits for the loaded pallet | required |
| `--deck-height`, `--pallet-weight` | What the empty pallet takes from those limits | 0 |
| `--overhang` | How far a carton may stick out past each edge | 0 |
| `--support` | The percentage of each base that has to be supported. One above 0 and at most 1 is refused, as it looks like a fraction | 75 |
| `--center` | Slide the load to center its weight on the deck, as far as `--overhang` and `--support` allow, and without pushing the center of a bottom-layer carton off the deck | |
| `--json` | Print the counts, totals and positions as JSON | |

It exits with 0 if it found a load, 1 if not even one carton fits, 2 for a wrong option or a job that's too large, 3 if the output couldn't be written, and 141 if its reader went away, as after `| head`.

## Laying cartons down
`--side-crush` and `--end-crush` let cartons lie on their side or stand on their end. A limit of 0 allows that way with nothing on top. This job holds 46 cartons, where it holds 40 without the last option.

    tmp/main --carton 570x240x280 --weight 8 --crush 100 --pallet 1200x1000 \
      --deck-height 144 --max-height 1800 --max-weight 1000 --side-crush 60

All cartons in a layer are the same way up. A carton's support is a share of the face that it rests on, and its crush limit is that of its own way. Each allowed way is searched by itself, and each is tried under each other one, with one change of way in a load. Cartons are only laid down if the load then holds more, and among loads with as many cartons, the one with the most upright wins.

With either option, the report names each layer's way, gives the greatest load for each way that's used, adds `size z` to the table, and has a line `Upright only` with what the job holds without the options. The JSON gains `upright_count`, `layer_ways` ("upright", "side" or "end") and each carton's `size_z`.

## Centering the load
With `--center`, the search chooses the same load, which then slides along x and y as one piece to bring its center of weight over the middle of the deck. The center of weight is the average of all the cartons' centers, and the pallet's own weight plays no part.

    tmp/main --carton 413x260x173 --weight 17 --crush 56 --pallet 1200x800 \
      --max-height 1800 --max-weight 1000 --center

That job's figures end with this line.

    Off center     x 0, y 0 (moved x -55.103, y 4.483)

"Off center" is the center of weight minus the middle of the deck, after the slide, and "moved" is what was added to every carton's x and y. Both are rounded to the nearest 0.001, with an exact half going toward zero. The JSON gains `moved_x`, `moved_y`, `off_center_x` and `off_center_y`. The positions, the drawings and the other figures are those after the slide.

**Your limits come first.** The slide may use all of the `--overhang` that you allow, and take the bottom layer down to `--support`. It never takes the center of a carton in the bottom layer past an edge of the deck, or further past that edge than it was, though exactly on the edge is allowed. The center of a higher carton may go past the edge. If the whole slide would break any of these three limits, the load stops short, the exit code is still 0, and "Off center" shows what's left. So a load that reaches both ends of the deck, with no overhang allowed, doesn't move that way at all.

## Limits and times
A number may have three decimal places. Lengths go up to 100,000 and weights up to 10,000,000. No load holds more than 1000000 cartons. A job is refused if its best plain grid holds more than that in any allowed way up, within all of its limits, and any other load stops at that count.

The command uses up to four cores. These times are for four, and on one it takes up to four times as long.
- An ordinary job takes about a second at most, or two to three if a layer has hundreds of cartons. A million cartons take 3 to 15 seconds and 200 MB to 1 GB.
- With both `--side-crush` and `--end-crush`, an ordinary job takes under two seconds. With overhang and small cartons it takes longer, up to about 10 seconds if a layer has hundreds. A million cartons take up to about half a minute, and may need over 1 GB.
- Centering adds up to about a second for a million cartons.
- The time also grows with the number of contacts, so it can be minutes if very thin cartons cross, each resting on thousands of others.

## How good the load is
The *pattern search* plans a few dense guillotine and pinwheel layers for your deck, and stacks them in columns, mirrored or in turns. If cartons may be laid down, the *mixed search* puts such layers of one way up under those of another. After each of them, the *beam search* builds stacks a layer at a time, from a wide choice of layers that changes little when the deck or the overhang grows, and its load is taken if it holds more.

Each search stops after a fixed amount of work, so a job gets the same answer on every machine. That answer isn't always the best that exists, and so a looser limit now and then holds fewer cartons.

**A looser limit loses cartons in about 1 step in 350, and more than one carton in about 1 in 900.** That was measured on drawn jobs of real sizes, about half of which allowed laying down:

| What was loosened | Steps | Lost one carton | Lost more |
|-|-:|-:|-:|
| The deck or the overhang, by four steps for each job, as test/looser.sh does | 6400 | 16 | 13 |
| The deck, from one standard pallet to the next | 4200 | 6 | 1 |
| The overhang, by 10 to 40 mm | 1200 | 1 | 0 |
| The support, crush, height or weight limit | 1000 | 0 | 0 |

**The worst loss measured was 11 cartons of 272, or 4%.** `--carton 257x250x137 --weight 10 --crush 1000 --side-crush 58 --max-height 2200 --max-weight 10000 --overhang 25` holds 272 on `--pallet 1120x1120`, and 261 on `1140x1140`. The next worst was 5 of 196. Most losses of more than one carton were in jobs with both overhang and laying down. Jobs that are too large for the beam search (see NOTES.md) weren't measured.

## What's proved
The proofs cover every job for which the program gives an answer. src/rules.stet states the rules that they use.

**The load is safe, whether or not it's centered.** No cartons overlap, and none sticks out further than you allowed. Each rests on the deck or on the layer below with the support that you asked for, and carries no more than its crush limit. No layer is empty, and each is all one way up, which you allowed. The load is within the height and weight limits, and has at most 1000000 cartons. These rules are checked on every call. What's proved is that the check lets no unsafe load through, that no load gets around it, and that it only refuses a safe one when rounding up takes a carton over its crush limit.

**The load is never worse than a plain grid.** It holds at least as many cartons as any valid plain grid, in any way up that you allowed and anywhere on the deck. Allowing one more way up never gives you fewer, unless the job is then refused. Cartons are only laid down if that beats "Upright only", which is what the job holds without those options. When the pattern search compares two safe stacks, it keeps the better one by the order in NOTES.md.

**The order of the sides doesn't matter.** Whichever side of the pallet, or of the carton's base, you give first, you get the same count, the same number of layers, and the same most overhang before centering.

**Centering only slides the load.** Every carton moves by the same amount, and the load never ends up further off center along either axis. No bottom-layer carton's center goes past the deck's edge, or further past it. The whole slide is made if the limits allow it. If they don't, 0.001 more along an axis where it stops short would break one, though some other slide might end nearer the middle.

**The figures are true, before they're put into text.** Each checked carton is listed once, in its place. The count, height, weight, most overhang, least support, greatest load and centering figures are true of the listed cartons. Support is rounded down, and the weight on a carton is never understated by as much as 0.0005.

**A refusal prints no load.** When the command exits with 1 or 2, it has reported an error and printed no load. It makes no search for a `--support` above 0 and at most 1, or for a job whose plain grid is over the limit. Once it has a load, it exits with 0 if all of the text was written, and with 3 if the write failed, unless its reader went away.

## What's only tested
Most tests compare the program with a plain model that uses exact fractions, on generated jobs with tiny sizes, the sizes of real pallets, and very large numbers.

**How well it searches is only tested.** That covers which stacks are tried, which one wins between the searches, and that allowing a way up holds as many as typing the carton in that way up. Layers match a search of every guillotine cut on small decks, and hold the most that's possible on six hard pinwheel decks. On a fixed sample of jobs, a larger deck or more overhang loses at most one carton, and no simple load with two ways up holds more.

**Reading the options and writing the text are only tested.** The tests check that the load printed is the one for the job that you described, that no job is refused without cause, and what each error says. They work out every figure again from the printed positions, and read the drawings back. They also check that a carton's load isn't overstated by more than NOTES.md allows, and that the plain grid's count isn't too high.

**Finishing, and the time that it takes, are only tested.** Ordinary jobs have to take under two seconds of processor time, or ten with every way allowed, and loads of up to a million cartons have to finish. An overflow, or a load that failed its check after it was centered or turned, would stop the program and not give a wrong answer. Memory is only measured by hand.

## Working on it
`stet test` runs the tests, and a change has to pass `stet prove --thorough` and `stet test --thorough --scripts`. src/search.stet introduces the searches, and src/inspection.stet has the check that every load passes. The tests of the whole command are in src/command/, and the scripts in test/ try the built program. NOTES.md has the rules that a change must keep.
