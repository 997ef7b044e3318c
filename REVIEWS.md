# Reviews

## 2027-01-06, at a99aba9

### What was tried
- About 4,500 random jobs, in mm, in inches and with tiny and huge sizes, against a separate check in exact fractions. It covered every safety rule, the plain grid's count, swapped sides, retyped ways, the slide and its figures, and that the table agrees with the JSON. No load was unsafe, and no figure was wrong.
- About 11,000 more with `--center`. Where the slide stopped short, random diagonal moves found no room that it had missed.
- About 1,600 jobs run again with one limit loosened, which found the bug below.
- About 400 jobs of extreme shapes, the largest numbers, and a million cartons and one more. None panicked.
- Odd numbers, repeated and misspelled options, and a full or closed output.

### Bugs
**1. Allowing more overhang can lose dozens of cartons.** The load is still safe, and no smaller than the plain grid.

    tmp/main --carton 129x238x126 --weight 2 --crush 100 --pallet 1200x1000 \
      --max-height 1800 --max-weight 2000 --overhang 120

- Right answer: at least 657. With `--overhang 110` the program finds 658, and that load keeps every rule at 120 too. README.md and NOTES.md say that a looser limit may find "a carton fewer".
- What it did: `619 cartons in 14 layers`, which is 39 fewer, or 6%.

Two more, where the larger load was also checked against the looser job:
- `--carton 135x73x319 --weight 1 --crush 100 --pallet 1200x1000 --max-height 1800 --max-weight 1000` holds 669 with `--overhang 50`, and 657 with `--overhang 75`.
- `--carton 145x318x413 --weight 2 --crush 8 --side-crush 1 --pallet 1200x800 --max-height 1800 --max-weight 1000 --support 60` holds 113 with `--overhang 100`, and 106 with `--overhang 140`.

Five of the 1,600 jobs lost more than one carton, each of them when the overhang was raised.

### Known gaps, for the owner to decide
README.md or NOTES.md names each of these, so they aren't counted as bugs.
- **Tipping isn't checked, and `--center` can cause it.** With `--carton 600x400x1000 --weight 10 --crush 100 --pallet 1200x1000 --max-height 1800 --max-weight 1000 --overhang 300 --support 30`, no carton's center is past the deck's edge. Adding `--center` puts the centers of cartons 1 and 2 past it by 22.222, with nothing on top of them, so they'd fall off. The report gives no warning. With `--carton 310x260x1000 --pallet 1200x800` and no `--center`, 11 of the 19 would fall.
- **Centering can stop far short, and still exits with 0.** `--carton 599x694x366 --weight 16 --crush 47 --pallet 1200x1000 --max-height 1800 --max-weight 1000 --overhang 100 --center` gives `Off center     x 75.682, y -99.273 (moved x -6, y 1)`. This is the open question in NOTES.md.
- **A job that isn't refused can take gigabytes.** `--carton 1000x1x1 --weight 0.001 --crush 1000 --pallet 1x1 --max-height 100000 --max-weight 10000000 --overhang 2000 --support 0` reached 7 GB in 3 seconds, and was stopped. No real pallet is like that.
- **Very thin cartons can take minutes.** `--carton 600x0.11x20 --weight 0.002 --crush 0.051 --pallet 1200x1000 --max-height 1800 --max-weight 10000` was stopped after 130 seconds. A smaller job with cartons 0.5 thick took 4.

## 2027-01-07, at ddb0a02

### What was tried
This review looked where the one above didn't.
- Loads built from a known answer. About 12,800 jobs at real sizes, thin cartons among them, held no fewer than three blocks in columns or a search of every guillotine cut. About 6,900 more were compared with simple loads that overhang or change their way up.
- About 65,000 jobs on two real decks, one a little larger than the other, which found the bug below.
- About 2,000 jobs with their own answer's figures fed back as limits, and in another unit. Another unit changed the count by a carton at most.
- About 2,600 jobs with the support, crush, height or weight limit loosened step by step. None lost more than two cartons.
- About 5,000 jobs for the order of ties: needless overhang, and fewer upright cartons than two stacked grids have. None broke it.
- About 3,800 jobs with overhang and a support of 55 to 75, half of them centered, for a carton that would tip along x or y with all that rests on it. None was found.
- About 3,400 drawings, whose boxes and layer numbers were compared with the table.
- About 190 jobs of small, flat and long cartons, for time. The slowest took 22 seconds, for 260,052 cartons in every way up.

### Bugs
**1. A larger deck can hold a sixth fewer cartons.** It needs no overhang, so it isn't the case above. The load is still safe, and no smaller than the plain grid, but someone who compares two pallets is told that the smaller one holds more.

    tmp/main --carton 444x286x337 --weight 12 --crush 1000 --side-crush 48 \
      --pallet 1165x1165 --max-height 1800 --max-weight 1000

- Right answer: at least 48. With `--pallet 1140x1140` the program finds 48, one upright layer under five on their side, and those same positions keep every rule on the larger deck. README.md and NOTES.md say that a looser limit may find "a carton fewer".
- What it did: `40 cartons in 5 layers`, which is a whole layer fewer.

It happens with upright cartons too. In each of these, the larger load was checked on the larger deck, in exact fractions:
- `--carton 308x156x196 --weight 2 --crush 1000 --max-height 1800 --max-weight 1000 --overhang 50 --support 80` holds 268 on `1140x1140`, and 252 on `1165x1165`.
- `--carton 300x250x210 --weight 17 --crush 64.6 --max-height 1500 --max-weight 1500` holds 76 on `1200x1000`, and 73 on `1219x1016`.

Of the 65,000 jobs, 109 lost more than one carton, and 74 of those allowed laying down.

### Known gaps, for the owner to decide
The load needn't be the best that exists, and the drawings are the builder's choice, so these aren't counted as bugs.
- **Simple loads with two ways up are missed,** in about 1 job in 100 that allows laying down. `--carton 398x206x252 --weight 17 --crush 1000 --side-crush 136 --pallet 1219x1016 --max-height 2200 --max-weight 2500` gives 120. Three upright layers of 14 under seven layers of 12 on their side hold 126, and each of those layers is at most two blocks.
- **A gap past the deck's edge can be drawn like a carton,** since only bare deck is dotted. With `--carton 447x73x216 --weight 1 --crush 10.7 --pallet 1165x1165 --max-height 1650 --max-weight 1500 --overhang 200 --support 0`, layer 3 has 67 cartons and 68 blank boxes. The table is right. No other job's drawings showed this.
