# Reviews

## 2027-01-06, at a99aba9

### What was tried
- About 4,500 random jobs, in mm, in inches and with tiny and huge sizes, against a separate check in exact fractions. It covered every safety rule, the plain grid's count, swapped sides, retyped ways, the slide and its figures, and that the table agrees with the JSON. No load was unsafe, and no figure was wrong.
- About 11,000 more with `--center`. Where the slide stopped short, random diagonal moves found no room that it had missed.
- About 1,600 jobs run again with one limit loosened, which found the bug below.
- About 400 jobs of extreme shapes, the largest numbers, and a million cartons and one more. None panicked.
- Odd numbers, repeated and misspelled options, and a full or closed output.

### Bugs
**1. Allowing more overhang can lose dozens of cartons.** The load is still safe, and no smaller than the plain grid.

    tmp/main --carton 129x238x126 --weight 2 --crush 100 --pallet 1200x1000 \
      --max-height 1800 --max-weight 2000 --overhang 120

- Right answer: at least 657. With `--overhang 110` the program finds 658, and that load keeps every rule at 120 too. README.md and NOTES.md say that a looser limit may find "a carton fewer".
- What it did: `619 cartons in 14 layers`, which is 39 fewer, or 6%.

Two more, where the larger load was also checked against the looser job:
- `--carton 135x73x319 --weight 1 --crush 100 --pallet 1200x1000 --max-height 1800 --max-weight 1000` holds 669 with `--overhang 50`, and 657 with `--overhang 75`.
- `--carton 145x318x413 --weight 2 --crush 8 --side-crush 1 --pallet 1200x800 --max-height 1800 --max-weight 1000 --support 60` holds 113 with `--overhang 100`, and 106 with `--overhang 140`.

Five of the 1,600 jobs lost more than one carton, each of them when the overhang was raised.

### Known gaps, for the owner to decide
README.md or NOTES.md names each of these, so they aren't counted as bugs.
- **Tipping isn't checked, and `--center` can cause it.** With `--carton 600x400x1000 --weight 10 --crush 100 --pallet 1200x1000 --max-height 1800 --max-weight 1000 --overhang 300 --support 30`, no carton's center is past the deck's edge. Adding `--center` puts the centers of cartons 1 and 2 past it by 22.222, with nothing on top of them, so they'd fall off. The report gives no warning. With `--carton 310x260x1000 --pallet 1200x800` and no `--center`, 11 of the 19 would fall.
- **Centering can stop far short, and still exits with 0.** `--carton 599x694x366 --weight 16 --crush 47 --pallet 1200x1000 --max-height 1800 --max-weight 1000 --overhang 100 --center` gives `Off center     x 75.682, y -99.273 (moved x -6, y 1)`. This is the open question in NOTES.md.
- **A job that isn't refused can take gigabytes.** `--carton 1000x1x1 --weight 0.001 --crush 1000 --pallet 1x1 --max-height 100000 --max-weight 10000000 --overhang 2000 --support 0` reached 7 GB in 3 seconds, and was stopped. No real pallet is like that.
- **Very thin cartons can take minutes.** `--carton 600x0.11x20 --weight 0.002 --crush 0.051 --pallet 1200x1000 --max-height 1800 --max-weight 10000` was stopped after 130 seconds. A smaller job with cartons 0.5 thick took 4.
