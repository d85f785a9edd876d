# Reviews

## 2027-01-07: after `round=up` and `round=down`

I read the code, and tried the built program on:
- 260,000 small random models with limits, `round` and one to three sums. Those with one sum were
  judged by a list of every spelling. The rest were run again with sums reordered or left out.
- 16 layouts of 99,000 records with sums that share limits. They took 3 to 61 seconds.
- Odd CSV files and maps, names with control characters, links, pipes, closed outputs, and six runs
  at once on one map.

Nothing panicked, no run lost another's rows, and no undeclared total refused a model. I didn't try
a crash during a save, or exponent forms in the random models.

### Bugs
**1. With `--out /dev/stdout > deck.dat`, the report ends up in the deck, and the exit is 0.**

    record r width=4        x
    number x 1-4            133.92

    narrow l.layout m.csv --out /dev/stdout > deck.dat

Either deck.dat should hold just `134.`, or the output should be refused with 2, as it is when
standard output is a pipe. Every record has to have its declared width (SPEC.md, and rule 1).

Instead, `134.` is followed by the report's four lines, beginning "Wrote and read back 1 record",
which the old program would read as records. There's no warning. With `>> deck.dat`, the exit is 3,
but the new record has been added to the previous deck.

**2. An undeclared total puts a `round=down` value on its wrong side.**

    record gen width=8              plant,pmin,pmax
    number pmin 1-4 round=up        A,33.46,33.46
    number pmax 5-8 round=down      B,33.27,50
    limits pmin pmax                B,33.27,50
    sum pmin by=* total=100
    sum pmax by=plant

The first record should be `33.433.4`, as it is without the last `sum` line, with a warning for
plant A's total. README.md says that an undeclared total gives way to `round`, and NOTES.md that it
"gives way rather than put one more value on the wrong side".

Instead, it's `33.433.5`. So `pmax` can't be reached, and its warning says "couldn't be rounded
down", though it could. About 400 of 50,000 crowded random models had more values on the wrong side
with their undeclared sums than without. Each of those also had a declared total.

**3. A move that makes up a total is reported as a move for limits.**

    record gen width=14             pmin,p,pmax
    number pmin 1-4                 598.99,598.99,700
    number p 5-10                   10,133.67,133.67
    number pmax 11-14 round=down    10,133.67,133.67
    limits pmin p pmax              10,133.67,133.67
    sum p by=* total=1000

The first `p` is written as 601, which is right. Its note should be "moved to keep its group's
total", since its limits are 599 and 700, and only the total takes it to 601.

Instead, the note is "moved to keep its limits in order", which sends the analyst to the wrong line
of the layout. It happens without `round` too: in a fleet of 5,956 units, the worst loss had that
note, for a `p` of 697.691 that was written as 723.14, between limits of 698 and 789.

### For the owner to decide
README.md or NOTES.md allows each of these, but they could hurt.
- **A declared total can put many units' rounding on one unit, with no warning.** Take `limits p
  pmax`, a four-column `pmax` with `round=down`, and `sum p by=* total=13890`. If 100 units have a
  `p` and `pmax` of 133.9, and one has a `p` of 500 and a `pmax` of 900, that `p` is written as 590.
  Only the report shows it. Should the difference be spread, or a large move be warned of?
- **A limit can nearly double with no warning.** With `lo` in three columns and `hi` in seven,
  0.0051 and 0.0052 are both written as 0.01. A change is only warned of for its size above 100%.
- **The order of `sum` lines can decide whether a model is refused.** Take `a` in three columns, `b`
  in four, `c` in four with `implied=2`, and `limits a b c`. Give each a `sum` with `by=* total=21.5
  within=0.1`. The rows 16.756,16.776,16.776 and 4.701,4.721,4.721 are fitted if the sums are in the
  order a, b, c, and refused for c, b, a. The message doesn't suggest another order.
- **A declared total sometimes crosses a `round` that it could keep,** though NOTES.md says that it
  keeps every side "if it can". With `a` (`round=down`) and `b` in three columns each, and `sum a b
  by=* total=10`, the rows 0.0413,1.1608 and 7.6103,1.1876 get an `a` of 0.1, with a warning. The
  values .04, .96, 7.6 and 1.4 would do. It happened in 7 of 150,000 random models.

## 2027-01-07: a second look, where the first didn't

The code is as it was, so the three bugs above are still open. I read it, and tried the built
program on:
- 207,000 small random models with exponent forms, limits, `round` and at most one sum. The 154,000
  that got a deck were judged by a list of every spelling, and no fault was found. Three others were
  refused though their declared total could be met, which README.md allows.
- 300 runs that were sent a signal at a random moment late in the run, and saves that hit a limit on
  file size. The deck and the map were each old or new, and no new deck had an old map.
- 7,500 runs, three to a map, with names full of quotes, commas, line breaks and odd Unicode. No
  name was written two ways, and no map was refused.
- Ties between members, two declared totals that share limits, 100,000 shares of all sizes, chains
  of 48 limits, and records of 8,760 fields.

Nothing panicked. I didn't try a power cut, or a disk that's really full.

### Bugs
**1. A declared total distorts a small member, where the largest could take it at the same cost.**

    record r width=12           a,b
    number a 1-8                99.98,0.01
    number b 9-12               99.99,0.02
    sum a b total=100

`a` should be written as 99.99 and 99.98, and `b` should stay. NOTES.md says "Where it costs the
same, the largest member of a group takes up the difference". That's what happens if both fields
have six columns.

Instead, `a` stays, and `b` is written as 0.02 and 0.01. So it's doubled and halved, with exit 0 and
no warning, to spare `a` a change of 0.01%. With `allow-zero` on `b`, the row 100,0.01 loses its `b`
altogether, with a warning.

The model's own total needn't be off. Make the record 16 wide, and add `number c 13-16 round=down`
to it and to the sum. The row 79.81,0.1,20.09 then gets a `b` of 0.19, where an `a` of 79.9 would do.

**2. Two declared totals that share limits take three minutes, where a second would do.**

    record r width=8            import random
    number s 1-4                random.seed(1); print("plant,s,hi")
    number hi 5-8               for plant in range(16000):
    limits s hi                     w = [random.uniform(1, 20) for _ in range(4)]
    sum s by=* total=16000          for x in w: print(plant, x / sum(w), x / sum(w), sep=",")
    sum hi by=plant total=1

The Python prints a model of 64,000 shares, each at its upper limit. It should take seconds: with
the two `sum` lines swapped, the very same deck is written in 1.2 seconds. README.md's worst case is
a minute and a half for 100,000 records.

Instead, it takes 183 seconds. With 2,000, 4,000 and 8,000 plants, and the total to match, it took
6, 16 and 58 seconds.

**3. Two of NOTES.md's other rules for ties aren't kept.** Neither costs any accuracy.
- With `number a 1-4 implied=4` and `sum a by=* total=1`, take the rows 0.4, 0.4 and 0.2001. Of equal
  members, the first should take up the difference, as it does if the last row is 0.1999. Instead,
  the second is written as 0.3999.
- With `number a 1-6 implied=5 exponent=En`, 1e-12 should be `1.E-12`, since a written point is the
  first choice. Instead, it's `1E-7`, which relies on the implied point.

### For the owner to decide
- **A declared total can raise a unit's `pmax` while other units have room, with no warning.** Take
  `p` in six columns, `pmax` in four, `limits p pmax` and `sum p by=* total=50000`. One unit has a
  `p` and `pmax` of 1300, and 100 have a `p` of 486.95 and a `pmax` of 900. That's within the default
  0.01% of the total. The first unit's `p` and `pmax` are both written as 1305, so the deck has
  capacity that doesn't exist. NOTES.md lets limits move to make room for a sum, but no rule needs
  this one to: with `round=down` on `pmax`, it stays. Should a total leave limits alone where it can?
