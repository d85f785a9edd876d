# Reviews

## 2027-01-07: after `round=up` and `round=down`

I read the code, and tried the built program on:
- 260,000 small random models with limits, `round` and one to three sums. Those with one sum were
  judged by a list of every spelling. The rest were run again with sums reordered or left out.
- 16 layouts of 99,000 records with sums that share limits. They took 3 to 61 seconds.
- Odd CSV files and maps, names with control characters, links, pipes, closed outputs, and six runs
  at once on one map.

Nothing panicked, no run lost another's rows, and no undeclared total refused a model. I didn't try
a crash during a save, or exponent forms in the random models.

### Bugs
**1. With `--out /dev/stdout > deck.dat`, the report ends up in the deck, and the exit is 0.**

    record r width=4        x
    number x 1-4            133.92

    narrow l.layout m.csv --out /dev/stdout > deck.dat

Either deck.dat should hold just `134.`, or the output should be refused with 2, as it is when
standard output is a pipe. Every record has to have its declared width (SPEC.md, and rule 1).

Instead, `134.` is followed by the report's four lines, beginning "Wrote and read back 1 record",
which the old program would read as records. There's no warning. With `>> deck.dat`, the exit is 3,
but the new record has been added to the previous deck.

**2. An undeclared total puts a `round=down` value on its wrong side.**

    record gen width=8              plant,pmin,pmax
    number pmin 1-4 round=up        A,33.46,33.46
    number pmax 5-8 round=down      B,33.27,50
    limits pmin pmax                B,33.27,50
    sum pmin by=* total=100
    sum pmax by=plant

The first record should be `33.433.4`, as it is without the last `sum` line, with a warning for
plant A's total. README.md says that an undeclared total gives way to `round`, and NOTES.md that it
"gives way rather than put one more value on the wrong side".

Instead, it's `33.433.5`. So `pmax` can't be reached, and its warning says "couldn't be rounded
down", though it could. About 400 of 50,000 crowded random models had more values on the wrong side
with their undeclared sums than without. Each of those also had a declared total.

**3. A move that makes up a total is reported as a move for limits.**

    record gen width=14             pmin,p,pmax
    number pmin 1-4                 598.99,598.99,700
    number p 5-10                   10,133.67,133.67
    number pmax 11-14 round=down    10,133.67,133.67
    limits pmin p pmax              10,133.67,133.67
    sum p by=* total=1000

The first `p` is written as 601, which is right. Its note should be "moved to keep its group's
total", since its limits are 599 and 700, and only the total takes it to 601.

Instead, the note is "moved to keep its limits in order", which sends the analyst to the wrong line
of the layout. It happens without `round` too: in a fleet of 5,956 units, the worst loss had that
note, for a `p` of 697.691 that was written as 723.14, between limits of 698 and 789.

### For the owner to decide
README.md or NOTES.md allows each of these, but they could hurt.
- **A declared total can put many units' rounding on one unit, with no warning.** Take `limits p
  pmax`, a four-column `pmax` with `round=down`, and `sum p by=* total=13890`. If 100 units have a
  `p` and `pmax` of 133.9, and one has a `p` of 500 and a `pmax` of 900, that `p` is written as 590.
  Only the report shows it. Should the difference be spread, or a large move be warned of?
- **A limit can nearly double with no warning.** With `lo` in three columns and `hi` in seven,
  0.0051 and 0.0052 are both written as 0.01. A change is only warned of for its size above 100%.
- **The order of `sum` lines can decide whether a model is refused.** Take `a` in three columns, `b`
  in four, `c` in four with `implied=2`, and `limits a b c`. Give each a `sum` with `by=* total=21.5
  within=0.1`. The rows 16.756,16.776,16.776 and 4.701,4.721,4.721 are fitted if the sums are in the
  order a, b, c, and refused for c, b, a. The message doesn't suggest another order.
- **A declared total sometimes crosses a `round` that it could keep,** though NOTES.md says that it
  keeps every side "if it can". With `a` (`round=down`) and `b` in three columns each, and `sum a b
  by=* total=10`, the rows 0.0413,1.1608 and 7.6103,1.1876 get an `a` of 0.1, with a warning. The
  values .04, .96, 7.6 and 1.4 would do. It happened in 7 of 150,000 random models.
