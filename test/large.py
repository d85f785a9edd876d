#!/usr/bin/env python3
# Runs the built program on a continent's worth of records, all in one group, and on the widest field
# and the most extreme values that it accepts.
import random, re
from decimal import Decimal
import program

rng = random.Random(1)
rows = ["id,pmin,p,pmax,x"]
for number in range(100_000):
    p = 10 ** rng.uniform(-2, 3)
    rows.append(f"{number},{p * rng.random()},{p},{p * (1 + rng.random() ** 9)},{10 ** rng.uniform(-9, 1)}")

layout = """
record gen width=80
  integer id 1-5
  number pmin 6-9
  number p 10-15 point=required
  number pmax 16-19
  number x 20-25 implied=5 exponent=En,+n
  limits pmin p pmax
  sum p by=*
"""
lines = program.fit(layout, "\n".join(rows)).deck.splitlines()
assert len(lines) == 100_000 and all(len(line) == 80 for line in lines)
assert all(0 < Decimal(line[5:9]) <= Decimal(line[9:15]) <= Decimal(line[15:19]) for line in lines)
drift = sum(Decimal(line[9:15]) for line in lines) - sum(Decimal(row.split(",")[2]) for row in rows[1:])
assert abs(drift) <= Decimal("0.005")  # The coarsest step is that of 999.99.

# No pmax is out of reach and no pmin too low, unless there's no spelling between the two.
run = program.fit(layout.replace("6-9", "6-9 round=up").replace("16-19", "16-19 round=down"), "\n".join(rows))
wrong_sides = []
for number, (row, line) in enumerate(zip(rows[1:], run.deck.splitlines(), strict=True), 2):
    (_, pmin, _, pmax, _), low, high = row.split(","), Decimal(line[5:9]), Decimal(line[15:19])
    assert 0 < low <= Decimal(line[9:15]) <= high
    wrong = ["pmin"] * (low < Decimal(pmin)) + ["pmax"] * (high > Decimal(pmax))
    assert not wrong or (len(wrong) == 1 and low == high)
    wrong_sides += [(str(number), name) for name in wrong]
assert re.findall(r"model:(\d+): (\w+): .*couldn't be rounded", run.stderr) == wrong_sides != []

layout = "record r width=32760\nnumber x 1-32760 exponent=En\nsum x by=*"
values = ["9.9e999", "1e-999", "0." + "3" * 40_000]
lines = program.fit(layout, "\n".join(["x"] + values)).deck.splitlines()
assert [len(line) for line in lines] == [32760] * 3
assert Decimal(lines[0]) == Decimal("9.9e999") and lines[2] == "." + "3" * 32759
assert Decimal(lines[1]) == Decimal("1e-999")

# The tiny values have to give up a thousand places before they can make up the total.
layout = "record r width=7\nnumber x 1-7 point=required exponent=En\nsum x by=* total=1000"
lines = program.fit(layout, "x\n1e-999" + "\n0.9999994\n1.0000006" * 500).deck.splitlines()
assert sum(map(Decimal, lines)) == 1000 and all(Decimal(line) > 0 for line in lines)
