#!/usr/bin/env python3
# Runs the built program on shares that are each at their upper limit, with one total over all of
# them and one for each plant. It compares the CPU time with that for the plants' totals alone.
import random
from decimal import Decimal
import program

FIELDS = "record r width=8\nnumber s 1-4\nnumber hi 5-8\nlimits s hi\n"
MOST_SLOWDOWN = 20


def shares_model(plants, units):
    rng, rows = random.Random(1), ["plant,s,hi\n"]
    for plant in range(plants):
        weights = [rng.uniform(1, 20) for _ in range(units)]
        rows += [f"{plant},{share},{share}\n" for share in (weight / sum(weights) for weight in weights)]
    return "".join(rows)


def run(sums, model, most_cpu_seconds=100):
    return program.run(FIELDS + "\n".join(sums), model, "--top", "0", most_cpu_seconds=most_cpu_seconds)


def check_deck(deck, plants, units):
    rows = [(Decimal(line[:4]), Decimal(line[4:])) for line in deck.splitlines()]
    assert len(rows) == plants * units and all(0 < s <= hi for s, hi in rows)
    assert sum(s for s, _ in rows) == plants
    assert all(sum(hi for _, hi in rows[at : at + units]) == 1 for at in range(0, len(rows), units))


def check(plants, units, plant_total):
    model = shares_model(plants, units)
    sums = [f"sum s by=* total={plants}", f"sum hi by=plant {plant_total}"]
    usual = run(sums[1:], model).cpu_seconds
    for order in [sums, sums[::-1]]:
        done = run(order, model, MOST_SLOWDOWN * usual)
        assert done.code == 0, order
        check_deck(done.deck, plants, units)


check(16_000, 4, "total=1")
check(3000, 40, "")

# The plants have no room for this total, and it only finds that out from one plant in each round.
model = "plant,s,hi\n" + "".join(f"{plant},0.6,0.6\n{plant},0.4,0.4\n" for plant in range(30_000))
usual = run(["sum hi by=plant total=1"], model).cpu_seconds
assert run(["sum hi by=plant total=1", "sum s by=* total=30000.001"], model, 5 * MOST_SLOWDOWN * usual).code == 1
