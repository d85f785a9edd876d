#!/usr/bin/env python3
# Runs the built program on shares that are each at their upper limit, with one total over all of
# them and one for each plant. It compares the CPU time with that for the plants' totals alone.
import os, random, resource, subprocess
from decimal import Decimal

FIELDS = "record r width=8\nnumber s 1-4\nnumber hi 5-8\nlimits s hi\n"
MOST_SLOWDOWN = 20


def write_model(plants, units):
    rng = random.Random(1)
    with open("model", "w") as out:
        out.write("plant,s,hi\n")
        for plant in range(plants):
            weights = [rng.uniform(1, 20) for _ in range(units)]
            out.writelines(f"{plant},{share},{share}\n" for share in (weight / sum(weights) for weight in weights))


def children_seconds():
    usage = resource.getrusage(resource.RUSAGE_CHILDREN)
    return usage.ru_utime + usage.ru_stime


def run(sums, most_seconds=100):
    """Returns the exit code and the CPU time."""
    with open("layout", "w") as out:
        out.write(FIELDS + "\n".join(sums))
    before, limit = children_seconds(), (int(most_seconds) + 1,) * 2
    command = [os.environ["PROGRAM"], "layout", "model", "-o", "deck", "--top", "0"]
    done = subprocess.run(command, capture_output=True, preexec_fn=lambda: resource.setrlimit(resource.RLIMIT_CPU, limit))
    assert done.returncode >= 0, f"{sums} took over {most_seconds:.0f} s"
    return done.returncode, children_seconds() - before


def check_deck(plants, units):
    rows = [(Decimal(line[:4]), Decimal(line[4:])) for line in open("deck").read().splitlines()]
    assert len(rows) == plants * units and all(0 < s <= hi for s, hi in rows)
    assert sum(s for s, _ in rows) == plants
    assert all(sum(hi for _, hi in rows[at : at + units]) == 1 for at in range(0, len(rows), units))


def check(plants, units, plant_total):
    write_model(plants, units)
    sums = [f"sum s by=* total={plants}", f"sum hi by=plant {plant_total}"]
    _, usual = run(sums[1:])
    for order in [sums, sums[::-1]]:
        assert run(order, MOST_SLOWDOWN * usual)[0] == 0, order
        check_deck(plants, units)


check(16_000, 4, "total=1")
check(3000, 40, "")

# The plants have no room for this total, and it only finds that out from one plant in each round.
with open("model", "w") as out:
    out.write("plant,s,hi\n" + "".join(f"{plant},0.6,0.6\n{plant},0.4,0.4\n" for plant in range(30_000)))
_, usual = run(["sum hi by=plant total=1"])
assert run(["sum hi by=plant total=1", "sum s by=* total=30000.001"], 5 * MOST_SLOWDOWN * usual)[0] == 1
