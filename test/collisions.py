#!/usr/bin/env python3
# Runs the built program on large models whose totals collide, and judges the warnings by the deck.
import collections, random, re
from decimal import Decimal
import program

FIELDS = "record gen width=14\nnumber pmin 1-4\nnumber p 5-10\nnumber pmax 11-14\nlimits pmin p pmax\n"


def missed_totals(sums, plants):
    """Each plant is a list of its units' p and pmax. Returns the groups that miss their totals."""
    rows = [(plant, Decimal(f"{p:.6f}"), Decimal(f"{top:.6f}")) for plant, units in enumerate(plants) for p, top in units]
    layout = FIELDS + "".join(f"sum {name} by={by}\n" for name, by in sums)
    model = "plant,pmin,p,pmax\n" + "".join(f"{plant},0.5,{p},{top}\n" for plant, p, top in rows)
    run = program.fit(layout, model, "--top", "0", timeout=120)

    drifts, steps = collections.defaultdict(Decimal), collections.defaultdict(Decimal)
    for (plant, *given), line in zip(rows, run.deck.splitlines(), strict=True):
        found = [Decimal(line[4:10]), Decimal(line[10:14])]
        assert Decimal(line[:4]) == Decimal("0.5") and found[0] <= found[1]
        for name, digits, before, after in zip(["p", "pmax"], [5, 3], given, found):
            group = f"{name} for " + ("every gen" if (name, "*") in sums else f"plant `{plant}`")
            drifts[group] += after - before
            steps[group] = max(steps[group], Decimal(10) ** (before.adjusted() + 1 - digits))

    missed = sorted(group for group in drifts if 2 * abs(drifts[group]) > steps[group])
    assert sorted(re.findall(r"^narrow: warning: model:\d+: (.+): total ", run.stderr, re.M)) == missed
    return missed


def realistic(rng):
    capacities = [10 ** rng.uniform(0, 2.9) for _ in range(rng.randint(1, 5))]
    return [(top if rng.random() < 0.35 else max(top * rng.random(), 0.5), top) for top in capacities]


rng = random.Random(1)
plants = [realistic(rng) for _ in range(33_000)]
missed = missed_totals([("pmax", "plant"), ("p", "plant")], plants)
assert all(group.startswith("p for") for group in missed) and 0 < len(missed) < 0.1 * len(plants)

# A sum over every record joins the plants together, but it costs none of them its total.
few = plants[:3000]
by_plant = [("pmax", "plant"), ("p", "plant")]
assert missed_totals([("pmin", "*")] + by_plant, few) == missed_totals(by_plant, few)
assert missed_totals([("p", "*"), ("pmax", "plant")], few) == []

# Each pmax that keeps its total takes 0.4 from p, and a unit that gives way can make up for several.
lone = [[(top, top)] for top in (rng.randint(100, 900) + 0.4 for _ in range(500))]
assert missed_totals([("pmax", "plant"), ("p", "*")], lone) == ["p for every gen"]
missed = missed_totals([("p", "*"), ("pmax", "plant")], lone)
assert all(group.startswith("pmax for") for group in missed) and 0 < len(missed) < 0.1 * len(lone)
