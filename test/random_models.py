#!/usr/bin/env python3
# Runs the built program on random layouts and models, and judges the deck and the report with a
# Fortran reader and exact fractions that share nothing with the program.
import bisect, random, re
from fractions import Fraction
import program
from fortran import FORMS, Field, every_value, read, record_text, split_line

RULES = ["limits low share high", "sum share by=plant total=100", "sum load by=plant"]


def random_field(rng, width):
    point = rng.choice(["optional", "optional", "required", "never"])
    forms = tuple(rng.sample(sorted(FORMS), rng.randrange(3)))
    return Field(width, rng.randrange(width - 2), point, rng.random() < 0.3, forms)


def random_rows(rng):
    rows = []
    for plant in range(12):
        weights = [rng.random() ** rng.choice([1, 1, 9]) for _ in range(rng.randint(1, 7))]
        for weight in weights:
            share = 100 * weight / sum(weights)
            low, high = share * (1 - rng.random() ** 9), share * (1 + rng.random() ** 9)
            free = rng.uniform(-9, 9) * 10 ** -rng.randrange(9)
            rows.append(dict(plant=plant, free=free, low=low, share=share, high=high, load=rng.uniform(1, 90)))
    rng.shuffle(rows)
    return [{name: repr(value) for name, value in row.items()} for row in rows]


def check(seed):
    rng = random.Random(seed)
    fields = {name: random_field(rng, rng.randint(5, 8)) for name in ["low", "share", "high", "load"]}
    fields["free"] = random_field(rng, 4 if seed % 8 == 0 else 3)
    rows = random_rows(rng)
    model = "\n".join(",".join(row) for row in [rows[0]] + [row.values() for row in rows])
    run = program.fit(record_text("r", fields, RULES, blanks=1), model)

    lines = run.deck.splitlines()
    assert len(lines) == len(rows)
    shares, drifts, worst, changed = {}, {}, {}, 0
    for number, (row, line) in enumerate(zip(rows, lines), 1):
        texts, rest = split_line(fields, line)
        found = {name: read(field, texts[name]) for name, field in fields.items()}
        assert rest == " "

        given = {name: Fraction(row[name]) for name in fields}
        for name in fields:
            assert found[name] * given[name] > 0 or found[name] == given[name] == 0
            if found[name] != given[name]:
                changed += 1
                worst[number] = max(worst.get(number, 0), abs(found[name] / given[name] - 1))
        assert found["low"] <= found["share"] <= found["high"]

        values = every_value(fields["free"])
        at = bisect.bisect(values, given["free"])
        nearby = [value for value in values[max(at - 2, 0) : at + 2] if value * given["free"] > 0]
        assert abs(found["free"] - given["free"]) == min(abs(value - given["free"]) for value in nearby)
        shares[row["plant"]] = shares.get(row["plant"], 0) + found["share"]
        drifts[row["plant"]] = drifts.get(row["plant"], 0) + found["load"] - given["load"]

    assert set(shares.values()) == {100}
    assert all(abs(drift) <= Fraction(1, 2) for drift in drifts.values())
    assert f" {changed} numbers changed, in {len(worst)} records." in run.stdout
    ranked = [int(line) for line in re.findall(r"^ *\d+ +(\d+)  r ", run.stdout, re.M)]
    assert sorted(ranked) == sorted(worst)
    assert all(worst[a] >= worst[b] * (1 - Fraction(1, 10**10)) for a, b in zip(ranked, ranked[1:]))


list(program.try_seeds(check, 120))
