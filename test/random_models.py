#!/usr/bin/env python3
# Runs the built program on random layouts and models, and judges the deck and the report with a
# Fortran reader and exact fractions that share nothing with the program.
import bisect, functools, itertools, random, re
from fractions import Fraction
import program

FORMS = {"En": r"E([+-]?\d{1,3})", "D+n": r"D([+-]\d{1,3})", "+n": r"([+-]\d{1,3})", "Enn": r"E([+-]?\d\d)"}


def read(field, text):
    """Returns the value of a spelling, or None if it's illegal."""
    _, implied, point, leading_zero, forms = field
    sign, whole, dot, fraction, rest = re.fullmatch(r" *([+-]?)(\d*)(\.?)(\d*)(.*)", text).groups()
    exponents = [re.fullmatch(FORMS[form], rest) for form in forms]
    if not whole + fraction or (rest and not any(exponents)):
        return None
    if point == ("never" if dot else "required") or (leading_zero and dot and not whole):
        return None
    exponent = next((int(found[1]) for found in exponents if found), 0)
    return int(sign + whole + fraction) * Fraction(10) ** (exponent - (len(fraction) if dot else implied))


@functools.lru_cache(None)
def every_value(field):
    texts = ("".join(text) for text in itertools.product(" 0123456789.+-ED", repeat=field[0]))
    return sorted({read(field, text) for text in texts} - {None})


def random_field(rng, width):
    point = rng.choice(["optional", "optional", "required", "never"])
    forms = tuple(rng.sample(sorted(FORMS), rng.randrange(3)))
    return (width, rng.randrange(width - 2), point, rng.random() < 0.3, forms)


def layout_text(fields):
    lines, start = [f"record r width={sum(field[0] for field in fields.values()) + 1}"], 1
    for name, (width, implied, point, leading_zero, forms) in fields.items():
        options = " leading-zero" * leading_zero + (f" exponent={','.join(forms)}" if forms else "")
        lines.append(f"number {name} {start}-{start + width - 1} implied={implied} point={point}{options}")
        start += width
    return "\n".join(lines + ["limits low share high", "sum share by=plant total=100", "sum load by=plant"])


def random_rows(rng):
    rows = []
    for plant in range(12):
        weights = [rng.random() ** rng.choice([1, 1, 9]) for _ in range(rng.randint(1, 7))]
        for weight in weights:
            share = 100 * weight / sum(weights)
            low, high = share * (1 - rng.random() ** 9), share * (1 + rng.random() ** 9)
            free = rng.uniform(-9, 9) * 10 ** -rng.randrange(9)
            rows.append(dict(plant=plant, free=free, low=low, share=share, high=high, load=rng.uniform(1, 90)))
    rng.shuffle(rows)
    return [{name: repr(value) for name, value in row.items()} for row in rows]


def check(seed):
    rng = random.Random(seed)
    fields = {name: random_field(rng, rng.randint(5, 8)) for name in ["low", "share", "high", "load"]}
    fields["free"] = random_field(rng, 4 if seed % 8 == 0 else 3)
    rows = random_rows(rng)
    run = program.fit(layout_text(fields), "\n".join(",".join(row) for row in [rows[0]] + [row.values() for row in rows]))

    lines = run.deck.splitlines()
    assert len(lines) == len(rows)
    shares, drifts, worst, changed = {}, {}, {}, 0
    for number, (row, line) in enumerate(zip(rows, lines), 1):
        found = {}
        for name, field in fields.items():
            found[name], line = read(field, line[: field[0]]), line[field[0] :]
        assert line == " "

        given = {name: Fraction(row[name]) for name in fields}
        for name in fields:
            assert found[name] * given[name] > 0 or found[name] == given[name] == 0
            if found[name] != given[name]:
                changed += 1
                worst[number] = max(worst.get(number, 0), abs(found[name] / given[name] - 1))
        assert found["low"] <= found["share"] <= found["high"]

        values = every_value(fields["free"])
        at = bisect.bisect(values, given["free"])
        nearby = [value for value in values[max(at - 2, 0) : at + 2] if value * given["free"] > 0]
        assert abs(found["free"] - given["free"]) == min(abs(value - given["free"]) for value in nearby)
        shares[row["plant"]] = shares.get(row["plant"], 0) + found["share"]
        drifts[row["plant"]] = drifts.get(row["plant"], 0) + found["load"] - given["load"]

    assert set(shares.values()) == {100}
    assert all(abs(drift) <= Fraction(1, 2) for drift in drifts.values())
    assert f" {changed} numbers changed, in {len(worst)} records." in run.stdout
    ranked = [int(line) for line in re.findall(r"^ *\d+ +(\d+)  r ", run.stdout, re.M)]
    assert sorted(ranked) == sorted(worst)
    assert all(worst[a] >= worst[b] * (1 - Fraction(1, 10**10)) for a, b in zip(ranked, ranked[1:]))


if __name__ == "__main__":
    list(program.try_seeds(check, 120))
