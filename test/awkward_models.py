#!/usr/bin/env python3
# Runs the built program on what random_models.py leaves out: two kinds of record, negative, zero and
# empty members, allow-zero, allow-clamp, round and refusals. It judges each warning, and takes a
# field's steps from a list of all its spellings.
import bisect, collections, functools, random, re
from fractions import Fraction
import program
from fortran import Field, every_value, read, record_text, split_line

FIELDS = [
    Field(width=3, implied=0, point="optional", leading_zero=False, forms=()),
    Field(width=3, implied=1, point="never", leading_zero=False, forms=()),
    Field(width=4, implied=0, point="required", leading_zero=True, forms=()),
    Field(width=4, implied=2, point="optional", leading_zero=False, forms=("En",)),
    Field(width=4, implied=0, point="optional", leading_zero=False, forms=("+n",)),
    Field(width=4, implied=3, point="optional", leading_zero=True, forms=("D+n", "Enn")),
]

# Each is a chain of limits, and sums with their fields, their keys and their declared total.
RULES = [
    ("abc", [("b", "key", None)]),
    ("ab", [("ac", None, None), ("b", "*", None)]),
    ("bc", [("ab", "key", 0)]),
    ("abc", [("c", "key", None), ("a", "key", 5)]),
]
NAMES = "abcd"

# The sign of the error that each option allows.
SIDES = {0: "", 1: " round=up", -1: " round=down"}


def last_place(value):
    place = 0
    while value.denominator != 1:
        value, place = value * 10, place - 1
    while value % 10 == 0:
        value, place = value / 10, place + 1
    return place


@functools.lru_cache(None)
def step_from(field, power):
    """Returns the finest step among the values at or beyond a signed power of ten, if there are any."""
    places = [last_place(value) for value in every_value(field) if value / power >= 1]
    return Fraction(10) ** min(places) if places else None


def step(field, value):
    power = Fraction(10) ** 9
    while power > abs(value):
        power /= 10
    return step_from(field, power if value > 0 else -power)


def kind_text(kind, fields, may_vanish, rules, sides):
    chain, sums = rules
    lines = ["limits " + " ".join(chain)]
    for members, by, total in sums:
        words = (f" by={by}" if by else "") + ("" if total is None else f" total={total} within=1e9")
        lines.append(f"sum {' '.join(members)}{words}")
    options = lambda name: " allow-zero" * (name in may_vanish) + " allow-clamp" * (name == "d") + SIDES[sides[name]]
    return record_text(kind, fields, lines, options)


def random_cell(rng, largest):
    if rng.random() < 0.1:
        return rng.choice(["", "0"])
    return f"{rng.randint(-400, 999)}e{rng.randint(-7, largest)}"


def check_cost(field, name, chain, given, found):
    """A member that's off by over 1% has no spelling between it and its model value, or a limit."""
    before, after = given[name], found[name]
    if abs(after - before) * 100 <= abs(before):
        return
    values, (lower, _, upper) = every_value(field), chain.partition(name) if name in chain else ("", "", "")
    if after > before:
        assert after == values[bisect.bisect_left(values, max([before] + [found[each] for each in lower]))]
    else:
        assert after == values[bisect.bisect_right(values, min([before] + [found[each] for each in upper])) - 1]


def check_rounded(field, may_vanish, side, before, after):
    """A value with no limits or sum gets the closest spelling on its side, or else the closest."""
    values = every_value(field)
    at = bisect.bisect(values, before)
    allowed = [value for value in values[max(at - 2, 0) : at + 2] if value * before > 0 or (value == 0 and may_vanish)]
    assert after == min(allowed, key=lambda value: ((value - before) * side < 0, abs(value - before), -abs(value)))


def check(seed, options=(0,)):
    """Returns whether a deck was written. Each field's side is one of the options."""
    rng = random.Random(seed)
    kinds = {
        name: ({each: rng.choice(FIELDS) for each in NAMES}, rng.sample(NAMES, rng.randrange(5)), rng.choice(RULES))
        for name in ["p", "q"]
    }
    rows = []
    for _ in range(rng.randint(1, 8)):
        cells = sorted((random_cell(rng, -2) for _ in "abc"), key=lambda cell: Fraction(cell or 0))
        rows.append([rng.choice("pq"), rng.choice("xy"), *cells, random_cell(rng, 3)])
    sides = {name: {each: rng.choice(options) for each in NAMES} for name in kinds}
    layout = "".join(kind_text(name, *kind, sides[name]) for name, kind in kinds.items())
    run = program.run(layout, "\n".join(["record,key,a,b,c,d"] + [",".join(row) for row in rows]), "--top", "0")
    if run.code == 1:
        assert run.deck == program.EARLIER_DECK and "no spellings" in run.stderr, run.stderr
        assert set(re.findall(r"add up to (\S+),", run.stderr)) <= {"0", "5"}, run.stderr
        return False

    assert run.code == 0, run.stderr
    assert len(run.deck.splitlines()) == len(rows)
    groups, first_lines, warnings, unrounded = collections.defaultdict(list), {}, [], []
    for number, ((kind, key, *cells), line) in enumerate(zip(rows, run.deck.splitlines()), 2):
        fields, may_vanish, (chain, sums) = kinds[kind]
        assert len(line) == sum(field.width for field in fields.values())
        texts, _ = split_line(fields, line)
        given, found = {}, {}
        for (name, field), cell in zip(fields.items(), cells):
            assert texts[name].isspace() == (cell == "")
            before, after = Fraction(cell or 0), read(field, texts[name]) if cell else 0
            assert before * after > 0 or (after == 0 and (before == 0 or name in may_vanish))
            side = sides[kind][name]
            is_wrong = (after - before) * side < 0
            if before != 0 and (after == 0 or abs(after - before) > abs(before) or not step(field, before) or is_wrong):
                warnings.append((number, name, before, after))
            if is_wrong and after != 0 and step(field, before):
                unrounded.append((str(number), name, "up" if side > 0 else "down"))
            if before != 0 and name == "d":
                check_rounded(field, name in may_vanish, side, before, after)
            given[name], found[name] = before, after

        assert [found[name] for name in chain] == sorted(found[name] for name in chain)
        for members, by, total in sums:
            label = " + ".join(members) + {None: "", "*": f" for every {kind}", "key": f" for key `{key}`"}[by]
            group = (kind, label, total, None if by else number)
            first_lines.setdefault(group, number)
            groups[group] += [(fields[name], given[name], found[name]) for name in members]
            for name in members if total is None else []:
                check_cost(fields[name], name, chain, given, found)

    for group, members in groups.items():
        _, label, total, _ = group
        written = sum(after for _, _, after in members)
        if total is None:
            coarsest = max((step(field, before) for field, before, _ in members if before), default=0)
            wanted = sum(before for _, before, _ in members)
            if abs(written - wanted) * 2 > coarsest:
                warnings.append((first_lines[group], label, wanted, written))
        else:
            assert written == total

    told = re.findall(r"^narrow: warning: model:(\d+): (.+): (?:total )?(\S+) is written as (\S+)(?: \(.+\))?$", run.stderr, re.M)
    assert [int(at) for at, *_ in told] == sorted(int(at) for at, *_ in told)
    assert len(told) == len(run.stderr.splitlines())
    assert sorted((int(at), name, Fraction(a), Fraction(b)) for at, name, a, b in told) == sorted(warnings)
    assert sorted(re.findall(r"model:(\d+): (.): .* \(couldn't be rounded (\w+)\)", run.stderr)) == sorted(unrounded)
    return True


# Many of the declared totals are out of reach, but a program that refused more shouldn't pass.
written = list(program.try_seeds(check, 1000))
assert sum(written) >= 0.56 * len(written), sum(written)

# The same models, with `round` on most fields. That gets none of them refused.
rounded = list(program.try_seeds(lambda seed: check(seed, list(SIDES)), 1000))
refused = [seed for seed, (before, after) in enumerate(zip(written, rounded)) if before and not after]
assert not refused, refused
