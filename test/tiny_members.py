#!/usr/bin/env python3
# A solver leaves values such as 1e-300 where it means zero. This runs the built program on groups
# that have some, and compares its CPU time with that for the same groups with 1e-5 in their place.
import random
import program

FIELD = "record r width=7\nnumber x 1-7 exponent=En\n"
MOST_SLOWDOWN = 8


def run(sum_line, rows):
    return program.run(FIELD + sum_line, "\n".join(["key,x"] + rows), "--top", "0")


def check(name, sum_line, rows, exit_code=0):
    """Each row is a key and a value. The value is a tiny one if its exponent is below -9."""
    plain = [f"{key},{count}e{place if place >= -9 else -5}" for key, count, place in rows]
    usual = run(sum_line, plain).cpu_seconds
    tiny = run(sum_line, [f"{key},{count}e{place}" for key, count, place in rows])
    assert tiny.code == exit_code, tiny.stderr
    assert tiny.cpu_seconds <= MOST_SLOWDOWN * usual + 1, f"{name}: {tiny.cpu_seconds:.1f} s, against {usual:.1f} s"


rng = random.Random(1)
loads = [(0, rng.randint(10**9, 9 * 10**11), -9) for _ in range(10_000)]
total = round(sum(count for _, count, _ in loads) / 10**9)
check("one tiny load", f"sum x by=* total={total}", loads + [(0, 2, -308)])

NOISES = {
    "of one size": lambda: (rng.randint(1, 9), -300),
    "of any size": lambda: (rng.randint(1, 9), rng.randint(-320, -17)),
    "below zero": lambda: (-rng.randint(1, 9), rng.randint(-320, -17)),
    "of either sign": lambda: (rng.choice([-3, 7]), rng.randint(-320, -17)),
}
for name, noise in NOISES.items():
    some = loads + [(0, *noise()) for _ in range(100)]
    check(f"one group, with noise {name}", f"sum x by=* total={total}", some)
    check(f"its own total, with noise {name}", "sum x by=*", some)
    check(f"a total out of reach, with noise {name}", "sum x by=* total=1e9 within=1e9", some, exit_code=1)

    shares = []
    for plant in range(2000):
        share = rng.randint(10**8, 9 * 10**8)
        shares += [(plant, share, -9), (plant, 10**9 - share, -9), (plant, *noise()), (plant, *noise())]
    check(f"many groups, with noise {name}", "sum x by=key total=1 within=0.01", shares)
