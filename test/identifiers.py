#!/usr/bin/env python3
# Runs the built program on series of random models that share a map, and compares the deck, the map
# and the report with a plain version of the rules. Then it renames 100,000 buses.
import csv, itertools, os, random, subprocess, time
from random_models import try_seeds


def write_csv(name, rows):
    with open(name, "w", newline="", encoding="utf-8") as out:
        csv.writer(out).writerows(rows)


def read_map():
    if not os.path.exists("ids.csv"):
        return []
    return list(csv.reader(open("ids.csv", newline="", encoding="utf-8")))[1:]


def run(layout, rows):
    with open("layout", "w") as out:
        out.write(layout)
    write_csv("model", rows)
    command = [os.environ["PROGRAM"], "layout", "model", "-o", "deck", "--map", "ids.csv"]
    return subprocess.run(command, capture_output=True, text=True)


def is_printable(text):
    return all(" " <= char <= "~" for char in text)


def candidates(model, room):
    if isinstance(model, int):
        yield from map(str, range(1, 10**room))
        return
    cut = "".join(char if is_printable(char) else "_" for char in model)[:room].rstrip(" ")
    yield cut
    for suffix in map(str, range(2, 10**room)):
        yield cut[: room - len(suffix)] + suffix


def partners(name, used, room, earlier):
    """Returns the set's whole map and its new rows, or None if it runs out."""
    deck = {model: written for each, model, written in earlier if each == name}
    new = sorted(model for model in used if str(model) not in deck)
    for model in map(str, new):
        if len(model) <= room and is_printable(model) and model not in deck.values():
            deck[model] = model
    for model in new:
        if str(model) not in deck:
            taken = set(deck.values())
            deck[str(model)] = next((each for each in candidates(model, room) if each not in taken), None)
    if None in deck.values():
        return None
    return deck, [[name, str(model), deck[str(model)]] for model in new]


def expected(rows, bus_room, to_width, name_room, earlier):
    """Returns the deck's lines, the new rows and the report's lines, or None for a refusal."""
    used = {"bus": {abs(bus) for row in rows for bus in row[:2]} - {0}, "name": {row[2].strip() for row in rows} - {""}}
    found = {name: partners(name, used[name], room, earlier) for name, room in [("bus", bus_room), ("name", name_room)]}
    if None in found.values():
        return None
    lines = []
    for bus, to, name in rows:
        bus, to = ("-" * (each < 0) + found["bus"][0].get(str(abs(each)), "0") for each in (bus, to))
        if len(to) > to_width:
            return None
        lines.append(bus.rjust(bus_room) + to.rjust(to_width) + found["name"][0].get(name.strip(), "").ljust(name_room))
    counts = [
        f"Renamed in `{name}`: {sum(found[name][0][str(each)] != str(each) for each in used[name])} of {len(used[name])}."
        for name in used
    ]
    return lines, found["bus"][1] + found["name"][1], counts


def layout_text(bus_room, to_width, name_room):
    to_end = bus_room + to_width
    return f"""
      record r width={to_end + name_room}
        integer bus 1-{bus_room} ids=bus
        integer to {bus_room + 1}-{to_end} ids=bus
        text name {to_end + 1}-{to_end + name_room} ids=name
    """


def check(seed):
    """Returns how many of the models were written."""
    rng = random.Random(seed)
    bus_room = rng.randint(1, 3)
    widths = (bus_room, bus_room + (rng.random() < 0.8), rng.randint(1, 5))
    write_csv("ids.csv", [["set", "model", "deck"], ["zone", "8", "x"], ["bus", "77", "2"], ["name", "AB", "A"]])
    bus = lambda: rng.randrange(10 ** rng.choice([1, 2, 3, 25]))
    name = lambda: "".join(rng.choices('AAAAAa12_ ,"\né😀', k=rng.randrange(8)))
    written = 0
    for _ in range(3):
        rows = [(bus(), bus() * rng.choice([1, -1]), name()) for _ in range(rng.randint(1, rng.choice([3, 60])))]
        earlier = read_map()
        with open("deck", "w") as out:
            out.write("earlier")
        done = run(layout_text(*widths), [("bus", "to", "name")] + rows)
        lines, added, counts = expected(rows, *widths, earlier) or (["earlier"], [], [])
        assert done.returncode == (0 if counts else 1), done.stderr
        assert open("deck").read().splitlines() == lines
        assert read_map() == earlier + added
        assert done.stdout.splitlines()[1:] == counts
        written += bool(counts)
    return written


def check_large(names):
    os.remove("ids.csv")
    rows = [(1_000_000 + at, -(1_000_000 + at // 2), name) for at, name in enumerate(names)]
    random.Random(1).shuffle(rows)

    # The second run finds them all in the map.
    for _ in range(2):
        start = time.monotonic()
        done = run(layout_text(6, 7, 8), [("bus", "to", "name")] + rows)
        assert done.returncode == 0, done.stderr
        assert time.monotonic() - start < 30
        back = {(name, written): model for name, model, written in read_map()}
        assert len(back) == 2 * len(rows)
        assert rows == [
            (int(back["bus", line[:6].strip()]), -int(back["bus", line[6:13].strip()[1:]]), back["name", line[13:].strip()])
            for line in open("deck")
        ]


outcomes = list(try_seeds(check, 150))
assert 0 in outcomes and sum(outcomes) > len(outcomes)

check_large(f"SPRINGFIELD {at}" for at in range(100_000))

# These are cut to thousands of different names, whose numbered forms all collide.
endings = ["".join(each) for each in itertools.product("0123456789ABCDEFG", repeat=3)]
check_large(f"SPRIN{endings[at % len(endings)]} {at}" for at in range(100_000))
