#!/usr/bin/env python3
# Runs the built program on series of random models that share a map, and compares the deck, the map
# and the report with a plain version of the rules. Then it renames 100,000 buses.
import csv, io, itertools, os, random, time
import program


def csv_text(rows):
    text = io.StringIO()
    csv.writer(text).writerows(rows)
    return text.getvalue()


def read_map():
    return list(csv.reader(io.StringIO(program.read_file("ids.csv"), newline="")))[1:]


def run(widths, rows):
    return program.run(layout_text(*widths), csv_text([("bus", "to", "name")] + rows), "--map", "ids.csv")


def is_printable(text):
    return all(" " <= char <= "~" for char in text)


def candidates(model, room):
    if isinstance(model, int):
        yield from map(str, range(1, 10**room))
        return
    cut = "".join(char if is_printable(char) else "_" for char in model)[:room].rstrip(" ")
    yield cut
    for suffix in map(str, range(2, 10**room)):
        yield cut[: room - len(suffix)] + suffix


def partners(name, used, room, earlier):
    """Returns the set's whole map and its new rows, or None if it runs out."""
    deck = {model: written for each, model, written in earlier if each == name}
    new = sorted(model for model in used if str(model) not in deck)
    for model in map(str, new):
        if len(model) <= room and is_printable(model) and model not in deck.values():
            deck[model] = model
    for model in new:
        if str(model) not in deck:
            taken = set(deck.values())
            deck[str(model)] = next((each for each in candidates(model, room) if each not in taken), None)
    if None in deck.values():
        return None
    return deck, [[name, str(model), deck[str(model)]] for model in new]


def expected(rows, bus_room, to_width, name_room, earlier):
    """Returns the deck's lines, the new rows and the report's lines, or None for a refusal."""
    used = {"bus": {abs(bus) for row in rows for bus in row[:2]} - {0}, "name": {row[2].strip() for row in rows} - {""}}
    found = {name: partners(name, used[name], room, earlier) for name, room in [("bus", bus_room), ("name", name_room)]}
    if None in found.values():
        return None
    lines = []
    for bus, to, name in rows:
        bus, to = ("-" * (each < 0) + found["bus"][0].get(str(abs(each)), "0") for each in (bus, to))
        if len(to) > to_width:
            return None
        lines.append(bus.rjust(bus_room) + to.rjust(to_width) + found["name"][0].get(name.strip(), "").ljust(name_room))
    counts = [
        f"Renamed in `{name}`: {sum(found[name][0][str(each)] != str(each) for each in used[name])} of {len(used[name])}."
        for name in used
    ]
    return lines, found["bus"][1] + found["name"][1], counts


def layout_text(bus_room, to_width, name_room):
    to_end = bus_room + to_width
    return f"""
      record r width={to_end + name_room}
        integer bus 1-{bus_room} ids=bus
        integer to {bus_room + 1}-{to_end} ids=bus
        text name {to_end + 1}-{to_end + name_room} ids=name
    """


def check(seed):
    """Returns how many of the models were written."""
    rng = random.Random(seed)
    bus_room = rng.randint(1, 3)
    widths = (bus_room, bus_room + (rng.random() < 0.8), rng.randint(1, 5))
    first_map = [["set", "model", "deck"], ["zone", "8", "x"], ["bus", "77", "2"], ["name", "AB", "A"]]
    program.write_file("ids.csv", csv_text(first_map))
    bus = lambda: rng.randrange(10 ** rng.choice([1, 2, 3, 25]))
    name = lambda: "".join(rng.choices('AAAAAa12_ ,"\né😀', k=rng.randrange(8)))
    written = 0
    for _ in range(3):
        rows = [(bus(), bus() * rng.choice([1, -1]), name()) for _ in range(rng.randint(1, rng.choice([3, 60])))]
        earlier = read_map()
        done = run(widths, rows)
        lines, added, counts = expected(rows, *widths, earlier) or ([program.EARLIER_DECK], [], [])
        assert done.code == (0 if counts else 1), done.stderr
        assert done.deck.splitlines() == lines
        assert read_map() == earlier + added
        assert done.stdout.splitlines()[1:] == counts
        written += bool(counts)
    return written


def check_large(names):
    os.remove("ids.csv")
    rows = [(1_000_000 + at, -(1_000_000 + at // 2), name) for at, name in enumerate(names)]
    random.Random(1).shuffle(rows)

    # The second run finds them all in the map.
    for _ in range(2):
        start = time.monotonic()
        done = run((6, 7, 8), rows)
        assert done.code == 0, done.stderr
        assert time.monotonic() - start < 30
        back = {(name, written): model for name, model, written in read_map()}
        assert len(back) == 2 * len(rows)
        assert rows == [
            (int(back["bus", line[:6].strip()]), -int(back["bus", line[6:13].strip()[1:]]), back["name", line[13:].strip()])
            for line in done.deck.splitlines()
        ]


outcomes = list(program.try_seeds(check, 150))
assert 0 in outcomes and sum(outcomes) > len(outcomes)

check_large(f"SPRINGFIELD {at}" for at in range(100_000))

# These are cut to thousands of different names, whose numbered forms all collide.
endings = ["".join(each) for each in itertools.product("0123456789ABCDEFG", repeat=3)]
check_large(f"SPRIN{endings[at % len(endings)]} {at}" for at in range(100_000))
