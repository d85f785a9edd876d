#!/usr/bin/env python3
# Runs the built program with its standard streams sent to its own files, under each name that those
# can have. A run saves just the records and the map's rows, or else leaves both files as they were.
import contextlib, itertools, os
import program

EARLIER = {"deck": "9 99.\n", "map": "set,model,deck\nbus,7,9\n", "log": "earlier\n"}
SAVED = {"deck": "1.001\n", "map": EARLIER["map"] + "bus,104233,1\n"}
LAYOUT = "record r width=5\ninteger bus 1 ids=bus\nnumber x 2-5\n"
MODEL = "bus,x\n104233,1e-9\n"  # This has a warning and a report.


def names(file, stdout, stderr):
    """Lists the names that lead to the file, when the streams go to these files."""
    found = [file, f"link-to-{file}", f"alias-of-{file}"]
    for stream, number, target in [("stdout", 1, stdout), ("stderr", 2, stderr)]:
        if target == file:
            found += [f"/dev/{stream}", f"/dev/fd/{number}", f"link-to-{stream}"]
    return found


def check(deck, map, stdout, stderr, mode):
    for name, text in EARLIER.items():
        program.write_file(name, text)
    for name in SAVED:
        with contextlib.suppress(FileNotFoundError):
            os.remove(f"alias-of-{name}")
        os.link(name, f"alias-of-{name}")

    with open(stdout, mode) as out, open(stderr, mode) as err:
        before = {name: program.read_file(name) for name in EARLIER}
        streams = {"stdout": out, "stderr": out if stdout == stderr else err}
        code = program.run(LAYOUT, MODEL, "--map", map, out=deck, earlier=None, **streams).code

    if stdout == stderr == "log":
        assert code == 0 and {"deck": program.read_file(deck), "map": program.read_file(map)} == SAVED
        return

    # The refusal is told once, and not in a file that has records or rows to spoil.
    assert code == 2
    free = [name for name in [stderr, stdout] if name == "log" or not before[name]]
    for name in EARLIER:
        assert program.read_file(name).startswith(before[name])
        added = program.read_file(name)[len(before[name]) :]
        if [name] == free[:1]:
            assert " leads to standard " in added and added.count("\n") == 1, added
        else:
            assert not added, added


for name, target in [("deck", "deck"), ("map", "map"), ("stdout", "/dev/stdout"), ("stderr", "/dev/stderr")]:
    os.symlink(target, f"link-to-{name}")

for stdout, stderr, mode in itertools.product(EARLIER, EARLIER, "wa"):
    for deck, map in itertools.product(names("deck", stdout, stderr), names("map", stdout, stderr)):
        try:
            check(deck, map, stdout, stderr, mode)
        except AssertionError:
            print(f"--out {deck} --map {map} failed, with output to {stdout} and errors to {stderr} in mode {mode}")
            raise
