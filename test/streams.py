#!/usr/bin/env python3
# Runs the built program with its standard streams sent to its own files, under each name that those
# can have. A run saves just the records and the map's rows, or else leaves both files as they were.
import contextlib, itertools, os
import program

EARLIER = {"deck": "9 99.\n", "map": "set,model,deck\nbus,7,9\n", "log": "earlier\n"}
SAVED = {"deck": "1.001\n", "map": EARLIER["map"] + "bus,104233,1\n"}

# Each is a layout and a model, which has a warning and a report. They give the same deck.
WITH_MAP = ("record r width=5\ninteger bus 1 ids=bus\nnumber x 2-5\n", "bus,x\n104233,1e-9\n")
WITHOUT_MAP = ("record r width=5\ninteger bus 1\nnumber x 2-5\n", "bus,x\n1,1e-9\n")


def names(file, stdout, stderr):
    """Lists the names that lead to the file, when the streams go to these files."""
    found = [file, f"link-to-{file}", f"alias-of-{file}"]
    for stream, number, target in [("stdout", 1, stdout), ("stderr", 2, stderr)]:
        if target == file:
            found += [f"/dev/{stream}", f"/dev/fd/{number}", f"link-to-{stream}"]
    return found


def check(deck, map, stdout, stderr, mode):
    for name, text in EARLIER.items():
        program.write_file(name, text)
    for name in SAVED:
        with contextlib.suppress(FileNotFoundError):
            os.remove(f"alias-of-{name}")
        os.link(name, f"alias-of-{name}")

    with open(stdout, mode) as out, open(stderr, mode) as err:
        before = {name: program.read_file(name) for name in EARLIER}
        streams = {"stdout": out, "stderr": out if stdout == stderr else err}
        inputs = (*WITH_MAP, "--map", map) if map else WITHOUT_MAP
        code = program.run(*inputs, out=deck, earlier=None, **streams).code

    saved_as = {"deck": deck, "map": map} if map else {"deck": deck}
    if stdout not in saved_as and stderr not in saved_as:
        assert code == 0 and all(program.read_file(name) == SAVED[file] for file, name in saved_as.items())
        return

    # The refusal is told once, and not in a file that has records or rows to spoil.
    assert code == 2
    file, stream = (stdout, "output") if stdout in saved_as else (stderr, "error")
    refusal = f"narrow: {saved_as[file]} leads to standard {stream}, so it can't be saved\n"
    free = [name for name in [stderr, stdout] if name not in saved_as or not before[name]]
    for name in EARLIER:
        assert program.read_file(name) == before[name] + (refusal if [name] == free[:1] else ""), name


for name, target in [("deck", "deck"), ("map", "map"), ("stdout", "/dev/stdout"), ("stderr", "/dev/stderr")]:
    os.symlink(target, f"link-to-{name}")

for stdout, stderr, mode in itertools.product(EARLIER, EARLIER, "wa"):
    for deck, map in itertools.product(names("deck", stdout, stderr), names("map", stdout, stderr) + [None]):
        try:
            check(deck, map, stdout, stderr, mode)
        except AssertionError:
            print(f"--out {deck} --map {map} failed, with output to {stdout} and errors to {stderr} in mode {mode}")
            raise
