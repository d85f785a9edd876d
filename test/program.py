# Runs the built program, $PROGRAM, for the scripts in this folder. Each starts in an empty folder.
import collections, os, resource, subprocess

EARLIER_DECK = "earlier"

# `deck` is the text of that file after the run.
Run = collections.namedtuple("Run", "code stdout stderr cpu_seconds deck")


def write_file(name, text):
    with open(name, "w", newline="", encoding="utf-8") as file:
        file.write(text)


def read_file(name):
    with open(name, newline="", encoding="utf-8") as file:
        return file.read()


def children_seconds():
    usage = resource.getrusage(resource.RUSAGE_CHILDREN)
    return usage.ru_utime + usage.ru_stime


def run(layout, model, *options, out="deck", earlier=EARLIER_DECK, most_cpu_seconds=None, **settings):
    """Runs the program on these texts, over an earlier deck, or if that's None, over what's there.

    The settings are subprocess.run's, such as `timeout` and `stdout`.
    """
    write_file("layout", layout)
    write_file("model", model)
    if earlier is not None:
        write_file("deck", earlier)

    settings = {"stdout": subprocess.PIPE, "stderr": subprocess.PIPE, **settings}
    if most_cpu_seconds is not None:
        limit = (int(most_cpu_seconds) + 1,) * 2
        settings["preexec_fn"] = lambda: resource.setrlimit(resource.RLIMIT_CPU, limit)

    before = children_seconds()
    done = subprocess.run([os.environ["PROGRAM"], "layout", "model", "--out", out, *options], text=True, **settings)
    seconds = children_seconds() - before
    assert done.returncode >= 0, f"signal {-done.returncode} ended it, after {seconds:.0f} s of CPU, with:\n{layout}"
    return Run(done.returncode, done.stdout, done.stderr, seconds, read_file("deck"))


def fit(layout, model, *options, **settings):
    """Like `run`, for a model that has to get a deck."""
    done = run(layout, model, *options, **settings)
    assert done.code == 0, done.stderr
    return done


def try_seeds(judge, count):
    """Yields the judge's answer for each seed. Set SEEDS to try more."""
    for seed in range(int(os.environ.get("SEEDS", count))):
        try:
            yield judge(seed)
        except Exception:
            print(f"seed {seed} failed")
            raise
