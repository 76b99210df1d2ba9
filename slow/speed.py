#!/usr/bin/env python3
# Checks that large tables of whole minutes get the report that they got before decimals were allowed,
# and as fast. It takes minutes, and builds the old program from git. Run it on an idle machine.
import math
import pathlib
import random
import resource
import subprocess
import tempfile

PROJECT = pathlib.Path(__file__).resolve().parent.parent
BEFORE_DECIMALS = "e90acbc"
ROUNDS = 3  # Each program's best time counts, since a busy machine only adds to it.

scratch = tempfile.TemporaryDirectory()
folder = pathlib.Path(scratch.name)


def build(project, name):
    subprocess.run(["stet", "build", "-o", folder / name], cwd=project, check=True, capture_output=True)


def write_survey(size, paths):
    """Each of the first `size` places is a village with a school."""
    def save(name, *lines):
        (folder / f"{name}.csv").write_text("\n".join(lines) + "\n")

    save("villages", "name,demand,priority", *(f"V{at},{50 + at % 100}," for at in range(size)))
    save("venues", "name,place,power,signal,capacity",
         *(f"School,V{at},yes,yes,80" for at in range(size)))
    save("paths", "from,to,minutes,kind", *(f"V{a},V{b},{minutes},road" for a, b, minutes in paths))


def full_table(size, rng):
    """The time between every two villages, as a map app might give it."""
    spots = [(rng.uniform(0, 150), rng.uniform(0, 150)) for _ in range(size)]
    return [(a, b, int(math.dist(spots[a], spots[b])) + 1) for a in range(size) for b in range(a)]


def drawn_table(rng):
    """A table of any size and spread, whose rows may be shuffled, incomplete or listed each way."""
    size = rng.randint(700, 1_100)
    share, stretch = rng.choice([0.7, 1]), rng.choice([1, 2, 1_000])
    paths = [(a, b, stretch * minutes) for a, b, minutes in full_table(size, rng) if rng.random() < share]
    if rng.random() < 0.5:
        paths += [(b, a, minutes) for a, b, minutes in paths]
    if rng.random() < 0.5:
        rng.shuffle(paths)
    return size, paths, stretch * rng.choice([80, 120, 1_000])


def run(program, max_travel):
    """Returns the report, and the seconds that the processor spent on it."""
    before = resource.getrusage(resource.RUSAGE_CHILDREN)
    command = [folder / program, folder, "--team-days=800", f"--max-travel={max_travel}"]
    report = subprocess.run(command, check=True, capture_output=True).stdout
    after = resource.getrusage(resource.RUSAGE_CHILDREN)
    return report, after.ru_utime + after.ru_stime - before.ru_utime - before.ru_stime


def is_as_fast(name, size, paths, max_travel):
    write_survey(size, paths)
    then, now = math.inf, math.inf
    for _ in range(ROUNDS):
        old_report, old_seconds = run("then", max_travel)
        new_report, new_seconds = run("now", max_travel)
        assert new_report == old_report, f"{name}: the report changed"
        then, now = min(then, old_seconds), min(now, new_seconds)
    print(f"{name}: {now:.1f} s, against {then:.1f} s", flush=True)
    return now <= then


(folder / "old").mkdir()
archive = subprocess.check_output(["git", "archive", BEFORE_DECIMALS], cwd=PROJECT)
subprocess.run(["tar", "-x"], input=archive, cwd=folder / "old", check=True)
build(folder / "old", "then")
build(PROJECT, "now")

results = [is_as_fast("a full table", 1_000, full_table(1_000, random.Random(1)), max_travel=120)]

rng = random.Random(2)
for _ in range(5):
    size, paths, max_travel = drawn_table(rng)
    name = f"{size} villages, {len(paths):,} rows, a limit of {max_travel}"
    results.append(is_as_fast(name, size, paths, max_travel))

assert all(results), "a survey is slower than it was before decimals"
