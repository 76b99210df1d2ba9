#!/usr/bin/env python3
# Plans large districts with the built program, and checks the printed report against the sheets.
import collections
import math
import os
import random
import re
import subprocess


def write_sheet(name, header, rows):
    with open(name, "w") as sheet:
        sheet.write(header + "\n" + "".join(",".join(map(str, row)) + "\n" for row in rows))


def make_district(size):
    """Lays villages out on a grid with some paths missing, and gives a quarter of them a venue."""
    rng, width = random.Random(size), math.isqrt(size)
    demand = {f"V{at}": int(rng.lognormvariate(3.5, 0.8)) for at in range(size)}
    paths = {
        (f"V{at}", f"V{to}"): rng.randint(10, 45)
        for at in range(size)
        for to in (at + 1, at + width)
        if to < size and rng.random() < 0.8
    }
    venues = {
        f"V{at}": (rng.random() < 0.9, rng.random() < 0.9, rng.choice([60, 80, 150]))
        for at in rng.sample(range(size), size // 4)
    }
    write_sheet("villages.csv", "name,demand,priority",
                [(name, people, rng.random() < 0.1) for name, people in demand.items()])
    write_sheet("paths.csv", "from,to,minutes,kind",
                [(*ends, minutes, "road") for ends, minutes in paths.items()])
    write_sheet("venues.csv", "name,place,power,signal,capacity",
                [("Hall", place, *facts) for place, facts in venues.items()])
    return demand, paths, venues


def plan(team_days, max_travel):
    command = [os.environ["PROGRAM"], ".", f"--team-days={team_days}", f"--max-travel={max_travel}"]
    return subprocess.run(command, check=True, stdout=subprocess.PIPE, text=True).stdout


def check(size, team_days, max_travel):
    demand, paths, venues = make_district(size)
    report = plan(team_days, max_travel)
    summary, *camps, unserved = report.split("\n\n")
    served, camp_of, days_used = collections.Counter(), {}, 0
    for camp in camps:
        heading, _, *rows = camp.splitlines()
        place, days = re.match(r"Camp \d+: Hall at (\w+)\. (\d+) day", heading).groups()
        has_power, has_signal, capacity = venues[place]
        assert has_power and has_signal, heading
        load = collections.Counter()
        for row in rows:
            day, village, people, minutes, route = row.replace("*", "").split(maxsplit=4)
            stops = [village] + re.findall(r"road to (\w+)", route)
            legs = [paths.get((a, b)) or paths[b, a] for a, b in zip(stops, stops[1:])]
            assert stops[-1] == place and sum(legs) == int(minutes) <= max_travel, row
            assert camp_of.setdefault(village, place) == place, row
            served[village] += int(people)
            load[day] += int(people)
        assert len(load) == int(days) and max(load.values()) <= capacity, heading
        days_used += len(load)

    left = dict(re.findall(r"^(V\d+)[ *]+(\d+)", unserved, re.MULTILINE))
    for village, people in demand.items():
        assert served[village] + int(left.get(village, 0)) == people, village
    assert f"Served: {sum(served.values()):,} of {sum(demand.values()):,} people" in summary
    assert f"Team days: {days_used} of {team_days}," in summary
    assert days_used == team_days, "each budget here is too small to serve everyone"
    return report


check(size=10_000, team_days=2_000, max_travel=60)
# Nearly every village can reach every venue.
report = check(size=400, team_days=60, max_travel=10_000)
assert plan(60, 10_000) == report, "the same survey got another plan"
