#!/usr/bin/env python3
# Plans large districts with the built program, and checks the printed report against the sheets.
import collections
import heapq
import math
import os
import random
import re
import subprocess


def write_sheet(name, header, rows):
    with open(name, "w") as sheet:
        sheet.write(header + "\n" + "".join(",".join(map(str, row)) + "\n" for row in rows))


def make_district(size):
    """Lays villages out on a grid with some paths missing, and gives a quarter of them a venue."""
    rng, width = random.Random(size), math.isqrt(size)
    demand = {f"V{at}": int(rng.lognormvariate(3.5, 0.8)) for at in range(size)}
    paths = {
        (f"V{at}", f"V{to}"): rng.randint(10, 45)
        for at in range(size)
        for to in (at + 1, at + width)
        if to < size and rng.random() < 0.8
    }
    venues = {
        f"V{at}": (rng.random() < 0.9, rng.random() < 0.9, rng.choice([60, 80, 150]))
        for at in rng.sample(range(size), size // 4)
    }
    priority = {name for name in demand if rng.random() < 0.1}
    write_sheet("villages.csv", "name,demand,priority",
                [(name, people, name in priority) for name, people in demand.items()])
    write_sheet("paths.csv", "from,to,minutes,kind",
                [(*ends, minutes, "road") for ends, minutes in paths.items()])
    write_sheet("venues.csv", "name,place,power,signal,capacity",
                [("Hall", place, *facts) for place, facts in venues.items()])
    return demand, priority, paths, venues


def places_by_time(neighbors, start):
    """Yields every place that a route from here leads to, with its minutes, nearest first."""
    queue, seen = [(0, start)], set()
    while queue:
        minutes, place = heapq.heappop(queue)
        if place not in seen:
            seen.add(place)
            yield place, minutes
            for to, leg in neighbors[place]:
                heapq.heappush(queue, (minutes + leg, to))


def venues_around(neighbors, venues, village, max_travel):
    """The minutes to each venue, out to the limit or else to the nearest usable one."""
    found, horizon = {}, math.inf
    for place, minutes in places_by_time(neighbors, village):
        if minutes > horizon:
            break
        if place in venues:
            found[place] = minutes
            if all(venues[place][:2]):
                horizon = min(horizon, max(minutes, max_travel))
    return found


def true_reasons(around, venues, max_travel, own_camp, empty_seats):
    """Every wording that the report may give a village. There's one for each venue in a tie."""
    def nearest(places):
        least = min(around[place] for place in places)
        return {at: f"Hall at {at} ({least} min)" for at in places if around[at] == least}

    usable = [place for place in around if all(venues[place][:2])]
    in_reach = [place for place in around if around[place] <= max_travel]
    camps = [own_camp] if own_camp else [place for place in in_reach if place in empty_seats]
    if any(empty_seats[place] for place in camps):
        return []
    if own_camp:
        wording, places = "out of team days: its camp, {}, is full", camps
    elif camps:
        wording = "out of team days: every camp in reach is full, the nearest being {}"
        places = camps
    elif set(usable) & set(in_reach):
        wording, places = "out of team days: it could use {}", usable
    elif in_reach:
        lacks = {(False, True): "power", (True, False): "signal", (False, False): "power or signal"}
        return [f"no usable venue in reach: {label} has no {lacks[venues[place][:2]]}"
                for place, label in nearest(in_reach).items()]
    elif usable:
        wording, places = "too far: the nearest usable venue is {}", usable
    else:
        return ["no path leads to a venue with power and signal"]
    return [wording.format(label) for label in nearest(places).values()]


def plan(team_days, max_travel):
    """Returns the report and the warnings."""
    command = [os.environ["PROGRAM"], ".", f"--team-days={team_days}", f"--max-travel={max_travel}"]
    run = subprocess.run(command, capture_output=True, text=True)
    assert run.returncode == 0, run.stderr
    return run.stdout, run.stderr


def check(size, team_days, max_travel):
    demand, priority, paths, venues = make_district(size)
    neighbors = collections.defaultdict(list)
    for (a, b), minutes in paths.items():
        neighbors[a].append((b, minutes))
        neighbors[b].append((a, minutes))

    report, warnings = plan(team_days, max_travel)
    assert warnings.splitlines() == [
        f'camp-sites: warning: the village "{village}" is on no path. Is it misspelled?'
        for village in demand if not neighbors[village]
    ]
    summary, *camps, unserved = report.split("\n\n")
    served, camp_of, days_used = collections.Counter(), {}, 0
    empty_seats, yieldable_seats, priority_days = {}, {}, 0
    longest_trip = collections.Counter()  # by camp and standing
    for camp in camps:
        heading, _, *rows = camp.splitlines()
        place, days = re.match(r"Camp \d+: Hall at (\w+)\. (\d+) day", heading).groups()
        has_power, has_signal, capacity = venues[place]
        assert has_power and has_signal, heading
        load, priority_people = collections.Counter(), 0
        for row in rows:
            day, village, people, minutes, route = row.replace("*", "").split(maxsplit=4)
            stops = [village] + re.findall(r"road to (\w+)", route)
            legs = [paths.get((a, b)) or paths[b, a] for a, b in zip(stops, stops[1:])]
            assert stops[-1] == place and sum(legs) == int(minutes) <= max_travel, row
            assert venues_around(neighbors, venues, village, max_travel)[place] == sum(legs), row
            assert camp_of.setdefault(village, place) == place, row
            served[village] += int(people)
            load[day] += int(people)
            assert ("*" in row) == (village in priority), row
            priority_people += int(people) if village in priority else 0
            seats = (place, village in priority)
            longest_trip[seats] = max(longest_trip[seats], int(minutes))
        assert len(load) == int(days) and max(load.values()) <= capacity, heading
        days_used += len(load)
        empty_seats[place] = len(load) * capacity - sum(load.values())
        yieldable_seats[place] = len(load) * capacity - priority_people
        priority_days += math.ceil(priority_people / capacity)

    rows = [row.replace("*", "").split(maxsplit=3) for row in unserved.splitlines()[2:]]
    waiting = [village for village in demand if served[village] != demand[village]]
    assert [row[0] for row in rows] == sorted(waiting, key=lambda village: village not in priority)
    for village, left, people, reason in rows:
        assert served[village] + int(left) == int(people) == demand[village], village
        around = venues_around(neighbors, venues, village, max_travel)
        own_camp = camp_of.get(village)
        assert reason in true_reasons(around, venues, max_travel, own_camp, empty_seats), village
        for place, minutes in around.items():
            if own_camp in (None, place):
                longest = longest_trip[place, village in priority]
                assert longest <= minutes, f"{village} is nearer to {place} than someone seated there"
            if village in priority and minutes <= max_travel and all(venues[place][:2]):
                given_up = 0 if place == own_camp else served[village]
                assert priority_days == team_days, f"{village} could use a team day"
                assert yieldable_seats.get(place, 0) <= given_up, f"{village} could use {place}"

    assert f"Served: {sum(served.values()):,} of {sum(demand.values()):,} people" in summary
    assert f"Team days: {days_used} of {team_days}," in summary
    assert days_used == team_days, "each budget here is too small to serve everyone"
    return report


check(size=10_000, team_days=2_000, max_travel=60)
# There aren't enough days even for the priority villages.
check(size=2_000, team_days=60, max_travel=60)
# Nearly every village can reach every venue.
report = check(size=400, team_days=60, max_travel=10_000)
assert plan(60, 10_000)[0] == report, "the same survey got another plan"
