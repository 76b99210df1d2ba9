#!/usr/bin/env python3
# Plans large districts with the built program, and checks the printed report against the sheets.
import collections
import decimal
import heapq
import math
import os
import random
import re
import subprocess


def write_sheet(name, header, rows):
    with open(name, "w") as sheet:
        sheet.write(header + "\n" + "".join(",".join(map(str, row)) + "\n" for row in rows))


def make_district(size, equipped, road_share, decimals):
    """Lays villages out on a grid with some paths missing, and gives a quarter of them a venue."""
    rng, width = random.Random(size), math.isqrt(size)
    demand = {f"V{at}": int(rng.lognormvariate(3.5, 0.8)) for at in range(size)}
    scale = 10 ** decimals
    paths = {
        (f"V{at}", f"V{to}"): decimal.Decimal(rng.randint(10 * scale, 45 * scale)) / scale
        for at in range(size)
        for to in (at + 1, at + width)
        if to < size and rng.random() < 0.8
    }
    venues = {
        f"V{at}": (rng.random() < equipped, rng.random() < equipped, rng.choice([60, 80, 150]))
        for at in rng.sample(range(size), size // 4)
    }
    priority = {name for name in demand if rng.random() < 0.1}
    kinds = {ends: "road" if rng.random() < road_share else "footpath" for ends in paths}
    write_sheet("villages.csv", "name,demand,priority",
                [(name, people, name in priority) for name, people in demand.items()])
    write_sheet("paths.csv", "from,to,minutes,kind",
                [(*ends, minutes, kinds[ends]) for ends, minutes in paths.items()])
    write_sheet("venues.csv", "name,place,power,signal,capacity",
                [("Hall", place, *facts) for place, facts in venues.items()])
    on_roads = {place for ends in paths if kinds[ends] == "road" for place in ends}
    return demand, priority, paths, venues, on_roads


def needs(venue):
    """The budgets that each day at a venue spends, in the report's order."""
    has_power, has_signal, _ = venue
    return ["team"] + ["generator"] * (not has_power) + ["dish"] * (not has_signal)


def shown(minutes):
    """The nearest whole minute, with a half going up."""
    return (2 * minutes + 1) // 2


def places_by_time(neighbors, start):
    """Yields every place that a route from here leads to, with its minutes, nearest first."""
    queue, seen = [(0, start)], set()
    while queue:
        minutes, place = heapq.heappop(queue)
        if place not in seen:
            seen.add(place)
            yield place, minutes
            for to, leg in neighbors[place]:
                heapq.heappush(queue, (minutes + leg, to))


def venues_around(neighbors, venues, usable, village, max_travel):
    """The minutes to each venue, out to the limit or else to the nearest usable one."""
    found, horizon = {}, math.inf
    for place, minutes in places_by_time(neighbors, village):
        if minutes > horizon:
            break
        if place in venues:
            found[place] = minutes
            if place in usable:
                horizon = min(horizon, max(minutes, max_travel))
    return found


def true_reasons(around, venues, all_usable, roadless, left, max_travel, own_camp, empty_seats):
    """Every wording that the report may give a village. There's one for each venue in a tie."""
    def nearest(places):
        least = min(around[place] for place in places)
        figure = f"just over {max_travel}" if least > max_travel == shown(least) else shown(least)
        return {at: f"Hall at {at} ({figure} min)" for at in places if around[at] == least}

    def out_of(place):
        *others, last = [budget for budget in needs(venues[place]) if left[budget] == 0]
        return f"out of {', '.join(others)} and {last} days" if others else f"out of {last} days"

    usable = [place for place in around if place in all_usable]
    in_reach = [place for place in around if around[place] <= max_travel]
    camps = [own_camp] if own_camp else [place for place in in_reach if place in empty_seats]
    if any(empty_seats[place] for place in camps):
        return []
    for place in [own_camp] if own_camp else set(usable) & set(in_reach):
        if all(left[budget] for budget in needs(venues[place])):
            return []
    if own_camp:
        wording, places = "its camp, {}, is full", camps
    elif camps:
        wording = "every camp in reach is full, the nearest being {}"
        places = camps
    elif set(usable) & set(in_reach):
        wording, places = "it could use {}", usable
    elif in_reach:
        lacks = {(False, True): "power", (True, False): "signal", (False, False): "power or signal"}
        return [f"no usable venue in reach: {label} has no {lacks[venues[place][:2]]}"
                + ", and no road for a generator" * (place in roadless)
                for place, label in nearest(in_reach).items()]
    elif usable:
        return [f"too far: the nearest usable venue is {at}" for at in nearest(usable).values()]
    else:
        return ["no path leads to a venue with power and signal"]
    return [f"{out_of(place)}: {wording.format(label)}" for place, label in nearest(places).items()]


def plan(max_travel, **budgets):
    """Returns the report and the warnings."""
    command = [os.environ["PROGRAM"], ".", f"--max-travel={max_travel}"]
    command += [f"--{budget}-days={days}" for budget, days in budgets.items() if days]
    run = subprocess.run(command, capture_output=True, text=True)
    assert run.returncode == 0, run.stderr
    return run.stdout, run.stderr


def people_served(report):
    """The priority people, and then all the people."""
    counts = re.findall(r"(?m)^Served.*: (\S+)", report)
    return [int(count.replace(",", "")) for count in reversed(counts)]


def check(size, team_days, max_travel, generator=0, dish=0, equipped=0.9, road_share=1, out="team",
          decimals=0):
    """`out` is a budget that's too small to serve everyone."""
    demand, priority, paths, venues, on_roads = make_district(size, equipped, road_share, decimals)
    budgets = {"team": team_days, "generator": generator, "dish": dish}
    roadless = {at for at in venues if generator and not venues[at][0] and at not in on_roads}
    usable = {at for at in venues if all(budgets[one] for one in needs(venues[at]))} - roadless
    neighbors = collections.defaultdict(list)
    for (a, b), minutes in paths.items():
        neighbors[a].append((b, minutes))
        neighbors[b].append((a, minutes))

    report, warnings = plan(max_travel, **budgets)
    assert warnings.splitlines() == [
        f'camp-sites: warning: the village "{village}" is on no path. Is it misspelled?'
        for village in demand if not neighbors[village]
    ]
    summary, *camps, unserved = report.split("\n\n")
    served, camp_of, empty_seats, yieldable_seats = collections.Counter(), {}, {}, {}
    priority_at = collections.Counter()
    days_left, spare = dict(budgets), dict(budgets)  # Spare days aren't needed for priority people.
    longest_trip = collections.Counter()  # by camp and standing
    for camp in camps:
        heading, _, *rows = camp.splitlines()
        place, days = re.match(r"Camp \d+: Hall at (\w+)\. (\d+) day", heading).groups()
        capacity = venues[place][2]
        assert place in usable, heading
        hired = " and ".join(f"a {budget}" for budget in needs(venues[place])[1:])
        assert heading.endswith(f"a day, with {hired}" if hired else "a day"), heading
        load, priority_people = collections.Counter(), 0
        for row in rows:
            day, village, people, minutes, route = row.replace("*", "").split(maxsplit=4)
            stops = [village] + re.findall(r"(?:road|footpath) to (\w+)", route)
            legs = [paths.get((a, b)) or paths[b, a] for a, b in zip(stops, stops[1:])]
            assert stops[-1] == place and sum(legs) <= max_travel, row
            assert int(minutes) == shown(sum(legs)), row
            around = venues_around(neighbors, venues, usable, village, max_travel)
            assert around[place] == sum(legs), row
            assert camp_of.setdefault(village, place) == place, row
            served[village] += int(people)
            load[day] += int(people)
            assert ("*" in row) == (village in priority), row
            priority_people += int(people) if village in priority else 0
            seats = (place, village in priority)
            longest_trip[seats] = max(longest_trip[seats], sum(legs))
        assert len(load) == int(days) and max(load.values()) <= capacity, heading
        empty_seats[place] = len(load) * capacity - sum(load.values())
        yieldable_seats[place] = len(load) * capacity - priority_people
        priority_at[place] = priority_people
        for budget in needs(venues[place]):
            days_left[budget] -= len(load)
            spare[budget] -= math.ceil(priority_people / capacity)

    def seats_on_spare_days(place, own_camp, given_up):
        days = dict(spare)
        if own_camp:
            people, capacity = priority_at[own_camp], venues[own_camp][2]
            freed = math.ceil(people / capacity) - math.ceil((people - given_up) / capacity)
            for budget in needs(venues[own_camp]):
                days[budget] += freed
        capacity = venues[place][2]
        return -priority_at[place] % capacity + capacity * min(map(days.get, needs(venues[place])))

    rows = [row.replace("*", "").split(maxsplit=3) for row in unserved.splitlines()[2:]]
    waiting = [village for village in demand if served[village] != demand[village]]
    assert [row[0] for row in rows] == sorted(waiting, key=lambda village: village not in priority)
    for village, left, people, reason in rows:
        assert served[village] + int(left) == int(people) == demand[village], village
        around = venues_around(neighbors, venues, usable, village, max_travel)
        own_camp = camp_of.get(village)
        assert reason in true_reasons(
            around, venues, usable, roadless, days_left, max_travel, own_camp, empty_seats
        ), village
        for place, minutes in around.items():
            if own_camp in (None, place):
                longest = longest_trip[place, village in priority]
                assert longest <= minutes, f"{village} is nearer to {place} than someone seated there"
            if village in priority and minutes <= max_travel and place in usable:
                given_up = 0 if place == own_camp else served[village]
                hired = needs(venues[own_camp])[1:] if own_camp else []
                if spare["team"] or any(days_left[budget] == 0 for budget in hired):
                    assert generator or dish, f"{village} could use a team day"
                    seats = seats_on_spare_days(place, own_camp, given_up)
                    assert seats <= given_up, f"{village} could use a day at {place}"
                assert yieldable_seats.get(place, 0) <= given_up, f"{village} could use {place}"

    assert f"Served: {sum(served.values()):,} of {sum(demand.values()):,} people" in summary
    for budget, days in budgets.items():
        line = rf"{budget.title()} days: {days - days_left[budget]} of {days}\b"
        assert days_left[budget] >= 0 and bool(re.search(line, summary)) == (days > 0), budget
    assert days_left[out] == 0, "this budget is too small to serve everyone"
    if generator or dish:
        assert people_served(report) >= people_served(plan(max_travel, team=team_days)[0])
    return report


def check_hill_moves(size):
    """Hill's shed runs out of generator days, among priority villages that need all the other days."""
    others = [f"V{at}" for at in range(size)]
    write_sheet("villages.csv", "name,demand,priority",
                [("Hill", 250, "yes"), ("Town", 40, "yes")] + [(at, 100, "yes") for at in others])
    write_sheet("paths.csv", "from,to,minutes,kind",
                [("Hill", "Ford", 40, "road"), ("Town", "Ford", 30, "road")]
                + [(at, "Market", 20, "road") for at in others])
    write_sheet("venues.csv", "name,place,power,signal,capacity",
                [("Shed", "Hill", "no", "yes", 100), ("Hall", "Ford", "yes", "no", 90)]
                + [("School", at, "yes", "yes", 100) for at in others])
    report, _ = plan(60, team=size + 3, generator=2, dish=3)
    assert people_served(report) == [100 * size + 270] * 2, people_served(report)


check_hill_moves(size=1_000)

check(size=10_000, team_days=2_000, max_travel=60)
# There aren't enough days even for the priority villages.
check(size=2_000, team_days=60, max_travel=60)
# Nearly every village can reach every venue.
report = check(size=400, team_days=60, max_travel=10_000)
assert plan(10_000, team=60)[0] == report, "the same survey got another plan"

# First the team days run out, and then only the hired ones do.
check(size=1_000, team_days=250, max_travel=60, generator=40, dish=30, equipped=0.6, road_share=0.4)
check(size=1_000, team_days=1_000, max_travel=60, generator=5, dish=3, equipped=0.4, road_share=0.4,
      out="dish")
# One hired day gains less than two searches differ by.
check(size=500, team_days=100, max_travel=60, generator=1)

# Times have decimals. Tenths make many halves and ties, and hundredths make many near misses.
check(size=2_000, team_days=400, max_travel=60, decimals=2)
check(size=1_000, team_days=200, max_travel=60, generator=20, dish=20, equipped=0.6, road_share=0.4,
      decimals=1)
