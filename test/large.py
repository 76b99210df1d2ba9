#!/usr/bin/env python3
# Plans large districts with the built program, and checks the printed report against the sheets.
import collections
import decimal
import heapq
import math
import os
import random
import re
import subprocess
import typing


# ## Drawing a district

class Venue(typing.NamedTuple):
    has_power: bool
    has_signal: bool
    capacity: int

    def hires(self):
        return ["generator"] * (not self.has_power) + ["dish"] * (not self.has_signal)

    def needs(self):
        """The budgets that each day here spends, in the report's order."""
        return ["team"] + self.hires()

    def days_to_seat(self, people):
        return math.ceil(people / self.capacity)


def write_sheet(name, header, rows):
    with open(name, "w") as sheet:
        sheet.write(header + "\n" + "".join(",".join(map(str, row)) + "\n" for row in rows))


class District:
    """Villages on a grid with some paths missing. A quarter of them have a venue, named by its place."""

    def __init__(self, size, equipped=0.9, road_share=1, decimals=0):
        rng, width, scale = random.Random(size), math.isqrt(size), 10 ** decimals
        self.demand = {f"V{at}": int(rng.lognormvariate(3.5, 0.8)) for at in range(size)}
        self.paths = {
            (f"V{at}", f"V{to}"): decimal.Decimal(rng.randint(10 * scale, 45 * scale)) / scale
            for at in range(size)
            for to in (at + 1, at + width)
            if to < size and rng.random() < 0.8
        }
        self.venues = {
            f"V{at}": Venue(rng.random() < equipped, rng.random() < equipped, rng.choice([60, 80, 150]))
            for at in rng.sample(range(size), size // 4)
        }
        self.priority = {name for name in self.demand if rng.random() < 0.1}
        self.kinds = {ends: "road" if rng.random() < road_share else "footpath" for ends in self.paths}
        self.on_roads = {place for ends in self.paths if self.kinds[ends] == "road" for place in ends}
        self.neighbors = collections.defaultdict(list)
        for (a, b), minutes in self.paths.items():
            self.neighbors[a].append((b, minutes))
            self.neighbors[b].append((a, minutes))

    def write_sheets(self):
        write_sheet("villages.csv", "name,demand,priority",
                    [(name, people, name in self.priority) for name, people in self.demand.items()])
        write_sheet("paths.csv", "from,to,minutes,kind",
                    [(*ends, minutes, self.kinds[ends]) for ends, minutes in self.paths.items()])
        write_sheet("venues.csv", "name,place,power,signal,capacity",
                    [("Hall", place, *venue) for place, venue in self.venues.items()])

    def minutes_along(self, stops):
        return sum(self.paths.get((a, b)) or self.paths[b, a] for a, b in zip(stops, stops[1:]))

    def places_by_time(self, start):
        """Yields every place that a route from here leads to, with its minutes, nearest first."""
        queue, seen = [(0, start)], set()
        while queue:
            minutes, place = heapq.heappop(queue)
            if place not in seen:
                seen.add(place)
                yield place, minutes
                for to, leg in self.neighbors[place]:
                    heapq.heappush(queue, (minutes + leg, to))


# ## Running the program, and reading its report

Camp = collections.namedtuple("Camp", "heading place days visits")
Visit = collections.namedtuple("Visit", "row place day village is_starred people minutes stops")
Shortfall = collections.namedtuple("Shortfall", "village people demand reason")


def plan(max_travel, **budgets):
    """Returns the report and the warnings for the sheets that were last written."""
    command = [os.environ["PROGRAM"], ".", f"--max-travel={max_travel}"]
    command += [f"--{budget}-days={days}" for budget, days in budgets.items() if days]
    run = subprocess.run(command, capture_output=True, text=True)
    assert run.returncode == 0, run.stderr
    return run.stdout, run.stderr


def parse_camp(section):
    heading, _, *rows = section.splitlines()
    place, days = re.match(r"Camp \d+: Hall at (\w+)\. (\d+) day", heading).groups()
    return Camp(heading, place, int(days), [parse_visit(row, place) for row in rows])


def parse_visit(row, place):
    day, village, people, minutes, route = row.replace("*", "").split(maxsplit=4)
    stops = [village] + re.findall(r"(?:road|footpath) to (\w+)", route)
    return Visit(row, place, day, village, "*" in row, int(people), int(minutes), stops)


def parse_shortfall(row):
    village, people, demand, reason = row.replace("*", "").split(maxsplit=3)
    return Shortfall(village, int(people), int(demand), reason)


def people_served(report):
    """The priority people, and then all the people."""
    counts = re.findall(r"(?m)^Served.*: (\S+)", report)
    return [int(count.replace(",", "")) for count in reversed(counts)]


class Run:
    """What the program printed for a district, and the counts that follow from it."""

    def __init__(self, district, max_travel, budgets):
        self.district, self.max_travel, self.budgets = district, max_travel, budgets
        self.is_hiring = budgets["generator"] > 0 or budgets["dish"] > 0
        self.roadless = {at for at, venue in district.venues.items()
                         if budgets["generator"] and not venue.has_power and at not in district.on_roads}
        self.usable = {at for at, venue in district.venues.items()
                       if all(budgets[one] for one in venue.needs())} - self.roadless

        district.write_sheets()
        self.report, self.warnings = plan(max_travel, **budgets)
        self.summary, *camps, unserved = self.report.split("\n\n")
        self.camps = [parse_camp(section) for section in camps]
        self.visits = [visit for camp in self.camps for visit in camp.visits]
        self.shortfalls = [parse_shortfall(row) for row in unserved.splitlines()[2:]]

        self.count_people()
        self.count_days()
        self.around = {village: self.venues_around(village) for village in district.demand}

    def count_people(self):
        self.served, self.priority_at, self.camp_of = collections.Counter(), collections.Counter(), {}
        for visit in self.visits:
            self.served[visit.village] += visit.people
            self.camp_of[visit.village] = visit.place
            if visit.village in self.district.priority:
                self.priority_at[visit.place] += visit.people

    def count_days(self):
        """Spare days are those that aren't needed for priority people."""
        self.days_left, self.spare_days = dict(self.budgets), dict(self.budgets)
        self.seats, self.empty_seats = {}, {}
        for camp in self.camps:
            venue = self.district.venues[camp.place]
            self.seats[camp.place] = camp.days * venue.capacity
            self.empty_seats[camp.place] = self.seats[camp.place] - sum(one.people for one in camp.visits)
            for budget in venue.needs():
                self.days_left[budget] -= camp.days
                self.spare_days[budget] -= venue.days_to_seat(self.priority_at[camp.place])

    def venues_around(self, village):
        """The minutes to each venue, out to the limit or else to the nearest usable one."""
        found, horizon = {}, math.inf
        for place, minutes in self.district.places_by_time(village):
            if minutes > horizon:
                break
            if place in self.district.venues:
                found[place] = minutes
                if place in self.usable:
                    horizon = min(horizon, max(minutes, self.max_travel))
        return found

    def in_reach(self, village):
        return [place for place, minutes in self.around[village].items() if minutes <= self.max_travel]

    def usable_in_reach(self, village):
        return [place for place in self.in_reach(village) if place in self.usable]

    def budgets_out(self, place):
        return [budget for budget in self.district.venues[place].needs() if self.days_left[budget] == 0]


# ## A check for each rule

def shown(minutes):
    """The nearest whole minute, with a half going up."""
    return (2 * minutes + 1) // 2


def check_trips_are_quickest_and_within_the_limit(run):
    for visit in run.visits:
        minutes = run.district.minutes_along(visit.stops)
        assert visit.stops[-1] == visit.place and minutes <= run.max_travel, visit.row
        assert minutes == run.around[visit.village][visit.place], visit.row


def check_trips_are_rounded_once(run):
    for visit in run.visits:
        assert visit.minutes == shown(run.district.minutes_along(visit.stops)), visit.row


def check_each_village_has_one_camp(run):
    for visit in run.visits:
        assert visit.place == run.camp_of[visit.village], visit.row


def check_priority_villages_are_starred(run):
    for visit in run.visits:
        assert visit.is_starred == (visit.village in run.district.priority), visit.row


def check_each_day_is_used_and_within_capacity(run):
    for camp in run.camps:
        load = collections.Counter()
        for visit in camp.visits:
            load[visit.day] += visit.people
        assert len(load) == camp.days, camp.heading
        assert max(load.values()) <= run.district.venues[camp.place].capacity, camp.heading


def check_camps_have_power_and_signal(run):
    for camp in run.camps:
        assert camp.place in run.usable, camp.heading
        hired = " and ".join(f"a {budget}" for budget in run.district.venues[camp.place].hires())
        assert camp.heading.endswith(f"a day, with {hired}" if hired else "a day"), camp.heading


def check_budgets_are_kept(run):
    for budget, days in run.days_left.items():
        assert days >= 0, budget


def check_summary_adds_up(run):
    served, demand = sum(run.served.values()), sum(run.district.demand.values())
    assert f"Served: {served:,} of {demand:,} people" in run.summary
    for budget, days in run.budgets.items():
        line = rf"{budget.title()} days: {days - run.days_left[budget]} of {days}\b"
        assert bool(re.search(line, run.summary)) == (days > 0), budget


def check_everyone_unserved_is_listed(run):
    demand, priority = run.district.demand, run.district.priority
    waiting = [village for village in demand if run.served[village] != demand[village]]
    waiting.sort(key=lambda village: village not in priority)
    assert [shortfall.village for shortfall in run.shortfalls] == waiting
    for village, people, shown_demand, _ in run.shortfalls:
        assert run.served[village] + people == shown_demand == demand[village], village


def check_nobody_waits_for_an_unused_seat_or_day(run):
    for village, *_ in run.shortfalls:
        own_camp = run.camp_of.get(village)
        for place in [own_camp] if own_camp else run.usable_in_reach(village):
            assert run.empty_seats.get(place, 0) == 0, f"{village} could have an empty seat at {place}"
            assert run.budgets_out(place), f"{village} could have another day at {place}"


def check_reasons_are_true(run):
    for shortfall in run.shortfalls:
        assert shortfall.reason in true_reasons(run, shortfall.village), shortfall.village


def true_reasons(run, village):
    """Every wording that the report may give a village. There's one for each venue in a tie."""
    around, limit = run.around[village], run.max_travel

    def nearest(places):
        least = min(around[place] for place in places)
        figure = f"just over {limit}" if least > limit == shown(least) else shown(least)
        return {at: f"Hall at {at} ({figure} min)" for at in places if around[at] == least}

    def out_of(place):
        *others, last = run.budgets_out(place)
        return f"out of {', '.join(others)} and {last} days" if others else f"out of {last} days"

    def out_of_days(wording, places):
        return [f"{out_of(place)}: {wording.format(label)}" for place, label in nearest(places).items()]

    def lack(place):
        venue = run.district.venues[place]
        missing = ["power"] * (not venue.has_power) + ["signal"] * (not venue.has_signal)
        return " or ".join(missing) + ", and no road for a generator" * (place in run.roadless)

    if village in run.camp_of:
        return out_of_days("its camp, {}, is full", [run.camp_of[village]])
    if camps := [place for place in run.in_reach(village) if place in run.seats]:
        return out_of_days("every camp in reach is full, the nearest being {}", camps)
    if places := run.usable_in_reach(village):
        return out_of_days("it could use {}", places)
    if places := run.in_reach(village):
        return [f"no usable venue in reach: {label} has no {lack(place)}"
                for place, label in nearest(places).items()]
    if places := [place for place in around if place in run.usable]:
        return [f"too far: the nearest usable venue is {label}" for label in nearest(places).values()]
    return ["no path leads to a venue with power and signal"]


def check_nearer_people_come_first(run):
    priority = run.district.priority
    longest_trip = collections.Counter()  # by camp and standing
    for visit in run.visits:
        seats = (visit.place, visit.village in priority)
        longest_trip[seats] = max(longest_trip[seats], run.district.minutes_along(visit.stops))
    for village, *_ in run.shortfalls:
        for place, minutes in run.around[village].items():
            if run.camp_of.get(village) in (None, place):
                longest = longest_trip[place, village in priority]
                assert longest <= minutes, f"{village} is nearer to {place} than someone seated there"


def choices_of_waiting_priority_villages(run):
    """Yields each such village with each usable venue in its reach, and the seats that it would give up."""
    for village, *_ in run.shortfalls:
        if village in run.district.priority:
            for place in run.usable_in_reach(village):
                yield village, place, 0 if place == run.camp_of.get(village) else run.served[village]


def check_priority_villages_come_first_for_seats(run):
    for village, place, given_up in choices_of_waiting_priority_villages(run):
        yieldable_seats = run.seats.get(place, 0) - run.priority_at[place]
        assert yieldable_seats <= given_up, f"{village} could use {place}"


def check_priority_villages_come_first_for_days(run):
    for village, place, given_up in choices_of_waiting_priority_villages(run):
        own_camp = run.camp_of.get(village)
        hired = run.district.venues[own_camp].hires() if own_camp else []
        if run.spare_days["team"] or any(run.days_left[budget] == 0 for budget in hired):
            assert run.is_hiring, f"{village} could use a team day"
            seats = seats_on_spare_days(run, place, own_camp, given_up)
            assert seats <= given_up, f"{village} could use a day at {place}"


def seats_on_spare_days(run, place, own_camp, given_up):
    """The seats that a village could have here, with the spare days and those that its leaving frees."""
    days = dict(run.spare_days)
    if own_camp:
        people, venue = run.priority_at[own_camp], run.district.venues[own_camp]
        for budget in venue.needs():
            days[budget] += venue.days_to_seat(people) - venue.days_to_seat(people - given_up)
    venue = run.district.venues[place]
    return -run.priority_at[place] % venue.capacity + venue.capacity * min(map(days.get, venue.needs()))


def check_villages_on_no_path_are_warned_of(run):
    assert run.warnings.splitlines() == [
        f'camp-sites: warning: the village "{village}" is on no path. Is it misspelled?'
        for village in run.district.demand if not run.district.neighbors[village]
    ]


def check_hiring_is_no_worse(run):
    if run.is_hiring:
        without_hiring, _ = plan(run.max_travel, team=run.budgets["team"])
        assert people_served(run.report) >= people_served(without_hiring)


def check(district, max_travel, team, generator=0, dish=0, out="team"):
    """Checks every rule, and returns the report. `out` is a budget that's too small to serve everyone."""
    run = Run(district, max_travel, {"team": team, "generator": generator, "dish": dish})
    check_trips_are_quickest_and_within_the_limit(run)
    check_trips_are_rounded_once(run)
    check_each_village_has_one_camp(run)
    check_priority_villages_are_starred(run)
    check_each_day_is_used_and_within_capacity(run)
    check_camps_have_power_and_signal(run)
    check_budgets_are_kept(run)
    check_summary_adds_up(run)
    check_everyone_unserved_is_listed(run)
    check_nobody_waits_for_an_unused_seat_or_day(run)
    check_reasons_are_true(run)
    check_nearer_people_come_first(run)
    check_priority_villages_come_first_for_seats(run)
    check_priority_villages_come_first_for_days(run)
    check_villages_on_no_path_are_warned_of(run)
    check_hiring_is_no_worse(run)
    assert run.days_left[out] == 0, "this budget is too small to serve everyone"
    return run.report


# ## The districts

def check_hill_moves(size):
    """Hill's shed runs out of generator days, among priority villages that need all the other days."""
    others = [f"V{at}" for at in range(size)]
    write_sheet("villages.csv", "name,demand,priority",
                [("Hill", 250, "yes"), ("Town", 40, "yes")] + [(at, 100, "yes") for at in others])
    write_sheet("paths.csv", "from,to,minutes,kind",
                [("Hill", "Ford", 40, "road"), ("Town", "Ford", 30, "road")]
                + [(at, "Market", 20, "road") for at in others])
    write_sheet("venues.csv", "name,place,power,signal,capacity",
                [("Shed", "Hill", "no", "yes", 100), ("Hall", "Ford", "yes", "no", 90)]
                + [("School", at, "yes", "yes", 100) for at in others])
    report, _ = plan(60, team=size + 3, generator=2, dish=3)
    assert people_served(report) == [100 * size + 270] * 2, people_served(report)


check_hill_moves(size=1_000)

check(District(10_000), max_travel=60, team=2_000)
# There aren't enough days even for the priority villages.
check(District(2_000), max_travel=60, team=60)
# Nearly every village can reach every venue.
report = check(District(400), max_travel=10_000, team=60)
assert plan(10_000, team=60)[0] == report, "the same survey got another plan"

# First the team days run out, and then only the hired ones do.
check(District(1_000, equipped=0.6, road_share=0.4), max_travel=60, team=250, generator=40, dish=30)
check(District(1_000, equipped=0.4, road_share=0.4), max_travel=60, team=1_000, generator=5, dish=3,
      out="dish")
# One hired day gains less than two searches differ by.
check(District(500), max_travel=60, team=100, generator=1)

# Times have decimals. Tenths make many halves and ties, and hundredths make many near misses.
check(District(2_000, decimals=2), max_travel=60, team=400)
check(District(1_000, equipped=0.6, road_share=0.4, decimals=1), max_travel=60, team=200, generator=20,
      dish=20)
