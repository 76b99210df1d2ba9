# camp-sites

Chooses where temporary help desks for public digital services should stand, and for how long, so
that remote villages can reach one. It prints the camp list, day by day with each village's route,
and then the villages still unserved, with the reason for each.

    stet build -o camp-sites
    ./camp-sites example --team-days 4 --max-travel 60

`--team-days` is the budget, and `--max-travel` is the most minutes that anyone travels one way. The
report begins and ends like this:

    Served: 315 of 465 people
    Served from priority villages (*): 60 of 60 people
    Team days: 4 of 4, at 3 camps
    Travel limit: 60 min each way

    Camp 1: Panchayat Office at Ambapani. 2 days, 160 people, up to 80 a day
    Day  Village      People  Minutes  Route
      1  Ambapani         70        0  in the village
    ...
    Kusumi           45      45  no usable venue in reach: Anganwadi at Kusumi (0 min) has no signal
    Nuagaon          30      30  too far: the nearest usable venue is Primary School at Tikiri (75 min)
    Sana Tapu        15      15  no path leads to a venue with power and signal
    Tikiri           50      50  out of team days: it could use Primary School at Tikiri (0 min)

It exits with 0 for any plan, even one that leaves people unserved, with 1 for a mistake in a sheet,
with 2 for a wrong option or a sheet that can't be read, and with 3 if output was lost.

## Hiring generators and dishes
`--generator-days` and `--dish-days` are two more budgets, which are 0 if left out. Besides its team
day, each camp day spends a generator day if the venue has no power, and a dish day if it has no
signal. A dish can go anywhere, but a generator only goes to a place at either end of a listed road.
A venue is *usable* if whatever it lacks can go there and has a budget above 0.

In the example, no number of team days reaches Kusumi, whose one venue has no signal. A dish does:

    ./camp-sites example --team-days 10 --max-travel 60 --generator-days 2 --dish-days 1

    Served: 415 of 465 people
    Served from priority villages (*): 60 of 60 people
    Team days: 9 of 10, at 5 camps
    Generator days: 0 of 2
    Dish days: 1 of 1
    ...
    Camp 4: Anganwadi at Kusumi. 1 day, 40 people, up to 40 a day, with a dish
    ...
    Kusumi            5      45  out of dish days: its camp, Anganwadi at Kusumi (0 min), is full

A reason names every budget that another day at its venue needs and that's all spent, as in "out of
team and dish days". If generator days were offered and the venue has neither power nor a road, "no
usable venue in reach" ends with ", and no road for a generator".

## The survey
The folder holds three CSV files in UTF-8, as example/ does. Columns may come in any order, and
others are ignored.

| File | Columns |
|-|-|
| villages.csv | `name`, `demand` in people, and `priority`, which is yes, no or blank |
| paths.csv | `from`, `to`, `minutes`, and `kind`, which is footpath or road |
| venues.csv | `name`, `place`, `power` and `signal` as yes or no, and `capacity` in people a day |

A path's `minutes` is a number from 0 to 4294967295, which may end with a point and one or two digits,
as in 12, 12.5 or 0.05. `12.345`, `12.`, `.5` and `12,5` are mistakes. Demands, capacities and the
options are whole numbers.

The report shows whole minutes. It adds up a trip's paths first, and then rounds to the nearest minute,
with a half going up, so three paths of 10.4 show as 31. Only what's shown is rounded: the quicker
route, the nearer village and the travel limit all go by the exact totals. So with a limit of 60, a trip
of 60.4 is too far, and its reason says "(just over 60 min)".

A path goes both ways, and joins villages or junctions. Any name that isn't a village's is a
junction. A venue's place is a village or a junction.

Rows of one kind that join two places in both directions are one path, which takes the slower
direction's time. So `Hill,Town,40,footpath` and `Town,Hill,110,footpath` are one footpath of 110
minutes. A direction with several rows has its quickest. A road and a footpath stay separate, as do rows
that all go one way. It's one path for the warnings too.

A village that no path mentions may be misspelled in paths.csv, so it gets a warning on standard
error, which changes neither the report nor the exit code. The example has one that really is cut off:

    camp-sites: warning: the village "Sana Tapu" is on no path. Is it misspelled?

A cell in quotes may have several lines, as a real note may. But a stray quote, such as a ditto mark ("),
swallows the rows down to the next one. So every row that runs over several lines gets a warning, in any
sheet, even a header:

    camp-sites: warning: villages.csv, lines 2 to 3 are read as one row. Is there a stray quote?

These come before the other warnings, in the order villages, paths, venues, and then by line. They change
neither the report nor the exit code. A run that stops at a mistake prints only that.

## How it chooses
It aims for the most people from priority villages, then the most people in all, then the fewest
team days, then the fewest hired days of both kinds together, and then the least travel. So it hires
to save a team day, but not a walk. It gives each day to the venue that would serve the most, and
then keeps opening, closing and swapping venues while that does no worse. Each village has one camp,
so a village can be served in part while another camp has empty seats.

Offering hired days never gives a worse plan than offering none: never fewer priority people, nor,
with equally many of those, fewer people. It also makes the plan that hires nothing, and goes on from
that unless it has a better one already.

Last, it gives each camp's seats to the nearer people. Nobody with no other camp waits while a camp
in their reach seats someone of the same standing from farther away. Two villages have the same
standing if both are priorities, or neither is, so a priority village still comes before a nearer
one that isn't. This step costs no priority people. It serves as many people too, with one rare
exception that NOTES.md gives, in which it serves more priority people. With nothing to hire it costs
no team day, and otherwise it only spends more of them to serve more people, or more priority people.

The plan is a good one, but isn't always the best possible: another choice of venues or camps might
serve more people, even priority ones, or need fewer days or less travel. The same files and options
always give the same plan.

If the survey lists just the paths between neighbors, it takes a few seconds for 2,000 villages, and about
a minute for 100,000, or about twice as long with hiring. A full table, with the time between every two
villages, takes about 4 seconds for 1,000 villages and 25 for 2,000. That's with most of them in reach of
each other. A limit that's far above every time in the table takes about twice as long.

## What's proved, and what isn't
**Checked on every run, by checks that are proved.** The searches for routes and for a plan aren't
proved, but their answers are checked. If a check fails, the program exits with 101 and prints no plan.
It's proved that a plan which passes keeps the rules below. In them, "in reach", "farther" and "nearest"
go by exact times, over every possible route along the survey's paths.

Camps and budgets:
- Everyone at a camp has a route of listed paths from their village to it, within the travel limit.
- No village is counted for more than its demand, or comes to two camps.
- Every camp is at a usable venue, so no generator goes to a place without a road.
- Every camp day serves somebody, and no more people than the venue's capacity.
- The plan keeps within the team days, the generator days and the dish days.

While a village has people waiting, these hold for its camp. If it has no camp, they hold for every
usable venue in its reach:
- No seat there is empty, and the days left over wouldn't pay for another day there.
- No seat there goes to a village of the same standing that's farther away.
- If it's a priority village, only priority people have seats there. Another day there would need a
  budget that's all spent on days that priority people need.

A village isn't split between camps, so a priority village that's served in part can wait while others
are served elsewhere in its reach. While it waits:
- No other camp in its reach has more seats for it than it has now, counting those that are empty or
  given to villages with no priority.
- No other usable venue in its reach would seat more of it, using the days that priority people don't
  need and those that its leaving would free. That holds whenever its camp is out of hired days, or
  a team day is unspent or goes to others. If priority people need every team day, and its camp is out
  of nothing else, a large district can miss such a move.

Those still unserved:
- Every village that has people left is listed once, with how many, and no other village is.
- Each reason is true. A camp that's called full has no empty seat, a venue that's called nearest is the
  nearest of its kind, and the minutes are those of the quickest route.
- "Out of … days" names just the budgets that the venue needs and that are all spent.
- "No usable venue in reach" mentions a road just when generator days were offered, and the venue that
  it names has neither power nor a road.

**Proved.**
- Putting a camp's villages on days loses nobody, repeats nobody, overfills no day, and takes as few days
  as hold them.
- The villages that are picked out for a warning are just those that no path mentions, in the order of
  villages.csv. A village that's spelled right on one path and wrong on others isn't among them.
- Joining the rows of paths.csv only gives paths that are among those rows. If rows of a path's kind go
  the other way, it's no quicker than the quickest of them.
- Rounding a time gives the nearest whole minute, with a half going up.

**Where the proofs stop.** They begin with the sheets and options as they were read, so two junctions
with the same name count as one place, and a path that's listed one way takes as long coming back.
They end before the report is worded. They don't say that a run finishes, that its plan passes the checks,
or that it's the best plan.

**Only tested.**
- Reading the sheets. Generated districts are written out and have to read back the same.
- That rows which go both ways make exactly one path, with just the slower time, and that no other row is
  lost. Trips are also added up from the rows, going and coming home, and have to be within the limit.
- Picking out the junctions and the rows of several lines to warn of, and printing the warnings.
- The printed report. For districts of up to 10,000 villages, a script works out the routes, counts,
  priorities, who is nearer and the reasons again from the sheets, and compares them with the printed
  text. With hiring, it does that for up to 1,000 villages, and with decimals for up to 2,000.
- That each figure of minutes in the report is its trip's total, rounded once, and that a trip which is
  too far never reads as within the limit.
- That paths in whole minutes give the same routes as before decimals were allowed, even in a tie.
- That full tables of times are as fast as they were then. Run slow/speed.py by hand for that.
- That offering hired days never gives a worse plan than offering none.
- That the searches' answers pass the checks, even when the search for a plan is cut short.
- That a village's printed route to its camp is the quickest, and that its days are consecutive.
- What it costs to seat the nearer people first.
- How good the plans are. Those for 200 small districts, half of them with hiring, are compared
  with the best possible.
