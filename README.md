# camp-sites

camp-sites is a command for a foundation that sends teams to help villagers sign up for public services.
It chooses where their temporary help desks, called camps, should stand, and for how long, so that remote
villages can reach one. You give it a survey of a district's villages, paths and possible venues. It
prints the camps, day by day with each village's route, and then the villages that are still unserved,
with the reason for each.

## Running it
Build it, and run it on the survey in example/:

    stet build -o camp-sites
    ./camp-sites example --team-days 4 --max-travel 60

`--team-days` is the budget, and a team day is one team at one venue for one day. `--max-travel` is the
most minutes that anyone travels one way. The example prints a warning, and then its report:

    camp-sites: warning: the village "Sana Tapu" is on no path. Is it misspelled?
    Served: 315 of 465 people
    Served from priority villages (*): 60 of 60 people
    Team days: 4 of 4, at 3 camps
    Travel limit: 60 min each way

    Camp 1: Panchayat Office at Ambapani. 2 days, 160 people, up to 80 a day
    Day  Village      People  Minutes  Route
      1  Ambapani         70        0  in the village
      1  Gudari           10       55  road to Chandpur, road to Ambapani
      2  Gudari           45       55  road to Chandpur, road to Ambapani
      2  Bhalupada *      35       45  footpath to River Ford, road to Ambapani

    Camp 2: High School at Chandpur. 1 day, 95 people, up to 100 a day
    Day  Village   People  Minutes  Route
      1  Chandpur      95        0  in the village

    Camp 3: Health Centre at Dongar. 1 day, 60 people, up to 60 a day
    Day  Village     People  Minutes  Route
      1  Dongar          35        0  in the village
      1  Jhirpani *      25       50  footpath to Dongar

    Still unserved: 150 people in 6 villages
    Village    Unserved  Demand  Reason
    Dongar            5      40  out of team days: its camp, Health Centre at Dongar (0 min), is full
    Gudari            5      60  out of team days: its camp, Panchayat Office at Ambapani (55 min), is full
    Kusumi           45      45  no usable venue in reach: Anganwadi at Kusumi (0 min) has no signal
    Nuagaon          30      30  too far: the nearest usable venue is Primary School at Tikiri (75 min)
    Sana Tapu        15      15  no path leads to a venue with power and signal
    Tikiri           50      50  out of team days: it could use Primary School at Tikiri (0 min)

The command exits with 0 for any plan, even one that leaves people unserved. It exits with 1 for a mistake
in a sheet, with 2 for a wrong option or a sheet that can't be read, and with 3 if output was lost.

## The three sheets
A survey is a folder with three CSV files in UTF-8. Their columns may come in any order, and other columns
are ignored. Demands, capacities and the options are whole numbers.

**villages.csv** has a row for each village. Its `demand` is the number of people who need help. Its
`priority` is yes, no or blank. Priority villages are planned for first, and the report stars them.

    name,demand,priority
    Ambapani,70,
    Bhalupada,35,yes

**paths.csv** has a row for each path between two places, and its `kind` is footpath or road. A place is
a village or a junction, and any name that isn't a village's is a junction.

    from,to,minutes,kind
    Bhalupada,River Ford,30,footpath
    River Ford,Ambapani,15,road

**venues.csv** has a row for each building that could hold a camp, at a village or a junction. Its `power`
and `signal` are yes or no, and a camp needs both. Its `capacity` is the number of people that it can serve
in a day.

    name,place,power,signal,capacity
    Panchayat Office,Ambapani,yes,yes,80
    Anganwadi,Kusumi,yes,no,40

### Travel times
A path's `minutes` is a number from 0 to 4294967295, which may end with a point and one or two digits,
as in 12, 12.5 or 0.05. `12.345`, `12.`, `.5` and `12,5` are mistakes.

A path goes both ways, so one row is enough. Rows of one kind that join two places in both directions are
one path, which takes the slower direction's time. So `Hill,Town,40,footpath` and `Town,Hill,110,footpath`
are one footpath of 110 minutes, and count as one for the warnings too. A direction with several rows has
its quickest. A road and a footpath stay separate, as do rows that all go one way.

The report shows whole minutes. It adds up a trip's paths first, and then rounds to the nearest minute,
with a half going up, so three paths of 10.4 show as 31. Only what's shown is rounded: the quicker
route, the nearer village and the travel limit all go by the exact totals. So with a limit of 60, a trip
of 60.4 is too far, and its reason says "(just over 60 min)".

### Warnings
Warnings go to standard error, and change neither the report nor the exit code. A run that stops at a
mistake prints only that mistake. There are three kinds of warning, which come in this order:

1. A row runs over several lines, in any sheet, even as a header. It may have a real note in quotes. But
   a stray quote, such as a ditto mark ("), swallows the rows down to the next one. These warnings are in
   the order villages, paths, venues, and then by line.
2. A village is on no path. It may be misspelled in paths.csv, or really be cut off, as Sana Tapu is.
3. A junction is on just one path, and has no venue, so its name is probably misspelled.

## Hiring generators and dishes
A venue without power can hold a camp with a hired generator, and one without signal can with a hired
satellite dish. `--generator-days` and `--dish-days` are the budgets for these, and are 0 if left out.
Besides its team day, each camp day spends a generator day if the venue has no power, and a dish day if it
has no signal. A dish can go anywhere, but a generator only goes to a place at either end of a listed road.
A venue is *usable* if whatever it lacks can go there and has a budget above 0.

In the example, no number of team days reaches Kusumi, whose one venue has no signal. A dish does:

    ./camp-sites example --team-days 10 --max-travel 60 --generator-days 2 --dish-days 1

These are some of the lines in its report:

    Served: 415 of 465 people
    Team days: 9 of 10, at 5 camps
    Generator days: 0 of 2
    Dish days: 1 of 1
    Camp 4: Anganwadi at Kusumi. 1 day, 40 people, up to 40 a day, with a dish
    Kusumi            5      45  out of dish days: its camp, Anganwadi at Kusumi (0 min), is full

A reason names every budget that another day at its venue needs and that's all spent, as in "out of
team and dish days". If generator days were offered and the venue has neither power nor a road, "no
usable venue in reach" ends with ", and no road for a generator".

## How it chooses
It aims for the most people from priority villages, then the most people in all, then the fewest
team days, then the fewest hired days of both kinds together, and then the least travel. So one more
priority person outweighs any number of others, and it hires to save a team day, but not a walk.

It gives each day to the venue that would serve the most, and then keeps opening, closing and swapping
venues while that does no worse. A village may be served in part. A camp lasts as few days as hold its
people, so a village may come on several consecutive days.

Offering hired days never gives a worse plan than offering none: never fewer priority people, nor,
with equally many of those, fewer people. To be sure of that, it also makes the plan that hires nothing,
and goes on from that unless it has a better one already.

Last, it gives each camp's seats to the nearer people. Nobody with no other camp waits while a camp
in their reach seats someone of the same standing from farther away. Two villages have the same
standing if both are priorities, or neither is, so a priority village still comes before a nearer
one that isn't. This step costs no priority people. It serves as many people too, with one rare
exception that NOTES.md gives, in which it serves more priority people. With nothing to hire it costs
no team day, and otherwise it only spends more of them to serve more people, or more priority people.

The same files and options always give the same plan.

## How long it takes
If the survey lists just the paths between neighbors, it takes a few seconds for 2,000 villages, and about
a minute for 100,000, or about twice as long with hiring. A full table, with the time between every two
villages, takes about 4 seconds for 1,000 villages and 25 for 2,000. That's with most of them in reach of
each other. A limit that's far above every time in the table takes about twice as long.

## Limits
It can't catch every slip in the sheets:
- A village that's missing from villages.csv becomes a junction, and two junctions with one name are one
  place.
- A name that's misspelled on two paths gets no warning if it's spelled right on another.
- `1.30` is 1.3 minutes, and not an hour and a half.

A plan may not be the one that you'd choose:
- A village has one camp, even if it has two venues. So priority people may wait while others are served,
  or while another camp has empty seats.
- A priority village needn't move to a venue whose days would seat more of it, if its camp is out of team
  days only and priority people need them all. A large district can miss such a move.
- People may walk far to save a team day that's then unspent.
- Any road will do for a generator, even a short one that only a footpath leads to.
- A priority village may come on its camp's last day.
- The plan isn't always the best possible. Another might serve more people, even priority ones, or need
  fewer days or less travel.
- The plan can change with the order of the rows, and a wider limit or a larger budget can give a worse one.

## What's proved, and what isn't
**Checked on every run, by checks that are proved.** The searches for routes and for a plan aren't
proved, but their answers are checked. If a check fails, the program exits with 101 and prints no plan.
It's proved that a plan which passes keeps the rules below. In them, "in reach", "farther" and "nearest"
go by exact times, over every possible route along the survey's paths.

These hold for the camps and the budgets:
- Everyone at a camp has a route of listed paths from their village to it, within the travel limit.
- No village is counted for more than its demand, or comes to two camps.
- Every camp is at a usable venue, so no generator goes to a place without a road.
- Every camp day serves somebody, and no more people than the venue's capacity.
- The plan keeps within the team days, the generator days and the dish days.

While a village has people waiting, these hold for its camp. If it has no camp, they hold for every
usable venue in its reach:
- No seat there is empty, and the days left over wouldn't pay for another day there.
- No seat there goes to a village of the same standing that's farther away.
- If it's a priority village, only priority people have seats there. Another day there would need a
  budget that's all spent on days that priority people need.

A village isn't split between camps, so a priority village that's served in part can wait while others
are served elsewhere in its reach. While it waits:
- No other camp in its reach has more seats for it than it has now, counting those that are empty or
  given to villages with no priority.
- No other usable venue in its reach would seat more of it, using the days that priority people don't
  need and those that its leaving would free. That holds whenever its camp is out of hired days, or
  a team day is unspent or goes to others.

These hold for those who are still unserved:
- Every village that has people left is listed once, with how many, and no other village is.
- Each reason is true. A camp that's called full has no empty seat, a venue that's called nearest is the
  nearest of its kind, and the minutes are those of the quickest route.
- "Out of … days" names just the budgets that the venue needs and that are all spent.
- "No usable venue in reach" mentions a road just when generator days were offered, and the venue that
  it names has neither power nor a road.

**Proved.** These smaller steps are proved outright.
- Putting a camp's villages on days loses nobody, repeats nobody, overfills no day, and takes as few days
  as hold them.
- The villages that are picked out for a warning are just those that no path mentions, in the order of
  villages.csv. A village that's spelled right on one path and wrong on others isn't among them.
- Joining the rows of paths.csv only gives paths that are among those rows. If rows of a path's kind go
  the other way, it's no quicker than the quickest of them.
- Rounding a time gives the nearest whole minute, with a half going up.

**Where the proofs stop.** They begin with the sheets and options as they were read, so a path that's
listed one way takes as long coming back. They end before the report is worded. They don't say that a run
finishes, that its plan passes the checks, or that it's the best plan.

**Only tested.** The rest has tests, but no proof.
- The sheets are read correctly. Generated districts are written out, and have to read back the same.
- Rows that go both ways make exactly one path, with just the slower time, and no other row is lost. Trips
  are also added up from the rows, going and coming home, and have to be within the limit.
- The right junctions and rows of several lines are warned of, and all the warnings are printed.
- The printed report is right. For districts of up to 10,000 villages, test/large.py works out the routes,
  counts, priorities, who is nearer and the reasons again from the sheets, and compares them with the
  printed text. With hiring, it does that for up to 1,000 villages, and with decimals for up to 2,000.
- Each figure of minutes in the report is its trip's total, rounded once, and a trip that's too far never
  reads as within the limit.
- A village's printed route to its camp is the quickest, and its days are consecutive. In whole minutes,
  a tie between routes is settled as Stet's graph library would settle it.
- Offering hired days never gives a worse plan than offering none.
- The searches' answers pass the checks, even when the search for a plan is cut short.
- Seating the nearer people first costs no more than is said above.
- The plans are good. Those for 200 small districts, half of them with hiring, have to match the best
  possible in people and in days.
- Full tables of times are at least as fast as in a fixed build that slow/speed.py compares them with.

`stet prove --thorough` checks the proofs, and `stet test --thorough --scripts` runs the tests. Run
slow/speed.py by hand, since it takes minutes and needs an idle machine.

## Finding your way in the code
NOTES.md has the rules that must always hold. A run goes through the modules of src/ in this order:

1. survey.stet reads the sheets, and warnings.stet says what looks wrong in them.
2. travel.stet finds which venues each village can reach.
3. stages.stet makes a draft of the plan. search.stet improves it at random, and repairs.stet makes it
   keep the rules.
4. planner.stet turns the draft into days and routes, and has audit.stet, priorities.stet, nearness.stet
   and unserved.stet check them.
5. report.stet words the result.

A module's tests are beside it, and src/cases/ has runs of the whole command, by subject.
