# Reviews

## 2027-01-07, at f0ab5ef

One small bug, which takes a large district to show. No panic, lost data or broken numbered rule.

### Bug: a priority village stays at a camp that's out of hired days, though moving would serve more of it

    mkdir survey
    { echo name,demand,priority; echo Hill,250,yes; echo Town,40,yes
      seq -f 'V%g,30,yes' 1000; } > survey/villages.csv
    { echo from,to,minutes,kind; echo Hill,Ford,40,road; echo Town,Ford,40,road
      seq -f 'V%g,Market,20,road' 1000; } > survey/paths.csv
    { echo name,place,power,signal,capacity; echo Shed,Hill,no,yes,100; echo Hall,Ford,yes,no,90
      seq -f 'School,V%g,yes,yes,30' 500; } > survey/venues.csv
    tmp/main survey --team-days 800 --max-travel 60 --generator-days 2 --dish-days 3

**The right answer** has Hill at the Hall, and serves 24,180 people. NOTES.md says of a priority village
that's served in part: "If such a village's camp is out of hired days, it moves to another venue when
it would get more there, from the days that no priority people need and those that its leaving frees."
Leaving the Shed frees two team days, two dish days are unspent, and Town's day at the Hall has 50
empty seats. So Hill would get 230 seats in place of 200, and nobody would lose one.

**What it did:** it served 24,150, with Hill at the Shed and "Dish days: 1 of 3", and printed

    Hill *         50     250  out of team and generator days: its camp, Shed at Hill (0 min), is full

Hill does move with 250 schools in place of 500, though it has no path to any of them. README.md's
proved rule leaves this case out, since priority people need every team day, but NOTES.md's doesn't.
It didn't turn up in 18 generated districts of 300 to 10,000 villages that were checked for it.

### For the owner to decide
Each of these looks deliberate, was seen, and could hurt a user.
- **A misspelling can go without a warning.** Priority village Hill has one long path, and is spelled
  "Hil" on two short ones. It's listed as "too far … (100 min)", though it's 10 minutes from the camp.
- **Two junctions with one name are one place.** Hill is 10 minutes from one "Bridge", and Town is 10
  from another, hours away. Hill is sent on a trip of "20" minutes that doesn't exist, with no warning.
- **"Too far" can show the limit itself.** With a limit of 60, a priority village at 60.01 minutes is
  "too far: … (60 min)". This is the open question in NOTES.md.
- **One camp per village can put others before priority people.** 10 of priority village Hill's 50 wait
  at a full camp, while a second camp in its reach gives 10 seats to a village with no priority.
- **People walk to save a team day that's then unspent.** Two villages of 40 each have a venue for 80,
  and are 170 minutes apart. With 10 team days and a limit of 180, one village walks, and 9 days are left.
- **Any road will do for a generator,** even five minutes of road that only a footpath leads to.
- **A wider limit can give a worse plan.** Raising it from 60 to 61 did so in 7 of 400 districts of 30 to
  150 villages. One served 2,125 people in place of 2,175, and one served 9 fewer priority people.
- **Hiring can take longer than README.md says.** 2,000 villages of about 550 people each, with 8,000
  team days and 2,000 of each hired kind, took 17 seconds.

### What was tried
- 27,000 random districts of up to 60 villages, with ties, paths of no time, decimals, hiring and the
  largest numbers. A separate script checked each report's routes, rounding, counts, capacities, budgets
  and consecutive days. Samples were also compared with the plan that hires nothing and, in whole minutes,
  with the build from before decimals. Nothing was wrong.
- 10,000 districts of up to 6 villages against exhaustive search. All served the most priority people
  possible, and then the most people.
- Grids and stars of up to 100,000 villages, limits that put every venue in reach, and a camp of a million
  days. The slowest took 94 seconds, for 100,000 villages with hiring.
- 35 ways to write `minutes`. Sheets with byte-order marks, other encodings and line ends, stray quotes,
  control characters, Indic spellings, a row of totals or their contents twice. A sheet cut short, sheets
  and folders behind links, and a report given back as a sheet.

## 2027-01-07, at 6d0031f

A second review of the same code, which looked where the first didn't. One more small bug, in speed.
No panic or wrong report. The bug above is still there.

### Bug: a table of times between all villages takes over a minute, and a third longer than before decimals

A map app can give the time between every two villages. This makes such a survey, in whole minutes:

    mkdir survey
    python3 - <<'END'
    import math, random
    random.seed(1); n = 2000
    at = [(random.uniform(0, 150), random.uniform(0, 150)) for _ in range(n)]
    def save(name, *lines): print(*lines, sep="\n", file=open(f"survey/{name}.csv", "w"))
    save("villages", "name,demand,priority", *(f"V{i},{50 + i % 100}," for i in range(n)))
    save("venues", "name,place,power,signal,capacity", *(f"School,V{i},yes,yes,80" for i in range(n)))
    save("paths", "from,to,minutes,kind",
         *(f"V{i},V{j},{int(math.dist(at[i], at[j])) + 1},road" for i in range(n) for j in range(i)))
    END
    time tmp/main survey --team-days 800 --max-travel 120 > /dev/null

**The right answer** comes as fast as it did before decimals, as the ticket and rule 13 of NOTES.md
require. README.md also says that 2,000 villages take a few seconds. That's within reach: a plain C
program read these paths and found every quickest time within the limit in 6.5 seconds.

**What it did:** it printed the same report as the build from before decimals, e90acbc, but was slower
in every run. Both came from `stet build`, and they ran in turn on an idle machine.

| Survey | e90acbc | Now |
|-|-|-|
| As above | 57 and 63 s | 77 and 85 s |
| With `n = 1000` | 7.4 to 7.9 s | 10.7 to 11.8 s |
| As above, with only the paths of 15 minutes or less | 4.5 s | 4.5 s |

A grid of 5,000 villages and a map of about 360,000 junctions were about as fast as before.

### For the owner to decide
Each of these was seen, and could hurt a user. None breaks a written rule, or is in the list above.
- **A path that's listed each way gets the quicker time both ways.** With Hill to Town at 40 minutes, and
  the climb back at 110, Hill is sent to Town under a limit of 60, "each way", with no warning.
- **Listing each way also hides a misspelling.** With "Hil,Town" and "Town,Hil" there's no warning of
  a dead end. Priority village Hill, which has another path, is told that "no path leads to a venue".
- **A village that's missing from villages.csv becomes a junction.** If it has a venue or two paths,
  there's no warning, and the report can say "Still unserved: nobody". Ditto marks (") that were typed
  by hand in a notes column, on two rows running, lost priority village Hill's row in this way.
- **Hours and minutes are read as minutes.** `1.30`, for an hour and a half, was refused before decimals.
  Now it's a trip of 1 minute.
- **A larger budget can give a worse plan.** One more team, generator or dish day did so in 27 of 1,500
  districts of 12 to 120 villages. In one, 33 team days served 2,591 people where 32 served 2,741, and
  14 fewer priority people. Rule 11 only compares hiring with no hiring.
- **Sorting the sheets can change how many are served.** Shuffling the rows did so in 147 of those
  districts, by as many as 110 people. In 7 it changed the priority people, by up to 15.
- **One camp per village holds even for two venues in that village.** Hill has 500 people, a school with
  no power and a hall with no signal, each for 50 a day. With 10 team days and 5 of each hired kind,
  250 wait, "out of dish days", while 5 team days and all 5 generator days are unspent.
- **Priority villages may come last at their camp.** Hill's 20 priority people get day 6 of 6, after 400
  others, so they're the ones to lose if the camp ends early.

### What was tried
- 20,000 districts of up to 9 villages, many with long camps and hiring, against exhaustive search on
  team days and hired days as well as people. All served the most priority people possible. One served
  10 people too few, two spent a team day too many, and one spent two hired days too many.
- Over 600 districts of 10 to 3,000 villages, searched for one simple move that would improve the plan.
  None of those moves would have served more people. Ten plans, all for 2,000 villages or more, could
  have saved a few days by changing a venue.
- About 3,000 districts of 4 to 20,000 villages, for panics and time alone, with large villages, short
  roads and wide limits. All gave a plan. The slowest took 37 seconds, for 20,000 villages.
- Options in other orders, repeated or cut short, and 17 odd names for the folder. Standard error full
  or closed, and 100,000 warnings into a slow pipe, of which none was lost. A mistake's line number after
  a cell of two lines.
