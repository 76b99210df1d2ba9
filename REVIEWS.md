# Reviews

## 2027-01-07, at f0ab5ef

One small bug, which takes a large district to show. No panic, lost data or broken numbered rule.

### Bug: a priority village stays at a camp that's out of hired days, though moving would serve more of it

    mkdir survey
    { echo name,demand,priority; echo Hill,250,yes; echo Town,40,yes
      seq -f 'V%g,30,yes' 1000; } > survey/villages.csv
    { echo from,to,minutes,kind; echo Hill,Ford,40,road; echo Town,Ford,40,road
      seq -f 'V%g,Market,20,road' 1000; } > survey/paths.csv
    { echo name,place,power,signal,capacity; echo Shed,Hill,no,yes,100; echo Hall,Ford,yes,no,90
      seq -f 'School,V%g,yes,yes,30' 500; } > survey/venues.csv
    tmp/main survey --team-days 800 --max-travel 60 --generator-days 2 --dish-days 3

**The right answer** has Hill at the Hall, and serves 24,180 people. NOTES.md says of a priority village
that's served in part: "If such a village's camp is out of hired days, it moves to another venue when
it would get more there, from the days that no priority people need and those that its leaving frees."
Leaving the Shed frees two team days, two dish days are unspent, and Town's day at the Hall has 50
empty seats. So Hill would get 230 seats in place of 200, and nobody would lose one.

**What it did:** it served 24,150, with Hill at the Shed and "Dish days: 1 of 3", and printed

    Hill *         50     250  out of team and generator days: its camp, Shed at Hill (0 min), is full

Hill does move with 250 schools in place of 500, though it has no path to any of them. README.md's
proved rule leaves this case out, since priority people need every team day, but NOTES.md's doesn't.
It didn't turn up in 18 generated districts of 300 to 10,000 villages that were checked for it.

### For the owner to decide
Each of these looks deliberate, was seen, and could hurt a user.
- **A misspelling can go without a warning.** Priority village Hill has one long path, and is spelled
  "Hil" on two short ones. It's listed as "too far … (100 min)", though it's 10 minutes from the camp.
- **Two junctions with one name are one place.** Hill is 10 minutes from one "Bridge", and Town is 10
  from another, hours away. Hill is sent on a trip of "20" minutes that doesn't exist, with no warning.
- **"Too far" can show the limit itself.** With a limit of 60, a priority village at 60.01 minutes is
  "too far: … (60 min)". This is the open question in NOTES.md.
- **One camp per village can put others before priority people.** 10 of priority village Hill's 50 wait
  at a full camp, while a second camp in its reach gives 10 seats to a village with no priority.
- **People walk to save a team day that's then unspent.** Two villages of 40 each have a venue for 80,
  and are 170 minutes apart. With 10 team days and a limit of 180, one village walks, and 9 days are left.
- **Any road will do for a generator,** even five minutes of road that only a footpath leads to.
- **A wider limit can give a worse plan.** Raising it from 60 to 61 did so in 7 of 400 districts of 30 to
  150 villages. One served 2,125 people in place of 2,175, and one served 9 fewer priority people.
- **Hiring can take longer than README.md says.** 2,000 villages of about 550 people each, with 8,000
  team days and 2,000 of each hired kind, took 17 seconds.

### What was tried
- 27,000 random districts of up to 60 villages, with ties, paths of no time, decimals, hiring and the
  largest numbers. A separate script checked each report's routes, rounding, counts, capacities, budgets
  and consecutive days. Samples were also compared with the plan that hires nothing and, in whole minutes,
  with the build from before decimals. Nothing was wrong.
- 10,000 districts of up to 6 villages against exhaustive search. All served the most priority people
  possible, and then the most people.
- Grids and stars of up to 100,000 villages, limits that put every venue in reach, and a camp of a million
  days. The slowest took 94 seconds, for 100,000 villages with hiring.
- 35 ways to write `minutes`. Sheets with byte-order marks, other encodings and line ends, stray quotes,
  control characters, Indic spellings, a row of totals or their contents twice. A sheet cut short, sheets
  and folders behind links, and a report given back as a sheet.
