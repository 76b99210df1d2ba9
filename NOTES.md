# Notes

## Rules that must always hold
1. No village is sent to a camp unless the listed paths lead there within the travel limit, before
   any rounding. Nobody's trip is over the limit, going or coming home.
2. Nobody is counted twice: a village has one camp at most, and no more places than its demand.
3. No day at a camp has more people than the venue can serve in a day.
4. The plan never spends more team, generator or dish days than their budgets, and spends none on
   nobody.
5. Every camp day has power and signal, its venue's own or hired. No generator goes to a place
   without a road.
6. A priority village is never left waiting while others get seats, team days or hired days that it
   could use, however large the district. It isn't split between camps, so if it's served in part, it
   can only use another venue by moving, and it moves when it would get more there than it gives up:
   - from the seats that are empty or given to others, or
   - from the days that no priority people need and those that its leaving frees. It needn't move for
     these if its camp is out of team days only, and priority people need them all.

   Otherwise the rest of its people wait, even while others have those seats. If it waits only for
   equipment, that doesn't stop others from getting team days.
7. Everyone who isn't served is listed, by village, with a reason that's true. A budget that's said
   to be out is all spent, and the venue named needs it.
8. Nobody with no other camp waits while a camp in their reach seats someone of the same standing
   from farther away. Two villages have the same standing if both are priorities, or neither is.
9. Every village that's on no path is named in a warning, and no other village is.
10. Nobody waits while the days left over would pay for another day at their camp or, if they have
    none, at any usable venue in reach.
11. Offering hired days never gives a worse plan than offering none: never fewer priority people,
    nor, with equally many of those, fewer people.
12. The report never shows a fraction of a minute, and no trip's figure is more than half a minute
    from the total of its paths.
13. No line of a sheet is swallowed by another without a warning.

## Other rules that a user would notice
- Seating the nearer people first may serve fewer people where that serves more priority people, but
  only where rule 6 demands it. A priority village that loses seats to a nearer one has to move if
  another camp would then give it more, and the seats that it leaves may stay empty.
- A venue stays usable once a budget that it needs is spent.
- "No path leads to a venue with power and signal" counts hired power and signal too, so it's only
  said of a village with no path to any usable venue.
- A team day leaves out the team's own travel and setting up. Days are counted from 1 at each camp, with
  no dates or team rosters.
- A trip of exactly the travel limit is within reach. Travel inside a village takes no time.
- Of two villages that are equally near a camp, either may have the seats.
- Footpaths and roads count alike for people's trips.
- The slower direction is taken path by path, so a trip that climbs and then descends can count for more
  than it takes either way.
- Names match whatever their case, the spaces around them, the kind and number of spaces between
  their words, and any invisible characters, such as the joiners in Indic scripts. Two villages
  can't share a name, and two venues can only if they're in different places.
- Demands, capacities and options are from 0 to 4,294,967,295, but a capacity is at least 1. A third
  decimal in a path's minutes is a mistake even if it's 0.
- A route's exact total has to stay under about 92 thousand million million minutes, which takes over
  21 million of the longest paths in a row. Beyond that the run stops with 101.
- The first mistake in a sheet stops the run, with its file and line. A path from a place to itself
  is a mistake, and so is a missing `priority` column, or two columns with a heading that's read.
- A line ends with LF or CR LF. A CR by itself is a mistake, or inside quotes just part of the cell.
- A village on no path gets its warning whatever its demand, and even if it has a venue.
- A village with no demand is neither sent to a camp nor listed as unserved, but routes may pass it.
- A sheet may be a link to another file in its folder, but not to one outside it.
- Camps are listed in the order of venues.csv. Unserved villages are in the order of villages.csv,
  with the priority ones first.
