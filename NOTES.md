# Notes

## Open questions about the spec
- **May seating the nearer people first ever serve fewer people, if it serves more priority people?**
  Decided yes, but only where rule 6 demands it. A priority village that loses seats to a nearer one
  has to move if another camp would then give it more, at the cost of people with no priority. The
  seats that it leaves may stay empty, or their day may have to go to priority people elsewhere. That
  can only happen if the search had missed a way to serve more priority people. It has only been seen
  with the search cut short on purpose, but a very large district cuts it short too.

## Rules that must always hold
1. No village is sent to a camp unless the listed paths lead there within the travel limit.
2. Nobody is counted twice: a village has one camp at most, and no more places than its demand.
3. No day at a camp has more people than the venue can serve in a day.
4. The plan never spends more team days than the budget, and spends none on nobody.
5. No camp stands at a venue without power or without signal.
6. A priority village is never left waiting while others get a seat or a team day that it could use
   without being split between two camps.
7. Everyone who isn't served is listed, by village, with a reason that's true.
8. Nobody with no other camp waits while a camp in their reach seats someone of the same standing
   from farther away. Two villages have the same standing if both are priorities, or neither is.
9. Every village that's on no path is named in a warning, and no other village is.

## Other rules that a user would notice
- A village has one camp, though it may come on several days, and may be served in part. So a priority
  village that's served in part can only use another camp's seats if it would get more there than it
  gives up. Otherwise the rest of its people wait, even while others have those seats.
- Priority is absolute, and is counted in people, not villages. One more person from a priority
  village outweighs any number of others, even if that person costs a whole team day.
- Saving a team day comes before saving travel, even with days to spare, since the travel limit is
  what bounds the trips. So a generous limit gives few camps and long trips.
- A camp needs both power and signal. Nothing models a generator or a hotspot.
- A team day is one desk at one venue for one day, without the team's own travel or setting up. Days
  are counted from 1 at each camp, with no dates or team rosters.
- A trip of exactly the travel limit is within reach. Travel inside a village takes no time.
- Nearer means fewer minutes by the quickest route. Of two villages that are equally near, either
  may have the seats.
- Footpaths and roads count alike. The kind only appears in the printed route.
- Names match whatever their case, the spaces around them, the kind and number of spaces between
  their words, and any invisible characters, such as the joiners in Indic scripts. Two villages
  can't share a name, and two venues can only if they're in different places.
- Numbers are whole, from 0 to 4,294,967,295, and a capacity is at least 1.
- The first mistake in a sheet stops the run, with its file and line. A path from a place to itself
  is a mistake, and so is a missing `priority` column, or two columns with a heading that's read.
- A village on no path gets its warning whatever its demand, and even if it has a venue or really is
  cut off. These warnings are in the order of villages.csv, and come before any about junctions.
- A junction on just one path, with no venue, gets a warning as a likely misspelling.
- A village with no demand is neither sent to a camp nor listed as unserved, but routes may pass it.
- A camp lasts as few days as hold its people, so a village may be split over consecutive days.
- A sheet may be a link to another file in its folder, but not to one outside it.
- Camps are listed in the order of venues.csv. Unserved villages are in the order of villages.csv,
  with the priority ones first.
