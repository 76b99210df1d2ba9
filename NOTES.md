# Notes

## Open questions about the spec
- **May one village be sent to two camps?** Decided no, since the spec speaks of "its camp". A
  village may come on several days, and may be served in part.
- **How strong is a priority?** Decided that it's absolute: one more person from a priority village
  outweighs any number of others, even if that person costs a whole team day. Among priority
  villages, the number of people decides, and not the number of villages.
- **Does a venue need both power and signal?** Decided yes. Nothing models a generator or a hotspot.
- **Do team days include the team's own travel and setting up?** Decided no. A team day is one desk
  at one venue for one day. Days are counted from 1 at each camp, with no dates or team rosters.

## Rules that must always hold
1. No village is sent to a camp unless the listed paths lead there within the travel limit.
2. Nobody is counted twice: a village has one camp at most, and no more places than its demand.
3. No day at a camp has more people than the venue can serve in a day.
4. The plan never spends more team days than the budget.
5. No camp stands at a venue without power or without signal.
6. A priority village is never left waiting while others get a seat or a team day that it could use.
7. Everyone who isn't served is listed, by village, with a reason that's true.
