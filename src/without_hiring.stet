// Makes sure that offering hired days never gives a worse plan than offering none, although a
// search with more venues to choose from can end up worse.
import ./district { VenueId, VillageId }
import ./draft { Draft }
import ./plan { Limits }
import ./search { Effort }
import ./stages

// Makes the very plan that the district gets with nothing to hire, and has the draft go on from
// that, unless it's better already. No later stage lowers the draft's merit.
pub fn adopt_unless_worse(edit draft: Draft, limits: Limits, effort: Effort) {
  var reach = copy draft.reach
  for edit trips in reach.items { trips.retain(trip => draft.kit(trip.venue) is :nothing) }
  no_hiring = Limits { ..limits, generator_days: 0, dish_days: 0 }
  plain = stages.finished_draft(draft.district, reach, no_hiring, effort)

  before = draft.totals.merit()
  draft.attempt((edit it) => adopt(edit it, plain), after => after.merit() >= before)
}

fn adopt(edit draft: Draft, other: Draft) {
  for venue: VenueId, _ in other.district.venues { draft.set_days(venue, other.sites[venue].days) }
  for village: VillageId, _ in other.district.villages {
    if other.bookings[village] is some(one) {
      draft.book(one.trip, one.people)
    } else {
      draft.unbook(village)
    }
  }
}
