// Says who a plan leaves unserved, and why.
import ./audit { Approved }
import ./district { VenueId, VillageId }
import ./travel { Atlas, Reach, Trip }

pub data Shortfall { village: VillageId, people: Int, reason: Reason }

// Each trip is to the venue that the reason is about.
pub type Reason =
  // The village is served in part. Its camp is full, and the team days are spent.
  | own_camp_full(Trip)
  // Every camp within reach is full, and the team days are spent. This one is the nearest.
  | camps_full(Trip)
  // This is the nearest usable venue. It's within reach, but the team days went elsewhere.
  | no_camp(Trip)
  // This is the nearest venue. Like any other within reach, it lacks power or signal.
  | unusable_venue(Trip)
  // This is the nearest usable venue, and it's beyond the limit.
  | too_far(Trip)
  // No path leads to a usable venue, however long.
  | no_path

// Returns every village that has people left, in the survey's order.
pub fn shortfalls(approved: Approved, edit atlas: Atlas, reach: Reach) -> List<Shortfall> {
  district = approved.district
  nearest = atlas.nearest(:any_venue)
  nearest_usable = atlas.nearest(:usable_venue)
  is_budget_spent = approved.plan.team_days() == approved.limits.team_days

  // A venue that has no camp has none.
  var empty_seats = SideTable<VenueId, Int?>.filled(district.venues, none)
  for camp in approved.plan.camps {
    empty_seats[camp.venue] = camp.days.size * district.venues[camp.venue].capacity - camp.people()
  }

  var found = List<Shortfall>()
  for id: VillageId, village in district.villages {
    people = village.demand - approved.served[id]
    if people == 0 { continue }
    reason = if reach[id].is_empty() {
      why_out_of_reach(nearest[id], nearest_usable[id], approved.limits.max_minutes)
    } else {
      if not is_budget_spent { panic("a team day is unspent while a village waits for one") }
      why_left_waiting(reach[id], approved.plan.journeys[id]?.venue, empty_seats)
    }

    found.push(Shortfall { village: id, people, reason })
  }

  found
}

fn why_out_of_reach(nearest: Trip?, nearest_usable: Trip?, max_minutes: u32) -> Reason {
  if nearest is some(trip) and trip.minutes <= max_minutes { return :unusable_venue(trip) }
  if nearest_usable is some(trip) { :too_far(trip) } else { :no_path }
}

fn why_left_waiting(
  trips: [Trip],
  own_camp: VenueId?,
  empty_seats: SideTable<VenueId, Int?>,
) -> Reason {
  camps = trips.filter(trip => {
    empty_seats[trip.venue] is not none and (own_camp is none or own_camp == trip.venue)
  })

  if camps.any(trip => empty_seats[trip.venue] != 0) {
    panic("a seat is empty while a village waits for it")
  }

  camp = camps.first() else return :no_camp(trips[0])
  if own_camp is none { :camps_full(camp) } else { :own_camp_full(camp) }
}
