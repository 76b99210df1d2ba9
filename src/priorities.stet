// Checks that a plan puts priority villages first, without trusting the search that made it.
import ./audit { Approved }
import ./district { VenueId, VillageId }
import ./travel { Reach }

// Returns a priority village that has people waiting, though it could use a team day or a seat that
// isn't needed for priority people.
pub fn passed_over(approved: Approved, reach: Reach) -> VillageId? {
  district = approved.district

  // The seats at each camp that are empty or given to others, and the days that priority people
  // need.
  var yieldable = SideTable<VenueId, Int>.filled(district.venues, 0), priority_days = 0
  for camp in approved.plan.camps {
    var people = 0
    for day in camp.days {
      for visit in day.visits {
        if district.villages[visit.village].is_priority { people += visit.people }
      }
    }

    capacity = district.venues[camp.venue].capacity
    yieldable[camp.venue] = camp.days.size * capacity - people
    priority_days += people.ceil_div(capacity)
  }

  for id: VillageId, village in district.villages {
    served = approved.served[id]
    if not village.is_priority or served == village.demand { continue }
    for trip in reach[id] {
      // A village has one camp, so it would give up its seats to go to another.
      given_up = if approved.plan.journeys[id]?.venue == trip.venue { 0 } else { served }
      if priority_days < approved.limits.team_days or yieldable[trip.venue] > given_up { return id }
    }
  }

  none
}
