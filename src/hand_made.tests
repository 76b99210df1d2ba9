// Plans that are laid out by hand, for the tests of the checks.
import ./audit { Approved }
import ./district { District, VenueId, VillageId }
import ./plan { Camp, Day, Journey, Limits, Plan, Visit }
import ./travel { Atlas }

// Each of the days has these people from these villages. With no guests, there's no camp.
pub data HandCamp { venue: VenueId, guests: List<(VillageId, u32)>, days: Int = 1 }

// Approves a plan with these camps, in which each village takes its quickest route.
pub fn approve_camps(district: District, limits: Limits, camps: [HandCamp]) -> Approved {
  var atlas = Atlas(district)
  var plan = Plan { camps: [], journeys: SideTable.filled(district.villages, none) }
  for camp in camps {
    if camp.guests.is_empty() { continue }
    villages = camp.guests.map(((village, _)) => village)
    for at, route in atlas.routes(villages, camp.venue, limits.max_minutes) {
      plan.journeys[villages[at]] = Journey { venue: camp.venue, route }
    }

    plan.camps.push(Camp { venue: camp.venue, days: List.filled(camp.days, day_of(camp.guests)) })
  }

  audit.approve(district, limits, plan)
}

pub fn day_of(visits: [(VillageId, u32)]) -> Day {
  Day { visits: visits.map(((village, people)) => Visit { village, people }) }
}
