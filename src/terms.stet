// The terms that the rules in priorities.stet, nearness.stet and unserved.stet have in common.
// They're only for claims, and each check works out its own answers.
import ./audit { Approved }
import ./district { District, VenueId, VillageId }
import ./hiring { Budget }
import ./plan { Visit }

pub spec fn people_left(approved: Approved, village: VillageId) -> Int {
  home = approved.district.villages.get(Int(village)) else return 0
  home.demand - approved.served.items[Int(village)]
}

pub spec fn has_priority(district: District, visit: Visit) -> Bool {
  district.villages.get(Int(visit.village)) is some(home) and home.is_priority
}

// A village has one camp, so it would give up these seats to go to this venue.
pub spec fn seats_elsewhere(approved: Approved, village: VillageId, venue: VenueId) -> Int {
  if approved.plan.journeys.items.get(Int(village)) is some(some(journey))
      and journey.venue == venue {
    return 0
  }

  approved.served.items.get(Int(village)) else 0
}

// Another day at the venue needs this budget, and it's all spent.
pub spec fn is_out(approved: Approved, venue: VenueId, budget: Budget) -> Bool {
  hiring.needs(approved.district, venue, budget)
    and hiring.spent(approved.district, approved.plan.camps, budget)
      == hiring.offered(approved.limits, budget)
}
