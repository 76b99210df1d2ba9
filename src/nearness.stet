// Checks that each camp seats the nearer people first, without trusting the search that made the
// plan. The spec functions state the rule in terms of the survey's own paths.
import ./audit { Approved }
import ./district { District, Minutes, VenueId, VillageId }
import ./plan { Camp, Visit }
import ./terms { has_priority, people_left, seats_elsewhere }
import ./travel { Reach, can_reach }

// The village has people waiting and no other camp, yet a camp in its reach gives a seat to a
// village of the same standing that's farther away.
pub spec fn is_turned_away(approved: Approved, village: VillageId) -> Bool {
  people_left(approved, village) > 0 and any camp in approved.plan.camps {
    seats_elsewhere(approved, village, camp.venue) == 0 and any day in camp.days {
      any visit in day.visits {
        visit.people > 0
          and have_same_standing(approved.district, village, visit.village)
          and is_nearer(approved, camp.venue, village, visit.village)
      }
    }
  }
}

pub spec fn have_same_standing(district: District, one: VillageId, other: VillageId) -> Bool {
  district.villages.get(Int(one)) is some(first)
    and district.villages.get(Int(other)) is some(second)
    and first.is_priority == second.is_priority
}

// In some time that's within the limit, one village can get to the venue and the other can't.
pub spec fn is_nearer(
  approved: Approved,
  venue: VenueId,
  one: VillageId,
  other: VillageId,
) -> Bool {
  any minutes: Minutes {
    minutes <= approved.limits.max_minutes
      and can_reach(approved.district, one, venue, minutes)
      and not can_reach(approved.district, other, venue, minutes)
  }
}

// Returns a village that's turned away, if there is one.
pub fn turned_away(approved: Approved, reach: Reach) -> VillageId? {
  proved require travel.is_right(reach, approved.district, approved.limits)
  claim if result is none {
    every village: VillageId { not is_turned_away(approved, village) }
  }

  for_priority = longest_trips(approved, reach, is_priority: true)
  for_others = longest_trips(approved, reach, is_priority: false)
  for id: VillageId, village in approved.district.villages {
    invariant every earlier: VillageId {
      if Int(earlier) < Int(id) { not is_turned_away(approved, earlier) }
    }

    served = approved.served[id]
    if served == village.demand { continue }
    longest = if village.is_priority { for_priority } else { for_others }
    own_camp = approved.plan.journeys[id]?.venue
    for trip in reach[id] {
      has_no_other_camp = served == 0 or own_camp == trip.venue
      if has_no_other_camp and trip.minutes < longest[trip.venue] { return id }
    }
  }

  none
}

// Returns the most minutes that anyone of this standing travels to each venue.
fn longest_trips(
  approved: Approved,
  reach: Reach,
  is_priority: Bool,
) -> SideTable<VenueId, Minutes> {
  proved require travel.is_right(reach, approved.district, approved.limits)
  claim result.items.size == approved.district.venues.size
  claim every camp in approved.plan.camps {
    all_come_within(result.items[Int(camp.venue)], approved.district, camp, is_priority)
  }

  var longest = SideTable<VenueId, Minutes>.filled(approved.district.venues, 0)
  for camp in approved.plan.camps {
    longest[camp.venue] = longest_trip(approved, reach, camp, is_priority)
  }

  longest
}

fn longest_trip(approved: Approved, reach: Reach, camp: Camp, is_priority: Bool) -> Minutes {
  proved require travel.is_right(reach, approved.district, approved.limits)
  claim all_come_within(result, approved.district, camp, is_priority)

  var longest = Minutes(0)
  for day in camp.days {
    for visit in day.visits {
      if visit.people == 0 or approved.district.villages[visit.village].is_priority != is_priority {
        continue
      }

      trip = reach[visit.village].first_where(one => one.venue == camp.venue)
        else panic("the audit found a journey")
      longest = max(longest, trip.minutes)
    }
  }

  longest
}

spec fn all_come_within(
  minutes: Minutes,
  district: District,
  camp: Camp,
  is_priority: Bool,
) -> Bool {
  every day in camp.days {
    every visit in day.visits {
      if visit.people > 0 and has_priority(district, visit) == is_priority {
        can_reach(district, visit.village, camp.venue, minutes)
      }
    }
  }
}
