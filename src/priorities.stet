// Checks that a plan puts priority villages first, without trusting the search that made it. The
// spec functions state the rule in terms of the survey's own paths.
import ./audit { Approved }
import ./district { District, VenueId, VillageId }
import ./hiring { is_usable }
import ./plan { Camp, Visit }
import ./travel { Reach, can_reach }

// A priority village has people waiting, though it could use a team day or a seat that isn't needed
// for priority people.
pub spec fn is_passed_over(approved: Approved, village: VillageId) -> Bool {
  is_waiting(approved, village)
    and (could_use_a_day(approved, village) or could_use_a_seat(approved, village))
}

pub spec fn could_use_a_day(approved: Approved, village: VillageId) -> Bool {
  has_usable_venue(approved, village)
    and priority_days(approved.district, approved.plan.camps) < approved.limits.team_days
}

pub spec fn could_use_a_seat(approved: Approved, village: VillageId) -> Bool {
  any camp in approved.plan.camps {
    can_reach(approved.district, village, camp.venue, approved.limits.max_minutes)
      and yieldable_seats(approved.district, camp) > seats_elsewhere(approved, village, camp.venue)
  }
}

pub spec fn is_waiting(approved: Approved, village: VillageId) -> Bool {
  approved.district.villages.get(Int(village)) is some(home)
    and home.is_priority
    and approved.served.items[Int(village)] < home.demand
}

pub spec fn has_usable_venue(approved: Approved, village: VillageId) -> Bool {
  any venue: VenueId {
    is_usable(approved.district, approved.limits, venue)
      and can_reach(approved.district, village, venue, approved.limits.max_minutes)
  }
}

// The days that it takes to serve the priority people at these camps.
pub spec fn priority_days(district: District, camps: [Camp]) -> Int {
  camps.sum(camp => days_for_priority(district, camp))
}

pub spec fn days_for_priority(district: District, camp: Camp) -> Int {
  priority_people(district, camp).ceil_div(daily_seats(district, camp))
}

// The seats at a camp that are empty or given to others.
pub spec fn yieldable_seats(district: District, camp: Camp) -> Int {
  camp.days.size * daily_seats(district, camp) - priority_people(district, camp)
}

// A village has one camp, so it would give up these seats to go to this venue.
pub spec fn seats_elsewhere(approved: Approved, village: VillageId, venue: VenueId) -> Int {
  if approved.plan.journeys.items.get(Int(village)) is some(some(journey))
      and journey.venue == venue {
    return 0
  }

  approved.served.items.get(Int(village)) else 0
}

pub spec fn priority_people(district: District, camp: Camp) -> Int {
  camp.days.sum(day => priority_among(district, day.visits))
}

pub spec fn priority_among(district: District, visits: [Visit]) -> Int {
  visits.sum(visit => if has_priority(district, visit) { Int(visit.people) } else { 0 })
}

pub spec fn has_priority(district: District, visit: Visit) -> Bool {
  district.villages.get(Int(visit.village)) is some(home) and home.is_priority
}

pub spec fn daily_seats(district: District, camp: Camp) -> Int {
  if district.venues.get(Int(camp.venue)) is some(venue) { Int(venue.capacity) } else { 1 }
}

// Returns a village that's passed over, if there is one.
pub fn passed_over(approved: Approved, reach: Reach) -> VillageId? {
  proved require travel.is_right(reach, approved.district, approved.limits)
  claim if result is some(village) { is_passed_over(approved, village) }
  claim if result is none {
    every village: VillageId { not is_passed_over(approved, village) }
  }

  district = approved.district
  (yieldable, days_needed) = spare_seats(approved)
  for id: VillageId, village in district.villages {
    invariant every earlier: VillageId {
      if Int(earlier) < Int(id) { not is_passed_over(approved, earlier) }
    }

    served = approved.served[id]
    if not village.is_priority or served == village.demand { continue }
    for at, trip in reach[id] {
      invariant every earlier in reach[id][..at] {
        days_needed >= approved.limits.team_days
          and yieldable.items[Int(earlier.venue)] <= seats_elsewhere(approved, id, earlier.venue)
      }

      given_up = if approved.plan.journeys[id]?.venue == trip.venue { 0 } else { served }
      if days_needed < approved.limits.team_days or yieldable[trip.venue] > given_up { return id }
    }
  }

  none
}

// Returns the seats that each venue could yield, and the days that priority people need.
fn spare_seats(approved: Approved) -> (SideTable<VenueId, Int>, Int) {
  spec camps = approved.plan.camps
  claim result.0.items.size == approved.district.venues.size
  claim every camp in camps {
    result.0.items[Int(camp.venue)] == yieldable_seats(approved.district, camp)
  }

  claim every venue, seats in result.0.items {
    seats == 0 or any camp in camps { Int(camp.venue) == venue }
  }

  claim result.1 == priority_days(approved.district, camps)

  district = approved.district
  var yieldable = SideTable<VenueId, Int>.filled(district.venues, 0), days_needed = 0
  for camp in approved.plan.camps {
    people = count_priority_people(district, camp)
    capacity = district.venues[camp.venue].capacity
    yieldable[camp.venue] = camp.days.size * capacity - people
    days_needed += people.ceil_div(capacity)
  }

  (yieldable, days_needed)
}

fn count_priority_people(district: District, camp: Camp) -> Int {
  claim result == priority_people(district, camp)

  var people = 0
  for day in camp.days {
    for visit in day.visits {
      if district.villages[visit.village].is_priority { people += visit.people }
    }
  }

  people
}

// ## What the rule spares a priority village

// While its people wait, no team day is unspent, and no camp is held just for others.
pub proof fn no_day_goes_to_others(approved: Approved, village: VillageId) {
  require not is_passed_over(approved, village)
  require is_waiting(approved, village), has_usable_venue(approved, village)
  claim approved.plan.camps.sum(camp => camp.days.size) == approved.limits.team_days
  claim every camp in approved.plan.camps {
    camp.days.size == 0 or priority_people(approved.district, camp) > 0
  }

  // Nor does any camp last longer than its priority people need.
  claim every camp in approved.plan.camps {
    camp.days.size == days_for_priority(approved.district, camp)
  }

  spec district = approved.district
  spec camps = approved.plan.camps
  prove every camp in camps { days_for_priority(district, camp) <= camp.days.size } by {
    priority_people_fit(district, camp)
  }

  // The days add up to no more than priority people need, so no camp has one to spare.
  prove every at, camp in camps { days_for_priority(district, camp) == camp.days.size } by {
    sum_without(camps, at, one => one.days.size)
    sum_without(camps, at, one => days_for_priority(district, one))
  }
}

// While its people wait, only priority people have seats at its camp. If it has no seats at all,
// that goes for every camp within its reach.
pub proof fn no_seat_goes_to_others(approved: Approved, village: VillageId, camp: Camp) {
  require not is_passed_over(approved, village), is_waiting(approved, village)
  require approved.plan.camps.has(camp)
  require can_reach(approved.district, village, camp.venue, approved.limits.max_minutes)
  require seats_elsewhere(approved, village, camp.venue) == 0
  claim every day in camp.days {
    every visit in day.visits { visit.people == 0 or has_priority(approved.district, visit) }
  }

  priority_people_fit(approved.district, camp)
}

proof fn priority_people_fit(district: District, camp: Camp) {
  require audit.suits_its_venue(district, camp)
  claim yieldable_seats(district, camp) >= 0
  claim days_for_priority(district, camp) <= camp.days.size
  claim if yieldable_seats(district, camp) == 0 {
    every day in camp.days {
      priority_among(district, day.visits) == day.visits.sum(visit => Int(visit.people))
    }
  }
}
