// Says who a plan leaves unserved, and why.
import ./audit { Approved }
import ./district { District, VenueId, VillageId }
import ./plan { Camp }
import ./travel { Atlas, Reach, Trip, can_reach, has_none_within, is_nearest, is_quickest }

pub data Shortfall { village: VillageId, people: Int, reason: Reason }

// Each trip is to the venue that the reason is about.
pub type Reason =
  // The village is served in part. Its camp is full, and the team days are spent.
  | own_camp_full(Trip)
  // Every camp within reach is full, and the team days are spent. This one is the nearest.
  | camps_full(Trip)
  // This is the nearest usable venue. It's within reach, but the team days went elsewhere.
  | no_camp(Trip)
  // This is the nearest venue. Like any other within reach, it lacks power or signal.
  | unusable_venue(Trip)
  // This is the nearest usable venue, and it's beyond the limit.
  | too_far(Trip)
  // No path leads to a usable venue, however long.
  | no_path

// ## The rule

// Each village that has people left is listed once, in the survey's order, and no other is.
pub spec fn lists_everyone(listed: [Shortfall], approved: Approved) -> Bool {
  (every shortfall in listed {
    shortfall.people == people_left(approved, shortfall.village) > 0
  })
    and (every at in 1..listed.size { listed[at - 1].village < listed[at].village })
    and every village: VillageId {
      people_left(approved, village) == 0
        or any shortfall in listed { shortfall.village == village }
    }
}

pub spec fn people_left(approved: Approved, village: VillageId) -> Int {
  home = approved.district.villages.get(Int(village)) else return 0
  home.demand - approved.served.items[Int(village)]
}

// All that a reason says, in terms of the survey's own paths.
pub spec fn is_true(reason: Reason, approved: Approved, village: VillageId) -> Bool {
  district = approved.district
  limit = approved.limits.max_minutes
  camps = approved.plan.camps
  is_budget_spent = camps.sum(camp => camp.days.size) == approved.limits.team_days
  served = approved.served.items.get(Int(village)) else 0
  match reason {
    :own_camp_full(trip) => {
      is_budget_spent
        and served > 0
        and approved.plan.journeys.items.get(Int(village)) is some(some(journey))
        and journey.venue == trip.venue
        and is_to_a_full_camp(trip, approved, village)
    }
    :camps_full(trip) => {
      is_budget_spent
        and served == 0
        and is_to_a_full_camp(trip, approved, village)
        and every camp in camps {
          if can_reach(district, village, camp.venue, limit) {
            empty_seats(district, camp) == 0
              and not can_reach(district, village, camp.venue, trip.minutes - 1)
          }
        }
    }
    :no_camp(trip) => {
      is_budget_spent
        and is_nearest(trip, district, village, :usable_venue(approved.limits))
        and trip.minutes <= limit
        and every camp in camps { not can_reach(district, village, camp.venue, limit) }
    }
    :unusable_venue(trip) => {
      is_nearest(trip, district, village, :any_venue)
        and trip.minutes <= limit
        and has_none_within(limit, district, village, :usable_venue(approved.limits))
    }
    :too_far(trip) => {
      is_nearest(trip, district, village, :usable_venue(approved.limits))
        and trip.minutes > limit
        and has_none_within(limit, district, village, :any_venue)
    }
    :no_path => {
      is_nearest(none, district, village, :usable_venue(approved.limits))
        and has_none_within(limit, district, village, :any_venue)
    }
  }
}

pub spec fn is_to_a_full_camp(trip: Trip, approved: Approved, village: VillageId) -> Bool {
  trip.village == village
    and is_quickest(approved.district, trip)
    and trip.minutes <= approved.limits.max_minutes
    and any camp in approved.plan.camps {
      camp.venue == trip.venue and empty_seats(approved.district, camp) == 0
    }
}

pub spec fn empty_seats(district: District, camp: Camp) -> Int {
  venue = district.venues.get(Int(camp.venue)) else return 0
  camp.days.size * venue.capacity - camp.days.sum(day => day.visits.sum(visit => Int(visit.people)))
}

// ## Finding the reasons

// Returns every village that has people left, in the survey's order. Panics if one waits for a team
// day or a seat that nobody is using, since no reason would be true.
pub fn shortfalls(approved: Approved, edit atlas: Atlas, reach: Reach) -> List<Shortfall> {
  proved require atlas.district == approved.district
  proved require travel.is_right(reach, approved.district, approved.limits)
  claim lists_everyone(result, approved)
  claim every shortfall in result { is_true(shortfall.reason, approved, shortfall.village) }

  district = approved.district
  nearest = atlas.nearest(:any_venue)
  nearest_usable = atlas.nearest(:usable_venue(approved.limits))
  is_budget_spent = approved.plan.team_days() == approved.limits.team_days
  vacancies = count_vacancies(approved)

  var found = List<Shortfall>()
  for id: VillageId, village in district.villages {
    invariant every shortfall in found {
      Int(shortfall.village) < id and is_true(shortfall.reason, approved, shortfall.village)
    }

    invariant every earlier: VillageId {
      Int(earlier) >= id
        or people_left(approved, earlier) == 0
        or any shortfall in found { shortfall.village == earlier }
    }

    people = village.demand - approved.served[id]
    if people == 0 { continue }
    reason = if reach[id].is_empty() {
      why_out_of_reach(nearest[id], nearest_usable[id], approved.limits.max_minutes)
    } else {
      if not is_budget_spent { panic("a team day is unspent while a village waits for one") }
      why_left_waiting(approved, id, reach[id], vacancies)
    }

    found.push(Shortfall { village: id, people, reason })
  }

  found
}

// The empty seats at each venue's camp, or none if it has no camp.
type Vacancies = SideTable<VenueId, Int?>

spec fn are_counted(vacancies: Vacancies, approved: Approved) -> Bool {
  (every camp in approved.plan.camps {
    vacancies.items.get(Int(camp.venue)) is some(some(seats))
      and seats == empty_seats(approved.district, camp)
  })
    and every venue, seats in vacancies.items {
      seats is none or any camp in approved.plan.camps { Int(camp.venue) == venue }
    }
}

fn count_vacancies(approved: Approved) -> Vacancies {
  claim are_counted(result, approved)

  district = approved.district
  var vacancies = Vacancies.filled(district.venues, none)
  for camp in approved.plan.camps { vacancies[camp.venue] = count_empty_seats(district, camp) }
  vacancies
}

fn count_empty_seats(district: District, camp: Camp) -> Int {
  claim result == empty_seats(district, camp)

  camp.days.size * district.venues[camp.venue].capacity - camp.people()
}

fn why_out_of_reach(nearest: Trip?, nearest_usable: Trip?, max_minutes: u32) -> Reason {
  if nearest is some(trip) and trip.minutes <= max_minutes { return :unusable_venue(trip) }
  if nearest_usable is some(trip) { :too_far(trip) } else { :no_path }
}

fn why_left_waiting(
  approved: Approved,
  village: VillageId,
  trips: [Trip],
  vacancies: Vacancies,
) -> Reason {
  proved require travel.are_right(trips, approved.district, village, approved.limits)
  proved require are_counted(vacancies, approved)
  proved require approved.plan.camps.sum(camp => camp.days.size) == approved.limits.team_days
  claim is_true(result, approved, village)

  if approved.served[village] > 0 {
    own_camp = approved.plan.journeys[village]?.venue
    trip = trips.first_where(one => one.venue == own_camp) else panic("the audit found a journey")
    check_full(vacancies[trip.venue])
    return :own_camp_full(trip)
  }

  for trip in trips { check_full(vacancies[trip.venue] else 0) }
  camp = trips.first_where(trip => vacancies[trip.venue] is not none) else return :no_camp(trips[0])
  :camps_full(camp)
}

fn check_full(seats: Int?) {
  if seats != 0 { panic("a seat is empty while a village waits for it") }
}
