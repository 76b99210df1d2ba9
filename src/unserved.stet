// Says who a plan leaves unserved, and why.
import ./audit { Approved }
import ./district { District, PlaceId, VenueId, VillageId, least_time }
import ./hiring { Budget, Days }
import ./plan { Camp }
import ./terms { is_out, people_left }
import ./travel { Atlas, Reach, Trip, can_reach, has_none_within, is_nearest, is_quickest }

pub data Shortfall { village: VillageId, people: Int, reason: Reason }

// Each trip is to the venue that the reason is about. `out_of` has every budget that another day at
// that venue needs, and that's all spent.
pub type Reason =
  // The village is served in part. Its camp is full, and can't have another day.
  | own_camp_full(trip: Trip, out_of: List<Budget>)
  // Every camp within reach is full, and no venue there can have another day. This camp is the
  // nearest.
  | camps_full(trip: Trip, out_of: List<Budget>)
  // This is the nearest usable venue. It's within reach, but the days went elsewhere.
  | no_camp(trip: Trip, out_of: List<Budget>)
  // This is the nearest venue. Like any other within reach, it lacks power or signal that can't be
  // hired. It `needs_road` if generator days were offered, and it has neither power nor a road.
  | unusable_venue(trip: Trip, needs_road: Bool)
  // This is the nearest usable venue, and it's beyond the limit.
  | too_far(Trip)
  // No path leads to a usable venue, however long.
  | no_path

// ## The rule

// Each village that has people left is listed once, in the survey's order, and no other is.
pub spec fn lists_everyone(listed: [Shortfall], approved: Approved) -> Bool {
  (every shortfall in listed {
    shortfall.people == people_left(approved, shortfall.village) > 0
  })
    and (every at in 1..listed.size { listed[at - 1].village < listed[at].village })
    and every village: VillageId {
      people_left(approved, village) == 0
        or any shortfall in listed { shortfall.village == village }
    }
}

// All that a reason says, in terms of the survey's own paths.
pub spec fn is_true(reason: Reason, approved: Approved, village: VillageId) -> Bool {
  district = approved.district
  limit = approved.limits.max_minutes
  camps = approved.plan.camps
  served = approved.served.items.get(Int(village)) else 0
  match reason {
    :own_camp_full(trip, out_of) => {
      names_what_is_out(out_of, approved, trip.venue)
        and served > 0
        and approved.plan.journeys.items.get(Int(village)) is some(some(journey))
        and journey.venue == trip.venue
        and is_to_a_full_camp(trip, approved, village)
    }
    :camps_full(trip, out_of) => {
      names_what_is_out(out_of, approved, trip.venue)
        and has_no_day_in_reach(approved, village)
        and served == 0
        and is_to_a_full_camp(trip, approved, village)
        and every camp in camps {
          if can_reach(district, village, camp.venue, limit) {
            empty_seats(district, camp) == 0
              and not can_reach(district, village, camp.venue, trip.minutes - least_time)
          }
        }
    }
    :no_camp(trip, out_of) => {
      names_what_is_out(out_of, approved, trip.venue)
        and has_no_day_in_reach(approved, village)
        and is_nearest(trip, district, village, :usable_venue(approved.limits))
        and trip.minutes <= limit
        and every camp in camps { not can_reach(district, village, camp.venue, limit) }
    }
    :unusable_venue(trip, needs_road) => {
      is_nearest(trip, district, village, :any_venue)
        and needs_road == lacks_a_road(approved, trip.venue)
        and trip.minutes <= limit
        and has_none_within(limit, district, village, :usable_venue(approved.limits))
    }
    :too_far(trip) => {
      is_nearest(trip, district, village, :usable_venue(approved.limits))
        and trip.minutes > limit
        and has_none_within(limit, district, village, :any_venue)
    }
    :no_path => {
      is_nearest(none, district, village, :usable_venue(approved.limits))
        and has_none_within(limit, district, village, :any_venue)
    }
  }
}

pub spec fn names_what_is_out(named: [Budget], approved: Approved, venue: VenueId) -> Bool {
  named.size > 0 and every budget: Budget { named.has(budget) == is_out(approved, venue, budget) }
}

// The days left over wouldn't pay for another at any usable venue in the village's reach.
pub spec fn has_no_day_in_reach(approved: Approved, village: VillageId) -> Bool {
  every venue: VenueId {
    if hiring.is_usable(approved.district, approved.limits, venue)
        and can_reach(approved.district, village, venue, approved.limits.max_minutes) {
      is_out_of_days(approved, venue)
    }
  }
}

pub spec fn is_out_of_days(approved: Approved, venue: VenueId) -> Bool {
  is_out(approved, venue, :team)
    or is_out(approved, venue, :generator)
    or is_out(approved, venue, :dish)
}

pub spec fn lacks_a_road(approved: Approved, venue: VenueId) -> Bool {
  approved.limits.generator_days > 0
    and approved.district.venues.get(Int(venue)) is some(site)
    and not site.has_power
    and not hiring.has_road(approved.district, site.place)
}

pub spec fn is_to_a_full_camp(trip: Trip, approved: Approved, village: VillageId) -> Bool {
  trip.village == village
    and is_quickest(approved.district, trip)
    and trip.minutes <= approved.limits.max_minutes
    and any camp in approved.plan.camps {
      camp.venue == trip.venue and empty_seats(approved.district, camp) == 0
    }
}

pub spec fn empty_seats(district: District, camp: Camp) -> Int {
  venue = district.venues.get(Int(camp.venue)) else return 0
  camp.days.size * venue.capacity - camp.days.sum(day => day.visits.sum(visit => Int(visit.people)))
}

// ## Finding the reasons

// Returns every village that has people left, in the survey's order. Panics if one waits for a day
// or a seat that nobody is using, since no reason would be true.
pub fn shortfalls(approved: Approved, edit atlas: Atlas, reach: Reach) -> List<Shortfall> {
  proved require atlas.district == approved.district
  proved require travel.is_right(reach, approved.district, approved.limits)
  claim lists_everyone(result, approved)
  claim every shortfall in result { is_true(shortfall.reason, approved, shortfall.village) }

  district = approved.district
  nearest = atlas.nearest(:any_venue)
  nearest_usable = atlas.nearest(:usable_venue(approved.limits))
  spent = Days.spent_on(district, approved.plan.camps)
  is_on_a_road = hiring.places_on_roads(district)
  vacancies = count_vacancies(approved)

  var found = List<Shortfall>()
  for id: VillageId, village in district.villages {
    invariant every shortfall in found {
      Int(shortfall.village) < id and is_true(shortfall.reason, approved, shortfall.village)
    }

    invariant every earlier: VillageId {
      Int(earlier) >= id
        or people_left(approved, earlier) == 0
        or any shortfall in found { shortfall.village == earlier }
    }

    people = village.demand - approved.served[id]
    if people == 0 { continue }
    reason = if reach[id].is_empty() {
      why_out_of_reach(approved, nearest[id], nearest_usable[id], is_on_a_road)
    } else {
      why_left_waiting(approved, id, reach[id], vacancies, spent)
    }

    found.push(Shortfall { village: id, people, reason })
  }

  found
}

// The empty seats at each venue's camp, or none if it has no camp.
type Vacancies = SideTable<VenueId, Int?>

spec fn are_counted(vacancies: Vacancies, approved: Approved) -> Bool {
  (every camp in approved.plan.camps {
    vacancies.items.get(Int(camp.venue)) is some(some(seats))
      and seats == empty_seats(approved.district, camp)
  })
    and every venue, seats in vacancies.items {
      seats is none or any camp in approved.plan.camps { Int(camp.venue) == venue }
    }
}

fn count_vacancies(approved: Approved) -> Vacancies {
  claim are_counted(result, approved)

  district = approved.district
  var vacancies = Vacancies.filled(district.venues, none)
  for at, camp in approved.plan.camps {
    prove every earlier in approved.plan.camps[..at] { earlier.venue < camp.venue }
    vacancies[camp.venue] = count_empty_seats(district, camp)
  }

  vacancies
}

fn count_empty_seats(district: District, camp: Camp) -> Int {
  claim result == empty_seats(district, camp)

  camp.days.size * district.venues[camp.venue].capacity - camp.people()
}

fn why_out_of_reach(
  approved: Approved,
  nearest: Trip?,
  nearest_usable: Trip?,
  is_on_a_road: SideTable<PlaceId, Bool>,
) -> Reason {
  if nearest is some(trip) and trip.minutes <= approved.limits.max_minutes {
    venue = approved.district.venues[trip.venue]
    wants_generator = approved.limits.generator_days > 0 and not venue.has_power
    return :unusable_venue(trip, wants_generator and not is_on_a_road[venue.place])
  }

  if nearest_usable is some(trip) { :too_far(trip) } else { :no_path }
}

fn why_left_waiting(
  approved: Approved,
  village: VillageId,
  trips: [Trip],
  vacancies: Vacancies,
  spent: Days,
) -> Reason {
  proved require travel.are_right(trips, approved.district, village, approved.limits)
  proved require are_counted(vacancies, approved)
  proved require hiring.are_spent(spent, approved.district, approved.plan.camps)
  claim is_true(result, approved, village)

  if approved.served[village] > 0 {
    own_camp = approved.plan.journeys[village]?.venue
    trip = trips.first_where(one => one.venue == own_camp) else panic("the audit found a journey")
    check_full(vacancies[trip.venue])
    return :own_camp_full(trip, budgets_out(approved, trip.venue, spent))
  }

  for trip in trips { check_full(vacancies[trip.venue] else 0) }
  check_no_day_is_left(approved, village, trips, spent)
  camp = trips.first_where(trip => vacancies[trip.venue] is not none)
    else return :no_camp(trips[0], budgets_out(approved, trips[0].venue, spent))
  :camps_full(camp, budgets_out(approved, camp.venue, spent))
}

fn check_no_day_is_left(approved: Approved, village: VillageId, trips: [Trip], spent: Days) {
  proved require travel.are_right(trips, approved.district, village, approved.limits)
  proved require hiring.are_spent(spent, approved.district, approved.plan.camps)
  claim has_no_day_in_reach(approved, village)

  for trip in trips { _ = budgets_out(approved, trip.venue, spent) }
}

// Returns the budgets that stop this venue from having another day. Panics if none does.
fn budgets_out(approved: Approved, venue: VenueId, spent: Days) -> List<Budget> {
  proved require hiring.are_spent(spent, approved.district, approved.plan.camps)
  claim names_what_is_out(result, approved, venue) and is_out_of_days(approved, venue)

  kit = hiring.kit_for(approved.district.venues[venue])
  offered = Days.offered_by(approved.limits)
  out = Budget.all.filter(budget => kit.needs(budget) and spent.of(budget) == offered.of(budget))
  if out.is_empty() { panic("a day is unspent while a village waits for it") }
  out
}

fn check_full(seats: Int?) {
  if seats != 0 { panic("a seat is empty while a village waits for it") }
}
