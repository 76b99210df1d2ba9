// Checks that a plan puts priority villages first, without trusting the search that made it. The
// spec functions state the rule in terms of the survey's own paths.
import ./audit { Approved }
import ./district { District, VenueId, VillageId }
import ./hiring { Budget, Days, is_usable, needs }
import ./plan { Camp, Visit }
import ./terms { has_priority, is_out, seats_elsewhere }
import ./travel { Reach, can_reach }

// ## The rule

// A priority village has people waiting, though it could use days or seats that aren't needed for
// priority people.
pub spec fn is_passed_over(approved: Approved, village: VillageId) -> Bool {
  is_waiting(approved, village)
    and (could_use_a_day(approved, village) or could_use_a_seat(approved, village))
}

// At some venue, the days that priority people don't need and those that the village's leaving
// frees would give it more seats.
pub spec fn could_use_a_day(approved: Approved, village: VillageId) -> Bool {
  is_entitled_to_days(approved, village) and any venue: VenueId {
    is_usable(approved.district, approved.limits, venue)
      and can_reach(approved.district, village, venue, approved.limits.max_minutes)
      and seats_on_spare_days(approved, village, venue) > seats_elsewhere(approved, village, venue)
  }
}

// A village is only entitled to the days that would seat more of it if a team day is unspent or
// goes to others, or its camp is out of hired days.
pub spec fn is_entitled_to_days(approved: Approved, village: VillageId) -> Bool {
  if spare_days(approved, :team) > 0 { return true }
  approved.plan.journeys.items.get(Int(village)) is some(some(journey))
    and (is_out(approved, journey.venue, :generator) or is_out(approved, journey.venue, :dish))
}

pub spec fn could_use_a_seat(approved: Approved, village: VillageId) -> Bool {
  any camp in approved.plan.camps {
    can_reach(approved.district, village, camp.venue, approved.limits.max_minutes)
      and yieldable_seats(approved.district, camp) > seats_elsewhere(approved, village, camp.venue)
  }
}

pub spec fn is_waiting(approved: Approved, village: VillageId) -> Bool {
  approved.district.villages.get(Int(village)) is some(home)
    and home.is_priority
    and approved.served.items[Int(village)] < home.demand
}

// The days of this budget that are left once the priority people at each camp have been served.
pub spec fn spare_days(approved: Approved, budget: Budget) -> Int {
  hiring.offered(approved.limits, budget)
    - priority_days(approved.district, approved.plan.camps, budget)
}

pub spec fn priority_days(district: District, camps: [Camp], budget: Budget) -> Int {
  camps.sum(camp => if needs(district, camp.venue, budget) {
    days_for_priority(district, camp)
  } else {
    0
  })
}

pub spec fn days_for_priority(district: District, camp: Camp) -> Int {
  priority_people(district, camp).ceil_div(daily_seats(district, camp.venue))
}

// The seats that priority people leave on their last day at the venue, and those on as many more
// days as the village could have there.
pub spec fn seats_on_spare_days(approved: Approved, village: VillageId, venue: VenueId) -> Int {
  seated = priority_at(approved.district, approved.plan.camps, venue)
  capacity = daily_seats(approved.district, venue)
  (seated.ceil_div(capacity) + days_paid_for(approved, village, venue)) * capacity - seated
}

// The fewest days that are open to the village, among the budgets that the venue needs.
pub spec fn days_paid_for(approved: Approved, village: VillageId, venue: VenueId) -> Int {
  team = days_open_to(approved, village, venue, :team)
  generator = days_open_to(approved, village, venue, :generator)
  dish = days_open_to(approved, village, venue, :dish)
  days = if needs(approved.district, venue, :generator) { min(team, generator) } else { team }
  if needs(approved.district, venue, :dish) { min(days, dish) } else { days }
}

// The spare days of this budget, and those that the village would free by leaving another camp.
pub spec fn days_open_to(
  approved: Approved,
  village: VillageId,
  venue: VenueId,
  budget: Budget,
) -> Int {
  spare = spare_days(approved, budget)
  some(some(journey)) = approved.plan.journeys.items.get(Int(village)) else return spare
  if not needs(approved.district, journey.venue, budget) { return spare }
  seated = priority_at(approved.district, approved.plan.camps, journey.venue)
  staying = seated - seats_elsewhere(approved, village, venue)
  capacity = daily_seats(approved.district, journey.venue)
  spare + seated.ceil_div(capacity) - staying.ceil_div(capacity)
}

// The seats at a camp that are empty or given to others.
pub spec fn yieldable_seats(district: District, camp: Camp) -> Int {
  camp.days.size * daily_seats(district, camp.venue) - priority_people(district, camp)
}

pub spec fn priority_at(district: District, camps: [Camp], venue: VenueId) -> Int {
  camps.sum(camp => if camp.venue == venue { priority_people(district, camp) } else { 0 })
}

pub spec fn priority_people(district: District, camp: Camp) -> Int {
  camp.days.sum(day => priority_among(district, day.visits))
}

pub spec fn priority_among(district: District, visits: [Visit]) -> Int {
  visits.sum(visit => if has_priority(district, visit) { Int(visit.people) } else { 0 })
}

pub spec fn daily_seats(district: District, venue: VenueId) -> Int {
  if district.venues.get(Int(venue)) is some(site) { Int(site.capacity) } else { 1 }
}

// ## Checking it

// Returns a village that's passed over, if there is one.
pub fn passed_over(approved: Approved, reach: Reach) -> VillageId? {
  proved require travel.is_right(reach, approved.district, approved.limits)
  claim if result is some(village) { is_passed_over(approved, village) }
  claim if result is none {
    every village: VillageId { not is_passed_over(approved, village) }
  }

  district = approved.district
  yieldable = count_yieldable_seats(approved)
  tally = tally_priorities(approved)
  spent = Days.spent_on(district, approved.plan.camps)
  for id: VillageId, village in district.villages {
    invariant every earlier: VillageId {
      if Int(earlier) < Int(id) { not is_passed_over(approved, earlier) }
    }

    served = approved.served[id]
    if not village.is_priority or served == village.demand { continue }
    is_entitled = decide_if_entitled_to_days(approved, tally, spent, id)
    for at, trip in reach[id] {
      invariant every earlier in reach[id][..at] {
        (not is_entitled
            or seats_on_spare_days(approved, id, earlier.venue)
              <= seats_elsewhere(approved, id, earlier.venue))
          and yieldable.items[Int(earlier.venue)] <= seats_elsewhere(approved, id, earlier.venue)
      }

      given_up = if approved.plan.journeys[id]?.venue == trip.venue { 0 } else { served }
      if yieldable[trip.venue] > given_up {
        prove could_use_a_seat(approved, id)
        return id
      }

      if is_entitled
          and count_seats_on_spare_days(approved, tally, id, trip.venue, given_up) > given_up {
        return id
      }
    }
  }

  none
}

// Returns the seats that each venue could yield.
fn count_yieldable_seats(approved: Approved) -> SideTable<VenueId, Int> {
  spec camps = approved.plan.camps
  claim result.items.size == approved.district.venues.size
  claim every camp in camps {
    result.items[Int(camp.venue)] == yieldable_seats(approved.district, camp)
  }

  claim every venue, seats in result.items {
    seats == 0 or any camp in camps { Int(camp.venue) == venue }
  }

  district = approved.district
  var yieldable = SideTable<VenueId, Int>.filled(district.venues, 0)
  for camp in approved.plan.camps {
    people = count_priority_people(district, camp)
    yieldable[camp.venue] = camp.days.size * district.venues[camp.venue].capacity - people
  }

  yieldable
}

// The priority people at each venue, and the days that are left once they've been served.
data Tally { seated: SideTable<VenueId, Int>, spare: Days }

spec fn is_tallied(tally: Tally, approved: Approved) -> Bool {
  tally.spare.team == spare_days(approved, :team)
    and tally.spare.generator == spare_days(approved, :generator)
    and tally.spare.dish == spare_days(approved, :dish)
    and every venue: VenueId {
      if tally.seated.items.get(Int(venue)) is some(people) {
        people == priority_at(approved.district, approved.plan.camps, venue)
      }
    }
}

fn tally_priorities(approved: Approved) -> Tally {
  claim is_tallied(result, approved)

  district = approved.district
  var seated = SideTable<VenueId, Int>.filled(district.venues, 0)
  var spare = Days.offered_by(approved.limits)
  for at, camp in approved.plan.camps {
    invariant spare.team
      == approved.limits.team_days - priority_days(district, approved.plan.camps[..at], :team)
    invariant spare.generator
      == approved.limits.generator_days
        - priority_days(district, approved.plan.camps[..at], :generator)
    invariant spare.dish
      == approved.limits.dish_days - priority_days(district, approved.plan.camps[..at], :dish)
    invariant every id: VenueId {
      if seated.items.get(Int(id)) is some(count) {
        count == priority_at(district, approved.plan.camps[..at], id)
      }
    }

    venue = district.venues[camp.venue]
    people = count_priority_people(district, camp)
    seated[camp.venue] += people
    spare.add(hiring.kit_for(venue), -people.ceil_div(venue.capacity))
  }

  Tally { seated, spare }
}

fn decide_if_entitled_to_days(
  approved: Approved,
  tally: Tally,
  spent: Days,
  village: VillageId,
) -> Bool {
  proved require is_tallied(tally, approved)
  proved require hiring.are_spent(spent, approved.district, approved.plan.camps)
  claim result == is_entitled_to_days(approved, village)

  if tally.spare.team > 0 { return true }
  journey = approved.plan.journeys[village] else return false
  kit = hiring.kit_for(approved.district.venues[journey.venue])
  spent.use_up_hiring_for(kit, Days.offered_by(approved.limits))
}

fn count_seats_on_spare_days(
  approved: Approved,
  tally: Tally,
  village: VillageId,
  venue: VenueId,
  given_up: Int,
) -> i128 {
  proved require is_tallied(tally, approved)
  proved require given_up == seats_elsewhere(approved, village, venue)
  claim result == seats_on_spare_days(approved, village, venue)

  var open = copy tally.spare
  if approved.plan.journeys[village] is some(journey) {
    (from, seated) = (approved.district.venues[journey.venue], tally.seated[journey.venue])
    freed = seated.ceil_div(from.capacity) - (seated - given_up).ceil_div(from.capacity)
    open.add(hiring.kit_for(from), freed)
  }

  prove open.team == days_open_to(approved, village, venue, :team)
  to = approved.district.venues[venue]
  seated_there = tally.seated[venue]
  days = seated_there.ceil_div(to.capacity) + open.pay_for(hiring.kit_for(to))
  i128(days) * to.capacity - seated_there
}

fn count_priority_people(district: District, camp: Camp) -> Int {
  claim result == priority_people(district, camp)

  var people = 0
  for day in camp.days {
    for visit in day.visits {
      if district.villages[visit.village].is_priority { people += visit.people }
    }
  }

  people
}

// ## What the rule spares a priority village

// While its people wait, another day at its camp needs a budget that's all spent on priority
// people. If it has no seats at all, that goes for every usable venue within its reach.
pub proof fn no_day_that_it_needs_goes_to_others(
  approved: Approved,
  village: VillageId,
  venue: VenueId,
) {
  require not is_passed_over(approved, village), is_waiting(approved, village)
  require is_usable(approved.district, approved.limits, venue)
  require can_reach(approved.district, village, venue, approved.limits.max_minutes)
  require seats_elsewhere(approved, village, venue) == 0
  claim any budget: Budget {
    needs(approved.district, venue, budget) and is_spent_on_priority(approved, budget)
  }

  prove if days_paid_for(approved, village, venue) > 0 {
    seats_on_spare_days(approved, village, venue) > 0
  }

  // So a budget that the venue needs has no day to spare.
  none_spare_is_all_spent(approved, :team)
  none_spare_is_all_spent(approved, :generator)
  none_spare_is_all_spent(approved, :dish)  // The reason is the same for all three budgets.
}

proof fn none_spare_is_all_spent(approved: Approved, budget: Budget) {
  claim if spare_days(approved, budget) <= 0 { is_spent_on_priority(approved, budget) }

  spec district = approved.district
  spec camps = approved.plan.camps
  if spare_days(approved, budget) > 0 { return }
  prove every camp in camps { days_for_priority(district, camp) <= camp.days.size } by {
    priority_people_fit(district, camp)  // The audit has checked that no day is over capacity.
  }
}

// No day of this budget is unspent, and no camp that uses it lasts longer than its priority people
// need.
pub spec fn is_spent_on_priority(approved: Approved, budget: Budget) -> Bool {
  hiring.spent(approved.district, approved.plan.camps, budget)
      == hiring.offered(approved.limits, budget)
    and every camp in approved.plan.camps {
      if needs(approved.district, camp.venue, budget) {
        camp.days.size == days_for_priority(approved.district, camp)
      }
    }
}

// If it has any usable venue in reach, it only waits because the team days, or hired days that
// were offered, are all spent on priority people.
pub proof fn waits_only_for_priority_people(approved: Approved, village: VillageId) {
  require not is_passed_over(approved, village)
  require is_waiting(approved, village), has_usable_venue(approved, village)
  claim is_short_of_days_for_priority(approved)

  // The venue that settles it is the village's own camp if it has one, and otherwise any in reach.
  audit.those_served_have_a_camp(approved, village)
  prove every venue: VenueId {
    if is_usable(approved.district, approved.limits, venue)
        and can_reach(approved.district, village, venue, approved.limits.max_minutes)
        and seats_elsewhere(approved, village, venue) == 0 {
      is_short_of_days_for_priority(approved)
    }
  } by {
    no_day_that_it_needs_goes_to_others(approved, village, venue)
  }
}

pub spec fn has_usable_venue(approved: Approved, village: VillageId) -> Bool {
  any venue: VenueId {
    is_usable(approved.district, approved.limits, venue)
      and can_reach(approved.district, village, venue, approved.limits.max_minutes)
  }
}

pub spec fn is_short_of_days_for_priority(approved: Approved) -> Bool {
  is_spent_on_priority(approved, :team)
    or (approved.limits.generator_days > 0 and is_spent_on_priority(approved, :generator))
    or (approved.limits.dish_days > 0 and is_spent_on_priority(approved, :dish))
}

// While its people wait, only priority people have seats at its camp. If it has no seats at all,
// that goes for every camp within its reach.
pub proof fn no_seat_goes_to_others(approved: Approved, village: VillageId, camp: Camp) {
  require not is_passed_over(approved, village), is_waiting(approved, village)
  require approved.plan.camps.has(camp)
  require can_reach(approved.district, village, camp.venue, approved.limits.max_minutes)
  require seats_elsewhere(approved, village, camp.venue) == 0
  claim every day in camp.days {
    every visit in day.visits { visit.people == 0 or has_priority(approved.district, visit) }
  }

  priority_people_fit(approved.district, camp)
}

proof fn priority_people_fit(district: District, camp: Camp) {
  require audit.suits_its_venue(district, camp)
  claim yieldable_seats(district, camp) >= 0
  claim days_for_priority(district, camp) <= camp.days.size
  claim if yieldable_seats(district, camp) == 0 {
    every day in camp.days {
      priority_among(district, day.visits) == day.visits.sum(visit => Int(visit.people))
    }
  }
}
