// Checks a finished plan against the survey, without trusting the search that made it. The spec
// functions state the rules, and an Approved plan is proved to keep them.
import ./district { District, GivenMinutes, Minutes, VillageId }
import ./hiring { Budget, Days }
import ./plan { Camp, Journey, Limits, Plan, Visit }
import ./routes { walk }
import ./travel

pub type Approved {
  pub readonly district: District,
  pub readonly limits: Limits,
  pub readonly plan: Plan,
  // How many people the plan serves from each village.
  pub readonly served: SideTable<VillageId, Int>,
}
  // Everyone who comes to a camp has real paths that lead to it within the travel limit.
  claim every camp in @plan.camps {
    is_reached_by_all(@district, @plan, camp, @limits.max_minutes)
  }
  // Every camp has power and signal, its venue's own or hired, and no generator goes to a place
  // without a road.
  claim every camp in @plan.camps { hiring.is_usable(@district, @limits, camp.venue) }
  // No day at a camp has more people than the venue can serve.
  claim every camp in @plan.camps { suits_its_venue(@district, camp) }
  // No venue has two camps.
  claim every at in 1..@plan.camps.size { @plan.camps[at - 1].venue < @plan.camps[at].venue }
  // The team days, the generator days and the dish days each fit in their budget.
  claim every budget: Budget {
    hiring.spent(@district, @plan.camps, budget) <= hiring.offered(@limits, budget)
  }
  // No team day is spent on nobody.
  claim every camp in @plan.camps { is_used_every_day(camp) }
  // The count for each village is right, and is never more than its demand.
  claim @served.items.size == @district.villages.size and every at, village in @district.villages {
    @served.items[at] == people_from(at, @plan.camps) <= village.demand
  }

pub type Fault =
  | out_of_reach
  | unsuitable_venue
  | venue_repeated
  | idle_day
  | over_budget
  | counted_twice

// Fails with a Fault if the plan breaks a rule.
pub fn approve(take district: District, limits: Limits, take plan: Plan) -> Approved {
  claim if succeeds { result.district == district and result.limits == limits }

  is_usable = hiring.usable_venues(district, limits)
  for at, camp in plan.camps {
    check_journeys(district, plan, camp, limits.max_minutes)
    if not is_usable[camp.venue] { fail Fault.unsuitable_venue }
    check_venue(district, camp)
    check_days(camp)
    if at > 0 and plan.camps[at - 1].venue >= camp.venue { fail Fault.venue_repeated }
  }

  spent = Days.spent_on(district, plan.camps)
  if not spent.fit_in(Days.offered_by(limits)) { fail Fault.over_budget }
  served = count_served(district, plan.camps)
  for at, village in district.villages {
    if served.items[at] > village.demand { fail Fault.counted_twice }
  }

  Approved { district, limits, plan, served }
}

// ## Travel

spec fn is_reached_by_all(
  district: District,
  plan: Plan,
  camp: Camp,
  max_minutes: Minutes,
) -> Bool {
  every day in camp.days {
    every visit in day.visits {
      plan.journeys.items.get(Int(visit.village)) is some(some(journey))
        and journey.venue == camp.venue
        and arrives_in_time(district, visit.village, journey, max_minutes)
    }
  }
}

spec fn arrives_in_time(
  district: District,
  village: VillageId,
  journey: Journey,
  max_minutes: Minutes,
) -> Bool {
  district.villages.get(Int(village)) is some(home)
    and district.venues.get(Int(journey.venue)) is some(venue)
    and walk(district.paths, home.place, journey.route) is some((end, minutes))
    and end == venue.place
    and minutes <= max_minutes
}

fn check_journeys(district: District, plan: Plan, camp: Camp, max_minutes: GivenMinutes) {
  claim if succeeds { is_reached_by_all(district, plan, camp, max_minutes) }

  for day in camp.days {
    for visit in day.visits {
      some(journey) = plan.journeys[visit.village] else fail Fault.out_of_reach
      if journey.venue != camp.venue { fail Fault.out_of_reach }
      check_route(district, visit.village, journey, max_minutes)
    }
  }
}

fn check_route(
  district: District,
  village: VillageId,
  journey: Journey,
  max_minutes: GivenMinutes,
) {
  claim if succeeds { arrives_in_time(district, village, journey, max_minutes) }

  home = district.villages[village].place
  var here = home, minutes = Minutes(0)
  for at, id in journey.route {
    // The code has walked as far as the rule has, and in the same time.
    invariant walk(district.paths, home, journey.route[..at]) == some((here, minutes))

    path = district.paths[id]
    here = path.other_end(here) else fail Fault.out_of_reach
    minutes += path.minutes
  }

  if here != district.venues[journey.venue].place or minutes > max_minutes {
    fail Fault.out_of_reach
  }
}

// ## Venues

pub spec fn suits_its_venue(district: District, camp: Camp) -> Bool {
  district.venues.get(Int(camp.venue)) is some(venue)
    and every day in camp.days { day.visits.sum(visit => Int(visit.people)) <= venue.capacity }
}

fn check_venue(district: District, camp: Camp) {
  claim if succeeds { suits_its_venue(district, camp) }

  venue = district.venues[camp.venue]
  if camp.days.any(day => day.people() > venue.capacity) { fail Fault.unsuitable_venue }
}

// ## Days

spec fn is_used_every_day(camp: Camp) -> Bool {
  every day in camp.days { day.visits.sum(visit => Int(visit.people)) > 0 }
}

fn check_days(camp: Camp) {
  claim if succeeds { is_used_every_day(camp) }

  if camp.days.any(day => day.people() == 0) { fail Fault.idle_day }
}

// ## Counting people

spec fn people_from(village: Int, camps: [Camp]) -> Int {
  camps.sum(camp => camp.days.sum(day => people_among(village, day.visits)))
}

pub spec fn people_among(village: Int, visits: [Visit]) -> Int {
  visits.sum(visit => if Int(visit.village) == village { Int(visit.people) } else { 0 })
}

// A village with anyone served has a journey to a usable venue that it can reach.
pub proof fn those_served_have_a_camp(approved: Approved, village: VillageId) {
  require Int(village) < approved.district.villages.size
  claim approved.served.items[Int(village)] >= 0
  claim if approved.served.items[Int(village)] > 0 {
    approved.plan.journeys.items.get(Int(village)) is some(some(journey))
      and hiring.is_usable(approved.district, approved.limits, journey.venue)
      and travel.can_reach(approved.district, village, journey.venue, approved.limits.max_minutes)
  }

  if approved.served.items[Int(village)] <= 0 { return }
  prove any camp in approved.plan.camps {
    any day in camp.days {
      any visit in day.visits { visit.village == village }
    }
  }
}

fn count_served(district: District, camps: [Camp]) -> SideTable<VillageId, Int> {
  claim result.items.size == district.villages.size
  claim every village, count in result.items { count == people_from(village, camps) }

  var served = SideTable<VillageId, Int>.filled(district.villages, 0)
  for camp in camps {
    for day in camp.days {
      for visit in day.visits { served[visit.village] += visit.people }
    }
  }

  served
}
