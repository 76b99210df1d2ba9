import random
import ./audit { Approved }
import ./district { Minutes }
import ./draft { people_by_village, with_draft }
import ./plan { Limits }
import ./planner { make_plan }
import ./samples {
  Few, crowded_district, district_of, hiring_limits, is_plainly_usable, plain_minutes, reach_in,
  tight_limits, unequipped_district,
}
import ./scores { Score, planned }
import ./seats { Headcount }
import ./stages { unfinished_draft }

// ## Taking a better camp

// Without the random stages, which would usually find these moves first.
test "a village moves to a camp that has more room for it, or is nearer" {
  (hill, town, people) = each(("8,yes", "10,", 8), ("8,", "2,", 8), ("3,", "7,", 3))
  district = district_of(
    ["Hill,{hill}", "Town,{town}", "Edge,2,"],
    ["Hill,Town,10,road", "Hill,Edge,20,road"],
    ["Hall,Town,yes,yes,10", "Hut,Edge,yes,yes,5"],
  )
  with_draft(district, Limits { team_days: 2, max_minutes: 20 }, (edit draft) => {
    trips = copy draft.reach.items
    draft.set_days(VenueId(0), 1)
    draft.set_days(VenueId(1), 1)
    draft.book(trips[0][1], 3)
    draft.book(trips[1][0], district.villages[1].demand)
    draft.book(trips[2][0], 2)

    take_better_camps(edit draft, all_villages(district), :free)
    expect draft.bookings[VillageId(0)] == Booking { trip: trips[0][0], people }
  })
}

test "no village is left with a better camp to go to, even if the search is cut short" (
  seed: u64,
  budget: Few,
) {
  var rng = random.new(seed)
  district = crowded_district(edit rng)
  limits = Limits { team_days: budget, max_minutes: 60 }
  reach = reach_in(district, limits)
  draft = unfinished_draft(district, reach, limits)
  expect reach.items.all(trips => trips.all(trip => better_booking(draft, trip) is none))
}

// A very large district uses up the search's effort long before it has tried every obvious move.
// With the least effort, small ones do too. make_plan panics if a priority village is passed over.
test "priority villages come first even if the search is cut short" {
  var rng = random.new(11)
  for _ in 0..2_000 {
    limits = tight_limits(edit rng)
    expect make_plan(crowded_district(edit rng), limits, effort: :stop_after(0)) succeeds
  }
}

test "priority villages come first for hired days too, even if the search is cut short" {
  var rng = random.new(17)
  for _ in 0..2_000 {
    limits = hiring_limits(edit rng)
    expect make_plan(unequipped_district(edit rng), limits, effort: :stop_after(0)) succeeds
  }
}

// ## Taking spare days

// Its first day goes to the shed, which seats more, and then the generator days are spent.
test "a priority village leaves its camp if others' team days would serve more of it elsewhere" {
  district = district_of(
    ["Hill,90,yes", "Port,70,"],
    ["Hill,Town,10,road"],
    ["Shed,Hill,no,yes,40", "Hall,Town,yes,yes,30", "Dock,Port,yes,yes,70"],
  )
  limits = Limits { team_days: 2, max_minutes: 10, generator_days: 1 }
  with_draft(district, limits, (edit draft) => {
    expect draft.totals.served == Headcount { priority: 40, others: 70 }
    take_better_camps(edit draft, all_villages(district), :free)
    expect draft.totals.served == Headcount { priority: 60 }
  })
}

// Hill's first two days go to the shed, and the third to Town at the hall. Cutting the search short
// stands in for a very large district.
test "it leaves a camp that's out of hired days, even if priority people need every team day" {
  district = district_of(
    ["Hill,250,yes", "Town,40,yes"],
    ["Hill,Ford,40,road", "Town,Ford,30,road"],
    ["Shed,Hill,no,yes,100", "Hall,Ford,yes,no,90"],
  )
  limits = Limits { team_days: 3, max_minutes: 60, generator_days: 2, dish_days: 3 }
  expect planned(district, limits, effort: :no_search)
    == Score { priority: 270, everyone: 270, minus_hired_days: -3 }
}

// The seats that a village would have at another venue, in the words of NOTES.md: the other
// priority people keep the days that they need, and it may have all the rest.
fn seats_if_it_moved(approved: Approved, village: VillageId, to: VenueId) -> Int {
  district = approved.district
  var others = SideTable<VenueId, Int>.filled(district.venues, 0)
  for id: VillageId, home in district.villages {
    journey = approved.plan.journeys[id] else continue
    if home.is_priority and id != village { others[journey.venue] += approved.served[id] }
  }

  var left = Days.offered_by(approved.limits)
  for id: VenueId, venue in district.venues {
    if id != to {
      left.add(hiring.kit_for(venue), -others[id].ceil_div(venue.capacity))
    }
  }

  venue = district.venues[to]
  left.pay_for(hiring.kit_for(venue)) * venue.capacity - others[to]
}

// The villages are large and mostly priorities, so they often need every team day. With no random
// search, these districts stand in for very large ones.
test "a priority village whose camp is out of hired days has no venue that would seat more of it" {
  var rng = random.new(29)
  for _ in 0..5_000 {
    var district = unequipped_district(edit rng)
    for edit village in district.villages {
      village.demand *= u32(rng.between(1, 3))
      village.is_priority = rng.chance(0.8)
    }

    limits = Limits { ..hiring_limits(edit rng), dish_days: u32(rng.between(0, 8)) }
    approved = make_plan(district, limits, effort: :no_search).approved
    spent = Days.spent_on(district, approved.plan.camps)
    for id: VillageId, home in district.villages {
      camp = district.venues[approved.plan.journeys[id]?.venue else continue]
      is_out_of_hired_days = (not camp.has_power and spent.generator == limits.generator_days)
        or (not camp.has_signal and spent.dish == limits.dish_days)
      if not home.is_priority or not is_out_of_hired_days { continue }
      for to: VenueId, venue in district.venues {
        minutes = plain_minutes(district, home.place, venue.place) else continue
        if minutes > limits.max_minutes or not is_plainly_usable(district, limits, venue) {
          continue
        }

        expect min(seats_if_it_moved(approved, id, to), home.demand) <= approved.served[id]
      }
    }
  }
}

// ## Seating the nearer people first

// make_plan checks this too, but by the atlas, where this finds each time the slow way.
test "nobody waits while their camp seats someone of their standing from farther away" (
  seed: u64,
  budget: Few,
) {
  var rng = random.new(seed)
  district = crowded_district(edit rng)
  limits = Limits { team_days: budget, max_minutes: 60 }
  approved = make_plan(district, limits, effort: :stop_after(each(0, 1_000))).approved
  for camp in approved.plan.camps {
    place = district.venues[camp.venue].place
    for id: VillageId, home in district.villages {
      own_camp = approved.plan.journeys[id]?.venue else camp.venue
      if approved.served[id] == home.demand or own_camp != camp.venue { continue }
      minutes = plain_minutes(district, home.place, place) else continue
      for visit in camp.days.flat_map(day => day.visits) {
        guest = district.villages[visit.village]
        if guest.is_priority != home.is_priority { continue }
        expect plain_minutes(district, guest.place, place) is some(trip) and trip <= minutes
      }
    }
  }
}

// Here many trips differ by less than a minute. make_plan panics if a plan breaks a rule.
test "plans keep the rules when times have decimals, even if the search is cut short" (seed: u64) {
  var rng = random.new(seed), district = unequipped_district(edit rng)
  for edit path in district.paths { path.minutes = Minutes.units(rng.between(2_950, 3_050)) }
  expect make_plan(district, hiring_limits(edit rng), effort: :stop_after(each(0, 1_000))) succeeds
}

// Returns a district's score before and after the nearer people are seated first.
fn around_reseating(district: District, limits: Limits) -> (Score, Score) {
  reach = reach_in(district, limits)
  var draft = unfinished_draft(district, reach, limits)
  before = score_of(draft)
  seat_nearer_first(edit draft)
  (before, score_of(draft))
}

fn score_of(draft: Draft) -> Score {
  Score {
    priority: draft.totals.served.priority,
    everyone: draft.totals.served.total(),
    team_days_left: draft.budget.team - draft.totals.days.team,
    minus_hired_days: -draft.totals.days.hired(),
  }
}

// These districts are fixed, because a rare one has to serve fewer people, as the last test shows.
test "seating the nearer people first costs no priority people, no people and no team day" {
  var rng = random.new(13)
  for _ in 0..2_000 {
    (before, after) = around_reseating(crowded_district(edit rng), tight_limits(edit rng))
    expect after.priority >= before.priority and after.everyone >= before.everyone
    expect after.team_days_left >= before.team_days_left
  }
}

test "in any district, it can only cost people where it serves more priority people" (seed: u64) {
  var rng = random.new(seed)
  (before, after) = around_reseating(crowded_district(edit rng), tight_limits(edit rng))
  expect after >= before and after.team_days_left >= before.team_days_left
}

// A village that loses all its seats may then be owed a day that was left over, so days can rise.
test "with hiring, it never leaves a worse plan" (seed: u64) {
  var rng = random.new(seed)
  (before, after) = around_reseating(unequipped_district(edit rng), hiring_limits(edit rng))
  expect after >= before
}

// Starts from one day at each of the first two venues, with each village's venue and people as
// given. Returns the people from each village once the nearer ones are seated first.
fn reseated(district: District, bookings: [(Int, Int)]) -> List<Int> {
  with_draft(district, Limits { team_days: 2, max_minutes: 20 }, (edit draft) => {
    for venue: VenueId, _ in district.venues {
      draft.set_days(venue, if Int(venue) < 2 { 1 } else { 0 })
    }

    for at, (venue, people) in bookings {
      trip = draft.reach[VillageId(at)].first_where(one => Int(one.venue) == venue)
        else panic("out of reach")
      draft.book(trip, people)
    }

    draft.settle(:free)
    expect people_by_village(draft) == bookings.map(one => one.1)
    seat_nearer_first(edit draft)
    people_by_village(draft)
  })
}

test "a village that loses its seats takes those of a farther one at another camp" {
  district = district_of(
    ["Far,10,", "Near,10,", "Farther,10,"],
    ["Far,Near,20,road", "Far,Market,5,road", "Farther,Market,20,road"],
    ["Hall,Near,yes,yes,10", "Shop,Market,yes,yes,10"],
  )
  expect reseated(district, [(0, 10), (0, 0), (1, 10)]) == [10, 10, 0]
}

test "seats don't change hands between villages that are equally near" {
  district = district_of(
    ["East,10,", "West,10,", "Port,10,"],
    ["East,Market,20,road", "West,Market,20,road"],
    ["Hall,Market,yes,yes,10", "Dock,Port,yes,yes,10"],
  )
  east = each(0, 4, 10)
  expect reseated(district, [(0, east), (0, 10 - east), (1, 10)]) == [east, 10 - east, 10]
}

// Once Far has lost its seats, the hut could serve 6 priority people on the day that the dock has.
test "a village that loses its seats doesn't take a day from a camp that serves more people" {
  district = district_of(
    ["Town,7,yes", "Near,3,yes", "Far,3,yes", "Cove,3,yes", "Port,47,", "Hill,3,yes"],
    ["Near,Town,5,road", "Far,Town,20,road", "Cove,Port,5,road", "Far,Hill,20,road"],
    ["Hall,Town,yes,yes,10", "Dock,Port,yes,yes,50", "Hut,Hill,yes,yes,10"],
  )
  expect reseated(district, [(0, 7), (0, 0), (0, 3), (1, 3), (1, 47), (2, 0)])
    == [7, 3, 0, 3, 47, 0]
}

// Near's 4 seats would leave Far with 6, while Port has 8 that Far could use. So Far has to move.
// No plan for these two days keeps both rules and still serves 42 people.
test "a priority village that loses seats still comes before others, even if fewer are served" {
  district = district_of(
    ["Town,20,yes", "Near,4,yes", "Far,10,yes", "Cove,4,yes", "Port,8,"],
    ["Near,Town,5,road", "Far,Town,20,road", "Cove,Port,5,road", "Far,Port,20,road"],
    ["Hall,Town,yes,yes,30", "Dock,Port,yes,yes,12"],
  )
  expect reseated(district, [(0, 20), (0, 0), (0, 10), (1, 4), (1, 8)]) == [20, 4, 8, 4, 0]
}
