import ./district { PathId, VenueId }
import ./hand_made { day_of }
import ./plan { Day }
import ./samples { district_of }

// Hill is 30 minutes from Town by the ford, and 31 by the direct path.
fn valley() -> District {
  district_of(
    ["Hill,8,", "Town,5,"],
    ["Ford,Hill,20,footpath", "Ford,Town,10,road", "Hill,Town,31,footpath"],
    ["Hall,Town,yes,yes,7", "Shed,Town,no,yes,7", "Barn,Town,yes,no,7", "School,Hill,yes,yes,7"],
  )
}

const hill = VillageId(0)
const town = VillageId(1)
const limits = Limits { team_days: 2, max_minutes: 30 }

// A plan that meets every limit exactly.
fn tight_plan(venue: VenueId = VenueId(0), route: [Int] = [0, 1]) -> Plan {
  var journeys = SideTable<VillageId, Journey?>.new()
  journeys.push(Journey { venue, route: route.map(path => PathId(path)) })
  journeys.push(Journey { venue, route: [] })
  days: List<Day> = [day_of([(hill, 7)]), day_of([(hill, 1), (town, 5)])]
  Plan { camps: [Camp { venue, days }], journeys }
}

test "approves a plan that's exactly at its limits" {
  expect approve(valley(), limits, tight_plan()).served.items == [8, 5]
}

test "refuses a route that's too slow, stops short or has a gap" {
  routes: List<List<Int>> = [[2], [], [0], [1], [1, 0]]
  expect approve(valley(), limits, tight_plan(route: routes[each(0..5)])) fails :out_of_reach
}

test "refuses a route that's over the limit by a hundredth of a minute" {
  var district = valley()
  district.paths[0].minutes = 20.01
  expect approve(district, limits, tight_plan()) fails :out_of_reach
}

test "refuses a visit by a village that has no camp, or has another" {
  var plan = tight_plan()
  plan.journeys[hill] = if each(true, false) {
    none
  } else {
    Journey { venue: VenueId(3), route: [] }
  }

  expect approve(valley(), limits, plan) fails :out_of_reach
}

test "refuses a venue without power or signal" {
  expect approve(valley(), limits, tight_plan(VenueId(each(1, 2)))) fails :unsuitable_venue
}

test "approves such a venue only if each of its days is hired for" {
  (shed, barn) = (tight_plan(VenueId(1)), tight_plan(VenueId(2)))
  expect approve(valley(), Limits { ..limits, generator_days: 2 }, shed) succeeds
  expect approve(valley(), Limits { ..limits, dish_days: 2 }, barn) succeeds
  expect approve(
    valley(),
    Limits { ..limits, generator_days: 1, dish_days: 9 },
    shed,
  ) fails :over_budget
  expect approve(
    valley(),
    Limits { ..limits, generator_days: 9, dish_days: 1 },
    barn,
  ) fails :over_budget
}

test "refuses a generator at a place without a road" {
  var district = valley()
  district.paths[1].kind = :footpath
  expect approve(
    district,
    Limits { ..limits, generator_days: 2 },
    tight_plan(VenueId(1)),
  ) fails :unsuitable_venue
}

test "refuses a day that's over capacity" {
  var plan = tight_plan()
  plan.camps[0].days = [day_of([(hill, 3), (town, 5)])]
  expect approve(valley(), limits, plan) fails :unsuitable_venue
}

test "refuses a day on which nobody comes" {
  var plan = tight_plan()
  plan.camps[0].days[each(0, 1)] = each(day_of([]), day_of([(town, 0)]))
  expect approve(valley(), limits, plan) fails :idle_day
}

test "refuses more people than a village has" {
  var plan = tight_plan()
  plan.camps[0].days[1] = day_of([(hill, 2)])
  expect approve(valley(), limits, plan) fails :counted_twice
}

test "refuses a day beyond the budget, and two camps at one venue" {
  expect approve(valley(), Limits { ..limits, team_days: 1 }, tight_plan()) fails :over_budget
  var plan = tight_plan()
  plan.camps.push(Camp { venue: VenueId(0), days: [] })
  expect approve(valley(), limits, plan) fails :venue_repeated
}
