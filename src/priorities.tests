import ./audit
import ./district { PathId }
import ./plan { Camp, Day, Journey, Limits, Plan, Visit }
import ./samples { district_of }
import ./travel { Atlas }

const hill = VillageId(0)
const town = VillageId(1)
const port_village = VillageId(2)

// Judges a plan of one-day camps, each given as its venue's visits. Each village has the venue with
// its own number, and only the priority village, Hill, can also reach another: Town's.
fn verdict(team_days: u32, visits: [List<(VillageId, u32)>]) -> VillageId? {
  district = district_of(
    ["Hill,8,yes", "Town,20,", "Port,20,"],
    ["Hill,Town,30,road"],
    ["Hut,Hill,yes,yes,5", "Hall,Town,yes,yes,10", "Dock,Port,yes,yes,20"],
  )
  var plan = Plan { camps: [], journeys: SideTable.filled(district.villages, none) }
  for venue, guests in visits {
    if guests.is_empty() { continue }
    for (village, _) in guests {
      route: List<PathId> = if Int(village) == venue { [] } else { [PathId(0)] }
      plan.journeys[village] = Journey { venue: VenueId(venue), route }
    }

    day = Day { visits: guests.map(((village, people)) => Visit { village, people }) }
    plan.camps.push(Camp { venue: VenueId(venue), days: [day] })
  }

  var atlas = Atlas(district)
  limits = Limits { team_days, max_minutes: 30 }
  passed_over(audit.approve(district, limits, plan), atlas.reach(limits))
}

test "others may have what priority villages don't need" {
  expect verdict(2, [[], [(hill, 8), (town, 2)], [(port_village, 20)]]) is none
}

test "a priority village may wait if priority people need every day" {
  expect verdict(1, [[(hill, 5)]]) is none
  expect verdict(0, []) is none
}

test "it may not wait while a day is unspent, or is spent on others" {
  expect verdict(2, [[(hill, 5)]]) == hill
  expect verdict(1, [[], [], [(port_village, 20)]]) == hill
}

test "it may not wait while a seat at its camp is empty, or is given to others" {
  expect verdict(1, [[], [(hill, 7)]]) == hill
  expect verdict(1, [[], [(hill, 7), (town, 3)]]) == hill
}

// Hill has `served` of its 8 people at its own hut, and can also reach the hall. There Town, which
// is a priority too, is served in full with 4 of the 10 seats, and Port has `others` of the rest.
fn verdict_with_two_camps(served: u32, others: u32) -> VillageId? {
  district = district_of(
    ["Hill,8,yes", "Town,4,yes", "Port,20,"],
    ["Hill,Town,30,road", "Port,Town,30,road"],
    ["Hut,Hill,yes,yes,{served}", "Hall,Town,yes,yes,10"],
  )
  (hut, hall) = (VenueId(0), VenueId(1))
  var plan = Plan { camps: [], journeys: SideTable.filled(district.villages, none) }
  plan.journeys[hill] = Journey { venue: hut, route: [] }
  plan.journeys[town] = Journey { venue: hall, route: [] }
  plan.journeys[port_village] = Journey { venue: hall, route: [PathId(1)] }
  at_hut = Day { visits: [Visit { village: hill, people: served }] }
  at_hall = Day {
    visits: [Visit { village: town, people: 4 }, Visit { village: port_village, people: others }],
  }

  plan.camps = [Camp { venue: hut, days: [at_hut] }, Camp { venue: hall, days: [at_hall] }]
  var atlas = Atlas(district)
  limits = Limits { team_days: 2, max_minutes: 30 }
  passed_over(audit.approve(district, limits, plan), atlas.reach(limits))
}

test "served in part, it may not wait while another camp could give it more seats" {
  expect verdict_with_two_camps(served: each(1, 5), others: each(0, 3, 6)) == hill
}

test "served in part, it may wait if it would gain nothing by moving" {
  expect verdict_with_two_camps(served: each(6, 7), others: each(0, 3, 6)) is none
}

// Hill is a priority, and has `served` of its 8 people at its shed, which needs a generator. It can
// also reach the hall, which seats `hall_seats` a day. Port has a day at the dock, which has this
// `power`, and is served in full.
fn verdict_with_hiring(
  team_days: u32,
  generator_days: u32,
  served: u32,
  hall_seats: u32,
  power: Str = "yes",
) -> VillageId? {
  district = district_of(
    ["Hill,8,yes", "Town,0,", "Port,20,"],
    ["Hill,Town,30,road", "Port,Town,99,road"],
    ["Shed,Hill,no,yes,{served}", "Hall,Town,yes,yes,{hall_seats}", "Dock,Port,{power},yes,20"],
  )
  var plan = Plan { camps: [], journeys: SideTable.filled(district.villages, none) }
  for (village, people) in [(hill, served), (port_village, u32(20))] {
    venue = VenueId(Int(village))
    plan.journeys[village] = Journey { venue, route: [] }
    plan.camps.push(Camp { venue, days: [Day { visits: [Visit { village, people }] }] })
  }

  var atlas = Atlas(district)
  limits = Limits { team_days, max_minutes: 30, generator_days }
  passed_over(audit.approve(district, limits, plan), atlas.reach(limits))
}

test "waiting only for equipment, it doesn't stop others from getting team days" {
  expect verdict_with_hiring(each(2, 6), 1, served: 6, hall_seats: 1) is none
}

test "it may not wait while a hired day is unspent, or is spent on others" {
  expect verdict_with_hiring(2, 2, served: 6, hall_seats: 1, power: each("yes", "no")) == hill
}

test "it may not wait while spare team days, with its own, would give it more at another venue" {
  expect verdict_with_hiring(2, 1, served: 6, hall_seats: 3) is none
  expect verdict_with_hiring(2, 1, served: 6, hall_seats: 4) == hill
  expect verdict_with_hiring(3, 1, served: 6, hall_seats: 3) == hill
  expect verdict_with_hiring(u32.max_value(), 1, served: 6, hall_seats: u32.max_value()) == hill
}

// Hill has two days at its shed, which needs a generator, and Town has one at the hall, which needs
// a dish. Both are priorities, and those are all the team days.
fn verdict_with_no_spare_day(generator_days: u32, dish_days: u32) -> VillageId? {
  district = district_of(
    ["Hill,250,yes", "Town,40,yes"],
    ["Hill,Town,30,road"],
    ["Shed,Hill,no,yes,100", "Hall,Town,yes,no,90"],
  )
  var plan = Plan { camps: [], journeys: SideTable.filled(district.villages, none) }
  for (village, people, days) in [(hill, u32(100), 2), (town, u32(40), 1)] {
    venue = VenueId(Int(village))
    plan.journeys[village] = Journey { venue, route: [] }
    day = Day { visits: [Visit { village, people }] }
    plan.camps.push(Camp { venue, days: List.filled(days, day) })
  }

  var atlas = Atlas(district)
  limits = Limits { team_days: 3, max_minutes: 30, generator_days, dish_days }
  passed_over(audit.approve(district, limits, plan), atlas.reach(limits))
}

test "out of hired days, it may not wait while its own team days would give it more elsewhere" {
  expect verdict_with_no_spare_day(generator_days: 2, dish_days: 3) == hill
  expect verdict_with_no_spare_day(generator_days: 2, dish_days: 2) is none
  expect verdict_with_no_spare_day(generator_days: 3, dish_days: 3) is none
}
