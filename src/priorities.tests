import ./hand_made { HandCamp, approve_camps }
import ./plan { Limits }
import ./samples { district_of, reach_in }

const hill = VillageId(0)
const town = VillageId(1)
const port_village = VillageId(2)

// In each district here, these are the venues at those villages.
const at_hill = VenueId(0)
const at_town = VenueId(1)
const at_port = VenueId(2)

// Returns the village that a plan with these camps passes over.
fn verdict(district: District, limits: Limits, camps: [HandCamp]) -> VillageId? {
  passed_over(approve_camps(district, limits, camps), reach_in(district, limits))
}

// Each venue has a camp of one day if it has guests. Hill, the one priority village, can reach its
// own hut and Town's hall.
fn verdict_with_guests(
  team_days: u32,
  hut: [(VillageId, u32)] = [],
  hall: [(VillageId, u32)] = [],
  dock: [(VillageId, u32)] = [],
) -> VillageId? {
  district = district_of(
    ["Hill,8,yes", "Town,20,", "Port,20,"],
    ["Hill,Town,30,road"],
    ["Hut,Hill,yes,yes,5", "Hall,Town,yes,yes,10", "Dock,Port,yes,yes,20"],
  )
  verdict(district, Limits { team_days, max_minutes: 30 }, [
    HandCamp { venue: at_hill, guests: hut },
    HandCamp { venue: at_town, guests: hall },
    HandCamp { venue: at_port, guests: dock },
  ])
}

test "others may have what priority villages don't need" {
  expect verdict_with_guests(2, hall: [(hill, 8), (town, 2)], dock: [(port_village, 20)]) is none
}

test "a priority village may wait if priority people need every day" {
  expect verdict_with_guests(1, hut: [(hill, 5)]) is none
  expect verdict_with_guests(0) is none
}

test "it may not wait while a day is unspent, or is spent on others" {
  expect verdict_with_guests(2, hut: [(hill, 5)]) == hill
  expect verdict_with_guests(1, dock: [(port_village, 20)]) == hill
}

test "it may not wait while a seat at its camp is empty, or is given to others" {
  expect verdict_with_guests(1, hall: [(hill, 7)]) == hill
  expect verdict_with_guests(1, hall: [(hill, 7), (town, 3)]) == hill
}

// Hill has `served` of its 8 people at its own hut, and can also reach the hall. There Town, which
// is a priority too, is served in full with 4 of the 10 seats, and Port has `others` of the rest.
fn verdict_with_two_camps(served: u32, others: u32) -> VillageId? {
  district = district_of(
    ["Hill,8,yes", "Town,4,yes", "Port,20,"],
    ["Hill,Town,30,road", "Port,Town,30,road"],
    ["Hut,Hill,yes,yes,{served}", "Hall,Town,yes,yes,10"],
  )
  verdict(district, Limits { team_days: 2, max_minutes: 30 }, [
    HandCamp { venue: at_hill, guests: [(hill, served)] },
    HandCamp { venue: at_town, guests: [(town, 4), (port_village, others)] },
  ])
}

test "served in part, it may not wait while another camp could give it more seats" {
  expect verdict_with_two_camps(served: each(1, 5), others: each(0, 3, 6)) == hill
}

test "served in part, it may wait if it would gain nothing by moving" {
  expect verdict_with_two_camps(served: each(6, 7), others: each(0, 3, 6)) is none
}

// Hill is a priority, and has `served` of its 8 people at its shed, which needs a generator. It can
// also reach the hall, which seats `hall_seats` a day. Port has a day at the dock, which has this
// `power`, and is served in full.
fn verdict_with_hiring(
  team_days: u32,
  generator_days: u32,
  served: u32,
  hall_seats: u32,
  power: Str = "yes",
) -> VillageId? {
  district = district_of(
    ["Hill,8,yes", "Town,0,", "Port,20,"],
    ["Hill,Town,30,road", "Port,Town,99,road"],
    ["Shed,Hill,no,yes,{served}", "Hall,Town,yes,yes,{hall_seats}", "Dock,Port,{power},yes,20"],
  )
  verdict(district, Limits { team_days, max_minutes: 30, generator_days }, [
    HandCamp { venue: at_hill, guests: [(hill, served)] },
    HandCamp { venue: at_port, guests: [(port_village, 20)] },
  ])
}

test "waiting only for equipment, it doesn't stop others from getting team days" {
  expect verdict_with_hiring(each(2, 6), 1, served: 6, hall_seats: 1) is none
}

test "it may not wait while a hired day is unspent, or is spent on others" {
  expect verdict_with_hiring(2, 2, served: 6, hall_seats: 1, power: each("yes", "no")) == hill
}

test "it may not wait while spare team days, with its own, would give it more at another venue" {
  expect verdict_with_hiring(2, 1, served: 6, hall_seats: 3) is none
  expect verdict_with_hiring(2, 1, served: 6, hall_seats: 4) == hill
  expect verdict_with_hiring(3, 1, served: 6, hall_seats: 3) == hill
  expect verdict_with_hiring(u32.max_value(), 1, served: 6, hall_seats: u32.max_value()) == hill
}

// Hill has two days at its shed, which needs a generator, and Town has one at the hall, which needs
// a dish. Both are priorities, and those are all the team days.
fn verdict_with_no_spare_day(generator_days: u32, dish_days: u32) -> VillageId? {
  district = district_of(
    ["Hill,250,yes", "Town,40,yes"],
    ["Hill,Town,30,road"],
    ["Shed,Hill,no,yes,100", "Hall,Town,yes,no,90"],
  )
  verdict(district, Limits { team_days: 3, max_minutes: 30, generator_days, dish_days }, [
    HandCamp { venue: at_hill, guests: [(hill, 100)], days: 2 },
    HandCamp { venue: at_town, guests: [(town, 40)] },
  ])
}

test "out of hired days, it may not wait while its own team days would give it more elsewhere" {
  expect verdict_with_no_spare_day(generator_days: 2, dish_days: 3) == hill
  expect verdict_with_no_spare_day(generator_days: 2, dish_days: 2) is none
  expect verdict_with_no_spare_day(generator_days: 3, dish_days: 3) is none
}
