import ./hand_made { HandCamp, approve_camps }
import ./plan { Limits }
import ./samples { district_of, reach_in }

const near = VillageId(0)
const far = VillageId(1)

// Judges a plan that gives Near and Far these seats at the hall. Each has 8 people, and Far is 20
// minutes from the hall. Near also has a hut of its own, and goes there if `at_hut` isn't 0.
fn verdict(
  at_hall: (u32, u32),
  near_minutes: u32 = 19,
  priorities: (Str, Str) = ("no", "no"),
  at_hut: u32 = 0,
) -> VillageId? {
  district = district_of(
    ["Near,8,{priorities.0}", "Far,8,{priorities.1}"],
    ["Near,Market,{near_minutes},road", "Far,Market,20,road"],
    ["Hall,Market,yes,yes,16", "Hut,Near,yes,yes,5"],
  )
  var camps = [
    HandCamp { venue: VenueId(0), guests: [(near, at_hall.0), (far, at_hall.1)] },
    HandCamp { venue: VenueId(1), guests: [(near, at_hut)] },
  ]
  for edit camp in camps { camp.guests.retain(((_, people)) => people > 0) }
  limits = Limits { team_days: 2, max_minutes: 20 }
  turned_away(approve_camps(district, limits, camps), reach_in(district, limits))
}

test "nobody may wait while someone of their standing comes from farther away" {
  standing = each("yes", "no")
  expect verdict((each(0, 7), each(1, 8)), priorities: (standing, standing)) == near
}

test "the farther village may have what the nearer one doesn't need" {
  expect verdict((8, each(0, 1, 8))) is none
  expect verdict((7, 0)) is none
}

test "of two villages that are equally near, either may wait" {
  expect verdict((each(0, 4, 8), 4), near_minutes: 20) is none
}

test "villages of different standing aren't compared" {
  expect verdict((each(0, 7), 8), priorities: each(("no", "yes"), ("yes", "no"))) is none
}

test "a village that has another camp may wait" { expect verdict((0, 8), at_hut: 5) is none }
