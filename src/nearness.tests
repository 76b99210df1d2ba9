import ./audit
import ./district { PathId }
import ./plan { Day, Journey, Limits, Plan }
import ./samples { district_of }
import ./travel { Atlas }

const near = VillageId(0)

// Judges a plan that gives Near and Far these seats at the hall. Each has 8 people, and Far is 20
// minutes from the hall. Near also has a hut of its own, and goes there if `at_hut` isn't 0.
fn verdict(
  at_hall: (u32, u32),
  near_minutes: u32 = 19,
  priorities: (Str, Str) = ("no", "no"),
  at_hut: u32 = 0,
) -> VillageId? {
  district = district_of(
    ["Near,8,{priorities.0}", "Far,8,{priorities.1}"],
    ["Near,Market,{near_minutes},road", "Far,Market,20,road"],
    ["Hall,Market,yes,yes,16", "Hut,Near,yes,yes,5"],
  )
  (hall, hut) = (VenueId(0), VenueId(1))
  var plan = Plan { camps: [], journeys: SideTable.filled(district.villages, none) }
  var visits = List<Visit>()
  for at, people in [at_hall.0, at_hall.1] {
    if people == 0 { continue }
    visits.push(Visit { village: VillageId(at), people })
    plan.journeys[VillageId(at)] = Journey { venue: hall, route: [PathId(at)] }
  }

  plan.camps.push(Camp { venue: hall, days: [Day { visits }] })
  if at_hut > 0 {
    day = Day { visits: [Visit { village: near, people: at_hut }] }
    plan.camps.push(Camp { venue: hut, days: [day] })
    plan.journeys[near] = Journey { venue: hut, route: [] }
  }

  var atlas = Atlas(district)
  limits = Limits { team_days: 2, max_minutes: 20 }
  turned_away(audit.approve(district, limits, plan), atlas.reach(limits))
}

test "nobody may wait while someone of their standing comes from farther away" {
  standing = each("yes", "no")
  expect verdict((each(0, 7), each(1, 8)), priorities: (standing, standing)) == near
}

test "the farther village may have what the nearer one doesn't need" {
  expect verdict((8, each(0, 1, 8))) is none
  expect verdict((7, 0)) is none
}

test "of two villages that are equally near, either may wait" {
  expect verdict((each(0, 4, 8), 4), near_minutes: 20) is none
}

test "villages of different standing aren't compared" {
  expect verdict((each(0, 7), 8), priorities: each(("no", "yes"), ("yes", "no"))) is none
}

test "a village that has another camp may wait" { expect verdict((0, 8), at_hut: 5) is none }
