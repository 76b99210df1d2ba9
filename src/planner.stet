// Makes a plan for a district, from choosing the venues to having the result checked.
import ./audit { Approved }
import ./district { District, VenueId, VillageId }
import ./draft { Draft }
import ./nearness
import ./plan { Camp, Journey, Limits, Plan, Visit }
import ./priorities
import ./search { Effort }
import ./stages
import ./timetable
import ./travel { Atlas }
import ./unserved { Shortfall }

pub type Outcome { pub readonly approved: Approved, pub readonly shortfalls: List<Shortfall> }
  // No priority village waits while others get a seat, a team day or a hired day that it could use.
  claim every village: VillageId { not priorities.is_passed_over(@approved, village) }
  // Nobody with no other camp waits while a camp in their reach seats someone of the same standing
  // from farther away.
  claim every village: VillageId { not nearness.is_turned_away(@approved, village) }
  // Everyone who isn't served is listed, by village, with a reason that's true.
  claim unserved.lists_everyone(@shortfalls, @approved)
  claim every shortfall in @shortfalls {
    unserved.is_true(shortfall.reason, @approved, shortfall.village)
  }

// Panics if the search's plan breaks a rule, so that a wrong plan is never printed.
pub fn make_plan(
  district: District,
  limits: Limits,
  effort: Effort = search.full_effort,
) -> Outcome {
  claim result.approved.district == district and result.approved.limits == limits

  var atlas = Atlas(district)
  reach = atlas.reach(limits)
  draft = stages.finished_draft(district, reach, limits, effort)
  plan = write_out(draft, edit atlas, limits)
  approved = audit.approve(district, limits, plan) catch fault {
    panic("the plan breaks a rule: {fault.name}")
  }

  if priorities.passed_over(approved, reach) is not none {
    panic("the plan passes over a priority village")
  }

  if nearness.turned_away(approved, reach) is not none {
    panic("the plan seats people from farther away while nearer ones wait")
  }

  Outcome { shortfalls: unserved.shortfalls(approved, edit atlas, reach), approved }
}

// Turns bookings into each camp's days and each village's route.
fn write_out(draft: Draft, edit atlas: Atlas, limits: Limits) -> Plan {
  var plan = Plan { camps: [], journeys: SideTable.filled(draft.district.villages, none) }
  for id: VenueId, venue in draft.district.venues {
    villages = draft.guests(id)
    if villages.is_empty() { continue }
    for at, route in atlas.routes(villages, id, limits.max_minutes) {
      plan.journeys[villages[at]] = Journey { venue: id, route }
    }

    guests = villages.map(village => Visit { village, people: u32(draft.people_from(village)) })
    plan.camps.push(Camp { venue: id, days: timetable.assign_days(guests, venue.capacity) })
  }

  plan
}
