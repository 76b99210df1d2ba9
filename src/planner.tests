import ./district { Minutes, PathId }
import ./plan { Day }
import ./samples { Few, Sketch, district_of }

test "a plan has each camp's days and each village's route" {
  district = district_of(
    ["Hill,8,", "Town,5,", "Far,9,"],
    ["Ford,Town,10,road", "Ford,Hill,20,footpath", "Far,Hill,1,footpath"],
    ["Shed,Hill,no,yes,50", "Hall,Town,yes,yes,10"],
  )
  plan = make_plan(district, Limits { team_days: 5, max_minutes: 30 }).approved.plan
  hall = VenueId(1)
  days: List<Day> = [
    Day { visits: [Visit { village: VillageId(0), people: 8 }] },
    Day { visits: [Visit { village: VillageId(1), people: 5 }] },
  ]
  expect plan.camps == [Camp { venue: hall, days }]
  expect plan.journeys.items == [
    Journey { venue: hall, route: [PathId(1), PathId(0)] },
    Journey { venue: hall, route: [] },
    none,
  ]
}

test "an empty district has an empty plan" {
  expect make_plan(district_of([], [], []), Limits {
    team_days: 5,
    max_minutes: 30,
  }).approved.plan.camps == []
}

test "every district's plan passes the audit" (sketch: Sketch, team_days: Few, max_minutes: Few) {
  limits = Limits { team_days, max_minutes: Minutes(max_minutes) }
  approved = make_plan(sketch.district(), limits).approved
  expect approved.plan.camps.all(camp => camp.days.all(day => day.people() > 0))
}
