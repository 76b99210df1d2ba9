import ./audit
import ./district { PathId }
import ./plan { Camp, Day, Journey, Limits, Plan, Visit }
import ./samples { district_of }
import ./travel { Atlas }

const hill = VillageId(0)
const town = VillageId(1)
const port_village = VillageId(2)

// Judges a plan of one-day camps, each given as its venue's visits. Each village has the venue with
// its own number, and only the priority village, Hill, can also reach another: Town's.
fn verdict(team_days: u32, visits: [List<(VillageId, u32)>]) -> VillageId? {
  district = district_of(
    ["Hill,8,yes", "Town,20,", "Port,20,"],
    ["Hill,Town,30,road"],
    ["Hut,Hill,yes,yes,5", "Hall,Town,yes,yes,10", "Dock,Port,yes,yes,20"],
  )
  var plan = Plan { camps: [], journeys: SideTable.filled(district.villages, none) }
  for venue, guests in visits {
    if guests.is_empty() { continue }
    for (village, _) in guests {
      route: List<PathId> = if Int(village) == venue { [] } else { [PathId(0)] }
      plan.journeys[village] = Journey { venue: VenueId(venue), route }
    }

    day = Day { visits: guests.map(((village, people)) => Visit { village, people }) }
    plan.camps.push(Camp { venue: VenueId(venue), days: [day] })
  }

  var atlas = Atlas(district)
  passed_over(audit.approve(district, Limits { team_days, max_minutes: 30 }, plan), atlas.reach(30))
}

test "others may have what priority villages don't need" {
  expect verdict(2, [[], [(hill, 8), (town, 2)], [(port_village, 20)]]) is none
}

test "a priority village may wait if priority people need every day" {
  expect verdict(1, [[(hill, 5)]]) is none
  expect verdict(0, []) is none
}

test "it may not wait while a day is unspent, or is spent on others" {
  expect verdict(2, [[(hill, 5)]]) == hill
  expect verdict(1, [[], [], [(port_village, 20)]]) == hill
}

test "it may not wait while a seat at its camp is empty, or is given to others" {
  expect verdict(1, [[], [(hill, 7)]]) == hill
  expect verdict(1, [[], [(hill, 7), (town, 3)]]) == hill
}
