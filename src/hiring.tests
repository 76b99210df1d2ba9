import ./plan { Day }
import ./samples { district_of }

// Town and Ford are the two ends of a road, and Hill only has a footpath.
fn valley() -> District {
  district_of(
    ["Town,5,", "Hill,8,"],
    ["Town,Ford,10,road", "Ford,Hill,20,footpath"],
    [
      "Hall,Hill,yes,yes,7", "Shed,Town,no,yes,7", "Barn,Hill,yes,no,7", "Ruin,Ford,no,no,7",
      "Hut,Hill,no,yes,7", "Cave,Hill,no,no,7",
    ],
  )
}

fn usable_with(generator_days: u32, dish_days: u32) -> Text {
  district = valley()
  usable =
    usable_venues(district, Limits { team_days: 0, max_minutes: 0, generator_days, dish_days })
  var names = List<Text>()
  for id: VenueId, venue in district.venues {
    if usable[id] { names.push(venue.name) }
  }

  names.join(" ")
}

test "a dish goes anywhere, and a generator to either end of a road" {
  expect usable_with(0, 0) == "Hall"
  expect usable_with(1, 0) == "Hall Shed"
  expect usable_with(0, 1) == "Hall Barn"
  expect usable_with(1, 1) == "Hall Shed Barn Ruin"
}

test "each camp day spends a team day, and a hired day for whatever its venue lacks" {
  camps = List.filled_by(4, at => {
    Camp { venue: VenueId(at), days: List.filled(2.pow(at), Day { visits: [] }) }
  })

  expect Days.spent_on(valley(), camps) == Days { team: 15, generator: 10, dish: 12 }
}
