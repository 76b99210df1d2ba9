import ./samples { district_of }

const town = PlaceId(0)
const hill = PlaceId(1)
const ford = PlaceId(2)
const hall = VenueId(0)
const hut = VenueId(1)

// Hill is 30 minutes from Town by the ford, and 31 by the direct path.
const to_ford = Arrival { place: ford, path: PathId(0) }
const to_hill = Arrival { place: hill, path: PathId(1) }
const direct = Arrival { place: hill, path: PathId(2) }

fn confirmed(venues: [VenueId], max_minutes: Horizon, arrivals: [Arrival]) -> Ways {
  district = district_of(
    ["Town,5,", "Hill,8,"],
    ["Ford,Town,10,road", "Ford,Hill,20,footpath", "Hill,Town,31,footpath"],
    ["Hall,Town,yes,yes,7", "Hut,Hill,yes,yes,7"],
  )
  var checker = Checker(district)
  checker.confirm(venues, max_minutes, arrivals)
}

test "confirms the quickest ways, as far as the limit" {
  expect confirmed([hall], 30, [to_ford, to_hill]).get(hill) == Way { venue: hall, minutes: 30 }
  expect confirmed([hall], 29, [to_ford]).keys() == [town, ford]
  expect confirmed([], 30, []).is_empty()
}

test "refuses a search that stops short of the limit, or takes a slower way" {
  expect confirmed([hall], 30, [to_ford]) fails :missed_a_way
  expect confirmed([hall], 60, [to_ford, direct]) fails :missed_a_way
}

test "of several venues, a place has to get the nearest" {
  expect confirmed([hut, hall], 60, [to_ford]).get(ford) == Way { venue: hall, minutes: 10 }
  expect confirmed([hut, hall], 60, [Arrival { place: ford, path: PathId(1) }]) fails :missed_a_way
}

test "refuses a way that has a gap, is over the limit or is found twice" {
  expect confirmed([hall], 30, [to_hill, to_ford]) fails :no_such_way
  expect confirmed([hall], 30, [Arrival { place: hill, path: PathId(0) }]) fails :no_such_way
  expect confirmed([hall], 29, [to_ford, to_hill]) fails :no_such_way
  expect confirmed([hall], 60, [to_ford, to_hill, direct]) fails :no_such_way
}
