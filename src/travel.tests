import ./samples { Few, Sketch, district_of, is_plainly_usable, plain_minutes, reach_in }

fn minutes_in_reach(district: District, max_minutes: GivenMinutes) -> List<List<Minutes>> {
  reach_in(district, Limits { team_days: 1, max_minutes }).items
    .map(trips => trips.map(trip => trip.minutes))
}

test "a trip may take exactly the limit, and no more" {
  district = district_of(
    ["Here,1,", "Edge,1,", "Beyond,1,", "Island,1,"],
    ["Here,Ford,20,road", "Edge,Ford,40,footpath", "Edge,Beyond,1,road"],
    ["Hall,Here,yes,yes,5"],
  )
  expect minutes_in_reach(district, 60) == [[0], [60], [], []]
}

test "the longest paths add up without wrapping" {
  district = district_of(
    ["A,1,", "B,1,", "C,1,"],
    ["A,B,4294967295,road", "B,C,4294967295,road"],
    ["Hall,A,yes,yes,5"],
  )
  expect minutes_in_reach(district, 4294967295) == [[0], [4294967295], []]
  var atlas = Atlas(district)
  expect atlas.nearest(:any_venue)[VillageId(2)]?.minutes == Minutes(2 * 4294967295)
}

test "a route takes the quicker way around, from the village to the venue" {
  district = district_of(
    ["Hill,1,", "Town,1,"],
    ["Hill,Town,50,footpath", "Town,Bridge,10,road", "Bridge,Hill,15,footpath"],
    ["Hall,Town,yes,yes,5"],
  )
  var atlas = Atlas(district)
  expect atlas.routes([VillageId(0), VillageId(1)], VenueId(0), 60) == [[PathId(2), PathId(1)], []]
}

test "reach and nearest agree with a plain search" (sketch: Sketch, limit: Few) {
  max_minutes = Minutes(limit)
  district = sketch.district()
  var atlas = Atlas(district)
  limits = Limits { team_days: 1, max_minutes, generator_days: each(0, 1), dish_days: each(0, 1) }
  reach = atlas.reach(limits)
  nearest = atlas.nearest(:usable_venue(limits))
  for village: VillageId, home in district.villages {
    var trips = List<Trip>()
    for venue: VenueId, site in district.venues {
      minutes = plain_minutes(district, home.place, site.place) else continue
      if is_plainly_usable(district, limits, site) { trips.push(Trip { village, venue, minutes }) }
    }

    trips.sort_by(trip => trip.minutes)
    expect reach[village] == trips.filter(trip => trip.minutes <= max_minutes)
    expect nearest[village]?.minutes == trips.first()?.minutes
    if nearest[village] is some(trip) { expect trips.has(trip) }
  }
}
