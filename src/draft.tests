import ./plan { Limits }
import ./samples { Few, Sketch, district_of }
import ./travel { Atlas }

// Returns each venue's days and each village's people, once every village has been admitted.
fn first_draft(district: District, budget: u32) -> (List<Int>, List<Int>) {
  var atlas = Atlas(district)
  limits = Limits { team_days: budget, max_minutes: 60 }
  reach = atlas.reach(limits)
  var draft = Draft(district, reach, budget)
  for is_priority in [true, false] { _ = draft.admit(is_priority) }
  draft.expect_settled()
  (
    draft.sites.items.map(site => site.days),
    draft.bookings.items.map(booking => booking?.people else 0),
  )
}

// Works out the running counts again from the bookings, and checks what `settle` promises.
fn Draft.expect_settled(self) {
  var totals = Totals {}, best_next = Headcount {}, last_days = List<Headcount>()
  for venue: VenueId, _ in @district.venues {
    site = @sites[venue]
    var booked = Headcount {}, pool = Headcount {}
    for trip in site.trips {
      village = @district.villages[trip.village]
      if @camp_of(trip.village) is some(camp) and camp != venue { continue }
      people = @people_from(trip.village)
      expect people <= village.demand
      pool.add(village.is_priority, village.demand)
      booked.add(village.is_priority, people)
      totals.served.add(village.is_priority, people)
      totals.travel_minutes += people * trip.minutes
    }

    expect site.pool == pool and site.booked == booked
    expect booked == seated(pool, @seats(venue))
    totals.days += site.days
    best_next = max(best_next, @stretch(venue, site.days).worth)
    if site.days > 0 { last_days.push(@stretch(venue, site.days - 1).worth) }
  }

  expect @totals == totals and totals.days <= @budget
  expect totals.days == @budget or best_next.total() == 0
  expect last_days.all(worth => worth.total() > 0 and worth >= best_next)
}

test "days go where they serve the most, and stop when everyone is served" {
  district = district_of(["A,25,", "B,8,"], [], ["Hall,A,yes,yes,10", "Hall,B,yes,yes,10"])
  expect first_draft(district, 0) == ([0, 0], [0, 0])
  expect first_draft(district, 3) == ([2, 1], [20, 8])
  expect first_draft(district, 9) == ([3, 1], [25, 8])
}

test "one priority person comes before a full day elsewhere" {
  district = district_of(["A,500,", "B,1,yes"], [], ["Hall,A,yes,yes,500", "Hall,B,yes,yes,10"])
  expect first_draft(district, 1) == ([0, 1], [0, 1])
}

test "a priority village gets its seats before the village that the camp stands in" {
  district = district_of(["A,9,", "B,7,yes"], ["A,B,60,road"], ["Hall,A,yes,yes,10"])
  expect first_draft(district, 1) == ([1], [3, 7])
}

test "billions of days are given out at once" {
  district = district_of(["A,4294967295,"], [], ["Hall,A,yes,yes,1"])
  expect first_draft(district, u32.max_value()) == ([4294967295], [4294967295])
}

test "any district settles" (sketch: Sketch, budget: Few) {
  _ = first_draft(sketch.district(), budget)
}

test "an attempt leaves the draft settled, or just as it was" (
  sketch: Sketch,
  budget: Few,
  attempts: List<(samples.Spot, Few, Bool)>,
) {
  district = sketch.district()
  var atlas = Atlas(district)
  limits = Limits { team_days: budget, max_minutes: 60 }
  reach = atlas.reach(limits)
  var draft = Draft(district, reach, budget)
  for is_priority in [true, false] { _ = draft.admit(is_priority) }
  for (spot, days, is_kept) in attempts {
    if spot >= district.venues.size { continue }
    before = (copy draft.sites.items, copy draft.bookings.items)
    draft.attempt((edit it) => it.set_days(VenueId(spot), days), _ => is_kept)
    draft.expect_settled()
    if not is_kept { expect (draft.sites.items, draft.bookings.items) == before }
  }
}
