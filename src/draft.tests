import ./samples { Few, Sketch, district_of, reach_in }

// Runs `scene` on a new draft that has admitted every village.
pub fn with_draft<T: Owned>(district: District, limits: Limits, scene: fn(edit Draft) -> T) -> T {
  reach = reach_in(district, limits)
  var draft = Draft(district, reach, limits)
  for is_priority in [true, false] { _ = draft.admit(is_priority) }
  scene(edit draft)
}

pub fn people_by_village(draft: Draft) -> List<Int> {
  draft.bookings.items.map(booking => booking?.people else 0)
}

// Returns each venue's days and each village's people, once every village has been admitted.
fn first_draft(
  district: District,
  budget: u32,
  generator_days: u32 = 0,
  dish_days: u32 = 0,
) -> (List<Int>, List<Int>) {
  limits = Limits { team_days: budget, max_minutes: 60, generator_days, dish_days }
  with_draft(district, limits, (edit draft) => {
    draft.expect_settled()
    (draft.sites.items.map(site => site.days), people_by_village(draft))
  })
}

// Works out the running counts again from the bookings, and checks what `settle` promises.
fn Draft.expect_settled(self) {
  var totals = Totals {}, next_days = List<(Kit, Headcount)>(), last_days = List<(Kit, Headcount)>()
  for venue: VenueId, _ in @district.venues {
    site = @sites[venue]
    var booked = Headcount {}, pool = Headcount {}
    for trip in site.trips {
      village = @district.villages[trip.village]
      if @camp_of(trip.village) is some(camp) and camp != venue { continue }
      people = @people_from(trip.village)
      expect people <= village.demand
      pool.add(village.is_priority, village.demand)
      booked.add(village.is_priority, people)
      totals.served.add(village.is_priority, people)
      totals.travel += people * trip.minutes.units
    }

    expect site.pool == pool and site.booked == booked
    expect booked == seated(pool, @seats(venue))
    totals.days.add(@kit(venue), site.days)
    next_days.push((@kit(venue), @stretch(venue, site.days).worth))
    if site.days > 0 {
      last_days.push((@kit(venue), @stretch(venue, site.days - 1).worth))
    }
  }

  expect @totals == totals and totals.days.fit_in(@budget)
  expect last_days.all(((_, worth)) => worth.total() > 0)
  for (kit, gain) in next_days {
    var days = copy totals.days
    days.add(kit, 1)
    expect gain.total() == 0 or not days.fit_in(@budget)
    for (payer, loss) in last_days {
      var traded = copy days
      traded.add(payer, -1)
      expect loss >= gain or not traded.fit_in(@budget)
    }
  }
}

test "days go where they serve the most, and stop when everyone is served" {
  district = district_of(["A,25,", "B,8,"], [], ["Hall,A,yes,yes,10", "Hall,B,yes,yes,10"])
  expect first_draft(district, 0) == ([0, 0], [0, 0])
  expect first_draft(district, 3) == ([2, 1], [20, 8])
  expect first_draft(district, 9) == ([3, 1], [25, 8])
}

test "one priority person comes before a full day elsewhere" {
  district = district_of(["A,500,", "B,1,yes"], [], ["Hall,A,yes,yes,500", "Hall,B,yes,yes,10"])
  expect first_draft(district, 1) == ([0, 1], [0, 1])
}

test "a priority village gets its seats before the village that the camp stands in" {
  district = district_of(["A,9,", "B,7,yes"], ["A,B,60,road"], ["Hall,A,yes,yes,10"])
  expect first_draft(district, 1) == ([1], [3, 7])
}

test "billions of days are given out at once" {
  district = district_of(["A,4294967295,"], [], ["Hall,A,yes,yes,1"])
  expect first_draft(district, u32.max_value()) == ([4294967295], [4294967295])
}

// Four villages that can't reach one another's venues, which have each kit in turn. The last two
// are priorities if `flags` says so.
fn four_kits(demands: [u32], flags: (Str, Str) = ("no", "no"), capacity: u32 = 10) -> District {
  district_of(
    ["A,{demands[0]},", "B,{demands[1]},", "C,{demands[2]},{flags.0}", "D,{demands[3]},{flags.1}"],
    ["B,D,99,road"],
    [
      "Hall,A,yes,yes,{capacity}",
      "Shed,B,no,yes,{capacity}",
      "Barn,C,yes,no,{capacity}",
      "Ruin,D,no,no,{capacity}",
    ],
  )
}

test "each budget goes where it serves the most, and the others go on once it's spent" {
  district = four_kits([25, 28, 9, 7])
  expect first_draft(district, 9, generator_days: 2).0 == [3, 2, 0, 0]
  expect first_draft(district, 9, generator_days: 3, dish_days: 2).0 == [3, 3, 1, 0]
  expect first_draft(district, 9, generator_days: 4, dish_days: 2).0 == [3, 3, 1, 1]
  expect first_draft(district, 5, generator_days: 4, dish_days: 2).0 == [2, 2, 1, 0]
}

test "of days that serve as many, it takes those with the least to hire" {
  expect first_draft(four_kits([10, 10, 10, 10]), 1, 9, 9).0 == [1, 0, 0, 0]
  expect first_draft(four_kits([0, 10, 10, 10]), 2, 9, 9).0 == [0, 1, 1, 0]
}

test "one priority person comes before full days elsewhere, for hired days too" {
  expect first_draft(four_kits([0, 10, 10, 1], ("no", "yes")), 9, 1, 1).0 == [0, 0, 0, 1]
  expect first_draft(four_kits([0, 0, 1, 10], ("yes", "no")), 9, 1, 1).0 == [0, 0, 1, 0]
}

test "billions of hired days are given out at once, and taken back" {
  most = u32.max_value()
  district = four_kits([0, most, 0, most], ("no", "yes"), capacity: 1)
  limits = Limits { team_days: most, max_minutes: 0, generator_days: most - 1, dish_days: 5 }
  with_draft(district, limits, (edit draft) => {
    draft.attempt((edit it) => it.set_days(VenueId(3), most), _ => true)
    expect draft.sites.items.map(site => site.days) == [0, most - 6, 0, 5]
  })
}

test "any district settles" (sketch: Sketch, budget: Few, hired: (Few, Few)) {
  (generator_days, dish_days) = each((0, 0), hired, (hired.0 % 3, hired.1 % 3))
  _ = first_draft(sketch.district(), budget, generator_days, dish_days)
}

test "an attempt leaves the draft settled, or just as it was" (
  sketch: Sketch,
  budget: Few,
  hired: (Few, Few),
  attempts: List<(samples.Spot, Few, Bool)>,
) {
  district = sketch.district()
  (generator_days, dish_days) = each((0, 0), hired, (hired.0 % 3, hired.1 % 3))
  limits = Limits { team_days: budget, max_minutes: 60, generator_days, dish_days }
  with_draft(district, limits, (edit draft) => {
    for (spot, days, is_kept) in attempts {
      if spot >= district.venues.size { continue }
      before = (copy draft.sites.items, copy draft.bookings.items)
      draft.attempt((edit it) => it.set_days(VenueId(spot), days), _ => is_kept)
      draft.expect_settled()
      if not is_kept { expect (draft.sites.items, draft.bookings.items) == before }
    }
  })
}
