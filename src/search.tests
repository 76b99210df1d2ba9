import ./district { Minutes }
import ./plan { Limits }
import ./planner { make_plan }
import ./samples {
  Few, Sketch, crowded_district, district_of, hiring_limits, is_plainly_usable, plain_minutes,
  tight_limits, unequipped_district,
}
import ./scores { Score, best_possible, planned }

test "swaps the venue that looked best for two that serve more together" {
  district = district_of(
    ["A,3,", "B,4,", "C,4,", "D,3,"],
    [
      "A,West,5,road", "B,West,5,road", "B,Mid,5,road", "C,Mid,5,road", "C,East,5,road",
      "D,East,5,road",
    ],
    ["Hall,West,yes,yes,20", "Hall,Mid,yes,yes,20", "Hall,East,yes,yes,20"],
  )
  plan = make_plan(district, Limits { team_days: 2, max_minutes: 5 }).approved.plan
  expect plan.camps.map(camp => (Int(camp.venue), camp.people())) == [(0, 7), (2, 7)]
}

test "of two venues that serve as many, it takes the one with less travel" {
  district =
    district_of(["A,9,", "B,2,"], ["A,B,30,road"], ["Hall,A,yes,yes,20", "Hall,B,yes,yes,20"])
  plan = make_plan(district, Limits { team_days: 5, max_minutes: 30 }).approved.plan
  expect plan.camps.map(camp => (Int(camp.venue), camp.people())) == [(0, 11)]
}

test "travel is compared before rounding" {
  (first, second, best) = each(("10.4", "10.2", 1), ("10.2", "10.4", 0))
  district = district_of(
    ["A,9,"],
    ["A,East,{first},road", "A,West,{second},road"],
    ["Hall,East,yes,yes,20", "Hall,West,yes,yes,20"],
  )
  plan = make_plan(district, Limits { team_days: 1, max_minutes: 30 }).approved.plan
  expect plan.camps.map(camp => Int(camp.venue)) == [best]
}

test "with days enough, it serves everyone who can be served" (
  sketch: Sketch,
  max_minutes: Few,
  hires: (Bool, Bool),
) {
  (generator, dish) = each((false, false), hires)
  limits = Limits {
    team_days: 100,
    max_minutes: Minutes(max_minutes),
    generator_days: if generator { 100 } else { 0 },
    dish_days: if dish { 100 } else { 0 },
  }

  score = planned(sketch.district(), limits)
  best = best_possible(sketch.district(), limits)
  expect score.priority == best.priority and score.everyone == best.everyone
}

// The search doesn't promise the best plan, so this uses fixed districts and not generated ones.
test "finds the best plan for each of 100 crowded districts" {
  set_time_limit(120s)
  var rng = random.new(7)
  for _ in 0..100 {
    district = crowded_district(edit rng)
    limits = tight_limits(edit rng)
    expect planned(district, limits) == best_possible(district, limits)
  }
}

test "the largest numbers don't overflow, even where a tiny venue is swapped for a huge one" {
  most = u32.max_value()
  district = district_of(
    ["A,{most},yes", "B,{most},"],
    ["A,B,{most},road"],
    ["Stall,A,yes,yes,1", "Stadium,A,yes,yes,{most}"],
  )
  limits = Limits { team_days: most, max_minutes: Minutes(most) }
  expect planned(district, limits)
    == Score { priority: most, everyone: 2 * Int(most), team_days_left: most - 2 }
}

test "nor do they overflow with hiring, or take long" {
  most = u32.max_value()
  (stall, stadium, hired) =
    each(("no,no", "yes,yes", 0), ("yes,yes", "no,no", 4), ("no,yes", "yes,no", 2))
  district = district_of(
    ["A,{most},yes", "B,{most},"],
    ["A,B,{most},road"],
    ["Stall,A,{stall},1", "Stadium,A,{stadium},{most}"],
  )
  days = each(2, most)
  limits = Limits {
    team_days: most,
    max_minutes: Minutes(most),
    generator_days: days,
    dish_days: days,
  }

  expect planned(district, limits) == Score {
    priority: most,
    everyone: 2 * Int(most),
    team_days_left: most - 2,
    minus_hired_days: -hired,
  }
}

test "finds the best plan for each of 100 districts with hiring" {
  set_time_limit(120s)
  var rng = random.new(23)
  for _ in 0..100 {
    (district, limits) = (unequipped_district(edit rng), hiring_limits(edit rng))
    expect planned(district, limits) == best_possible(district, limits)
  }
}

test "a generator and a dish go to two venues far apart, if they serve more than together at one" {
  district = district_of(
    ["A,50,", "B,30,", "C,30,"],
    ["A,B,99,road", "B,C,99,road"],
    ["Ruin,A,no,no,50", "Shed,B,no,yes,50", "Barn,C,yes,no,50"],
  )
  limits = Limits { team_days: 2, max_minutes: 60, generator_days: 1, dish_days: 1 }
  expect planned(district, limits) == Score { everyone: 60, minus_hired_days: -2 }
}
