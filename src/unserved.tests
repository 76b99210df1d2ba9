import ./district { Minutes }
import ./plan { Limits }
import ./planner { make_plan }
import ./samples { Few, Sketch, is_plainly_usable, plain_minutes }

test "everyone left is listed, and each reason is true" (
  sketch: Sketch,
  team_days: Few,
  limit: Few,
  hired: (Few, Few),
) {
  district = sketch.district()
  max_minutes = Minutes(limit)
  budget = each(team_days, team_days % 3)  // Small budgets leave more people waiting.
  (generator_days, dish_days) = each((0, 0), (hired.0 % 3, hired.1 % 3))
  limits = Limits { team_days: budget, max_minutes, generator_days, dish_days }
  outcome = make_plan(district, limits)
  camps = outcome.approved.plan.camps
  for village: VillageId, home in district.villages {
    served = outcome.approved.served[village]
    listed = outcome.shortfalls.filter(shortfall => shortfall.village == village)
    expect listed.size == if served < home.demand { 1 } else { 0 }
    shortfall = listed.first() else continue
    expect served + shortfall.people == home.demand

    var trips = List<Trip>(), usable = List<Trip>(), open = List<Trip>(), full = List<Trip>()
    for venue: VenueId, site in district.venues {
      trip = Trip {
        village,
        venue,
        minutes: plain_minutes(district, home.place, site.place) else continue,
      }

      trips.push(trip)
      if is_plainly_usable(district, limits, site) { usable.push(trip) }
      camp = camps.first_where(one => one.venue == venue) else continue
      if trip.minutes <= max_minutes { open.push(trip) }
      if camp.days.all(day => day.people() == site.capacity) { full.push(trip) }
    }

    expect (served > 0) == (shortfall.reason is :own_camp_full(_, _))
    for trip in usable {
      if served > 0 or trip.minutes > max_minutes { continue }
      expect not plainly_out(outcome.approved, trip).is_empty()
    }

    match shortfall.reason {
      :own_camp_full(trip, out_of) => {
        expect out_of == plainly_out(outcome.approved, trip) and not out_of.is_empty()
        expect full.has(trip)
        expect outcome.approved.plan.journeys[village]?.venue == trip.venue
      }
      :camps_full(trip, out_of) => {
        expect out_of == plainly_out(outcome.approved, trip)
        expect is_nearest_of(trip, open) and open.all(one => full.has(one))
      }
      :no_camp(trip, out_of) => {
        expect out_of == plainly_out(outcome.approved, trip) and open.is_empty()
        expect is_nearest_of(trip, usable) and trip.minutes <= max_minutes
      }
      :unusable_venue(trip, needs_road) => {
        with_any_dish = Limits { ..limits, dish_days: 1 }
        is_cut_off = not is_plainly_usable(district, with_any_dish, district.venues[trip.venue])
        expect needs_road == (generator_days > 0 and is_cut_off)
        expect is_nearest_of(trip, trips) and trip.minutes <= max_minutes
        expect usable.all(one => one.minutes > max_minutes)
      }
      :too_far(trip) =>
        expect is_nearest_of(trip, usable) and trips.all(one => one.minutes > max_minutes)
      :no_path => expect usable.is_empty() and trips.all(one => one.minutes > max_minutes)
    }
  }
}

// The budgets that another day at this trip's venue needs, and that are all spent.
fn plainly_out(approved: Approved, trip: Trip) -> List<Budget> {
  days =
    approved.plan.camps.flat_map(camp => camp.days.map(_ => approved.district.venues[camp.venue]))
  (venue, limits) = (approved.district.venues[trip.venue], approved.limits)
  var out = List<Budget>()
  if days.size == limits.team_days { out.push(:team) }
  if not venue.has_power and days.count(at => not at.has_power) == limits.generator_days {
    out.push(:generator)
  }

  if not venue.has_signal and days.count(at => not at.has_signal) == limits.dish_days {
    out.push(:dish)
  }

  out
}

fn is_nearest_of(trip: Trip, trips: [Trip]) -> Bool {
  trips.has(trip) and trips.all(other => other.minutes >= trip.minutes)
}
