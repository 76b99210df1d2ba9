import ./plan { Limits }
import ./planner { make_plan }
import ./samples { Few, Sketch, plain_minutes }

test "everyone left is listed, and each reason is true" (
  sketch: Sketch,
  team_days: Few,
  max_minutes: Few,
) {
  district = sketch.district()
  budget = each(team_days, team_days % 3)  // Small budgets leave more people waiting.
  outcome = make_plan(district, Limits { team_days: budget, max_minutes })
  camps = outcome.approved.plan.camps
  is_spent = camps.sum(camp => camp.days.size) == budget
  for village: VillageId, home in district.villages {
    served = outcome.approved.served[village]
    listed = outcome.shortfalls.filter(shortfall => shortfall.village == village)
    expect listed.size == if served < home.demand { 1 } else { 0 }
    shortfall = listed.first() else continue
    expect served + shortfall.people == home.demand

    var trips = List<Trip>(), usable = List<Trip>(), open = List<Trip>(), full = List<Trip>()
    for venue: VenueId, site in district.venues {
      trip = Trip {
        village,
        venue,
        minutes: plain_minutes(district, home.place, site.place) else continue,
      }

      trips.push(trip)
      if site.has_power and site.has_signal { usable.push(trip) }
      camp = camps.first_where(one => one.venue == venue) else continue
      if trip.minutes <= max_minutes { open.push(trip) }
      if camp.days.all(day => day.people() == site.capacity) { full.push(trip) }
    }

    expect (served > 0) == (shortfall.reason is :own_camp_full(_))
    match shortfall.reason {
      :own_camp_full(trip) => {
        expect is_spent and full.has(trip)
        expect outcome.approved.plan.journeys[village]?.venue == trip.venue
      }
      :camps_full(trip) =>
        expect is_spent and is_nearest_of(trip, open) and open.all(one => full.has(one))
      :no_camp(trip) => {
        expect is_spent and open.is_empty()
        expect is_nearest_of(trip, usable) and trip.minutes <= max_minutes
      }
      :unusable_venue(trip) => {
        expect is_nearest_of(trip, trips) and trip.minutes <= max_minutes
        expect usable.all(one => one.minutes > max_minutes)
      }
      :too_far(trip) =>
        expect is_nearest_of(trip, usable) and trips.all(one => one.minutes > max_minutes)
      :no_path => expect usable.is_empty() and trips.all(one => one.minutes > max_minutes)
    }
  }
}

fn is_nearest_of(trip: Trip, trips: [Trip]) -> Bool {
  trips.has(trip) and trips.all(other => other.minutes >= trip.minutes)
}
