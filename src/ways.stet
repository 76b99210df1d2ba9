// Checks what a search of the paths found, without trusting the search. The ways that pass are
// proved to exist, to be the quickest, and to leave out no place that's within the limit.
import ./district { District, GivenMinutes, Link, Minutes, PathId, PlaceId, VenueId }
import ./routes { Route, can_travel, walk }

pub type Horizon = Minutes where it >= 0

// A place's nearest venue, among those that the search started from.
pub data Way { venue: VenueId, minutes: Minutes }
pub type Ways = Map<PlaceId, Way>

// A search reached this place by this path, from a place that it had reached before.
pub data Arrival { place: PlaceId, path: PathId }

pub type Flaw = no_such_way | missed_a_way

pub spec fn can_get_to(
  district: District,
  place: PlaceId,
  venue: VenueId,
  max_minutes: Minutes,
) -> Bool {
  district.venues.get(Int(venue)) is some(site)
    and can_travel(district.paths, place, site.place, max_minutes)
}

// Each way leads to one of the venues in the time that it says, which is within the limit.
pub spec fn are_real(
  ways: Ways,
  district: District,
  venues: [VenueId],
  max_minutes: Minutes,
) -> Bool {
  every place, way in ways {
    venues.has(way.venue)
      and 0 <= way.minutes <= max_minutes
      and can_get_to(district, place, way.venue, way.minutes)
  }
}

// Wherever one of the venues is within the limit, there's a way that's at least as quick.
pub spec fn miss_nothing(
  ways: Ways,
  district: District,
  venues: [VenueId],
  max_minutes: Minutes,
) -> Bool {
  every venue in venues {
    every place: PlaceId {
      every minutes: Minutes {
        if minutes <= max_minutes and can_get_to(district, place, venue, minutes) {
          ways.get(place) is some(way) and way.minutes <= minutes
        }
      }
    }
  }
}

// Keeps the paths out of each place, so that a check only looks at what the search reached.
pub type Checker { pub readonly district: read District, exits: SideTable<PlaceId, List<Exit>> }
  claim lists_all(@exits.items, @district.paths)

data Exit { to: PlaceId, minutes: GivenMinutes }

spec fn lists_all(exits: [List<Exit>], paths: [Link]) -> Bool {
  every path in paths {
    has_exit(exits, path.from, path.to, path.minutes)
      and has_exit(exits, path.to, path.from, path.minutes)
  }
}

spec fn has_exit(exits: [List<Exit>], from: PlaceId, to: PlaceId, minutes: GivenMinutes) -> Bool {
  exits.get(Int(from)) is some(here) and here.has(Exit { to, minutes })
}

pub fn Checker.new(district: District) -> Checker {
  claim result.district == district

  var exits = SideTable<PlaceId, List<Exit>>.filled(district.places, [])
  for path in district.paths {
    exits[path.from].push(Exit { to: path.to, minutes: path.minutes })
    exits[path.to].push(Exit { to: path.from, minutes: path.minutes })
  }

  Checker { district, exits }
}

// Returns the ways that a search from these venues found, given its arrivals in the order that it
// made them. Fails with a Flaw if they're wrong or incomplete.
pub fn Checker.confirm(self, venues: [VenueId], max_minutes: Horizon, arrivals: [Arrival]) -> Ways {
  claim if succeeds { are_real(result, @district, venues, max_minutes) }
  claim if succeeds { miss_nothing(result, @district, venues, max_minutes) }

  ways = retrace(@district, venues, max_minutes, arrivals)
  @check_no_shortcut(ways, max_minutes)
  proof no_shortcut_misses_nothing(ways, @district, venues, max_minutes)
  ways
}

// Adds up the times again from the survey, so that none of the search's own are believed.
fn retrace(
  district: District,
  venues: [VenueId],
  max_minutes: Horizon,
  arrivals: [Arrival],
) -> Ways {
  claim if succeeds { are_real(result, district, venues, max_minutes) }
  claim if succeeds { start_at(result, district, venues) }

  var ways = Ways()
  ways.reserve(venues.size + arrivals.size)
  for at, venue in venues {
    invariant start_at(ways, district, venues[..at])
    invariant every _, way in ways { way.minutes == 0 }

    place = district.venues[venue].place
    proof routes.staying_takes_no_time(district.paths, place)
    if not ways.has(place) { ways[place] = Way { venue, minutes: 0 } }
  }

  for arrival in arrivals {
    invariant are_real(ways, district, venues, max_minutes) and start_at(ways, district, venues)

    path = district.paths[arrival.path]
    previous = path.other_end(arrival.place) else fail Flaw.no_such_way
    onward = ways.get(previous) else fail Flaw.no_such_way
    minutes = onward.minutes + path.minutes
    if minutes > max_minutes or ways.has(arrival.place) { fail Flaw.no_such_way }
    proof routes.one_path_further(
      district.paths,
      arrival.path,
      arrival.place,
      previous,
      district.venues[onward.venue].place,
      onward.minutes,
    )
    ways[arrival.place] = Way { venue: onward.venue, minutes }
  }

  ways
}

// If no single path improves on the ways, then no route does.
fn Checker.check_no_shortcut(self, ways: Ways, max_minutes: Horizon) {
  claim if succeeds { have_no_shortcut(ways, @district.paths, max_minutes) }

  for place, way in ways {
    for exit in @exits[place] {
      minutes = way.minutes + exit.minutes
      if minutes > max_minutes { continue }
      found = ways.get(exit.to) else fail Flaw.missed_a_way
      if found.minutes > minutes { fail Flaw.missed_a_way }
    }
  }

  prove every place, _ in ways {
    Int(place) < @exits.items.size and every exit in @exits.items[Int(place)] {
      is_followed(ways, place, exit.to, exit.minutes, max_minutes)
    }
  }
}

// ## Why the check is enough

spec fn start_at(ways: Ways, district: District, venues: [VenueId]) -> Bool {
  every venue in venues {
    district.venues.get(Int(venue)) is some(site)
      and ways.get(site.place) is some(way)
      and way.minutes == 0
  }
}

spec fn have_no_shortcut(ways: Ways, paths: [Link], max_minutes: Minutes) -> Bool {
  every path in paths {
    is_followed(ways, path.from, path.to, path.minutes, max_minutes)
      and is_followed(ways, path.to, path.from, path.minutes, max_minutes)
  }
}

// Going on from one place to the next gains nothing on the ways that were found.
spec fn is_followed(
  ways: Ways,
  place: PlaceId,
  next: PlaceId,
  minutes: Minutes,
  max_minutes: Minutes,
) -> Bool {
  if ways.get(place) is some(way) and way.minutes + minutes <= max_minutes {
    ways.get(next) is some(found) and found.minutes <= way.minutes + minutes
  }
}

proof fn no_shortcut_misses_nothing(
  ways: Ways,
  district: District,
  venues: [VenueId],
  max_minutes: Minutes,
) {
  require start_at(ways, district, venues), have_no_shortcut(ways, district.paths, max_minutes)
  claim miss_nothing(ways, district, venues, max_minutes)

  prove every place: PlaceId {
    every route: Route {
      if walk(district.paths, place, route.steps) is some((end, minutes)) {
        is_followed(ways, end, place, minutes, max_minutes)
      }
    }
  } by {
    no_route_is_a_shortcut(ways, district.paths, max_minutes, place, route.steps)
  }
}

proof fn no_route_is_a_shortcut(
  ways: Ways,
  paths: [Link],
  max_minutes: Minutes,
  start: PlaceId,
  route: [PathId],
) {
  require have_no_shortcut(ways, paths, max_minutes)
  claim if walk(paths, start, route) is some((end, minutes)) {
    is_followed(ways, end, start, minutes, max_minutes)
  }

  if route.size > 0 {
    no_route_is_a_shortcut(ways, paths, max_minutes, start, route[..route.size - 1])
  }
}
