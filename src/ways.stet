// Checks what a search of the paths found, without trusting the search. The ways that pass are
// proved to exist, to be the quickest, and to leave out no place that's within the limit.
import ./district { District, GivenMinutes, Link, Minutes, PathId, PlaceId, VenueId }
import ./routes { Route, can_travel, walk }

pub type Horizon = Minutes where it >= 0

// A place's nearest venue, among those that the search started from.
pub data Way { venue: VenueId, minutes: Minutes }
pub type Ways = Map<PlaceId, Way>

// A search reached this place by this path, from a place that it had reached before.
pub data Arrival { place: PlaceId, path: PathId }

pub type Flaw = no_such_way | missed_a_way

pub spec fn can_get_to(
  district: District,
  place: PlaceId,
  venue: VenueId,
  max_minutes: Minutes,
) -> Bool {
  district.venues.get(Int(venue)) is some(site)
    and can_travel(district.paths, place, site.place, max_minutes)
}

// Each way leads to one of the venues in the time that it says, which is within the limit.
pub spec fn are_real(
  ways: Ways,
  district: District,
  venues: [VenueId],
  max_minutes: Minutes,
) -> Bool {
  every place, way in ways {
    venues.has(way.venue)
      and 0 <= way.minutes <= max_minutes
      and can_get_to(district, place, way.venue, way.minutes)
  }
}

// Wherever one of the venues is within the limit, there's a way that's at least as quick.
pub spec fn miss_nothing(
  ways: Ways,
  district: District,
  venues: [VenueId],
  max_minutes: Minutes,
) -> Bool {
  every venue in venues {
    every place: PlaceId {
      every minutes: Minutes {
        if minutes <= max_minutes and can_get_to(district, place, venue, minutes) {
          ways.get(place) is some(way) and way.minutes <= minutes
        }
      }
    }
  }
}

// Keeps the paths out of each place, so that a check only looks at what the search reached.
pub type Checker {
  pub readonly district: read District,
  pub readonly exits: Exits,
  // During a check, the minutes of each place's way, which are quicker to look up here than in a
  // Map.
  times: SideTable<PlaceId, Minutes?>,
}
  claim every place: PlaceId { @times.items.get(Int(place)) is not some(some(_)) }
  claim lists_all(@exits.items, @district.paths)
  // A check can stop at the first exit that leads beyond the limit.
  claim every here in @exits.items { are_quickest_first(here) }

// The paths out of each place, quickest first, and in the survey's order if they tie. A full table
// of times is too large for the processor's cache, so each exit holds its own time, and the search
// reads the same lists as the check.
pub type Exits = SideTable<PlaceId, List<Exit>>
pub data Exit { to: PlaceId, path: PathId, minutes: GivenMinutes }

spec fn lists_all(exits: [List<Exit>], paths: [Link]) -> Bool {
  every path in paths {
    has_exit(exits, path.from, path.to, path.minutes)
      and has_exit(exits, path.to, path.from, path.minutes)
  }
}

spec fn are_quickest_first(exits: [Exit]) -> Bool {
  every j in 0..exits.size {
    every i in 0..j { exits[i].minutes <= exits[j].minutes }
  }
}

spec fn has_exit(exits: [List<Exit>], from: PlaceId, to: PlaceId, minutes: GivenMinutes) -> Bool {
  exits.get(Int(from)) is some(here)
    and any exit in here { exit.to == to and exit.minutes == minutes }
}

pub fn Checker.new(district: District) -> Checker {
  claim result.district == district

  var exits = Exits.filled(district.places, [])
  for id: PathId, path in district.paths {
    exits[path.from].push(Exit { to: path.to, path: id, minutes: path.minutes })
    exits[path.to].push(Exit { to: path.from, path: id, minutes: path.minutes })
  }

  for edit here in exits.items { here.sort_by(exit => exit.minutes) }
  Checker { district, exits, times: SideTable.filled(district.places, none) }
}

// Returns the ways that a search from these venues found, given its arrivals in the order that it
// made them. Fails with a Flaw if they're wrong or incomplete.
pub fn Checker.confirm(
  edit self,
  venues: [VenueId],
  max_minutes: Horizon,
  arrivals: [Arrival],
) -> Ways {
  claim @district == old @district
  claim if succeeds { are_real(result, @district, venues, max_minutes) }
  claim if succeeds { miss_nothing(result, @district, venues, max_minutes) }

  ways = retrace(@district, venues, max_minutes, arrivals)
  @check_no_shortcut(ways, max_minutes)
  proof no_shortcut_misses_nothing(ways, @district, venues, max_minutes)
  ways
}

// Adds up the times again from the survey, so that none of the search's own are believed.
fn retrace(
  district: District,
  venues: [VenueId],
  max_minutes: Horizon,
  arrivals: [Arrival],
) -> Ways {
  claim if succeeds { are_real(result, district, venues, max_minutes) }
  claim if succeeds { start_at(result, district, venues) }

  var ways = Ways()
  ways.reserve(venues.size + arrivals.size)
  for at, venue in venues {
    invariant start_at(ways, district, venues[..at])
    invariant every _, way in ways { way.minutes == 0 }

    place = district.venues[venue].place

    // A venue's own place is reached by the route that has no paths.
    proof routes.staying_takes_no_time(district.paths, place)
    if not ways.has(place) { ways[place] = Way { venue, minutes: 0 } }
  }

  for arrival in arrivals {
    invariant are_real(ways, district, venues, max_minutes) and start_at(ways, district, venues)

    path = district.paths[arrival.path]
    previous = path.other_end(arrival.place) else fail Flaw.no_such_way
    onward = ways.get(previous) else fail Flaw.no_such_way
    minutes = onward.minutes + path.minutes
    if minutes > max_minutes or ways.has(arrival.place) { fail Flaw.no_such_way }
    proof routes.one_path_further(
      district.paths,
      arrival.path,
      arrival.place,
      previous,
      district.venues[onward.venue].place,
      onward.minutes,
    )
    ways[arrival.place] = Way { venue: onward.venue, minutes }
  }

  ways
}

// If no single path improves on the ways, then no route does.
fn Checker.check_no_shortcut(edit self, ways: Ways, max_minutes: Horizon) {
  claim @district == old @district
  claim if succeeds { have_no_shortcut(ways, @district.paths, max_minutes) }

  for place, way in ways {
    invariant every id: PlaceId {
      if @times.items.get(Int(id)) is some(some(time)) {
        ways.get(id) is some(found) and found.minutes == time
      }
    }

    @times[place] = way.minutes
  }

  is_sound = ways.all((place, way) => gain_nothing(@exits[place], way.minutes, @times, max_minutes))
  for place, _ in ways {
    invariant every id: PlaceId {
      if @times.items.get(Int(id)) is some(some(_)) { _rest.has(id) }
    }

    @times[place] = none
  }

  if not is_sound { fail Flaw.missed_a_way }

  prove every place, _ in ways {
    Int(place) < @exits.items.size and every exit in @exits.items[Int(place)] {
      is_followed(ways, place, exit.to, exit.minutes, max_minutes)
    }
  }
}

// Whether each exit that's taken at this time leads beyond the limit, or to a place that was
// reached at least as soon.
fn gain_nothing(
  exits: [Exit],
  start: Minutes,
  times: SideTable<PlaceId, Minutes?>,
  max_minutes: Horizon,
) -> Bool {
  proved require are_quickest_first(exits)
  claim if result {
    every exit in exits {
      if start + exit.minutes <= max_minutes {
        times.items.get(Int(exit.to)) is some(some(found)) and found <= start + exit.minutes
      }
    }
  }

  for exit in exits {
    minutes = start + exit.minutes
    if minutes > max_minutes { break }
    found = times[exit.to] else return false
    if found > minutes { return false }
  }

  true
}

// ## Why the check is enough

spec fn start_at(ways: Ways, district: District, venues: [VenueId]) -> Bool {
  every venue in venues {
    district.venues.get(Int(venue)) is some(site)
      and ways.get(site.place) is some(way)
      and way.minutes == 0
  }
}

spec fn have_no_shortcut(ways: Ways, paths: [Link], max_minutes: Minutes) -> Bool {
  every path in paths {
    is_followed(ways, path.from, path.to, path.minutes, max_minutes)
      and is_followed(ways, path.to, path.from, path.minutes, max_minutes)
  }
}

// Going on from one place to the next gains nothing on the ways that were found.
spec fn is_followed(
  ways: Ways,
  place: PlaceId,
  next: PlaceId,
  minutes: Minutes,
  max_minutes: Minutes,
) -> Bool {
  if ways.get(place) is some(way) and way.minutes + minutes <= max_minutes {
    ways.get(next) is some(found) and found.minutes <= way.minutes + minutes
  }
}

proof fn no_shortcut_misses_nothing(
  ways: Ways,
  district: District,
  venues: [VenueId],
  max_minutes: Minutes,
) {
  require start_at(ways, district, venues), have_no_shortcut(ways, district.paths, max_minutes)
  claim miss_nothing(ways, district, venues, max_minutes)

  prove every place: PlaceId {
    every route: Route {
      if walk(district.paths, place, route.steps) is some((end, minutes)) {
        is_followed(ways, end, place, minutes, max_minutes)
      }
    }
  } by {
    no_route_is_a_shortcut(ways, district.paths, max_minutes, place, route.steps)
  }
}

proof fn no_route_is_a_shortcut(
  ways: Ways,
  paths: [Link],
  max_minutes: Minutes,
  start: PlaceId,
  route: [PathId],
) {
  require have_no_shortcut(ways, paths, max_minutes)
  claim if walk(paths, start, route) is some((end, minutes)) {
    is_followed(ways, end, start, minutes, max_minutes)
  }

  if route.size > 0 {
    no_route_is_a_shortcut(ways, paths, max_minutes, start, route[..route.size - 1])
  }
}
