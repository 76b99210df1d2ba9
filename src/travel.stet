// Finds the quickest ways from villages to venues, along the survey's paths.
import ./district {
  District, GivenMinutes, Minutes, PathId, PlaceId, VenueId, VillageId, least_time,
}
import ./explorer { Explorer }
import ./hiring { is_usable }
import ./plan { Limits }
import ./ways { Arrival, Checker, Horizon, Ways, are_real, can_get_to, miss_nothing }

// The quickest way from a village to a venue takes this many minutes.
pub data Trip { village: VillageId, venue: VenueId, minutes: Minutes }

// For each village, its trips to the usable venues within the travel limit, nearest first.
pub type Reach = SideTable<VillageId, List<Trip>>

pub type Wanted = any_venue | usable_venue(Limits)

// ## What the answers have to be

// Some route of listed paths leads from the village to the venue in this many minutes, or fewer.
pub spec fn can_reach(
  district: District,
  village: VillageId,
  venue: VenueId,
  max_minutes: Minutes,
) -> Bool {
  district.villages.get(Int(village)) is some(home)
    and can_get_to(district, home.place, venue, max_minutes)
}

pub spec fn is_quickest(district: District, trip: Trip) -> Bool {
  can_reach(district, trip.village, trip.venue, trip.minutes)
    and not can_reach(district, trip.village, trip.venue, trip.minutes - least_time)
}

pub spec fn is_wanted(district: District, venue: VenueId, wanted: Wanted) -> Bool {
  match wanted {
    :any_venue => Int(venue) < district.venues.size
    :usable_venue(limits) => is_usable(district, limits, venue)
  }
}

pub spec fn has_none_within(
  max_minutes: Minutes,
  district: District,
  village: VillageId,
  wanted: Wanted,
) -> Bool {
  every venue: VenueId {
    not (is_wanted(district, venue, wanted) and can_reach(district, village, venue, max_minutes))
  }
}

// This is the village's trip to the nearest venue that's wanted, or none if no route leads to one.
pub spec fn is_nearest(
  found: Trip?,
  district: District,
  village: VillageId,
  wanted: Wanted,
) -> Bool {
  trip = found
    else return every minutes: Minutes { has_none_within(minutes, district, village, wanted) }
  trip.village == village
    and is_wanted(district, trip.venue, wanted)
    and can_reach(district, village, trip.venue, trip.minutes)
    and has_none_within(trip.minutes - least_time, district, village, wanted)
}

pub spec fn is_right(reach: Reach, district: District, limits: Limits) -> Bool {
  reach.items.size == district.villages.size and every village: VillageId {
    if reach.items.get(Int(village)) is some(trips) { are_right(trips, district, village, limits) }
  }
}

// These are the village's trips to all the usable venues within the limit, nearest first.
pub spec fn are_right(
  trips: [Trip],
  district: District,
  village: VillageId,
  limits: Limits,
) -> Bool {
  lists_only_real(trips, district, village, limits)
    and lists_all_before(district.venues.size, trips, district, village, limits)
    and every j in 0..trips.size {
      every i in 0..j { trips[i].minutes <= trips[j].minutes }
    }
}

pub spec fn lists_only_real(
  trips: [Trip],
  district: District,
  village: VillageId,
  limits: Limits,
) -> Bool {
  every trip in trips {
    trip.village == village
      and is_usable(district, limits, trip.venue)
      and is_quickest(district, trip)
      and trip.minutes <= limits.max_minutes
  }
}

// No usable venue within the limit is missing, among those that are numbered below `end`.
pub spec fn lists_all_before(
  end: Int,
  trips: [Trip],
  district: District,
  village: VillageId,
  limits: Limits,
) -> Bool {
  every venue: VenueId {
    if Int(venue) < end
        and is_usable(district, limits, venue)
        and can_reach(district, village, venue, limits.max_minutes) {
      any trip in trips { trip.venue == venue }
    }
  }
}

spec fn is_right_before(end: Int, reach: Reach, district: District, limits: Limits) -> Bool {
  every village: VillageId {
    if reach.items.get(Int(village)) is some(trips) {
      lists_only_real(trips, district, village, limits)
        and lists_all_before(end, trips, district, village, limits)
    }
  }
}

// ## Finding them

pub type Atlas {
  pub readonly district: read District,
  checker: Checker,
  explorer: Explorer,
  village_at: SideTable<PlaceId, VillageId?>,
}
  claim @checker.district == @district
  // village_at has each village at its place, and nowhere else.
  claim every at, village in @district.villages {
    @village_at.items.get(Int(village.place)) is some(some(id)) and Int(id) == at
  }
  claim every place, found in @village_at.items {
    if found is some(id) {
      @district.villages.get(Int(id)) is some(village) and Int(village.place) == place
    }
  }

pub fn Atlas.new(district: District) -> Atlas {
  claim result.district == district

  var village_at = SideTable<PlaceId, VillageId?>.filled(district.places, none)
  for id: VillageId, village in district.villages {
    if village_at[village.place] is not none { panic("each village has its own place") }
    village_at[village.place] = id
  }

  Atlas { district, checker: Checker(district), explorer: Explorer(district), village_at }
}

pub fn Atlas.reach(edit self, limits: Limits) -> Reach {
  claim @district == old @district
  claim is_right(result, @district, limits)

  usable = hiring.usable_venues(@district, limits)
  var reach = Reach.filled(@district.villages, [])
  for id: VenueId, _ in @district.venues {
    invariant is_right_before(Int(id), reach, @district, limits)

    if not usable[id] { continue }
    found = @trips_to(id, limits.max_minutes)
    for done, trip in found {
      invariant is_right_before(Int(id), reach, @district, limits)

      invariant every earlier in found[..done] {
        reach.items.get(Int(earlier.village)) is some(trips) and trips.has(earlier)
      }

      reach[trip.village].push(trip)
    }
  }

  for edit trips in reach.items { trips.sort_by(trip => trip.minutes) }
  reach
}

// Returns the paths that each village follows to the venue, in the order that it takes them. The
// villages have to be within the limit.
pub fn Atlas.routes(
  edit self,
  villages: [VillageId],
  venue: VenueId,
  max_minutes: GivenMinutes,
) -> List<List<PathId>> {
  _ = @search_from([venue], max_minutes)
  villages.map(village => @explorer.route_from(@district.villages[village].place))
}

// Returns each village's trip to the nearest venue that's wanted, however far that is.
pub fn Atlas.nearest(edit self, wanted: Wanted) -> SideTable<VillageId, Trip?> {
  claim @district == old @district
  claim result.items.size == @district.villages.size
  claim every village: VillageId {
    if result.items.get(Int(village)) is some(found) {
      is_nearest(found, @district, village, wanted)
    }
  }

  found = @explore(wanted_venues(@district, wanted), Minutes.units(Int.max_value()))
  var trips = SideTable<VillageId, Trip?>.filled(@district.villages, none)
  for id: VillageId, village in @district.villages {
    way = found.get(village.place) else continue
    trips[id] = Trip { village: id, venue: way.venue, minutes: way.minutes }
  }

  trips
}

fn wanted_venues(district: District, wanted: Wanted) -> List<VenueId> {
  claim every venue: VenueId { result.has(venue) == is_wanted(district, venue, wanted) }

  is_chosen = match wanted {
    :any_venue => SideTable<VenueId, Bool>.filled(district.venues, true)
    :usable_venue(limits) => hiring.usable_venues(district, limits)
  }

  var venues = List<VenueId>()
  for id: VenueId, _ in district.venues {
    if is_chosen[id] { venues.push(id) }
  }

  venues
}

// Returns the trip to this venue from each village within the limit.
fn Atlas.trips_to(edit self, venue: VenueId, max_minutes: GivenMinutes) -> List<Trip> {
  claim @district == old @district
  claim every trip in result {
    trip.venue == venue and is_quickest(@district, trip) and trip.minutes <= max_minutes
  }

  claim every village: VillageId {
    if can_reach(@district, village, venue, max_minutes) {
      any trip in result { trip.village == village }
    }
  }

  found = @explore([venue], max_minutes)
  var trips = List<Trip>()
  for place, way in found {
    invariant every at, home in @district.villages {
      if found.has(home.place) and not _rest.has(home.place) {
        any trip in trips { Int(trip.village) == at }
      }
    }

    if @village_at[place] is some(village) {
      trips.push(Trip { village, venue, minutes: way.minutes })
    }
  }

  trips
}

// Returns the way to the nearest of these venues from each place within the limit. Panics if the
// search got any of that wrong.
fn Atlas.explore(edit self, venues: [VenueId], max_minutes: Horizon) -> Ways {
  claim @district == old @district and @village_at == old @village_at
  claim are_real(result, @district, venues, max_minutes)
  claim miss_nothing(result, @district, venues, max_minutes)

  arrivals = @search_from(venues, max_minutes)
  @checker.confirm(venues, max_minutes, arrivals) catch flaw {
    panic("the search of the paths is wrong: {flaw.name}")
  }
}

// Searches outward from some venues as far as the limit, and leaves the ways it found in
// `explorer`.
fn Atlas.search_from(edit self, venues: [VenueId], max_minutes: Horizon) -> List<Arrival> {
  @explorer.search(@checker.exits, venues.map(venue => @district.venues[venue].place), max_minutes)
}
