// Finds the quickest ways from villages to venues, along the survey's paths.
import graph
import ./district { District, PathId, PlaceId, Venue, VenueId, VillageId }

// The quickest way from a village to a venue takes this many minutes.
pub data Trip { village: VillageId, venue: VenueId, minutes: Int }

// For each village, its trips to the usable venues within the travel limit, nearest first.
pub type Reach = SideTable<VillageId, List<Trip>>

pub type Atlas {
  district: read District,
  network: graph.Network,
  minutes: List<u32>,  // for each path
  village_at: SideTable<PlaceId, VillageId?>,
  search: graph.Search,
}

pub fn Atlas.new(district: District) -> Atlas {
  ends = district.paths.map(path => (Int(path.from), Int(path.to)))
  network = graph.Network.undirected(district.places.size, ends)
    else panic("both ends of a path are places")
  var village_at = SideTable<PlaceId, VillageId?>.filled(district.places, none)
  for id: VillageId, village in district.villages { village_at[village.place] = id }

  Atlas {
    district,
    network,
    minutes: district.paths.map(path => path.minutes),
    village_at,
    search: graph.Search.new(district.places.size),
  }
}

pub fn Atlas.reach(edit self, max_minutes: u32) -> Reach {
  var reach = Reach.filled(@district.villages, [])
  for id: VenueId, venue in @district.venues {
    if not venue.is_usable() { continue }
    for trip in @explore(id, max_minutes) { reach[trip.village].push(trip) }
  }

  for edit trips in reach.items { trips.sort_by(trip => trip.minutes) }
  reach
}

// Returns the paths that each village follows to the venue, in the order that it takes them. The
// villages have to be within the limit.
pub fn Atlas.routes(
  edit self,
  villages: [VillageId],
  venue: VenueId,
  max_minutes: u32,
) -> List<List<PathId>> {
  _ = @explore(venue, max_minutes)
  villages.map(village => {
    outward = @search.paths.path(Int(@district.villages[village].place))
      else panic("the village is within reach")
    outward.edges.reversed().map(edge => PathId(edge))
  })
}

// Returns each village's trip to the nearest venue that's wanted, however far that is.
pub fn Atlas.nearest(self, is_wanted: fn(Venue) -> Bool) -> SideTable<VillageId, Trip?> {
  var venue_at = Map<Int, VenueId>()
  for id: VenueId, venue in @district.venues {
    if is_wanted(venue) { _ = venue_at.get_or_insert(Int(venue.place), id) }
  }

  // allow(slow-guard): it checks each start once, which is less than the search does.
  ways = @network.shortest_paths(venue_at.keys(), @minutes)
  starts = ways.starts()
  var trips = SideTable<VillageId, Trip?>.filled(@district.villages, none)
  for id: VillageId, village in @district.villages {
    minutes = ways.cost(Int(village.place)) else continue
    start = starts[Int(village.place)] else panic("a place that was reached has a start")
    venue = venue_at.get(start) else panic("the search starts at venues")
    trips[id] = Trip { village: id, venue, minutes }
  }

  trips
}

// Searches outward from a venue as far as the limit, and leaves the ways it found in `search`.
fn Atlas.explore(edit self, venue: VenueId, max_minutes: u32) -> List<Trip> {
  var trips = List<Trip>()

  // allow(slow-guard): it checks the starts, and there's only one.
  @search.start([graph.Step { to: Int(@district.venues[venue].place), cost: 0 }])
  while @search.next() is some((place, minutes)) and minutes <= max_minutes {
    if @village_at[PlaceId(place)] is some(village) { trips.push(Trip { village, venue, minutes }) }
    @search.relax_out_edges(@network, @minutes, _ => 0)
  }

  trips
}
