// Districts for the other modules' tests.
import random
import ./district { District, Link, LinkKind, Minutes, PlaceId, Venue, Village }
import ./plan { Limits }
import ./survey
import ./travel { Atlas, Reach }

// The text of a survey's three files.
pub data Sheets { villages: Text, paths: Text, venues: Text }

// Puts the usual headers above these rows.
pub fn sheets_of(villages: [Str], paths: [Str], venues: [Str]) -> Sheets {
  Sheets {
    villages: "name,demand,priority\n" + villages.join("\n"),
    paths: "from,to,minutes,kind\n" + paths.join("\n"),
    venues: "name,place,power,signal,capacity\n" + venues.join("\n"),
  }
}

// Reads a district from the rows of its three sheets, without their headers.
pub fn district_of(villages: [Str], paths: [Str], venues: [Str]) -> District {
  sheets = sheets_of(villages, paths, venues)
  survey.read_sheets(sheets.villages, sheets.paths, sheets.venues).district
}

pub fn reach_in(district: District, limits: Limits) -> Reach {
  var atlas = Atlas(district)
  atlas.reach(limits)
}

// A generated district, with so few places that its paths and venues often meet. Each village takes
// the next place, and the places that are left over are junctions. A path is a road if its whole
// minutes are odd. Any fractions are added to the paths' minutes, in order.
pub data Sketch {
  villages: SketchedVillages,
  paths: SketchedPaths,
  venues: SketchedVenues,
  fractions: SketchedFractions?,
}

// These often add up to a tie or a whole minute, or miss one by the least amount.
pub table Fraction | minutes: Minutes {
  least            | 0.01
  quarter          | 0.25
  under_half       | 0.49
  half             | 0.5
  three_quarters   | 0.75
  most             | 0.99
}

const place_count = 7

pub type Spot = Int where 0 <= it < place_count
pub type Few = u32 where it <= 12
pub type Lack = nothing | power | signal | both
pub type SketchedVillages = List<(Few, Bool)> where it.size <= 6
pub type SketchedPaths = List<(Spot, Spot, Few)> where it.size <= 12
pub type SketchedFractions = List<Fraction?> where it.size <= 12
pub type SketchedVenues = List<(Spot, Few, Lack?)> where it.size <= 4

pub fn Sketch.district(self) -> District {
  var villages = List<Village>(), venues = List<Venue>()
  for place, (demand, is_priority) in @villages {
    villages.push(Village { place: PlaceId(place), demand, is_priority })
  }

  for number, (place, extra_seats, lack) in @venues {
    venues.push(Venue {
      name: "Hall {number}",
      place: PlaceId(place),
      has_power: lack != :power and lack != :both,
      has_signal: lack != :signal and lack != :both,
      capacity: 1 + extra_seats,
    })
  }

  var paths = @paths.map(((from, to, minutes)) => {
    kind = if minutes % 2 == 0 { LinkKind.footpath } else { LinkKind.road }
    Link { from: PlaceId(from), to: PlaceId(to), minutes: Minutes(minutes), kind }
  })

  for at, fraction in @fractions else [] {
    if at < paths.size { paths[at].minutes += fraction?.minutes else 0 }
  }

  District { places: List.filled_by(place_count, place => "P{place}"), villages, paths, venues }
}

// Unlike most sketches, these have villages that compete for venues, and too few days.
pub fn crowded_district(edit rng: random.Rng) -> District {
  var district = District { places: [], villages: [], paths: [], venues: [] }
  for at in 0..8 {
    place = PlaceId(at)
    district.places.push("P{at}")
    district.villages.push(Village {
      place,
      demand: u32(rng.between(1, 60)),
      is_priority: rng.chance(0.3),
    })

    for to in [(at + 1) % 8, rng.below(8)] {
      district.paths.push(Link {
        from: place,
        to: PlaceId(to),
        minutes: Minutes(rng.between(10, 60)),
        kind: :road,
      })
    }

    if at % 2 == 0 {
      district.venues.push(Venue {
        name: "Hall",
        place,
        has_power: true,
        has_signal: true,
        capacity: u32(rng.between(20, 90)),
      })
    }
  }

  district
}

pub fn tight_limits(edit rng: random.Rng) -> Limits {
  Limits { team_days: u32(rng.between(1, 6)), max_minutes: 60 }
}

// Here about half of the venues lack power, half lack signal, and some places have no road.
pub fn unequipped_district(edit rng: random.Rng) -> District {
  var district = crowded_district(edit rng)
  for edit path in district.paths {
    if rng.chance(0.5) { path.kind = :footpath }
  }

  for edit venue in district.venues {
    venue.has_power = rng.chance(0.5)
    venue.has_signal = rng.chance(0.5)
  }

  district
}

pub fn hiring_limits(edit rng: random.Rng) -> Limits {
  Limits {
    team_days: u32(rng.between(1, 8)),
    max_minutes: 60,
    generator_days: u32(rng.between(0, 3)),
    dish_days: u32(rng.between(0, 3)),
  }
}

// The slow and obvious way to find a travel time: try every path until nothing gets shorter.
pub fn plain_minutes(district: District, from: PlaceId, to: PlaceId) -> Minutes? {
  var best = SideTable<PlaceId, Minutes?>.filled(district.places, none)
  best[from] = 0
  for _ in district.places {
    for path in district.paths {
      for (here, there) in [(path.from, path.to), (path.to, path.from)] {
        so_far = best[here] else continue
        minutes = so_far + path.minutes
        best[there] = min(minutes, best[there] else minutes)
      }
    }
  }

  best[to]
}

// Whether a venue is usable, as README.md defines it.
pub fn is_plainly_usable(district: District, limits: Limits, venue: Venue) -> Bool {
  roads = district.paths.filter(path => path.kind is :road)
  has_road = roads.any(road => road.from == venue.place or road.to == venue.place)
  if not venue.has_power and (limits.generator_days == 0 or not has_road) { return false }
  venue.has_signal or limits.dish_days > 0
}
