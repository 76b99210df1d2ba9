// What the foundation knows of a district: its villages, the paths between places, and the venues.

pub type PlaceId = index of District.places
pub type VillageId = index of District.villages
pub type PathId = index of District.paths
pub type VenueId = index of District.venues

pub type Capacity = u32 where it >= 1

// Times are exact, to a hundredth of a minute. Only the report rounds them.
pub type Minutes = Decimal(2)
pub const least_time: Minutes = 0.01

// The time of one path, or the travel limit.
pub type GivenMinutes = Minutes where 0 <= it <= 4_294_967_295

pub data District {
  // The name of every village, and of every junction that a path mentions.
  places: List<Text>,
  villages: List<Village>,
  paths: List<Link>,
  venues: List<Venue>,
}

pub data Village { place: PlaceId, demand: u32, is_priority: Bool }

// A footpath or a road, which takes the same time in both directions.
pub data Link { from: PlaceId, to: PlaceId, minutes: GivenMinutes, kind: LinkKind }
pub type LinkKind = footpath | road

pub data Venue {
  name: Text,
  place: PlaceId,
  has_power: Bool,
  has_signal: Bool,
  capacity: Capacity,  // people a day
}

// Returns none if the path doesn't touch this place.
pub fn Link.other_end(self, place: PlaceId) -> PlaceId? {
  if place == @from { @to } else if place == @to { @from } else { none }
}
