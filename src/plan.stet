// What a plan says: where the camps stand, who comes on each day, and how they get there.
import ./district { District, GivenMinutes, Minutes, PathId, VenueId, VillageId }

pub data Limits {
  team_days: u32,
  max_minutes: GivenMinutes,
  generator_days: u32 = 0,
  dish_days: u32 = 0,
}

pub data Plan {
  camps: List<Camp>,  // in the order of their venues
  journeys: SideTable<VillageId, Journey?>,
}

pub data Camp { venue: VenueId, days: List<Day> }
pub data Day { visits: List<Visit> }
pub data Visit { village: VillageId, people: u32 }

// A village's one camp, and the paths that lead there from the village.
pub data Journey { venue: VenueId, route: List<PathId> }

pub fn Day.people(self) -> Int { @visits.sum(visit => Int(visit.people)) }
pub fn Camp.people(self) -> Int { @days.sum(day => day.people()) }

pub fn Journey.minutes(self, district: District) -> Minutes {
  @route.sum(path => Minutes(district.paths[path].minutes))
}
