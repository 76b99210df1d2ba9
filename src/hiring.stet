// What a camp day spends, and which venues can hold one once equipment is hired.
import ./district { District, PlaceId, Venue, VenueId }
import ./plan { Camp, Limits }

// In the order that the report names them.
pub type Budget = team | generator | dish

// What has to be hired for each day at a venue.
pub table Kit | has_generator: Bool | has_dish: Bool {
  nothing     | false               | false
  generator   | true                | false
  dish        | false               | true
  both        | true                | true
}

// ## The rules

// Each day at this venue spends a day of this budget.
pub spec fn needs(district: District, venue: VenueId, budget: Budget) -> Bool {
  match budget {
    :team => true
    :generator => district.venues.get(Int(venue)) is some(site) and not site.has_power
    :dish => district.venues.get(Int(venue)) is some(site) and not site.has_signal
  }
}

pub spec fn offered(limits: Limits, budget: Budget) -> Int {
  match budget {
    :team => limits.team_days
    :generator => limits.generator_days
    :dish => limits.dish_days
  }
}

pub spec fn spent(district: District, camps: [Camp], budget: Budget) -> Int {
  camps.sum(camp => if needs(district, camp.venue, budget) { camp.days.size } else { 0 })
}

pub spec fn are_spent(days: Days, district: District, camps: [Camp]) -> Bool {
  days.team == spent(district, camps, :team)
    and days.generator == spent(district, camps, :generator)
    and days.dish == spent(district, camps, :dish)
}

pub spec fn has_road(district: District, place: PlaceId) -> Bool {
  any path in district.paths {
    path.kind is :road and (path.from == place or path.to == place)
  }
}

// Whatever the venue lacks can go there, and has a budget above 0.
pub spec fn is_usable(district: District, limits: Limits, venue: VenueId) -> Bool {
  district.venues.get(Int(venue)) is some(site)
    and (site.has_power or (limits.generator_days > 0 and has_road(district, site.place)))
    and (site.has_signal or limits.dish_days > 0)
}

// ## Counting days

pub table Kit.of(has_generator: Bool, has_dish: Bool) -> Kit {
  false | false => :nothing
  true  | false => :generator
  false | true  => :dish
  true  | true  => :both
}

pub fn kit_for(venue: Venue) -> Kit { Kit.of(not venue.has_power, not venue.has_signal) }

pub table Kit.needs(self, budget: Budget) -> Bool {
  _                   | :team      => true
  :generator or :both | :generator => true
  :dish or :both      | :dish      => true
  _                   | _          => false
}

// So many days of each budget.
pub data Days { team: Int = 0, generator: Int = 0, dish: Int = 0 }

pub fn Days.offered_by(limits: Limits) -> Days {
  Days { team: limits.team_days, generator: limits.generator_days, dish: limits.dish_days }
}

pub fn Days.spent_on(district: District, camps: [Camp]) -> Days {
  claim are_spent(result, district, camps)

  var days = Days {}
  for camp in camps {
    days.add(kit_for(district.venues[camp.venue]), camp.days.size)
  }

  days
}

pub fn Days.of(self, budget: Budget) -> Int {
  match budget {
    :team => @team
    :generator => @generator
    :dish => @dish
  }
}

pub fn Days.hired(self) -> Int { @generator + @dish }

pub fn Days.fit_in(self, budget: Days) -> Bool {
  @team <= budget.team and @generator <= budget.generator and @dish <= budget.dish
}

// Whether these are all the days on offer of something that this kit hires.
pub fn Days.use_up_hiring_for(self, kit: Kit, budget: Days) -> Bool {
  (kit.has_generator and @generator == budget.generator) or (kit.has_dish and @dish == budget.dish)
}

// Returns how many camp days with this kit these would pay for.
pub fn Days.pay_for(self, kit: Kit) -> Int {
  days = if kit.has_generator { min(@team, @generator) } else { @team }
  if kit.has_dish { min(days, @dish) } else { days }
}

// Adds what this many camp days with this kit spend.
pub fn Days.add(edit self, kit: Kit, days: Int) {
  @team += days
  if kit.has_generator { @generator += days }
  if kit.has_dish { @dish += days }
}

// ## Finding the usable venues

pub fn usable_venues(district: District, limits: Limits) -> SideTable<VenueId, Bool> {
  claim result.items.size == district.venues.size
  claim every venue: VenueId {
    if result.items.get(Int(venue)) is some(found) { found == is_usable(district, limits, venue) }
  }

  is_on_a_road = places_on_roads(district)
  var usable = SideTable<VenueId, Bool>.filled(district.venues, false)
  for id: VenueId, venue in district.venues {
    can_have_power = venue.has_power or (limits.generator_days > 0 and is_on_a_road[venue.place])
    usable[id] = can_have_power and (venue.has_signal or limits.dish_days > 0)
  }

  usable
}

pub fn places_on_roads(district: District) -> SideTable<PlaceId, Bool> {
  claim result.items.size == district.places.size
  claim every place: PlaceId {
    if result.items.get(Int(place)) is some(found) { found == has_road(district, place) }
  }

  var is_on_a_road = SideTable<PlaceId, Bool>.filled(district.places, false)
  for path in district.paths {
    if path.kind is :footpath { continue }
    is_on_a_road[path.from] = true
    is_on_a_road[path.to] = true
  }

  is_on_a_road
}
