// Words a plan for the people who'll carry it out.
import printf
import unicode
import ./audit { Approved }
import ./district { District, Minutes, VenueId, VillageId }
import ./hiring { Budget, Days, Kit }
import ./plan { Camp, Journey }
import ./planner { Outcome }
import ./travel { Trip }
import ./unserved { Reason, Shortfall }

pub fn write(outcome: Outcome) -> Text {
  approved = outcome.approved
  var sections: List<Text> = [summary(approved)]
  for at, camp in approved.plan.camps { sections.push(camp_section(approved, at + 1, camp)) }
  sections.push(unserved_section(approved, outcome.shortfalls))
  sections.join("\n")
}

fn summary(approved: Approved) -> Text {
  var text = "Served: {share_served(approved, priority_only: false)}\n"
  if approved.district.villages.any(village => village.is_priority) {
    text.add("Served from priority villages (*): {share_served(approved, priority_only: true)}\n")
  }

  camps = approved.plan.camps.size.with_noun("camp")
  (spent, limits) = (Days.spent_on(approved.district, approved.plan.camps), approved.limits)
  text.add("Team days: {spent.team} of {limits.team_days}, at {camps}\n")
  if limits.generator_days > 0 {
    text.add("Generator days: {spent.generator} of {limits.generator_days}\n")
  }

  if limits.dish_days > 0 { text.add("Dish days: {spent.dish} of {limits.dish_days}\n") }
  text.add("Travel limit: {whole_minutes(limits.max_minutes)} min each way\n")
  text
}

fn share_served(approved: Approved, priority_only: Bool) -> Text {
  var served = 0, demand = 0
  for id: VillageId, village in approved.district.villages {
    if priority_only and not village.is_priority { continue }
    served += approved.served[id]
    demand += village.demand
  }

  "{served.with_commas()} of {count_of_people(demand)}"
}

fn camp_section(approved: Approved, number: Int, camp: Camp) -> Text {
  district = approved.district
  var rows: List<List<Text>> = [["Day", "Village", "People", "Minutes", "Route"]]
  for date, day in camp.days {
    for visit in day.visits {
      journey = approved.plan.journeys[visit.village] else panic("the audit found a journey")
      rows.push([
        "{date + 1}",
        village_label(district, visit.village),
        "{visit.people}",
        "{whole_minutes(journey.minutes(district))}",
        directions(district, visit.village, journey),
      ])
    }
  }

  days = camp.days.size.with_noun("day")
  venue = district.venues[camp.venue]
  heading = "Camp {number}: {venue_label(district, camp.venue)}. "
    + "{days}, {count_of_people(camp.people())}, up to {venue.capacity} a day"
    + equipment(hiring.kit_for(venue))
  printf.replace_control_chars(heading)
    + "\n"
    + unicode.format_table(rows, [:right, :left, :right, :right])
}

table equipment(kit: Kit) -> Str {
  :nothing   => ""
  :generator => ", with a generator"
  :dish      => ", with a dish"
  :both      => ", with a generator and a dish"
}

fn directions(district: District, village: VillageId, journey: Journey) -> Text {
  if journey.route.is_empty() { return "in the village" }
  var here = district.villages[village].place, legs = List<Text>()
  for id in journey.route {
    path = district.paths[id]
    here = path.other_end(here) else panic("the audit followed this route")
    legs.push("{path.kind.name} to {district.places[here]}")
  }

  legs.join(", ")
}

fn unserved_section(approved: Approved, shortfalls: [Shortfall]) -> Text {
  if shortfalls.is_empty() { return "Still unserved: nobody\n" }
  district = approved.district
  var rows: List<List<Text>> = [["Village", "Unserved", "Demand", "Reason"]]
  for shortfall in shortfalls.sorted_by(one => not district.villages[one.village].is_priority) {
    rows.push([
      village_label(district, shortfall.village),
      "{shortfall.people}",
      "{district.villages[shortfall.village].demand}",
      explain(district, shortfall.reason, approved.limits.max_minutes),
    ])
  }

  people = count_of_people(shortfalls.sum(shortfall => shortfall.people))
  "Still unserved: {people} in {shortfalls.size.with_noun("village")}\n"
    + unicode.format_table(rows, [:left, :right, :right])
}

fn explain(district: District, reason: Reason, max_minutes: Minutes) -> Text {
  match reason {
    :own_camp_full(trip, budgets) =>
      "{out_of(budgets)}: its camp, {trip_label(district, trip)}, is full"
    :camps_full(trip, budgets) => {
      nearest = trip_label(district, trip)
      "{out_of(budgets)}: every camp in reach is full, the nearest being {nearest}"
    }
    :no_camp(trip, budgets) => "{out_of(budgets)}: it could use {trip_label(district, trip)}"
    :unusable_venue(trip, needs_road) => {
      venue = district.venues[trip.venue]
      lack = if venue.has_power {
        "signal"
      } else if venue.has_signal {
        "power"
      } else {
        "power or signal"
      }

      road = if needs_road { ", and no road for a generator" } else { "" }
      "no usable venue in reach: {trip_label(district, trip)} has no {lack}{road}"
    }
    :too_far(trip) => {
      rounds_to_limit = whole_minutes(trip.minutes) == whole_minutes(max_minutes)
      nearest =
        trip_label(district, trip, qualifier: if rounds_to_limit { "just over " } else { "" })
      "too far: the nearest usable venue is {nearest}"
    }
    :no_path => "no path leads to a venue with power and signal"
  }
}

fn out_of(budgets: [Budget]) -> Text {
  names = budgets.map(budget => budget.name)
  last = names.size - 1
  if last == 0 { return "out of {names[0]} days" }
  "out of {names[..last].join(", ")} and {names[last]} days"
}

fn village_label(district: District, id: VillageId) -> Text {
  village = district.villages[id]
  "{district.places[village.place]}{if village.is_priority { " *" } else { "" }}"
}

fn venue_label(district: District, id: VenueId) -> Text {
  venue = district.venues[id]
  "{venue.name} at {district.places[venue.place]}"
}

fn trip_label(district: District, trip: Trip, qualifier: Str = "") -> Text {
  "{venue_label(district, trip.venue)} ({qualifier}{whole_minutes(trip.minutes)} min)"
}

// Rounds to the nearest minute, with a half going up.
fn whole_minutes(minutes: Minutes) -> Int {
  claim if minutes >= 0 { 100 * result - 50 <= minutes.units < 100 * result + 50 }

  minutes.to_int(:half_up)
}

fn count_of_people(count: Int) -> Text { count.with_noun("person", "people") }
