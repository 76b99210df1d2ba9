// How good a plan is, and a plain model of how good it could be, for the other modules' tests.
import ./district { District, VillageId }
import ./hiring { Days }
import ./plan { Limits }
import ./planner { make_plan }
import ./samples { is_plainly_usable, plain_minutes }
import ./search { Effort }

// These compare field by field, and greater is better.
pub data Score {
  priority: Int = 0,  // the people served from priority villages
  everyone: Int = 0,
  team_days_left: Int = 0,
  minus_hired_days: Int = 0,
}

pub Score is Ordered

// The score of the plan that the program makes.
pub fn planned(district: District, limits: Limits, effort: Effort = search.full_effort) -> Score {
  approved = make_plan(district, limits, effort).approved
  var priority = 0
  for id: VillageId, village in district.villages {
    if village.is_priority { priority += approved.served[id] }
  }

  spent = Days.spent_on(district, approved.plan.camps)
  Score {
    priority,
    everyone: approved.served.items.sum(),
    team_days_left: limits.team_days - spent.team,
    minus_hired_days: -spent.generator - spent.dish,
  }
}

// The best that any plan can do. It tries every way to give each village one venue, lines each
// venue's people up with the priority ones first, and takes the best days from all those lines, for
// every number of days with each kit that the budgets allow.
pub fn best_possible(district: District, limits: Limits) -> Score {
  var ways: List<List<Int>> = [[]]
  for village in district.villages {
    var options = List<Int>()
    for number, venue in district.venues {
      minutes = plain_minutes(district, village.place, venue.place) else continue
      if is_plainly_usable(district, limits, venue) and minutes <= limits.max_minutes {
        options.push(number)
      }
    }

    if options.is_empty() { options.push(-1) }
    ways = ways.flat_map(way => options.map(option => way + [option]))
  }

  var best = Score {}
  for way in ways {
    // The days at venues that lack nothing, power, signal and both.
    var days = List.filled(4, List<(Int, Int)>())
    for number, venue in district.venues {
      var priority = 0, everyone = 0
      for at, village in district.villages {
        if way[at] != number { continue }
        everyone += village.demand
        if village.is_priority { priority += village.demand }
      }

      while everyone > 0 {
        day = (min(priority, venue.capacity), min(everyone, venue.capacity))
        days[(if venue.has_power { 0 } else { 1 }) + (if venue.has_signal { 0 } else { 2 })].push(
          day
        )
        priority -= day.0
        everyone -= day.1
      }
    }

    for edit line in days { line.sort() }
    best = max(best, best_choice(days, limits))
  }

  best
}

fn best_choice(days: [List<(Int, Int)>], limits: Limits) -> Score {
  var best = Score {}
  for both in 0..=min(days[3].size, Int(min(limits.generator_days, limits.dish_days))) {
    for generators in 0..=min(days[1].size, limits.generator_days - both) {
      for dishes in 0..=min(days[2].size, limits.dish_days - both) {
        left = limits.team_days - both - generators - dishes
        if left < 0 { continue }
        held = days[0].last_items(left)
          + days[1].last_items(generators)
          + days[2].last_items(dishes)
          + days[3].last_items(both)
        hired = generators + dishes + 2 * both
        score = Score {
          priority: held.sum(day => day.0),
          everyone: held.sum(day => day.1),
          team_days_left: limits.team_days - held.size,
          minus_hired_days: -hired,
        }

        best = max(best, score)
      }
    }
  }

  best
}
