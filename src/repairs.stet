// The passes that make a draft keep the rules on priority and on nearness, however little the
// random search has done.
import ./district { District, VenueId, VillageId }
import ./draft { Booking, Draft, Trading }
import ./hiring { Days }
import ./travel { Trip }

// ## Taking a better camp

// Random attempts can miss an obvious move, so this makes sure that no village could be better off
// at another camp, at no cost to a village of its own standing or higher. Each move improves the
// draft's merit, so this ends.
pub fn take_better_camps(edit draft: Draft, villages: [VillageId], trading: Trading) {
  loop {
    var has_moved = false
    for village in villages {
      better =
        draft.reach[village].filter_map(trip => better_booking(draft, trip)).first() else continue
      draft.book(better.trip, better.people)
      draft.settle(trading)
      has_moved = true
    }

    if not has_moved and not take_spare_days(edit draft, villages, trading) { return }
  }
}

// Returns a booking for this trip if its camp has room for more of the village's people than are
// served now, or has empty seats for as many and is nearer.
fn better_booking(draft: Draft, trip: Trip) -> Booking? {
  current = try draft.bookings[trip.village]
  if current.trip == trip { return none }
  village = draft.district.villages[trip.village]
  booked = draft.sites[trip.venue].booked
  empty = draft.seats(trip.venue) - booked.total()
  people = min(village.demand, if village.is_priority { empty + booked.others } else { empty })
  is_nearer = trip.minutes < current.trip.minutes and empty >= current.people
  if people > current.people or is_nearer { Booking { trip, people } } else { none }
}

// ## Taking spare days

// A priority village whose camp is out of hired days may do better at a venue that needs other
// budgets, if only with the team days that its leaving frees. Moves each such village, and returns
// whether there was one.
fn take_spare_days(edit draft: Draft, villages: [VillageId], trading: Trading) -> Bool {
  var spare = spare_days(draft), has_moved = false
  for village in villages {
    home = draft.district.villages[village]
    current = copy draft.bookings[village] else continue
    if not home.is_priority or current.people == home.demand { continue }

    from = current.trip.venue
    is_out_of_hired_days = draft.totals.days.use_up_hiring_for(draft.kit(from), draft.budget)
    if spare.team == 0 and not is_out_of_hired_days { continue }

    days_kept = draft.days_to_seat(from, draft.sites[from].booked.priority - current.people)
    var open = copy spare
    open.add(draft.kit(from), draft.sites[from].days - days_kept)
    choices = draft.reach[village].filter(trip => trip.venue != from).map(trip => {
      Booking {
        trip,
        people: Int(min(i128(home.demand), seats_for_priority(draft, trip.venue, open))),
      }
    })

    best = choices.max_by(choice => (choice.people, -choice.trip.minutes)) else continue
    if best.people <= current.people { continue }

    // If this overspends, settling takes back days that only others use.
    to = best.trip.venue
    draft.book(best.trip, best.people)
    draft.set_days(from, days_kept)
    draft.set_days(
      to,
      max(draft.sites[to].days, draft.days_to_seat(to, draft.sites[to].booked.priority)),
    )
    draft.settle(trading)
    spare = spare_days(draft)
    has_moved = true
  }

  has_moved
}

// Returns the days that are unspent, or that only others use.
fn spare_days(draft: Draft) -> Days {
  var spare = copy draft.budget
  for venue: VenueId, _ in draft.district.venues {
    spare.add(draft.kit(venue), -draft.days_to_seat(venue, draft.sites[venue].booked.priority))
  }

  spare
}

// Returns how many more priority people a venue could seat if it were given these days.
fn seats_for_priority(draft: Draft, venue: VenueId, days: Days) -> i128 {
  booked = draft.sites[venue].booked.priority
  all_days = draft.days_to_seat(venue, booked) + days.pay_for(draft.kit(venue))
  i128(all_days) * draft.district.venues[venue].capacity - booked
}

// ## Seating the nearer people first

// Hands each camp's seats to the nearer people of each standing, and lets those who lose them take
// a better camp. This follows the search and is no part of it, so that it starts from all the
// people that the search could serve. Each round improves the draft's merit, so this ends.
pub fn seat_nearer_first(edit draft: Draft) {
  villages = all_villages(draft.district)
  loop {
    travel_before = draft.totals.travel
    for venue: VenueId, _ in draft.district.venues {
      for is_priority in [true, false] { reseat(edit draft, venue, is_priority) }
    }

    if draft.totals.travel == travel_before { return }

    // Free trading could now cost people, by moving a day to those who have lost their seats.
    draft.settle(:cautious)
    take_better_camps(edit draft, villages, :cautious)
  }
}

fn all_villages(district: District) -> List<VillageId> {
  List.filled_by(district.villages.size, at => VillageId(at))
}

// Passes seats from a camp's farthest villages to the nearest ones that wait and have no other
// camp.
fn reseat(edit draft: Draft, venue: VenueId, is_priority: Bool) {
  if draft.sites[venue].booked.of(is_priority) == 0 { return }
  var line = draft.sites[venue].trips.filter(trip => {
    draft.district.villages[trip.village].is_priority == is_priority
      and (draft.camp_of(trip.village) else venue) == venue
  })

  line.sort_by(trip => trip.minutes)
  var front = 0, back = line.size - 1
  while line[front].minutes < line[back].minutes {
    (near, far) = (line[front], line[back])
    waiting = draft.district.villages[near.village].demand - draft.people_from(near.village)
    held = draft.people_from(far.village)
    seats = min(waiting, held)
    if seats > 0 {
      draft.book(far, held - seats)
      draft.book(near, draft.people_from(near.village) + seats)
    }

    if seats == waiting { front += 1 } else { back -= 1 }
  }
}
