// Improves a draft by opening, closing and swapping venues, and by moving villages between camps.
import random
import ./district { District, VenueId, VillageId }
import ./draft { Booking, Draft, Totals }
import ./hiring { Days }
import ./plan { Limits }
import ./seats { Headcount }
import ./travel { Reach, Trip }

// The seed is fixed, so that the same survey always gets the same plan.
const seed = 1

// On sample districts, twenty times as many attempts served under 0.5% more people.
const attempts_per_village = 100
const least_attempts = 5_000

// Each stage of the search stops after this much, which takes seconds. Only a very large district
// gets there, or one in which most villages can reach most venues.
pub const most_effort = 200_000_000

// While it aims for coverage, the search drifts among drafts that serve equally many, which gets it
// out of dead ends. Travel would hold it still, so that's only counted at the end.
type Aim = coverage | coverage_then_travel

// Greater is better.
fn merit(totals: Totals, aim: Aim) -> ((Headcount, Int, Int), i128) {
  (totals.merit(), if aim is :coverage { 0 } else { -totals.travel })
}

pub fn best_draft(district: District, reach: Reach, limits: Limits, stage_effort: Int) -> Draft {
  var draft = Draft(district, reach, limits), rng = random.new(seed)

  // The priority villages are planned for alone, and nothing later lowers how many they have
  // served.
  var villages = draft.admit(is_priority: true)
  improve(edit draft, villages, :coverage, stage_effort, edit rng)
  villages.append(draft.admit(is_priority: false))
  if draft.is_hiring() { try_plan_without_hiring(edit draft, limits, stage_effort) }
  improve(edit draft, villages, :coverage, stage_effort, edit rng)
  improve(edit draft, villages, :coverage_then_travel, stage_effort, edit rng)
  take_better_camps(edit draft, villages)
  draft
}

// A search with more venues to choose from can end up worse. So this makes the very plan that the
// district gets with nothing to hire, and goes on from that, unless the draft is better already.
// Nothing after it lowers the draft's merit.
fn try_plan_without_hiring(edit draft: Draft, limits: Limits, stage_effort: Int) {
  var reach = copy draft.reach
  for edit trips in reach.items { trips.retain(trip => draft.kit(trip.venue) is :nothing) }
  no_hiring = Limits { ..limits, generator_days: 0, dish_days: 0 }
  var plain = best_draft(draft.district, reach, no_hiring, stage_effort)
  seat_nearer_first(edit plain)

  before = draft.totals.merit()
  draft.attempt((edit it) => adopt(edit it, plain), after => after.merit() >= before)
}

fn adopt(edit draft: Draft, other: Draft) {
  for venue: VenueId, _ in other.district.venues { draft.set_days(venue, other.sites[venue].days) }
  for village: VillageId, _ in other.district.villages {
    if other.bookings[village] is some(one) {
      draft.book(one.trip, one.people)
    } else {
      draft.unbook(village)
    }
  }
}

// Random attempts can miss an obvious move, so this makes sure that no village could be better off
// at another camp, at no cost to a village of its own standing or higher. Each move improves the
// draft's merit, so this ends.
fn take_better_camps(edit draft: Draft, villages: [VillageId]) {
  loop {
    var has_moved = false
    for village in villages {
      better =
        draft.reach[village].filter_map(trip => better_booking(draft, trip)).first() else continue
      draft.book(better.trip, better.people)
      draft.settle()
      has_moved = true
    }

    if not has_moved and not take_spare_days(edit draft, villages) { return }
  }
}

// Returns a booking for this trip if its camp has room for more of the village's people than are
// served now, or has empty seats for as many and is nearer.
fn better_booking(draft: Draft, trip: Trip) -> Booking? {
  current = try draft.bookings[trip.village]
  if current.trip == trip { return none }
  village = draft.district.villages[trip.village]
  booked = draft.sites[trip.venue].booked
  empty = draft.seats(trip.venue) - booked.total()
  people = min(village.demand, if village.is_priority { empty + booked.others } else { empty })
  is_nearer = trip.minutes < current.trip.minutes and empty >= current.people
  if people > current.people or is_nearer { Booking { trip, people } } else { none }
}

// A priority village whose camp is out of hired days may do better at a venue that needs other
// budgets, if only with the team days that its leaving frees. Moves each such village, and returns
// whether there was one.
fn take_spare_days(edit draft: Draft, villages: [VillageId]) -> Bool {
  var spare = spare_days(draft), has_moved = false
  for village in villages {
    home = draft.district.villages[village]
    current = copy draft.bookings[village] else continue
    if not home.is_priority or current.people == home.demand { continue }

    from = current.trip.venue
    is_out_of_hired_days = draft.totals.days.use_up_hiring_for(draft.kit(from), draft.budget)
    if spare.team == 0 and not is_out_of_hired_days { continue }

    days_kept = draft.days_to_seat(from, draft.sites[from].booked.priority - current.people)
    var open = copy spare
    open.add(draft.kit(from), draft.sites[from].days - days_kept)
    offers = draft.reach[village].filter(trip => trip.venue != from).map(trip => {
      Booking {
        trip,
        people: Int(min(i128(home.demand), seats_for_priority(draft, trip.venue, open))),
      }
    })

    best = offers.max_by(offer => (offer.people, -offer.trip.minutes)) else continue
    if best.people <= current.people { continue }

    // If this overspends, settling takes back days that only others use.
    to = best.trip.venue
    draft.book(best.trip, best.people)
    draft.set_days(from, days_kept)
    draft.set_days(
      to,
      max(draft.sites[to].days, draft.days_to_seat(to, draft.sites[to].booked.priority)),
    )
    draft.settle()
    spare = spare_days(draft)
    has_moved = true
  }

  has_moved
}

// Returns the days that are unspent, or that only others use.
fn spare_days(draft: Draft) -> Days {
  var spare = copy draft.budget
  for venue: VenueId, _ in draft.district.venues {
    spare.add(draft.kit(venue), -draft.days_to_seat(venue, draft.sites[venue].booked.priority))
  }

  spare
}

// Returns how many more priority people a venue could seat if it were given these days.
fn seats_for_priority(draft: Draft, venue: VenueId, days: Days) -> i128 {
  booked = draft.sites[venue].booked.priority
  all_days = draft.days_to_seat(venue, booked) + days.pay_for(draft.kit(venue))
  i128(all_days) * draft.district.venues[venue].capacity - booked
}

// Hands each camp's seats to the nearer people of each standing, and lets those who lose them take
// a better camp. This follows the search and is no part of it, so that it starts from all the
// people that the search could serve. Each round improves the draft's merit, so this ends.
pub fn seat_nearer_first(edit draft: Draft) {
  draft.may_serve_fewer = false
  villages = all_villages(draft.district)
  loop {
    travel_before = draft.totals.travel
    for venue: VenueId, _ in draft.district.venues {
      for is_priority in [true, false] { reseat(edit draft, venue, is_priority) }
    }

    if draft.totals.travel == travel_before { return }
    draft.settle()
    take_better_camps(edit draft, villages)
  }
}

fn all_villages(district: District) -> List<VillageId> {
  List.filled_by(district.villages.size, at => VillageId(at))
}

// Passes seats from a camp's farthest villages to the nearest ones that wait and have no other
// camp.
fn reseat(edit draft: Draft, venue: VenueId, is_priority: Bool) {
  if draft.sites[venue].booked.of(is_priority) == 0 { return }
  var line = draft.sites[venue].trips.filter(trip => {
    draft.district.villages[trip.village].is_priority == is_priority
      and (draft.camp_of(trip.village) else venue) == venue
  })

  line.sort_by(trip => trip.minutes)
  var front = 0, back = line.size - 1
  while line[front].minutes < line[back].minutes {
    (near, far) = (line[front], line[back])
    waiting = draft.district.villages[near.village].demand - draft.people_from(near.village)
    held = draft.people_from(far.village)
    seats = min(waiting, held)
    if seats > 0 {
      draft.book(far, held - seats)
      draft.book(near, draft.people_from(near.village) + seats)
    }

    if seats == waiting { front += 1 } else { back -= 1 }
  }
}

fn improve(edit draft: Draft, villages: [VillageId], aim: Aim, effort: Int, edit rng: random.Rng) {
  if villages.is_empty() { return }
  last_effort = draft.effort + effort
  for _ in 0..max(least_attempts, attempts_per_village * villages.size) {
    if draft.effort > last_effort { return }
    village = pick(villages, edit rng)
    before = merit(draft.totals, aim)
    draft.attempt(
      (edit it) => shake(edit it, village, edit rng),
      after => merit(after, aim) >= before,
    )
  }
}

type Move = add_day | drop_day | close_camp | swap_venue | send_village

// Makes a few random changes, each at a venue that shares a village with the one before.
fn shake(edit draft: Draft, start: VillageId, edit rng: random.Rng) {
  var village = start
  loop {
    trip = pick(draft.reach[village], edit rng)
    days = draft.sites[trip.venue].days
    match pick(Move.all, edit rng) {
      :add_day => add_day(edit draft, trip.venue)
      :drop_day => if days > 0 { draft.set_days(trip.venue, days - 1) }
      :close_camp => close(edit draft, trip.venue)
      :swap_venue => if draft.camp_of(village) is some(camp) and camp != trip.venue {
        swap_camp(edit draft, camp, trip.venue)
      }
      :send_village => send(edit draft, trip, edit rng)
    }

    if rng.below(3) == 0 { return }
    village = pick(draft.sites[trip.venue].trips, edit rng).village
  }
}

// Settling would undo a day that's worth less than the one whose kit it needs. But a generator day
// and a dish day may together be worth more than one day with both, so the kit is freed first.
fn add_day(edit draft: Draft, venue: VenueId) {
  draft.free_kit_for(venue)
  draft.set_days(venue, draft.sites[venue].days + 1)
}

fn close(edit draft: Draft, venue: VenueId) {
  for village in draft.guests(venue) { draft.unbook(village) }
  draft.set_days(venue, 0)
}

// Closes a camp, and gives its days to another venue, as far as that has people for them.
fn swap_camp(edit draft: Draft, from: VenueId, to: VenueId) {
  days = draft.sites[to].days + draft.sites[from].days
  close(edit draft, from)
  days_to_fill = draft.days_to_seat(to, draft.sites[to].pool.total())
  draft.set_days(to, min(days, days_to_fill))
}

// Books a village at a venue, and turns other villages out until there's room for it.
fn send(edit draft: Draft, trip: Trip, edit rng: random.Rng) {
  draft.unbook(trip.village)
  if draft.sites[trip.venue].days == 0 { draft.set_days(trip.venue, 1) }
  people = min(draft.seats(trip.venue), draft.district.villages[trip.village].demand)
  var guests = draft.guests(trip.venue)
  while draft.sites[trip.venue].booked.total() + people > draft.seats(trip.venue) {
    draft.unbook(guests.swap_remove(rng.below(guests.size)))
  }

  draft.book(trip, people)
}

fn pick<T: Copy>(choices: [T], edit rng: random.Rng) -> T { choices[rng.below(choices.size)] }
