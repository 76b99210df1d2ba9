// Improves a draft at random, by opening, closing and swapping venues, and by moving villages
// between camps.
import random
import ./district { VenueId, VillageId }
import ./draft { Draft, Totals }
import ./travel { Trip }

// On sample districts, twenty times as many attempts served under 0.5% more people.
const attempts_per_village = 100
const least_attempts = 5_000

// How long each stage of the search may go on. Tests cut it short, so that a small district stands
// in for a very large one.
pub type Effort =
  // It makes no attempt at all.
  | no_search
  // It stops once it has looked at more than this many trips. That's checked between attempts, so
  // even with 0 it makes at least one.
  | stop_after(Size)

// This takes seconds. Only a very large district gets there, or one in which most villages can
// reach most venues.
pub const full_effort: Effort = :stop_after(200_000_000)

// While it aims for coverage, the search drifts among drafts that serve equally many, which gets it
// out of dead ends. Travel would hold it still, so that's only counted at the end.
pub type Aim = coverage | coverage_then_travel

// Whether the search keeps a change that takes the draft's totals from `before` to `after`.
fn Aim.accepts(self, before: Totals, after: Totals) -> Bool {
  if after.merit() != before.merit() { return after.merit() > before.merit() }
  self is :coverage or after.travel <= before.travel
}

// Tries random changes around these villages, and keeps each that leaves the draft no worse.
pub fn improve(
  edit draft: Draft,
  villages: [VillageId],
  aim: Aim,
  effort: Effort,
  edit rng: random.Rng,
) {
  :stop_after(trips) = effort else return
  if villages.is_empty() { return }
  last_trip = draft.trips_seen + trips
  for _ in 0..max(least_attempts, attempts_per_village * villages.size) {
    if draft.trips_seen > last_trip { return }
    village = pick(villages, edit rng)
    before = copy draft.totals
    draft.attempt(
      (edit it) => shake(edit it, village, edit rng),
      after => aim.accepts(before, after),
    )
  }
}

type Move = add_day | drop_day | close_camp | swap_venue | send_village

// Makes a few random changes, each at a venue that shares a village with the one before.
fn shake(edit draft: Draft, start: VillageId, edit rng: random.Rng) {
  var village = start
  loop {
    trip = pick(draft.reach[village], edit rng)
    days = draft.sites[trip.venue].days
    match pick(Move.all, edit rng) {
      :add_day => add_day(edit draft, trip.venue)
      :drop_day => if days > 0 { draft.set_days(trip.venue, days - 1) }
      :close_camp => close(edit draft, trip.venue)
      :swap_venue => if draft.camp_of(village) is some(camp) and camp != trip.venue {
        swap_camp(edit draft, camp, trip.venue)
      }
      :send_village => send(edit draft, trip, edit rng)
    }

    if rng.below(3) == 0 { return }
    village = pick(draft.sites[trip.venue].trips, edit rng).village
  }
}

// Settling would undo a day that's worth less than the one whose kit it needs. But a generator day
// and a dish day may together be worth more than one day with both, so the kit is freed first.
fn add_day(edit draft: Draft, venue: VenueId) {
  draft.free_kit_for(venue)
  draft.set_days(venue, draft.sites[venue].days + 1)
}

fn close(edit draft: Draft, venue: VenueId) {
  for village in draft.guests(venue) { draft.unbook(village) }
  draft.set_days(venue, 0)
}

// Closes a camp, and gives its days to another venue, as far as that has people for them.
fn swap_camp(edit draft: Draft, from: VenueId, to: VenueId) {
  days = draft.sites[to].days + draft.sites[from].days
  close(edit draft, from)
  days_to_fill = draft.days_to_seat(to, draft.sites[to].pool.total())
  draft.set_days(to, min(days, days_to_fill))
}

// Books a village at a venue, and turns other villages out until there's room for it.
fn send(edit draft: Draft, trip: Trip, edit rng: random.Rng) {
  draft.unbook(trip.village)
  if draft.sites[trip.venue].days == 0 { draft.set_days(trip.venue, 1) }
  people = min(draft.seats(trip.venue), draft.district.villages[trip.village].demand)
  var guests = draft.guests(trip.venue)
  while draft.sites[trip.venue].booked.total() + people > draft.seats(trip.venue) {
    draft.unbook(guests.swap_remove(rng.below(guests.size)))
  }

  draft.book(trip, people)
}

fn pick<T: Copy>(choices: [T], edit rng: random.Rng) -> T { choices[rng.below(choices.size)] }
