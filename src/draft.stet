// A plan in the making: how many days each venue has, and which camp each village is booked at.
//
// After any change, `settle` brings the draft back to a state in which:
// - each camp seats all that it can of the people who could come, with priority people first;
// - no camp has an empty day, and the days fit in the budgets;
// - the days left over wouldn't pay for one that serves anybody;
// - no day is spent on less than another day that it could pay for would serve, apart from the
//   trades that its caller's `Trading` rules out.
import sorted { SortedSet }
import ./district { District, VenueId, VillageId }
import ./hiring { Budget, Days, Kit }
import ./plan { Limits }
import ./seats { Headcount, Stretch, seated, stretch_around }
import ./travel { Reach, Trip }

pub data Booking { trip: Trip, people: Int }

pub data Site {
  // The trips that lead here, in the order that their villages are offered seats.
  trips: List<Trip> = [],
  days: Int = 0,
  booked: Headcount = Headcount {},
  // The people within reach whose village isn't booked at another camp.
  pool: Headcount = Headcount {},
  // What one more day and the last day are worth, as the draft's rankings have them.
  next_day: Headcount = Headcount {},
  last_day: Headcount = Headcount {},
  is_unsettled: Bool = false,
}

pub data Totals {
  served: Headcount = Headcount {},
  days: Days = Days {},
  travel: i128 = 0,  // everyone's trips together, in hundredths of a minute
}

// How good a draft is, apart from its travel. These compare field by field, and greater is better.
pub data Merit { served: Headcount, minus_team_days: Int, minus_hired_days: Int }

pub Merit is Ordered

pub fn Totals.merit(self) -> Merit {
  Merit { served: @served, minus_team_days: -@days.team, minus_hired_days: -@days.hired() }
}

type Ranking = SortedSet<(Headcount, VenueId)>

pub type Draft {
  pub readonly district: read District,
  pub readonly reach: read Reach,
  pub readonly budget: Days,
  pub readonly sites: SideTable<VenueId, Site>,
  pub readonly bookings: SideTable<VillageId, Booking?>,
  pub readonly totals: Totals = Totals {},
  // Roughly how many trips have been looked at so far, as a measure of time that's always the same.
  pub readonly trips_seen: Int = 0,
  // The venues by what one more day would serve, and the camps by what their last day serves.
  // There's a ranking for each Kit, since they draw on different budgets.
  next_days: List<Ranking> = Kit.all.map(_ => Ranking.new()),
  last_days: List<Ranking> = Kit.all.map(_ => Ranking.new()),
  payers: List<Payer>,
  unsettled: Deque<VenueId> = Deque(),
  journal: List<Earlier> = [],
}

// What a change replaced, so that it can be undone.
type Earlier = booking(VillageId, Booking?) | days(VenueId, Int)

// Returns a draft that considers no village until it's admitted.
pub fn Draft.new(district: District, reach: Reach, limits: Limits) -> Draft {
  budget = Days.offered_by(limits)
  Draft {
    district,
    reach,
    budget,
    payers: payers_within(budget),
    sites: SideTable.filled(district.venues, Site {}),
    bookings: SideTable.filled(district.villages, none),
  }
}

// Starts to consider the priority villages, or the others, and returns those that a camp could
// serve. Call it once for each, and for the priority villages first.
pub fn Draft.admit(edit self, is_priority: Bool) -> List<VillageId> {
  var admitted = List<VillageId>()
  for id: VillageId, village in @district.villages {
    if village.is_priority != is_priority or village.demand == 0 or @reach[id].is_empty() {
      continue
    }

    for trip in @reach[id] { @sites[trip.venue].trips.push(trip) }
    @add_to_pools(id, village.demand, except: none)
    admitted.push(id)
  }

  // Villages with the fewest other venues to go to come first.
  for edit site in @sites.items {
    site.trips.sort_by(trip => (@reach[trip.village].size, trip.minutes))
  }

  @settle(:free)
  admitted
}

// Makes a change and settles the draft. If `is_kept` then refuses the totals, it undoes all of
// that.
pub fn Draft.attempt(edit self, change: fn(edit Draft), is_kept: fn(Totals) -> Bool) {
  @journal.clear()
  change(edit self)
  @settle(:free)
  if is_kept(@totals) { return }

  for earlier in reverse replace(edit @journal, []) {
    match earlier {
      :booking(village, booking) => @set_booking(village, booking)
      :days(venue, days) => @set_days(venue, days)
    }
  }

  @settle(:free)  // This only restores the rankings, since the earlier state was settled.
}

pub fn Draft.people_from(self, village: VillageId) -> Int { @bookings[village]?.people else 0 }

pub fn Draft.guests(self, venue: VenueId) -> List<VillageId> {
  @sites[venue].trips.filter_map(trip => if @camp_of(trip.village) == venue {
    trip.village
  } else {
    none
  })
}

pub fn Draft.seats(self, venue: VenueId) -> Int {
  @sites[venue].days * @district.venues[venue].capacity
}

pub fn Draft.days_to_seat(self, venue: VenueId, people: Int) -> Int {
  people.ceil_div(@district.venues[venue].capacity)
}

pub fn Draft.kit(self, venue: VenueId) -> Kit { hiring.kit_for(@district.venues[venue]) }

pub fn Draft.is_hiring(self) -> Bool { @budget.hired() > 0 }

fn Draft.days_left(self, budget: Budget) -> Int { @budget.of(budget) - @totals.days.of(budget) }

// ## Keeping to the budgets

// Which of the trades that improve the draft's merit `settle` makes.
pub type Trading =
  // It makes them all.
  | free
  // It leaves a day that has priority people where it is, if moving it would serve fewer in all.
  | cautious

// Once the days fit in the budgets, each step leaves the draft better, so this ends.
pub fn Draft.settle(edit self, trading: Trading) {
  loop {
    @settle_sites()
    if not @totals.days.fit_in(@budget) {
      @drop_overspent_days()
    } else if @best_trade(trading) is some(trade) {
      @move_days(trade, trading)
    } else {
      return
    }
  }
}

// Drops some of the days that are over a budget.
fn Draft.drop_overspent_days(edit self) {
  // Hired days come first, since a team day goes with each one that's dropped.
  budget = [Budget.generator, :dish].first_where(one => @days_left(one) < 0) else :team

  // Hiring can overspend by billions of days, so they have to go together. Otherwise there are only
  // a few. Dropping those together too would change `trips_seen`, and so the plan of any district
  // that uses up the search's effort.
  @drop_days(budget, at_most: if @is_hiring() { -@days_left(budget) } else { 1 })
}

// Drops days until what's left would hire this usable venue's kit for one more, even if they serve
// more than that one would.
pub fn Draft.free_kit_for(edit self, venue: VenueId) {
  for budget in [Budget.generator, :dish] {
    if not @kit(venue).needs(budget) { continue }
    @settle_sites()
    while @days_left(budget) < 1 {
      @drop_days(budget, at_most: 1 - @days_left(budget))
      @settle_sites()
    }
  }
}

// Takes days of this budget from the camp that would miss them least.
fn Draft.drop_days(edit self, budget: Budget, at_most: Int) {
  var least: (Headcount, VenueId)? = none
  for kit in Kit.all {
    if not kit.needs(budget) { continue }
    last_day = @last_days[Int(kit)].first() else continue
    least = min(last_day, least else last_day)
  }

  (_, weakest) = least else panic("the days are at some camp")
  @set_days(weakest, @sites[weakest].days - min(at_most, @like_last_day(weakest)))
}

// ## Trading days

// Days go to the venue with the kit `to` that would serve the most with them.
data Trade { to: Kit, from: Payer }

// What pays for a trade, besides the days left over. For each of these kits, the camp that would
// miss them least gives up days. Of two payers that gain as much, the earlier is chosen.
table Payer                | kits: List<Kit> {
  nobody                   | []
  plain_camp               | [:nothing]
  generator_camp           | [:generator]
  dish_camp                | [:dish]
  camp_with_both           | [:both]
  generator_and_dish_camps | [:generator, :dish]
}

// Leaves out those whose camps the budget could never pay for, which only saves time.
fn payers_within(budget: Days) -> List<Payer> {
  Payer.all.filter(payer => payer.kits.all(kit => budget.pay_for(kit) > 0))
}

// Returns the trade that gains the most for a day, or none if no trade gains anything.
fn Draft.best_trade(self, trading: Trading) -> Trade? {
  var best: Trade? = none, best_merit = @totals.merit()
  for to in Kit.all {
    if @next_days[Int(to)].is_empty() { continue }
    for from in @payers {
      trade = Trade { to, from }
      if @totals_after(trade, trading) is some(totals) and totals.merit() > best_merit {
        best = trade
        best_merit = totals.merit()
      }
    }
  }

  best
}

// Returns the least that one day of a trade would leave, or none if the trade can't be made.
fn Draft.totals_after(self, trade: Trade, trading: Trading) -> Totals? {
  var after = @totals
  for kit in trade.from.kits {
    (loss, _) = try @last_days[Int(kit)].first()
    after.served = after.served.minus(loss)
    after.days.add(kit, -1)
  }

  after.days.add(trade.to, 1)
  if not after.days.fit_in(@budget) { return none }

  takes_from_priority = after.served.priority < @totals.served.priority
  (gain, _) = try @next_days[Int(trade.to)].last()
  after.served = after.served.plus(gain)
  serves_fewer = after.served.total() < @totals.served.total()
  if trading is :cautious and takes_from_priority and serves_fewer { return none }
  after
}

// Makes a trade for as many days as gain the same.
fn Draft.move_days(edit self, trade: Trade, trading: Trading) {
  after = @totals_after(trade, trading) else panic("the trade can be made")
  (_, best) = @next_days[Int(trade.to)].last() else panic("the trade can be made")
  var days = @stretch(best, @sites[best].days).end - @sites[best].days
  for budget in Budget.all {
    if after.days.of(budget) > @totals.days.of(budget) { days = min(days, @days_left(budget)) }
  }

  for kit in trade.from.kits { days = min(days, @like_last_day(@weakest(kit))) }
  for kit in trade.from.kits {
    weakest = @weakest(kit)
    @set_days(weakest, @sites[weakest].days - days)
  }

  @set_days(best, @sites[best].days + days)
}

fn Draft.weakest(self, kit: Kit) -> VenueId {
  (_, venue) = @last_days[Int(kit)].first() else panic("some camp has this kit")
  venue
}

// Returns how many of a camp's days are worth the same as its last.
fn Draft.like_last_day(self, venue: VenueId) -> Int {
  held = @sites[venue].days
  held - @stretch(venue, held - 1).first
}

fn Draft.stretch(self, venue: VenueId, day: Int) -> Stretch {
  stretch_around(day, @sites[venue].pool, @district.venues[venue].capacity)
}

// ## Settling each camp

fn Draft.settle_sites(edit self) {
  while @unsettled.pop_front() is some(venue) { @settle_site(venue) }
}

// Fills a camp's seats from its pool, drops its empty days, and ranks it afresh.
fn Draft.settle_site(edit self, venue: VenueId) {
  target = seated(@sites[venue].pool, @seats(venue))
  for is_priority in [true, false] {
    change = target.of(is_priority) - @sites[venue].booked.of(is_priority)
    if change != 0 { @trips_seen += @sites[venue].trips.size }
    if change > 0 { @fill_seats(venue, is_priority, change) }
    if change < 0 { @empty_seats(venue, is_priority, -change) }
  }

  days = @days_to_seat(venue, target.total())
  if days < @sites[venue].days { @set_days(venue, days) }
  @rank(venue)
  @sites[venue].is_unsettled = false
}

// Completes the villages that are already booked here before it books new ones.
fn Draft.fill_seats(edit self, venue: VenueId, is_priority: Bool, seats: Int) {
  var left = seats
  for booked_at in [some(venue), none] {
    for at in 0..@sites[venue].trips.size {
      trip = @sites[venue].trips[at]
      village = @district.villages[trip.village]
      if village.is_priority != is_priority or @camp_of(trip.village) != booked_at { continue }
      booked = @people_from(trip.village)
      more = min(left, village.demand - booked)
      if more > 0 { @book(trip, booked + more) }
      left -= more
      if left == 0 { return }
    }
  }

  panic("the pool has enough people for these seats")
}

// Takes seats from villages that are only served in part before it takes any from whole ones.
fn Draft.empty_seats(edit self, venue: VenueId, is_priority: Bool, seats: Int) {
  var left = seats
  for is_whole in [false, true] {
    for at in reverse 0..@sites[venue].trips.size {
      trip = @sites[venue].trips[at]
      village = @district.villages[trip.village]
      if village.is_priority != is_priority or @camp_of(trip.village) != venue { continue }
      booked = @people_from(trip.village)
      if (booked == village.demand) != is_whole { continue }
      fewer = min(left, booked)
      @book(trip, booked - fewer)
      left -= fewer
      if left == 0 { return }
    }
  }

  panic("this many people are booked here")
}

fn Draft.rank(edit self, venue: VenueId) {
  days = @sites[venue].days
  next_day = @stretch(venue, days).worth
  last_day = if days == 0 { Headcount {} } else { @stretch(venue, days - 1).worth }
  kit = Int(@kit(venue))
  rerank(edit @next_days[kit], venue, replace(edit @sites[venue].next_day, next_day), next_day)
  rerank(edit @last_days[kit], venue, replace(edit @sites[venue].last_day, last_day), last_day)
}

// A ranking leaves out the days that serve nobody.
fn rerank(edit ranking: Ranking, venue: VenueId, before: Headcount, after: Headcount) {
  if before == after { return }
  if before.total() > 0 { _ = ranking.remove((before, venue)) }
  if after.total() > 0 { _ = ranking.add((after, venue)) }
}

// ## The changes that all others are made of

pub fn Draft.camp_of(self, village: VillageId) -> VenueId? { @bookings[village]?.trip.venue }

pub fn Draft.set_days(edit self, venue: VenueId, days: Int) {
  @journal.push(:days(venue, @sites[venue].days))
  @totals.days.add(@kit(venue), days - replace(edit @sites[venue].days, days))
  @unsettle(venue)
}

// Books this many of a village's people on this trip, in place of any booking that it has.
pub fn Draft.book(edit self, trip: Trip, people: Int) {
  @set_booking(trip.village, if people > 0 { Booking { trip, people } } else { none })
}

pub fn Draft.unbook(edit self, village: VillageId) { @set_booking(village, none) }

fn Draft.set_booking(edit self, village: VillageId, booking: Booking?) {
  before = replace(edit @bookings[village], booking)
  @journal.push(:booking(village, before))
  if before is some(dropped) { @count(dropped.trip, -dropped.people) }
  if booking is some(added) { @count(added.trip, added.people) }

  from = before?.trip.venue
  to = booking?.trip.venue
  if from == to { return }
  demand = Int(@district.villages[village].demand)
  if from is not none { @add_to_pools(village, demand, except: from) }
  if to is not none { @add_to_pools(village, -demand, except: to) }
}

fn Draft.count(edit self, trip: Trip, people: Int) {
  is_priority = @district.villages[trip.village].is_priority
  @sites[trip.venue].booked.add(is_priority, people)
  @totals.served.add(is_priority, people)
  @totals.travel += i128(people) * trip.minutes.units
  @unsettle(trip.venue)
}

fn Draft.add_to_pools(edit self, village: VillageId, people: Int, except: VenueId?) {
  is_priority = @district.villages[village].is_priority
  @trips_seen += @reach[village].size
  for at in 0..@reach[village].size {
    venue = @reach[village][at].venue
    if venue == except { continue }
    @sites[venue].pool.add(is_priority, people)
    @unsettle(venue)
  }
}

fn Draft.unsettle(edit self, venue: VenueId) {
  if not replace(edit @sites[venue].is_unsettled, true) { @unsettled.push_back(venue) }
}
