// Who gets a camp's seats, and so what each of its days is worth.
import ./district { Capacity }

// These compare by priority people first, so one of them outweighs any number of others.
pub data Headcount { priority: Int = 0, others: Int = 0 }

pub Headcount is Ordered

pub fn Headcount.total(self) -> Int { @priority + @others }

pub fn Headcount.of(self, is_priority: Bool) -> Int {
  if is_priority { @priority } else { @others }
}

pub fn Headcount.add(edit self, is_priority: Bool, people: Int) {
  if is_priority { @priority += people } else { @others += people }
}

pub fn Headcount.plus(self, more: Headcount) -> Headcount {
  Headcount { priority: @priority + more.priority, others: @others + more.others }
}

pub fn Headcount.minus(self, fewer: Headcount) -> Headcount {
  Headcount { priority: @priority - fewer.priority, others: @others - fewer.others }
}

// Returns how many of the people who could come get one of these seats.
pub fn seated(pool: Headcount, seats: Int) -> Headcount {
  require pool.priority >= 0, pool.others >= 0, seats >= 0
  claim 0 <= result.priority <= pool.priority and 0 <= result.others <= pool.others

  // No seat is given twice, and none is empty while someone waits.
  claim result.priority + result.others == min(seats, pool.priority + pool.others)

  // Nobody else has a seat while a priority person waits.
  claim result.others == 0 or result.priority == pool.priority

  priority = min(pool.priority, seats)
  Headcount { priority, others: min(pool.others, seats - priority) }
}

// The days from `first` up to but not including `end`, on each of which a camp serves `worth`.
pub data Stretch { worth: Headcount, first: Int, end: Int }

// Returns what a camp would serve on this day, counted from 0, and the days around it that are
// worth the same. The planner moves such days together, so that a long camp takes no longer to
// plan.
pub fn stretch_around(day: Int, pool: Headcount, capacity: Capacity) -> Stretch {
  require pool.priority >= 0, pool.others >= 0, day >= 0
  claim result.first <= day < result.end

  before = seated(pool, day * capacity)
  after = seated(pool, (day + 1) * capacity)
  worth = Headcount {
    priority: after.priority - before.priority,
    others: after.others - before.others,
  }

  if worth.priority == capacity {
    return Stretch { worth, first: 0, end: pool.priority / capacity }
  }

  if worth.others == capacity {
    return Stretch { worth, first: pool.priority.ceil_div(capacity), end: pool.total() / capacity }
  }

  Stretch { worth, first: day, end: day + 1 }
}

test "priority people fill the first days, and others the rest" {
  pool = Headcount { priority: 25, others: 32 }
  stretches = List.filled_by(7, day => stretch_around(day, pool, 10))
  expect stretches.map(days => (days.worth.priority, days.worth.others, days.first, days.end)) == [
    (10, 0, 0, 2),
    (10, 0, 0, 2),
    (5, 5, 2, 3),
    (0, 10, 3, 5),
    (0, 10, 3, 5),
    (0, 7, 5, 6),
    (0, 0, 6, 7),
  ]
}

expect Headcount { priority: 1 } > Headcount { others: 1_000_000 }
