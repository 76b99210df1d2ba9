import ./district { VillageId }
import ./samples { Few }

fn guests_of(sizes: [u32]) -> List<Visit> {
  List.filled_by(sizes.size, at => Visit { village: VillageId(at), people: sizes[at] })
}

// Each day's visits, as (village, people).
fn days_for(sizes: [u32], capacity: Capacity) -> List<List<(Int, Int)>> {
  assign_days(guests_of(sizes), capacity)
    .map(day => day.visits.map(visit => (Int(visit.village), Int(visit.people))))
}

test "villages stay whole where there are seats to spare" {
  expect days_for([6, 7, 3], 10) == [[(1, 7), (2, 3)], [(0, 6)]]
  expect days_for([6, 7], 10) == [[(1, 7)], [(0, 6)]]
}

test "a village is split if that saves a day" {
  expect days_for([6, 7, 7], 10) == [[(2, 7), (1, 3)], [(1, 4), (0, 6)]]
}

test "a large village comes on consecutive days" {
  expect days_for([4, 25], 10) == [[(1, 10)], [(1, 10)], [(1, 5), (0, 4)]]
}

test "everyone gets one day, in as few days as hold them" (sizes: List<Few>, extra_seats: Few) {
  capacity = Capacity(1 + extra_seats)
  days = assign_days(guests_of(sizes.map(size => u32(size))), capacity)
  expect days.size == sizes.sum(size => Int(size)).ceil_div(capacity)
  expect days.all(day => 0 < day.people() <= capacity)
  for village, size in sizes {
    var people = 0, dates = List<Int>()
    for date, day in days {
      for visit in day.visits {
        if Int(visit.village) != village { continue }
        people += visit.people
        dates.push(date)
      }
    }

    expect people == size
    for at in 1..dates.size { expect dates[at] == dates[at - 1] + 1 }
  }
}
