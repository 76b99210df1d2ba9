// Assigns a camp's villages to its days.
import ./audit { people_among }
import ./district { Capacity }
import ./plan { Day, Visit }

// Packs the guests into as few days as hold them all. A village comes on one day where there's room
// to spare for that, and otherwise on consecutive days.
pub fn assign_days(guests: [Visit], capacity: Capacity) -> List<Day> {
  claim every day in result { day.visits.sum(visit => Int(visit.people)) <= capacity }

  // Nobody is left out of the timetable, and nobody is in it twice.
  claim every village: Int {
    result.sum(day => people_among(village, day.visits)) == people_among(village, guests)
  }

  // No team day is wasted: one day fewer wouldn't hold the guests.
  claim (result.size - 1) * capacity < guests.sum(guest => Int(guest.people))

  var waiting = guests.sorted_by(guest => guest.people)
  total = guests.sum(guest => Int(guest.people))

  // This many seats can be left empty without needing another day.
  var spare = total.round_up(capacity) - total
  var timetable = Timetable { capacity, room: capacity }
  while not waiting.is_empty() {
    invariant every village: Int {
      timetable.people_from(village) + people_among(village, waiting)
        == people_among(village, guests)
    }

    invariant timetable.capacity == capacity and spare >= 0
    invariant timetable.seats_used() + waiting.sum(guest => Int(guest.people)) + spare
      == total.round_up(capacity)

    room = timetable.room
    fitting = waiting.partition_point(guest => guest.people <= room)
    if fitting == 0 and room <= spare {
      spare -= room
      timetable.end_day()
      continue
    }

    // A day starts with the largest village, and goes on with the largest that fits, if any does.
    choices = if fitting == 0 or timetable.today.is_empty() { waiting.size } else { fitting }
    timetable.add(waiting.remove(choices - 1))
  }

  if not timetable.today.is_empty() { timetable.end_day() }
  take timetable.days
}

type Timetable { capacity: Capacity, days: List<Day> = [], today: List<Visit> = [], room: u32 }
  claim @today.sum(visit => Int(visit.people)) + @room == @capacity
  claim @today.is_empty() == (@room == @capacity)
  claim every day in @days { day.visits.sum(visit => Int(visit.people)) <= @capacity }

spec fn Timetable.people_from(self, village: Int) -> Int {
  @days.sum(day => people_among(village, day.visits)) + people_among(village, @today)
}

// The seats that have been given out or left empty so far.
spec fn Timetable.seats_used(self) -> Int { (@days.size + 1) * @capacity - @room }

// Adds a village to today, and whoever doesn't fit to the days that follow.
fn Timetable.add(edit self, guest: Visit) {
  claim @capacity == old @capacity
  claim @seats_used() == (old self).seats_used() + guest.people
  claim every village: Int {
    @people_from(village) == (old self).people_from(village) + people_among(village, [guest])
  }

  var left = guest.people
  while left > 0 {
    invariant @seats_used() + left == (old self).seats_used() + guest.people
    invariant every village: Int {
      @people_from(village) - (old self).people_from(village)
        == if village == Int(guest.village) { guest.people - left } else { 0 }
    }

    if @room == 0 { @end_day() }
    people = min(left, @room)
    @today.push(Visit { ..guest, people })
    @room -= people
    left -= people
  }
}

fn Timetable.end_day(edit self) {
  @days.push(Day { visits: replace(edit @today, []) })
  @room = @capacity
}
