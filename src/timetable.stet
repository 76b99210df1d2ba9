// Assigns a camp's villages to its days.
import ./district { Capacity }
import ./plan { Day, Visit }

// Packs the guests into as few days as hold them all. A village comes on one day where there's room
// to spare for that, and otherwise on consecutive days.
pub fn assign_days(guests: [Visit], capacity: Capacity) -> List<Day> {
  var waiting = guests.sorted_by(guest => guest.people)
  total = guests.sum(guest => Int(guest.people))

  // This many seats can be left empty without needing another day.
  var spare = total.round_up(capacity) - total
  var timetable = Timetable { capacity, room: capacity }
  while not waiting.is_empty() {
    room = timetable.room
    fitting = waiting.partition_point(guest => guest.people <= room)
    if fitting == 0 and room <= spare {
      spare -= room
      timetable.end_day()
      continue
    }

    // A day starts with the largest village, and goes on with the largest that fits, if any does.
    choices = if fitting == 0 or timetable.today.is_empty() { waiting.size } else { fitting }
    timetable.add(waiting.remove(choices - 1))
  }

  if not timetable.today.is_empty() { timetable.end_day() }
  take timetable.days
}

type Timetable { capacity: Capacity, days: List<Day> = [], today: List<Visit> = [], room: u32 }

// Adds a village to today, and whoever doesn't fit to the days that follow.
fn Timetable.add(edit self, guest: Visit) {
  var left = guest.people
  while left > 0 {
    if @room == 0 { @end_day() }
    people = min(left, @room)
    @today.push(Visit { ..guest, people })
    @room -= people
    left -= people
  }
}

fn Timetable.end_day(edit self) {
  @days.push(Day { visits: replace(edit @today, []) })
  @room = @capacity
}
