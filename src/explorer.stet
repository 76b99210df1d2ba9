// Searches outward along the survey's paths, by Dijkstra's algorithm. The graph library's own
// search takes a u32 for each path, which is too small for the longest ones in hundredths of a
// minute.
import ./district { District, Minutes, PathId, PlaceId }
import ./ways { Arrival, Exits }

// It keeps its memory between searches, so that each only costs as much as it visits.
pub type Explorer {
  district: read District,
  labels: SideTable<PlaceId, Label?>,
  labeled: List<PlaceId> = [],
  queue: Heap<QueueKey> = Heap(),
}

// The quickest way to a place so far, and its last path. A start has no last path.
data Label { minutes: Minutes, path: PathId? }

// A time and then a place, as one number, which the heap compares faster than a pair.
type QueueKey = i128

fn pack(minutes: Minutes, place: PlaceId) -> QueueKey { (i128(minutes.units) << 32) | Int(place) }

fn unpack(key: QueueKey) -> (Minutes, PlaceId) {
  (Minutes.units(Int(key >> 32)), PlaceId(Int(key & 0xffff_ffff)))
}

pub fn Explorer.new(district: District) -> Explorer {
  Explorer { district, labels: SideTable.filled(district.places, none) }
}

// Returns the arrival at each other place within the limit, nearest first. Ties decide which route
// is printed: the earlier place is visited first, and the first way that's found is kept.
pub fn Explorer.search(
  edit self,
  exits: Exits,
  starts: [PlaceId],
  max_minutes: Minutes,
) -> List<Arrival> {
  while @labeled.pop() is some(place) { @labels[place] = none }
  for start in starts { @offer(start, Label { minutes: 0, path: none }) }

  var arrivals = List<Arrival>()
  while @queue.pop((a, b) => a < b) is some(key) {
    (minutes, place) = unpack(key)
    label = @labels[place] else panic("a queued place has a label")
    if label.minutes < minutes { continue }  // A quicker way has been here since this was queued.
    if label.path is some(path) { arrivals.push(Arrival { place, path }) }

    for exit in exits[place] {
      onward = minutes + exit.minutes
      if onward > max_minutes { break }  // The rest take longer still.
      @offer(exit.to, Label { minutes: onward, path: exit.path })
    }
  }

  arrivals
}

fn Explorer.offer(edit self, place: PlaceId, label: Label) {
  match @labels[place] {
    some(known) => if known.minutes <= label.minutes { return }
    none => @labeled.push(place)
  }

  @labels[place] = label
  @queue.push(pack(label.minutes, place), (a, b) => a < b)
}

// Returns the paths that lead back to the last search's start, from a place that it reached.
pub fn Explorer.route_from(self, place: PlaceId) -> List<PathId> {
  var route = List<PathId>(), here = place
  loop {
    label = @labels[here] else panic("the place is within reach")
    path = label.path else return route
    route.push(path)
    here = @district.paths[path].other_end(here) else panic("the search came by this path")
  }
}
