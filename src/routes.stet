// What it means to be able to get somewhere. The claims about travel are stated in these terms,
// which depend on nothing but the survey's paths.
import ./district { Link, Minutes, PathId, PlaceId }

// Where a route ends and how long it takes, or none if one of its paths doesn't exist or doesn't
// join the one before.
pub spec fn walk(paths: [Link], start: PlaceId, route: [PathId]) -> (PlaceId, Minutes)? {
  claim if result is some((_, minutes)) { minutes >= 0 }

  last = route.last() else return (start, 0)
  (here, minutes) = try walk(paths, start, route[..route.size - 1])
  path = try paths.get(Int(last))
  if path.from == here { return (path.to, minutes + path.minutes) }
  if path.to == here { return (path.from, minutes + path.minutes) }
  none
}

pub spec data Route { steps: List<PathId> }

// Some route leads from one place to the other in this many minutes, or fewer.
pub spec fn can_travel(paths: [Link], from: PlaceId, to: PlaceId, max_minutes: Minutes) -> Bool {
  opaque
  any route: Route { leads(paths, from, route.steps, to, max_minutes) }
}

pub spec fn leads(
  paths: [Link],
  from: PlaceId,
  route: [PathId],
  to: PlaceId,
  max_minutes: Minutes,
) -> Bool {
  walk(paths, from, route) is some((end, minutes)) and end == to and minutes <= max_minutes
}

pub spec fn joins(path: Link, one: PlaceId, other: PlaceId) -> Bool {
  (path.from == one and path.to == other) or (path.to == one and path.from == other)
}

// ## Lemmas

pub proof fn staying_takes_no_time(paths: [Link], place: PlaceId) {
  claim can_travel(paths, place, place, 0)
}

pub proof fn more_time_is_enough(
  paths: [Link],
  from: PlaceId,
  to: PlaceId,
  less: Minutes,
  more: Minutes,
) {
  about can_travel(paths, from, to, less), can_travel(paths, from, to, more)
  claim if can_travel(paths, from, to, less) and less <= more { can_travel(paths, from, to, more) }
}

pub proof fn one_path_further(
  paths: [Link],
  id: PathId,
  from: PlaceId,
  next: PlaceId,
  to: PlaceId,
  minutes: Minutes,
) {
  require Int(id) < paths.size, joins(paths[Int(id)], from, next)
  require can_travel(paths, next, to, minutes)
  claim can_travel(paths, from, to, minutes + paths[Int(id)].minutes)

  spec total = minutes + paths[Int(id)].minutes
  prove every route: Route {
    if leads(paths, next, route.steps, to, minutes) { can_travel(paths, from, to, total) }
  } by {
    first_path_adds_its_time(paths, id, from, next, route.steps)
  }
}

proof fn first_path_adds_its_time(
  paths: [Link],
  id: PathId,
  from: PlaceId,
  next: PlaceId,
  route: [PathId],
) {
  require Int(id) < paths.size, joins(paths[Int(id)], from, next)
  claim if walk(paths, next, route) is some((end, minutes)) {
    walk(paths, from, [id] + route) is some((same_end, total))
      and same_end == end
      and total == minutes + paths[Int(id)].minutes
  }

  if route.size > 0 {
    first_path_adds_its_time(paths, id, from, next, route[..route.size - 1])
  }
}
