// These tests go through the reading of paths.csv, so that they cover the rows as they're typed.
import ./audit { Approved }
import ./district { District, Minutes, VillageId }
import ./plan { Limits }
import ./planner
import ./samples { Few, district_of }

// Rows of paths.csv, among so few places that they often join the same two.
type Corner = Int where 0 <= it < 4
type CrowdedRows = List<(Corner, Corner, Few, LinkKind)> where it.size <= 16

fn links_of(rows: CrowdedRows) -> List<Link> {
  rows.filter(row => row.0 != row.1).map(((from, to, halves, kind)) => {
    Link { from: PlaceId(from), to: PlaceId(to), minutes: Minutes.units(50 * Int(halves)), kind }
  })
}

// Reads these rows as the paths among four villages, the first of which has a venue.
fn read_links(rows: [Link]) -> District {
  paths = rows.map(row => "P{Int(row.from)},p{Int(row.to)},{row.minutes},{row.kind.name}")
  district_of(["P0,1,", "P1,1,", "P2,1,", "P3,1,"], paths.map(row => row[..]), [
    "Hall,P0,yes,yes,9",
  ])
}

// The quickest time that the rows give in just this direction.
fn listed_time(rows: [Link], from: PlaceId, to: PlaceId, kind: LinkKind) -> Minutes? {
  rows
    .filter(row => row.from == from and row.to == to and row.kind == kind)
    .map(row => Minutes(row.minutes))
    .min()
}

// A village's minutes to its camp and home again, by the rows for each direction. Only where a
// direction has none does the other's time stand in.
fn times_by_rows(rows: [Link], approved: Approved, village: VillageId) -> (Minutes, Minutes)? {
  journey = try approved.plan.journeys[village]
  var here = approved.district.villages[village].place, going = Minutes(0), coming = Minutes(0)
  for id in journey.route {
    path = approved.district.paths[id]
    next = path.other_end(here) else panic("the audit followed this route")
    (out, back) =
      (listed_time(rows, here, next, path.kind), listed_time(rows, next, here, path.kind))
    going += out else back else panic("the path isn't in the sheet")
    coming += back else out else panic("the path isn't in the sheet")
    here = next
  }

  (going, coming)
}

test "nobody's trip is over the limit, going or coming home" (rows: CrowdedRows, limit: Few) {
  links = links_of(rows)
  limits = Limits { team_days: 1, max_minutes: Minutes(limit / 2) }
  approved = planner.make_plan(read_links(links), limits, effort: :stop_after(0)).approved
  for village: VillageId, _ in approved.district.villages {
    (going, coming) = times_by_rows(links, approved, village) else continue
    expect going <= limits.max_minutes and coming <= limits.max_minutes
  }
}

// The times of the paths of one kind between two places, as README.md gives the rule.
fn plain_times(rows: [Link], one: PlaceId, other: PlaceId, kind: LinkKind) -> List<Minutes> {
  if listed_time(rows, one, other, kind) is some(out)
      and listed_time(rows, other, one, kind) is some(back) {
    return [max(out, back)]
  }

  times_between(rows, one, other, kind)
}

fn times_between(paths: [Link], one: PlaceId, other: PlaceId, kind: LinkKind) -> List<Minutes> {
  paths
    .filter(path => path.kind == kind and path.other_end(one) == other)
    .map(path => Minutes(path.minutes))
}

test "rows that go both ways are one path, and all others are read as they are" (
  rows: CrowdedRows,
) {
  links = links_of(rows)
  paths = read_links(links).paths
  for one in 0..4 {
    for other in 0..4 {
      for kind in LinkKind.all {
        expect times_between(paths, PlaceId(one), PlaceId(other), kind)
          == plain_times(links, PlaceId(one), PlaceId(other), kind)
      }
    }
  }
}

test "listing a path again the other way, in the same time, changes no route" (
  rows: CrowdedRows,
  again: u8,
) {
  drawn = links_of(rows)
  links = drawn.filter(row => times_between(drawn, row.from, row.to, row.kind).size == 1)
  if links.is_empty() { return }
  row = links[Int(again) % links.size]
  expect read_links(links + [Link { ..row, from: row.to, to: row.from }]) == read_links(links)
}
