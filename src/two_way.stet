// Turns the rows of paths.csv, each of which has a direction, into paths that go both ways.
import ./district { Link, LinkKind, PlaceId }

// The places that a row goes from and to, and its kind.
type Direction = (PlaceId, PlaceId, LinkKind)

spec fn direction_of(row: Link) -> Direction { (row.from, row.to, row.kind) }

// If any row goes in this direction, then one does so in the path's time or less.
spec fn allows_for(path: Link, direction: Direction, rows: [Link]) -> Bool {
  if any row in rows { direction_of(row) == direction } {
    any row in rows {
      direction_of(row) == direction and row.minutes <= path.minutes
    }
  }
}

// Rows of one kind that join two places in both directions are one path, which takes the slower
// direction's time. A direction with several rows has its quickest. Every other row is a path.
//
// The first row that has the path's time stands for it, since the order of the paths decides which
// of two equally quick routes is printed.
pub fn paths_from(rows: [Link]) -> List<Link> {
  // Each path is a row of the sheet, and is no quicker than the sheet says that the way back is.
  claim every path in result {
    rows.has(path) and allows_for(path, (path.to, path.from, path.kind), rows)
  }

  quickest = quickest_rows(rows)
  var paths = List<Link>()
  for at, row in rows {
    if quickest.get((row.to, row.from, row.kind)) is some(back) {
      is_slower =
        row.minutes > rows[back].minutes or (row.minutes == rows[back].minutes and at < back)
      if not is_slower or quickest.get((row.from, row.to, row.kind)) != at { continue }
    }

    paths.push(row)
  }

  paths
}

// Returns the position of the first of the quickest rows in each direction.
fn quickest_rows(rows: [Link]) -> Map<Direction, Int> {
  claim every row in rows { result.has(direction_of(row)) }
  claim every direction, at in result {
    rows.get(at) is some(row) and direction_of(row) == direction
  }

  var quickest = Map<Direction, Int>()
  for at, row in rows {
    edit best = quickest.get_or_insert((row.from, row.to, row.kind), at)
    if row.minutes < rows[best].minutes { best = at }
  }

  quickest
}
