// What may be wrong with a survey, though it doesn't stop the run.
import ./district { District, PlaceId, Village }

// In the order that they're printed.
pub type Warning =
  // The row may have a real note, or stray quotes may have swallowed the rows below it.
  | long_row(file_name: Text, first_line: Int, last_line: Int)
  // The village may really be cut off, or the paths may spell it another way.
  | pathless_village(name: Text)
  // A path that leads nowhere probably has a misspelled name at its end.
  | dead_end(name: Text)

pub fn Warning.message(self) -> Text {
  match self {
    :long_row(file_name, first, last) =>
      "{file_name}, lines {first} to {last} are read as one row. Is there a stray quote?"
    :pathless_village(name) => "the village \"{name}\" is on no path. Is it misspelled?"
    :dead_end(name) => "\"{name}\" is on one path, and has no village or venue. Is it misspelled?"
  }
}

// Returns the warnings that need the whole district. Long rows are found while it's being read.
pub fn about_names(district: District) -> List<Warning> {
  pathless_villages(district)
      .map(village => Warning.pathless_village(district.places[village.place]))
    + dead_ends(district).map(name => Warning.dead_end(name))
}

// Returns the villages that no path mentions, in the survey's order.
fn pathless_villages(district: District) -> List<Village> {
  claim result == district.villages.filter(village => {
    district.paths.all(path => path.from != village.place and path.to != village.place)
  })

  var is_on_a_path = SideTable<PlaceId, Bool>.filled(district.places, false)
  for at, path in district.paths {
    invariant is_on_a_path.items.size == district.places.size
    invariant every place, is_on in is_on_a_path.items {
      is_on == any earlier in district.paths[..at] {
        Int(earlier.from) == place or Int(earlier.to) == place
      }
    }

    is_on_a_path[path.from] = true
    is_on_a_path[path.to] = true
  }

  district.villages.filter(village => not is_on_a_path[village.place])
}

// Returns the names of the places that are on just one path, and have no village or venue.
fn dead_ends(district: District) -> List<Text> {
  var has_village_or_venue = SideTable<PlaceId, Bool>.filled(district.places, false)
  for village in district.villages { has_village_or_venue[village.place] = true }
  for venue in district.venues { has_village_or_venue[venue.place] = true }

  var paths_at = SideTable<PlaceId, Int>.filled(district.places, 0)
  for path in district.paths {
    paths_at[path.from] += 1
    paths_at[path.to] += 1
  }

  var names = List<Text>()
  for place: PlaceId, name in district.places {
    if paths_at[place] == 1 and not has_village_or_venue[place] { names.push(name) }
  }

  names
}
