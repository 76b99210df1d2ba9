// Districts for the other modules' tests.
import ./district { District }
import ./survey

// Reads a district from the rows of its three sheets, without their headers.
pub fn district_of(villages: [Str], paths: [Str], venues: [Str]) -> District {
  survey.read_district(
    "name,demand,priority\n" + villages.join("\n"),
    "from,to,minutes,kind\n" + paths.join("\n"),
    "name,place,power,signal,capacity\n" + venues.join("\n"),
  )
}
