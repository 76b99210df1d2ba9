import ./plan { Limits }
import ./planner { make_plan }
import ./samples { Few, district_of }

fn report_on(
  district: District,
  team_days: u32,
  generator_days: u32 = 0,
  dish_days: u32 = 0,
) -> Text {
  write(make_plan(district, Limits { team_days, max_minutes: 60, generator_days, dish_days }))
}

test "a report has the camps by day, and a reason for each village that's left" {
  district = district_of(
    ["Town,30,", "Hill,12,yes", "Lane,4,", "Mill,5,", "Dark,6,", "Far,7,", "Isle,1,yes", "Nil,0,"],
    ["Hill,Ford,20,footpath", "Town,Ford,10,road", "Lane,Town,50,road", "Far,Mill,61,footpath"],
    ["Hall,Town,yes,yes,10", "Shop,Mill,yes,yes,5", "Shed,Dark,no,yes,9"],
  )
  expect report_on(district, 2) == """
    Served: 20 of 65 people
    Served from priority villages (*): 12 of 13 people
    Team days: 2 of 2, at 1 camp
    Travel limit: 60 min each way

    Camp 1: Hall at Town. 2 days, 20 people, up to 10 a day
    Day  Village  People  Minutes  Route
      1  Hill *       10       30  footpath to Ford, road to Town
      2  Hill *        2       30  footpath to Ford, road to Town
      2  Town          8        0  in the village

    Still unserved: 45 people in 6 villages
    Village  Unserved  Demand  Reason
    Isle *          1       1  no path leads to a venue with power and signal
    Town           22      30  out of team days: its camp, Hall at Town (0 min), is full
    Lane            4       4  out of team days: every camp in reach is full, the nearest being Hall at Town (50 min)
    Mill            5       5  out of team days: it could use Shop at Mill (0 min)
    Dark            6       6  no usable venue in reach: Shed at Dark (0 min) has no power
    Far             7       7  too far: the nearest usable venue is Shop at Mill (61 min)

    """
}

test "camps are numbered in the order of their venues" {
  district = district_of(
    ["A,1,", "B,9,yes", "C,5,"],
    [],
    ["Hut,C,yes,yes,5", "Hall,A,yes,yes,1", "Shop,B,yes,yes,9"],
  )
  expect report_on(district, 3).lines().filter(line => line.starts_with("Camp")) == [
    "Camp 1: Hut at C. 1 day, 5 people, up to 5 a day",
    "Camp 2: Hall at A. 1 day, 1 person, up to 1 a day",
    "Camp 3: Shop at B. 1 day, 9 people, up to 9 a day",
  ]
}

test "a report says just what a venue lacks" {
  (flags, lack) = each(("no,yes", "power"), ("yes,no", "signal"), ("no,no", "power or signal"))
  expect report_on(district_of(["A,1,"], [], ["Shed,A,{flags},9"]), 1).ends_with("has no {lack}\n")
}

test "a reason names each budget that its venue needs and that's all spent" {
  (flags, days, named) = each(
    ("no,no", (1, 2, 2), "team"),
    ("no,no", (2, 1, 2), "generator"),
    ("no,no", (2, 2, 1), "dish"),
    ("no,no", (1, 1, 2), "team and generator"),
    ("no,no", (1, 2, 1), "team and dish"),
    ("no,no", (2, 1, 1), "generator and dish"),
    ("no,no", (1, 1, 1), "team, generator and dish"),
    ("yes,no", (1, 0, 1), "team and dish"),
    ("no,yes", (2, 1, 0), "generator"),
  )
  district = district_of(["A,20,"], ["A,Ford,5,road"], ["Shed,A,{flags},9"])
  expect report_on(district, u32(days.0), u32(days.1), u32(days.2))
    .ends_with("  out of {named} days: its camp, Shed at A (0 min), is full\n")
}

test "a missing road is only mentioned if it keeps out a generator that was offered" {
  (flags, kind, days, ending) = each(
    ("no,yes", "footpath", (1, 0), "power, and no road for a generator"),
    ("no,no", "footpath", (1, 0), "power or signal, and no road for a generator"),
    ("no,no", "footpath", (0, 1), "power or signal"),
    ("no,no", "road", (1, 0), "power or signal"),
    ("no,no", "road", (0, 1), "power or signal"),
    ("yes,no", "footpath", (1, 0), "signal"),
  )
  district = district_of(["A,1,"], ["A,Ford,5,{kind}"], ["Shed,A,{flags},9"])
  expect report_on(district, 1, u32(days.0), u32(days.1)).ends_with("has no {ending}\n")
}

test "a name can't add a line to the report, or control the terminal" {
  name = "\"A\n\u{1b}[2J\""
  text = report_on(district_of(["{name},2,"], [], ["{name},{name},yes,yes,1"]), 1)
  expect not text.contains("\u{1b}") and not text.contains("A\n")
}

test "minutes are rounded to the nearest, with a half going up" {
  times: List<Minutes> = [0, 0.49, 0.5, 1.5, 2.5, 31.2, 4294967294.5]
  expect times.map(whole_minutes) == [0, 0, 1, 2, 3, 31, 4294967295]
}

// As floats, Edge's three paths could come to more than 60.
test "a trip that's over the limit is too far, even if it rounds to the limit" {
  district = district_of(
    ["Edge,1,", "Over,1,"],
    ["Town,Ford,16.1,road", "Ford,Mill,32.2,road", "Mill,Edge,11.7,road", "Edge,Over,0.01,road"],
    ["Hall,Town,yes,yes,9"],
  )
  text = report_on(district, 1)
  expect text.contains("Edge          1       60  road to Mill")
  expect text.ends_with(
    "Over            1       1  too far: the nearest usable venue is Hall at Town (just over 60 min)\n"
  )
}

test "the nearer village has the seats, even if both trips show the same minutes" {
  (east, west, waiting) = each(("10.4", "10.2", "East"), ("10.2", "10.4", "West"))
  district = district_of(
    ["East,5,", "West,5,"],
    ["East,Town,{east},road", "West,Town,{west},road"],
    ["Hall,Town,yes,yes,5"],
  )
  expect report_on(district, 1).lines().last() is some(line)
    and line.starts_with(waiting)
    and line.ends_with("the nearest being Hall at Town (10 min)")
}

// How far a trip is from the limit, in hundredths of a minute.
type Margin = Int where -200 <= it <= 200

// The time at the end of a village's reason, and whether it's said to be just over that.
fn time_in_reason(text: Str, village: Str) -> (Int, Bool)? {
  line = try text.lines().first_where(line => line.starts_with(village))
  (figure, _) = (try line.cut('(').1).cut_text(" min)")
  (try figure.trim_prefix("just over ").to_int(), figure.starts_with("just over "))
}

test "a reason's time reads as over the limit just when the village is too far" (
  limit: Few,
  margin: Margin,
) {
  minutes = Minutes(limit) + Minutes.units(each(margin, 0, 1, 49, 50, -50))
  if minutes < 0 { return }

  // Between them, these give every reason that has a time.
  (flags, team_days, town) =
    each(("yes,yes", 0, 0), ("yes,yes", 1, 0), ("yes,yes", 1, 5), ("no,yes", 1, 0))
  district = district_of(
    ["Hill,9,", "Town,{town},yes", "Far,0,"],
    ["Hill,Town,{minutes},road", "Hill,Far,99,road"],
    ["Hall,Town,{flags},5", "Hut,Far,yes,yes,5"],
  )
  limits = Limits { team_days: u32(team_days), max_minutes: Minutes(limit) }
  text = write(make_plan(district, limits, effort: :stop_after(0)))
  (figure, is_just_over) = time_in_reason(text, "Hill") else panic("Hill has people left")
  expect (figure > limit or is_just_over) == text.contains("too far")
  if is_just_over {
    expect figure == limit and 0 < (minutes - Minutes(limit)).units < 50
  }
}
