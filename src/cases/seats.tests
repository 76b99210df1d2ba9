// Who gets a camp's seats.
import server/scenarios { CommandResult }
import ../main { run_on }
import ../samples { sheets_of }

test "a camp seats its own village before people from farther away" with scenarios {
  sheets = sheets_of(
    ["Amba,10,no", "Bela,40,no", "Chanda,80,no", "Dongar,25,no", "Gudari,95,no"],
    [
      "Amba,Bela,60,footpath", "Bela,Chanda,55,footpath", "Chanda,Dongar,20,road",
      "Amba,Gudari,15,footpath",
    ],
    ["School,Amba,yes,yes,100", "School,Gudari,yes,yes,50"],
  )
  stdout = """
    Served: 100 of 250 people
    Team days: 1 of 1, at 1 camp
    Travel limit: 60 min each way

    Camp 1: School at Amba. 1 day, 100 people, up to 100 a day
    Day  Village  People  Minutes  Route
      1  Gudari       90       15  footpath to Amba
      1  Amba         10        0  in the village

    Still unserved: 150 people in 4 villages
    Village  Unserved  Demand  Reason
    Bela           40      40  out of team days: every camp in reach is full, the nearest being School at Amba (60 min)
    Chanda         80      80  too far: the nearest usable venue is School at Amba (115 min)
    Dongar         25      25  too far: the nearest usable venue is School at Amba (135 min)
    Gudari          5      95  out of team days: its camp, School at Amba (15 min), is full

    """
  expect run_on(sheets, "--team-days 1 --max-travel 60") == CommandResult { stdout }
}

test "the nearer people come first at a camp of two days" with scenarios {
  sheets = sheets_of(
    ["Amba,35,no", "Bela,85,no", "Chanda,85,no"],
    ["Amba,Bela,55,footpath", "Bela,Chanda,15,footpath"],
    ["School,Bela,yes,yes,80", "School,Chanda,yes,yes,60"],
  )
  stdout = """
    Served: 160 of 205 people
    Team days: 2 of 2, at 1 camp
    Travel limit: 60 min each way

    Camp 1: School at Bela. 2 days, 160 people, up to 80 a day
    Day  Village  People  Minutes  Route
      1  Bela         80        0  in the village
      2  Bela          5        0  in the village
      2  Chanda       75       15  footpath to Bela

    Still unserved: 45 people in 2 villages
    Village  Unserved  Demand  Reason
    Amba           35      35  out of team days: every camp in reach is full, the nearest being School at Bela (55 min)
    Chanda         10      85  out of team days: its camp, School at Bela (15 min), is full

    """
  expect run_on(sheets, "--team-days 2 --max-travel 60") == CommandResult { stdout }
}

test "the nearer people come first among priority villages" with scenarios {
  sheets = sheets_of(
    ["Amba,70,yes", "Bela,20,yes", "Chanda,25,yes", "Dongar,45,no"],
    ["Amba,Bela,30,road", "Bela,Chanda,50,road", "Chanda,Dongar,35,road"],
    ["School,Amba,yes,yes,60", "School,Bela,yes,yes,70"],
  )
  stdout = """
    Served: 70 of 160 people
    Served from priority villages (*): 70 of 115 people
    Team days: 1 of 1, at 1 camp
    Travel limit: 60 min each way

    Camp 1: School at Bela. 1 day, 70 people, up to 70 a day
    Day  Village  People  Minutes  Route
      1  Amba *       50       30  road to Bela
      1  Bela *       20        0  in the village

    Still unserved: 90 people in 3 villages
    Village   Unserved  Demand  Reason
    Amba *          20      70  out of team days: its camp, School at Bela (30 min), is full
    Chanda *        25      25  out of team days: every camp in reach is full, the nearest being School at Bela (50 min)
    Dongar          45      45  too far: the nearest usable venue is School at Bela (85 min)

    """
  expect run_on(sheets, "--team-days 1 --max-travel 60") == CommandResult { stdout }
}

test "a priority village comes before a nearer one that has no priority" with scenarios {
  sheets = sheets_of(
    ["Amba,50,no", "Bela,40,yes", "Chanda,30,no"],
    ["Amba,Bela,55,footpath", "Amba,Chanda,10,road"],
    ["School,Amba,yes,yes,60"],
  )
  stdout = """
    Served: 60 of 120 people
    Served from priority villages (*): 40 of 40 people
    Team days: 1 of 1, at 1 camp
    Travel limit: 60 min each way

    Camp 1: School at Amba. 1 day, 60 people, up to 60 a day
    Day  Village  People  Minutes  Route
      1  Bela *       40       55  footpath to Amba
      1  Amba         20        0  in the village

    Still unserved: 60 people in 2 villages
    Village  Unserved  Demand  Reason
    Amba           30      50  out of team days: its camp, School at Amba (0 min), is full
    Chanda         30      30  out of team days: every camp in reach is full, the nearest being School at Amba (10 min)

    """
  expect run_on(sheets, "--team-days 1 --max-travel 60") == CommandResult { stdout }
}

test "a village isn't split, even if it's nearer to another camp than that camp's people are"
    with scenarios {
  sheets = sheets_of(
    ["Amba,70,no", "Bela,20,no", "Chanda,40,no"],
    ["Amba,Bela,10,road", "Bela,Chanda,55,footpath"],
    ["School,Amba,yes,yes,60", "School,Bela,yes,yes,50"],
  )
  stdout = """
    Served: 110 of 130 people
    Team days: 2 of 2, at 2 camps
    Travel limit: 60 min each way

    Camp 1: School at Amba. 1 day, 60 people, up to 60 a day
    Day  Village  People  Minutes  Route
      1  Amba         60        0  in the village

    Camp 2: School at Bela. 1 day, 50 people, up to 50 a day
    Day  Village  People  Minutes  Route
      1  Chanda       30       55  footpath to Bela
      1  Bela         20        0  in the village

    Still unserved: 20 people in 2 villages
    Village  Unserved  Demand  Reason
    Amba           10      70  out of team days: its camp, School at Amba (0 min), is full
    Chanda         10      40  out of team days: its camp, School at Bela (55 min), is full

    """
  expect run_on(sheets, "--team-days 2 --max-travel 60") == CommandResult { stdout }
}
