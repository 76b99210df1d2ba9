// How the times of paths are added up, held to the limit and shown.
import server/scenarios { CommandResult }
import ../main { run_on }
import ../samples { sheets_of }

// ## Times with decimals

test "path times may have decimals, and the report shows whole minutes" with scenarios {
  sheets = sheets_of(
    ["Ambapani,40,no", "Bhalupada,25,yes", "Chandpur,15,no", "Dongar,10,no", "Gudari,5,no"],
    [
      "Bhalupada,Ambapani,12.5,footpath", "Chandpur,Ambapani,7.25,road",
      "Dongar,Ambapani,30.0,footpath", "Gudari,Ambapani,18,road",
    ],
    ["School,Ambapani,yes,yes,100"],
  )
  stdout = """
    Served: 95 of 95 people
    Served from priority villages (*): 25 of 25 people
    Team days: 1 of 1, at 1 camp
    Travel limit: 60 min each way

    Camp 1: School at Ambapani. 1 day, 95 people, up to 100 a day
    Day  Village      People  Minutes  Route
      1  Ambapani         40        0  in the village
      1  Bhalupada *      25       13  footpath to Ambapani
      1  Chandpur         15        7  road to Ambapani
      1  Dongar           10       30  footpath to Ambapani
      1  Gudari            5       18  road to Ambapani

    Still unserved: nobody

    """
  expect run_on(sheets, "--team-days 1 --max-travel 60") == CommandResult { stdout }
}

test "a trip's paths are added up before it's rounded" with scenarios {
  sheets = sheets_of(
    ["Ambapani,40,no", "Bhalupada,25,no", "Chandpur,15,no", "Dongar,10,no", "Gudari,5,no"],
    [
      "Bhalupada,Ford,10.4,footpath", "Ford,Bridge,10.4,footpath", "Bridge,Ambapani,10.4,road",
      "Chandpur,Crossing,5.5,footpath", "Crossing,Ambapani,5.50,road",
      "Dongar,Crossing,3.99,footpath", "Gudari,Ambapani,0.05,footpath",
    ],
    ["School,Ambapani,yes,yes,100"],
  )
  stdout = """
    Served: 95 of 95 people
    Team days: 1 of 1, at 1 camp
    Travel limit: 60 min each way

    Camp 1: School at Ambapani. 1 day, 95 people, up to 100 a day
    Day  Village    People  Minutes  Route
      1  Ambapani       40        0  in the village
      1  Bhalupada      25       31  footpath to Ford, footpath to Bridge, road to Ambapani
      1  Chandpur       15       11  footpath to Crossing, road to Ambapani
      1  Dongar         10        9  footpath to Crossing, road to Ambapani
      1  Gudari          5        0  footpath to Ambapani

    Still unserved: nobody

    """
  expect run_on(sheets, "--team-days 1 --max-travel 60") == CommandResult { stdout }
}

test "of two routes, the quicker is the one with the smaller total before rounding" with scenarios {
  sheets = sheets_of(
    ["Ambapani,40,no", "Bhalupada,25,no"],
    [
      "Bhalupada,Ambapani,23.4,footpath", "Bhalupada,Ford,7.5,footpath", "Ford,Bridge,7.5,road",
      "Bridge,Ambapani,7.5,road",
    ],
    ["School,Ambapani,yes,yes,100"],
  )
  stdout = """
    Served: 65 of 65 people
    Team days: 1 of 1, at 1 camp
    Travel limit: 45 min each way

    Camp 1: School at Ambapani. 1 day, 65 people, up to 100 a day
    Day  Village    People  Minutes  Route
      1  Ambapani       40        0  in the village
      1  Bhalupada      25       23  footpath to Ford, road to Bridge, road to Ambapani

    Still unserved: nobody

    """
  expect run_on(sheets, "--team-days 1 --max-travel 45") == CommandResult { stdout }
}

test "the minutes in every reason are rounded" with scenarios {
  sheets = sheets_of(
    [
      "Ambapani,30,no", "Bhalupada,25,no", "Chandpur,15,no", "Dongar,10,no", "Gudari,12,no",
      "Kusumi,8,no",
    ],
    [
      "Bhalupada,Ambapani,20.75,footpath", "Chandpur,Ambapani,33.3,footpath",
      "Dongar,Ambapani,75.5,footpath", "Gudari,Hilltop,14.25,footpath",
      "Hilltop,Ambapani,90.1,footpath", "Kusumi,Market,9.5,road", "Market,Ambapani,120,road",
    ],
    ["School,Ambapani,yes,no,50", "Anganwadi,Hilltop,no,yes,40", "Hall,Market,yes,yes,40"],
  )
  stdout = """
    Served: 50 of 100 people
    Team days: 1 of 1, at 1 camp
    Generator days: 0 of 1
    Dish days: 1 of 1
    Travel limit: 60 min each way

    Camp 1: School at Ambapani. 1 day, 50 people, up to 50 a day, with a dish
    Day  Village    People  Minutes  Route
      1  Ambapani       30        0  in the village
      1  Bhalupada      20       21  footpath to Ambapani

    Still unserved: 50 people in 5 villages
    Village    Unserved  Demand  Reason
    Bhalupada         5      25  out of team and dish days: its camp, School at Ambapani (21 min), is full
    Chandpur         15      15  out of team and dish days: every camp in reach is full, the nearest being School at Ambapani (33 min)
    Dongar           10      10  too far: the nearest usable venue is School at Ambapani (76 min)
    Gudari           12      12  no usable venue in reach: Anganwadi at Hilltop (14 min) has no power, and no road for a generator
    Kusumi            8       8  out of team days: it could use Hall at Market (10 min)

    """
  options = "--team-days 1 --max-travel 60 --generator-days 1 --dish-days 1"
  expect run_on(sheets, options) == CommandResult { stdout }
}

test "the longest times may have decimals too" with scenarios {
  sheets = sheets_of(
    ["Ambapani,40,no", "Bhalupada,25,no", "Chandpur,15,no"],
    ["Bhalupada,Ambapani,4294967293.5,road", "Chandpur,Bhalupada,4294967295.00,road"],
    ["School,Ambapani,yes,yes,100"],
  )
  stdout = """
    Served: 65 of 80 people
    Team days: 1 of 1, at 1 camp
    Travel limit: 4294967295 min each way

    Camp 1: School at Ambapani. 1 day, 65 people, up to 100 a day
    Day  Village    People     Minutes  Route
      1  Ambapani       40           0  in the village
      1  Bhalupada      25  4294967294  road to Ambapani

    Still unserved: 15 people in 1 village
    Village   Unserved  Demand  Reason
    Chandpur        15      15  too far: the nearest usable venue is School at Ambapani (8589934589 min)

    """
  expect run_on(sheets, "--team-days 1 --max-travel 4294967295") == CommandResult { stdout }
}

// ## Trips just over the limit

test "a trip that's over the limit but rounds to it is just over" with scenarios {
  sheets = sheets_of(
    ["Amba,10,no", "Bela,12,yes", "Chanda,14,no", "Dongar,16,no", "Gudari,18,no", "Town,30,no"],
    [
      "Amba,Town,60,road", "Bela,Town,60.01,road", "Chanda,Ford,30.25,footpath",
      "Ford,Town,30.24,road", "Dongar,Town,60.5,road", "Gudari,Town,61.4,road",
    ],
    ["Hall,Town,yes,yes,100"],
  )
  stdout = """
    Served: 40 of 100 people
    Served from priority villages (*): 0 of 12 people
    Team days: 1 of 1, at 1 camp
    Travel limit: 60 min each way

    Camp 1: Hall at Town. 1 day, 40 people, up to 100 a day
    Day  Village  People  Minutes  Route
      1  Town         30        0  in the village
      1  Amba         10       60  road to Town

    Still unserved: 60 people in 4 villages
    Village  Unserved  Demand  Reason
    Bela *         12      12  too far: the nearest usable venue is Hall at Town (just over 60 min)
    Chanda         14      14  too far: the nearest usable venue is Hall at Town (just over 60 min)
    Dongar         16      16  too far: the nearest usable venue is Hall at Town (61 min)
    Gudari         18      18  too far: the nearest usable venue is Hall at Town (61 min)

    """
  expect run_on(sheets, "--team-days 1 --max-travel 60") == CommandResult { stdout }
}

test "a trip that's within the limit and rounds to it shows as the limit" with scenarios {
  sheets = sheets_of(
    ["Hill,40,no", "Town,70,no", "Amba,9,no"],
    ["Hill,Town,44.6,footpath", "Amba,Town,45.4,footpath"],
    ["Hall,Town,yes,yes,100"],
  )
  stdout = """
    Served: 100 of 119 people
    Team days: 1 of 1, at 1 camp
    Travel limit: 45 min each way

    Camp 1: Hall at Town. 1 day, 100 people, up to 100 a day
    Day  Village  People  Minutes  Route
      1  Town         70        0  in the village
      1  Hill         30       45  footpath to Town

    Still unserved: 19 people in 2 villages
    Village  Unserved  Demand  Reason
    Hill           10      40  out of team days: its camp, Hall at Town (45 min), is full
    Amba            9       9  too far: the nearest usable venue is Hall at Town (just over 45 min)

    """
  expect run_on(sheets, "--team-days 1 --max-travel 45") == CommandResult { stdout }
}

// ## Paths listed each way

test "a village isn't sent down a path whose climb home is over the limit" with scenarios {
  sheets = sheets_of(
    ["Hill,40,yes", "Town,30,no"],
    ["Hill,Town,40,footpath", "Town,Hill,110,footpath"],
    ["Hall,Town,yes,yes,100"],
  )
  stdout = """
    Served: 30 of 70 people
    Served from priority villages (*): 0 of 40 people
    Team days: 1 of 3, at 1 camp
    Travel limit: 60 min each way

    Camp 1: Hall at Town. 1 day, 30 people, up to 100 a day
    Day  Village  People  Minutes  Route
      1  Town         30        0  in the village

    Still unserved: 40 people in 1 village
    Village  Unserved  Demand  Reason
    Hill *         40      40  too far: the nearest usable venue is Hall at Town (110 min)

    """
  expect run_on(sheets, "--team-days 3 --max-travel 60") == CommandResult { stdout }
}

test "only rows of one kind that go both ways are one path" with scenarios {
  sheets = sheets_of(
    ["Amba,10,no", "Bela,12,no", "Chanda,14,no", "Dongar,16,no", "Town,30,no"],
    [
      "Amba,Town,45.5,footpath", "Town,Amba,25,footpath", "Bela,Town,20,road",
      "Town,Bela,90,footpath", "Chanda,Town,80,footpath", "Chanda,Town,35,footpath",
      "Dongar,Town,95,footpath", "Dongar,Town,40,footpath", "Town,Dongar,50,footpath",
      "Town,Dongar,100,footpath",
    ],
    ["Hall,Town,yes,yes,100"],
  )
  stdout = """
    Served: 82 of 82 people
    Team days: 1 of 1, at 1 camp
    Travel limit: 60 min each way

    Camp 1: Hall at Town. 1 day, 82 people, up to 100 a day
    Day  Village  People  Minutes  Route
      1  Town         30        0  in the village
      1  Dongar       16       50  footpath to Town
      1  Chanda       14       35  footpath to Town
      1  Bela         12       20  road to Town
      1  Amba         10       46  footpath to Town

    Still unserved: nobody

    """
  expect run_on(sheets, "--team-days 1 --max-travel 60") == CommandResult { stdout }
}
