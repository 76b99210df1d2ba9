// Who gets the team days and the seats.
import server/scenarios { CommandResult }
import ../main { run_on }
import ../samples { sheets_of }

test "a camp seats its own village before people from farther away" with scenarios {
  sheets = sheets_of(
    ["Amba,10,no", "Bela,40,no", "Chanda,80,no", "Dongar,25,no", "Gudari,95,no"],
    [
      "Amba,Bela,60,footpath", "Bela,Chanda,55,footpath", "Chanda,Dongar,20,road",
      "Amba,Gudari,15,footpath",
    ],
    ["School,Amba,yes,yes,100", "School,Gudari,yes,yes,50"],
  )
  stdout = """
    Served: 100 of 250 people
    Team days: 1 of 1, at 1 camp
    Travel limit: 60 min each way

    Camp 1: School at Amba. 1 day, 100 people, up to 100 a day
    Day  Village  People  Minutes  Route
      1  Gudari       90       15  footpath to Amba
      1  Amba         10        0  in the village

    Still unserved: 150 people in 4 villages
    Village  Unserved  Demand  Reason
    Bela           40      40  out of team days: every camp in reach is full, the nearest being School at Amba (60 min)
    Chanda         80      80  too far: the nearest usable venue is School at Amba (115 min)
    Dongar         25      25  too far: the nearest usable venue is School at Amba (135 min)
    Gudari          5      95  out of team days: its camp, School at Amba (15 min), is full

    """
  expect run_on(sheets, "--team-days 1 --max-travel 60") == CommandResult { stdout }
}

test "the nearer people come first at a camp of two days" with scenarios {
  sheets = sheets_of(
    ["Amba,35,no", "Bela,85,no", "Chanda,85,no"],
    ["Amba,Bela,55,footpath", "Bela,Chanda,15,footpath"],
    ["School,Bela,yes,yes,80", "School,Chanda,yes,yes,60"],
  )
  stdout = """
    Served: 160 of 205 people
    Team days: 2 of 2, at 1 camp
    Travel limit: 60 min each way

    Camp 1: School at Bela. 2 days, 160 people, up to 80 a day
    Day  Village  People  Minutes  Route
      1  Bela         80        0  in the village
      2  Bela          5        0  in the village
      2  Chanda       75       15  footpath to Bela

    Still unserved: 45 people in 2 villages
    Village  Unserved  Demand  Reason
    Amba           35      35  out of team days: every camp in reach is full, the nearest being School at Bela (55 min)
    Chanda         10      85  out of team days: its camp, School at Bela (15 min), is full

    """
  expect run_on(sheets, "--team-days 2 --max-travel 60") == CommandResult { stdout }
}

test "the nearer people come first among priority villages" with scenarios {
  sheets = sheets_of(
    ["Amba,70,yes", "Bela,20,yes", "Chanda,25,yes", "Dongar,45,no"],
    ["Amba,Bela,30,road", "Bela,Chanda,50,road", "Chanda,Dongar,35,road"],
    ["School,Amba,yes,yes,60", "School,Bela,yes,yes,70"],
  )
  stdout = """
    Served: 70 of 160 people
    Served from priority villages (*): 70 of 115 people
    Team days: 1 of 1, at 1 camp
    Travel limit: 60 min each way

    Camp 1: School at Bela. 1 day, 70 people, up to 70 a day
    Day  Village  People  Minutes  Route
      1  Amba *       50       30  road to Bela
      1  Bela *       20        0  in the village

    Still unserved: 90 people in 3 villages
    Village   Unserved  Demand  Reason
    Amba *          20      70  out of team days: its camp, School at Bela (30 min), is full
    Chanda *        25      25  out of team days: every camp in reach is full, the nearest being School at Bela (50 min)
    Dongar          45      45  too far: the nearest usable venue is School at Bela (85 min)

    """
  expect run_on(sheets, "--team-days 1 --max-travel 60") == CommandResult { stdout }
}

test "a priority village comes before a nearer one that has no priority" with scenarios {
  sheets = sheets_of(
    ["Amba,50,no", "Bela,40,yes", "Chanda,30,no"],
    ["Amba,Bela,55,footpath", "Amba,Chanda,10,road"],
    ["School,Amba,yes,yes,60"],
  )
  stdout = """
    Served: 60 of 120 people
    Served from priority villages (*): 40 of 40 people
    Team days: 1 of 1, at 1 camp
    Travel limit: 60 min each way

    Camp 1: School at Amba. 1 day, 60 people, up to 60 a day
    Day  Village  People  Minutes  Route
      1  Bela *       40       55  footpath to Amba
      1  Amba         20        0  in the village

    Still unserved: 60 people in 2 villages
    Village  Unserved  Demand  Reason
    Amba           30      50  out of team days: its camp, School at Amba (0 min), is full
    Chanda         30      30  out of team days: every camp in reach is full, the nearest being School at Amba (10 min)

    """
  expect run_on(sheets, "--team-days 1 --max-travel 60") == CommandResult { stdout }
}

test "a village isn't split, even if it's nearer to another camp than that camp's people are"
    with scenarios {
  sheets = sheets_of(
    ["Amba,70,no", "Bela,20,no", "Chanda,40,no"],
    ["Amba,Bela,10,road", "Bela,Chanda,55,footpath"],
    ["School,Amba,yes,yes,60", "School,Bela,yes,yes,50"],
  )
  stdout = """
    Served: 110 of 130 people
    Team days: 2 of 2, at 2 camps
    Travel limit: 60 min each way

    Camp 1: School at Amba. 1 day, 60 people, up to 60 a day
    Day  Village  People  Minutes  Route
      1  Amba         60        0  in the village

    Camp 2: School at Bela. 1 day, 50 people, up to 50 a day
    Day  Village  People  Minutes  Route
      1  Chanda       30       55  footpath to Bela
      1  Bela         20        0  in the village

    Still unserved: 20 people in 2 villages
    Village  Unserved  Demand  Reason
    Amba           10      70  out of team days: its camp, School at Amba (0 min), is full
    Chanda         10      40  out of team days: its camp, School at Bela (55 min), is full

    """
  expect run_on(sheets, "--team-days 2 --max-travel 60") == CommandResult { stdout }
}

test "a priority village that's served in part doesn't move to a camp that would seat fewer of it"
    with scenarios {
  sheets = sheets_of(
    ["Hill,80,yes", "Town,35,yes", "Port,20,no"],
    ["Hill,Ford,30,road", "Town,Ford,25,road", "Ford,Port,45,road"],
    ["School,Hill,yes,yes,70", "Hall,Ford,yes,yes,50"],
  )
  stdout = """
    Served: 120 of 135 people
    Served from priority villages (*): 105 of 115 people
    Team days: 2 of 2, at 2 camps
    Travel limit: 45 min each way

    Camp 1: School at Hill. 1 day, 70 people, up to 70 a day
    Day  Village  People  Minutes  Route
      1  Hill *       70        0  in the village

    Camp 2: Hall at Ford. 1 day, 50 people, up to 50 a day
    Day  Village  People  Minutes  Route
      1  Town *       35       25  road to Ford
      1  Port         15       45  road to Ford

    Still unserved: 15 people in 2 villages
    Village  Unserved  Demand  Reason
    Hill *         10      80  out of team days: its camp, School at Hill (0 min), is full
    Port            5      20  out of team days: its camp, Hall at Ford (45 min), is full

    """
  expect run_on(sheets, "--team-days 2 --max-travel 45") == CommandResult { stdout }
}

test "one priority person has the only team day, though it could serve 1,500 others"
    with scenarios {
  sheets = sheets_of(
    ["Town,1500,no", "Hill,1,yes"],
    ["Town,Hill,200,footpath"],
    ["College,Town,yes,yes,1500", "Hut,Hill,yes,yes,10"],
  )
  stdout = """
    Served: 1 of 1,501 people
    Served from priority villages (*): 1 of 1 person
    Team days: 1 of 1, at 1 camp
    Travel limit: 60 min each way

    Camp 1: Hut at Hill. 1 day, 1 person, up to 10 a day
    Day  Village  People  Minutes  Route
      1  Hill *        1        0  in the village

    Still unserved: 1,500 people in 1 village
    Village  Unserved  Demand  Reason
    Town         1500    1500  out of team days: it could use College at Town (0 min)

    """
  expect run_on(sheets, "--team-days 1 --max-travel 60") == CommandResult { stdout }
}

test "with no team days, everyone is listed with the venue that they could use" with scenarios {
  sheets =
    sheets_of(["Amba,40,no", "Bela,25,yes"], ["Amba,Bela,20,road"], ["School,Amba,yes,yes,80"])
  stdout = """
    Served: 0 of 65 people
    Served from priority villages (*): 0 of 25 people
    Team days: 0 of 0, at 0 camps
    Travel limit: 60 min each way

    Still unserved: 65 people in 2 villages
    Village  Unserved  Demand  Reason
    Bela *         25      25  out of team days: it could use School at Amba (20 min)
    Amba           40      40  out of team days: it could use School at Amba (0 min)

    """
  expect run_on(sheets, "--team-days 0 --max-travel 60") == CommandResult { stdout }
}

test "a camp may stand at a junction, and a route may pass a village with no demand"
    with scenarios {
  sheets = sheets_of(
    ["Amba,70,no", "Bela,65,no", "Chanda,60,no", "Dongar,0,no", "Tikiri,25,no"],
    [
      "Amba,Market,10,road", "Bela,Market,25,footpath", "Chanda,Dongar,30,footpath",
      "Dongar,Market,30,road", "Market,Tikiri,140,road",
    ],
    ["Hall,Tikiri,yes,yes,40", "Hall,Market,yes,yes,100"],
  )
  stdout = """
    Served: 220 of 220 people
    Team days: 3 of 4, at 2 camps
    Travel limit: 60 min each way

    Camp 1: Hall at Tikiri. 1 day, 25 people, up to 40 a day
    Day  Village  People  Minutes  Route
      1  Tikiri       25        0  in the village

    Camp 2: Hall at Market. 2 days, 195 people, up to 100 a day
    Day  Village  People  Minutes  Route
      1  Amba         70       10  road to Market
      1  Bela         30       25  footpath to Market
      2  Bela         35       25  footpath to Market
      2  Chanda       60       60  footpath to Dongar, road to Market

    Still unserved: nobody

    """
  expect run_on(sheets, "--team-days 4 --max-travel 60") == CommandResult { stdout }
}
