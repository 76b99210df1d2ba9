// Hiring generators and dishes.
import server/scenarios { CommandResult }
import ../main { run_on }
import ../samples { sheets_of }

test "hires a generator and a dish for the venues that lack them" with scenarios {
  sheets = sheets_of(
    ["Amba,70,no", "Bela,45,no", "Kusumi,55,yes", "Dongar,20,no"],
    ["Amba,Bela,80,road", "Bela,Kusumi,90,footpath", "Kusumi,Dongar,30,footpath"],
    ["School,Amba,yes,yes,80", "Temple Hall,Bela,no,yes,50", "Anganwadi,Kusumi,yes,no,40"],
  )
  stdout = """
    Served: 190 of 190 people
    Served from priority villages (*): 55 of 55 people
    Team days: 4 of 5, at 3 camps
    Generator days: 1 of 2
    Dish days: 2 of 2
    Travel limit: 60 min each way

    Camp 1: School at Amba. 1 day, 70 people, up to 80 a day
    Day  Village  People  Minutes  Route
      1  Amba         70        0  in the village

    Camp 2: Temple Hall at Bela. 1 day, 45 people, up to 50 a day, with a generator
    Day  Village  People  Minutes  Route
      1  Bela         45        0  in the village

    Camp 3: Anganwadi at Kusumi. 2 days, 75 people, up to 40 a day, with a dish
    Day  Village   People  Minutes  Route
      1  Kusumi *      40        0  in the village
      2  Kusumi *      15        0  in the village
      2  Dongar        20       30  footpath to Kusumi

    Still unserved: nobody

    """
  options = "--team-days 5 --max-travel 60 --generator-days 2 --dish-days 2"
  expect run_on(sheets, options) == CommandResult { stdout }
}

test "with both hired budgets at 0, it hires nothing" with scenarios {
  sheets = sheets_of(
    ["Amba,70,no", "Bela,45,no", "Kusumi,55,yes", "Dongar,20,no"],
    ["Amba,Bela,80,road", "Bela,Kusumi,90,footpath", "Kusumi,Dongar,30,footpath"],
    ["School,Amba,yes,yes,80", "Temple Hall,Bela,no,yes,50", "Anganwadi,Kusumi,yes,no,40"],
  )
  stdout = """
    Served: 70 of 190 people
    Served from priority villages (*): 0 of 55 people
    Team days: 1 of 5, at 1 camp
    Travel limit: 60 min each way

    Camp 1: School at Amba. 1 day, 70 people, up to 80 a day
    Day  Village  People  Minutes  Route
      1  Amba         70        0  in the village

    Still unserved: 120 people in 3 villages
    Village   Unserved  Demand  Reason
    Kusumi *        55      55  no usable venue in reach: Anganwadi at Kusumi (0 min) has no signal
    Bela            45      45  no usable venue in reach: Temple Hall at Bela (0 min) has no power
    Dongar          20      20  no usable venue in reach: Anganwadi at Kusumi (30 min) has no signal

    """
  options = "--team-days 5 --max-travel 60 --generator-days 0 --dish-days 0"
  expect run_on(sheets, options) == CommandResult { stdout }
}

test "a priority village has the last generator day, and others still get team days"
    with scenarios {
  sheets = sheets_of(
    ["Amba,70,no", "Bela,90,no", "Jhirpani,12,yes"],
    ["Amba,Bela,80,road", "Amba,Jhirpani,100,road"],
    ["School,Amba,yes,yes,80", "Temple Hall,Bela,no,yes,100", "Anganwadi,Jhirpani,no,yes,40"],
  )
  stdout = """
    Served: 82 of 172 people
    Served from priority villages (*): 12 of 12 people
    Team days: 2 of 4, at 2 camps
    Generator days: 1 of 1
    Travel limit: 60 min each way

    Camp 1: School at Amba. 1 day, 70 people, up to 80 a day
    Day  Village  People  Minutes  Route
      1  Amba         70        0  in the village

    Camp 2: Anganwadi at Jhirpani. 1 day, 12 people, up to 40 a day, with a generator
    Day  Village     People  Minutes  Route
      1  Jhirpani *      12        0  in the village

    Still unserved: 90 people in 1 village
    Village  Unserved  Demand  Reason
    Bela           90      90  out of generator days: it could use Temple Hall at Bela (0 min)

    """
  options = "--team-days 4 --max-travel 60 --generator-days 1"
  expect run_on(sheets, options) == CommandResult { stdout }
}

test "a generator only goes where there's a road, and a dish goes anywhere" with scenarios {
  sheets = sheets_of(
    ["Amba,30,no", "Bela,25,yes", "Kusumi,35,no", "Dongar,20,no", "Nuagaon,15,no"],
    [
      "Amba,Bela,80,footpath", "Amba,Kusumi,90,footpath", "Amba,Dongar,95,footpath",
      "Kusumi,Nuagaon,70,footpath", "Amba,Ford,20,road", "Ford,Bela,65,footpath",
    ],
    [
      "School,Amba,no,yes,50",
      "Temple Hall,Bela,no,yes,50",
      "Anganwadi,Kusumi,yes,no,40",
      "Shed,Dongar,no,no,40",
    ],
  )
  stdout = """
    Served: 65 of 125 people
    Served from priority villages (*): 0 of 25 people
    Team days: 2 of 4, at 2 camps
    Generator days: 1 of 3
    Dish days: 1 of 3
    Travel limit: 60 min each way

    Camp 1: School at Amba. 1 day, 30 people, up to 50 a day, with a generator
    Day  Village  People  Minutes  Route
      1  Amba         30        0  in the village

    Camp 2: Anganwadi at Kusumi. 1 day, 35 people, up to 40 a day, with a dish
    Day  Village  People  Minutes  Route
      1  Kusumi       35        0  in the village

    Still unserved: 60 people in 3 villages
    Village  Unserved  Demand  Reason
    Bela *         25      25  no usable venue in reach: Temple Hall at Bela (0 min) has no power, and no road for a generator
    Dongar         20      20  no usable venue in reach: Shed at Dongar (0 min) has no power or signal, and no road for a generator
    Nuagaon        15      15  too far: the nearest usable venue is Anganwadi at Kusumi (70 min)

    """
  options = "--team-days 4 --max-travel 60 --generator-days 3 --dish-days 3"
  expect run_on(sheets, options) == CommandResult { stdout }
}

test "a reason names the hired budgets that are out" with scenarios {
  sheets = sheets_of(
    ["Amba,50,no", "Bela,45,no", "Gudari,20,no", "Tikiri,10,no", "Nuagaon,8,no"],
    [
      "Amba,Bela,20,road", "Amba,Gudari,40,footpath", "Amba,Tikiri,120,footpath",
      "Tikiri,Nuagaon,100,footpath",
    ],
    ["School,Amba,no,no,40", "Health Centre,Tikiri,yes,no,30"],
  )
  stdout = """
    Served: 80 of 133 people
    Team days: 2 of 3, at 1 camp
    Generator days: 2 of 2
    Dish days: 2 of 2
    Travel limit: 60 min each way

    Camp 1: School at Amba. 2 days, 80 people, up to 40 a day, with a generator and a dish
    Day  Village  People  Minutes  Route
      1  Amba         40        0  in the village
      2  Amba         10        0  in the village
      2  Bela         30       20  road to Amba

    Still unserved: 53 people in 4 villages
    Village  Unserved  Demand  Reason
    Bela           15      45  out of generator and dish days: its camp, School at Amba (20 min), is full
    Gudari         20      20  out of generator and dish days: every camp in reach is full, the nearest being School at Amba (40 min)
    Tikiri         10      10  out of dish days: it could use Health Centre at Tikiri (0 min)
    Nuagaon         8       8  too far: the nearest usable venue is Health Centre at Tikiri (100 min)

    """
  options = "--team-days 3 --max-travel 60 --generator-days 2 --dish-days 2"
  expect run_on(sheets, options) == CommandResult { stdout }
}

test "it hires to save a team day, but not a walk" with scenarios {
  sheets = sheets_of(
    ["Amba,40,no", "Bela,30,no", "Gudari,60,no", "Tikiri,35,no"],
    ["Amba,Bela,45,road", "Amba,Gudari,150,road", "Gudari,Tikiri,25,footpath"],
    [
      "School,Amba,no,yes,100",
      "Panchayat Office,Bela,yes,yes,100",
      "Anganwadi,Gudari,yes,yes,50",
      "High School,Tikiri,yes,no,100",
    ],
  )
  stdout = """
    Served: 165 of 165 people
    Team days: 2 of 4, at 2 camps
    Generator days: 0 of 1
    Dish days: 1 of 1
    Travel limit: 60 min each way

    Camp 1: Panchayat Office at Bela. 1 day, 70 people, up to 100 a day
    Day  Village  People  Minutes  Route
      1  Amba         40       45  road to Bela
      1  Bela         30        0  in the village

    Camp 2: High School at Tikiri. 1 day, 95 people, up to 100 a day, with a dish
    Day  Village  People  Minutes  Route
      1  Gudari       60       25  footpath to Tikiri
      1  Tikiri       35        0  in the village

    Still unserved: nobody

    """
  options = "--team-days 4 --max-travel 60 --generator-days 1 --dish-days 1"
  expect run_on(sheets, options) == CommandResult { stdout }
}

test "a priority village walks, so that another can have the generator" with scenarios {
  sheets = sheets_of(
    [
      "Amba,40,yes", "Bela,15,no", "Jhirpani,30,yes", "Gudari,60,no", "Tikiri,25,no",
      "Dongar,18,no",
    ],
    [
      "Amba,Bela,50,footpath", "Amba,Jhirpani,130,road", "Jhirpani,Gudari,90,road",
      "Gudari,Tikiri,100,footpath", "Tikiri,Dongar,110,road",
    ],
    [
      "School,Amba,no,yes,60",
      "Panchayat Office,Bela,yes,yes,50",
      "Anganwadi,Jhirpani,no,no,40",
      "Temple Hall,Gudari,no,no,80",
      "Health Centre,Tikiri,yes,yes,40",
      "Shed,Dongar,yes,no,30",
    ],
  )
  stdout = """
    Served: 80 of 188 people
    Served from priority villages (*): 70 of 70 people
    Team days: 2 of 2, at 2 camps
    Generator days: 1 of 1
    Dish days: 1 of 1
    Travel limit: 60 min each way

    Camp 1: Panchayat Office at Bela. 1 day, 50 people, up to 50 a day
    Day  Village  People  Minutes  Route
      1  Amba *       40       50  footpath to Bela
      1  Bela         10        0  in the village

    Camp 2: Anganwadi at Jhirpani. 1 day, 30 people, up to 40 a day, with a generator and a dish
    Day  Village     People  Minutes  Route
      1  Jhirpani *      30        0  in the village

    Still unserved: 108 people in 4 villages
    Village  Unserved  Demand  Reason
    Bela            5      15  out of team days: its camp, Panchayat Office at Bela (0 min), is full
    Gudari         60      60  out of team, generator and dish days: it could use Temple Hall at Gudari (0 min)
    Tikiri         25      25  out of team days: it could use Health Centre at Tikiri (0 min)
    Dongar         18      18  out of team and dish days: it could use Shed at Dongar (0 min)

    """
  options = "--team-days 2 --max-travel 60 --generator-days 1 --dish-days 1"
  expect run_on(sheets, options) == CommandResult { stdout }
}

test "a priority village goes where the hired days serve more of it" with scenarios {
  sheets = sheets_of(
    ["Hill,250,yes", "Town,40,yes"],
    ["Hill,Ford,40,road", "Town,Ford,30,road"],
    ["Shed,Hill,no,yes,100", "Hall,Ford,yes,no,90"],
  )
  stdout = """
    Served: 270 of 290 people
    Served from priority villages (*): 270 of 290 people
    Team days: 3 of 3, at 1 camp
    Generator days: 0 of 2
    Dish days: 3 of 3
    Travel limit: 60 min each way

    Camp 1: Hall at Ford. 3 days, 270 people, up to 90 a day, with a dish
    Day  Village  People  Minutes  Route
      1  Hill *       90       40  road to Ford
      2  Hill *       90       40  road to Ford
      3  Hill *       50       40  road to Ford
      3  Town *       40       30  road to Ford

    Still unserved: 20 people in 1 village
    Village  Unserved  Demand  Reason
    Hill *         20     250  out of team and dish days: its camp, Hall at Ford (40 min), is full

    """
  options = "--team-days 3 --max-travel 60 --generator-days 2 --dish-days 3"
  expect run_on(sheets, options) == CommandResult { stdout }
}
