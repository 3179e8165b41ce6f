// What the command proposes when moves are all that it takes.
import server/scenarios
import /src/main { one_day, pace_of_48, summary_of, three_weeks_at_75_percent, week_at_48 }
import /src/samples { header }

test "five moves put a line of eight operations on time" with scenarios {
  operations = """
    {header}
    1,Press cuffs,30,,,1
    2,Hem pocket,39,snls,,1
    3,Mark fronts,38,,,1
    4,Pair fronts and back,27,,3,2
    5,Overlock hem edge,19,overlock,4,3
    6,Tack shoulder tape,12,snls,4,3
    7,Turn and press yoke,35,,6,3
    8,Trim and check,25,,7,3
    """
  options = "--quantity 4500 {three_weeks_at_75_percent}{each("", " --extra-workers 1")}"
  expect summary_of(operations, options) == [
    "4,500 garments from 2027-01-11 to ship on 2027-01-30: 18 working days of 8 h at 75% efficiency allow 86.4 s each.",
    "Present line: Late. Station 1 is slowest at 107 s. The order is finished on 2027-02-05, 867 garments short at shipping.",
    "Proposed line: On time. Station 3 is slowest at 83 s. The order is finished on 2027-01-30.",
    "Move Press cuffs (#1, 30 s) from station 1 to station 2.",
    "Move Hem pocket (#2, 39 s) from station 1 to station 3.",
    "Move Pair fronts and back (#4, 27 s) from station 2 to station 1.",
    "Move Tack shoulder tape (#6, 12 s) from station 3 to station 1.",
    "Move Turn and press yoke (#7, 35 s) from station 3 to station 2.",
  ]
}

test "a station with two workers is judged by its time, and can take more work" with scenarios {
  operations = """
    {header}
    1,Hem cuffs,30,lockstitch,,1
    2,Attach cuffs,72,lockstitch,1,2
    3,Sew care label,12,lockstitch,2,3
    4,Hem bottom,40,coverstitch,3,3
    """
  stations =
    "station,machines,Workers\n1,lockstitch,1\n2,lockstitch,2\n3,lockstitch; coverstitch,\n"
  expect summary_of(operations, week_at_48, stations) == [
    pace_of_48,
    "Present line: Late. Station 3 is slowest at 52 s. The order is finished on 2027-01-18, 277 garments short at shipping.",
    "Proposed line: On time. Station 2 is slowest at 42 s. The order is finished on 2027-01-16.",
    "Move Sew care label (#3, 12 s) from station 3 to station 2.",
  ]
}

test "three workers who share 100 s are exactly at a pace of a third of that" with scenarios {
  operations = "{header}\n1,Close sides,33.33,overlock,,1\n2,Set zipper,100,lockstitch,1,2"
  stations = "station,machines,workers\n1,overlock,1\n2,lockstitch,3\n"
  expect summary_of(operations, "--quantity 864 {one_day}", stations) == [
    "864 garments from 2027-01-11 to ship on 2027-01-11: 1 working day of 8 h at 100% efficiency allow 33.33 s each.",
    "Present line: On time. Station 2 is slowest at 33.33 s. The order is finished on 2027-01-11.",
    "Proposed line: On time. Station 2 is slowest at 33.33 s. The order is finished on 2027-01-11.",
    "No moves or swaps were found that lower the tallest stack.",
  ]
}
