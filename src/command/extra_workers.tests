// What the command proposes with --extra-workers.
import server/scenarios
import /src/main {
  check_on_time, one_week, pace_of_48, summary_of, three_weeks_at_75_percent, week_at_48,
}
import /src/samples { header }

test "one added worker and a move put the order on time" with scenarios {
  operations = """
    {header}
    1,Attach plackets,72,lockstitch,,1
    2,Trim plackets,15,,1,2
    3,Set sleeves,45,overlock,2,2
    4,Hem bottom,40,coverstitch,3,3
    """
  expect summary_of(operations, "{week_at_48} --extra-workers 5") == [
    pace_of_48,
    "Present line: Late. Station 1 is slowest at 72 s. The order is finished on 2027-01-20, 1,200 garments short at shipping.",
    "Proposed line: On time. Station 2 is slowest at 45 s. The order is finished on 2027-01-16.",
    "Add 1 worker to station 1, making 2. Machines for each: lockstitch.",
    "Move Trim plackets (#2, 15 s) from station 2 to station 1.",
  ]
}

test "nobody is added if a move is enough" with scenarios {
  operations = """
    {header}
    1,Attach pocket,30,lockstitch,,1
    2,Sew label,25,lockstitch,1,1
    3,Hem bottom,20,lockstitch,2,2
    """
  expect summary_of(operations, "{week_at_48} --extra-workers 3") == [
    pace_of_48,
    "Present line: Late. Station 1 is slowest at 55 s. The order is finished on 2027-01-18, 459 garments short at shipping.",
    "Proposed line: On time. Station 2 is slowest at 45 s. The order is finished on 2027-01-16.",
    "Move Sew label (#2, 25 s) from station 1 to station 2.",
  ]
}

test "nobody is added if it wouldn't make a late line faster" with scenarios {
  operations = """
    {header}
    1,Attach plackets,72,lockstitch,,1
    2,Close sides,20,overlock,1,2
    3,Sew buttonholes,72,buttonhole,2,3
    """
  expect summary_of(operations, "{week_at_48} --extra-workers 1") == [
    pace_of_48,
    "Present line: Late. Station 1 is slowest at 72 s. The order is finished on 2027-01-20, 1,200 garments short at shipping.",
    "Proposed line: Late. Station 1 is slowest at 72 s. The order is finished on 2027-01-20, 1,200 garments short at shipping.",
    "No moves or swaps were found that lower the tallest stack.",
    "Without further moves, the order needs 2 more workers: 1 at station 1, 1 at station 3.",
  ]
}

test "a line that stays late gets the workers that help, and is told what it lacks" with scenarios {
  operations = """
    {header}
    1,Close sides,50,overlock,,1
    2,Topstitch sides,50,lockstitch,1,1
    3,Hem bottom,50,coverstitch,2,2
    4,Sew beads,150,,3,3
    """
  expect summary_of(operations, "--quantity 4320 {one_week} --extra-workers 4") == [
    "4,320 garments from 2027-01-11 to ship on 2027-01-16: 6 working days of 8 h at 100% efficiency allow 40 s each.",
    "Present line: Late. Station 3 is slowest at 150 s. The order is finished on 2027-02-05, 3,168 garments short at shipping.",
    "Proposed line: Late. Station 1 is slowest at 50 s. The order is finished on 2027-01-19, 864 garments short at shipping.",
    "Add 1 worker to station 1, making 2. Machines for each: lockstitch, overlock.",
    "Add 2 workers to station 3, making 3. Machines for each: none.",
    "No arrangement can keep the pace: 300 s of work needs at least 8 workers.",
    "Without further moves, the order needs 3 more workers: 1 at station 1, 1 at station 2, 1 at station 3.",
  ]
}

test "an operation that's too long even with the extra workers is named" with scenarios {
  operations = """
    {header}
    1,Mark fronts,12,,,1
    2,Set zipper,100,snls,1,2
    3,Trim threads,8,,2,2
    4,Press,20,iron,3,3
    """
  expect summary_of(operations, "{week_at_48} --extra-workers 1") == [
    pace_of_48,
    "Present line: Late. Station 2 is slowest at 108 s. The order is finished on 2027-01-26, 2,000 garments short at shipping.",
    "Proposed line: Late. Station 2 is slowest at 50 s. The order is finished on 2027-01-18, 144 garments short at shipping.",
    "Add 1 worker to station 2, making 2. Machines for each: snls.",
    "Move Trim threads (#3, 8 s) from station 2 to station 3.",
    "No arrangement can keep the pace: Set zipper alone takes 100 s.",
    "Without further moves, the order needs 1 more worker: 1 at station 2.",
  ]
}

test "two added workers go where they make a line of eight operations fastest" with scenarios {
  operations = """
    {header}
    1,Op 1,32,snls,,1
    2,Op 2,63,,1,1
    3,Op 3,16,overlock,2,2
    4,Op 4,70,,1,2
    5,Op 5,72,snls,3,3
    6,Op 6,50,snls,5,4
    7,Op 7,30,snls,4,5
    8,Op 8,56,overlock,7,5
    """
  said = summary_of(operations, "--quantity 5400 {three_weeks_at_75_percent} --extra-workers 2")
  check_on_time(said, added_workers: 2)
  expect said[2].contains(" is slowest at 69 s.")
}
