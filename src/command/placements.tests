// What the command proposes with --place, and which placements it refuses.
import server/scenarios
import /src/main { check_refusal, one_day, pace_of_48, summary_of, week_at_48 }
import /src/samples { header }

const cuffs_and_pocket = """
  {header}
  1,Hem cuffs,28,lockstitch,,10
  2,Attach pocket,32,lockstitch,,20
  3,Hem button stand,12,lockstitch,,20
  4,Sew care label,9,lockstitch,,20
  5,Close sides,38,overlock,1 2 3 4,30
  """

const late_at_53 = "Late. Station 20 is slowest at 53 s. The order is finished on 2027-01-18, 340 garments short at shipping."

test "an operation that's placed where it is stays, and another is moved instead" with scenarios {
  operations = cuffs_and_pocket.replace("32,lockstitch,,", "32,lockstitch,1,")
  expect summary_of(operations, "{week_at_48} --place 3=20") == [
    pace_of_48,
    "Present line: {late_at_53}",
    "Proposed line: On time. Station 20 is slowest at 44 s. The order is finished on 2027-01-16.",
    "Move Sew care label (#4, 9 s) from station 20 to station 10.",
  ]
}

test "placements that keep a line late aren't said to rule out every arrangement" with scenarios {
  expect summary_of(cuffs_and_pocket, "{week_at_48} --place 3=20 --place 4=20 --place 2=20") == [
    pace_of_48,
    "Present line: {late_at_53}",
    "Proposed line: {late_at_53}",
    "No moves or swaps were found that lower the tallest stack.",
    "Without further moves, the order needs 1 more worker: 1 at station 20.",
  ]
}

test "the line is balanced around an operation that's placed at another station" with scenarios {
  expect summary_of(cuffs_and_pocket, "{week_at_48} --place 2=10") == [
    pace_of_48,
    "Present line: {late_at_53}",
    "Proposed line: On time. Station 10 is slowest at 41 s. The order is finished on 2027-01-16.",
    "Move Hem cuffs (#1, 28 s) from station 10 to station 20.",
    "Move Attach pocket (#2, 32 s) from station 20 to station 10.",
    "Move Sew care label (#4, 9 s) from station 20 to station 10.",
  ]
}

test "a placed operation is moved even if that gains nothing, whatever its id" with scenarios {
  id = each("3", "a=b", "2=", "=", "-3")
  operations = """
    {header}
    1,Join shoulders,44,overlock,,1
    2,Hem bottom,25,coverstitch,1,2
    {id},Trim threads,10,,2,2
    4,Attach buttons,30,button,1,3
    """
  expect summary_of(operations, "{week_at_48} --place {id}=3") == [
    pace_of_48,
    "Present line: On time. Station 1 is slowest at 44 s. The order is finished on 2027-01-16.",
    "Proposed line: On time. Station 1 is slowest at 44 s. The order is finished on 2027-01-16.",
    "Move Trim threads (#{id}, 10 s) from station 2 to station 3.",
  ]
}

test "a placed operation takes a later one along, to the next station with its machine"
    with scenarios {
  operations = """
    {header}
    1,Join shoulders,44,overlock,,1
    2,Attach label,10,snls,1,2
    3,Tack label,6,bartack,2,2
    4,Hem cuffs,20,coverstitch,,2
    5,Hem pocket,22,snls,,3
    6,Tack pocket,25,bartack,5,4
    """
  expect summary_of(operations, "{week_at_48} --place 2=3") == [
    pace_of_48,
    "Present line: On time. Station 1 is slowest at 44 s. The order is finished on 2027-01-16.",
    "Proposed line: On time. Station 1 is slowest at 44 s. The order is finished on 2027-01-16.",
    "Move Attach label (#2, 10 s) from station 2 to station 3.",
    "Move Tack label (#3, 6 s) from station 2 to station 4.",
  ]
}

test "a worker is added where only moving a placed operation would have saved one" with scenarios {
  operations = """
    {header}
    1,Attach plackets,40,lockstitch,,1
    2,Trim plackets,15,,1,1
    3,Set sleeves,30,overlock,2,2
    4,Hem bottom,42,coverstitch,3,3
    """
  expect summary_of(operations, "{week_at_48} --extra-workers 3 --place 2=1") == [
    pace_of_48,
    "Present line: Late. Station 1 is slowest at 55 s. The order is finished on 2027-01-18, 459 garments short at shipping.",
    "Proposed line: On time. Station 3 is slowest at 42 s. The order is finished on 2027-01-16.",
    "Add 1 worker to station 1, making 2. Machines for each: lockstitch.",
  ]
}

test "no work is gathered at a station just so that it needs its added worker" with scenarios {
  operations = """
    {header}
    a,Attach collar,40,snls,,1
    b,Hem pocket,10,snls,,2
    c,Attach cuffs,30,snls,,2
    d,Set sleeves,40,overlock,,3
    """
  options = "--quantity 480 {one_day} --extra-workers 2 --place a=1 --place b=1"
  expect summary_of(operations, options) == [
    "480 garments from 2027-01-11 to ship on 2027-01-11: 1 working day of 8 h at 100% efficiency allow 60 s each.",
    "Present line: On time. Station 1 is slowest at 40 s. The order is finished on 2027-01-11.",
    "Proposed line: On time. Station 3 is slowest at 40 s. The order is finished on 2027-01-11.",
    "Add 1 worker to station 1, making 2. Machines for each: snls.",
    "Move Hem pocket (#b, 10 s) from station 2 to station 1.",
  ]
}

test "a bad placement is refused, and quoted" with scenarios {
  form = "it has to be ID=STATION, as in 20=14"
  (value, reason) = each(
    ("3", form),
    ("3=", form),
    ("3=ten", form),
    ("3=-10", form),
    ("3=10.0", form),
    ("3=10,4=", form),
    ("=10", "no operation has the id \"\""),
    ("cuff9=10", "no operation has the id \"cuff9\""),
    ("03=10", "no operation has the id \"03\""),
    ("3=25", "the line has no station 25"),
    ("3=1", "the line has no station 1"),
    ("3=30", "station 30 has no lockstitch machine"),
  )
  check_refusal(
    cuffs_and_pocket,
    "{week_at_48} --place 1=10 --place {value}",
    "--place \"{value}\": {reason}",
  )
}

test "an id that's placed twice is refused, even at the same station" with scenarios {
  operations = cuffs_and_pocket.replace("3,Hem", "stand,Hem").replace("2 3 4", "2 stand 4")
  value = each("stand=20", "stand=10")
  check_refusal(
    operations,
    "{week_at_48} --place stand=20 --place {value}",
    "--place \"{value}\": the id \"stand\" is placed twice",
  )
}

test "placements that break the required order are refused" with scenarios {
  check_refusal(
    cuffs_and_pocket.replace("38,overlock", "38,"),
    "{week_at_48} --place 2=20 --place 5=10",
    "--place \"2=20\" --place \"5=10\": the required order leaves no station for \"Attach pocket\"",
  )
}

test "a placement that leaves a later operation without its machine is refused" with scenarios {
  operations = """
    {header}
    1,Attach label,10,snls,,1
    2,Tack label,6,bartack,1,1
    3,Hem pocket,22,snls,,2
    """
  check_refusal(
    operations,
    "{week_at_48} --place 1=2",
    "--place \"1=2\": the required order leaves no station for \"Attach label\"",
  )
}

test "placements that slow the line are refused" with scenarios {
  check_refusal(
    cuffs_and_pocket,
    "{week_at_48} --place 1=20 --place 2=20",
    "--place \"1=20\" --place \"2=20\": no proposal was found that's as fast as the present line's 53 s",
  )
}

test "a placement that slows the line is refused, even if the order would be on time"
    with scenarios {
  operations = """
    {header}
    1,Attach collar,30,snls,,1
    2,Topstitch collar,30,snls,1,2
    3,Sew care label,5,snls,2,3
    """
  check_refusal(
    operations,
    "{week_at_48} --place 3=2",
    "--place \"3=2\": no proposal was found that's as fast as the present line's 30 s",
  )
}
