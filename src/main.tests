// These tests run the real main on a simulated machine.
import server/scenarios { CommandResult, read_file, run_command, write_file }
import ./samples { header, polo, polo_stations, shirt }

const three_operations = """
  {header}
  a,Join shoulders,30,overlock,,1
  b,Set sleeves,20,overlock,a,1
  c,Hem,10,coverstitch,b,2
  """

const order_options = "--quantity 9000 --start 2027-01-11 --ship 2027-01-23"

const spare_machine = "station,machines\n1,overlock\n2,coverstitch;overlock\n"

const one_day = "--start 2027-01-11 --ship 2027-01-11"
const one_week = "--start 2027-01-11 --ship 2027-01-16"
const three_weeks_at_75_percent = "--start 2027-01-11 --ship 2027-01-30 --efficiency 75"

// An order whose pace is 48 s, and the sentence that says so.
const week_at_48 = "--quantity 3600 {one_week}"
const pace_of_48 = "3,600 garments from 2027-01-11 to ship on 2027-01-16: 6 working days of 8 h at 100% efficiency allow 48 s each."

// Runs `scene` on a machine that has the command, and no files yet.
pub fn with_tool(scene: fn()) { scenarios.run(main, autostart: false, scene) }

// Inside `with_tool`, saves the files as ops.csv and stations.csv, and runs the command on them.
pub fn run_on(operations: Str, options: Str, stations: Str? = none) -> CommandResult {
  write_file("ops.csv", operations)
  listed = stations else return run_command("ops.csv {options}")
  write_file("stations.csv", listed)
  run_command("ops.csv --stations stations.csv {options}")
}

// Saves a chart of the files, and returns each line of the summary.
fn summary_of(operations: Str, options: Str, stations: Str? = none) -> List<Text> {
  var said = List<Text>()
  with_tool(() => {
    result = run_on(operations, "{options} -o chart.svg", stations)
    said = result.stderr.lines().map(sentence => Text(sentence))
    expect result == CommandResult { stderr: "{said.join("\n")}\n" }
  })

  said
}

// The run is refused with this message, and no chart is printed or saved.
fn check_refusal(operations: Str, options: Str, message: Str, stations: Str? = none) {
  with_tool(() => {
    for out in ["", " -o chart.svg"] {
      expect run_on(operations, "{options}{out}", stations) == refusal(message)
    }

    expect read_file("chart.svg") is none
  })
}

pub fn refusal(message: Str) -> CommandResult {
  CommandResult { exit_code: 2, stderr: "linebalance: {message}\n" }
}

test "a spare machine lets a move put the order on time" with scenarios {
  with_tool(() => {
    expect run_on(three_operations, order_options).stderr.contains("Proposed line: Late.")

    result = run_on(three_operations, order_options, spare_machine)
    expect result.exit_code == 0
    expect result.stderr.lines() == [
      "9,000 garments from 2027-01-11 to ship on 2027-01-23: 12 working days of 8 h at 100% efficiency allow 38.4 s each.",
      "Present line: Late. Station 1 is slowest at 50 s. The order is finished on 2027-01-28, 2,088 garments short at shipping.",
      "Proposed line: On time. Station 1 is slowest at 30 s. The order is finished on 2027-01-21.",
      "Move Set sleeves (#b, 20 s) from station 1 to station 2.",
    ]
  })
}

test "the summary has an Arabic name just as it was written" with scenarios {
  operations = three_operations.replace("Set sleeves", "تركيب الكم")
  expect summary_of(operations, order_options, spare_machine)[3]
    == "Move تركيب الكم (#b, 20 s) from station 1 to station 2."
}

test "the calendar's options set the pace" with scenarios {
  calendar = "--hours 7.5 --efficiency 80 --days-off Fri,sat --holiday 2027-01-12"
  expect summary_of(three_operations, "{order_options} {calendar}")[0]
    .contains("8 working days of 7.5 h at 80% efficiency allow 19.2 s each.")
  expect summary_of(three_operations, "{order_options} --days-off none")[0]
    .contains("13 working days")
}

test "a missing file is refused" with scenarios {
  with_tool(() => {
    expect run_command("x.csv {order_options}") == refusal("x.csv: no such file or folder")
  })
}

test "a mistake in the stations file is refused, with its line" with scenarios {
  (stations, reason) = each(
    (
      "station,machines\none,overlock\n",
      "line 2: the station has to be a whole number, not \"one\"",
    ),
    (
      "station,machines,workers\n1,lockstitch,1\n2,overlock,0\n",
      "line 3: the workers have to be a whole number from 1 to 99, not \"0\"",
    ),
  )
  check_refusal(three_operations, order_options, "stations.csv: {reason}", stations)
}

test "a bad calendar is refused, with its reason" with scenarios {
  with_tool(() => {
    expect run_on(three_operations, "{order_options} --days-off someday")
      == refusal("--days-off has to be none, or days such as fri,sat")
    expect run_on(three_operations, "--quantity 1 --start 2027-01-17 --ship 2027-01-17")
      == refusal("there's no working day from --start to --ship")
    expect run_on(three_operations, "--quantity 1 --start 2027-01-12 --ship 2027-01-11").stderr
      .contains("--ship is before --start")
  })
}

test "an option that's out of its range is refused" with scenarios {
  with_tool(() => {
    for options in [
      order_options.replace("9000", "0"),
      order_options.replace("2027-01-23", "2027-02-30"),
      "{order_options} --hours 0",
      "{order_options} --hours 24.5",
      "{order_options} --efficiency 0",
      "{order_options} --extra-workers 100",
      "{order_options} --extra-workers -1",
      "{order_options} --extra-workers 1.5",
    ] {
      expect run_on(three_operations, options).exit_code == 2
    }
  })
}

test "an option that's given twice is refused, and neither value is dropped" with scenarios {
  (option, first, second) = each(
    ("--days-off", "fri", "sat"),
    ("--stations", "bad.csv", "spare.csv"),
    ("--hours", "4", "8"),
    ("--extra-workers", "1", "2"),
  )
  with_tool(() => {
    write_file("bad.csv", "station,machines\none,overlock\n")
    write_file("spare.csv", spare_machine)
    expect run_on(three_operations, "{order_options} {option} {first} {option} {second}")
      == refusal("{option} was given twice (see --help)")
  })
}

test "the chart is printed, or the same one is saved" with scenarios {
  with_tool(() => {
    printed = run_on(three_operations, order_options)
    expect printed.stdout.starts_with("<svg ") and printed.stdout.ends_with("</svg>\n")
    expect run_on(three_operations, "{order_options} -o chart.svg")
      == CommandResult { stderr: printed.stderr }
    expect read_file("chart.svg") == printed.stdout
  })
}

test "the chart never replaces an input, and a failed save is reported" with scenarios {
  with_tool(() => {
    for input in ["./ops.csv", "stations.csv"] {
      expect run_on(three_operations, "{order_options} -o {input}", spare_machine)
        == refusal("--out is one of the input files")
      expect read_file("ops.csv") == three_operations and read_file("stations.csv") == spare_machine
    }

    expect run_on(three_operations, "{order_options} -o nowhere/chart.svg").exit_code == 3
  })
}

test "a station with two workers is judged by its time, and can take more work" with scenarios {
  operations = """
    {header}
    1,Hem cuffs,30,lockstitch,,1
    2,Attach cuffs,72,lockstitch,1,2
    3,Sew care label,12,lockstitch,2,3
    4,Hem bottom,40,coverstitch,3,3
    """
  stations =
    "station,machines,Workers\n1,lockstitch,1\n2,lockstitch,2\n3,lockstitch; coverstitch,\n"
  expect summary_of(operations, week_at_48, stations) == [
    pace_of_48,
    "Present line: Late. Station 3 is slowest at 52 s. The order is finished on 2027-01-18, 277 garments short at shipping.",
    "Proposed line: On time. Station 2 is slowest at 42 s. The order is finished on 2027-01-16.",
    "Move Sew care label (#3, 12 s) from station 3 to station 2.",
  ]
}

test "three workers who share 100 s are exactly at a pace of a third of that" with scenarios {
  operations = "{header}\n1,Close sides,33.33,overlock,,1\n2,Set zipper,100,lockstitch,1,2"
  stations = "station,machines,workers\n1,overlock,1\n2,lockstitch,3\n"
  expect summary_of(operations, "--quantity 864 {one_day}", stations) == [
    "864 garments from 2027-01-11 to ship on 2027-01-11: 1 working day of 8 h at 100% efficiency allow 33.33 s each.",
    "Present line: On time. Station 2 is slowest at 33.33 s. The order is finished on 2027-01-11.",
    "Proposed line: On time. Station 2 is slowest at 33.33 s. The order is finished on 2027-01-11.",
    "No moves or swaps were found that lower the tallest stack.",
  ]
}

test "one added worker and a move put the order on time" with scenarios {
  operations = """
    {header}
    1,Attach plackets,72,lockstitch,,1
    2,Trim plackets,15,,1,2
    3,Set sleeves,45,overlock,2,2
    4,Hem bottom,40,coverstitch,3,3
    """
  expect summary_of(operations, "{week_at_48} --extra-workers 5") == [
    pace_of_48,
    "Present line: Late. Station 1 is slowest at 72 s. The order is finished on 2027-01-20, 1,200 garments short at shipping.",
    "Proposed line: On time. Station 2 is slowest at 45 s. The order is finished on 2027-01-16.",
    "Add 1 worker to station 1, making 2. Machines for each: lockstitch.",
    "Move Trim plackets (#2, 15 s) from station 2 to station 1.",
  ]
}

test "nobody is added if a move is enough" with scenarios {
  operations = """
    {header}
    1,Attach pocket,30,lockstitch,,1
    2,Sew label,25,lockstitch,1,1
    3,Hem bottom,20,lockstitch,2,2
    """
  expect summary_of(operations, "{week_at_48} --extra-workers 3") == [
    pace_of_48,
    "Present line: Late. Station 1 is slowest at 55 s. The order is finished on 2027-01-18, 459 garments short at shipping.",
    "Proposed line: On time. Station 2 is slowest at 45 s. The order is finished on 2027-01-16.",
    "Move Sew label (#2, 25 s) from station 1 to station 2.",
  ]
}

test "nobody is added if it wouldn't make a late line faster" with scenarios {
  operations = """
    {header}
    1,Attach plackets,72,lockstitch,,1
    2,Close sides,20,overlock,1,2
    3,Sew buttonholes,72,buttonhole,2,3
    """
  expect summary_of(operations, "{week_at_48} --extra-workers 1") == [
    pace_of_48,
    "Present line: Late. Station 1 is slowest at 72 s. The order is finished on 2027-01-20, 1,200 garments short at shipping.",
    "Proposed line: Late. Station 1 is slowest at 72 s. The order is finished on 2027-01-20, 1,200 garments short at shipping.",
    "No moves or swaps were found that lower the tallest stack.",
    "Without further moves, the order needs 2 more workers: 1 at station 1, 1 at station 3.",
  ]
}

test "a line that stays late gets the workers that help, and is told what it lacks" with scenarios {
  operations = """
    {header}
    1,Close sides,50,overlock,,1
    2,Topstitch sides,50,lockstitch,1,1
    3,Hem bottom,50,coverstitch,2,2
    4,Sew beads,150,,3,3
    """
  expect summary_of(operations, "--quantity 4320 {one_week} --extra-workers 4") == [
    "4,320 garments from 2027-01-11 to ship on 2027-01-16: 6 working days of 8 h at 100% efficiency allow 40 s each.",
    "Present line: Late. Station 3 is slowest at 150 s. The order is finished on 2027-02-05, 3,168 garments short at shipping.",
    "Proposed line: Late. Station 1 is slowest at 50 s. The order is finished on 2027-01-19, 864 garments short at shipping.",
    "Add 1 worker to station 1, making 2. Machines for each: lockstitch, overlock.",
    "Add 2 workers to station 3, making 3. Machines for each: none.",
    "No arrangement can keep the pace: 300 s of work needs at least 8 workers.",
    "Without further moves, the order needs 3 more workers: 1 at station 1, 1 at station 2, 1 at station 3.",
  ]
}

test "the shirt line needs a second worker at just its two long operations" with scenarios {
  said = summary_of(shirt, "--quantity 7000 {three_weeks_at_75_percent} --extra-workers 6")
  expect said[2].ends_with("is slowest at 55 s. The order is finished on 2027-01-30.")
  expect said[3] == "Add 1 worker to station 9, making 2. Machines for each: snls."
  expect said[4] == "Add 1 worker to station 22, making 2. Machines for each: snls."
  expect said[5].starts_with("Move ")
}

test "the shirt line is as fast with the button stand left where it is" with scenarios {
  options = "--quantity 7000 {three_weeks_at_75_percent} --extra-workers 6 --place 20=14"
  said = summary_of(shirt, options)
  expect not said.any(sentence => sentence.contains("Hem button stand"))
  expect said[2].ends_with("at 55 s. The order is finished on 2027-01-30.")
}

const cuffs_and_pocket = """
  {header}
  1,Hem cuffs,28,lockstitch,,10
  2,Attach pocket,32,lockstitch,,20
  3,Hem button stand,12,lockstitch,,20
  4,Sew care label,9,lockstitch,,20
  5,Close sides,38,overlock,1 2 3 4,30
  """

const late_at_53 = "Late. Station 20 is slowest at 53 s. The order is finished on 2027-01-18, 340 garments short at shipping."

test "an operation that's placed where it is stays, and another is moved instead" with scenarios {
  operations = cuffs_and_pocket.replace("32,lockstitch,,", "32,lockstitch,1,")
  expect summary_of(operations, "{week_at_48} --place 3=20") == [
    pace_of_48,
    "Present line: {late_at_53}",
    "Proposed line: On time. Station 20 is slowest at 44 s. The order is finished on 2027-01-16.",
    "Move Sew care label (#4, 9 s) from station 20 to station 10.",
  ]
}

test "placements that keep a line late aren't said to rule out every arrangement" with scenarios {
  expect summary_of(cuffs_and_pocket, "{week_at_48} --place 3=20 --place 4=20 --place 2=20") == [
    pace_of_48,
    "Present line: {late_at_53}",
    "Proposed line: {late_at_53}",
    "No moves or swaps were found that lower the tallest stack.",
    "Without further moves, the order needs 1 more worker: 1 at station 20.",
  ]
}

test "the line is balanced around an operation that's placed at another station" with scenarios {
  expect summary_of(cuffs_and_pocket, "{week_at_48} --place 2=10") == [
    pace_of_48,
    "Present line: {late_at_53}",
    "Proposed line: On time. Station 10 is slowest at 41 s. The order is finished on 2027-01-16.",
    "Move Hem cuffs (#1, 28 s) from station 10 to station 20.",
    "Move Attach pocket (#2, 32 s) from station 20 to station 10.",
    "Move Sew care label (#4, 9 s) from station 20 to station 10.",
  ]
}

test "a placed operation is moved even if that gains nothing, whatever its id" with scenarios {
  id = each("3", "a=b", "2=", "=", "-3")
  operations = """
    {header}
    1,Join shoulders,44,overlock,,1
    2,Hem bottom,25,coverstitch,1,2
    {id},Trim threads,10,,2,2
    4,Attach buttons,30,button,1,3
    """
  expect summary_of(operations, "{week_at_48} --place {id}=3") == [
    pace_of_48,
    "Present line: On time. Station 1 is slowest at 44 s. The order is finished on 2027-01-16.",
    "Proposed line: On time. Station 1 is slowest at 44 s. The order is finished on 2027-01-16.",
    "Move Trim threads (#{id}, 10 s) from station 2 to station 3.",
  ]
}

test "a worker is added where only moving a placed operation would have saved one" with scenarios {
  operations = """
    {header}
    1,Attach plackets,40,lockstitch,,1
    2,Trim plackets,15,,1,1
    3,Set sleeves,30,overlock,2,2
    4,Hem bottom,42,coverstitch,3,3
    """
  expect summary_of(operations, "{week_at_48} --extra-workers 3 --place 2=1") == [
    pace_of_48,
    "Present line: Late. Station 1 is slowest at 55 s. The order is finished on 2027-01-18, 459 garments short at shipping.",
    "Proposed line: On time. Station 3 is slowest at 42 s. The order is finished on 2027-01-16.",
    "Add 1 worker to station 1, making 2. Machines for each: lockstitch.",
  ]
}

test "a bad placement is refused, and quoted" with scenarios {
  form = "it has to be ID=STATION, as in 20=14"
  (value, reason) = each(
    ("3", form),
    ("3=", form),
    ("3=ten", form),
    ("3=-10", form),
    ("3=10.0", form),
    ("3=10,4=", form),
    ("=10", "no operation has the id \"\""),
    ("cuff9=10", "no operation has the id \"cuff9\""),
    ("03=10", "no operation has the id \"03\""),
    ("3=25", "the line has no station 25"),
    ("3=1", "the line has no station 1"),
    ("3=30", "station 30 has no lockstitch machine"),
  )
  check_refusal(
    cuffs_and_pocket,
    "{week_at_48} --place 1=10 --place {value}",
    "--place \"{value}\": {reason}",
  )
}

test "an id that's placed twice is refused, even at the same station" with scenarios {
  operations = cuffs_and_pocket.replace("3,Hem", "stand,Hem").replace("2 3 4", "2 stand 4")
  value = each("stand=20", "stand=10")
  check_refusal(
    operations,
    "{week_at_48} --place stand=20 --place {value}",
    "--place \"{value}\": the id \"stand\" is placed twice",
  )
}

test "placements that break the required order are refused" with scenarios {
  check_refusal(
    cuffs_and_pocket.replace("38,overlock", "38,"),
    "{week_at_48} --place 2=20 --place 5=10",
    "--place \"2=20\" --place \"5=10\": the required order leaves no station for \"Attach pocket\"",
  )
}

test "placements that slow the line are refused" with scenarios {
  check_refusal(
    cuffs_and_pocket,
    "{week_at_48} --place 1=20 --place 2=20",
    "--place \"1=20\" --place \"2=20\": no proposal was found that's as fast as the present line's 53 s",
  )
}

// The polo line is on time at 37 s with three added workers, and can't be with fewer.
fn check_polo(operations: Str, options: Str) {
  said = summary_of(operations, "--quantity 10300 {three_weeks_at_75_percent} {options}")
  expect said[2..6] == [
    "Proposed line: On time. Station 6 is slowest at 37 s. The order is finished on 2027-01-30.",
    "Add 1 worker to station 7, making 2. Machines for each: overlock.",
    "Add 1 worker to station 8, making 2. Machines for each: lockstitch.",
    "Add 1 worker to station 10, making 2. Machines for each: button, buttonhole.",
  ]
  expect said[6].starts_with("Move ")
}

test "the polo line is on time with its rows reversed" with scenarios {
  rows = polo.lines()
  check_polo(polo, "--extra-workers 3")
  check_polo("{rows[0]}\n{rows[1..].reversed().join("\n")}", "--extra-workers 3")
}

fn check_on_time(said: [Text], added_workers: Int) {
  expect said[2].starts_with("Proposed line: On time.")
  expect said.filter_map(sentence => (try sentence.strip_prefix("Add ")).cut(' ').0.to_int()).sum()
    == added_workers
}

test "one worker makes up for a placement on the polo line, which is on time anyway"
    with scenarios {
  options = "--quantity 5800 {three_weeks_at_75_percent} --extra-workers 1 --place 13=5"
  check_on_time(summary_of(polo, options, polo_stations), added_workers: 1)
}

test "one worker makes up for two placements on the shirt line" with scenarios {
  options =
    "--quantity 5000 {three_weeks_at_75_percent} --extra-workers 2 --place 13=9 --place 30=9"
  check_on_time(summary_of(shirt, options), added_workers: 1)
}

test "no work is gathered at a station just so that it needs its added worker" with scenarios {
  operations = """
    {header}
    a,Attach collar,40,snls,,1
    b,Hem pocket,10,snls,,2
    c,Attach cuffs,30,snls,,2
    d,Set sleeves,40,overlock,,3
    """
  options = "--quantity 480 {one_day} --extra-workers 2 --place a=1 --place b=1"
  expect summary_of(operations, options) == [
    "480 garments from 2027-01-11 to ship on 2027-01-11: 1 working day of 8 h at 100% efficiency allow 60 s each.",
    "Present line: On time. Station 1 is slowest at 40 s. The order is finished on 2027-01-11.",
    "Proposed line: On time. Station 3 is slowest at 40 s. The order is finished on 2027-01-11.",
    "Add 1 worker to station 1, making 2. Machines for each: snls.",
    "Move Hem pocket (#b, 10 s) from station 2 to station 1.",
  ]
}

test "the polo line gets three workers, however many more are allowed" with scenarios {
  check_polo(polo, "--extra-workers {each(4, 99)}")
}

test "the shirt line gets four workers, whether four or five are allowed" with scenarios {
  options = "--quantity 7800 {three_weeks_at_75_percent} --extra-workers {each(4, 5)}"
  check_on_time(summary_of(shirt, options), added_workers: 4)
}

test "five moves put a line of eight operations on time" with scenarios {
  operations = """
    {header}
    1,Press cuffs,30,,,1
    2,Hem pocket,39,snls,,1
    3,Mark fronts,38,,,1
    4,Pair fronts and back,27,,3,2
    5,Overlock hem edge,19,overlock,4,3
    6,Tack shoulder tape,12,snls,4,3
    7,Turn and press yoke,35,,6,3
    8,Trim and check,25,,7,3
    """
  options = "--quantity 4500 {three_weeks_at_75_percent}{each("", " --extra-workers 1")}"
  expect summary_of(operations, options) == [
    "4,500 garments from 2027-01-11 to ship on 2027-01-30: 18 working days of 8 h at 75% efficiency allow 86.4 s each.",
    "Present line: Late. Station 1 is slowest at 107 s. The order is finished on 2027-02-05, 867 garments short at shipping.",
    "Proposed line: On time. Station 3 is slowest at 83 s. The order is finished on 2027-01-30.",
    "Move Press cuffs (#1, 30 s) from station 1 to station 2.",
    "Move Hem pocket (#2, 39 s) from station 1 to station 3.",
    "Move Pair fronts and back (#4, 27 s) from station 2 to station 1.",
    "Move Tack shoulder tape (#6, 12 s) from station 3 to station 1.",
    "Move Turn and press yoke (#7, 35 s) from station 3 to station 2.",
  ]
}

test "two added workers go where they make a line of eight operations fastest" with scenarios {
  operations = """
    {header}
    1,Op 1,32,snls,,1
    2,Op 2,63,,1,1
    3,Op 3,16,overlock,2,2
    4,Op 4,70,,1,2
    5,Op 5,72,snls,3,3
    6,Op 6,50,snls,5,4
    7,Op 7,30,snls,4,5
    8,Op 8,56,overlock,7,5
    """
  said = summary_of(operations, "--quantity 5400 {three_weeks_at_75_percent} --extra-workers 2")
  check_on_time(said, added_workers: 2)
  expect said[2].contains(" is slowest at 69 s.")
}

test "the polo line is on time with an operation held where its proposal leaves it" with scenarios {
  check_polo(polo, "--extra-workers 3 --place 1=1")
}

test "a Turkish machine name is the same machine with a capital" with scenarios {
  operations = """
    {header}
    1,Front buttonholes,40,ilik,,1
    2,Cuff buttonholes,15,ilik,,1
    3,Collar buttonhole,20,İlik,,2
    """
  expect summary_of(operations, "--quantity 8000 {three_weeks_at_75_percent}") == [
    "8,000 garments from 2027-01-11 to ship on 2027-01-30: 18 working days of 8 h at 75% efficiency allow 48.6 s each.",
    "Present line: Late. Station 1 is slowest at 55 s. The order is finished on 2027-02-03, 931 garments short at shipping.",
    "Proposed line: On time. Station 1 is slowest at 40 s. The order is finished on 2027-01-27.",
    "Move Cuff buttonholes (#2, 15 s) from station 1 to station 2.",
  ]
}

test "machines in capitals are matched, and keep the operations file's letters" with scenarios {
  operations = """
    {header}
    1,Bind neck,70,kılavuz,,1
    2,Attach collar,70,Düz dikiş,1,2
    3,Set sleeves,70,Κοπτοράπτης,2,3
    4,Close sides,70,Schließmaschine,3,4
    """
  stations = "station,machines\n1,KILAVUZ\n2,DÜZ DİKİŞ\n3,ΚΟΠΤΟΡΆΠΤΗΣ\n4,SCHLIESSMASCHINE\n"
  options = "--quantity 8000 {three_weeks_at_75_percent} --extra-workers 4"
  expect summary_of(operations, options, stations)[2..] == [
    "Proposed line: On time. Station 1 is slowest at 35 s. The order is finished on 2027-01-25.",
    "Add 1 worker to station 1, making 2. Machines for each: kılavuz.",
    "Add 1 worker to station 2, making 2. Machines for each: düz dikiş.",
    "Add 1 worker to station 3, making 2. Machines for each: κοπτοράπτης.",
    "Add 1 worker to station 4, making 2. Machines for each: schließmaschine.",
  ]
}
