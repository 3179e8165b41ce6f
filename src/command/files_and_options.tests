// How the command takes its files and options, and where it puts the chart.
import server/scenarios { CommandResult, read_file, run_command, write_file }
import /src/main { check_refusal, pace_of_48, refusal, run_on, summary_of, week_at_48, with_tool }
import /src/samples { header }

const three_operations = """
  {header}
  a,Join shoulders,30,overlock,,1
  b,Set sleeves,20,overlock,a,1
  c,Hem,10,coverstitch,b,2
  """

const order_options = "--quantity 9000 --start 2027-01-11 --ship 2027-01-23"

const spare_machine = "station,machines\n1,overlock\n2,coverstitch;overlock\n"

test "a spare machine lets a move put the order on time" with scenarios {
  with_tool(() => {
    expect run_on(three_operations, order_options).stderr.contains("Proposed line: Late.")

    result = run_on(three_operations, order_options, spare_machine)
    expect result.exit_code == 0
    expect result.stderr.lines() == [
      "9,000 garments from 2027-01-11 to ship on 2027-01-23: 12 working days of 8 h at 100% efficiency allow 38.4 s each.",
      "Present line: Late. Station 1 is slowest at 50 s. The order is finished on 2027-01-28, 2,088 garments short at shipping.",
      "Proposed line: On time. Station 1 is slowest at 30 s. The order is finished on 2027-01-21.",
      "Move Set sleeves (#b, 20 s) from station 1 to station 2.",
    ]
  })
}

test "a spreadsheet's export is charted, and an idle station is given work" with scenarios {
  operations = "\u{feff}Station;Note;ID;Operation;After;Seconds;Machine\r\n"
    + "30;last;c;Hem bottom;b;35;Coverstitch\r\n"
    + ";;;;;;\r\n"
    + "10;;b; Set sleeves ;a;26.25;OVERLOCK\r\n"
    + "10;;a;Join shoulders;;30;overlock\r\n"
  stations = "station,machines\n30,coverstitch\n20,Overlock\n10,overlock\n"
  expect summary_of(operations, week_at_48, stations) == [
    pace_of_48,
    "Present line: Late. Station 10 is slowest at 56.25 s. The order is finished on 2027-01-19, 528 garments short at shipping.",
    "Proposed line: On time. Station 30 is slowest at 35 s. The order is finished on 2027-01-15.",
    "Move Set sleeves (#b, 26.25 s) from station 10 to station 20.",
  ]
}

test "the summary has an Arabic name just as it was written" with scenarios {
  operations = three_operations.replace("Set sleeves", "تركيب الكم")
  expect summary_of(operations, order_options, spare_machine)[3]
    == "Move تركيب الكم (#b, 20 s) from station 1 to station 2."
}

test "a missing file is refused" with scenarios {
  with_tool(() => {
    expect run_command("x.csv {order_options}") == refusal("x.csv: no such file or folder")
  })
}

test "a present line that breaks the required order is refused" with scenarios {
  operations = """
    {header}
    1,Join shoulders,30,overlock,,2
    2,Set sleeves,25,overlock,1,1
    """
  check_refusal(
    operations,
    week_at_48,
    "ops.csv: line 3: \"Set sleeves\" is at station 1, but has to come after \"Join shoulders\" at station 2",
  )
}

test "a mistake in the stations file is refused, with its line" with scenarios {
  (stations, reason) = each(
    (
      "station,machines\none,overlock\n",
      "line 2: the station has to be a whole number, not \"one\"",
    ),
    (
      "station,machines,workers\n1,lockstitch,1\n2,overlock,0\n",
      "line 3: the workers have to be a whole number from 1 to 99, not \"0\"",
    ),
  )
  check_refusal(three_operations, order_options, "stations.csv: {reason}", stations)
}

test "the calendar's options set the pace" with scenarios {
  calendar = "--hours 7.5 --efficiency 80 --days-off Fri,sat --holiday 2027-01-12"
  expect summary_of(three_operations, "{order_options} {calendar}")[0]
    .contains("8 working days of 7.5 h at 80% efficiency allow 19.2 s each.")
  expect summary_of(three_operations, "{order_options} --days-off none")[0]
    .contains("13 working days")
}

test "a day off isn't taken again as a holiday, and the finish date allows for both"
    with scenarios {
  operations = """
    {header}
    1,Attach pocket,31,bartack,,1
    2,Hem cuffs,24.5,snls,,1
    3,Sew care label,19,snls,,2
    4,Topstitch yoke,21,dnls,,2
    5,Close sides,42,overlock,1 2 3 4,3
    """
  options = "--quantity 3400 --start 2027-01-10 --ship 2027-01-21 --hours 7.5 --efficiency 80"
    + " --days-off fri,sat --holiday 2027-01-12 --holiday 2027-01-15 --holiday 2027-01-18"
  expect summary_of(operations, options) == [
    "3,400 garments from 2027-01-10 to ship on 2027-01-21: 8 working days of 7.5 h at 80% efficiency allow 50.82 s each.",
    "Present line: Late. Station 1 is slowest at 55.5 s. The order is finished on 2027-01-24, 287 garments short at shipping.",
    "Proposed line: On time. Station 1 is slowest at 50 s. The order is finished on 2027-01-21.",
    "Move Hem cuffs (#2, 24.5 s) from station 1 to station 2.",
    "Move Sew care label (#3, 19 s) from station 2 to station 1.",
  ]
}

test "a bad calendar is refused, with its reason" with scenarios {
  with_tool(() => {
    expect run_on(three_operations, "{order_options} --days-off someday")
      == refusal("--days-off has to be none, or days such as fri,sat")
    expect run_on(three_operations, "--quantity 1 --start 2027-01-17 --ship 2027-01-17")
      == refusal("there's no working day from --start to --ship")
    expect run_on(three_operations, "--quantity 1 --start 2027-01-12 --ship 2027-01-11").stderr
      .contains("--ship is before --start")
  })
}

test "an option that's out of its range is refused" with scenarios {
  with_tool(() => {
    for options in [
      order_options.replace("9000", "0"),
      order_options.replace("2027-01-23", "2027-02-30"),
      "{order_options} --hours 0",
      "{order_options} --hours 24.5",
      "{order_options} --efficiency 0",
      "{order_options} --extra-workers 100",
      "{order_options} --extra-workers -1",
      "{order_options} --extra-workers 1.5",
    ] {
      expect run_on(three_operations, options).exit_code == 2
    }
  })
}

test "an option that's given twice is refused, and neither value is dropped" with scenarios {
  (option, first, second) = each(
    ("--days-off", "fri", "sat"),
    ("--stations", "bad.csv", "spare.csv"),
    ("--hours", "4", "8"),
    ("--extra-workers", "1", "2"),
  )
  with_tool(() => {
    write_file("bad.csv", "station,machines\none,overlock\n")
    write_file("spare.csv", spare_machine)
    expect run_on(three_operations, "{order_options} {option} {first} {option} {second}")
      == refusal("{option} was given twice (see --help)")
  })
}

test "the chart is printed, or the same one is saved" with scenarios {
  with_tool(() => {
    printed = run_on(three_operations, order_options)
    expect printed.stdout.starts_with("<svg ") and printed.stdout.ends_with("</svg>\n")
    expect run_on(three_operations, "{order_options} -o chart.svg")
      == CommandResult { stderr: printed.stderr }
    expect read_file("chart.svg") == printed.stdout
  })
}

test "the chart never replaces an input, and a failed save is reported" with scenarios {
  with_tool(() => {
    for input in ["./ops.csv", "stations.csv"] {
      expect run_on(three_operations, "{order_options} -o {input}", spare_machine)
        == refusal("--out is one of the input files")
      expect read_file("ops.csv") == three_operations and read_file("stations.csv") == spare_machine
    }

    expect run_on(three_operations, "{order_options} -o nowhere/chart.svg").exit_code == 3
  })
}
