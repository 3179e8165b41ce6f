// These tests run the real main on a simulated machine.
import server/scenarios { CommandResult, read_file, run_command }

const operations = """
  id,operation,seconds,machine,after,station
  a,Join shoulders,30,overlock,,1
  b,Set sleeves,20,overlock,a,1
  c,Hem,10,coverstitch,b,2
  """

const order_options = "--quantity 9000 --start 2027-01-11 --ship 2027-01-23"

fn with_tool(scene: fn()) {
  files = [
    ("ops.csv", operations),
    ("spare.csv", "station,machines\n1,overlock\n2,coverstitch;overlock\n"),
    ("bad.csv", "station,machines\none,overlock\n"),
  ]
  scenarios.run(main, autostart: false, files: files.map(x => (x.0, x.1.bytes)), scene)
}

fn refusal(message: Str) -> CommandResult {
  CommandResult { exit_code: 2, stderr: "linebalance: {message}\n" }
}

test "a spare machine lets a move put the order on time" with scenarios {
  with_tool(() => {
    expect run_command("ops.csv {order_options}").stderr.contains("Proposed line: Late.")

    result = run_command("ops.csv --stations spare.csv {order_options}")
    expect result.exit_code == 0
    expect result.stderr.lines() == [
      "9,000 garments from 2027-01-11 to ship on 2027-01-23: 12 working days of 8 h at 100% efficiency allow 38.4 s each.",
      "Present line: Late. Station 1 is slowest at 50 s. The order is finished on 2027-01-28, 2,088 garments short at shipping.",
      "Proposed line: On time. Station 1 is slowest at 30 s. The order is finished on 2027-01-21.",
      "Move Set sleeves (#b, 20 s) from station 1 to station 2.",
    ]
  })
}

test "the calendar's options set the pace" with scenarios {
  with_tool(() => {
    calendar = "--hours 7.5 --efficiency 80 --days-off Fri,sat --holiday 2027-01-12"
    expect run_command("ops.csv {order_options} {calendar}").stderr
      .contains("8 working days of 7.5 h at 80% efficiency allow 19.2 s each.")
    expect run_command("ops.csv {order_options} --days-off none").stderr.contains("13 working days")
  })
}

test "bad input is refused, with its reason" with scenarios {
  with_tool(() => {
    expect run_command("x.csv {order_options}") == refusal("x.csv: no such file or folder")
    expect run_command("ops.csv --stations bad.csv {order_options}")
      == refusal("bad.csv: line 2: the station has to be a whole number, not \"one\"")
    expect run_command("ops.csv {order_options} --days-off someday")
      == refusal("--days-off has to be none, or days such as fri,sat")
    expect run_command("ops.csv --quantity 1 --start 2027-01-17 --ship 2027-01-17")
      == refusal("there's no working day from --start to --ship")
    expect run_command("ops.csv --quantity 1 --start 2027-01-12 --ship 2027-01-11").stderr
      .contains("--ship is before --start")
    for option in [
      "--quantity 0", "--hours 0", "--hours 24.5", "--efficiency 0", "--ship 2027-02-30",
    ] {
      expect run_command("ops.csv {order_options} {option}").exit_code == 2
    }
  })
}

test "the chart is printed, or the same one is saved" with scenarios {
  with_tool(() => {
    printed = run_command("ops.csv {order_options}")
    expect printed.stdout.starts_with("<svg ") and printed.stdout.ends_with("</svg>\n")
    expect run_command("ops.csv {order_options} -o chart.svg")
      == CommandResult { stderr: printed.stderr }
    expect read_file("chart.svg") == printed.stdout
  })
}

test "the chart never replaces an input, and a failed save is reported" with scenarios {
  with_tool(() => {
    for input in ["./ops.csv", "spare.csv"] {
      expect run_command("ops.csv --stations spare.csv {order_options} -o {input}")
        == refusal("--out is one of the input files")
    }

    expect read_file("ops.csv") == operations
    expect run_command("ops.csv {order_options} -o nowhere/chart.svg").exit_code == 3
  })
}
