// Runs the real main on a simulated machine, for the tests in command/, which are filed by subject.
import server/scenarios { CommandResult, read_file, run_command, write_file }

pub const one_day = "--start 2027-01-11 --ship 2027-01-11"
pub const one_week = "--start 2027-01-11 --ship 2027-01-16"
pub const three_weeks_at_75_percent = "--start 2027-01-11 --ship 2027-01-30 --efficiency 75"

// An order whose pace is 48 s, and the sentence that says so.
pub const week_at_48 = "--quantity 3600 {one_week}"
pub const pace_of_48 = "3,600 garments from 2027-01-11 to ship on 2027-01-16: 6 working days of 8 h at 100% efficiency allow 48 s each."

// Runs `scene` on a machine that has the command, and no files yet.
pub fn with_tool(scene: fn()) { scenarios.run(main, autostart: false, scene) }

// Inside `with_tool`, saves the files as ops.csv and stations.csv, and runs the command on them.
pub fn run_on(operations: Str, options: Str, stations: Str? = none) -> CommandResult {
  write_file("ops.csv", operations)
  listed = stations else return run_command("ops.csv {options}")
  write_file("stations.csv", listed)
  run_command("ops.csv --stations stations.csv {options}")
}

// Saves a chart of the files, and returns each line of the summary.
pub fn summary_of(operations: Str, options: Str, stations: Str? = none) -> List<Text> {
  var said = List<Text>()
  with_tool(() => {
    result = run_on(operations, "{options} -o chart.svg", stations)
    said = result.stderr.lines().map(sentence => Text(sentence))
    expect result == CommandResult { stderr: "{said.join("\n")}\n" }
  })

  said
}

// The run is refused with this message, and no chart is printed or saved.
pub fn check_refusal(operations: Str, options: Str, message: Str, stations: Str? = none) {
  with_tool(() => {
    for out in ["", " -o chart.svg"] {
      expect run_on(operations, "{options}{out}", stations) == refusal(message)
    }

    expect read_file("chart.svg") is none
  })
}

pub fn refusal(message: Str) -> CommandResult {
  CommandResult { exit_code: 2, stderr: "linebalance: {message}\n" }
}

// The summary proposes a line that's on time, with that many added workers in all.
pub fn check_on_time(said: [Text], added_workers: Int) {
  expect said[2].starts_with("Proposed line: On time.")
  expect said.filter_map(sentence => (try sentence.strip_prefix("Add ")).cut(' ').0.to_int()).sum()
    == added_workers
}
