// What the command proposes for the polo and the shirt in examples/.
import server/scenarios
import /src/main { check_on_time, summary_of, three_weeks_at_75_percent }
import /src/samples { polo, polo_stations, shirt }

// The polo line is on time at 37 s with three added workers, and can't be with fewer.
fn check_polo(operations: Str, options: Str) {
  said = summary_of(operations, "--quantity 10300 {three_weeks_at_75_percent} {options}")
  expect said[2..6] == [
    "Proposed line: On time. Station 6 is slowest at 37 s. The order is finished on 2027-01-30.",
    "Add 1 worker to station 7, making 2. Machines for each: overlock.",
    "Add 1 worker to station 8, making 2. Machines for each: lockstitch.",
    "Add 1 worker to station 10, making 2. Machines for each: button, buttonhole.",
  ]
  expect said[6].starts_with("Move ")
}

test "the polo line is on time with its rows reversed" with scenarios {
  rows = polo.lines()
  check_polo(polo, "--extra-workers 3")
  check_polo("{rows[0]}\n{rows[1..].reversed().join("\n")}", "--extra-workers 3")
}

test "the polo line gets three workers, however many more are allowed" with scenarios {
  check_polo(polo, "--extra-workers {each(4, 99)}")
}

test "the polo line is on time with an operation held where its proposal leaves it" with scenarios {
  check_polo(polo, "--extra-workers 3 --place 1=1")
}

test "one worker makes up for a placement on the polo line, which is on time anyway"
    with scenarios {
  options = "--quantity 5800 {three_weeks_at_75_percent} --extra-workers 1 --place 13=5"
  check_on_time(summary_of(polo, options, polo_stations), added_workers: 1)
}

test "the shirt line needs a second worker at just its two long operations" with scenarios {
  said = summary_of(shirt, "--quantity 7000 {three_weeks_at_75_percent} --extra-workers 6")
  expect said[2].ends_with("is slowest at 55 s. The order is finished on 2027-01-30.")
  expect said[3] == "Add 1 worker to station 9, making 2. Machines for each: snls."
  expect said[4] == "Add 1 worker to station 22, making 2. Machines for each: snls."
  expect said[5].starts_with("Move ")
}

test "the shirt line gets four workers, whether four or five are allowed" with scenarios {
  options = "--quantity 7800 {three_weeks_at_75_percent} --extra-workers {each(4, 5)}"
  check_on_time(summary_of(shirt, options), added_workers: 4)
}

test "the shirt line is as fast with the button stand left where it is" with scenarios {
  options = "--quantity 7000 {three_weeks_at_75_percent} --extra-workers 6 --place 20=14"
  said = summary_of(shirt, options)
  expect not said.any(sentence => sentence.contains("Hem button stand"))
  expect said[2].ends_with("at 55 s. The order is finished on 2027-01-30.")
}

test "one worker makes up for two placements on the shirt line" with scenarios {
  options =
    "--quantity 5000 {three_weeks_at_75_percent} --extra-workers 2 --place 13=9 --place 30=9"
  check_on_time(summary_of(shirt, options), added_workers: 1)
}
