// The whole command against its model, on generated files and options.
import server/scenarios { CommandResult }
import /src/exhaustive { best_proposal, rank }
import /src/line { Line }
import /src/main { refusal, run_on, with_tool }
import /src/samples {
  keeps_placed, places_of, varied_line, with_random_placements, with_random_workers,
}
import /src/spreadsheet { operations_file, stations_file }
import ./model { Plan, check_run, random_plan }

// The seed chooses how the files are written.
fn run_on_line(line: Line, seed: Int, options: Str) -> CommandResult {
  run_on(operations_file(line, seed), options, stations_file(line, seed))
}

type Count = Size where 1 <= it <= 10
type Few = Size where 1 <= it <= 4

test "all that's drawn and said is true of the files and options" (
  line_seed: Int,
  plan_seed: Int,
  count: Count,
  stations: Few,
) with scenarios {
  set_time_limit(120s)
  line = with_random_workers(varied_line(line_seed, count, stations), line_seed)
  plan = random_plan(plan_seed, line.tallest())
  with_tool(() => {
    result = run_on_line(line, line_seed, plan.options())
    if plan.available() == 0 {
      expect result == refusal("there's no working day from --start to --ship")
    } else {
      _ = check_run(result, line, plan)
    }
  })
}

type Several = Size where 1 <= it <= 6

test "placements get the best chart that keeps the rules, or are refused if none does" (
  line_seed: Int,
  plan_seed: Int,
  count: Several,
  stations: Few,
) with scenarios {
  set_time_limit(120s)
  line = with_random_workers(varied_line(line_seed, count, stations), line_seed)
  plan = Plan { ..random_plan(plan_seed, line.tallest()), days_off: [], holidays: [] }
  placed = with_random_placements(line, plan_seed)
  places = placed.operations.filter_map(work => {
    "--place {work.id}={line.stations[try work.placed].number}"
  })

  pace = F64(plan.available()) / F64(plan.quantity)
  with_tool(() => {
    result = run_on_line(line, line_seed, "{plan.options()} {places.join(" ")}")
    if best_proposal(placed, plan.extra_workers, pace) is some(best) {
      proposed = check_run(result, line, plan)
      expect keeps_placed(placed, places_of(proposed)) and rank(line, proposed, pace) == best
    } else {
      expect result.exit_code == 2 and result.stdout == ""
      expect result.stderr.starts_with("linebalance: --place \"")
    }
  })
}
