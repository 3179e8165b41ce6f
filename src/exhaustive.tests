// A slow model of the search, which tries every arrangement with every way to add workers.
import ./cycle { Seconds }
import ./line { Line }
import ./samples { loads_of, places_of, workers_of }

// Lower is better: whether the line is late, its added workers if it isn't, its time, its added
// workers and its moves. Times and paces are in hundredths of a second, and are such small
// fractions that floats compare them exactly. At a pace of 0, every line is late.
pub type Rank = (Bool, Int, F64, Int, Int)

pub fn rank(present: Line, line: Line, pace: F64 = 0.0) -> Rank {
  gains = List.filled_by(line.stations.size, at => workers_of(line)[at] - workers_of(present)[at])
  rank_of(present, places_of(line), line.loads, gains, pace)
}

fn rank_of(present: Line, places: [Size], loads: [Seconds], gains: [Int], pace: F64) -> Rank {
  var time = 0.0, moves = 0
  for at, station in present.stations {
    time = max(time, F64(loads[at].units) / F64(station.workers + gains[at]))
  }

  for at, work in present.operations {
    if places[at] != work.station { moves += 1 }
  }

  (time > pace, if time > pace { 0 } else { gains.sum() }, time, gains.sum(), moves)
}

// The best of all lines, however slow.
pub fn best_possible(present: Line, extra: Int = 0, pace: F64 = 0.0) -> Rank {
  best_within(present, extra, pace, F64.infinity())
    else panic("some arrangement keeps the placements")
}

// The best of the lines that are no slower than the present one, which a placement may leave none
// of.
pub fn best_proposal(present: Line, extra: Int, pace: F64) -> Rank? {
  best_within(present, extra, pace, rank(present, present).2)
}

// The best of the lines whose time is at most `limit`.
fn best_within(present: Line, extra: Int, pace: F64, limit: F64) -> Rank? {
  ways = ways_to_add(extra, present.stations.size)
  var best: Rank? = none
  for places in arrangements(present) {
    loads = loads_of(present, places)
    for gains in ways {
      found = rank_of(present, places, loads, gains, pace)
      if found.2 <= limit and found <= (best else found) { best = found }
    }
  }

  best
}

// Every way to place the operations that keeps the required order, the machines and the placements.
pub fn arrangements(line: Line) -> List<List<Size>> {
  var found: List<List<Size>> = [[]]
  for work in line.operations {
    for places in replace(edit found, []) {
      for at, station in line.stations {
        if work.machine is some(machine) and not station.machines.has(machine) { continue }
        if work.placed is some(named) and named != at { continue }
        if work.after.all(earlier => places[earlier] <= at) { found.push(places + [at]) }
      }
    }
  }

  found
}

// Every way to give out up to `extra` workers.
fn ways_to_add(extra: Int, station_count: Size) -> List<List<Int>> {
  var found: List<List<Int>> = [[]]
  for _ in 0..station_count {
    for gains in replace(edit found, []) {
      for gain in 0..=extra - gains.sum() { found.push(gains + [gain]) }
    }
  }

  found
}
