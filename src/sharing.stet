// What exact.stet and handovers.stet have in common. Both go along the line a station at a time,
// and keep the best way to have done each part of the work within a limit on the time.
//
// They differ in which parts they try, so each has its own `Done`, which says what's been done.
import ./cycle { CycleTime, Limit, Seconds }
import ./line { Line, Operation, Station, is_permitted }

// A way for the stations so far to do part of the work. The last of them is handed a garment with
// `handed` done, and `gain` of the added workers are its own.
pub data Share<Done: Plain> { handed: Done, added: Int = 0, moves: Int = 0, gain: Size = 0 }

pub fn Share.beats(self, rival: Share<Done>) -> Bool {
  (@added, @moves) < (rival.added, rival.moves)
}

// A share whose last station is still being given work, and that station's time.
pub data Stack<Done: Plain> { share: Share<Done>, time: CycleTime }

// The next station, with no work yet. The earlier ones have done `handed`, as `before` says.
pub fn empty_stack<Done: Plain>(
  before: Share<Done>,
  handed: Done,
  station: Station,
) -> Stack<Done> {
  Stack {
    share: Share { ..before, handed, gain: 0 },
    time: CycleTime { seconds: 0, garments: station.workers },
  }
}

// Puts the work on top, and adds workers until the stack is within the limit. It's none if the line
// would then have more than `extra` of them.
pub fn Stack.topped(
  self,
  work: Operation,
  station: Size,
  limit: Limit,
  extra: Size,
) -> Stack<Done>? {
  var share = @share, time = @time.plus(work.seconds)
  while not limit.allows(time) {
    if share.added >= extra { return none }
    time = time.plus_worker()
    share.gain += 1
    share.added += 1
  }

  if work.station != station { share.moves += 1 }
  Stack { share, time }
}

// The line with each operation at its station in `places`, and each station's `gains` in workers.
// The searches aren't proved, so this checks their work.
pub fn arranged(present: Line, places: [Size], gains: [Size], extra: Size) -> Line {
  claim is_permitted(present, result, extra)

  var line = present.rearranged(places) catch _ { panic("the order and the machines were kept to") }

  for at, station in present.stations { line.set_workers(at, station.workers + gains[at]) }

  if line.workers() > present.workers() + extra { panic("the extra workers were kept to") }
  if not line.keeps_placements() { panic("the placements were kept to") }
  line
}

// The fastest line there is, if `start` is one, and `find` returns one within a limit whenever it
// can.
pub fn fastest<E>(start: Line, find: fn(Limit) -> Line? fails E) -> Line {
  // Only the first try in each turn is exact. The second halves the times that are left to try.
  var least = start.tallest(), too_fast = Seconds(0)
  while find(Limit { time: least, is_strict: true }) is some(faster) {
    least = faster.tallest()
    halfway = CycleTime { seconds: too_fast + (least.rounded_down() - too_fast).div(2, :floor) }
    match find(Limit { time: halfway }) {
      some(found) => least = found.tallest()
      none => too_fast = halfway.seconds
    }
  }

  find(Limit { time: least }) else panic("some line had that time")
}
