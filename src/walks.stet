// Random walks of moves and swaps that lower a line's tallest stack, which is its longest time.
// They're for lines that are too long for `exact.best`.
//
// Relieving the slowest station often takes a chain of steps, of which only the last one helps. So
// the search is simulated annealing: it sometimes takes a step for the worse, and remembers the
// best line that it has passed through. Its seed is fixed, so a line always gets the same proposal.
// A chain that's too long to be found by chance is left to `handovers.shift`.
//
// If `extra` workers may be added, they follow the work: each step shares them out again between
// its two stations.
//
// The search starts from a line whose placed operations are at their stations, and no step takes
// one away.
import random { Rng }
import ./cycle { CycleTime, Limit, Seconds }
import ./handovers
import ./line { Line, is_permitted, is_rearrangement, moved_operations, total_workers }
import ./steps { Step, is_allowed, take_step }

// Replaces `best` with each better line that the search finds.
pub fn improve(present: Line, edit best: Line, extra: Size) {
  proved require is_permitted(present, best, extra)
  claim is_permitted(present, best, extra) and not best.tallest().exceeds((old best).tallest())

  var rng = random.new(1)
  for aim in Aim.all {
    for round in rounds.filter(round => round.aim == aim) {
      for _ in 0..walks_per_round { anneal(present, edit best, extra, round, edit rng) }
    }

    shifted = handovers.shift(present, best, extra)
    if is_better(present, shifted, best) { best = shifted }
  }
}

// A shorter search, which stops as soon as `best` keeps the time `goal`.
pub fn speed_up(present: Line, edit best: Line, extra: Size, goal: CycleTime) {
  proved require is_permitted(present, best, extra)
  claim is_permitted(present, best, extra)

  var rng = random.new(2)
  for round in rounds.filter(round => round.aim is :lower_tallest) {
    best = handovers.shift_within(present, best, Limit { time: goal }, extra)
      else handovers.shift(present, best, extra)
    for _ in 0..walks_per_round {
      if not best.is_slower_than(goal) { return }
      anneal(present, edit best, extra, round, edit rng)
    }
  }
}

// The line is faster than its rival, or as fast with fewer changes.
fn is_better(present: Line, line: Line, rival: Line) -> Bool {
  claim if result { not line.tallest().exceeds(rival.tallest()) }

  if line.is_slower_than(rival.tallest()) { return false }
  rival.is_slower_than(line.tallest()) or changes(present, line) < changes(present, rival)
}

// Fewer are better, and one worker outweighs any number of moves.
data Changes { workers: Int, moves: Int }

Changes is Ordered

fn changes(present: Line, line: Line) -> Changes {
  Changes {
    workers: line.workers() - present.workers(),
    moves: moved_operations(present, line).size,
  }
}

type Aim = lower_tallest | fewer_moves

// `heat` is how much worse a step may be at first, as a share of the average operation's seconds.
// `move_cost` is the price of an operation that's away from its present station. It's a multiple of
// the heat, so that once a walk has cooled, no saving in moves is worth an overloaded station.
data Round { aim: Aim, heat: F64, move_cost: F64 }

// Moves get cheaper from round to round, so that a gain is first looked for with few of them.
const rounds: List<Round> = [
  Round { aim: :lower_tallest, heat: 0.01, move_cost: 4.0 },
  Round { aim: :lower_tallest, heat: 1.0, move_cost: 4.0 },
  Round { aim: :lower_tallest, heat: 0.6, move_cost: 2.0 },
  Round { aim: :lower_tallest, heat: 0.6, move_cost: 1.0 },
  Round { aim: :lower_tallest, heat: 0.3, move_cost: 1.0 },
  Round { aim: :lower_tallest, heat: 0.3, move_cost: 0.0 },
  Round { aim: :fewer_moves, heat: 1.0, move_cost: 3.0 },
  Round { aim: :fewer_moves, heat: 0.6, move_cost: 2.0 },
  Round { aim: :fewer_moves, heat: 0.3, move_cost: 3.0 },
  Round { aim: :fewer_moves, heat: 0.1, move_cost: 2.0 },
  Round { aim: :fewer_moves, heat: 0.01, move_cost: 6.0 },
]

const walks_per_round = 4
const tries_per_operation = 2000
const final_heat = 0.005

// How often a try passes workers between two stations, if any may be added, and moves no work.
const chance_of_passing_workers = 0.1

// Going back to the present station gets extra chances, since it's one among many on a long line.
const chance_of_going_back = 0.1
const chance_of_swap = 0.5

// Being over the goal at all has a price, or a miss by a hundredth of a second would look like
// success. It's a share of the average operation's seconds.
const price_of_missing = 0.1

// Walks away from `best`, and replaces it whenever it passes through a better line.
fn anneal(present: Line, edit best: Line, extra: Size, round: Round, edit rng: Rng) {
  require present.operations.size == best.operations.size > 0
  proved require is_permitted(present, best, extra)
  claim is_permitted(present, best, extra) and not best.tallest().exceeds((old best).tallest())

  tries = tries_per_operation * present.operations.size
  cooling = (final_heat / round.heat).pow(1.0 / F64(tries))
  var walk = Walk(present, best, round)
  var best_made = walk.made, best_tallest = best.tallest()
  for _ in 0..tries {
    // Every line on the way is permitted, so any of them may become the best.
    invariant is_walk_of(present, walk, extra) and is_permitted(present, best, extra)
    invariant best_tallest == best.tallest() and not best_tallest.exceeds((old best).tallest())

    walk.heat *= cooling
    goal = Limit { time: best_tallest, is_strict: round.aim is :lower_tallest }
    has_changed = if extra > 0 and rng.chance(chance_of_passing_workers) {
      walk.try_passing_workers(present, extra, goal, edit rng)
    } else {
      walk.try_step(present, extra, goal, edit rng)
    }

    if not has_changed or walk.line.is_slower_than(best_tallest) { continue }
    if best_tallest.exceeds(walk.line.tallest()) or walk.made < best_made {
      best = copy walk.line
      best_made = walk.made
      best_tallest = best.tallest()
    }
  }
}

// Where a walk has got to, and how it prices its next step. Its two kinds of try are inline, since
// the calls would add up to 5% to a search.
type Walk {
  line: Line,
  made: Changes,             // How `line` differs from the present one.
  order: List<Size>,         // The operations that a step is picked from.
  stacks: List<List<Size>>,  // Each station's operations, so that a partner is quick to pick.
  average: F64,              // The average operation's seconds.
  move_cost: F64,
  heat: F64,  // In seconds.
}

spec fn is_walk_of(present: Line, walk: Walk, extra: Int) -> Bool {
  is_permitted(present, walk.line, extra)
    and walk.made.workers == total_workers(walk.line.stations) - total_workers(present.stations)
}

fn Walk.new(present: Line, start: Line, round: Round) -> Walk {
  average = F64(present.total()) / F64(present.operations.size)
  order = present.search_order()
  var stacks = List.filled(start.stations.size, List<Size>())
  for operation in order { stacks[start.operations[operation].station].push(operation) }
  Walk {
    line: start,
    made: changes(present, start),
    order,
    stacks,
    average,
    move_cost: round.move_cost,
    heat: round.heat * average,
  }
}

// Workers can also pass between stations that no operation could. Returns false if it picks the
// same station twice.
inline fn Walk.try_passing_workers(
  edit self,
  present: Line,
  extra: Size,
  goal: Limit,
  edit rng: Rng,
) -> Bool {
  proved require is_walk_of(present, self, extra)
  claim is_walk_of(present, self, extra)

  (from, to) = (Size(rng.below(@line.stations.size)), Size(rng.below(@line.stations.size)))
  if from == to { return false }
  pair = pair_after(present, @line, from, to, 0, extra - @made.workers, goal)
  @made.workers += seat_workers(edit @line, pair)
  true
}

// Picks a move or a swap, and returns whether it was taken. One that does harm is taken by chance,
// and less often as the walk cools.
inline fn Walk.try_step(edit self, present: Line, extra: Size, goal: Limit, edit rng: Rng) -> Bool {
  proved require is_walk_of(present, self, extra)
  claim is_walk_of(present, self, extra)

  step = pick_step(present, @line, @order, @stacks, edit rng) else return false
  from = @line.operations[step.operation].station
  spare = extra - @made.workers
  pair = pair_after(present, @line, from, step.station, shifted_work(@line, step), spare, goal)
  more_moves = added_moves(present, @line, step)
  harm = @harm(pair, more_moves, goal)
  if harm > 0.0 and rng.float() >= (-harm / @heat).exp() { return false }

  restack(edit @stacks, step, from)
  take_step(edit @line, step)
  @made.moves += more_moves
  if extra > 0 { @made.workers += seat_workers(edit @line, pair) }
  true
}

// A step's price, in seconds. It's below 0 if the step helps.
fn Walk.harm(self, pair: Pair, more_moves: Int, goal: Limit) -> F64 {
  added_overload(@line, pair, goal, @average) + F64(more_moves) * @move_cost * @heat
}

// Two stations, with the seconds and workers that each would have.
data Pair { from: Size, to: Size, giver: CycleTime, taker: CycleTime }

// Passes `work` from one station to another. Their added workers, and the `spare` ones, then go one
// at a time to whichever is further above the goal, until neither is.
fn pair_after(
  present: Line,
  line: Line,
  from: Size,
  to: Size,
  work: Seconds,
  spare: Int,
  goal: Limit,
) -> Pair {
  claim result.from == from and result.to == to
  claim result.giver.workers() >= present.stations[from].workers
  claim result.taker.workers() >= present.stations[to].workers
  claim result.giver.workers() + result.taker.workers() <= max(
    present.stations[from].workers + present.stations[to].workers,
    line.stations[from].workers + line.stations[to].workers + spare,
  )

  var giver = CycleTime {
    seconds: line.loads[from] - work,
    garments: present.stations[from].workers,
  }

  var taker = CycleTime { seconds: line.loads[to] + work, garments: present.stations[to].workers }
  most = line.stations[from].workers + line.stations[to].workers + spare
  while giver.workers() + taker.workers() < most
      and not (goal.allows(giver) and goal.allows(taker)) {
    if goal.excess(giver) > goal.excess(taker) {
      giver = giver.plus_worker()
    } else {
      taker = taker.plus_worker()
    }
  }

  Pair { from, to, giver, taker }
}

// Gives the two stations their workers, and returns how many more the line now has.
fn seat_workers(edit line: Line, pair: Pair) -> Int {
  require pair.from != pair.to
  claim is_rearrangement(old line, line) and line.operations == (old line).operations
  claim total_workers(line.stations) == total_workers((old line).stations) + result
  claim result
    == pair.giver.workers()
      + pair.taker.workers()
      - (old line).stations[pair.from].workers
      - (old line).stations[pair.to].workers
  claim every at, station in line.stations {
    station.workers
      == if at == pair.from {
        pair.giver.workers()
      } else if at == pair.to {
        pair.taker.workers()
      } else {
        (old line).stations[at].workers
      }
  }

  before = line.stations[pair.from].workers + line.stations[pair.to].workers
  line.set_workers(pair.from, pair.giver.workers())
  line.set_workers(pair.to, pair.taker.workers())
  pair.giver.workers() + pair.taker.workers() - before
}

// Picks a move or a swap at random. It's none if the pick would break a rule.
fn pick_step(
  present: Line,
  line: Line,
  order: [Size],
  stacks: [List<Size>],
  edit rng: Rng,
) -> Step? {
  claim if result is some(step) {
    is_allowed(line, step) and step.station != line.operations[step.operation].station
  }

  operation = order[rng.below(order.size)]
  (first, last) = line.window(operation)
  station = if rng.chance(chance_of_going_back) {
    present.operations[operation].station
  } else {
    Size(rng.between(first, last))
  }

  if station == line.operations[operation].station or not line.can_move(operation, station) {
    return none
  }

  partner = if rng.chance(chance_of_swap) { rng.choice(stacks[station]) } else { none }
  if partner is some(other) and not line.can_swap(operation, other) { return none }
  Step { operation, station, partner }
}

// Makes the step in each station's list of operations. It's from the station `from`.
fn restack(edit stacks: [List<Size>], step: Step, from: Size) {
  stacks[from].retain(other => other != step.operation)
  stacks[step.station].push(step.operation)
  partner = step.partner else return
  stacks[step.station].retain(other => other != partner)
  stacks[from].push(partner)
}

// How many more operations a step would leave away from their present stations.
fn added_moves(present: Line, line: Line, step: Step) -> Int {
  from = line.operations[step.operation].station
  added = leaving(present.operations[step.operation].station, from, step.station)
  partner = step.partner else return added
  added + leaving(present.operations[partner].station, step.station, from)
}

fn leaving(home: Size, from: Size, to: Size) -> Int {
  if from == home { 1 } else if to == home { -1 } else { 0 }
}

// The seconds that a step takes from its operation's station.
fn shifted_work(line: Line, step: Step) -> Seconds {
  work = line.operations[step.operation].seconds
  partner = step.partner else return work
  work - line.operations[partner].seconds
}

// How much further the two stations would be above the goal.
fn added_overload(line: Line, pair: Pair, goal: Limit, average: F64) -> F64 {
  overload(pair.giver, goal, average)
    - overload(line.time(pair.from), goal, average)
    + overload(pair.taker, goal, average)
    - overload(line.time(pair.to), goal, average)
}

fn overload(time: CycleTime, goal: Limit, average: F64) -> F64 {
  if goal.allows(time) { 0.0 } else { F64(goal.excess(time)) + price_of_missing * average }
}
