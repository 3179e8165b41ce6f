// Searches for moves and swaps that lower a line's tallest stack, which is its longest time. It's
// for lines that are too long for `exact.best`.
//
// Relieving the slowest station often takes a chain of steps, of which only the last one helps. So
// the search is simulated annealing: it sometimes takes a step for the worse, and remembers the
// best line that it has passed through. Its seed is fixed, so a line always gets the same proposal.
// A chain that's too long to be found by chance is left to `handovers.shift`.
//
// If `extra` workers may be added, they follow the work: each step shares them out again between
// its two stations.
//
// The search starts from a line whose placed operations are at their stations, and no step takes
// one away.
import random { Rng }
import ./cycle { CycleTime, Limit, Seconds }
import ./handovers
import ./line { Line, is_permitted, is_rearrangement, moved_operations, total_workers }
import ./steps { Step, is_allowed, take_step }

// Replaces `best` with each better line that the search finds.
pub fn improve(present: Line, edit best: Line, extra: Size) {
  proved require is_permitted(present, best, extra)
  claim is_permitted(present, best, extra) and not best.tallest().exceeds((old best).tallest())

  var rng = random.new(1)
  for aim in Aim.all {
    for round in rounds.filter(round => round.aim == aim) {
      for _ in 0..walks_per_round { anneal(present, edit best, extra, round, edit rng) }
    }

    shifted = handovers.shift(present, best, extra)
    if is_better(present, shifted, best) { best = shifted }
  }
}

// A shorter search, which stops as soon as `best` keeps the time `goal`.
pub fn speed_up(present: Line, edit best: Line, extra: Size, goal: CycleTime) {
  proved require is_permitted(present, best, extra)
  claim is_permitted(present, best, extra)

  var rng = random.new(2)
  for round in rounds.filter(round => round.aim is :lower_tallest) {
    best = handovers.shift_within(present, best, Limit { time: goal }, extra)
      else handovers.shift(present, best, extra)
    for _ in 0..walks_per_round {
      if not best.is_slower_than(goal) { return }
      anneal(present, edit best, extra, round, edit rng)
    }
  }
}

// The line is faster than its rival, or as fast with fewer changes.
fn is_better(present: Line, line: Line, rival: Line) -> Bool {
  claim if result { not line.tallest().exceeds(rival.tallest()) }

  if line.is_slower_than(rival.tallest()) { return false }
  rival.is_slower_than(line.tallest()) or changes(present, line) < changes(present, rival)
}

// Fewer are better, and one worker outweighs any number of moves.
data Changes { workers: Int, moves: Int }

Changes is Ordered

fn changes(present: Line, line: Line) -> Changes {
  Changes {
    workers: line.workers() - present.workers(),
    moves: moved_operations(present, line).size,
  }
}

type Aim = lower_tallest | fewer_moves

// `heat` is how much worse a step may be at first, as a share of the average operation's seconds.
// `move_cost` is the price of an operation that's away from its present station. It's a multiple of
// the heat, so that once a walk has cooled, no saving in moves is worth an overloaded station.
data Round { aim: Aim, heat: F64, move_cost: F64 }

// Moves get cheaper from round to round, so that a gain is first looked for with few of them.
const rounds: List<Round> = [
  Round { aim: :lower_tallest, heat: 0.01, move_cost: 4.0 },
  Round { aim: :lower_tallest, heat: 1.0, move_cost: 4.0 },
  Round { aim: :lower_tallest, heat: 0.6, move_cost: 2.0 },
  Round { aim: :lower_tallest, heat: 0.6, move_cost: 1.0 },
  Round { aim: :lower_tallest, heat: 0.3, move_cost: 1.0 },
  Round { aim: :lower_tallest, heat: 0.3, move_cost: 0.0 },
  Round { aim: :fewer_moves, heat: 1.0, move_cost: 3.0 },
  Round { aim: :fewer_moves, heat: 0.6, move_cost: 2.0 },
  Round { aim: :fewer_moves, heat: 0.3, move_cost: 3.0 },
  Round { aim: :fewer_moves, heat: 0.1, move_cost: 2.0 },
  Round { aim: :fewer_moves, heat: 0.01, move_cost: 6.0 },
]

const walks_per_round = 4
const tries_per_operation = 2000
const final_heat = 0.005

// Walks away from `best`, and replaces it whenever it passes through a better line.
fn anneal(present: Line, edit best: Line, extra: Size, round: Round, edit rng: Rng) {
  require present.operations.size == best.operations.size > 0
  proved require is_permitted(present, best, extra)
  claim is_permitted(present, best, extra) and not best.tallest().exceeds((old best).tallest())

  average = F64(present.total()) / F64(present.operations.size)
  tries = tries_per_operation * present.operations.size
  cooling = (final_heat / round.heat).pow(1.0 / F64(tries))
  var heat = round.heat * average
  order = present.search_order()
  var line = copy best, stacks = List.filled(best.stations.size, List<Size>())
  for operation in order { stacks[line.operations[operation].station].push(operation) }
  var made = changes(present, best)
  var best_made = made
  var best_tallest = best.tallest()

  for _ in 0..tries {
    invariant is_permitted(present, line, extra) and is_permitted(present, best, extra)
    invariant made.workers == total_workers(line.stations) - total_workers(present.stations)
    invariant best_tallest == best.tallest() and not best_tallest.exceeds((old best).tallest())

    heat *= cooling
    goal = Limit { time: best_tallest, is_strict: round.aim is :lower_tallest }
    spare = extra - made.workers
    if extra > 0 and rng.chance(0.1) {
      // Workers can also pass between stations that no operation could.
      (from, to) = (Size(rng.below(line.stations.size)), Size(rng.below(line.stations.size)))
      if from == to { continue }
      pair = pair_after(present, line, from, to, 0, spare, goal)
      made.workers += seat_workers(edit line, pair)
    } else {
      step = pick_step(present, line, order, stacks, edit rng) else continue
      from = line.operations[step.operation].station
      pair = pair_after(present, line, from, step.station, shifted_work(line, step), spare, goal)
      more_moves = added_moves(present, line, step)
      harm = added_overload(line, pair, goal, average) + F64(more_moves) * round.move_cost * heat
      if harm > 0.0 and rng.float() >= (-harm / heat).exp() { continue }

      restack(edit stacks, step.operation, from, step.station)
      if step.partner is some(partner) { restack(edit stacks, partner, step.station, from) }
      take_step(edit line, step)
      made.moves += more_moves
      if extra > 0 { made.workers += seat_workers(edit line, pair) }
    }

    if line.is_slower_than(best_tallest) { continue }
    if best_tallest.exceeds(line.tallest()) or made < best_made {
      best = copy line
      best_made = made
      best_tallest = line.tallest()
    }
  }
}

// Two stations, with the seconds and workers that each would have.
data Pair { from: Size, to: Size, giver: CycleTime, taker: CycleTime }

// Passes `work` from one station to another. Their added workers, and the `spare` ones, then go one
// at a time to whichever is further above the goal, until neither is.
fn pair_after(
  present: Line,
  line: Line,
  from: Size,
  to: Size,
  work: Seconds,
  spare: Int,
  goal: Limit,
) -> Pair {
  claim result.from == from and result.to == to
  claim result.giver.garments >= present.stations[from].workers
  claim result.taker.garments >= present.stations[to].workers
  claim result.giver.garments + result.taker.garments <= max(
    present.stations[from].workers + present.stations[to].workers,
    line.stations[from].workers + line.stations[to].workers + spare,
  )

  var giver = CycleTime {
    seconds: line.loads[from] - work,
    garments: present.stations[from].workers,
  }

  var taker = CycleTime { seconds: line.loads[to] + work, garments: present.stations[to].workers }
  most = line.stations[from].workers + line.stations[to].workers + spare
  while giver.garments + taker.garments < most and not (goal.allows(giver) and goal.allows(taker)) {
    if goal.excess(giver) > goal.excess(taker) { giver.garments += 1 } else { taker.garments += 1 }
  }

  Pair { from, to, giver, taker }
}

// Gives the two stations their workers, and returns how many more the line now has.
fn seat_workers(edit line: Line, pair: Pair) -> Int {
  require pair.from != pair.to
  claim is_rearrangement(old line, line) and line.operations == (old line).operations
  claim total_workers(line.stations) == total_workers((old line).stations) + result
  claim result
    == pair.giver.garments
      + pair.taker.garments
      - (old line).stations[pair.from].workers
      - (old line).stations[pair.to].workers
  claim every at, station in line.stations {
    station.workers
      == if at == pair.from {
        pair.giver.garments
      } else if at == pair.to {
        pair.taker.garments
      } else {
        (old line).stations[at].workers
      }
  }

  before = line.stations[pair.from].workers + line.stations[pair.to].workers
  line.set_workers(pair.from, pair.giver.garments)
  line.set_workers(pair.to, pair.taker.garments)
  pair.giver.garments + pair.taker.garments - before
}

// Picks a move or a swap at random. It's none if the pick would break a rule.
fn pick_step(
  present: Line,
  line: Line,
  order: [Size],
  stacks: [List<Size>],
  edit rng: Rng,
) -> Step? {
  claim if result is some(step) {
    is_allowed(line, step) and step.station != line.operations[step.operation].station
  }

  operation = order[rng.below(order.size)]
  (first, last) = line.window(operation)

  // Going back gets extra chances, since it's one station among many on a long line.
  station = if rng.chance(0.1) {
    present.operations[operation].station
  } else {
    Size(rng.between(first, last))
  }

  if station == line.operations[operation].station or not line.can_move(operation, station) {
    return none
  }

  partner = if rng.chance(0.5) { rng.choice(stacks[station]) } else { none }
  if partner is some(other) and not line.can_swap(operation, other) { return none }
  Step { operation, station, partner }
}

// `stacks` lists each station's operations, so that a partner can be picked without a search.
fn restack(edit stacks: [List<Size>], operation: Size, from: Size, to: Size) {
  stacks[from].retain(other => other != operation)
  stacks[to].push(operation)
}

// How many more operations a step would leave away from their present stations.
fn added_moves(present: Line, line: Line, step: Step) -> Int {
  from = line.operations[step.operation].station
  added = leaving(present.operations[step.operation].station, from, step.station)
  partner = step.partner else return added
  added + leaving(present.operations[partner].station, step.station, from)
}

fn leaving(home: Size, from: Size, to: Size) -> Int {
  if from == home { 1 } else if to == home { -1 } else { 0 }
}

// The seconds that a step takes from its operation's station.
fn shifted_work(line: Line, step: Step) -> Seconds {
  work = line.operations[step.operation].seconds
  partner = step.partner else return work
  work - line.operations[partner].seconds
}

// How much further the two stations would be above the goal.
fn added_overload(line: Line, pair: Pair, goal: Limit, average: F64) -> F64 {
  overload(pair.giver, goal, average)
    - overload(line.time(pair.from), goal, average)
    + overload(pair.taker, goal, average)
    - overload(line.time(pair.to), goal, average)
}

// Being over at all has a price, or a miss by a hundredth of a second would look like success.
fn overload(time: CycleTime, goal: Limit, average: F64) -> F64 {
  if goal.allows(time) { 0.0 } else { F64(goal.excess(time)) + 0.1 * average }
}
