// A sewing line: its stations, its operations, and which station does each.
//
// The line's rules are claims on its type, so no other module can hold a line that breaks them.
import graph
import ./cycle { CycleTime, Seconds, ticks }

// Stations and operations refer to each other by their positions in the line's lists.
pub data Operation {
  id: Text,
  name: Text,
  seconds: Seconds,
  machine: Text?,     // Handwork needs none.
  after: List<Size>,  // The operations that it depends on.
  station: Size,
  placed: Size? = none,  // The station that the user wants it to have in the proposed line.
}

pub type Workers = Int where it >= 1

// A station's workers take garments in turn, and each does all of its operations.
pub data Station { number: Int, machines: List<Text>, workers: Workers = 1 }

pub fn Station.can_do(self, operation: Operation) -> Bool {
  claim result == (operation.machine is none or any m in @machines { operation.machine == m })

  machine = operation.machine else return true
  @machines.has(machine)
}

// Garments pass through the stations from first to last, and a station does its operations in the
// order that they're listed.
pub type Line {
  pub readonly stations: List<Station>,
  pub readonly operations: List<Operation>,
  pub readonly loads: List<Seconds>,  // The seconds that each station spends on a garment.
  followers: List<List<Size>>,        // For each operation, those that depend on it.
}
  claim @loads.size == @stations.size > 0
  claim are_numbered_in_order(@stations)
  claim every operation in @operations { operation.seconds > 0 }
  claim is_well_formed(@stations, @operations)
  claim has_machines(@stations, @operations)
  claim is_in_order(@operations)
  claim every station, load in @loads { load.units == work_at(@operations, station) }
  claim @loads.sum(load => load.units) == total_work(@operations)
  claim are_followers(@followers, @operations)

// The rules compare stations by position, and a user knows them by number, so the two must agree.
pub spec fn are_numbered_in_order(stations: [Station]) -> Bool {
  every at, station in stations {
    every earlier in 0..at { stations[earlier].number < station.number }
  }
}

// Every position exists, and an operation is listed later than those that it depends on.
pub spec fn is_well_formed(stations: [Station], operations: [Operation]) -> Bool {
  every at, operation in operations {
    operation.station < stations.size and every earlier in operation.after { earlier < at }
  }
}

pub spec fn has_machines(stations: [Station], operations: [Operation]) -> Bool {
  every operation in operations {
    operation.station < stations.size and stations[operation.station].can_do(operation)
  }
}

pub spec fn is_in_order(operations: [Operation]) -> Bool {
  every operation in operations {
    every earlier in operation.after {
      earlier < operations.size and operations[earlier].station <= operation.station
    }
  }
}

// Each placed operation is at the station that was named for it. The present line needn't be.
pub spec fn is_as_placed(operations: [Operation]) -> Bool {
  every operation in operations {
    if operation.placed is some(station) { operation.station == station }
  }
}

spec fn are_followers(followers: [List<Size>], operations: [Operation]) -> Bool {
  followers.size == operations.size and every at, listed in followers {
    (every later in listed { later < operations.size and operations[later].after.has(at) })
      and every later, operation in operations {
        if operation.after.has(at) { listed.has(later) }
      }
  }
}

// The two lines have the same stations and operations, and differ only in which station does what,
// and with how many workers.
pub spec fn is_rearrangement(before: Line, after: Line) -> Bool {
  after.stations.size == before.stations.size
    and (every at, station in before.stations {
      after.stations[at] == Station { ..station, workers: after.stations[at].workers }
    })
    and after.operations.size == before.operations.size
    and every at, operation in before.operations {
      after.operations[at] == Operation { ..operation, station: after.operations[at].station }
    }
}

pub spec fn loses_no_worker(before: Line, after: Line) -> Bool {
  after.stations.size == before.stations.size
    and every at, station in before.stations { station.workers <= after.stations[at].workers }
}

// No station loses a worker, and they gain no more than `extra` between them.
pub spec fn adds_at_most(before: Line, after: Line, extra: Int) -> Bool {
  loses_no_worker(before, after)
    and total_workers(after.stations) <= total_workers(before.stations) + extra
}

// All that the user permits: the operations are rearranged with the placed ones at their stations,
// and up to `extra` workers are added.
pub spec fn is_permitted(present: Line, line: Line, extra: Int) -> Bool {
  is_rearrangement(present, line)
    and is_as_placed(line.operations)
    and adds_at_most(present, line, extra)
}

// These two are in hundredths of a second.
pub spec fn total_work(operations: [Operation]) -> Int {
  operations.sum(operation => operation.seconds.units)
}

pub spec fn work_at(operations: [Operation], station: Int) -> Int {
  operations.sum(operation => if operation.station == station {
    operation.seconds.units
  } else {
    0
  })
}

pub spec fn total_workers(stations: [Station]) -> Int { stations.sum(station => station.workers) }

// No rearrangement changes the total seconds.
pub proof fn work_is_unchanged(before: Line, after: Line) {
  require is_rearrangement(before, after)
  claim total_work(after.operations) == total_work(before.operations)
}

// A stack is at least as tall as each operation in it.
pub proof fn stack_holds(line: Line, at: Int) {
  require 0 <= at < line.operations.size
  claim line.operations[at].seconds <= line.loads[line.operations[at].station]
}

// No one station gains more than the line does.
pub proof fn gain_is_bounded(before: Line, after: Line, extra: Int, at: Int) {
  require adds_at_most(before, after, extra), 0 <= at < before.stations.size
  claim after.stations[at].workers <= before.stations[at].workers + extra
}

// A line can't keep getting faster for ever, if it never has more than `most` workers.
pub proof fn faster_has_fewer_ticks(fast: Line, slow: Line, most: Int) {
  require total_workers(fast.stations) <= most, total_workers(slow.stations) <= most
  require slow.tallest().exceeds(fast.tallest())
  claim 0 <= ticks(fast.tallest(), most) < ticks(slow.tallest(), most)

  cycle.ticks_keep_order(fast.tallest(), slow.tallest(), most)
}

// A line that keeps a time has the workers to do all its work in that time.
pub proof fn has_enough_workers(line: Line, time: CycleTime) {
  require not line.tallest().exceeds(time)
  claim total_work(line.operations) * time.garments
    <= time.seconds.units * total_workers(line.stations)

  loads_add_up(line.loads, line.stations, time)
}

proof fn loads_add_up(loads: [Seconds], stations: [Station], time: CycleTime) {
  require loads.size == stations.size
  require every at, load in loads {
    load.units * time.garments <= time.seconds.units * stations[at].workers
  }

  claim loads.sum(load => load.units) * time.garments
    <= time.seconds.units * total_workers(stations)

  if loads.size > 0 {
    loads_add_up(loads[..loads.size - 1], stations[..loads.size - 1], time)
  }
}

pub type Fault = lacks_machine(operation: Size) | too_early(operation: Size, depends_on: Size)

pub fn Line.new(take stations: List<Station>, take operations: List<Operation>) -> Line {
  require stations.size > 0
  proved require are_numbered_in_order(stations)
  proved require every operation in operations { operation.seconds > 0 }
  require every at, operation in operations {
    operation.station < stations.size and every earlier in operation.after { earlier < at }
  }

  claim succeeds == (has_machines(old stations, old operations) and is_in_order(old operations))
  claim if succeeds {
    result.stations == old stations and result.operations == old operations
  }

  var loads = List.filled(stations.size, Seconds(0))
  for at, operation in operations {
    if not stations[operation.station].can_do(operation) { fail Fault.lacks_machine(at) }
    if operation.after.first_where(e => operations[e].station > operation.station) is some(late) {
      fail Fault.too_early(at, late)
    }

    loads[operation.station] += operation.seconds
  }

  followers = find_followers(operations)
  Line { stations, operations, loads, followers }
}

// The same line with each operation at its station in `places`, unless that breaks a rule.
pub fn Line.rearranged(self, places: [Size]) -> Line {
  require places.size == @operations.size
  claim if succeeds {
    is_rearrangement(self, result) and result.stations == @stations
  }

  Line(@stations, List.filled_by(places.size, at => Operation {
    ..@operations[at],
    station: places[at],
  }))
}

fn find_followers(operations: [Operation]) -> List<List<Size>> {
  claim are_followers(result, operations)

  List.filled_by(
    operations.size,
    at => positions_where(operations, later => later.after.has(Size(at))),
  )
}

fn positions_where(operations: [Operation], matches: pure fn(Operation) -> Bool) -> List<Size> {
  claim every at in result { at < operations.size }
  claim every at, operation in operations { result.has(at) == matches(operation) }
  claim every i in 0..result.size {
    every j in 0..i { result[j] < result[i] }
  }

  var positions = List<Size>()
  for at, operation in operations {
    if matches(operation) { positions.push(at) }
  }

  positions
}

// The operations that are at another station in `proposed`.
pub fn moved_operations(present: Line, proposed: Line) -> List<Size> {
  require present.operations.size == proposed.operations.size
  claim every at in result { at < present.operations.size }
  claim every at, operation in proposed.operations {
    result.has(at) == (operation.station != present.operations[at].station)
  }

  claim result.all_distinct(at => at)

  var moved = List<Size>()
  for at, operation in proposed.operations {
    invariant moved.all_distinct(earlier => earlier) and every earlier in moved { earlier < at }

    if operation.station != present.operations[at].station { moved.push(at) }
  }

  moved
}

// A station's seconds divided by its workers.
pub fn Line.time(self, station: Size) -> CycleTime {
  require station < @stations.size
  claim result.seconds.units == work_at(@operations, station)
  claim result.garments == @stations[station].workers

  CycleTime { seconds: @loads[station], garments: @stations[station].workers }
}

// The first of the stations with the longest time.
pub fn Line.slowest(self) -> Size {
  claim result < @stations.size
  claim every station in 0..@stations.size { not @time(station).exceeds(@time(result)) }
  claim every station in 0..result { @time(result).exceeds(@time(station)) }

  var slowest: Size = 0
  for station in 1..@stations.size {
    if @time(station).exceeds(@time(slowest)) { slowest = station }
  }

  slowest
}

// The slowest station's time. The line finishes one garment in this time.
pub fn Line.tallest(self) -> CycleTime { @time(@slowest()) }

pub fn Line.is_slower_than(self, time: CycleTime) -> Bool {
  claim result == @tallest().exceeds(time)

  for station in 0..@stations.size {
    if @time(station).exceeds(time) { return true }
  }

  false
}

pub fn Line.workers(self) -> Int {
  claim result == total_workers(@stations)

  @stations.sum(station => station.workers)
}

pub fn Line.total(self) -> Seconds {
  claim result.units == total_work(@operations)

  @loads.sum()
}

// The operations at one station, in the order that they're done.
pub fn Line.stack(self, station: Size) -> List<Size> {
  // An operation is in its own station's stack, once, and in no other.
  claim every at in result { at < @operations.size }
  claim every at, operation in @operations { result.has(at) == (operation.station == station) }
  claim every i in 0..result.size {
    every j in 0..i { result[j] < result[i] }
  }

  positions_where(@operations, operation => operation.station == station)
}

// Each operation comes after those that it depends on, and otherwise they go by their ids. Their
// positions follow the file's rows, which mustn't change a proposal, so a search uses this order.
pub fn Line.search_order(self) -> List<Size> {
  claim every at in result { at < @operations.size }
  claim every at in 0..@operations.size { result.has(at) }

  // The shorter id is first, so that 9 comes before 10.
  by_id = List
    .filled_by(@operations.size, at => Size(at))
    .sorted_by(at => (@operations[at].id.size, @operations[at].id[..]))
  dependencies = by_id.flat_map(at => @operations[at].after.map(earlier => (at, earlier)))
  :sorted(sorted) = graph.dependency_order(by_id, dependencies) else panic("a line has no circle")

  // The ranks only sort the operations, so a mistake in them can't lose one.
  var ranks = List.filled(sorted.size, 0)
  for rank, at in sorted { ranks[at] = rank }
  by_id.sorted_by(at => ranks[at])
}

// The machines that a station's operations use, which leaves out its spare ones.
pub fn Line.machines_in_use(self, station: Size) -> List<Text> {
  claim every operation in @operations {
    if operation.station == station and operation.machine is some(machine) { result.has(machine) }
  }

  claim every machine in result {
    any operation in @operations {
      operation.station == station and operation.machine == machine
    }
  }

  var machines = List<Text>()
  for operation in @operations {
    if operation.station == station and operation.machine is some(machine) {
      machines.push_unique(machine)
    }
  }

  machines
}

// The first and last stations that the required order lets an operation have, if no other moves.
pub fn Line.window(self, at: Size) -> (Size, Size) {
  require at < @operations.size
  claim result.0 <= @operations[at].station <= result.1 < @stations.size
  claim every earlier in @operations[at].after { @operations[earlier].station <= result.0 }
  claim every later in @operations {
    if later.after.has(at) { result.1 <= later.station }
  }

  var first: Size = 0, last: Size = @stations.size - 1
  for earlier in @operations[at].after { first = max(first, @operations[earlier].station) }
  for later in @followers[at] { last = min(last, @operations[later].station) }
  (first, last)
}

// The station has the operation's machine, and the operation wasn't placed at another.
pub fn Line.can_take(self, station: Size, operation: Operation) -> Bool {
  (operation.placed is none or operation.placed == station) and @stations[station].can_do(operation)
}

pub fn Line.keeps_placements(self) -> Bool {
  claim result == is_as_placed(@operations)

  @operations.all(operation => operation.placed is none or operation.placed == operation.station)
}

pub fn Line.can_move(self, at: Size, station: Size) -> Bool {
  require at < @operations.size

  (first, last) = @window(at)
  first <= station <= last and @can_take(station, @operations[at])
}

// Two operations can trade stations if each could move alone, and neither depends on the other.
pub fn Line.can_swap(self, one: Size, other: Size) -> Bool {
  require one < @operations.size, other < @operations.size

  @can_move(one, @operations[other].station)
    and @can_move(other, @operations[one].station)
    and not @operations[one].after.has(other)
    and not @operations[other].after.has(one)
}

pub fn Line.move(edit self, at: Size, station: Size) {
  proved require at < @operations.size and @can_move(at, station)
  claim is_rearrangement(old self, self) and @stations == old @stations
  claim every i, operation in @operations {
    operation.station == if i == at { station } else { (old @operations)[i].station }
  }

  @loads[@operations[at].station] -= @operations[at].seconds
  @loads[station] += @operations[at].seconds
  @operations[at].station = station
}

pub fn Line.swap(edit self, one: Size, other: Size) {
  proved require one < @operations.size and other < @operations.size and @can_swap(one, other)
  claim is_rearrangement(old self, self) and @stations == old @stations

  first = @operations[one].station
  second = @operations[other].station
  difference = @operations[one].seconds - @operations[other].seconds
  @loads[first] -= difference
  @loads[second] += difference
  @operations[one].station = second
  @operations[other].station = first
}

// Says where an operation has to be in the proposed line. It isn't moved there yet.
pub fn Line.place(edit self, at: Size, station: Size) {
  require at < @operations.size
  claim @stations == old @stations and @operations.size == (old @operations).size
  claim every i, operation in old @operations {
    @operations[i]
      == Operation { ..operation, placed: if i == at { station } else { operation.placed } }
  }

  @operations[at].placed = station
}

pub fn Line.set_workers(edit self, station: Size, workers: Workers) {
  require station < @stations.size
  claim is_rearrangement(old self, self) and @operations == old @operations and @loads == old @loads
  claim every at, each in @stations {
    each.workers == if at == station { workers } else { (old @stations)[at].workers }
  }

  claim total_workers(@stations)
    == total_workers(old @stations) - (old @stations)[station].workers + workers

  @stations[station].workers = workers
}
