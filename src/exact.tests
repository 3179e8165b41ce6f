import ./cycle { Seconds }
import ./exhaustive { rank }
import ./samples { operation, random_chain, tables, with_workers }
import ./handovers

// Any operation can go to any station, and station 1 has the workers for them all.
fn free_line(count: Size) -> Line {
  line = Line(tables(10), List.filled_by(count, at => operation(Seconds(10 + at), 9)))
  with_workers(line, [99, 1, 1, 1, 1, 1, 1, 1, 1, 1])
}

test "ten operations and ten stations aren't too many, even if every stack is within the target" {
  line = free_line(10)
  expect best(line, line, line.tallest(), 99)?.tallest() == CycleTime { seconds: 145, garments: 99 }
}

test "it gives up on a longer line that has too many stacks" {
  line = free_line(each(12, 64, 65))
  expect best(line, line, line.tallest(), 0) is none
}

test "a long chain has few stacks, and gets the line that shifting its handovers does" {
  chain = random_chain(each(0..3), 64, 20)
  found = best(chain, chain, CycleTime { seconds: 1 }, 3) else panic("it has few stacks")
  expect rank(chain, found) == rank(chain, handovers.shift(chain, chain, 3))
}
