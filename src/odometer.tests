import ./exhaustive { arrangements }
import ./samples { places_of, random_line, with_placed }

test "every arrangement comes up once" (seed: Int) {
  free = random_line(seed, 6, 4)
  var line = with_placed(free, [(3, free.operations[3].station)])
  reset(edit line)
  var seen: List<List<Size>> = [places_of(line)]
  while advance(edit line) { seen.push(places_of(line)) }
  expect seen.sorted() == arrangements(line).sorted()
}
