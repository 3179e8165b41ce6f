import ./exhaustive { best_possible, rank }
import ./samples { random_chain, with_placed, with_random_workers }

type Few = Size where 1 <= it <= 8

test "on a short chain, shifting the handovers does as well as trying every arrangement" (
  seed: Int,
  count: Few,
  extra: Few,
) {
  present = with_random_workers(random_chain(seed, count, 3), seed)
  expect rank(present, shift(present, present)) == best_possible(present)
  expect rank(present, shift(present, present, extra)) == best_possible(present, extra)
}

test "around a placed operation, shifting the handovers does as well as trying every arrangement" (
  seed: Int,
  count: Few,
) {
  chain = with_random_workers(random_chain(seed, count, 3), seed)
  present = with_placed(chain, [(count / 2, chain.operations[count / 2].station)])
  extra = each(0, 2)
  expect rank(present, shift(present, present, extra)) == best_possible(present, extra)
}
