import random
import ./fraction { fraction }

test "another pair outweighs any total" {
  (zero, one) = (Fraction.zero(), Fraction.one())
  cocks: List<Offers> = [
    Map.of_pairs([(0, one), (1, zero)]),
    Map.of_pairs([(1, one), (2, zero)]),
    Map.of_pairs([(2, one)]),
  ]

  expect best_pairs(cocks, 3) == [0, 1, 2]
}

test "the least difference in the total outweighs stock order" {
  quarter = fraction(1, 2)
  cocks: List<Offers> = [
    Map.of_pairs([(0, quarter), (1, quarter)]),
    Map.of_pairs([(0, quarter), (1, quarter.plus(fraction(1, 300)))]),
  ]

  expect best_pairs(cocks, 2) == [1, 0]
}

data Tried { hens: List<Id?>, pair_count: Size, total: Fraction }

// Tries every way to go on, in the order that breaks ties, and keeps the first of the best.
fn best_by_trying(cocks: [Offers], so_far: Tried) -> Tried {
  offers = cocks.get(so_far.hens.size) else return so_far
  var ways = List<Tried>()
  for hen, coefficient in offers {
    if so_far.hens.has(hen) { continue }
    total = so_far.total.plus(coefficient)
    ways.push(Tried { hens: so_far.hens + [some(hen)], pair_count: so_far.pair_count + 1, total })
  }

  ways.push(Tried { ..so_far, hens: so_far.hens + [none] })
  var best = best_by_trying(cocks, ways[0])
  for way in ways[1..] {
    tried = best_by_trying(cocks, way)
    is_lower = tried.pair_count == best.pair_count and best.total.is_above(tried.total)
    if tried.pair_count > best.pair_count or is_lower { best = tried }
  }

  best
}

test "the pairs are those found by trying every way" (seed: u64) {
  var rng = random.new(seed), hens = List.filled_by(rng.below(6), id => Size(id))
  rng.shuffle(edit hens)

  // With few values there are many ties.
  values = [Fraction.zero(), Fraction.one(), fraction(1, 1), fraction(1, 90), fraction(3, 4)]
  value_count = each(1, 2, 5)
  var cocks = List<Offers>()
  for _ in 0..rng.below(6) {
    var offers = Map<Id, Fraction>()
    for hen in hens {
      if rng.below(3) > 0 { offers[hen] = values[rng.below(value_count)] }
    }

    cocks.push(offers)
  }

  expect best_pairs(cocks, hens.size)
    == best_by_trying(cocks, Tried { hens: [], pair_count: 0, total: Fraction.zero() }).hens
}
