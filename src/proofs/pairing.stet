// Why the matching with the most gain has the most pairs, and then the lowest total.
part of pairing

spec fn Scale.fits(self, cocks: [Offers]) -> Bool {
  @places.size == cocks.size + 1
    and @places[cocks.size].value() == 1
    and (every place in @places { place.value() >= 1 })
    and (every at, offers in cocks {
      @places[at].value() == @places[at + 1].value() * (offers.size + 1)
    })
    and (every offers in cocks {
      every _, chance in offers { chance.halvings <= @halvings }
    })
    and @pair_worth.value() == (cocks.size + 1) * power(2, @halvings)
}

// Says that the gain is the pair's worth, and something for ties that stays in this cock's digit.
spec fn Scale.is_gain(self, at: Int, coefficient: Fraction, gain: Int) -> Bool {
  if at < 0 or at + 1 >= @places.size { return false }
  worth = @pair_worth.value() - coefficient.outcomes(@halvings)
  0 <= gain - worth * @places[0].value() <= @places[at].value() - @places[at + 1].value()
}

spec fn Scale.gives(self, at: Int, offers: Offers, gains: Gains) -> Bool {
  (every hen: Id { gains.has(hen) == offers.has(hen) }) and every hen, gain in gains {
    offers.get(hen) is some(chance) and @is_gain(at, chance, gain.value())
  }
}

spec fn Scale.gives_all(self, cocks: [Offers], rows: [Gains]) -> Bool {
  rows.size == cocks.size and every at in 0..cocks.size { @gives(at, cocks[at], rows[at]) }
}

spec fn Scale.worth(self, cocks: [Offers], hens: [Id?], count: Int) -> Int {
  pair_count(hens, count) * @pair_worth.value() - total_cost(cocks, hens, count, @halvings)
}

proof fn same_matchings(scale: Scale, cocks: [Offers], rows: [Gains], hens: [Id?]) {
  require scale.gives_all(cocks, rows)
  claim is_matching(cocks, hens) == is_matching(rows, hens)
}

// All the digits for ties add up to less than one unit of worth.
proof fn gain_is_near_worth(scale: Scale, cocks: [Offers], rows: [Gains], hens: [Id?], count: Int) {
  require scale.fits(cocks),
    scale.gives_all(cocks, rows),
    is_matching(cocks, hens),
    0 <= count <= cocks.size
  claim 0
    <= total_gain(rows, hens, count) - scale.worth(cocks, hens, count) * scale.places[0].value()
    <= scale.places[0].value() - scale.places[count].value()
  decreases count

  if count > 0 { gain_is_near_worth(scale, cocks, rows, hens, count - 1) }
}

proof fn total_in_few_tosses(scale: Scale, cocks: [Offers], hens: [Id?], count: Int, tosses: Int) {
  require scale.fits(cocks), are_chances(cocks, tosses), scale.halvings <= tosses
  require 0 <= count <= cocks.size, hens.size == cocks.size
  claim 0 <= total_cost(cocks, hens, count, scale.halvings) <= count * power(2, scale.halvings)
  claim total_cost(cocks, hens, count, tosses)
    == total_cost(cocks, hens, count, scale.halvings) * power(2, tosses - scale.halvings)
  decreases count

  if count > 0 {
    total_in_few_tosses(scale, cocks, hens, count - 1, tosses)
    if hens[count - 1] is some(hen) and cocks[count - 1].get(hen) is some(chance) {
      more_tosses(chance, scale.halvings, tosses)
      stays_a_chance(chance, scale.halvings, tosses)
    }
  }
}

proof fn more_gain_is_better(
  scale: Scale,
  cocks: [Offers],
  rows: [Gains],
  hens: [Id?],
  rival: [Id?],
  tosses: Int,
) {
  require scale.fits(cocks),
    scale.gives_all(cocks, rows),
    are_chances(cocks, tosses),
    scale.halvings <= tosses
  require is_matching(cocks, hens), is_matching(cocks, rival)
  require total_gain(rows, rival, rows.size) <= total_gain(rows, hens, rows.size)
  claim not beats(cocks, rival, hens, tosses)

  // Both gains are within one unit of their worth, so ties can't make up for less worth.
  gain_is_near_worth(scale, cocks, rows, rival, cocks.size)
  gain_is_near_worth(scale, cocks, rows, hens, cocks.size)
  prove scale.worth(cocks, rival, cocks.size) <= scale.worth(cocks, hens, cocks.size)
  total_in_few_tosses(scale, cocks, hens, cocks.size, tosses)
  total_in_few_tosses(scale, cocks, rival, cocks.size, tosses)
}
