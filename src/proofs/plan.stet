// The terms and lemmas that go between a list of pairs and a choice of hen for each stock bird.
part of plan

spec fn are_offers_to(
  pedigree: Pedigree,
  stock: Stock,
  limit: Limit,
  bird: Id,
  offers: Offers,
) -> Bool {
  (every hen: Id {
    offers.has(hen) == may_pair(pedigree, stock, limit, bird, hen)
  }) and every hen, coefficient in offers { is_coefficient(pedigree, bird, hen, coefficient) }
}

spec fn are_offers(pedigree: Pedigree, stock: Stock, limit: Limit, offers: [Offers]) -> Bool {
  offers.size == stock.birds.size and every at in 0..offers.size {
    are_offers_to(pedigree, stock, limit, stock.birds[at], offers[at])
  }
}

// Says that these are the pairs of the first `count` birds.
spec fn are_matings(
  birds: [Id],
  offers: [Offers],
  hens: [Id?],
  count: Int,
  matings: [Mating],
) -> Bool {
  0 <= count <= min(birds.size, min(offers.size, hens.size))
    and matings.size == pair_count(hens, count)
    and (every tosses: Int {
      matings.sum(mating => mating.coefficient.outcomes(tosses))
        == total_cost(offers, hens, count, tosses)
    })
    and (every mating in matings {
      any at in 0..count {
        birds[at] == mating.cock
          and hens[at] == mating.hen
          and offers[at].get(mating.hen) == mating.coefficient
      }
    })
    and (every at in 0..count {
      hens[at] is none
        or any mating in matings { birds[at] == mating.cock and hens[at] == mating.hen }
    })
    and matings.all_distinct(mating => mating.cock)
    and matings.all_distinct(mating => mating.hen)
}

proof fn offers_are_chances(pedigree: Pedigree, stock: Stock, limit: Limit, offers: [Offers]) {
  require are_offers(pedigree, stock, limit, offers)
  claim are_chances(offers, tosses_for(pedigree))
}

// Each bird's hen, in a list of pairs.
spec fn hens_in(birds: [Id], couples: [Couple]) -> [Id?] {
  claim result.size == birds.size

  last = couples.last() else return birds.map(_ => none)
  before = hens_in(birds, couples[..couples.size - 1])
  at = birds.find(last.cock) else return before
  before.with_item_at(at, last.hen)
}

proof fn no_pairs(offers: [Offers], hens: [Id?], count: Int, tosses: Int) {
  require every hen in hens { hen is none }
  claim pair_count(hens, count) == 0 and total_cost(offers, hens, count, tosses) == 0
  decreases count

  if count > 0 { no_pairs(offers, hens, count - 1, tosses) }
}

proof fn one_more_pair(offers: [Offers], hens: [Id?], at: Int, hen: Id, count: Int, tosses: Int) {
  require offers.size == hens.size, 0 <= at < hens.size, 0 <= count <= hens.size
  require hens[at] is none, offers[at].has(hen)
  claim pair_count(hens.with_item_at(at, hen), count)
    == pair_count(hens, count) + if at < count { 1 } else { 0 }
  claim total_cost(offers, hens.with_item_at(at, hen), count, tosses)
    == total_cost(offers, hens, count, tosses)
      + if at < count { offers[at][hen].outcomes(tosses) } else { 0 }
  decreases count

  if count > 0 { one_more_pair(offers, hens, at, hen, count - 1, tosses) }
}

proof fn hens_are_from_couples(birds: [Id], couples: [Couple]) {
  claim every at, choice in hens_in(birds, couples) {
    choice is none or any couple in couples { couple.cock == birds[at] and choice == couple.hen }
  }

  decreases couples.size

  if couples.size > 0 { hens_are_from_couples(birds, couples[..couples.size - 1]) }
}

proof fn rival_is_a_matching(
  pedigree: Pedigree,
  stock: Stock,
  limit: Limit,
  offers: [Offers],
  rival: [Couple],
) {
  require are_offers(pedigree, stock, limit, offers), is_allowed(pedigree, stock, limit, rival)

  spec hens = hens_in(stock.birds, rival)
  claim is_matching(offers, hens)
  claim pair_count(hens, offers.size) == rival.size
  claim total_cost(offers, hens, offers.size, tosses_for(pedigree))
    == rival.sum(couple => chance_for(pedigree, couple.cock, couple.hen))

  decreases rival.size

  if rival.last() is some(last) {
    earlier = rival[..rival.size - 1]
    rival_is_a_matching(pedigree, stock, limit, offers, earlier)
    hens_are_from_couples(stock.birds, earlier)
    if stock.birds.find(last.cock) is some(at) {
      one_more_pair(
        offers,
        hens_in(stock.birds, earlier),
        at,
        last.hen,
        offers.size,
        tosses_for(pedigree),
      )
    }
  } else {
    no_pairs(offers, hens, offers.size, tosses_for(pedigree))
  }
}

// If a kept cock had no hen, his own would be free, and pairing them would make a better plan.
proof fn kept_pair_stays(
  pedigree: Pedigree,
  stock: Stock,
  limit: Limit,
  offers: [Offers],
  hens: [Id?],
  at: Int,
) {
  require are_offers(pedigree, stock, limit, offers),
    is_matching(offers, hens),
    0 <= at < offers.size
  require every rival: List<Id?> {
    if is_matching(offers, rival) { not beats(offers, rival, hens, tosses_for(pedigree)) }
  }

  claim if stock.kept.get(stock.birds[at]) is some(couple) and couple.cock == stock.birds[at] {
    hens[at] == couple.hen
  }

  if stock.kept.get(stock.birds[at]) is some(couple)
      and couple.cock == stock.birds[at]
      and hens[at] is none {
    prove is_matching(offers, hens.with_item_at(at, couple.hen))
    one_more_pair(offers, hens, at, couple.hen, offers.size, tosses_for(pedigree))
  }
}
