// The inbreeding coefficient. A chick's coefficient is the *kinship* of its parents: the chance
// that a copy of a gene taken at random from each descends from the same ancestral copy.
import big { power }
import ./fraction { Fraction }
import ./pedigree { Id, Parents, Pedigree }

// The definition of kinship, by coin tosses. Take a copy of a gene from each of two birds, and
// trace them back. A toss says whether the younger bird's copy came from its father or its mother.
// If both are in one bird, a toss says whether they're the same copy, or else one from each parent.
// Of the 2^tosses outcomes, this counts those in which they turn out to be the same copy.
pub spec fn same_copy_outcomes(pedigree: Pedigree, one: Id?, other: Id?, tosses: Int) -> Int {
  claim 0 <= result <= power(2, tosses)
  decreases tosses

  // Nothing from an unknown parent is ever the same copy as anything else.
  a = one else return 0
  b = other else return 0
  if tosses <= 0 or max(a, b) >= pedigree.birds.size { return 0 }

  parents = pedigree.birds[max(a, b)].parents
  if a == b {
    power(2, tosses - 1) + same_copy_outcomes(pedigree, parents.father, parents.mother, tosses - 1)
  } else {
    same_copy_outcomes(pedigree, parents.father, min(a, b), tosses - 1)
      + same_copy_outcomes(pedigree, parents.mother, min(a, b), tosses - 1)
  }
}

// No tracing takes more tosses than this, as each toss leads to a smaller id.
pub spec fn enough_tosses(one: Id?, other: Id?) -> Int {
  a = one else return 0
  b = other else return 0
  a + b + 1
}

// Says that `chance` is exactly the kinship of two birds.
pub spec fn is_kinship(pedigree: Pedigree, one: Id?, other: Id?, chance: Fraction) -> Bool {
  chance.halvings <= enough_tosses(one, other) and every tosses: Int {
    if tosses >= enough_tosses(one, other) {
      chance.outcomes(tosses) == same_copy_outcomes(pedigree, one, other, tosses)
    }
  }
}

// Says that `ancestor` is this bird itself, or is on record as one of its ancestors.
pub spec fn is_in_line(pedigree: Pedigree, bird: Id?, ancestor: Id) -> Bool {
  decreases if bird is some(known) { known + 1 } else { 0 }

  id = bird else return false
  if id >= pedigree.birds.size { return false }
  parents = pedigree.birds[id].parents
  id == ancestor
    or is_in_line(pedigree, parents.father, ancestor)
    or is_in_line(pedigree, parents.mother, ancestor)
}

// Birds with no ancestor in common on record never have the same copy, however many of their
// parents are unknown.
pub proof fn strangers_share_no_copy(pedigree: Pedigree, one: Id?, other: Id?, tosses: Int) {
  require every id: Id {
    not (is_in_line(pedigree, one, id) and is_in_line(pedigree, other, id))
  }

  claim same_copy_outcomes(pedigree, one, other, tosses) == 0
  decreases tosses

  if one is some(a) and other is some(b) and tosses > 0 and max(a, b) < pedigree.birds.size {
    parents = pedigree.birds[max(a, b)].parents
    strangers_share_no_copy(pedigree, parents.father, min(a, b), tosses - 1)
    strangers_share_no_copy(pedigree, parents.mother, min(a, b), tosses - 1)
  }
}

// Birds that have an ancestor in common on record are never passed as unrelated.
pub proof fn relatives_share_a_copy(
  pedigree: Pedigree,
  one: Id?,
  other: Id?,
  ancestor: Id,
  tosses: Int,
) {
  require is_in_line(pedigree, one, ancestor), is_in_line(pedigree, other, ancestor)
  require tosses >= enough_tosses(one, other)
  claim same_copy_outcomes(pedigree, one, other, tosses) > 0
  decreases tosses

  if one is some(a) and other is some(b) and a != b {
    ancestors_come_first(pedigree, min(a, b), ancestor)
    parents = pedigree.birds[max(a, b)].parents
    parent = if is_in_line(pedigree, parents.father, ancestor) {
      parents.father
    } else {
      parents.mother
    }

    relatives_share_a_copy(pedigree, parent, min(a, b), ancestor, tosses - 1)
  }
}

proof fn ancestors_come_first(pedigree: Pedigree, bird: Id, ancestor: Id) {
  claim if is_in_line(pedigree, bird, ancestor) { ancestor <= bird }
  decreases bird

  if pedigree.birds.get(bird) is some(found) {
    if found.parents.father is some(father) { ancestors_come_first(pedigree, father, ancestor) }
    if found.parents.mother is some(mother) { ancestors_come_first(pedigree, mother, ancestor) }
  }
}

// Two known birds, or one bird twice.
pub data Pair { younger: Id, older: Id } where younger >= older

// Returns none if either bird is unknown.
pub fn Pair.of(one: Id?, other: Id?) -> Pair? {
  a = try one
  b = try other
  Pair { younger: max(a, b), older: min(a, b) }
}

// Works out kinships, and remembers them, since the lines of descent through related birds are far
// too many to follow one by one.
pub type Kinships { pub readonly pedigree: Pedigree, known: Map<Pair, Fraction> = Map() }
  claim every pair, chance in @known { is_kinship(@pedigree, pair.younger, pair.older, chance) }

pub fn Kinships.new(take pedigree: Pedigree) -> Kinships {
  claim result.pedigree == old pedigree

  Kinships { pedigree }
}

// Returns the inbreeding coefficient of a chick of these parents.
pub fn Kinships.inbreeding(edit self, parents: Parents) -> Fraction {
  require parents.come_before(@pedigree.birds.size)
  claim is_kinship(@pedigree, parents.father, parents.mother, result)
  claim if parents.father is none or parents.mother is none { result.is_zero() }
  claim @pedigree == old @pedigree

  wanted = Pair.of(parents.father, parents.mother) else return Fraction.zero()

  // This is a stack and not a recursion, so that no pedigree is too deep for it.
  var waiting: List<Pair> = [wanted]
  while waiting.last() is some(pair) {
    match @attempt(pair) {
      :needs(earlier) => waiting.push(earlier)
      :found(chance) => {
        @known[pair] = chance
        _ = waiting.pop()
      }
    }
  }

  @known.get(wanted) else panic("a pair leaves the stack only when it's known")
}

// A kinship, or a pair whose kinship has to be worked out first.
type Attempt = found(Fraction) | needs(Pair)

fn Kinships.look_up(self, one: Id?, other: Id?) -> Attempt {
  claim if result is :found(chance) { is_kinship(@pedigree, one, other, chance) }

  pair = Pair.of(one, other) else return :found(Fraction.zero())
  if @known.get(pair) is some(chance) { :found(chance) } else { :needs(pair) }
}

// Works out a pair's kinship from those of a generation earlier.
fn Kinships.attempt(self, pair: Pair) -> Attempt {
  claim if result is :found(chance) { is_kinship(@pedigree, pair.younger, pair.older, chance) }

  parents = @pedigree.birds[pair.younger].parents
  (heads, tails) = if pair.younger == pair.older {
    (Attempt.found(Fraction.one()), @look_up(parents.father, parents.mother))
  } else {
    (@look_up(parents.father, pair.older), @look_up(parents.mother, pair.older))
  }

  :found(if_heads) = heads else return heads
  :found(if_tails) = tails else return tails
  :found(if_heads.plus(if_tails).half())
}
