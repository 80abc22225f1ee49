// Which ancestors go in the fan, and which of them are collapsed.
import ./pedigree { Id, Parents, Pedigree, Sex }

// 1 is the parents, 2 the grandparents, and so on.
pub type Generation = Int where it >= 1

// What lies outward of a wedge. A position is one in the fan's list of wedges.
pub type Branch =
  | expanded(father_at: Size)  // The mother comes just after the father.
  | repeat(first_at: Size)     // It's collapsed, since this bird has an earlier wedge.
  | tip                        // Nothing more is known, or this is the outer ring.

// One appearance of an ancestor, or of an unknown parent, whose bird is none.
pub data Wedge {
  bird: Id?,
  sex: Sex,
  generation: Generation,
  chick_at: Size?,  // It's none in the first ring.
  branch: Branch = :tip,
}

// The wedges go ring by ring from the inside, and each ring starts at the father's end.
pub type Fan { pub readonly wedges: List<Wedge> }
  claim @wedges.size >= 2 and @wedges[0].chick_at is none and @wedges[1].chick_at is none
  claim @wedges[0].sex == :cock and @wedges[1].sex == :hen
  claim every at in 0..@wedges.size { is_joined(@wedges, at) }
  claim every at in 2..@wedges.size { has_chick(@wedges, at) }
  // No bird is expanded twice: each of its appearances after the first is collapsed.
  claim every at, wedge in @wedges {
    every earlier in 0..at {
      if wedge.bird is not none and @wedges[earlier].bird == wedge.bird {
        wedge.branch is :repeat(_)
      }
    }
  }

// Says that an expanded wedge has a father and a mother of its own, in the next ring.
pub spec fn is_joined(wedges: [Wedge], at: Int) -> Bool {
  :expanded(father_at) = wedges[at].branch else return true
  at < father_at
    and father_at + 1 < wedges.size
    and is_parent(wedges[father_at], :cock, at, wedges[at].generation + 1)
    and is_parent(wedges[father_at + 1], :hen, at, wedges[at].generation + 1)
}

// Says that a wedge is the father or the mother of an earlier one, so that no stranger is drawn.
pub spec fn has_chick(wedges: [Wedge], at: Int) -> Bool {
  wedges[at].chick_at is some(chick_at)
    and chick_at < at
    and wedges[chick_at].branch is :expanded(father_at)
    and father_at <= at <= father_at + 1
}

pub spec fn is_parent(wedge: Wedge, sex: Sex, chick_at: Int, generation: Int) -> Bool {
  wedge.sex == sex
    and wedge.generation == generation
    and wedge.chick_at is some(at)
    and at == chick_at
}

// Says that what lies outward of a wedge is true to the records.
pub spec fn is_faithful(pedigree: Pedigree, generations: Int, wedges: [Wedge], at: Int) -> Bool {
  wedge = wedges[at]
  id = wedge.bird else return wedge.branch is :tip
  if id >= pedigree.birds.size { return false }
  parents = pedigree.birds[id].parents
  match wedge.branch {
    :expanded(father_at) => father_at + 1 < wedges.size
      and wedges[father_at].bird == parents.father
      and wedges[father_at + 1].bird == parents.mother
    :repeat(first_at) => first_at < at
      and wedges[first_at].bird == id
      and wedges[first_at].branch is not :repeat(_)
      and wedges[first_at].generation <= wedge.generation
    :tip => wedge.generation == generations or (parents.father is none and parents.mother is none)
  }
}

// Says that the fan shows these parents' ancestry for that many generations.
pub spec fn Fan.shows(self, pedigree: Pedigree, parents: Parents, generations: Int) -> Bool {
  @wedges[0].bird == parents.father
    and @wedges[0].generation == 1
    and @wedges[1].bird == parents.mother
    and @wedges[1].generation == 1
    and (every wedge in @wedges { wedge.generation <= generations })
    and every at in 0..@wedges.size { is_faithful(pedigree, generations, @wedges, at) }
}

pub fn Fan.spread(pedigree: Pedigree, parents: Parents, generations: Generation) -> Fan {
  require parents.come_before(pedigree.birds.size)
  claim result.shows(pedigree, parents, generations)

  var wedges = List<Wedge>(), first_wedges = Map<Id, Size>(), at = 0
  add_parents(edit wedges, parents, 1, none)
  while at < wedges.size {
    invariant every wedge in wedges { wedge.generation <= generations }

    // The wedges are visited ring by ring, so a bird's first appearance is its closest.
    invariant every i in 0..wedges.size {
      every j in 0..i { wedges[j].generation <= wedges[i].generation }
    }

    invariant every i in at..wedges.size {
      wedges[i].branch is :tip and wedges[i].generation <= wedges[at].generation + 1
    }

    invariant every i in 0..at { is_faithful(pedigree, generations, wedges, i) }
    invariant every i in 2..wedges.size { has_chick(wedges, i) }
    invariant every id, first_at in first_wedges {
      first_at < at and wedges[first_at].bird == id and wedges[first_at].branch is not :repeat(_)
    }

    invariant every i in 0..at {
      if wedges[i].bird is some(id) {
        first_wedges.has(id)
          and (first_wedges[id] == i or (first_wedges[id] < i and wedges[i].branch is :repeat(_)))
      }
    }

    invariant every wedge in wedges {
      if wedge.bird is some(id) { id < pedigree.birds.size }
    }

    if wedges[at].bird is some(id) {
      generation = wedges[at].generation
      if first_wedges.get(id) is some(first_at) {
        wedges[at].branch = :repeat(first_at)
      } else {
        first_wedges[id] = at
        if generation < generations and not pedigree.birds[id].parents.are_unknown() {
          wedges[at].branch = :expanded(wedges.size)
          add_parents(edit wedges, pedigree.birds[id].parents, generation + 1, at)
        }
      }
    }

    at += 1
  }

  Fan { wedges }
}

fn add_parents(
  edit wedges: List<Wedge>,
  parents: Parents,
  generation: Generation,
  chick_at: Size?,
) {
  wedges.push(Wedge { bird: parents.father, sex: :cock, generation, chick_at })
  wedges.push(Wedge { bird: parents.mother, sex: :hen, generation, chick_at })
}

pub fn Fan.ring_count(self) -> Generation { @wedges[@wedges.size - 1].generation }

// The bird that the records give for a line such as "the father's mother's mother".
pub spec fn recorded_along(pedigree: Pedigree, parents: Parents, line: [Sex]) -> Id? {
  sex = line.last() else return none
  if line.size == 1 {
    return if sex is :cock { parents.father } else { parents.mother }
  }

  id = recorded_along(pedigree, parents, line[..line.size - 1]) else return none
  chick = pedigree.birds.get(id) else return none
  if sex is :cock { chick.parents.father } else { chick.parents.mother }
}

// The wedge that a reader comes to by following that line outward, and crossing from each repeat to
// the wedge that it's joined to. It's -1 if the line leaves the fan.
pub spec fn shown_along(fan: Fan, line: [Sex]) -> Int {
  sex = line.last() else return -1
  var at: Int = if sex is :cock { 0 } else { 1 }
  if line.size > 1 {
    chick = fan.wedges.get(shown_along(fan, line[..line.size - 1])) else return -1
    :expanded(father_at) = chick.branch else return -1
    at += father_at
  }

  wedge = fan.wedges.get(at) else return -1
  if wedge.branch is :repeat(first_at) { first_at } else { at }
}

// Collapsing loses no ancestor. Every recorded line of descent can be followed in the fan, and ends
// at a wedge of the right bird that isn't collapsed, and is no further out than the line is long.
pub proof fn every_line_can_be_followed(
  fan: Fan,
  pedigree: Pedigree,
  parents: Parents,
  generations: Int,
  line: [Sex],
) {
  require fan.shows(pedigree, parents, generations), line.size <= generations
  claim if recorded_along(pedigree, parents, line) is some(ancestor) {
    fan.wedges.get(shown_along(fan, line)) is some(wedge)
      and wedge.bird == ancestor
      and wedge.branch is not :repeat(_)
      and wedge.generation <= line.size
  }

  decreases line.size

  if line.size > 1 {
    every_line_can_be_followed(fan, pedigree, parents, generations, line[..line.size - 1])
  }
}

// A bird is expanded at its closest appearance: no line reaches it in fewer generations than any
// wedge of its that isn't collapsed.
pub proof fn no_line_is_shorter(
  fan: Fan,
  pedigree: Pedigree,
  parents: Parents,
  generations: Int,
  line: [Sex],
) {
  require fan.shows(pedigree, parents, generations)
  claim every wedge in fan.wedges {
    if wedge.bird is not none
        and wedge.bird == recorded_along(pedigree, parents, line)
        and wedge.branch is not :repeat(_) {
      wedge.generation <= line.size
    }
  }

  if line.size <= generations {
    every_line_can_be_followed(fan, pedigree, parents, generations, line)
  }
}
