// Whose ancestors to draw: a bird's, or those of a chick from a proposed pair.
import ./pedigree { Id, Parents, Pedigree, Sex }
import ./records { Records }

pub type Subject = bird(Id) | pairing(cock: Id, hen: Id)

pub type BadChoice = not_found(ring: Text) | same_bird | same_sex(Sex) | unsexed(ring: Text)

pub fn BadChoice.message(self) -> Text {
  match self {
    :not_found(ring) => "no bird on record has the ring \"{ring}\""
    :same_bird => "a bird can't be paired with itself"
    :same_sex(sex) => "both birds are {sex.name}s"
    :unsexed(ring) => "the records don't say whether {ring} is a cock or a hen"
  }
}

// Says that this is the bird with that ring, or else the pair with those two rings.
pub spec fn Subject.has_rings(self, records: Records, ring: Str, mate_ring: Str?) -> Bool {
  match self {
    :bird(id) => mate_ring is none and records.is_ring_of(ring, id)
    :pairing(cock, hen) => mate_ring is some(mate)
      and ((records.is_ring_of(ring, cock) and records.is_ring_of(mate, hen))
        or (records.is_ring_of(ring, hen) and records.is_ring_of(mate, cock)))
      and can_breed(records.pedigree, cock, hen)
  }
}

// Says that these are two birds, and that the records don't go against either one's part.
pub spec fn can_breed(pedigree: Pedigree, cock: Id, hen: Id) -> Bool {
  cock != hen
    and pedigree.birds.get(cock) is some(father)
    and father.sex != :hen
    and pedigree.birds.get(hen) is some(mother)
    and mother.sex != :cock
}

pub fn Subject.choose(records: Records, ring: Str, mate_ring: Str?) -> Subject {
  claim if succeeds { result.has_rings(records, ring, mate_ring) }

  // A bird that's on record is never refused, and nor is a pair that can breed.
  claim every subject: Subject {
    if subject.has_rings(records, ring, mate_ring) { succeeds }
  }

  // If the records would allow either order, the first is the cock.
  claim if succeeds and result is :pairing(cock, hen) and can_breed(records.pedigree, hen, cock) {
    records.is_ring_of(ring, cock)
  }

  bird = records.find(ring) else fail BadChoice.not_found(ring)
  written = mate_ring else return :bird(bird)
  mate = records.find(written) else fail BadChoice.not_found(written)
  pair_up(records.pedigree, bird, mate)
}

// The birds can come in either order. If the records give neither's sex, the first is the cock.
fn pair_up(pedigree: Pedigree, first: Id, second: Id) -> Subject {
  require first < pedigree.birds.size, second < pedigree.birds.size
  claim if succeeds {
    result == :pairing(first, second) or result == :pairing(second, first)
  }

  claim if succeeds and result is :pairing(cock, hen) {
    cock != hen and pedigree.birds[cock].sex != :hen and pedigree.birds[hen].sex != :cock
  }

  claim fails
    == (first == second
      or (pedigree.birds[first].sex is not none
        and pedigree.birds[first].sex == pedigree.birds[second].sex))

  if first == second { fail BadChoice.same_bird }
  match (pedigree.birds[first].sex, pedigree.birds[second].sex) {
    (some(one), some(other)) if one == other => fail BadChoice.same_sex(one)
    (some(:hen), _) | (_, some(:cock)) => :pairing(second, first)
    else => :pairing(first, second)
  }
}

pub fn Subject.birds(self) -> List<Id> {
  match self {
    :bird(id) => [id]
    :pairing(cock, hen) => [cock, hen]
  }
}

// Says that these are the bird's recorded parents, or else the pair's cock and hen.
pub spec fn Subject.has_parents(self, pedigree: Pedigree, parents: Parents) -> Bool {
  match self {
    :bird(id) => pedigree.birds.get(id) is some(bird) and parents == bird.parents
    :pairing(cock, hen) => parents.father == cock and parents.mother == hen
  }
}

pub fn Subject.parents(self, pedigree: Pedigree) -> Parents {
  claim @has_parents(pedigree, result)

  match self {
    :bird(id) => pedigree.birds[id].parents
    :pairing(cock, hen) => Parents { father: cock, mother: hen }
  }
}
