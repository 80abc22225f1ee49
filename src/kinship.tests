import big { Nat }
import ./lofts { Hatch, bred, pedigree_of, sibling_line, youngest_pair }

fn coefficient(pedigree: Pedigree, parents: Parents) -> Fraction {
  var kinships = Kinships(pedigree)
  kinships.inbreeding(parents)
}

fn of_pair(rows: [(Id?, Id?)], father: Id, mother: Id) -> Text {
  "{coefficient(pedigree_of(rows), Parents { father, mother })}"
}

test "the textbook's pairings" {
  expect of_pair([(none, none), (none, none)], 0, 1) == "0"

  // A father and his daughter, a brother and his sister, a half-brother and his half-sister.
  expect of_pair([(none, none), (0, none)], 0, 1) == "1/4"
  expect of_pair([(none, none), (none, none), (0, 1), (0, 1)], 2, 3) == "1/4"
  expect of_pair([(none, none), (none, none), (0, 1), (none, 1)], 2, 3) == "1/8"

  // First cousins.
  expect of_pair([(none, none), (none, none), (0, 1), (0, 1), (2, none), (none, 3)], 4, 5) == "1/16"
}

test "two unknown mothers are two birds" {
  expect of_pair([(none, none), (0, none), (0, none)], 1, 2) == "1/8"
}

test "pairing brother and sister again and again gives Wright's series" {
  for index, expected in ["0", "1/4", "3/8", "1/2", "19/32", "43/64", "47/64", "201/256"] {
    pedigree = sibling_line(index)
    expect "{coefficient(pedigree, youngest_pair(pedigree))}" == expected
  }
}

// What's left of 1 after n generations is the Fibonacci number F(n + 3) over 2^(n + 1).
test "the coefficient is still exact after 200 generations" {
  var before = Nat.from_u64(1), fibonacci = Nat.from_u64(2)
  for _ in 0..200 { (before, fibonacci) = (fibonacci, before.add(fibonacci)) }
  pedigree = sibling_line(200)
  expect coefficient(pedigree, youngest_pair(pedigree)).plus(Fraction(fibonacci, 201))
    == Fraction.one()
}

// The spec's own words: give each unknown parent's copy a number of its own, pass the copies down
// in every possible way, and count the ways in which the chick gets the same copy twice.
fn by_passing_genes_down(pedigree: Pedigree, chick: Parents) -> Fraction {
  matings = pedigree.birds.map(bird => bird.parents) + [chick]
  tosses = matings.sum(parents => [parents.father, parents.mother].count(id => id is not none))
  var same: u64 = 0
  for outcome in 0..(1 << tosses) {
    var copies = List<Int>(), coins = outcome
    for parents in matings {
      for parent in [parents.father, parents.mother] {
        if parent is some(id) {
          copies.push(copies[2 * id + coins % 2])
          coins /= 2
        } else {
          copies.push(copies.size)
        }
      }
    }

    if copies[copies.size - 1] == copies[copies.size - 2] { same += 1 }
  }

  Fraction(Nat.from_u64(same), tosses)
}

test "the coefficient is the chance of getting the same copy twice" (hatches: List<Hatch>) {
  pedigree = bred(hatches, 5)
  chick = youngest_pair(pedigree)
  expect coefficient(pedigree, chick) == by_passing_genes_down(pedigree, chick)
}
