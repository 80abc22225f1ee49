import ./fraction { Fraction }
import ./lofts { sibling_line }

test "a repeated ancestor is known in each of its places, as far as the fifth generation" {
  for behind, known in [2, 6, 14, 30, 62, 62] {
    mating = Mating { cock: 2 * behind, hen: 2 * behind + 1, coefficient: Fraction.zero() }
    expect pair_line(sibling_line(behind), mating).contains(", {known} of 62 known,")
  }
}
