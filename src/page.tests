import ./lofts { sibling_line, youngest_pair }
import ./pedigree { Bird, Pedigree }

test "a long fraction is given in full" {
  pedigree = sibling_line(300)
  coefficient = Chart(pedigree, :pairing(600, 601), 1).inbreeding.coefficient
  expect exact_lines(coefficient).size == 3
  expect exact_lines(coefficient).join("") == "exactly {coefficient}"
}

test "a name can't add markup" {
  var pedigree = Pedigree()
  id = pedigree.add(Bird { ring: "A1", name: "<script>&" })
  picture = svg(Chart(pedigree, :bird(id), 6))
  expect picture.contains("&lt;script&gt;&amp; (A1)") and not picture.contains("<script>")
}

test "a bird in the outer ring is marked if the records go further back" {
  expect svg(Chart(sibling_line(2), :pairing(4, 5), 2)).count("class='more'") == 2
  expect svg(Chart(sibling_line(2), :pairing(4, 5), 3)).count("class='more'") == 0
}
