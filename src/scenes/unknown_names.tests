// Names such as "Unknown Soldier", which stand for no bird.
import random
import server/scenarios { CommandResult, run_command, write_file }
import /src/lofts { Hatch, bred }
import /src/main { refused, warning_at, with_files }
import /src/messages { counts_as_unknown, in_doubt }

const soldier = """
  ring,name,sex,father,mother
  A1,Unknown Soldier,cock,,
  B2,Queen,hen,,
  K1,King,cock,Unknown Soldier,Queen
  H1,Hetty,hen,unknown soldier,Queen
  """

test "Unknown Soldier's chicks don't lose their father without a word" with scenarios {
  with_files(soldier, "ring\nK1\nH1\n", () => {
    expect run_command("loft.csv --stock stock.csv") == CommandResult {
      stdout: "K1 (King) x H1 (Hetty): 12.5%, 4 of 62 known, exactly 1/8\naverage: 12.5%\n",
      stderr: warning_at(4, counts_as_unknown("Unknown Soldier", "A1"))
        + warning_at(5, counts_as_unknown("unknown soldier", "A1")),
    }
  })
}

test "a name that reads as unknown is refused with its rings, if it isn't a parent" with scenarios {
  reason = counts_as_unknown("unknown-soldier", "A1, A0")
  arguments = each("@", "H1 @", "@ --stock hens.csv").replace("@", "unknown-soldier")
  stock = each("ring\n@", "ring,mate\nH1,@").replace("@", "unknown-soldier")
  with_files("{soldier}\nA0,UNKNOWN SOLDIER", stock, () => {
    write_file("hens.csv", "ring\nH1")
    expect run_command("loft.csv {arguments}") == refused(1, reason)
    expect run_command("loft.csv --stock stock.csv") == refused(1, "stock line 2: {reason}")
  })
}

test "a kept mate whose name reads as unknown is refused with its rings" with scenarios {
  records = """
    ring,name,sex,father,mother
    A2,Unknown Soldier,cock,,
    A1,unknown soldier,cock,,
    H1,,hen,,
    """
  with_files(records, "ring,mate\nH1,Unknown Soldier\n", () => {
    expect run_command("loft.csv --stock stock.csv")
      == refused(1, "stock line 2: {counts_as_unknown("Unknown Soldier", "A2, A1")}")
  })
}

test "a doubted parent gets only its own warning, even if it's a bird's name" with scenarios {
  records = """
    ring,name,sex,father,mother
    A1,Why Not?,cock,,
    B2,,hen,,
    K1,,cock,A1,B2
    H1,,hen,Why Not?,B2
    H2,,hen,A1,B2？
    H3,,hen,A1,B2
    """
  with_files(records, "ring\nH3\nH2\nH1\n", () => {
    stdout = """
      K1 x H2: 12.5%, 5 of 62 known, exactly 1/8
      K1 x H1: 12.5%, 5 of 62 known, exactly 1/8
      K1 x H3: 25%, 6 of 62 known, exactly 1/4

      """
    stderr = warning_at(5, in_doubt("Why Not?")) + warning_at(6, in_doubt("B2？"))
    expect run_command("loft.csv K1 --stock stock.csv") == CommandResult { stdout, stderr }
  })
}

test "each ring is given, however many birds have a name that reads as unknown" with scenarios {
  rings = List.filled_by(200, at => "GB19N{10_000 + at}")
  reason = counts_as_unknown("XXXX", rings.join(", "))
  rows = rings.map(ring => "{ring},xxxx").join("\n")
  with_files("ring,name,father,mother\nK1,,XXXX\n{rows}", () => {
    expect run_command("loft.csv K1").stderr == warning_at(2, reason)
    expect run_command("loft.csv XXXX") == refused(1, reason)
  })
}

// Each of these reads as unknown, and can be written in two ways.
const unknown_names: List<List<Text>> = [
  ["Unknown Soldier", "UNKNOWN-soldier"],
  ["Not Known II", "notknown ii"],
  ["Max XXX", "maxxxx"],
  ["Blue ****", "blue...."],
]

const plain_unknowns: List<List<Text>> = [
  ["Unknown", "(unknown)"],
  ["Not known", "not-known"],
  ["Unk.", "UNK"],
  ["None", "none"],
  ["NULL", "null"],
  ["N/A", "n.a."],
  ["NN", "N.N."],
  ["19 ****", "19****"],
  ["0", "0"],
  ["", "-"],
]

test "a parent that's lost for its name is told of with the doubts, and stays unknown" (
  hatches: List<Hatch>,
  seed: u64,
) with scenarios {
  pedigree = bred(hatches, 8)
  var rng = random.new(seed)
  choices = unknown_names + List.filled_by(2, _ => plain_unknowns[rng.below(plain_unknowns.size)])
  names = pedigree.birds.map(bird => (bird.ring, choices[rng.below(choices.size)]))
  young = pedigree.birds.size - 1
  var written = "ring,name,father,mother", blanked = "ring,name,father,mother", warnings = ""
  for id, bird in pedigree.birds {
    start = "\n{bird.ring},{names[id].1[0]}"
    written.add(start)
    blanked.add(start)
    for parent in [bird.parents.father, bird.parents.mother] {
      name = choices[rng.below(choices.size)]
      cell = if rng.below(4) == 0 { "Unknown Soldier?" } else { name[rng.below(2)] }
      ring = parent.map(at => pedigree.birds[at].ring)
      written.add(",{ring else cell}")
      blanked.add(",{ring else ""}")
      if parent is not none or not pedigree.ancestors([young]).has(id) { continue }

      rings = names.filter(own => own.1 == name).map(own => own.0)
      if cell.has('?') {
        warnings.add(warning_at(id + 2, in_doubt(cell)))
      } else if unknown_names.has(name) and rings.size > 0 {
        warnings.add(warning_at(id + 2, counts_as_unknown(cell, rings.join(", "))))
      }
    }
  }

  with_files(written, () => {
    write_file("blank.csv", blanked)
    expect run_command("loft.csv R{young + 1}")
      == CommandResult { stdout: run_command("blank.csv R{young + 1}").stdout, stderr: warnings }
  })
}
