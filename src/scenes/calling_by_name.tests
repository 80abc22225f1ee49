// Giving a bird's name in place of its ring.
import random
import server/scenarios { CommandResult, read_file, run_command, write_file }
import /src/lofts { Hatch, bred }
import /src/main { printed, refused, warning_at, with_files }
import /src/messages { in_doubt, name_is_shared, not_on_record }
import /src/pedigree { Id }

// Two birds are named Pied. The next row is on line 11.
const parents_by_ring = """
  ring,name,sex,father,mother
  K1,Blue Boy,cock,A1,B2
  H1,Snowdrop,hen,A1,B2
  A1,Old Red,cock,,
  B2,Mealy Queen,hen,,
  D4,Pied,hen,,
  E5,Pied,cock,,
  H2,St. Malo,hen,A1,D4
  K2,Lerwick,cock,E5,H2
  H3,,hen,K2,H1
  """

const parents_by_name = """
  ring,name,sex,father,mother
  K1,Blue Boy,cock,Old Red,mealy queen
  H1,Snowdrop,hen,A1,B2
  A1,Old Red,cock,,
  B2,Mealy Queen,hen,,
  D4,Pied,hen,,
  E5,Pied,cock,,
  H2,St. Malo,hen,OLD-RED,D4
  K2,Lerwick,cock,E5,st malo
  H3,,hen,Lerwick,Snowdrop
  """

const pied_is_shared = name_is_shared("Pied", "D4, E5")

test "birds that are called by name have the fan or the ranking of their rings" with scenarios {
  with_files(parents_by_ring, "ring\nH1\nH2\n", () => {
    expect run_command(`loft.csv snowdrop "Blue Boy" -o fan.svg`) == CommandResult {}
    expect read_file("fan.svg") == run_command("loft.csv K1 H1").stdout
    expect run_command(`loft.csv "st malo"`) == run_command("loft.csv H2")
    expect run_command("loft.csv blueboy --stock stock.csv")
      == run_command("loft.csv K1 --stock stock.csv")
  })
}

test "part of a name is refused, and so is a pair that can't breed" with scenarios {
  with_files(parents_by_ring, () => {
    expect run_command("loft.csv Malo") == refused(1, not_on_record("Malo"))
    expect run_command("loft.csv Lerwick K2") == refused(1, "a bird can't be paired with itself")
    expect run_command("loft.csv Lerwick OldRed") == refused(1, "both birds are cocks")
  })
}

test "names that differ in a vowel sign or a numeral are different birds" with scenarios {
  records = """
    ring,name,sex,father,mother,notes
    A1,राजा,cock,,,"won twice,
    wing 9\"\"\"
    A2,राजू,cock,,,
    B3,Sprint,hen,,,
    B4,Sprint²,hen,,,
    K1,,cock,राजा,sprint,
    H1,,hen,राजू,SPRINT²,
    H2,,hen,A1,B4,
    H3,,hen,A1,B3,
    """
  with_files(records, "ring\nH3\nH2\nH1\n", () => {
    expect run_command("loft.csv K1 --stock stock.csv") == printed("""
      K1 x H1: 0%, 6 of 62 known, exactly 0
      K1 x H2: 12.5%, 6 of 62 known, exactly 1/8
      K1 x H3: 25%, 6 of 62 known, exactly 1/4
      """)
  })
}

test "parents that are given by name make the same fans and warnings" with scenarios {
  arguments = each("K1 H3", "Lerwick", "K3")
  with_files("{parents_by_ring}\nK3,,cock,Old Red?,H3\n", () => {
    write_file("names.csv", "{parents_by_name}\nK3,,cock,Old Red?,H3\n")
    result = run_command("names.csv {arguments}")
    expect result.exit_code == 0 and result == run_command("loft.csv {arguments}")
    expect result.stderr
      == if arguments == "K3" { warning_at(11, in_doubt("Old Red?")) } else { "" }
  })
}

test "a bird that's its own father by name is refused, even if it isn't drawn" with scenarios {
  with_files("ring,name,sex,father,mother\nH1,,hen,,\nA1,Old Red,cock,old red,\n", () => {
    expect run_command("loft.csv H1") == refused(1, "line 3: A1 is its own ancestor")
  })
}

test "a ring that has a row comes before a name, and a name before any other ring" with scenarios {
  records = """
    ring,name,sex,father,mother
    A1,De 019,cock,,
    B2,,hen,,
    D4,B2,hen,,
    K1,,cock,A1,B2
    H1,,hen,de 019,D4
    """
  with_files(records, "ring\nB2\nH1\nD4\n", () => {
    expect run_command("loft.csv K1 --stock stock.csv") == printed("""
      K1 x D4 (B2): 0%, 4 of 62 known, exactly 0
      K1 x H1: 12.5%, 6 of 62 known, exactly 1/8
      K1 x B2: 25%, 4 of 62 known, exactly 1/4
      """)
  })
}

test "a stock list may give its birds by name" with scenarios {
  with_files(parents_by_name, "ring\nSnowdrop\nH3\nst malo\nD4\nLerwick\n", () => {
    expect run_command("loft.csv blueboy --stock stock.csv") == printed("""
      K1 (Blue Boy) x D4 (Pied): 0%, 4 of 62 known, exactly 0
      K1 (Blue Boy) x H2 (St. Malo): 12.5%, 6 of 62 known, exactly 1/8
      K1 (Blue Boy) x H3: 15.63%, 12 of 62 known, exactly 5/32
      K1 (Blue Boy) x H1 (Snowdrop): 25%, 6 of 62 known, exactly 1/4
      """)
  })
}

test "a pair is kept once, whether its birds are given by ring or by name" with scenarios {
  stock = "ring,mate\nH1,Lerwick\nBlue Boy,\nH3,\nK2,Snowdrop\nSt. Malo,\n"
  with_files(parents_by_name, stock, () => {
    expect run_command("loft.csv --stock stock.csv") == printed("""
      kept K2 (Lerwick) x H1 (Snowdrop): 6.25%, 8 of 62 known, exactly 1/16
      K1 (Blue Boy) x H2 (St. Malo): 12.5%, 6 of 62 known, exactly 1/8
      spare hen: H3
      average: 9.38%
      """)
  })
}

test "a name doesn't give a bird a second row or a second mate" with scenarios {
  with_files(parents_by_name, "ring\nK1\nH2\nBlue Boy\n", () => {
    command = "loft.csv --stock stock.csv"
    expect run_command(command) == refused(1, "stock line 4: K1 is already on line 2")
    write_file("stock.csv", "ring,mate\nK1,H1\nLerwick,Snowdrop\n")
    expect run_command(command) == refused(1, "stock line 3: H1 is already kept with K1")
  })
}

test "a shared name is refused, even if only one of its birds would suit" with scenarios {
  arguments = each("Pied", `"Blue Boy" Pied`, "Pied H1", "Pied --stock stock.csv")
  with_files(parents_by_ring, "ring\nH1\n", () => {
    expect run_command("loft.csv {arguments} {each("", "-o out")}") == refused(1, pied_is_shared)
    expect read_file("out") is none
  })
}

test "a shared name is refused even in the row of a bird that isn't drawn" with scenarios {
  with_files("{parents_by_name}\nK3,,cock,pied,H1\n", () => {
    expect run_command("loft.csv K1") == refused(1, "line 11: {name_is_shared("pied", "D4, E5")}")
    write_file("loft.csv", parents_by_name)
    expect run_command(`loft.csv "Blue Boy" Pied`) == refused(1, pied_is_shared)
  })
}

test "a shared name in the stock list is refused with its line" with scenarios {
  stock = "ring,mate\nH3,\n{each("Pied,", "K1,Pied", "Pied,H1")}\nZ9,\n"
  with_files(parents_by_name, stock, () => {
    expect run_command("loft.csv --stock stock.csv {each("", "Pied", "-o plan.txt")}")
      == refused(1, "stock line 3: {pied_is_shared}")
    expect read_file("plan.txt") is none
  })
}

// Each name can be written in two ways. R1 has a row, N 555 has none, and the last is unknown.
const spellings: List<List<Text>> = [
  ["Lotte", "LOTTE"],
  ["St.Malo", "stmalo"],
  ["Old-Red", "oldred"],
  ["Pied", "pied."],
  ["Tulip", "tu-lip"],
  ["N555", "n-555"],
  ["R1", "r-1"],
  ["Unknown", "unknown"],
]

// Returns a way to write this bird, which is its name wherever that's sure to mean it.
fn called(id: Id, names: [Size], edit rng: random.Rng) -> Text {
  is_own = names[id] < 6 and names.count(name => name == names[id]) == 1
  if is_own { spellings[names[id]][rng.below(2)] } else { "R{id + 1}" }
}

test "names give the same output, warnings and refusals as rings, in any loft" (
  hatches: List<Hatch>,
  seed: u64,
) with scenarios {
  birds = bred(hatches, 6).birds
  var rng = random.new(seed)
  names = List.filled_by(birds.size, _ => Size(rng.below(spellings.size)))

  // In the texts below, <id> marks each place where a bird's name could stand.
  var rows = List<Text>()
  for id, bird in birds {
    var row = "R{id + 1},{spellings[names[id]][0]}"
    for parent in [bird.parents.father, bird.parents.mother] {
      gap = ["", "unknown", "Lotte?", "GB19N{100 + rng.below(99)}", "<{rng.below(birds.size)}>"]
      row.add("," + (parent.map(at => "<{at}>") else gap[rng.below(gap.size)]))
    }

    rows.push(row)
  }

  rng.shuffle(edit rows)
  picks = List.filled_by(6, _ => "<{rng.below(birds.size)}>")
  stock = "ring,mate\n{picks[0]}\n{picks[1]}\n{picks[2]},{["", picks[3]][rng.below(2)]}"
  ways: List<Text> = [
    picks[4],
    "{picks[4]} {picks[5]}",
    "--stock stock.csv",
    "{picks[4]} --stock stock.csv",
  ]
  texts: List<Text> = ["ring,name,father,mother\n{rows.join("\n")}", stock, ways[rng.below(4)]]
  var by_ring = copy texts, by_name = copy texts
  for id in 0..birds.size {
    for edit text in by_ring { text = text.replace("<{id}>", "R{id + 1}") }
    for edit text in by_name { text = text.replace("<{id}>", called(id, names, edit rng)) }
  }

  with_files(by_ring[0], by_ring[1], () => {
    expected = run_command("loft.csv {by_ring[2]}")
    write_file("loft.csv", by_name[0])
    write_file("stock.csv", by_name[1])
    expect run_command("loft.csv {by_name[2]}") == expected
  })
}
