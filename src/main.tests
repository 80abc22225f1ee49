// These tests run the real main on a simulated machine.
import random
import server/scenarios { CommandResult, check_all_or_nothing, read_file, run_command, write_file }
import ./lofts { Hatch, bred }
import ./pedigree { Id }
import ./messages {
  counts_as_unknown, has_no_row, in_doubt, name_is_shared, not_on_record, parent_is_ditto,
  parent_needs_row, runs_together, would_overwrite,
}

// C3 and D4 are brother and sister, and E5 is their chick.
const loft = """
  ring,father,mother,sex
  A1,,,
  B2,,,
  C3,A1,B2,
  D4,A1,B2,
  E5,C3,D4,
  F6,A1,,hen
  """

// The records are in loft.csv, and the stock list is in stock.csv.
fn with_files(records: Str, stock: Str = "", scene: fn()) {
  scenarios.run(main, autostart: false, files: [("loft.csv", records), ("stock.csv", stock)], scene)
}

fn printed(lines: Str) -> CommandResult { CommandResult { stdout: "{lines}\n" } }

fn message_line(message: Str) -> Text { "pigeon-fan: {message}\n" }

fn warning_at(line: Int, message: Str) -> Text { message_line("line {line}: {message}") }

fn refused(exit_code: u8, message: Str) -> CommandResult {
  CommandResult { exit_code, stderr: message_line(message) }
}

test "a bird and a proposed pair each have a coefficient" with scenarios {
  with_files(loft, () => {
    expect run_command("loft.csv E5").stdout.contains(">exactly 1/4<")
    expect run_command("loft.csv C3 F6").stdout.contains(">exactly 1/8<")
  })
}

test "the cock is the father, whichever bird is named first" with scenarios {
  with_files(loft, () => {
    expect run_command("loft.csv F6 C3") == run_command("loft.csv C3 F6")
    expect run_command("loft.csv F6 E5") == run_command("loft.csv E5 F6")
  })
}

// Returns the picture's title, and then each wedge's tooltip.
fn titles(command: Str) -> List<Text> {
  parts = run_command(command).stdout.split_text("<title>").list()
  parts[1..].map(part => part.cut('<').0 + "").filter(title => not title.contains("contributes"))
}

test "the picture names the birds that were asked for, and starts from their parents"
    with scenarios {
  with_files(loft, () => {
    expect titles("loft.csv e-5 -g 1")
      == ["Ancestry fan of E5", "C3, cock, generation 1", "D4, hen, generation 1"]
    expect titles("loft.csv F6 -g 1")
      == ["Ancestry fan of F6", "A1, cock, generation 1", "Unknown mother"]
    expect titles("loft.csv F6 E5 -g 1")
      == ["Ancestry fan of E5 × F6", "E5, cock, generation 1", "F6, hen, generation 1"]
  })
}

test "fewer generations make a smaller fan with the same coefficient" with scenarios {
  with_files(loft, () => {
    expect run_command("loft.csv E5").stdout.count("class='wedge'") == 6
    small = run_command("loft.csv E5 -g 1").stdout
    expect small.count("class='wedge'") == 2 and small.contains(">exactly 1/4<")
    expect run_command("loft.csv E5 -g 0").exit_code == 2
  })
}

test "the legend says how many times an ancestor is drawn" with scenarios {
  records = "ring,sex,father,mother\nA1,cock,,\nK1,cock,A1,\nM2,hen,A1,\nH1,hen,A1,M2\n"
  with_files(records, () => {
    expect run_command("loft.csv K1 H1 -o fan.svg") == CommandResult {}
    expect read_file("fan.svg") is some(picture)
      and picture.contains(">A1 contributes exactly 3/16<")
      and picture.contains(">drawn 3 times · 100% of the coefficient · exactly 3/16<")
  })
}

test "a pair that can't breed is refused" with scenarios {
  with_files(loft, () => {
    expect run_command("loft.csv C3 Z9") == refused(1, not_on_record("Z9"))
    expect run_command("loft.csv ?") == refused(1, not_on_record("?"))
    expect run_command("loft.csv E5 e-5") == refused(1, "a bird can't be paired with itself")
    expect run_command("loft.csv A1 C3") == refused(1, "both birds are cocks")
    expect run_command("loft.csv D4 F6") == refused(1, "both birds are hens")
  })
}

test "bad records are refused with their line" with scenarios {
  with_files(loft, () => {
    write_file("twice.csv", "{loft}\nA1,,,")
    expect run_command("twice.csv A1") == refused(1, "line 8: A1 is already on line 2")
    write_file("latin1.csv", concat(["ring,father,mother,name\nA1,,,Ren", [0xe9]]))
    expect run_command("latin1.csv A1") == refused(1, "line 2: it isn't UTF-8 text")
  })
}

test "a missing file or a wrong command line exits with 2" with scenarios {
  with_files(loft, () => {
    expect run_command("x A1") == refused(2, `"x": no such file or folder`)
    expect run_command("loft.csv").exit_code == 2
    expect run_command("--help").stdout.contains("usage")
  })
}

test "--out saves what would be printed, and a refusal leaves that file alone" with scenarios {
  with_files(loft, () => {
    expect run_command("loft.csv E5 -o fan.svg") == CommandResult {}
    expect run_command("loft.csv Z9 -o fan.svg").exit_code == 1
    expect read_file("fan.svg") == run_command("loft.csv E5").stdout
  })
}

test "the records are never overwritten" with scenarios {
  with_files(loft, () => {
    expect run_command("loft.csv E5 -o ./loft.csv") == refused(2, would_overwrite("records"))
    expect read_file("loft.csv") == loft
  })
}

test "whatever fails, the picture is the old one or the new one" with scenarios {
  with_files(loft, () => {
    write_file("fan.svg", "old")
    check_all_or_nothing("loft.csv E5 -o fan.svg")
  })
}

test "an ancestor that has no row is pointed out, in case its ring was mistyped" with scenarios {
  with_files("{loft}\nG7,A11,B2,\nH8,G7,D4,", () => {
    result = run_command("loft.csv H8 -o fan.svg")
    expect result == CommandResult { stderr: message_line(has_no_row("A11")) }
    expect run_command("loft.csv E5 -o fan.svg") == CommandResult {}
  })
}

test "two birds whose fathers' rings are masked alike aren't related" with scenarios {
  with_files("ring,father,mother\nA1,GB 19 *****,\nB2,GB 19 *****,", () => {
    expect run_command("loft.csv A1 B2").stdout.contains(">exactly 0<")
  })
}

test "a father whose ring is only partly known doesn't make two birds half-siblings"
    with scenarios {
  father = each("GB 19 XXX", "GB19N123**", "GB 19 N …", "GB19N00000", "GB 19", "unk 2019")
  with_files("ring,father,mother\nA1,{father},\nB2,{father},\nGB19N123,,", () => {
    expect run_command("loft.csv A1 B2 -o fan.svg")
      == refused(1, "line 2: {parent_needs_row(father)}")
  })
}

test "an invisible character in a pasted ring doesn't hide a relationship" with scenarios {
  with_files("ring,father,mother\nA1,GB19N12345,\nB2,GB19N12\u{200e}345,", () => {
    expect run_command("loft.csv A1 B2").stdout.contains(">exactly 1/8<")
  })
}

test "a bird that has no row is pointed out when it's drawn alone" with scenarios {
  with_files("{loft}\nG7,E55,B2,", () => {
    expect run_command("loft.csv E55 -o fan.svg")
      == CommandResult { stderr: message_line(has_no_row("E55")) }
  })
}

test "whoever is named, the warnings are for just the rowless birds in their lines" with scenarios {
  // Each bird is followed by the birds with no row among itself and its ancestors.
  (cock, behind_cock) =
    each(("A1", "A1"), ("C3", "A1 B2"), ("E5", "A1 B2 D4"), ("G7", ""), ("", ""))
  (hen, behind_hen) = each(("B2", "B2"), ("D4", "D4"), ("F6", "A1"), ("", ""))
  if cock.is_empty() and hen.is_empty() { return }
  with_files("ring,father,mother\nC3,A1,B2\nE5,C3,D4\nF6,A1,\nG7,,", () => {
    warnings = run_command("loft.csv {cock} {hen} -g 1").stderr
    for ring in "A1 B2 C3 D4 E5 F6 G7".words() {
      is_behind = behind_cock.contains(ring) or behind_hen.contains(ring)
      expect warnings.count("{ring} has no row") == (if is_behind { 1 } else { 0 })
    }
  })
}

// A cock, a hen and their son. The next row is on line 5.
const nest = """
  ring,sex,father,mother
  GB19N12345,cock,,
  GB19N22222,hen,,
  GB21N30001,cock,GB19N12345,GB19N22222
  """

test "ditto marks don't make nestmates strangers" with scenarios {
  (cells, mark) = each((`"""",""""`, `"`), (`","`, ","))
  with_files("{nest}\nGB21N30002,hen,{cells}\n", () => {
    expect run_command("loft.csv GB21N30001 GB21N30002 -o fan.svg")
      == refused(1, "line 5: {parent_is_ditto(mark)}")
    expect read_file("fan.svg") is none
  })
}

test "a ditto mark is refused even in the row of a bird that isn't drawn" with scenarios {
  records = "{nest}\nGB21N30002,hen,GB19N12345,GB19N22222\nGB22N40001,hen,GB19N12345,\u{3003}\n"
  with_files(records, () => {
    expect run_command("loft.csv GB21N30001 -o fan.svg")
      == refused(1, "line 6: {parent_is_ditto("\u{3003}")}")
  })
}

test "dashes, dots, a star and a bare question mark are unknown, with no warning" with scenarios {
  records = """
    ring,sex,father,mother
    GB19N12345,cock,-,—
    GB19N22222,hen,...,(?)
    GB19N33333,cock,- -,*
    GB21N30001,cock,GB19N12345,?
    GB21N30002,hen,GB19N33333,GB19N22222
    """
  with_files(records, () => {
    expect run_command("loft.csv GB21N30001 GB21N30002 -o fan.svg") == CommandResult {}
    expect read_file("fan.svg") is some(picture) and picture.contains(">Inbreeding coefficient 0%<")
  })
}

test "a bare quote for ditto doesn't make strangers by running cells together" with scenarios {
  records = each(
    "ring\tfather\tmother\nC3\tA1\tB2\nD4\t\"\t\"\nA1\nB2\n",
    "ring,father,mother\nC3,A1,unknown\nD4,\",unknown\nE5,\",unknown\nA1\n",
    "ring,colour,father,mother\nC3,red,A1,B2\nD4,\",A1,B2\nE5,\",,\nA1\nB2\n",
    "ring,colour,year,father,mother\nC3,red,2019,A1,B2\nD4,\",\",\",\"\nA1\nB2\n",
  )
  with_files(records, () => {
    expect run_command("loft.csv C3 D4 -o fan.svg") == refused(1, "line 3: {runs_together}")
  })
}

test "a doubted father is pointed out, and is drawn as unknown" with scenarios {
  with_files("{nest}\nGB21N30002,hen,GB19N12345?,\n", () => {
    write_file("blank.csv", "{nest}\nGB21N30002,hen,,\n")
    expect run_command("loft.csv GB21N30001 GB21N30002 -o fan.svg")
      == CommandResult { stderr: warning_at(5, in_doubt("GB19N12345?")) }
    expect read_file("fan.svg") == run_command("blank.csv GB21N30001 GB21N30002").stdout
  })
}

test "a doubt beyond the outer ring is pointed out, and one in another line isn't" with scenarios {
  records = """
    ring,sex,father,mother
    Old Red,cock,,
    GB19N12345,cock,Old Red (?),
    GB21N30001,cock,GB19N12345,
    GB21N30002,hen,GB19N12345?,
    GB23N50001,hen,GB21N30001,
    """
  with_files(records, () => {
    expect run_command("loft.csv GB23N50001 -g 1 -o fan.svg")
      == CommandResult { stderr: warning_at(3, in_doubt("Old Red (?)")) }
  })
}

test "parents that are doubted in the same words are each pointed out, and aren't one bird"
    with scenarios {
  with_files("ring,mother,father\nC3,B2?,A1?\nD4,A1?,A1?\nA1\nB2", () => {
    result = run_command("loft.csv D4 C3")
    expect result.stdout.contains(">exactly 0<")
    expect result.stderr
      == warning_at(2, in_doubt("A1?"))
        + warning_at(2, in_doubt("B2?"))
        + warning_at(3, in_doubt("A1?")).repeat(2)
  })
}

// A parent's cell, and what it stands for.
type Cell = bird(Id) | doubted(Text) | unknown(Text) | rowless(Text)

fn drawn_cell(parent: Id?, spare_ring: Str, edit rng: random.Rng) -> Cell {
  id = parent else {
    if rng.below(3) == 0 { return :rowless(spare_ring) }
    return :unknown(["", "?", "(?)", "??", "？", "-?-", "?\u{3164}", "unknown", "0"][rng.below(9)])
  }

  if rng.below(4) > 0 { return :bird(id) }
  ring = "R{id + 1}"
  ways: List<Text> = [
    "{ring}?",
    "? {ring}",
    "{ring} (？)",
    "Roodé?",
    "0?",
    "GB ????",
    "\u{3003}?",
    "^ (?)",
  ]
  :doubted(ways[rng.below(ways.size)])
}

fn Cell.written(self) -> Text {
  match self {
    :bird(id) => "R{id + 1}"
    :doubted(text) | :unknown(text) | :rowless(text) => text
  }
}

fn is_in_line(parents: [List<Cell>], young: Id, id: Id) -> Bool {
  young == id or parents[young].any(cell => cell is :bird(at) and is_in_line(parents, at, id))
}

test "each doubt in the named birds' lines is told once, and changes nothing else" (
  hatches: List<Hatch>,
  seed: u64,
) with scenarios {
  var rng = random.new(seed), parents = List<List<Cell>>()
  for id, bird in bred(hatches, 10).birds {
    father = drawn_cell(bird.parents.father, "F{id + 1}", edit rng)
    parents.push([father, drawn_cell(bird.parents.mother, "M{id + 1}", edit rng)])
  }

  var order = List.filled_by(parents.size, id => Size(id))
  rng.shuffle(edit order)
  named = List.filled_by(1 + rng.below(2), at => Size(parents.size - 1 - at))
  var doubted = "ring,father,mother", blanked = "ring,father,mother", warnings = ""
  for at, id in order {
    doubted.add("\nR{id + 1}")
    blanked.add("\nR{id + 1}")
    for cell in parents[id] {
      doubted.add(",{cell.written()}")
      blanked.add(if cell is :doubted(_) { "," } else { ",{cell.written()}" })
      if cell is :doubted(text) and named.any(young => is_in_line(parents, young, id)) {
        warnings.add(warning_at(at + 2, in_doubt(text)))
      }
    }
  }

  arguments = "{named.map(id => "R{id + 1}").join(" ")} -g {1 + rng.below(3)}"
  with_files(doubted, () => {
    write_file("blank.csv", blanked)
    plain = run_command("blank.csv {arguments}")
    expect not plain.stderr.contains("in doubt")
    expect run_command("loft.csv {arguments}")
      == CommandResult { stdout: plain.stdout, stderr: plain.stderr + warnings }
  })
}

// The next row is on line 16.
const season = """
  ring,name,sex,father,mother
  A1,Old Red,cock,,
  B2,,hen,,
  C3,,cock,,
  D4,,hen,,
  E5,,cock,,
  M6,,hen,C3,D4
  K1,Blue Boy,cock,A1,B2
  K2,,cock,A1,D4
  H1,,hen,E5,M6
  H2,,hen,A1,D4
  H3,,hen,,H1
  H4,Snowdrop,hen,,H3
  Y7,,,K2,H2
  K3,,cock,K2,H2
  """

test "a hen's mates come lowest first, cock first, and in stock order if they tie" with scenarios {
  with_files(season, "ring,mate\nK3,\nH1,K1\nY7,\nE5,\nC3,\n", () => {
    expect run_command("loft.csv h-2 --stock stock.csv") == printed("""
      E5 x H2: 0%, 4 of 62 known, exactly 0
      C3 x H2: 0%, 4 of 62 known, exactly 0
      K1 (Blue Boy) x H2: 12.5%, 6 of 62 known, exactly 1/8
      K3 x H2: 37.5%, 10 of 62 known, exactly 3/8
      """)
  })
}

test "a bird has no mate if the records give no stock bird the other sex" with scenarios {
  with_files(season, "ring,mate\nK1,Y7\nK2,\n", () => {
    expect run_command("loft.csv K2 --stock stock.csv") == printed("no mate")
  })
}

test "mates aren't ranked for a bird that's unsexed or isn't on record" with scenarios {
  with_files(season, "ring,mate\nK1,Y7\nH1,\n", () => {
    expect run_command("loft.csv y7 --stock stock.csv")
      == refused(1, "the records don't say whether Y7 is a cock or a hen")
    expect run_command("loft.csv Z9 --stock stock.csv") == refused(1, not_on_record("Z9"))
  })
}

test "a ranking warns once of each gap behind the bird or any stock bird" with scenarios {
  rows = "K4,,cock,A1?,\nK5,,cock,K4,N123\nY8,,,K4,B2?\nH5,,hen,N456,H1?\nH6,,hen,N789,D4?"
  with_files("{season}\n{rows}", "ring\nK4\nK5\nY8\nN123\n", () => {
    lines = run_command("loft.csv H5 --stock stock.csv").stderr.lines().map(line => "{line}\n")
    expect lines[..2].sorted() == ["N123", "N456"].map(ring => message_line(has_no_row(ring)))
    expect lines[2..] == [
      warning_at(16, in_doubt("A1?")),
      warning_at(18, in_doubt("B2?")),
      warning_at(19, in_doubt("H1?")),
    ]
  })
}

test "a ranking is saved, but never over the records or the stock list" with scenarios {
  with_files(season, "ring\nH1\n", () => {
    command = "loft.csv K1 --stock stock.csv"
    expect run_command("{command} -o ./stock.csv") == refused(2, would_overwrite("stock"))
    expect run_command("{command} -o ./loft.csv") == refused(2, would_overwrite("records"))
    expect read_file("stock.csv") == "ring\nH1\n" and read_file("loft.csv") == season
    expect run_command("{command} -o mates.txt") == CommandResult {}
    expect read_file("mates.txt") == run_command(command).stdout
  })
}

test "a missing stock list, or two rings with one, exits with 2" with scenarios {
  with_files(season, "ring\nH1\n", () => {
    expect run_command("loft.csv K1 --stock x") == refused(2, `"x": no such file or folder`)
    expect run_command("loft.csv K1 H1 --stock stock.csv")
      == refused(2, "--stock takes one ring at most (see --help)")
  })
}

test "mates above the limit are left out, and -g changes nothing" with scenarios {
  with_files("{season}\nH5,,hen,,H4\n", "ring,mate\nH2,\nH3,K1\nY7,\nH1,\nH4,\nB2,\nH5,\n", () => {
    expect run_command("loft.csv K2 --stock stock.csv --max 3.125 -g 1") == printed("""
      K2 x B2: 0%, 4 of 62 known, exactly 0
      K2 x H5: 0.78%, 9 of 62 known, exactly 1/128
      K2 x H4 (Snowdrop): 1.56%, 10 of 62 known, exactly 1/64
      K2 x H3: 3.13%, 9 of 62 known, exactly 1/32
      """)
  })
}

test "a bird has no mate if all are above the limit" with scenarios {
  with_files(season, "ring\nK1\nK2\nK3\nH2\n", () => {
    expect run_command("loft.csv H2 --stock stock.csv --max 0") == printed("no mate")
  })
}

test "a bad limit, or one with no stock list, exits with 2" with scenarios {
  with_files(season, "ring\nH1\n", () => {
    expect run_command("loft.csv K1 --stock stock.csv --max {each("-1", "100.5", "low")}")
      == refused(2, "--max: has to be a decimal from 0 to 100 (see --help)")
    expect run_command("loft.csv K1 --max 100") == refused(2, "--max needs --stock (see --help)")
  })
}

test "the plan doesn't leave brother and sister for last" with scenarios {
  with_files(season, "ring\nK1\nK2\nH1\nH2\n", () => {
    expect run_command("loft.csv --stock stock.csv") == printed("""
      K1 (Blue Boy) x H2: 12.5%, 6 of 62 known, exactly 1/8
      K2 x H1: 6.25%, 8 of 62 known, exactly 1/16
      average: 9.38%
      """)
  })
}

test "a kept pair stays, and the spare birds follow the pairs" with scenarios {
  with_files(season, "Ring,Box,Mate\nH2,1,k 2\nH1,2,\nH3,3,\nY7,4,\nk1,5,\nK2,1,H2\n", () => {
    expect run_command("loft.csv --stock stock.csv") == printed("""
      kept K2 x H2: 25%, 6 of 62 known, exactly 1/4
      K1 (Blue Boy) x H1: 0%, 8 of 62 known, exactly 0
      spare hen: H3
      spare unsexed: Y7
      average: 12.5%
      """)
  })
}

test "a cock is spare if every hen is above the limit" with scenarios {
  with_files(season, "ring\nK2\nK1\nH4\nH3\n", () => {
    expect run_command("loft.csv --stock stock.csv --max 1.56") == printed("""
      K1 (Blue Boy) x H4 (Snowdrop): 0%, 10 of 62 known, exactly 0
      spare cock: K2
      spare hen: H3
      average: 0%
      """)
  })
}

test "a kept pair may be above the limit, and a stock bird's doubt is told" with scenarios {
  records = "{season}\nK4,,cock,A1?,B2\n"
  stock = "ring,mate\nK4,\nK1,\nK3,H2\nH1,\nH4,\nB2,\nE5,\n"
  with_files(records, stock, () => {
    stdout = """
      K4 x H1: 0%, 7 of 62 known, exactly 0
      K1 (Blue Boy) x H4 (Snowdrop): 0%, 10 of 62 known, exactly 0
      kept K3 x H2: 37.5%, 10 of 62 known, exactly 3/8
      E5 x B2: 0%, 2 of 62 known, exactly 0
      average: 9.38%

      """
    expect run_command("loft.csv --stock stock.csv --max 12.5%")
      == CommandResult { stdout, stderr: warning_at(16, in_doubt("A1?")) }
  })
}

test "with no pairs there's no average, and a spare bird's name is whole" with scenarios {
  with_files("{season}\nK-9,The Emperor of the North Road,cock,,", "ring\nY7\nk9\n", () => {
    expect run_command("loft.csv --stock stock.csv")
      == printed("spare unsexed: Y7\nspare cock: K-9 (The Emperor of the North Road)")
    write_file("stock.csv", "ring\n")
    expect run_command("loft.csv --stock stock.csv") == CommandResult {}
  })
}

test "a bad stock list is refused with its line, and with no warning or output" with scenarios {
  with_files("{season}\n{each("", "H5,,hen,A1?,")}", "ring,mate\nK1,H1\nK2,H1\n", () => {
    expect run_command("loft.csv --stock stock.csv {each("", "H5", "-o plan.txt")}")
      == refused(1, "stock line 3: H1 is already kept with K1")
    expect read_file("plan.txt") is none
    write_file("twice.csv", "{season}\nA1")
    expect run_command("twice.csv --stock stock.csv")
      == refused(1, "line 16: A1 is already on line 2")
  })
}

test "a plan is saved whole or not at all, and never over the stock list" with scenarios {
  with_files(season, "ring\nK1\nH1\n", () => {
    expect run_command("loft.csv --stock stock.csv -o ./stock.csv")
      == refused(2, would_overwrite("stock"))
    expect read_file("stock.csv") == "ring\nK1\nH1\n"
    write_file("plan.txt", "old")
    check_all_or_nothing("loft.csv --stock stock.csv -o plan.txt")
  })
}

// Two birds are named Pied. The next row is on line 11.
const parents_by_ring = """
  ring,name,sex,father,mother
  K1,Blue Boy,cock,A1,B2
  H1,Snowdrop,hen,A1,B2
  A1,Old Red,cock,,
  B2,Mealy Queen,hen,,
  D4,Pied,hen,,
  E5,Pied,cock,,
  H2,St. Malo,hen,A1,D4
  K2,Lerwick,cock,E5,H2
  H3,,hen,K2,H1
  """

const pied_is_shared = name_is_shared("Pied", "D4, E5")

test "birds that are called by name have the fan or the ranking of their rings" with scenarios {
  with_files(parents_by_ring, "ring\nH1\nH2\n", () => {
    expect run_command(`loft.csv snowdrop "Blue Boy" -o fan.svg`) == CommandResult {}
    expect read_file("fan.svg") == run_command("loft.csv K1 H1").stdout
    expect run_command(`loft.csv "st malo"`) == run_command("loft.csv H2")
    expect run_command("loft.csv blueboy --stock stock.csv")
      == run_command("loft.csv K1 --stock stock.csv")
  })
}

test "part of a name is refused, and so is a pair that can't breed" with scenarios {
  with_files(parents_by_ring, () => {
    expect run_command("loft.csv Malo") == refused(1, not_on_record("Malo"))
    expect run_command("loft.csv Lerwick K2") == refused(1, "a bird can't be paired with itself")
    expect run_command("loft.csv Lerwick OldRed") == refused(1, "both birds are cocks")
  })
}

test "a shared name is refused, even if only one of its birds would suit" with scenarios {
  arguments = each("Pied", `"Blue Boy" Pied`, "Pied H1", "Pied --stock stock.csv")
  with_files(parents_by_ring, "ring\nH1\n", () => {
    expect run_command("loft.csv {arguments} {each("", "-o out")}") == refused(1, pied_is_shared)
    expect read_file("out") is none
  })
}

const parents_by_name = """
  ring,name,sex,father,mother
  K1,Blue Boy,cock,Old Red,mealy queen
  H1,Snowdrop,hen,A1,B2
  A1,Old Red,cock,,
  B2,Mealy Queen,hen,,
  D4,Pied,hen,,
  E5,Pied,cock,,
  H2,St. Malo,hen,OLD-RED,D4
  K2,Lerwick,cock,E5,st malo
  H3,,hen,Lerwick,Snowdrop
  """

test "parents that are given by name make the same fans and warnings" with scenarios {
  arguments = each("K1 H3", "Lerwick", "K3")
  with_files("{parents_by_ring}\nK3,,cock,Old Red?,H3\n", () => {
    write_file("names.csv", "{parents_by_name}\nK3,,cock,Old Red?,H3\n")
    result = run_command("names.csv {arguments}")
    expect result.exit_code == 0 and result == run_command("loft.csv {arguments}")
    expect result.stderr
      == if arguments == "K3" { warning_at(11, in_doubt("Old Red?")) } else { "" }
  })
}

test "a ring that has a row comes before a name, and a name before any other ring" with scenarios {
  records = """
    ring,name,sex,father,mother
    A1,De 019,cock,,
    B2,,hen,,
    D4,B2,hen,,
    K1,,cock,A1,B2
    H1,,hen,de 019,D4
    """
  with_files(records, "ring\nB2\nH1\nD4\n", () => {
    expect run_command("loft.csv K1 --stock stock.csv") == printed("""
      K1 x D4 (B2): 0%, 4 of 62 known, exactly 0
      K1 x H1: 12.5%, 6 of 62 known, exactly 1/8
      K1 x B2: 25%, 4 of 62 known, exactly 1/4
      """)
  })
}

test "a shared name is refused even in the row of a bird that isn't drawn" with scenarios {
  with_files("{parents_by_name}\nK3,,cock,pied,H1\n", () => {
    expect run_command("loft.csv K1") == refused(1, "line 11: {name_is_shared("pied", "D4, E5")}")
    write_file("loft.csv", parents_by_name)
    expect run_command(`loft.csv "Blue Boy" Pied`) == refused(1, pied_is_shared)
  })
}

test "a stock list may give its birds by name" with scenarios {
  with_files(parents_by_name, "ring\nSnowdrop\nH3\nst malo\nD4\nLerwick\n", () => {
    expect run_command("loft.csv blueboy --stock stock.csv") == printed("""
      K1 (Blue Boy) x D4 (Pied): 0%, 4 of 62 known, exactly 0
      K1 (Blue Boy) x H2 (St. Malo): 12.5%, 6 of 62 known, exactly 1/8
      K1 (Blue Boy) x H3: 15.63%, 12 of 62 known, exactly 5/32
      K1 (Blue Boy) x H1 (Snowdrop): 25%, 6 of 62 known, exactly 1/4
      """)
  })
}

test "a pair is kept once, whether its birds are given by ring or by name" with scenarios {
  stock = "ring,mate\nH1,Lerwick\nBlue Boy,\nH3,\nK2,Snowdrop\nSt. Malo,\n"
  with_files(parents_by_name, stock, () => {
    expect run_command("loft.csv --stock stock.csv") == printed("""
      kept K2 (Lerwick) x H1 (Snowdrop): 6.25%, 8 of 62 known, exactly 1/16
      K1 (Blue Boy) x H2 (St. Malo): 12.5%, 6 of 62 known, exactly 1/8
      spare hen: H3
      average: 9.38%
      """)
  })
}

test "a name doesn't give a bird a second row or a second mate" with scenarios {
  with_files(parents_by_name, "ring\nK1\nH2\nBlue Boy\n", () => {
    command = "loft.csv --stock stock.csv"
    expect run_command(command) == refused(1, "stock line 4: K1 is already on line 2")
    write_file("stock.csv", "ring,mate\nK1,H1\nLerwick,Snowdrop\n")
    expect run_command(command) == refused(1, "stock line 3: H1 is already kept with K1")
  })
}

test "a shared name in the stock list is refused with its line" with scenarios {
  stock = "ring,mate\nH3,\n{each("Pied,", "K1,Pied", "Pied,H1")}\nZ9,\n"
  with_files(parents_by_name, stock, () => {
    expect run_command("loft.csv --stock stock.csv {each("", "Pied", "-o plan.txt")}")
      == refused(1, "stock line 3: {pied_is_shared}")
    expect read_file("plan.txt") is none
  })
}

test "a name that's lost to bare quotes doesn't leave its namesake as the only one" with scenarios {
  columns = each(
    "colour,name,year\nA1,,,red,Pied,2019\nE5,,,\",Pied,\"",
    "colour,year,name\nA1,,,red,2019,Pied\nE5,,,\",\",Pied",
  )
  records = "ring,father,mother,{columns}\nK1,A1\n"
  with_files(records, () => {
    expect run_command("loft.csv {each("Pied", "K1")}") == refused(1, "line 3: {runs_together}")
  })
}

// Each name can be written in two ways. R1 has a row, N 555 has none, and the last is unknown.
const spellings: List<List<Text>> = [
  ["Lotte", "LOTTE"],
  ["St.Malo", "stmalo"],
  ["Old-Red", "oldred"],
  ["Pied", "pied."],
  ["Tulip", "tu-lip"],
  ["N555", "n-555"],
  ["R1", "r-1"],
  ["Unknown", "unknown"],
]

// Returns a way to write this bird, which is its name wherever that's sure to mean it.
fn called(id: Id, names: [Size], edit rng: random.Rng) -> Text {
  is_own = names[id] < 6 and names.count(name => name == names[id]) == 1
  if is_own { spellings[names[id]][rng.below(2)] } else { "R{id + 1}" }
}

test "names give the same output, warnings and refusals as rings, in any loft" (
  hatches: List<Hatch>,
  seed: u64,
) with scenarios {
  birds = bred(hatches, 6).birds
  var rng = random.new(seed)
  names = List.filled_by(birds.size, _ => Size(rng.below(spellings.size)))

  // In the texts below, <id> marks each place where a bird's name could stand.
  var rows = List<Text>()
  for id, bird in birds {
    var row = "R{id + 1},{spellings[names[id]][0]}"
    for parent in [bird.parents.father, bird.parents.mother] {
      gap = ["", "unknown", "Lotte?", "GB19N{100 + rng.below(99)}", "<{rng.below(birds.size)}>"]
      row.add("," + (parent.map(at => "<{at}>") else gap[rng.below(gap.size)]))
    }

    rows.push(row)
  }

  rng.shuffle(edit rows)
  picks = List.filled_by(6, _ => "<{rng.below(birds.size)}>")
  stock = "ring,mate\n{picks[0]}\n{picks[1]}\n{picks[2]},{["", picks[3]][rng.below(2)]}"
  ways: List<Text> = [
    picks[4],
    "{picks[4]} {picks[5]}",
    "--stock stock.csv",
    "{picks[4]} --stock stock.csv",
  ]
  texts: List<Text> = ["ring,name,father,mother\n{rows.join("\n")}", stock, ways[rng.below(4)]]
  var by_ring = copy texts, by_name = copy texts
  for id in 0..birds.size {
    for edit text in by_ring { text = text.replace("<{id}>", "R{id + 1}") }
    for edit text in by_name { text = text.replace("<{id}>", called(id, names, edit rng)) }
  }

  with_files(by_ring[0], by_ring[1], () => {
    expected = run_command("loft.csv {by_ring[2]}")
    write_file("loft.csv", by_name[0])
    write_file("stock.csv", by_name[1])
    expect run_command("loft.csv {by_name[2]}") == expected
  })
}

test "an invisible character in a pasted heading doesn't split up a kept pair" with scenarios {
  records = """
    ring,name,sex\u{200e},father,mother
    A1,,cock,,
    B2,,hen,,
    K1,,cock,A1,B2
    H1,,hen,A1,B2
    K2,,cock,,
    H2,,hen,,
    """
  with_files(records, "ring,mate\u{200b}\nK1,H1\nH2,\n", () => {
    expect run_command("loft.csv --stock stock.csv") == printed("""
      kept K1 x H1: 25%, 6 of 62 known, exactly 1/4
      spare hen: H2
      average: 25%
      """)
  })
}

test "records with bars, short rows and commas in names have their headings" with scenarios {
  records = """
    ring|name|father|mother
    GB10N73268
    GB11N88527|Blue, the Girl|GB10N73268
    GB12N96247|Blue, the Boy||GB11N88527
    """
  with_files(records, "ring\nGB10N73268\nGB11N88527\nGB12N96247\n", () => {
    expect run_command("loft.csv --stock stock.csv") == printed("""
      GB10N73268 x GB11N88527 (Blue, the Girl): 25%, 3 of 62 known, exactly 1/4
      spare unsexed: GB12N96247 (Blue, the Boy)
      average: 25%
      """)
  })
}

test "a ditto and a later inch mark don't drop the rows between them" with scenarios {
  records = """
    ring,name,sex,father,mother,notes
    A1,Pied,cock,,,"
    A2,Pied,cock,,,
    B3,,hen,,,wing 9"
    K1,,cock,Pied,,
    H1,,hen,A1,,
    """
  with_files(records, () => {
    expect run_command("loft.csv K1 H1") == refused(1, "line 2: {runs_together}")
  })
}

test "dittos that end one row and start the next don't lose a stock bird" with scenarios {
  with_files(season, "loft,ring,mate,notes\nA,K2,\"\n\",H2\n", () => {
    expect run_command("loft.csv --stock stock.csv") == refused(1, "stock line 2: {runs_together}")
  })
}

test "dittos in a row that ends in a spare tab don't make nestmates strangers" with scenarios {
  with_files("ring\tfather\tmother\nA1\nB2\nK1\tA1\tB2\nH1\t\"\t\"\t\n", () => {
    expect run_command("loft.csv K1 H1") == refused(1, "line 5: {runs_together}")
  })
}

test "names that differ in a vowel sign or a numeral are different birds" with scenarios {
  records = """
    ring,name,sex,father,mother,notes
    A1,राजा,cock,,,"won twice,
    wing 9\"\"\"
    A2,राजू,cock,,,
    B3,Sprint,hen,,,
    B4,Sprint²,hen,,,
    K1,,cock,राजा,sprint,
    H1,,hen,राजू,SPRINT²,
    H2,,hen,A1,B4,
    H3,,hen,A1,B3,
    """
  with_files(records, "ring\nH3\nH2\nH1\n", () => {
    expect run_command("loft.csv K1 --stock stock.csv") == printed("""
      K1 x H1: 0%, 6 of 62 known, exactly 0
      K1 x H2: 12.5%, 6 of 62 known, exactly 1/8
      K1 x H3: 25%, 6 of 62 known, exactly 1/4
      """)
  })
}

test "a father written ditto isn't the bird whose name was written ditto" with scenarios {
  records = """
    ring,name,sex,father,mother
    A1,Blue,cock,,
    A2,ditto,cock,,
    K1,,cock,A1,
    H1,,hen,Ditto,
    """
  with_files(records, () => {
    expect run_command("loft.csv K1 H1") == refused(1, "line 5: {parent_is_ditto("Ditto")}")
  })
}

const soldier = """
  ring,name,sex,father,mother
  A1,Unknown Soldier,cock,,
  B2,Queen,hen,,
  K1,King,cock,Unknown Soldier,Queen
  H1,Hetty,hen,unknown soldier,Queen
  """

test "Unknown Soldier's chicks don't lose their father without a word" with scenarios {
  with_files(soldier, "ring\nK1\nH1\n", () => {
    expect run_command("loft.csv --stock stock.csv") == CommandResult {
      stdout: "K1 (King) x H1 (Hetty): 12.5%, 4 of 62 known, exactly 1/8\naverage: 12.5%\n",
      stderr: warning_at(4, counts_as_unknown("Unknown Soldier", "A1"))
        + warning_at(5, counts_as_unknown("unknown soldier", "A1")),
    }
  })
}

test "a name that reads as unknown is refused with its rings, if it isn't a parent" with scenarios {
  reason = counts_as_unknown("unknown-soldier", "A1, A0")
  arguments = each("@", "H1 @", "@ --stock hens.csv").replace("@", "unknown-soldier")
  stock = each("ring\n@", "ring,mate\nH1,@").replace("@", "unknown-soldier")
  with_files("{soldier}\nA0,UNKNOWN SOLDIER", stock, () => {
    write_file("hens.csv", "ring\nH1")
    expect run_command("loft.csv {arguments}") == refused(1, reason)
    expect run_command("loft.csv --stock stock.csv") == refused(1, "stock line 2: {reason}")
  })
}

test "each ring is given, however many birds have a name that reads as unknown" with scenarios {
  rings = List.filled_by(200, at => "GB19N{10_000 + at}")
  reason = counts_as_unknown("XXXX", rings.join(", "))
  rows = rings.map(ring => "{ring},xxxx").join("\n")
  with_files("ring,name,father,mother\nK1,,XXXX\n{rows}", () => {
    expect run_command("loft.csv K1").stderr == warning_at(2, reason)
    expect run_command("loft.csv XXXX") == refused(1, reason)
  })
}

// Each of these reads as unknown, and can be written in two ways.
const unknown_names: List<List<Text>> = [
  ["Unknown Soldier", "UNKNOWN-soldier"],
  ["Not Known II", "notknown ii"],
  ["Max XXX", "maxxxx"],
  ["Blue ****", "blue...."],
]

const plain_unknowns: List<List<Text>> = [
  ["Unknown", "(unknown)"],
  ["Not known", "not-known"],
  ["Unk.", "UNK"],
  ["None", "none"],
  ["NULL", "null"],
  ["N/A", "n.a."],
  ["NN", "N.N."],
  ["19 ****", "19****"],
  ["0", "0"],
  ["", "-"],
]

test "a parent that's lost for its name is told of with the doubts, and stays unknown" (
  hatches: List<Hatch>,
  seed: u64,
) with scenarios {
  pedigree = bred(hatches, 8)
  var rng = random.new(seed)
  choices = unknown_names + List.filled_by(2, _ => plain_unknowns[rng.below(plain_unknowns.size)])
  names = pedigree.birds.map(bird => (bird.ring, choices[rng.below(choices.size)]))
  young = pedigree.birds.size - 1
  var written = "ring,name,father,mother", blanked = "ring,name,father,mother", warnings = ""
  for id, bird in pedigree.birds {
    start = "\n{bird.ring},{names[id].1[0]}"
    written.add(start)
    blanked.add(start)
    for parent in [bird.parents.father, bird.parents.mother] {
      name = choices[rng.below(choices.size)]
      cell = if rng.below(4) == 0 { "Unknown Soldier?" } else { name[rng.below(2)] }
      ring = parent.map(at => pedigree.birds[at].ring)
      written.add(",{ring else cell}")
      blanked.add(",{ring else ""}")
      if parent is not none or not pedigree.ancestors([young]).has(id) { continue }

      rings = names.filter(own => own.1 == name).map(own => own.0)
      if cell.has('?') {
        warnings.add(warning_at(id + 2, in_doubt(cell)))
      } else if unknown_names.has(name) and rings.size > 0 {
        warnings.add(warning_at(id + 2, counts_as_unknown(cell, rings.join(", "))))
      }
    }
  }

  with_files(written, () => {
    write_file("blank.csv", blanked)
    expect run_command("loft.csv R{young + 1}")
      == CommandResult { stdout: run_command("blank.csv R{young + 1}").stdout, stderr: warnings }
  })
}
