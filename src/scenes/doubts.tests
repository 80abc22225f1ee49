// Parents that are written with a question mark.
import random
import server/scenarios { CommandResult, read_file, run_command, write_file }
import /src/lofts { Hatch, bred }
import /src/main { nest, warning_at, with_files }
import /src/messages { in_doubt }
import /src/pedigree { Id }

test "a doubted father is pointed out, and is drawn as unknown" with scenarios {
  with_files("{nest}\nGB21N30002,hen,GB19N12345?,\n", () => {
    write_file("blank.csv", "{nest}\nGB21N30002,hen,,\n")
    expect run_command("loft.csv GB21N30001 GB21N30002 -o fan.svg")
      == CommandResult { stderr: warning_at(5, in_doubt("GB19N12345?")) }
    expect read_file("fan.svg") == run_command("blank.csv GB21N30001 GB21N30002").stdout
  })
}

test "a doubt beyond the outer ring is pointed out, and one in another line isn't" with scenarios {
  records = """
    ring,sex,father,mother
    Old Red,cock,,
    GB19N12345,cock,Old Red (?),
    GB21N30001,cock,GB19N12345,
    GB21N30002,hen,GB19N12345?,
    GB23N50001,hen,GB21N30001,
    """
  with_files(records, () => {
    expect run_command("loft.csv GB23N50001 -g 1 -o fan.svg")
      == CommandResult { stderr: warning_at(3, in_doubt("Old Red (?)")) }
  })
}

test "parents that are doubted in the same words are each pointed out, and aren't one bird"
    with scenarios {
  with_files("ring,mother,father\nC3,B2?,A1?\nD4,A1?,A1?\nA1\nB2", () => {
    result = run_command("loft.csv D4 C3")
    expect result.stdout.contains(">exactly 0<")
    expect result.stderr
      == warning_at(2, in_doubt("A1?"))
        + warning_at(2, in_doubt("B2?"))
        + warning_at(3, in_doubt("A1?")).repeat(2)
  })
}

// A parent's cell, and what it stands for.
type Cell = bird(Id) | doubted(Text) | unknown(Text) | rowless(Text)

fn drawn_cell(parent: Id?, spare_ring: Str, edit rng: random.Rng) -> Cell {
  id = parent else {
    if rng.below(3) == 0 { return :rowless(spare_ring) }
    return :unknown(["", "?", "(?)", "??", "？", "-?-", "?\u{3164}", "unknown", "0"][rng.below(9)])
  }

  if rng.below(4) > 0 { return :bird(id) }
  ring = "R{id + 1}"
  ways: List<Text> = [
    "{ring}?",
    "? {ring}",
    "{ring} (？)",
    "Roodé?",
    "0?",
    "GB ????",
    "\u{3003}?",
    "^ (?)",
  ]
  :doubted(ways[rng.below(ways.size)])
}

fn Cell.written(self) -> Text {
  match self {
    :bird(id) => "R{id + 1}"
    :doubted(text) | :unknown(text) | :rowless(text) => text
  }
}

fn is_in_line(parents: [List<Cell>], young: Id, id: Id) -> Bool {
  young == id or parents[young].any(cell => cell is :bird(at) and is_in_line(parents, at, id))
}

test "each doubt in the named birds' lines is told once, and changes nothing else" (
  hatches: List<Hatch>,
  seed: u64,
) with scenarios {
  var rng = random.new(seed), parents = List<List<Cell>>()
  for id, bird in bred(hatches, 10).birds {
    father = drawn_cell(bird.parents.father, "F{id + 1}", edit rng)
    parents.push([father, drawn_cell(bird.parents.mother, "M{id + 1}", edit rng)])
  }

  var order = List.filled_by(parents.size, id => Size(id))
  rng.shuffle(edit order)
  named = List.filled_by(1 + rng.below(2), at => Size(parents.size - 1 - at))
  var doubted = "ring,father,mother", blanked = "ring,father,mother", warnings = ""
  for at, id in order {
    doubted.add("\nR{id + 1}")
    blanked.add("\nR{id + 1}")
    for cell in parents[id] {
      doubted.add(",{cell.written()}")
      blanked.add(if cell is :doubted(_) { "," } else { ",{cell.written()}" })
      if cell is :doubted(text) and named.any(young => is_in_line(parents, young, id)) {
        warnings.add(warning_at(at + 2, in_doubt(text)))
      }
    }
  }

  arguments = "{named.map(id => "R{id + 1}").join(" ")} -g {1 + rng.below(3)}"
  with_files(doubted, () => {
    write_file("blank.csv", blanked)
    plain = run_command("blank.csv {arguments}")
    expect not plain.stderr.contains("in doubt")
    expect run_command("loft.csv {arguments}")
      == CommandResult { stdout: plain.stdout, stderr: plain.stderr + warnings }
  })
}
