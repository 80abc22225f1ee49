// Choosing a bird or a pair, and what its fan shows.
import server/scenarios { CommandResult, read_file, run_command }
import /src/main { loft, refused, with_files }
import /src/messages { not_on_record }

test "a bird and a proposed pair each have a coefficient" with scenarios {
  with_files(loft, () => {
    expect run_command("loft.csv E5").stdout.contains(">exactly 1/4<")
    expect run_command("loft.csv C3 F6").stdout.contains(">exactly 1/8<")
  })
}

test "the cock is the father, whichever bird is named first" with scenarios {
  with_files(loft, () => {
    expect run_command("loft.csv F6 C3") == run_command("loft.csv C3 F6")
    expect run_command("loft.csv F6 E5") == run_command("loft.csv E5 F6")
  })
}

// Returns the picture's title, and then each wedge's tooltip.
fn titles(command: Str) -> List<Text> {
  parts = run_command(command).stdout.split_text("<title>").list()
  parts[1..].map(part => part.cut('<').0 + "").filter(title => not title.contains("contributes"))
}

test "the picture names the birds that were asked for, and starts from their parents"
    with scenarios {
  with_files(loft, () => {
    expect titles("loft.csv e-5 -g 1")
      == ["Ancestry fan of E5", "C3, cock, generation 1", "D4, hen, generation 1"]
    expect titles("loft.csv F6 -g 1")
      == ["Ancestry fan of F6", "A1, cock, generation 1", "Unknown mother"]
    expect titles("loft.csv F6 E5 -g 1")
      == ["Ancestry fan of E5 × F6", "E5, cock, generation 1", "F6, hen, generation 1"]
  })
}

test "fewer generations make a smaller fan with the same coefficient" with scenarios {
  with_files(loft, () => {
    expect run_command("loft.csv E5").stdout.count("class='wedge'") == 6
    small = run_command("loft.csv E5 -g 1").stdout
    expect small.count("class='wedge'") == 2 and small.contains(">exactly 1/4<")
    expect run_command("loft.csv E5 -g 0").exit_code == 2
  })
}

test "the legend says how many times an ancestor is drawn" with scenarios {
  records = "ring,sex,father,mother\nA1,cock,,\nK1,cock,A1,\nM2,hen,A1,\nH1,hen,A1,M2\n"
  with_files(records, () => {
    expect run_command("loft.csv K1 H1 -o fan.svg") == CommandResult {}
    expect read_file("fan.svg") is some(picture)
      and picture.contains(">A1 contributes exactly 3/16<")
      and picture.contains(">drawn 3 times · 100% of the coefficient · exactly 3/16<")
  })
}

test "a pair that can't breed is refused" with scenarios {
  with_files(loft, () => {
    expect run_command("loft.csv C3 Z9") == refused(1, not_on_record("Z9"))
    expect run_command("loft.csv ?") == refused(1, not_on_record("?"))
    expect run_command("loft.csv E5 e-5") == refused(1, "a bird can't be paired with itself")
    expect run_command("loft.csv A1 C3") == refused(1, "both birds are cocks")
    expect run_command("loft.csv D4 F6") == refused(1, "both birds are hens")
  })
}
