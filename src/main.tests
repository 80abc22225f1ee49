// These tests run the real main on a simulated machine.
import server/scenarios { CommandResult, check_all_or_nothing, read_file, run_command, write_file }

// C3 and D4 are brother and sister, and E5 is their chick.
const loft = """
  ring,father,mother,sex
  A1,,,
  B2,,,
  C3,A1,B2,
  D4,A1,B2,
  E5,C3,D4,
  F6,A1,,hen
  """

fn with_loft(scene: fn()) {
  scenarios.run(main, autostart: false, files: [("loft.csv", loft)], scene)
}

fn refused(exit_code: u8, message: Str) -> CommandResult {
  CommandResult { exit_code, stderr: "pigeon-fan: {message}\n" }
}

test "a bird and a proposed pair each have a coefficient" with scenarios {
  with_loft(() => {
    expect run_command("loft.csv E5").stdout.contains(">exactly 1/4<")
    expect run_command("loft.csv C3 F6").stdout.contains(">exactly 1/8<")
  })
}

test "the cock is the father, whichever bird is named first" with scenarios {
  with_loft(() => {
    expect run_command("loft.csv F6 C3") == run_command("loft.csv C3 F6")
    expect run_command("loft.csv F6 E5") == run_command("loft.csv E5 F6")
  })
}

// Returns the picture's title, and then each wedge's tooltip.
fn titles(command: Str) -> List<Text> {
  parts = run_command(command).stdout.split_text("<title>").list()
  parts[1..].map(part => part.cut('<').0 + "").filter(title => not title.contains("contributes"))
}

test "the picture names the birds that were asked for, and starts from their parents"
    with scenarios {
  with_loft(() => {
    expect titles("loft.csv e-5 -g 1")
      == ["Ancestry fan of E5", "C3, cock, generation 1", "D4, hen, generation 1"]
    expect titles("loft.csv F6 -g 1")
      == ["Ancestry fan of F6", "A1, cock, generation 1", "Unknown mother"]
    expect titles("loft.csv F6 E5 -g 1")
      == ["Ancestry fan of E5 × F6", "E5, cock, generation 1", "F6, hen, generation 1"]
  })
}

test "fewer generations make a smaller fan with the same coefficient" with scenarios {
  with_loft(() => {
    expect run_command("loft.csv E5").stdout.count("class='wedge'") == 6
    small = run_command("loft.csv E5 -g 1").stdout
    expect small.count("class='wedge'") == 2 and small.contains(">exactly 1/4<")
    expect run_command("loft.csv E5 -g 0").exit_code == 2
  })
}

test "a pair that can't breed is refused" with scenarios {
  with_loft(() => {
    expect run_command("loft.csv C3 Z9") == refused(1, `no bird on record has the ring "Z9"`)
    expect run_command("loft.csv ?") == refused(1, `no bird on record has the ring "?"`)
    expect run_command("loft.csv E5 e-5") == refused(1, "a bird can't be paired with itself")
    expect run_command("loft.csv A1 C3") == refused(1, "both birds are cocks")
    expect run_command("loft.csv D4 F6") == refused(1, "both birds are hens")
  })
}

test "bad records are refused with their line" with scenarios {
  with_loft(() => {
    write_file("twice.csv", "{loft}\nA1,,,")
    expect run_command("twice.csv A1") == refused(1, "line 8: A1 is already on line 2")
    write_file("latin1.csv", concat(["ring,father,mother,name\nA1,,,Ren", [0xe9]]))
    expect run_command("latin1.csv A1") == refused(1, "line 2: it isn't UTF-8 text")
  })
}

test "a missing file or a wrong command line exits with 2" with scenarios {
  with_loft(() => {
    expect run_command("x A1") == refused(2, `"x": no such file or folder`)
    expect run_command("loft.csv").exit_code == 2
    expect run_command("--help").stdout.contains("usage")
  })
}

test "--out saves what would be printed, and a refusal leaves that file alone" with scenarios {
  with_loft(() => {
    expect run_command("loft.csv E5 -o fan.svg") == CommandResult {}
    expect run_command("loft.csv Z9 -o fan.svg").exit_code == 1
    expect read_file("fan.svg") == run_command("loft.csv E5").stdout
  })
}

test "the records are never overwritten" with scenarios {
  with_loft(() => {
    expect run_command("loft.csv E5 -o ./loft.csv")
      == refused(2, "--out names the file that has the records")
    expect read_file("loft.csv") == loft
  })
}

test "whatever fails, the picture is the old one or the new one" with scenarios {
  with_loft(() => {
    write_file("fan.svg", "old")
    check_all_or_nothing("loft.csv E5 -o fan.svg")
  })
}

test "an ancestor that has no row is pointed out, in case its ring was mistyped" with scenarios {
  with_loft(() => {
    write_file("typo.csv", "{loft}\nG7,A11,B2,\nH8,G7,D4,")
    result = run_command("typo.csv H8 -o fan.svg")
    expect result
      == CommandResult { stderr: "pigeon-fan: A11 has no row, so its parents are unknown\n" }
    expect run_command("typo.csv E5 -o fan.svg") == CommandResult {}
  })
}

test "two birds whose fathers' rings are masked alike aren't related" with scenarios {
  with_loft(() => {
    write_file("masked.csv", "ring,father,mother\nA1,GB 19 *****,\nB2,GB 19 *****,")
    expect run_command("masked.csv A1 B2").stdout.contains(">exactly 0<")
  })
}

test "a father whose ring is only partly known doesn't make two birds half-siblings"
    with scenarios {
  father = each("GB 19 XXX", "GB19N123**", "GB 19 N …", "GB19N00000", "GB 19", "unk 2019")
  advice = "Leave an unknown parent blank, or give it a row"
  with_loft(() => {
    write_file("partly.csv", "ring,father,mother\nA1,{father},\nB2,{father},\nGB19N123,,")
    expect run_command("partly.csv A1 B2 -o fan.svg")
      == refused(1, "line 2: {father} isn't a ring number. {advice}")
  })
}

test "an invisible character in a pasted ring doesn't hide a relationship" with scenarios {
  with_loft(() => {
    write_file("pasted.csv", "ring,father,mother\nA1,GB19N12345,\nB2,GB19N12\u{200e}345,")
    expect run_command("pasted.csv A1 B2").stdout.contains(">exactly 1/8<")
  })
}

test "a bird that has no row is pointed out when it's drawn alone" with scenarios {
  with_loft(() => {
    write_file("typo.csv", "{loft}\nG7,E55,B2,")
    expect run_command("typo.csv E55 -o fan.svg")
      == CommandResult { stderr: "pigeon-fan: E55 has no row, so its parents are unknown\n" }
  })
}

test "whoever is named, the warnings are for just the rowless birds in their lines" with scenarios {
  // Each bird is followed by the birds with no row among itself and its ancestors.
  (cock, behind_cock) =
    each(("A1", "A1"), ("C3", "A1 B2"), ("E5", "A1 B2 D4"), ("G7", ""), ("", ""))
  (hen, behind_hen) = each(("B2", "B2"), ("D4", "D4"), ("F6", "A1"), ("", ""))
  if cock.is_empty() and hen.is_empty() { return }
  with_loft(() => {
    write_file("gaps.csv", "ring,father,mother\nC3,A1,B2\nE5,C3,D4\nF6,A1,\nG7,,")
    warnings = run_command("gaps.csv {cock} {hen} -g 1").stderr
    for ring in "A1 B2 C3 D4 E5 F6 G7".words() {
      is_behind = behind_cock.contains(ring) or behind_hen.contains(ring)
      expect warnings.count("{ring} has no row") == (if is_behind { 1 } else { 0 })
    }
  })
}
