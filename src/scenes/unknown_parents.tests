// Parents that are unknown, are only partly known or have no row.
import server/scenarios { CommandResult, read_file, run_command }
import /src/main { loft, message_line, refused, with_files }
import /src/messages { has_no_row, parent_needs_row }

test "dashes, dots, a star and a bare question mark are unknown, with no warning" with scenarios {
  records = """
    ring,sex,father,mother
    GB19N12345,cock,-,—
    GB19N22222,hen,...,(?)
    GB19N33333,cock,- -,*
    GB21N30001,cock,GB19N12345,?
    GB21N30002,hen,GB19N33333,GB19N22222
    """
  with_files(records, () => {
    expect run_command("loft.csv GB21N30001 GB21N30002 -o fan.svg") == CommandResult {}
    expect read_file("fan.svg") is some(picture) and picture.contains(">Inbreeding coefficient 0%<")
  })
}

test "two birds whose fathers' rings are masked alike aren't related" with scenarios {
  with_files("ring,father,mother\nA1,GB 19 *****,\nB2,GB 19 *****,", () => {
    expect run_command("loft.csv A1 B2").stdout.contains(">exactly 0<")
  })
}

test "a father whose ring is only partly known doesn't make two birds half-siblings"
    with scenarios {
  father = each("GB 19 XXX", "GB19N123**", "GB 19 N …", "GB19N00000", "GB 19", "unk 2019")
  with_files("ring,father,mother\nA1,{father},\nB2,{father},\nGB19N123,,", () => {
    expect run_command("loft.csv A1 B2 -o fan.svg")
      == refused(1, "line 2: {parent_needs_row(father)}")
  })
}

test "an ancestor that has no row is pointed out, in case its ring was mistyped" with scenarios {
  with_files("{loft}\nG7,A11,B2,\nH8,G7,D4,", () => {
    result = run_command("loft.csv H8 -o fan.svg")
    expect result == CommandResult { stderr: message_line(has_no_row("A11")) }
    expect run_command("loft.csv E5 -o fan.svg") == CommandResult {}
  })
}

test "a bird that has no row is pointed out when it's drawn alone" with scenarios {
  with_files("{loft}\nG7,E55,B2,", () => {
    expect run_command("loft.csv E55 -o fan.svg")
      == CommandResult { stderr: message_line(has_no_row("E55")) }
  })
}

test "whoever is named, the warnings are for just the rowless birds in their lines" with scenarios {
  // Each bird is followed by the birds with no row among itself and its ancestors.
  (cock, behind_cock) =
    each(("A1", "A1"), ("C3", "A1 B2"), ("E5", "A1 B2 D4"), ("G7", ""), ("", ""))
  (hen, behind_hen) = each(("B2", "B2"), ("D4", "D4"), ("F6", "A1"), ("", ""))
  if cock.is_empty() and hen.is_empty() { return }
  with_files("ring,father,mother\nC3,A1,B2\nE5,C3,D4\nF6,A1,\nG7,,", () => {
    warnings = run_command("loft.csv {cock} {hen} -g 1").stderr
    for ring in "A1 B2 C3 D4 E5 F6 G7".words() {
      is_behind = behind_cock.contains(ring) or behind_hen.contains(ring)
      expect warnings.count("{ring} has no row") == (if is_behind { 1 } else { 0 })
    }
  })
}
