// Ditto marks, words for ditto and bare quotes.
import server/scenarios { read_file, run_command }
import /src/main { nest, refused, season, with_files }
import /src/messages { parent_is_ditto, runs_together }

test "ditto marks don't make nestmates strangers" with scenarios {
  (cells, mark) = each((`"""",""""`, `"`), (`","`, ","))
  with_files("{nest}\nGB21N30002,hen,{cells}\n", () => {
    expect run_command("loft.csv GB21N30001 GB21N30002 -o fan.svg")
      == refused(1, "line 5: {parent_is_ditto(mark)}")
    expect read_file("fan.svg") is none
  })
}

test "a ditto mark is refused even in the row of a bird that isn't drawn" with scenarios {
  records = "{nest}\nGB21N30002,hen,GB19N12345,GB19N22222\nGB22N40001,hen,GB19N12345,\u{3003}\n"
  with_files(records, () => {
    expect run_command("loft.csv GB21N30001 -o fan.svg")
      == refused(1, "line 6: {parent_is_ditto("\u{3003}")}")
  })
}

test "a father written ditto isn't the bird whose name was written ditto" with scenarios {
  records = """
    ring,name,sex,father,mother
    A1,Blue,cock,,
    A2,ditto,cock,,
    K1,,cock,A1,
    H1,,hen,Ditto,
    """
  with_files(records, () => {
    expect run_command("loft.csv K1 H1") == refused(1, "line 5: {parent_is_ditto("Ditto")}")
  })
}

test "a bare quote for ditto doesn't make strangers by running cells together" with scenarios {
  records = each(
    "ring\tfather\tmother\nC3\tA1\tB2\nD4\t\"\t\"\nA1\nB2\n",
    "ring,father,mother\nC3,A1,unknown\nD4,\",unknown\nE5,\",unknown\nA1\n",
    "ring,colour,father,mother\nC3,red,A1,B2\nD4,\",A1,B2\nE5,\",,\nA1\nB2\n",
    "ring,colour,year,father,mother\nC3,red,2019,A1,B2\nD4,\",\",\",\"\nA1\nB2\n",
  )
  with_files(records, () => {
    expect run_command("loft.csv C3 D4 -o fan.svg") == refused(1, "line 3: {runs_together}")
  })
}

test "dittos in a row that ends in a spare tab don't make nestmates strangers" with scenarios {
  with_files("ring\tfather\tmother\nA1\nB2\nK1\tA1\tB2\nH1\t\"\t\"\t\n", () => {
    expect run_command("loft.csv K1 H1") == refused(1, "line 5: {runs_together}")
  })
}

test "a ditto and a later inch mark don't drop the rows between them" with scenarios {
  records = """
    ring,name,sex,father,mother,notes
    A1,Pied,cock,,,"
    A2,Pied,cock,,,
    B3,,hen,,,wing 9"
    K1,,cock,Pied,,
    H1,,hen,A1,,
    """
  with_files(records, () => {
    expect run_command("loft.csv K1 H1") == refused(1, "line 2: {runs_together}")
  })
}

test "a name that's lost to bare quotes doesn't leave its namesake as the only one" with scenarios {
  columns = each(
    "colour,name,year\nA1,,,red,Pied,2019\nE5,,,\",Pied,\"",
    "colour,year,name\nA1,,,red,2019,Pied\nE5,,,\",\",Pied",
  )
  records = "ring,father,mother,{columns}\nK1,A1\n"
  with_files(records, () => {
    expect run_command("loft.csv {each("Pied", "K1")}") == refused(1, "line 3: {runs_together}")
  })
}

test "dittos that end one row and start the next don't lose a stock bird" with scenarios {
  with_files(season, "loft,ring,mate,notes\nA,K2,\"\n\",H2\n", () => {
    expect run_command("loft.csv --stock stock.csv") == refused(1, "stock line 2: {runs_together}")
  })
}
