// Reading the records and the stock list, and refusing them.
import server/scenarios { CommandResult, read_file, run_command, write_file }
import /src/main { loft, message_line, printed, refused, season, with_files }
import /src/messages { has_no_row }

test "bad records are refused with their line" with scenarios {
  with_files(loft, () => {
    write_file("twice.csv", "{loft}\nA1,,,")
    expect run_command("twice.csv A1") == refused(1, "line 8: A1 is already on line 2")
    write_file("latin1.csv", concat(["ring,father,mother,name\nA1,,,Ren", [0xe9]]))
    expect run_command("latin1.csv A1") == refused(1, "line 2: it isn't UTF-8 text")
  })
}

test "a bad stock list is refused with its line, and with no warning or output" with scenarios {
  with_files("{season}\n{each("", "H5,,hen,A1?,")}", "ring,mate\nK1,H1\nK2,H1\n", () => {
    expect run_command("loft.csv --stock stock.csv {each("", "H5", "-o plan.txt")}")
      == refused(1, "stock line 3: H1 is already kept with K1")
    expect read_file("plan.txt") is none
    write_file("twice.csv", "{season}\nA1")
    expect run_command("twice.csv --stock stock.csv")
      == refused(1, "line 16: A1 is already on line 2")
  })
}

test "a stock list that isn't CSV is refused with its line" with scenarios {
  records = "ring,sex,father,mother\nK1,cock,,\nH1,hen,,\n"
  with_files(records, "ring,notes\nK1,\nH1,\"won twice\n", () => {
    command = "loft.csv --stock stock.csv"
    expect run_command(command) == refused(1, "stock line 3: a quote isn't closed")
    write_file("stock.csv", concat(["ring,notes\nK1,Ren", [0xe9]]))
    expect run_command(command) == refused(1, "stock line 2: it isn't UTF-8 text")
  })
}

test "an invisible character in a pasted ring doesn't hide a relationship" with scenarios {
  with_files("ring,father,mother\nA1,GB19N12345,\nB2,GB19N12\u{200e}345,", () => {
    expect run_command("loft.csv A1 B2").stdout.contains(">exactly 1/8<")
  })
}

test "an invisible character in a pasted heading doesn't split up a kept pair" with scenarios {
  records = """
    ring,name,sex\u{200e},father,mother
    A1,,cock,,
    B2,,hen,,
    K1,,cock,A1,B2
    H1,,hen,A1,B2
    K2,,cock,,
    H2,,hen,,
    """
  with_files(records, "ring,mate\u{200b}\nK1,H1\nH2,\n", () => {
    expect run_command("loft.csv --stock stock.csv") == printed("""
      kept K1 x H1: 25%, 6 of 62 known, exactly 1/4
      spare hen: H2
      average: 25%
      """)
  })
}

test "records with bars, short rows and commas in names have their headings" with scenarios {
  records = """
    ring|name|father|mother
    GB10N73268
    GB11N88527|Blue, the Girl|GB10N73268
    GB12N96247|Blue, the Boy||GB11N88527
    """
  with_files(records, "ring\nGB10N73268\nGB11N88527\nGB12N96247\n", () => {
    expect run_command("loft.csv --stock stock.csv") == printed("""
      GB10N73268 x GB11N88527 (Blue, the Girl): 25%, 3 of 62 known, exactly 1/4
      spare unsexed: GB12N96247 (Blue, the Boy)
      average: 25%
      """)
  })
}

test "a spreadsheet's export is planned, with its own headings and spellings" with scenarios {
  records = "Band;Sex;Sire;Dam\r\nK1;M;GB19N12345;GB 19 ****\r\nH1;F;gb 19 n 12345;GB 19 ****\r\n"
  with_files(records, "Ring Number\nH1\nK1\n", () => {
    expect run_command("loft.csv --stock stock.csv") == CommandResult {
      stdout: "K1 x H1: 12.5%, 4 of 62 known, exactly 1/8\naverage: 12.5%\n",
      stderr: message_line(has_no_row("GB19N12345")),
    }
  })
}
