// Planning the season's pairs.
import server/scenarios { CommandResult, run_command, write_file }
import /src/main { printed, season, warning_at, with_files }
import /src/messages { in_doubt }

test "the plan doesn't leave brother and sister for last" with scenarios {
  with_files(season, "ring\nK1\nK2\nH1\nH2\n", () => {
    expect run_command("loft.csv --stock stock.csv") == printed("""
      K1 (Blue Boy) x H2: 12.5%, 6 of 62 known, exactly 1/8
      K2 x H1: 6.25%, 8 of 62 known, exactly 1/16
      average: 9.38%
      """)
  })
}

test "a kept pair stays, and the spare birds follow the pairs" with scenarios {
  with_files(season, "Ring,Box,Mate\nH2,1,k 2\nH1,2,\nH3,3,\nY7,4,\nk1,5,\nK2,1,H2\n", () => {
    expect run_command("loft.csv --stock stock.csv") == printed("""
      kept K2 x H2: 25%, 6 of 62 known, exactly 1/4
      K1 (Blue Boy) x H1: 0%, 8 of 62 known, exactly 0
      spare hen: H3
      spare unsexed: Y7
      average: 12.5%
      """)
  })
}

test "a cock is spare if every hen is above the limit" with scenarios {
  with_files(season, "ring\nK2\nK1\nH4\nH3\n", () => {
    expect run_command("loft.csv --stock stock.csv --max 1.56") == printed("""
      K1 (Blue Boy) x H4 (Snowdrop): 0%, 10 of 62 known, exactly 0
      spare cock: K2
      spare hen: H3
      average: 0%
      """)
  })
}

test "a kept pair may be above the limit, and a stock bird's doubt is told" with scenarios {
  records = "{season}\nK4,,cock,A1?,B2\n"
  stock = "ring,mate\nK4,\nK1,\nK3,H2\nH1,\nH4,\nB2,\nE5,\n"
  with_files(records, stock, () => {
    stdout = """
      K4 x H1: 0%, 7 of 62 known, exactly 0
      K1 (Blue Boy) x H4 (Snowdrop): 0%, 10 of 62 known, exactly 0
      kept K3 x H2: 37.5%, 10 of 62 known, exactly 3/8
      E5 x B2: 0%, 2 of 62 known, exactly 0
      average: 9.38%

      """
    expect run_command("loft.csv --stock stock.csv --max 12.5%")
      == CommandResult { stdout, stderr: warning_at(16, in_doubt("A1?")) }
  })
}

test "with no pairs there's no average, and a spare bird's name is whole" with scenarios {
  with_files("{season}\nK-9,The Emperor of the North Road,cock,,", "ring\nY7\nk9\n", () => {
    expect run_command("loft.csv --stock stock.csv")
      == printed("spare unsexed: Y7\nspare cock: K-9 (The Emperor of the North Road)")
    write_file("stock.csv", "ring\n")
    expect run_command("loft.csv --stock stock.csv") == CommandResult {}
  })
}
