// Ranking one bird's mates.
import server/scenarios { run_command }
import /src/main { message_line, printed, refused, season, warning_at, with_files }
import /src/messages { has_no_row, in_doubt, not_on_record }

test "a hen's mates come lowest first, cock first, and in stock order if they tie" with scenarios {
  with_files(season, "ring,mate\nK3,\nH1,K1\nY7,\nE5,\nC3,\n", () => {
    expect run_command("loft.csv h-2 --stock stock.csv") == printed("""
      E5 x H2: 0%, 4 of 62 known, exactly 0
      C3 x H2: 0%, 4 of 62 known, exactly 0
      K1 (Blue Boy) x H2: 12.5%, 6 of 62 known, exactly 1/8
      K3 x H2: 37.5%, 10 of 62 known, exactly 3/8
      """)
  })
}

test "mates above the limit are left out, and -g changes nothing" with scenarios {
  with_files("{season}\nH5,,hen,,H4\n", "ring,mate\nH2,\nH3,K1\nY7,\nH1,\nH4,\nB2,\nH5,\n", () => {
    expect run_command("loft.csv K2 --stock stock.csv --max 3.125 -g 1") == printed("""
      K2 x B2: 0%, 4 of 62 known, exactly 0
      K2 x H5: 0.78%, 9 of 62 known, exactly 1/128
      K2 x H4 (Snowdrop): 1.56%, 10 of 62 known, exactly 1/64
      K2 x H3: 3.13%, 9 of 62 known, exactly 1/32
      """)
  })
}

test "a bird has no mate if all are above the limit" with scenarios {
  with_files(season, "ring\nK1\nK2\nK3\nH2\n", () => {
    expect run_command("loft.csv H2 --stock stock.csv --max 0") == printed("no mate")
  })
}

test "a bird has no mate if the records give no stock bird the other sex" with scenarios {
  with_files(season, "ring,mate\nK1,Y7\nK2,\n", () => {
    expect run_command("loft.csv K2 --stock stock.csv") == printed("no mate")
  })
}

test "mates aren't ranked for a bird that's unsexed or isn't on record" with scenarios {
  with_files(season, "ring,mate\nK1,Y7\nH1,\n", () => {
    expect run_command("loft.csv y7 --stock stock.csv")
      == refused(1, "the records don't say whether Y7 is a cock or a hen")
    expect run_command("loft.csv Z9 --stock stock.csv") == refused(1, not_on_record("Z9"))
  })
}

test "a ranking warns once of each gap behind the bird or any stock bird" with scenarios {
  rows = "K4,,cock,A1?,\nK5,,cock,K4,N123\nY8,,,K4,B2?\nH5,,hen,N456,H1?\nH6,,hen,N789,D4?"
  with_files("{season}\n{rows}", "ring\nK4\nK5\nY8\nN123\n", () => {
    lines = run_command("loft.csv H5 --stock stock.csv").stderr.lines().map(line => "{line}\n")
    expect lines[..2].sorted() == ["N123", "N456"].map(ring => message_line(has_no_row(ring)))
    expect lines[2..] == [
      warning_at(16, in_doubt("A1?")),
      warning_at(18, in_doubt("B2?")),
      warning_at(19, in_doubt("H1?")),
    ]
  })
}
