// The command line, the files and the exit codes. These tests run the real main on a simulated
// machine, and so do those in scenes/, which has a file for each topic and uses the helpers here.
import server/scenarios { CommandResult, check_all_or_nothing, read_file, run_command, write_file }
import ./messages { would_overwrite }

// The records are in loft.csv, and the stock list is in stock.csv.
pub fn with_files(records: Str, stock: Str = "", scene: fn()) {
  scenarios.run(main, autostart: false, files: [("loft.csv", records), ("stock.csv", stock)], scene)
}

pub fn printed(lines: Str) -> CommandResult { CommandResult { stdout: "{lines}\n" } }

pub fn refused(exit_code: u8, message: Str) -> CommandResult {
  CommandResult { exit_code, stderr: message_line(message) }
}

pub fn message_line(message: Str) -> Text { "pigeon-fan: {message}\n" }

pub fn warning_at(line: Int, message: Str) -> Text { message_line("line {line}: {message}") }

// C3 and D4 are brother and sister, and E5 is their chick.
pub const loft = """
  ring,father,mother,sex
  A1,,,
  B2,,,
  C3,A1,B2,
  D4,A1,B2,
  E5,C3,D4,
  F6,A1,,hen
  """

// A cock, a hen and their son. The next row is on line 5.
pub const nest = """
  ring,sex,father,mother
  GB19N12345,cock,,
  GB19N22222,hen,,
  GB21N30001,cock,GB19N12345,GB19N22222
  """

// Cocks and hens to pair, some of them related. The next row is on line 16.
pub const season = """
  ring,name,sex,father,mother
  A1,Old Red,cock,,
  B2,,hen,,
  C3,,cock,,
  D4,,hen,,
  E5,,cock,,
  M6,,hen,C3,D4
  K1,Blue Boy,cock,A1,B2
  K2,,cock,A1,D4
  H1,,hen,E5,M6
  H2,,hen,A1,D4
  H3,,hen,,H1
  H4,Snowdrop,hen,,H3
  Y7,,,K2,H2
  K3,,cock,K2,H2
  """

test "a missing file or a wrong command line exits with 2" with scenarios {
  with_files(loft, () => {
    expect run_command("x A1") == refused(2, `"x": no such file or folder`)
    expect run_command("loft.csv").exit_code == 2
    expect run_command("--help").stdout.contains("usage")
  })
}

test "a missing stock list, or two rings with one, exits with 2" with scenarios {
  with_files(season, "ring\nH1\n", () => {
    expect run_command("loft.csv K1 --stock x") == refused(2, `"x": no such file or folder`)
    expect run_command("loft.csv K1 H1 --stock stock.csv")
      == refused(2, "--stock takes one ring at most (see --help)")
  })
}

test "a bad limit, or one with no stock list, exits with 2" with scenarios {
  with_files(season, "ring\nH1\n", () => {
    expect run_command("loft.csv K1 --stock stock.csv --max {each("-1", "100.5", "low")}")
      == refused(2, "--max: has to be a decimal from 0 to 100 (see --help)")
    expect run_command("loft.csv K1 --max 100") == refused(2, "--max needs --stock (see --help)")
  })
}

test "--out saves what would be printed, and a refusal leaves that file alone" with scenarios {
  with_files(loft, () => {
    expect run_command("loft.csv E5 -o fan.svg") == CommandResult {}
    expect run_command("loft.csv Z9 -o fan.svg").exit_code == 1
    expect read_file("fan.svg") == run_command("loft.csv E5").stdout
  })
}

test "the records are never overwritten" with scenarios {
  with_files(loft, () => {
    expect run_command("loft.csv {each("E5", "C3 D4")} -o ./loft.csv")
      == refused(2, would_overwrite("records"))
    expect read_file("loft.csv") == loft
  })
}

test "whatever fails, the picture is the old one or the new one" with scenarios {
  with_files(loft, () => {
    write_file("fan.svg", "old")
    check_all_or_nothing("loft.csv E5 -o fan.svg")
  })
}

test "a ranking is saved, but never over the records or the stock list" with scenarios {
  with_files(season, "ring\nH1\n", () => {
    command = "loft.csv K1 --stock stock.csv"
    expect run_command("{command} -o ./stock.csv") == refused(2, would_overwrite("stock"))
    expect run_command("{command} -o ./loft.csv") == refused(2, would_overwrite("records"))
    expect read_file("stock.csv") == "ring\nH1\n" and read_file("loft.csv") == season
    expect run_command("{command} -o mates.txt") == CommandResult {}
    expect read_file("mates.txt") == run_command(command).stdout
  })
}

test "a plan is saved whole or not at all, and never over the stock list" with scenarios {
  with_files(season, "ring\nK1\nH1\n", () => {
    expect run_command("loft.csv --stock stock.csv -o ./stock.csv")
      == refused(2, would_overwrite("stock"))
    expect read_file("stock.csv") == "ring\nK1\nH1\n"
    write_file("plan.txt", "old")
    check_all_or_nothing("loft.csv --stock stock.csv -o plan.txt")
  })
}
