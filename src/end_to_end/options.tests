// The command lines that are refused, and the help.
import server/scenarios
import ../helpers { march }
import ../main { failure, run_miles }

fn expect_wrong_options(options: Str, message: Str) {
  expect run_miles("{options} charts trips") == failure(2, "{message} (see --help)")
}

test "--through needs --settle, and a date that the trips file would allow" with scenarios {
  expect_wrong_options("--through {march}", "--through needs --settle")

  settling = "--settle ledger.csv --through"
  expect_wrong_options("{settling} 0000-03-31", "--through: must be in the year 1 or later")
  for date in ["2026-02-30", "2026-3-31", "20260331", "2026-03-31T00:00:00Z", "today"] {
    expect_wrong_options("{settling} {date}", "--through must be a date, such as 2026-01-02")
  }
}

test "a forgotten date is blamed on --through, and a forgotten operand isn't" with scenarios {
  settling = "--settle ledger.csv --through"
  expect_wrong_options(settling, "--through must be a date, such as 2026-01-02")
  expect run_miles("{settling} {march} charts")
    == failure(2, "too few arguments for CHARTS TRIPS: expected 2 (see --help)")
}

test "the help shows --through" with scenarios {
  expect run_miles("--help").stdout.contains("--through DATE")
}
