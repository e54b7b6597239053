// Ways to run the real main, with the real Python, on a simulated machine. The tests that use them
// are in end_to_end/, with a file for each subject.
import server/scenarios { CommandResult, run_command }
import ./helpers { sample_charts }

pub const one_chart = `
  [{"carrier": "ZA", "since": "2026-01-01", "minimum": 500, "statuses": {"gold": 50},
    "cabins": {"economy": 100, "premium": 110, "business": 150, "first": 200}}]
  `

pub const one_trip = `
  [{"name": "Home", "member": "M1", "status": "gold",
    "booked": [{"date": "2026-03-01", "carrier": "ZA", "number": 1, "from": "JFK", "to": "LAX",
                "cabin": "business", "changed_by": "airline"}],
    "flown": [{"date": "2026-03-01", "carrier": "ZA", "number": 1, "from": "JFK", "to": "LAX",
               "cabin": "economy"}]}]
  `

// Runs the program on a new machine, whose files are named charts, trips and ledger.csv.
pub fn run_miles(
  arguments: Str,
  charts_json: Str = one_chart,
  trips_json: Str = one_trip,
  ledger_csv: Str = "",
) -> CommandResult {
  files = [
    ("charts", charts_json.bytes),
    ("trips", trips_json.bytes),
    ("ledger.csv", ledger_csv.bytes),
  ]

  var ended = CommandResult {}
  scenarios.run(main, autostart: false, files: files, () => {
    ended = run_command(arguments)
    expect scenarios.read_file("ledger.csv") == ledger_csv
  })

  ended
}

pub fn failure(exit_code: Int, message: Str) -> CommandResult {
  CommandResult { exit_code, stderr: "miles: {message}\n" }
}

pub fn expect_refusal(charts_json: Str, trips_json: Str, message: Str) {
  expect run_miles("charts trips", charts_json, trips_json) == failure(1, message)
}

// Each trip comes with its old award and its new one. They're all in one file, which isn't refused.
pub fn expect_awards(cases: [(Trip, Int, Int)], charts_json: Str = sample_charts) {
  ended = run_miles("charts trips", charts_json, json.encode(cases.map(each => each.0)))
  expect ended.exit_code == 0 and ended.stderr == ""

  printed = ended.stdout.lines().filter(line => line.starts_with("  Old award"))
  expect printed.map(line => copy line) == cases.map(((_, old_miles, new_miles)) => {
    "  Old award {old_miles.with_commas()}, new award {new_miles.with_commas()}"
  })
}

fn run_settling(ledger_csv: Str, all_trips: [Trip], through: Str?) -> CommandResult {
  option = through.map(date => " --through {date}") else ""
  arguments = "--settle ledger.csv{option} charts trips"
  run_miles(arguments, sample_charts, json.encode(all_trips), ledger_csv)
}

// It also appends the lines, and expects nothing from a second run.
pub fn expect_settlement(ledger_csv: Str, all_trips: [Trip], stdout: Str, through: Str? = none) {
  expect run_settling(ledger_csv, all_trips, through) == CommandResult { stdout }
  expect run_settling(ledger_csv + stdout, all_trips, through) == CommandResult {}
}

pub fn expect_unsettled(ledger_csv: Str, all_trips: [Trip], message: Str, through: Str? = none) {
  expect run_settling(ledger_csv, all_trips, through) == failure(1, message)
}
