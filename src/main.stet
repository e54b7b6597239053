// miles [--settle LEDGER [--through DATE]] CHARTS TRIPS
//
// Prints the old and the new award for each trip, or the lines that settle them in a ledger.
import cli
import io
import json { Json }
import system
import time
import ./already_paid
import ./charts { Chart }
import ./checks
import ./comparison { Comparison, adds_up }
import ./earning
import ./ledger { Ledger }
import ./legs { Date }
import ./out_of_order
import ./overlaps
import ./postings { Posting }
import ./report
import ./settlement
import ./takebacks
import ./trips { Trip }

const through_option = "--through"

// Compares the old and the new frequent flyer awards for each trip.
data Options {
  charts: cli.File,   // the earning charts, as JSON
  trips: cli.File,    // the booked and flown legs, as JSON
  settle: cli.File?,  // print the lines to append to this CSV file, in place of the report
  through: Date?,     // with --settle, let trips that end after this YYYY-MM-DD wait
} where through is none or settle is not none, "--through needs --settle"

Options is cli.Cli {
  charts as "CHARTS",
  trips as "TRIPS",
  settle as "--settle LEDGER",
  through as "{through_option} DATE"
}

table Cause   | exit_code: u8 {
  bad_data    | 1
  unreadable  | 2
  output_lost | 3
  mismatch    | 4
}

type Failure { cause: Cause, message: Text }

// `place` names the file or the trip that's at fault.
fn bad_data<Reason: Shown>(place: Str, reason: Reason) -> Failure {
  Failure { cause: :bad_data, message: "{place}: {reason}" }
}

fn read_file(file: cli.File) -> List<u8> {
  io.read(file.path()) catch e {
    fail Failure { cause: :unreadable, message: "{e.unquoted()}" }
  }
}

// Unknown names are refused, since a misspelled one would cost someone miles without a word.
fn read_list<T: Json + Owned>(file: cli.File) -> List<T> {
  claim if succeeds {
    any io.read(path, _) returned contents {
      identical(path, file.path()) and any json.decode_strict<List<T>>(text, _, _) returned list {
        text == contents and identical(list, result)
      }
    }
  }

  source = read_file(file)
  json.decode_strict<List<T>>(source) catch e { fail bad_data(file.text(), e) }
}

spec fn is_whole_file(all_charts: [Chart], file: cli.File) -> Bool {
  any read_list<Chart>(source) returned in_file {
    identical(source, file) and all_charts == in_file
  }
}

fn read_charts(file: cli.File) -> List<Chart> {
  claim if succeeds { is_whole_file(result, file) }
  claim if succeeds { result.all_distinct(chart => (chart.carrier, chart.since)) }

  all_charts = read_list<Chart>(file)
  checks.check_charts(all_charts) catch e { fail bad_data(file.text(), e) }
  all_charts
}

fn read_trips(file: cli.File) -> List<Trip> {
  claim if succeeds { result.all(trip => checks.is_sound(trip)) }
  claim if succeeds {
    any checks.check_trips(checked) returned _ { checked == result }
  }

  all_trips = read_list<Trip>(file)
  checks.check_trips(all_trips) catch e { fail bad_data(file.text(), e) }
  all_trips
}

fn read_ledger(file: cli.File) -> Ledger {
  source = read_file(file)
  Ledger.decode(source) catch e { fail bad_data(file.text(), e) }
}

fn compare(trip: Trip, all_charts: [Chart]) -> Comparison {
  claim if succeeds { result.trip == trip and adds_up(result) }

  comparison.compare(trip, all_charts) catch e {
    fail match e {
      earning.UnknownAirport(unknown) => bad_data(trip.name, unknown)
      comparison.Mismatch(miles) => Failure { cause: :mismatch, message: "{trip.name}: {miles}" }
    }
  }
}

// No flight earns in two of the trips, and none is paid both as canceled and as added.
spec fn pays_each_flight_once(comparisons: [Comparison]) -> Bool {
  not overlaps.has_overlap(comparisons)
    and not comparisons.any(compared => out_of_order.pays_both_ways(compared.award))
}

fn compare_all(all_trips: [Trip], all_charts: [Chart], file: cli.File) -> List<Comparison> {
  claim if succeeds { result.map(compared => compared.trip) == all_trips }
  claim if succeeds {
    result.all(compared => adds_up(compared)) and pays_each_flight_once(result)
  }

  comparisons = all_trips.map(trip => compare(trip, all_charts))
  {
    overlaps.check_overlaps(comparisons)
    out_of_order.check_out_of_order(comparisons)
  } catch e {
    fail bad_data(file.text(), e)
  }

  comparisons
}

// Makes the checks that only a settlement needs, and then returns its lines.
fn check_and_settle(
  take comparisons: List<Comparison>,
  all_trips: [Trip],
  all_charts: [Chart],
  posted: Ledger,
  through: Date?,
) -> List<Posting> {
  proved require comparisons.map(compared => compared.trip) == all_trips
  proved require comparisons.all(compared => adds_up(compared))

  // The lines are just what `settle` gives, so its promises are about them.
  claim if succeeds {
    any settlement.settle(given, against, date) returned lines {
      given == old comparisons
        and identical(against, posted)
        and date == through
        and lines == result
    }
  }

  // **A reused name takes back no miles** from the earlier trip that had it.
  claim if succeeds {
    takebacks.spares_namesakes(result, all_trips, posted)
      and not all_trips.any(trip => takebacks.has_reused_name(trip, posted))
  }

  // **A missing chart takes back no miles** from a leg that's listed.
  claim if succeeds {
    takebacks.spares_uncharted(result, all_trips, all_charts)
      and not all_trips.any(trip => takebacks.has_lost_chart(trip, all_charts, posted))
  }

  checks.check_repeated_names(all_trips)
  already_paid.check_already_paid(comparisons, posted)
  takebacks.check_reused_names(all_trips, posted)
  takebacks.check_lost_charts(all_trips, all_charts, posted)
  settlement.settle(comparisons, posted, through)
}

fn output_lost(reason: io.Error) -> Failure {
  Failure { cause: :output_lost, message: "the output is incomplete: {reason}" }
}

fn print_postings(lines: [Posting]) {
  io.with_stdout(add => for posting in lines { add(posting.line()) }) catch e {
    fail output_lost(e)
  }
}

fn print_report(comparisons: [Comparison]) {
  io.with_stdout(add => {
    for compared in comparisons { add(report.trip_report(compared)) }
    add(report.summary(comparisons))
  }) catch e {
    fail output_lost(e)
  }
}

spec fn passed_the_checks(comparisons: [Comparison]) -> Bool {
  pays_each_flight_once(comparisons) and any checks.check_trips(checked) returned _ {
    comparisons.map(compared => compared.trip) == checked
  }
}

// Each step claims what it does, and these claims say that it's given the right values.
fn run(options: Options) {
  // A trip is compared only once it's checked, and by all the charts in the file, which have no
  // ties.
  claim before comparison.compare(trip, given_charts) {
    checks.is_sound(trip)
      and is_whole_file(given_charts, options.charts)
      and given_charts.all_distinct(chart => (chart.carrier, chart.since))
  }

  // Nothing is printed until every trip has been compared, and has passed all its checks.
  claim before io.with_stdout(_) {
    any compare_all(_, _, _) returned comparisons { passed_the_checks(comparisons) }
  }

  // The lines that are printed settle those trips, by the charts, ledger and date that were given.
  claim before print_postings(lines) {
    any check_and_settle(comparisons, _, given_charts, posted, through) returned settled {
      lines == settled
        and passed_the_checks(comparisons)
        and is_whole_file(given_charts, options.charts)
        and through == options.through
        and any read_ledger(_) returned in_file { identical(in_file, posted) }
    }
  }

  all_charts = read_charts(options.charts)
  all_trips = read_trips(options.trips)
  comparisons = compare_all(all_trips, all_charts, options.trips)
  if options.settle is some(file) {
    posted = read_ledger(file)
    lines = check_and_settle(comparisons, all_trips, all_charts, posted, options.through) catch e {
      fail bad_data(options.trips.text(), e)
    }

    print_postings(lines)
    return
  }

  // In an `else`, this would keep all_trips in memory while the report is laid out.
  print_report(comparisons)
}

// If DATE is forgotten, CHARTS is taken for it. cli counts the operands before it reads a value, so
// it would only say that one is missing. This gives the error that it would have found next.
fn blame_date(error: cli.Error) -> cli.Error {
  args = Env.args()
  if error.reason is :too_few
      and args.find_where(arg => arg == through_option) is some(at)
      and args.get(at + 1) is some(value)
      and time.Date.read(value) is none {
    return cli.invalid("miles", system.unquoted_line("{through_option} {time.Date.misfit}"))
  }

  error
}

fn main() -> u8 {
  options = cli.read<Options>("miles") catch e { return cli.report(blame_date(e)) }
  run(options) catch failure {
    return io.report(failure.cause.exit_code, "miles: {system.unquoted_line(failure.message)}")
  }

  0
}
