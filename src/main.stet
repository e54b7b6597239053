// miles [--settle LEDGER [--through DATE]] CHARTS TRIPS
//
// Prints the old and the new award for each trip, or the lines that settle them in a ledger.
import cli
import io
import json { Json }
import system
import time
import ./already_paid
import ./charts { Chart }
import ./checks
import ./comparison { Comparison }
import ./earning
import ./ledger { Ledger }
import ./legs { Date }
import ./out_of_order
import ./overlaps
import ./postings { Posting }
import ./report
import ./settlement
import ./takebacks
import ./trips { Trip }

// Compares the old and the new frequent flyer awards for each trip.
data Options {
  charts: cli.File,   // the earning charts, as JSON
  trips: cli.File,    // the booked and flown legs, as JSON
  settle: cli.File?,  // print the lines to append to this CSV file, in place of the report
  through: Date?,     // with --settle, let trips that end after this YYYY-MM-DD wait
} where through is none or settle is not none, "--through needs --settle"

Options is cli.Cli {
  charts as "CHARTS", trips as "TRIPS", settle as "--settle LEDGER", through as "--through DATE"
}

table Cause   | exit_code: u8 {
  bad_data    | 1
  unreadable  | 2
  output_lost | 3
  mismatch    | 4
}

type Failure { cause: Cause, message: Text }

// `place` names the file or the trip that's at fault.
fn bad_data<Reason: Shown>(place: Str, reason: Reason) -> Failure {
  Failure { cause: :bad_data, message: "{place}: {reason}" }
}

fn read_file(file: cli.File) -> List<u8> {
  io.read(file.path()) catch e {
    fail Failure { cause: :unreadable, message: "{e.unquoted()}" }
  }
}

// Unknown names are refused, since a misspelled one would cost someone miles without a word.
fn read_list<T: Json + Owned>(file: cli.File) -> List<T> {
  claim if succeeds {
    any io.read(path, _) returned contents {
      identical(path, file.path()) and any json.decode_strict<List<T>>(text, _, _) returned list {
        text == contents and identical(list, result)
      }
    }
  }

  source = read_file(file)
  json.decode_strict<List<T>>(source) catch e { fail bad_data(file.text(), e) }
}

fn read_ledger(file: cli.File) -> Ledger {
  source = read_file(file)
  Ledger.decode(source) catch e { fail bad_data(file.text(), e) }
}

fn compare(trip: Trip, all_charts: [Chart]) -> Comparison {
  claim if succeeds { result.trip == trip }

  comparison.compare(trip, all_charts) catch e {
    fail match e {
      earning.UnknownAirport(unknown) => bad_data(trip.name, unknown)
      comparison.Mismatch(miles) => Failure { cause: :mismatch, message: "{trip.name}: {miles}" }
    }
  }
}

fn output_lost(reason: io.Error) -> Failure {
  Failure { cause: :output_lost, message: "the output is incomplete: {reason}" }
}

fn print_postings(lines: [Posting]) {
  io.with_stdout(add => for posting in lines { add(posting.line()) }) catch e {
    fail output_lost(e)
  }
}

fn run(options: Options) {
  // Only trips and charts that passed their checks are compared, as compare's claims need.
  claim before comparison.compare(trip, given_charts) {
    checks.is_sound(trip) and given_charts.all_distinct(chart => (chart.carrier, chart.since))
  }

  // Each trip is compared by all the charts in the file, just as they were read.
  claim before comparison.compare(_, given_charts) {
    any read_list<Chart>(file) returned in_file {
      identical(file, options.charts) and given_charts == in_file
    }
  }

  // Nothing is printed until every trip has been compared, no flight earns in two of them, and none
  // is paid both as canceled and as added.
  claim before io.with_stdout(_) {
    any checks.check_trips(checked) returned _ {
      any overlaps.check_overlaps(compared) returned _ {
        compared.map(each => each.trip) == checked
          and not overlaps.has_overlap(compared)
          and not compared.any(each => out_of_order.pays_both_ways(each.award))
      }
    }
  }

  // The lines that are printed settle the checked trips against the ledger that was read, and they
  // meet what settlement.no_flight_stays_paid_twice requires.
  claim before print_postings(lines) {
    any settlement.settle(compared, against, through) returned settled {
      lines == settled
        and through == options.through
        and not overlaps.has_overlap(compared)
        and not already_paid.has_paid_flight(compared, against)
        and not compared.any(each => out_of_order.pays_both_ways(each.award))
        and (any read_ledger(_) returned in_file { identical(in_file, against) })
        and any checks.check_trips(checked) returned _ {
          compared.map(each => each.trip) == checked
        }
    }
  }

  // **Miles aren't taken back by mistake.**
  claim before print_postings(lines) {
    any checks.check_trips(checked) returned _ {
      any read_ledger(_) returned in_file {
        takebacks.spares_namesakes(lines, checked, in_file)
          and not checked.any(trip => takebacks.has_reused_name(trip, in_file))
      }
    }
  }

  claim before print_postings(lines) {
    any checks.check_trips(checked) returned _ {
      any read_list<Chart>(file) returned in_file {
        identical(file, options.charts)
          and takebacks.spares_uncharted(lines, checked, in_file)
          and any read_ledger(_) returned against {
            not checked.any(trip => takebacks.has_lost_chart(trip, in_file, against))
          }
      }
    }
  }

  all_charts = read_list<Chart>(options.charts)
  checks.check_charts(all_charts) catch e { fail bad_data(options.charts.text(), e) }

  all_trips = read_list<Trip>(options.trips)
  checks.check_trips(all_trips) catch e { fail bad_data(options.trips.text(), e) }

  // Every trip is worked out first, so that a bad one leaves no partial report.
  comparisons = all_trips.map(trip => compare(trip, all_charts))
  prove comparisons.map(each => each.trip) == all_trips
  overlaps.check_overlaps(comparisons) catch e { fail bad_data(options.trips.text(), e) }
  out_of_order.check_out_of_order(comparisons) catch e { fail bad_data(options.trips.text(), e) }

  if options.settle is some(file) {
    posted = read_ledger(file)
    checks.check_repeated_names(all_trips) catch e { fail bad_data(options.trips.text(), e) }
    already_paid.check_already_paid(comparisons, posted) catch e {
      fail bad_data(options.trips.text(), e)
    }

    takebacks.check_reused_names(all_trips, posted) catch e {
      fail bad_data(options.trips.text(), e)
    }

    takebacks.check_lost_charts(all_trips, all_charts, posted) catch e {
      fail bad_data(options.trips.text(), e)
    }

    lines = settlement.settle(comparisons, posted, options.through) catch e {
      fail bad_data(options.trips.text(), e)
    }

    print_postings(lines)
    return
  }

  io.with_stdout(add => {
    for compared in comparisons { add(report.trip_report(compared)) }
    add(report.summary(comparisons))
  }) catch e {
    fail output_lost(e)
  }
}

// If DATE is forgotten, CHARTS is taken for it, and cli only says that an operand is missing.
fn lacks_date() -> Bool {
  args = Env.args()
  at = args.find_where(arg => arg == "--through") else return false
  args.get(at + 1) is some(value) and time.Date.parse(value) is none
}

fn main() -> u8 {
  options = cli.read<Options>("miles") catch e {
    if e.reason is :too_few and lacks_date() {
      return cli.report(cli.invalid("miles", "--through must be a date, such as 2026-01-02"))
    }

    return cli.report(e)
  }

  run(options) catch failure {
    return io.report(failure.cause.exit_code, "miles: {system.unquoted_line(failure.message)}")
  }

  0
}
