// The command: replays a file of reads through the assembler, and prints what it issues.
import cli
import io
import system
import ./gantry/assembler { Assembler, Cutoff, LatenessLimit }
import ./gantry/repeats { RepeatWindow }
import ./inputs { Arrival }
import ./report

// Replays toll gantry reads, and prints trips and amendments as lines of JSON.
data Options {
  roads: cli.File,  // a CSV file with the columns from, to, shortest and longest
  reads: cli.FileOrDash,  // a CSV file with the columns tag, gantry, time and arrived
  limit: LatenessLimit,  // how late a read may arrive without amending a trip, such as 10m
  repeat_window: RepeatWindow = 0s,  // how soon a second read at a gantry is a repeat, such as 2s
  cutoff: Cutoff?,  // how late a read may arrive at all, such as 30d
} where (cutoff else limit) >= limit, "--cutoff can't be below --limit"

Options is cli.Cli {
  roads as "ROADS",
  reads as "READS",
  limit as "--limit DURATION",
  repeat_window as "--repeat-window DURATION",
  cutoff as "--cutoff DURATION"
}

data Failure { exit_code: u8, message: Text }

// Reads a whole file, or standard input if there's no path, and parses it.
fn load<T: Owned, E: Shown>(path: Path?, name: Str, parse: fn(Str) -> T fails E) -> T {
  contents = io.reader_or_stdin(path).read_all() catch e {
    fail Failure { exit_code: 2, message: "{e}" }
  }

  text = contents.utf8() else fail Failure { exit_code: 1, message: "{name}: it isn't UTF-8" }
  parse(text) catch e { fail Failure { exit_code: 1, message: "{name}: {e}" } }
}

fn replay(take assembler: Assembler, arrivals: [Arrival], print: fn([u8]) fails io.Error) {
  var running = assembler
  for arrival in arrivals {
    notices = running.receive(arrival.reading, arrival.arrived) catch _ {
      panic("the reads are in order of arrival")
    }

    for notice in notices { print(report.line(notice)) }
  }

  for notice in running.finish() { print(report.line(notice)) }
}

// Both files are checked before anything is printed, so a bad row never leaves half a bill.
fn run(options: Options) {
  roads = load(options.roads.path(), "{options.roads}", inputs.parse_roads)
  arrivals = load(options.reads.path(), "{options.reads}", inputs.parse_arrivals)
  io.with_stdout(print => {
    replay(Assembler(roads, options.limit, options.repeat_window, options.cutoff), arrivals, print)
  }) catch e {
    fail Failure { exit_code: 3, message: "the output is incomplete: {e}" }
  }
}

fn main() -> u8 {
  options = cli.read<Options>("gantry") catch e { return cli.report(e) }
  run(options) catch failure {
    return io.report(failure.exit_code, "gantry: {system.unquoted_line(failure.message)}")
  }

  0
}
