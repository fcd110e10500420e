// The command: replays a file of reads through the assembler, and prints what it issues.
import cli
import io
import system
import ./gantry/assembler { Assembler, Cutoff, LatenessLimit }
import ./gantry/repeats { RepeatWindow }
import ./gantry/roads { Roads }
import ./gantry/state { DamagedState }
import ./inputs { Arrival, Period }
import ./report
import ./state_file { Occupied, Resumed, Target }

const output_chunk_size = 64 << 10

// Replays toll gantry reads, and prints trips and amendments as lines of JSON.
data Options {
  roads: cli.File,  // a CSV file with the columns from, to, shortest and longest
  reads: cli.FileOrDash,  // a CSV file with the columns tag, gantry, time and arrived
  limit: LatenessLimit,  // how late a read may arrive without amending a trip, such as 10m
  repeat_window: RepeatWindow = 0s,  // how soon a second read at a gantry is a repeat, such as 2s
  cutoff: Cutoff?,  // how late a read may arrive at all, such as 30d
  change_cutoff: Bool,  // use this run's cutoff, or none, in place of the resumed state's
  resume: cli.File?,  // a saved state to carry on from
  save: cli.File?,  // where to save the state, in place of running the clock on to the end
  until: Moment?,  // when to stop the clock and save, if not at the last arrival
}
  where (cutoff else limit) >= limit, "--cutoff can't be below --limit",
    until is none or save is not none, "--until needs --save",
    not change_cutoff or resume is not none, "--change-cutoff needs --resume"

Options is cli.Cli {
  roads as "ROADS",
  reads as "READS",
  limit as "--limit DURATION",
  repeat_window as "--repeat-window DURATION",
  cutoff as "--cutoff DURATION",
  change_cutoff as "--change-cutoff",
  resume as "--resume FILE",
  save as "--save FILE",
  until as "--until TIME"
}

data Failure { exit_code: u8, message: Text }

// Reads a whole file, or standard input if there's no path, and parses it.
fn load<T: Owned, E: Shown>(path: Path?, name: Str, parse: fn(Str) -> T fails E) -> T {
  contents = io.reader_or_stdin(path).read_all() catch e { fail unreadable(e) }
  text = contents.utf8() else fail Failure { exit_code: 1, message: "{name}: it isn't UTF-8" }
  parse(text) catch e { fail Failure { exit_code: 1, message: "{name}: {e}" } }
}

fn start(options: Options, take roads: Roads, resumed: Resumed?) -> Assembler {
  Options { limit, repeat_window, cutoff, change_cutoff, .. } = options
  Resumed { file, state } = resumed else return Assembler(roads, limit, repeat_window, cutoff)
  assembler = Assembler.resume(state, roads, limit, repeat_window, cutoff, change_cutoff) catch e {
    fail Failure { exit_code: if e is DamagedState(_) { 1 } else { 2 }, message: "{file}: {e}" }
  }

  if options.until is some(until) and assembler.now is some(now) and until < now {
    fail Failure { exit_code: 2, message: "--until can't be before the resumed clock, {now}" }
  }

  assembler
}

fn replay(edit assembler: Assembler, arrivals: [Arrival], print: fn([u8]) fails io.Error) {
  for arrival in arrivals {
    notices = assembler.receive(arrival.reading, arrival.arrived) catch _ {
      panic("the reads are in order of arrival")
    }

    for notice in notices { print(report.line(notice)) }
  }
}

fn print_to_the_end(take assembler: Assembler, arrivals: [Arrival]) {
  var running = assembler
  io.with_stdout(print => replay(edit running, arrivals, print))
  last = running.finish()
  io.with_stdout(print => for notice in last { print(report.line(notice)) })
}

// Unlike `with_stdout`, this fails if the reader goes away, as for any other loss of output.
fn print_until(edit assembler: Assembler, arrivals: [Arrival], until: Moment?) {
  var unwritten = List<u8>()
  replay(edit assembler, arrivals, line => add_output(edit unwritten, line))
  if until is some(end) {
    for notice in assembler.advance(end) { add_output(edit unwritten, report.line(notice)) }
  }

  io.write_stdout(unwritten)
}

fn add_output(edit unwritten: List<u8>, line: [u8]) {
  unwritten.extend(line)
  if unwritten.size >= output_chunk_size {
    io.write_stdout(unwritten)
    unwritten.clear()
  }
}

fn unreadable(e: io.Error) -> Failure { Failure { exit_code: 2, message: "{e}" } }

fn lost_output(e: io.Error) -> Failure {
  Failure { exit_code: 3, message: "the output is incomplete: {e}" }
}

fn not_saved(e: io.Error) -> Failure {
  Failure { exit_code: 3, message: "the state wasn't saved: {e}" }
}

// All the files are checked before anything is printed, so a bad row never leaves half a bill.
fn run(options: Options) {
  // The state is never ahead of what was printed.
  claim before state_file.save(_, _) { print_until returned _ }
  claim never uses files except [files.read, state_file.save]

  resumed = options.resume.map(state_file.read) catch e { fail unreadable(e) }
  target = options.save.map(file => Target(file, resumed)) catch e {
    fail match e {
      Occupied(occupied) => Failure { exit_code: 2, message: "{occupied}" }
      io.Error(error) => not_saved(error)
    }
  }

  roads = load(options.roads.path(), "{options.roads}", inputs.parse_roads)
  var assembler = start(options, roads, resumed)
  arrivals = load(options.reads.path(), "{options.reads}", text => {
    inputs.parse_arrivals(text, Period { clock: assembler.now, until: options.until })
  })

  if target is some(file) {
    print_until(edit assembler, arrivals, options.until) catch e { fail lost_output(e) }
    state_file.save(file, assembler.save()) catch e { fail not_saved(e) }
  } else {
    print_to_the_end(assembler, arrivals) catch e { fail lost_output(e) }
  }
}

fn main() -> u8 {
  options = cli.read<Options>("gantry") catch e { return cli.report(e) }
  run(options) catch failure {
    return io.report(failure.exit_code, "gantry: {system.unquoted_line(failure.message)}")
  }

  0
}
