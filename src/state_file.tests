// Tests of the command's save: where it may go, what a failure leaves, and two at once.
import sim
import server/scenarios {
  CommandResult, HostProcess, check_all_or_nothing, check_concurrent, main_host, read_file_bytes,
  run_command, set_disk_fault, start_command, write_file,
}
import ./scenes {
  Runs, drive_ab, header, id_ab, midnight, printed, refused, replayed, row, saving, show, table_ab,
  time_and_id, trip_abc, with_open_trip, with_tool,
}

test "--save makes a new file or replaces the one that's resumed, and no other" with scenarios {
  with_open_trip(() => {
    problem = "--save may only replace the file that's resumed"
    expect refused(saving(is_first: true)) == (2, "state: {problem}")
    expect refused(saving(to: "roads")) == (2, "roads: {problem}")

    before = read_file_bytes("state")
    expect printed(saving(to: "next", until: midnight(1)), header).size == 1
    expect read_file_bytes("state") == before and replayed("", "--resume next") == []
    expect printed(saving(to: "./state", until: midnight(1)), header).size == 1
    expect read_file_bytes("state") == read_file_bytes("next")
  })
}

test "a run whose output is lost exits with 3, and can be run again" with scenarios {
  with_open_trip(() => {
    write_file("none", header)
    before = read_file_bytes("state")
    command = saving(reads: "none", until: "09:00:00")
    process = start_command(command)
    process.close_output()
    expect process.wait_for_exit(1m) == 3 and read_file_bytes("state") == before

    var routes = Map<Text, Text>()
    expect show(printed(command), edit routes) == ["08:19:00: {trip_abc}"]
  })
}

test "a run whose save fails exits with 3, and leaves the states as they were" with scenarios {
  target = each("state", "next")
  with_open_trip(() => {
    write_file("none", header)
    before = read_file_bytes("state")
    set_disk_fault(
      if target == "next" { each(:full, :error, :error_after(1)) } else { each(:full, :error) }
    )
    command = saving(reads: "none", to: target, until: "09:00:00")
    failed = run_command(command)
    expect failed.exit_code == 3
    expect read_file_bytes("state") == before and read_file_bytes("next") is none
    expect main_host().edit_disk(disk => disk.files.keys().sorted())
      == ["none", "reads", "roads", "state"]

    set_disk_fault(:ok)
    expect run_command(command) == CommandResult { stdout: failed.stdout }
  })
}

test "a name that ends in a slash isn't saved to" with scenarios {
  with_open_trip(() => {
    expect refused(saving(to: "next/", is_first: true)).0 == 3 and read_file_bytes("next") is none
  })
}

test "a state that replaced the old one, and can't be synced or undone, is saved" with scenarios {
  with_open_trip(() => {
    write_file("none", header)
    expected = run_command(saving(reads: "none", to: "next", until: "09:00:00"))
    set_disk_fault(:error_after(1))
    outcome = run_command(saving(reads: "none", until: "09:00:00"))
    expect outcome.exit_code == 0 and outcome.stdout == expected.stdout
    expect outcome.stderr.starts_with(
      "gantry: the state was saved, but may not survive a power cut"
    )
    expect read_file_bytes("state") == read_file_bytes("next")
  })
}

// A power cut on top of a failing disk is left out, since it can undo the save in the test above.
test "whatever fails, the state is the old one or the new one" with scenarios {
  with_open_trip(() => {
    write_file("none", header)
    command = saving(reads: "none", until: "09:00:00")
    check_all_or_nothing(command, except: [each(:error, :power_loss)])
  })
}

// ## Two runs at once

test "of two runs that save to one file at once, neither undoes the other" with scenarios {
  with_open_trip(() => {
    write_file("one", header + row("A", "08:06:00", tag: "bus"))
    write_file("two", header + row("A", "08:06:00", tag: "van"))
    target = each("state", "next")
    (one, two) = (saving(reads: "one", to: target), saving(reads: "two", to: target))
    check_concurrent(one, two, busy: ["wasn't saved"])
  })
}

// The only link is A to B, "state" is empty and saved until 00:00, and "day" has a drive.
fn with_empty_state(scene: fn()) {
  with_tool(() => {
    write_file("roads", table_ab)
    write_file("day", header + drive_ab(arrived: "08:03:00"))
    var runs = Runs {}
    expect runs.next("", until: "00:00:00") == []
    scene()
  })
}

// Lets a run go on until it ends, or waits for another.
fn run_until_stuck(command: Str) -> HostProcess {
  process = start_command(command)
  _ = process.wait_for_exit(200ms)
  process
}

test "a run that meets a full disk leaves the same state that another has saved" with scenarios {
  target = each("state", "next")
  command = saving(reads: "day", to: target, until: "08:05:00")
  with_empty_state(() => {
    set_disk_fault(:full)
    (unlucky, meanwhile) = sim.pause_at_file_operation(
      each(1..=50),
      1m,
      () => run_command(command),
      _ => {
        if not main_host().edit_disk(disk => disk.has_met_fault) { return none }
        set_disk_fault(:ok)
        some(run_until_stuck(command))
      },
    )

    set_disk_fault(:ok)
    other = if meanwhile is some(some(run)) { run } else { start_command(command) }
    expect unlucky.exit_code == 3 and other.wait_for_exit(1m) == 0
    lines = printed("roads - --limit 10m --resume {target}", header)
    expect lines.map(time_and_id) == ["08:12:00 {id_ab}"]
  })
}

// A run that resumes "state", and reads its rows from standard input.
data Saver { rows: Text, until: Text }

fn Saver.start(self, target: Str) -> HostProcess {
  process = run_until_stuck(saving(to: target, until: @until))
  process.type_text(header + @rows)
  process
}

// What it saves if it's alone.
fn Saver.state(self, file: Str) -> List<u8>? {
  _ = printed(saving(to: file, until: @until), header + @rows)
  read_file_bytes(file)
}

fn end_input(process: HostProcess, patience: Duration) -> HostProcess {
  process.close_input()
  _ = process.wait_for_exit(patience)
  process
}

// Lets a run save, and lets the one that `other` gives go on before each of its file operations in
// turn, or after the last. Each change to the disk fails in turn too, or none does. It returns
// their exit codes.
fn interrupt_save(process: HostProcess, other: concurrent fn() -> HostProcess) -> (Int?, Int?) {
  (operation, change) = (each(1..=40), each(0..=12))
  main_host().edit_disk(disk => { disk.failing_changes = [change] })
  (_, interrupted) = sim.pause_at_file_operation(
    operation,
    1m,
    () => end_input(process, 1m),
    _ => end_input(other(), 200ms),
  )
  second = interrupted else end_input(other(), 1m)
  codes = (process.exit_code(), second.wait_for_exit(1m))

  // No operation or change is left out.
  if operation == 40 { expect interrupted is none }
  is_sound = main_host().edit_disk(disk => disk.failing_changes.pop()) is not none
  if change == 12 { expect is_sound }

  if is_sound { expect codes.0 == 0 or codes.1 == 0 }
  codes
}

test "whatever fails, at most one of two runs at once exits with 0, and its state stays"
    with scenarios {
  set_time_limit(120s)
  driving = Saver { rows: drive_ab(arrived: "08:03:00"), until: "08:05:00" }
  unchanged = Saver { rows: "", until: "00:00:00" }
  (one, two, target) = (each(driving, unchanged), each(driving, unchanged), each("state", "next"))
  with_empty_state(() => {
    (before, state_one, state_two) = (read_file_bytes(target), one.state("one"), two.state("two"))
    (first, second) = (one.start(target), two.start(target))
    codes = interrupt_save(first, () => second)
    expect codes is (some(0), some(3)) | (some(3), some(0)) | (some(3), some(3))
    expect read_file_bytes(target)
      == if codes.0 == 0 { state_one } else if codes.1 == 0 { state_two } else { before }
  })
}

test "no run exits with 0 on top of a save that fails" with scenarios {
  billing = Saver { rows: drive_ab(arrived: "08:03:00"), until: "09:00:00" }
  idle = Saver { rows: "", until: each("09:00:00", "10:00:00") }
  with_empty_state(() => {
    (before, idle_state) = (read_file_bytes("state"), idle.state("idle"))
    codes = interrupt_save(billing.start("state"), () => idle.start("state"))
    if codes.0 != 0 {
      expect read_file_bytes("state") == if codes.1 == 0 { idle_state } else { before }
    } else {
      // The trip that it printed is remembered, so it isn't printed again.
      again = drive_ab(arrived: "11:00:00")
      expect printed("roads - --limit 10m --resume state", header + again).is_empty()
    }
  })
}
