// Tests of runs of the command that carry on from one another.
import server/scenarios { CommandResult, read_file_bytes, run_command, write_file }
import ./gantry/samples
import ./scenes {
  Runs, differs, drive_ab, drive_on, header, id_abc, late_c, midnight, printed, refused, replayed,
  row, saving, size_of, table_ab, table_abcd, time_and_id, trip_ab, trip_abc, with_abcd,
  with_open_trip, with_tool, write_state,
}

test "a trip that's open when a run stops is printed once, by a later run" with scenarios {
  with_abcd(() => {
    var runs = Runs {}
    expect runs.next(drive_ab()) == []
    expect runs.next(row("C", "08:04:00"), until: "08:19:00") == []
    expect runs.next("", until: "08:19:00.000001") == ["08:19:00: {trip_abc}"]
    expect runs.routes.keys() == [id_abc]
    expect printed("roads - --limit 10m --resume state", header).is_empty()
  })
}

test "a run that resumes and doesn't save goes to the end, and leaves the file" with scenarios {
  with_abcd(() => {
    var runs = Runs {}
    expect runs.next(drive_ab()) == []
    before = read_file_bytes("state")
    expect replayed(row("C", "08:04:00"), "--resume state") == ["08:19:00: {trip_abc}"]
    expect read_file_bytes("state") == before
  })
}

test "a later run knows an earlier one's duplicates and repeats, and amends it" with scenarios {
  first = drive_ab() + row("D", "08:06:00")
  second = row("A", "08:00:00", arrived: "11:00:00")
    + row("B", "08:02:01", arrived: "11:00:00")
    + row("C", "08:04:00", arrived: "12:00:00")
  with_abcd(() => {
    var runs = Runs { options: "--repeat-window 2s" }
    expect runs.next(first, until: "09:00:00") == ["08:16:00: {trip_ab}", "08:16:02: D 08:06:00"]
    expect runs.next(second) == ["12:00:00: {trip_ab} + D 08:06:00 > {trip_abc}, D 08:06:00"]
    expect refused(saving(runs.options), first)
      == (1, "-: arrived: it's before the resumed clock, 2027-01-05T12:00:00.000Z, on line 2")
  })
}

test "an amendment that's waiting is printed by a later run" with scenarios {
  rows = row("A", "08:00:00") + row("C", "08:04:00") + row("B", "08:02:00", arrived: "08:15:00")
  with_abcd(() => {
    var runs = Runs {}
    expect runs.next(rows, until: "08:16:00") == ["08:14:00: A 08:00:00"]
    expect runs.next("", until: "09:00:00") == ["08:19:00: A 08:00:00 > {trip_abc}"]
  })
}

test "a state keeps a trip that's older than the cutoff, while it can be amended" with scenarios {
  with_abcd(() => {
    var runs = Runs { options: "--cutoff 1h" }
    expect runs.next(drive_ab(), until: "09:03:00") == ["08:17:00: {trip_ab}"]
    if each(false, true) {
      expect runs.next(row("C", "08:04:00", arrived: "09:04:00"))
        == ["09:04:00: {trip_ab} > {trip_abc}"]
    } else {
      input = header + row("C", "08:04:00", arrived: "09:04:00.000001")
      expect run_command(saving(runs.options), input: input)
        == CommandResult { stdout: late_c + "\n" }
    }
  })
}

test "a read that's dated far ahead stays in the state until that date" with scenarios {
  rows = row("A", "08:00:00")
    + row("C", "08:04:00")
    + row("B", "2072-01-05T08:02:00", arrived: "08:02:00")
  with_abcd(() => {
    var runs = Runs { options: "--cutoff 2d" }
    expect runs.next(rows, until: "2027-02-04T00:00:00")
      == ["08:14:00: A 08:00:00", "08:19:00: C 08:04:00"]
    expect replayed("", "--cutoff 2d --resume state")
      == ["2072-01-05T08:17:00: B 2072-01-05T08:02:00"]
  })
}

test "with a cutoff, the state of a car that drives daily levels off" with scenarios {
  with_abcd(() => {
    var sizes = List<Int>()
    for day in 0..100 {
      rows = drive_on(day)
      lines =
        printed(saving("--cutoff 2d", until: midnight(day + 1), is_first: day == 0), header + rows)
      expect lines.map(line => copy line.at("type").text()) == ["trip"]
      sizes.push(size_of("state"))
    }

    expect sizes[99] * 10 <= sizes[9] * 11
    until = midnight(130)
    expect printed(saving("--cutoff 2d", until: until), header).is_empty()
    first = saving("--cutoff 2d", to: "empty", until: until, is_first: true)
    expect printed(first, header).is_empty()
    expect size_of("state") <= size_of("empty")
  })
}

test "a state is resumed only with settings that mean the same" with scenarios {
  with_open_trip(() => {
    expect refused(saving(limit: "11m")) == differs("the limit")
    expect refused(saving("--repeat-window 2s")) == differs("the repeat window")
    expect refused(saving("--cutoff 1h")) == differs("the cutoff")

    write_file("roads", table_abcd.replace("C,D,1m,5m", "C,D,1m,6m"))
    expect refused(saving()) == differs("the table")
    expect refused(saving(limit: "11m")) == differs("the table and the limit")

    write_file("roads", "from,to,shortest,longest\nC,D,1m,5m\nB,C,1m,5m\nA,B,60s,300s\n")
    expect printed(saving("--repeat-window 0s", limit: "600s"), header).is_empty()
  })
}

test "a run can't stop before the resumed clock, or before one of its reads" with scenarios {
  with_open_trip(() => {
    expect refused(saving(until: "08:04:00"))
      == (2, "--until can't be before the resumed clock, 2027-01-05T08:05:00.000Z")
    expect refused(saving(until: "08:06:00"), row("D", "08:07:00"))
      == (1, "-: arrived: it's after --until, 2027-01-05T08:06:00.000Z, on line 2")

    var runs = Runs {}
    expect runs.next(row("D", "08:05:00"), until: "08:05:00") == []
  })
}

test "a state that's cut short, altered or something else exits with 1" with scenarios {
  with_open_trip(() => {
    whole = read_file_bytes("state") else panic("it was saved")
    var damaged: List<List<u8>> = [whole[..whole.size / 2], [], table_abcd.bytes]
    for i in 0..whole.size {
      damaged.push(concat([whole[..i], [whole[i] +% 1], whole[i + 1..]]))
    }

    for contents in damaged {
      write_file("state", contents)
      expect refused(saving()) == (1, "state: it's damaged, or isn't a saved state")
    }
  })
}

test "a missing state, or an --until that's bad or has no --save, exits with 2" with scenarios {
  with_open_trip(() => {
    expect refused("roads - --limit 10m --resume x --save x")
      == (2, "\"x\": no such file or folder")
    expect refused("roads - --limit 10m --resume state --until 2027-01-05T09:00:00Z")
      == (2, "--until needs --save (see --help)")
    expect refused(saving("--until {each("soon", "2027-01-05T09:00:00")}")).0 == 2
  })
}

test "a state still resumes if a tag in it has an invisible character" with scenarios {
  with_tool(() => {
    write_file("roads", table_ab)
    write_state(samples.state_with_invisible_tag)
    expect printed("roads - --limit 10m --resume state", header).map(time_and_id)
      == ["08:12:00 bac8a7b0fab89f51d00f10a00abc1b16"]
  })
}
