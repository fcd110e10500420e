// Tests of the command's --change-cutoff.
import server/scenarios { read_file_bytes, write_file }
import ./gantry/samples
import ./scenes {
  Runs, differs, drive_ab, drive_on, header, id_abc, midnight, printed, refused, replayed, row,
  saving, size_of, trip_ab, trip_abc, with_abcd, write_state,
}

// Prints the trip from A to B, and saves. The runs that it returns have the options `then`.
fn first_run(cutoff: Str, then: Str, until: Str = "08:30:00") -> Runs {
  var runs = Runs { options: "--cutoff {cutoff}" }
  expect runs.next(drive_ab(), until) == ["08:17:00: {trip_ab}"]
  Runs { ..runs, options: then }
}

test "a cutoff that's made longer or shorter decides which reads are too late" with scenarios {
  (before, after, deadline) = each(("1h", "3h", "11:04:00"), ("3h", "1h", "09:04:00"))
  with_abcd(() => {
    var runs = first_run(before, then: "--change-cutoff --cutoff {after}")
    if each(false, true) {
      expect runs.next(row("C", "08:04:00", arrived: deadline))
        == ["{deadline}: {trip_ab} > {trip_abc}"]
      expect runs.routes[id_abc] == trip_abc
    } else {
      expect runs.next(row("C", "08:04:00", arrived: "{deadline}.000001"))
        == ["{deadline}.000001: C 08:04:00 is too late"]
    }
  })
}

test "a change with no --cutoff leaves none" with scenarios {
  with_abcd(() => {
    var runs = first_run("1h", then: "--change-cutoff")
    expect runs.next(row("C", "08:04:00", arrived: "2027-02-05T08:00:00"))
      == ["2027-02-05T08:00:00: {trip_ab} > {trip_abc}"]
    expect printed(saving(), header).is_empty()
  })
}

test "the save that records a first or a shorter cutoff forgets by it" with scenarios {
  rows = List.filled_by(100, drive_on)
  with_abcd(() => {
    var runs = Runs { options: each("", "--cutoff 200d") }
    expect runs.next(rows.join(""), until: midnight(100)).size == 100
    before = size_of("state")
    expect printed(saving("--change-cutoff --cutoff 2d"), header).is_empty()
    expect size_of("state") * 4 < before
  })
}

test "a new cutoff lasts only if it's saved, and later runs have to give it" with scenarios {
  with_abcd(() => {
    var runs = first_run("1h", then: "--change-cutoff --cutoff 3h")
    before = read_file_bytes("state")
    expect replayed("", "--resume state {runs.options}") == []
    expect read_file_bytes("state") == before

    expect runs.next("") == []
    expect refused(saving("--cutoff 1h")) == differs("the cutoff")
    expect printed(saving("--cutoff 3h"), header).is_empty()
  })
}

test "a trip that's open when the cutoff changes carries on" with scenarios {
  with_abcd(() => {
    var runs = Runs { options: "--cutoff 1h" }
    expect runs.next(drive_ab()) == []
    runs.options = "--change-cutoff --cutoff {each("2h", "1h", "10m")}"
    expect runs.next(row("C", "08:04:00"), until: "09:00:00") == ["08:19:00: {trip_abc}"]
  })
}

test "an amendment that's waiting outlasts a first cutoff that its reads are beyond"
    with scenarios {
  rows = row("A", "08:00:00") + row("C", "08:04:00") + row("B", "08:02:00", arrived: "08:15:00")
  with_abcd(() => {
    var runs = Runs {}
    expect runs.next(rows, until: "08:16:00") == ["08:14:00: A 08:00:00"]
    runs.options = "--change-cutoff --cutoff 10m"
    expect runs.next("") == []
    expect runs.next("", until: "09:00:00") == ["08:19:00: A 08:00:00 > {trip_abc}"]
  })
}

test "a change needs --change-cutoff, a state, and the other settings as they were" with scenarios {
  with_abcd(() => {
    runs = first_run("1h", then: "--cutoff 3h")
    expect refused(saving(runs.options)) == differs("the cutoff")
    expect refused(saving("--change-cutoff --cutoff 5m"))
      == (2, "--cutoff can't be below --limit (see --help)")
    expect refused(saving("--change-cutoff --cutoff 3h", limit: "11m")) == differs("the limit")
    expect refused("roads - --limit 10m --change-cutoff --cutoff 3h {each("", "--save next")}")
      == (2, "--change-cutoff needs --resume (see --help)")
    expect read_file_bytes("next") is none
    expect refused(saving(each("--change-cutoff=3h", "--change-cutoff 3h"))).0 == 2
  })
}

test "a trip that's been forgotten isn't billed again under a longer cutoff" with scenarios {
  again = drive_ab(arrived: "10:01:00")
  with_abcd(() => {
    var runs = first_run("1h", then: "--change-cutoff {each("", "--cutoff 3h")}", until: "10:00:00")
    if each(false, true) { expect runs.next("") == [] }
    expect runs.next(again + row("D", "08:30:00", arrived: "10:01:00")) == [
      "10:01:00: A 08:00:00 is too late",
      "10:01:00: B 08:02:00 is too late",
      "10:01:00: D 08:30:00",
    ]
  })
}

test "a read that was too late amends its trip if it's sent again under a longer cutoff"
    with scenarios {
  rows = drive_ab() + row("C", "08:04:00", arrived: "09:05:00")
  with_abcd(() => {
    var runs = Runs { options: "--cutoff 1h" }
    expect runs.next(rows) == ["08:17:00: {trip_ab}", "09:05:00: C 08:04:00 is too late"]
    runs.options = "--change-cutoff --cutoff 3h"
    expect runs.next(row("C", "08:04:00", arrived: "09:30:00"))
      == ["09:30:00: {trip_ab} > {trip_abc}"]
    expect runs.routes[id_abc] == trip_abc
  })
}

test "a cutoff that's too short forgets for good, and only an earlier state undoes that"
    with scenarios {
  late = row("C", "08:04:00", arrived: "12:30:00")
  with_abcd(() => {
    var runs = first_run("30d", then: "--change-cutoff --cutoff 45m", until: "12:00:00")
    earlier = read_file_bytes("state") else panic("it was saved")
    expect runs.next("") == []
    runs.options = "--change-cutoff --cutoff 45d"
    expect runs.next(late) == ["12:30:00: C 08:04:00 is too late"]

    write_file("state", earlier)
    expect runs.next(late) == ["12:30:00: {trip_ab} > {trip_abc}"]
  })
}

test "a state from before --change-cutoff resumes, with that or without it" with scenarios {
  (state, options) = each(
    (samples.old_state_with_trip, "--cutoff 1h"),
    (samples.old_state_with_trip, "--change-cutoff --cutoff 3h"),
    (samples.old_state_with_no_cutoff, ""),
    (samples.old_state_with_no_cutoff, "--change-cutoff --cutoff 1h"),
  )
  with_abcd(() => {
    var runs = first_run("1h", then: options)
    write_state(state)
    expect runs.next(row("C", "08:04:00", arrived: "09:04:00"))
      == ["09:04:00: {trip_ab} > {trip_abc}"]
  })
}

test "a state from before --change-cutoff lets in no read that its cutoff had passed"
    with scenarios {
  rows = row("A", "08:00:00", arrived: "11:00:00")
    + row("D", "08:59:59.999999", arrived: "11:00:00")
    + row("D", "09:00:00", arrived: "11:00:00")
  with_abcd(() => {
    write_state(samples.old_state_without_trip)
    var runs = Runs { options: "--change-cutoff --cutoff 3h" }
    expect runs.next(rows) == [
      "11:00:00: A 08:00:00 is too late",
      "11:00:00: D 08:59:59.999999 is too late",
      "11:00:00: D 09:00:00",
    ]
  })
}
