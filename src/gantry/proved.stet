// Claims about a whole run of the assembler, from `new` to `finish`. Nothing calls this code. It
// makes the real calls, so that the prover can follow them.
import ./assembler { Assembler, LatenessLimit, Notice, OutOfTurn, Read, has_no_amendment }
import ./books
import ./repeats { RepeatWindow, is_part_of, passages_among }
import ./roads { Name, Passage, Roads }
import ./trips { Trip, is_journey }

// A call that a caller can make between `new` and `finish`.
pub type Call = receive(Read, Moment) | advance(Moment)

pub spec fn delivers(calls: [Call], reading: Read) -> Bool {
  any call in calls { call is :receive(given, _) and given == reading }
}

// The reads of one tag that some calls deliver, in order of arrival and with any duplicates.
spec fn reads_in(calls: [Call], tag: Name) -> [Passage] {
  claim every passage: Passage {
    result.has(passage) == delivers(calls, Read { tag, gantry: passage.gantry, time: passage.time })
  }

  last = calls.last() else return []
  earlier = reads_in(calls[..calls.size - 1], tag)
  if last is :receive(reading, _) and reading.tag == tag {
    earlier + [Passage { time: reading.time, gantry: reading.gantry }]
  } else {
    earlier
  }
}

// The same reads, with their repeats left out.
spec fn passages_in(calls: [Call], window: RepeatWindow, tag: Name) -> [Passage] {
  passages_among(reads_in(calls, tag), window)
}

spec fn time_of(call: Call) -> Moment {
  match call {
    :receive(_, arrived) => arrived
    :advance(now) => now
  }
}

// Whether no read is said to arrive before the time of an earlier call.
pub spec fn are_in_turn(calls: [Call]) -> Bool {
  every i, call in calls {
    call is :advance(_) or every j in 0..i { time_of(calls[j]) <= time_of(call) }
  }
}

pub spec fn are_within(calls: [Call], limit: Duration) -> Bool {
  every call in calls {
    if call is :receive(reading, arrived) { arrived - reading.time <= limit }
  }
}

// Makes any series of calls, and returns all the notices.
pub fn run(roads: Roads, limit: LatenessLimit, window: RepeatWindow, calls: [Call]) -> List<Notice>
    fails OutOfTurn {
  claim never panics
  claim terminates
  claim if are_in_turn(calls) { succeeds }

  // The trips that stand in the end are the journeys among the reads that aren't repeats, each with
  // its own id.
  claim if succeeds {
    every trip: Trip {
      books.stands(result, trip)
        == (trip.has_own_id()
          and is_journey(roads, passages_in(calls, window, trip.tag), trip.passages))
    }
  }

  // No gantry is charged twice within the window, whether in one trip or in two.
  claim every first: Read, second: Read {
    if succeeds
        and books.account_for(result, first)
        and books.account_for(result, second)
        and first.tag == second.tag
        and first.gantry == second.gantry
        and first.time < second.time {
      second.time - first.time > window
    }
  }

  // If every read is within the limit, those trips are all that was ever issued.
  claim if succeeds and are_within(calls, limit) { has_no_amendment(result) }

  // Every notice can be applied, and the books end up listing just the reads that aren't repeats.
  claim if succeeds { books.are_sound(result) }
  claim if succeeds {
    every reading: Read {
      books.account_for(result, reading) == passages_in(calls, window, reading.tag)
        .has(Passage { time: reading.time, gantry: reading.gantry })
    }
  }

  // No read is lost. The books list the passage that it's part of.
  claim every tag: Name {
    fails or every reading in reads_in(calls, tag) {
      any passage in passages_in(calls, window, tag) {
        is_part_of(passages_in(calls, window, tag), reading, passage)
          and books.account_for(result, books.read_at(tag, passage))
      }
    }
  }

  var office = Assembler(roads, limit, window), notices = List<Notice>()
  for done, call in calls {
    invariant if office.now is some(now) {
      any j in 0..done { time_of(calls[j]) == now }
    }

    invariant office.issued == notices and identical(office.roads, roads)
    invariant office.repeat_window == window
    invariant if are_within(calls, limit) { office.is_undisturbed() and has_no_amendment(notices) }
    invariant every reading: Read { office.has_seen(reading) == delivers(calls[..done], reading) }

    match call {
      :receive(reading, arrived) => notices.append(office.receive(reading, arrived))
      :advance(now) => notices.append(office.advance(now))
    }
  }

  prove every tag: Name, passage: Passage {
    office.passages_of(tag).has(passage) == passages_in(calls, window, tag).has(passage)
  } by {
    repeats.only_members_matter(office.reads_of(tag), reads_in(calls, tag), window)
  }

  prove every tag: Name {
    every reading in reads_in(calls, tag) {
      any passage in passages_in(calls, window, tag) {
        is_part_of(passages_in(calls, window, tag), reading, passage)
      }
    }
  } by {
    assembler.read_has_a_passage(office, tag, reading)
    known = office.passages_of(tag)
    if known.first_where(it => is_part_of(known, reading, it)) is some(passage) {
      prove is_part_of(passages_in(calls, window, tag), reading, passage)
    }
  }

  prove every trip: Trip {
    office.calls_for(trip)
      == (trip.has_own_id()
        and is_journey(roads, passages_in(calls, window, trip.tag), trip.passages))
  } by {
    trips.only_members_matter(
      roads,
      office.passages_of(trip.tag),
      passages_in(calls, window, trip.tag),
      trip.passages,
    )
  }

  notices + office.finish()
}

// The same reads leave the same trips standing, with the same ids, whatever their order, their
// lateness and their duplicates, and whatever the limit.
pub proof fn arrival_is_forgotten(
  roads: Roads,
  a: [Call],
  a_limit: LatenessLimit,
  b: [Call],
  b_limit: LatenessLimit,
  window: RepeatWindow,
  trip: Trip,
) {
  require every reading: Read { delivers(a, reading) == delivers(b, reading) }
  claim if run(roads, a_limit, window, a) returns first
      and run(roads, b_limit, window, b) returns second {
    books.stands(first, trip) == books.stands(second, trip)
  }

  repeats.only_members_matter(reads_in(a, trip.tag), reads_in(b, trip.tag), window)
  trips.only_members_matter(
    roads,
    passages_in(a, window, trip.tag),
    passages_in(b, window, trip.tag),
    trip.passages,
  )
}

// Reads leave the same trips standing, with the same ids, as they would with their repeats left out
// and no window.
pub proof fn repeats_are_forgotten(
  roads: Roads,
  limit: LatenessLimit,
  window: RepeatWindow,
  all: [Call],
  bare: [Call],
  trip: Trip,
) {
  require every tag: Name, passage: Passage {
    reads_in(bare, tag).has(passage) == passages_in(all, window, tag).has(passage)
  }

  claim if run(roads, limit, window, all) returns first
      and run(roads, limit, 0s, bare) returns second {
    books.stands(first, trip) == books.stands(second, trip)
  }

  trips.only_members_matter(
    roads,
    passages_in(all, window, trip.tag),
    passages_in(bare, 0s, trip.tag),
    trip.passages,
  )
}

// A duplicate only moves the clock on. An assembler that's given one returns the same notices as
// its twin that's just told the time, and nothing can tell the two apart afterward.
pub fn duplicate_changes_nothing(
  edit office: Assembler,
  edit twin: Assembler,
  reading: Read,
  arrived: Moment,
) -> Bool fails OutOfTurn {
  proved require identical(office, twin) and office.has_seen(reading)
  claim fails == (old office.now is some(latest) and arrived < latest)
  claim if succeeds { result and identical(office, twin) }

  office.receive(reading, arrived) == twin.advance(arrived)
}
