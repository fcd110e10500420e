// Claims about a whole run of the assembler, from `new` to `finish`. Nothing calls this code. It
// makes the real calls, so that the prover can follow them.
import ./assembler {
  Assembler, Cutoff, LatenessLimit, Notice, OutOfTurn, Read, has_no_amendment, has_nothing_too_late,
  is_too_late,
}
import ./books
import ./names { Name }
import ./repeats { RepeatWindow, is_part_of, passages_among }
import ./roads { Passage, Roads, earliest_time }
import ./trips { Trip, is_journey }

// A call that a caller can make between `new` and `finish`.
pub type Call = receive(Read, Moment) | advance(Moment)

// Whether some call delivers a read, and not too late.
pub spec fn delivers(calls: [Call], cutoff: Cutoff?, reading: Read) -> Bool {
  any call in calls {
    call is :receive(given, arrived)
      and given == reading
      and not is_too_late(given, arrived, cutoff)
  }
}

// A report of each read that comes too late, in order and with any duplicates.
spec fn reports_for(calls: [Call], cutoff: Cutoff?) -> [Notice] {
  last = calls.last() else return []
  earlier = reports_for(calls[..calls.size - 1], cutoff)
  if last is :receive(reading, arrived) and is_too_late(reading, arrived, cutoff) {
    earlier + [Notice { at: arrived, change: :too_late(reading) }]
  } else {
    earlier
  }
}

spec fn reports_in(notices: [Notice]) -> [Notice] {
  opaque

  claim if has_nothing_too_late(notices) { result.is_empty() }

  notices.filter(notice => notice.change is :too_late(_))
}

proof fn reports_add_up(earlier: [Notice], later: [Notice]) {
  claim reports_in(earlier + later) == reports_in(earlier) + reports_in(later)
}

// Whether a call's notices end with the report that it calls for, if any, and have no other.
spec fn reports_rightly(call: Call, cutoff: Cutoff?, notices: [Notice]) -> Bool {
  if call is :receive(reading, arrived) and is_too_late(reading, arrived, cutoff) {
    notices.last() == Notice { at: arrived, change: :too_late(reading) }
      and has_nothing_too_late(notices[..notices.size - 1])
  } else {
    has_nothing_too_late(notices)
  }
}

proof fn reports_keep_up(
  calls: [Call],
  done: Int,
  cutoff: Cutoff?,
  earlier: [Notice],
  later: [Notice],
) {
  require 0 <= done < calls.size, reports_rightly(calls[done], cutoff, later)
  require reports_in(earlier) == reports_for(calls[..done], cutoff)
  claim reports_in(earlier + later) == reports_for(calls[..done + 1], cutoff)

  reports_add_up(earlier, later)
  prove calls[..done + 1][..done] == calls[..done]
  if later.last() is some(last) {
    prove later == later[..later.size - 1] + [last]
    reports_add_up(later[..later.size - 1], [last])
  }
}

// The reads of one tag that some calls deliver, in order of arrival and with any duplicates.
spec fn reads_in(calls: [Call], cutoff: Cutoff?, tag: Name) -> [Passage] {
  claim every passage: Passage {
    result.has(passage)
      == delivers(calls, cutoff, Read { tag, gantry: passage.gantry, time: passage.time })
  }

  last = calls.last() else return []
  earlier = reads_in(calls[..calls.size - 1], cutoff, tag)
  if last is :receive(reading, arrived)
      and reading.tag == tag
      and not is_too_late(reading, arrived, cutoff) {
    earlier + [Passage { time: reading.time, gantry: reading.gantry }]
  } else {
    earlier
  }
}

// The same reads, with their repeats left out.
spec fn passages_in(calls: [Call], cutoff: Cutoff?, window: RepeatWindow, tag: Name) -> [Passage] {
  passages_among(reads_in(calls, cutoff, tag), window)
}

spec fn time_of(call: Call) -> Moment {
  match call {
    :receive(_, arrived) => arrived
    :advance(now) => now
  }
}

// Whether no read is said to arrive before the time of an earlier call.
pub spec fn are_in_turn(calls: [Call]) -> Bool {
  every i, call in calls {
    call is :advance(_) or every j in 0..i { time_of(calls[j]) <= time_of(call) }
  }
}

pub spec fn are_within(calls: [Call], limit: Duration) -> Bool {
  every call in calls {
    if call is :receive(reading, arrived) { arrived - reading.time <= limit }
  }
}

// Makes any series of calls, and returns all the notices.
pub fn run(
  roads: Roads,
  limit: LatenessLimit,
  window: RepeatWindow,
  cutoff: Cutoff?,
  calls: [Call],
) -> List<Notice> fails OutOfTurn {
  require (cutoff else limit) >= limit
  claim never panics
  claim terminates
  claim if are_in_turn(calls) { succeeds }

  // The trips that stand in the end are the journeys among the reads that aren't repeats, each with
  // its own id.
  claim if succeeds {
    every trip: Trip {
      books.stands(result, trip)
        == (trip.has_own_id()
          and is_journey(roads, passages_in(calls, cutoff, window, trip.tag), trip.passages))
    }
  }

  // No gantry is charged twice within the window, whether in one trip or in two.
  claim every first: Read, second: Read {
    if succeeds
        and books.account_for(result, first)
        and books.account_for(result, second)
        and first.tag == second.tag
        and first.gantry == second.gantry
        and first.time < second.time {
      second.time - first.time > window
    }
  }

  // If every read is within the limit, those trips are all that was ever issued.
  claim if succeeds and are_within(calls, limit) { has_no_amendment(result) }

  // Every notice can be applied, and the books end up listing just the reads that aren't repeats.
  claim if succeeds { books.are_sound(result) }
  claim if succeeds {
    every reading: Read {
      books.account_for(result, reading)
        == passages_in(calls, cutoff, window, reading.tag)
          .has(Passage { time: reading.time, gantry: reading.gantry })
    }
  }

  // No read is lost. The books list the passage that it's part of.
  claim every tag: Name {
    fails or every reading in reads_in(calls, cutoff, tag) {
      any passage in passages_in(calls, cutoff, window, tag) {
        is_part_of(passages_in(calls, cutoff, window, tag), reading, passage)
          and books.account_for(result, books.read_at(tag, passage))
      }
    }
  }

  // The other reads, which come too late, are each reported at their arrival. No more are.
  claim if succeeds { reports_in(result) == reports_for(calls, cutoff) }

  var office = Assembler(roads, limit, window, cutoff), notices = List<Notice>()
  for done, call in calls {
    invariant if office.now is some(now) {
      any j in 0..done { time_of(calls[j]) == now }
    }

    invariant office.issued == notices and identical(office.roads, roads)
    invariant office.repeat_window == window and office.cutoff == cutoff
    invariant office.remembers_from == earliest_time
    invariant reports_in(notices) == reports_for(calls[..done], cutoff)
    invariant if are_within(calls, limit) { office.is_undisturbed() and has_no_amendment(notices) }
    invariant every reading: Read {
      office.has_seen(reading) == delivers(calls[..done], cutoff, reading)
    }

    new = match call {
      :receive(reading, arrived) => office.receive(reading, arrived)
      :advance(now) => office.advance(now)
    }

    proof reports_keep_up(calls, done, cutoff, notices, new)
    notices.append(new)
  }

  prove every tag: Name, passage: Passage {
    office.passages_of(tag).has(passage) == passages_in(calls, cutoff, window, tag).has(passage)
  } by {
    repeats.only_members_matter(office.reads_of(tag), reads_in(calls, cutoff, tag), window)
  }

  prove every tag: Name {
    every reading in reads_in(calls, cutoff, tag) {
      any passage in passages_in(calls, cutoff, window, tag) {
        is_part_of(passages_in(calls, cutoff, window, tag), reading, passage)
      }
    }
  } by {
    assembler.read_has_a_passage(office, tag, reading)
    known = office.passages_of(tag)
    if known.first_where(it => is_part_of(known, reading, it)) is some(passage) {
      prove is_part_of(passages_in(calls, cutoff, window, tag), reading, passage)
    }
  }

  prove every trip: Trip {
    office.calls_for(trip)
      == (trip.has_own_id()
        and is_journey(roads, passages_in(calls, cutoff, window, trip.tag), trip.passages))
  } by {
    trips.only_members_matter(
      roads,
      office.passages_of(trip.tag),
      passages_in(calls, cutoff, window, trip.tag),
      trip.passages,
    )
  }

  last = office.finish()
  proof reports_add_up(notices, last)
  notices + last
}

// The same reads leave the same trips standing, with the same ids, whatever their order, their
// lateness and their duplicates, and whatever the limit. Those that are too late don't count.
pub proof fn arrival_is_forgotten(
  roads: Roads,
  a: [Call],
  a_limit: LatenessLimit,
  a_cutoff: Cutoff?,
  b: [Call],
  b_limit: LatenessLimit,
  b_cutoff: Cutoff?,
  window: RepeatWindow,
  trip: Trip,
) {
  require (a_cutoff else a_limit) >= a_limit, (b_cutoff else b_limit) >= b_limit
  require every reading: Read {
    delivers(a, a_cutoff, reading) == delivers(b, b_cutoff, reading)
  }

  claim if run(roads, a_limit, window, a_cutoff, a) returns first
      and run(roads, b_limit, window, b_cutoff, b) returns second {
    books.stands(first, trip) == books.stands(second, trip)
  }

  repeats.only_members_matter(
    reads_in(a, a_cutoff, trip.tag),
    reads_in(b, b_cutoff, trip.tag),
    window,
  )
  trips.only_members_matter(
    roads,
    passages_in(a, a_cutoff, window, trip.tag),
    passages_in(b, b_cutoff, window, trip.tag),
    trip.passages,
  )
}

// Reads leave the same trips standing, with the same ids, as they would with their repeats left out
// and no window.
pub proof fn repeats_are_forgotten(
  roads: Roads,
  limit: LatenessLimit,
  window: RepeatWindow,
  cutoff: Cutoff?,
  all: [Call],
  bare: [Call],
  trip: Trip,
) {
  require (cutoff else limit) >= limit
  require every tag: Name, passage: Passage {
    reads_in(bare, none, tag).has(passage) == passages_in(all, cutoff, window, tag).has(passage)
  }

  claim if run(roads, limit, window, cutoff, all) returns first
      and run(roads, limit, 0s, none, bare) returns second {
    books.stands(first, trip) == books.stands(second, trip)
  }

  trips.only_members_matter(
    roads,
    passages_in(all, cutoff, window, trip.tag),
    passages_in(bare, none, 0s, trip.tag),
    trip.passages,
  )
}

// Unless it's too late, a duplicate only moves the clock on. An assembler that's given one returns
// the same notices as its twin that's just told the time, and nothing can then tell the two apart.
pub fn duplicate_changes_nothing(
  edit office: Assembler,
  edit twin: Assembler,
  reading: Read,
  arrived: Moment,
) -> Bool fails OutOfTurn {
  proved require identical(office, twin) and office.has_seen(reading)
  proved require not office.turns_away(reading, arrived)
  claim fails == (old office.now is some(latest) and arrived < latest)
  claim if succeeds { result and identical(office, twin) }

  office.receive(reading, arrived) == twin.advance(arrived)
}

// A read that's too late, even a duplicate, only moves the clock on and is reported. Apart from
// that report, nothing can tell the assembler from its twin that's just told the time.
pub fn too_late_read_changes_nothing(
  edit office: Assembler,
  edit twin: Assembler,
  reading: Read,
  arrived: Moment,
) -> Bool fails OutOfTurn {
  proved require identical(office, twin) and office.turns_away(reading, arrived)
  claim fails == (old office.now is some(latest) and arrived < latest)
  claim if succeeds { result and office.will_act_like(twin) }

  report = Notice { at: arrived, change: :too_late(reading) }
  office.receive(reading, arrived) == twin.advance(arrived) + [report]
}
