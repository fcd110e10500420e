// Assembles gantry reads into trips, whatever order they arrive in.
//
//     var assembler = Assembler(Roads(links), lateness_limit: 10m, repeat_window: 2s)
//     notices = assembler.receive(Read { tag, gantry, time }, arrived)   // for each read
//     notices = assembler.advance(now)                                   // while none arrives
//     notices = assembler.finish()                                       // after the last one
//
// In place of `finish`, `save` gives bytes that `Assembler.resume` carries on from (saving.stet).
//
// It has no clock of its own, so a replay gives the same notices as the live run did. A read goes
// to its tag's vehicle (vehicle.stet), and a timer later issues what that calls for (timers.stet).
//
// These words mean the same throughout the library:
// - A *horizon* is the earliest time of a read that's still expected. The *limit horizon* is the
//   clock less the lateness limit, and the *cutoff horizon* is the clock less the cutoff. A
//   function or a claim with a plain `horizon` works for any.
// - A trip is *final* once no read from the limit horizon on could alter or repeat it.
// - It's *forgettable* once it has been issued, and the same is true of the cutoff horizon. A save
//   then leaves it out.
// - `remembers_from` is how far back a state remembers. No read from that time on could alter or
//   repeat a trip that was forgotten, and an earlier read is too late.
//
// The claims here are about one call, in the words of terms.stet, books.stet and trips.stet. Those
// about a whole run are in proved.stet, and the lemmas behind them are in proofs/.
part vehicle, timers, saving, terms, proofs/assembler

import ./books
import ./names { Name }
import ./repeats { RepeatWindow, Stays, is_part_of }
import ./roads { Passage, Roads, earliest_time }
import ./state { DamagedState, OtherSettings, SavedVehicle, Settings, State }
import ./timeline { Forgettable, Revision, SavedTimeline, Timeline, Wait }
import ./trips { Trip, is_feasible, is_journey }

// What a gantry recorded. A read that's equal to an earlier one is a duplicate.
pub data Read { tag: Name, gantry: Name, time: Moment }

// A read is within the limit if it arrives at most this long after its time.
pub type LatenessLimit = Duration where it >= 0s, "can't be negative"

// A read is too late if it arrives more than this long after its time.
pub type Cutoff = Duration where it >= 0s, "can't be negative"

// `at` is when the change was settled, however much later the assembler was called.
pub data Notice { at: Moment, change: Change }

pub type Change =
  | final(Trip)          // A new trip or unmatched read, which replaces nothing.
  | amendment(Revision)  // Final trips that take the place of ones that were issued before.
  | too_late(Read)       // A read from beyond the cutoff, or what's remembered. It changes no trip.

// The failure for a read that's said to arrive before a time that the assembler has already seen.
pub data OutOfTurn { arrived: Moment, now: Moment }

OutOfTurn is Shown {
  fn text(self) -> Text { "a read arrived at {@arrived}, but it's already {@now}" }
}

// It's unique because a copy would issue the same trips again.
pub unique type Assembler {
  pub readonly roads: Roads,
  pub readonly lateness_limit: LatenessLimit,
  pub readonly repeat_window: RepeatWindow,
  pub readonly cutoff: Cutoff?,
  pub readonly now: Moment? = none,                     // The latest time that it has been given.
  pub readonly remembers_from: Moment = earliest_time,  // How far back it remembers.
  vehicles: Map<Name, Vehicle> = Map(),
  timers: Heap<Timer> = Heap(),

  // Every notice that it has returned, in order. It's for the claims, and a build leaves it out.
  // If it was resumed, they begin with one for each trip that the state had standing.
  pub readonly issued: ProofOnly<List<Notice>> = proof_only([]),
}
  claim (@cutoff else @lateness_limit) >= @lateness_limit
  claim @remembers_from <= (@now else earliest_time) - @lateness_limit
  // Amendments name exactly what they replace, and no read is charged twice.
  claim books.are_sound(@issued)
  // The timelines remember just what the notices said.
  claim books_agree(@issued, @vehicles) and reads_agree(@issued, @vehicles)
  claim every _, vehicle in @vehicles { vehicle.stays.window == @repeat_window }
  // Each stretch with something to settle has a timer, and the soonest timer is first.
  claim are_watched(@vehicles, @roads, @timers.items())
  claim every timer in @timers.items() { timer.is_set_rightly(@vehicles) }
  claim is_heap(@timers.items(), is_sooner)
  claim every method {
    identical(@roads, old @roads)
      and @lateness_limit == old @lateness_limit
      and @repeat_window == old @repeat_window
      and @cutoff == old @cutoff
      and @remembers_from == old @remembers_from
  }

pub fn Assembler.new(
  take roads: Roads,
  lateness_limit: LatenessLimit,
  repeat_window: RepeatWindow = 0s,
  cutoff: Cutoff? = none,
) -> Assembler {
  require (cutoff else lateness_limit) >= lateness_limit
  claim identical(result.roads, old roads) and result.lateness_limit == lateness_limit
  claim result.repeat_window == repeat_window and result.cutoff == cutoff
  claim result.is_undisturbed() and every reading: Read { not result.has_seen(reading) }
  claim result.issued.is_empty() and result.now is none and result.remembers_from == earliest_time

  Assembler { roads, lateness_limit, repeat_window, cutoff }
}

// Takes in a read, and returns all that's settled by the time that it arrived, oldest first. Reads
// have to be given in order of arrival. A failure changes nothing.
pub fn Assembler.receive(edit self, reading: Read, arrived: Moment) -> List<Notice>
    fails OutOfTurn {
  claim never panics
  claim terminates
  claim fails == (old @now is some(latest) and arrived < latest)
  claim if fails { identical(self, old self) }
  claim if succeeds { @issued == old @issued + result and @now == arrived }

  // It issues only trips that are right, and replaces only trips that have become wrong.
  claim if succeeds {
    every notice in result {
      (old self).justifies(notice.change) or @justifies(notice.change)
    }
  }

  // Each notice keeps every read on the books once, whether it's from before this read or after.
  claim if succeeds {
    every i, notice in @issued {
      i < old @issued.size
        or (old self).moves_reads(@issued[..i], notice)
        or @moves_reads(@issued[..i], notice)
    }
  }

  // A trip is issued as soon as it's final, and no sooner. It may have been final before this read.
  claim if succeeds { @is_up_to_date(arrived) }
  claim if succeeds {
    every notice in result {
      every trip in books.issued_by(notice.change) {
        (old self).is_final(trip, arrived) or @is_final(trip, arrived)
      }
    }
  }

  claim if succeeds {
    every notice in result { notice.change.is_believable(@roads) }
  }

  claim if succeeds {
    every other: Read {
      @has_seen(other)
        == ((other == reading and not @turns_away(reading, arrived)) or (old self).has_seen(other))
    }
  }

  // A read is reported exactly if it's too late, once, and after all else.
  claim if succeeds {
    if @turns_away(reading, arrived) {
      result.last() == Notice { at: arrived, change: :too_late(reading) }
        and has_nothing_too_late(result[..result.size - 1])
    } else {
      has_nothing_too_late(result)
    }
  }

  // Forgetting never costs a read that's within the limit. Nor does it cost one that's within the
  // cutoff, unless a shorter cutoff forgot more than this one would have.
  claim if succeeds and arrived - reading.time <= @lateness_limit { has_nothing_too_late(result) }
  claim if succeeds and (old self).cuts_off(@remembers_from) {
    @cuts_off(@remembers_from)
      and @turns_away(reading, arrived) == is_too_late(reading, arrived, @cutoff)
  }

  // A trip that was due when the read arrived is never changed silently, even if the caller hadn't
  // advanced the clock to get it. It stands, or an amendment names it.
  claim every trip: Trip, closing: Trip {
    if succeeds and (old self).is_due(trip, closing, arrived) {
      books.stands(@issued, trip) or books.is_replaced_in(result, trip)
    }
  }

  // Only a read of its own tag, from beyond the limit, can disturb a final trip. That's so however
  // late other reads have been.
  claim every trip: Trip, then: Moment {
    if succeeds
        and (old self).is_final(trip, then)
        and then <= arrived
        and (reading.tag != trip.tag or arrived - reading.time <= @lateness_limit) {
      @is_final(trip, arrived)
    }
  }

  claim if succeeds and (old self).is_undisturbed() and arrived - reading.time <= @lateness_limit {
    @is_undisturbed() and has_no_amendment(result)
  }

  if @now is some(now) and arrived < now { fail OutOfTurn { arrived, now } }

  // What was due before this read came is issued without it, as if the clock had been ticking.
  var notices = @advance(arrived)
  spec earlier = @issued
  proof due_trips_are_issued(old self, self, notices, arrived)
  prove every trip: Trip, then: Moment {
    if (old self).is_final(trip, then) and then <= arrived { @is_final(trip, arrived) }
  } by {
    final_trip_stays_final(old self, self, trip, then, arrived)
  }

  // A read from before what's remembered may be in a trip that's been billed already.
  if reading.time < @remembers_from
      or (@cutoff is some(cutoff) and arrived - reading.time > cutoff) {
    notices.push(@turn_away(reading, arrived))
    proof nothing_is_overdue(self, arrived)
    return notices
  }

  @record(reading)
  later = @advance(arrived)
  prove every trip: Trip {
    if books.stands(earlier, trip) {
      books.stands(earlier + later, trip) or books.is_replaced_in(later, trip)
    }
  } by {
    books.only_notices_change_what_stands(earlier, later, trip)
  }

  notices.append(later)
  notices
}

// Moves the clock on, and returns what that makes final. An earlier time does nothing.
pub fn Assembler.advance(edit self, now: Moment) -> List<Notice> {
  claim never panics
  claim terminates
  claim @issued == old @issued + result
  claim @now == some(max(now, old @now else now))
  claim @knows_as_much_as(old self) and has_nothing_too_late(result)
  claim (old self).moves_reads_from(@issued, old @issued.size)
    and @moves_reads_from(@issued, old @issued.size)
  claim if (old self).is_undisturbed() { @is_undisturbed() and has_no_amendment(result) }

  // It issues only trips that are right, and replaces only trips that have become wrong.
  claim every notice in result { notice.change.is_believable(@roads) }
  claim every notice in result {
    (old self).justifies(notice.change) and @justifies(notice.change)
  }

  // A trip is issued as soon as it's final, and no sooner.
  claim if @now == now {
    @is_up_to_date(now)
  } else {
    result.is_empty() and identical(self, old self)
  }

  claim every notice in result {
    every trip in books.issued_by(notice.change) {
      (old self).is_final(trip, now) and @is_final(trip, now)
    }
  }

  // Being told the same time again does nothing.
  claim if @now == now { not @has_timer_due(now) }
  claim if old @now == now and not (old self).has_timer_due(now) {
    result.is_empty() and identical(self, old self)
  }

  if @now is some(latest) and now < latest { return [] }

  var notices = List<Notice>()
  while @timers.peek() is some(timer) and now - timer.until > @lateness_limit {
    decreases firings_left(@vehicles, @timers.items())

    // Each notice that goes on the record is also returned.
    invariant @issued == old @issued + notices
    invariant every notice in notices { (old self).justifies(notice.change) }
    invariant @knows_as_much_as(old self)
    invariant if (old self).is_undisturbed() {
      @is_safe_from(now.micros() - @lateness_limit.micros()) and has_no_amendment(notices)
    }

    if @fire_timer() is some(notice) { notices.push(notice) }
  }

  @now = now
  proof nothing_is_overdue(self, now)
  notices
}

// Returns all that's still open, as it would be issued if no more reads came.
pub fn Assembler.finish(take self) -> List<Notice> {
  claim never panics
  claim terminates
  claim books.are_sound(old @issued + result) and has_nothing_too_late(result)
  claim every notice in result { (old self).justifies(notice.change) }

  // The trips that stand in the end are the grouping of the reads, however those arrived.
  claim every trip: Trip {
    books.stands(old @issued + result, trip) == (old self).calls_for(trip)
  }

  // No read is lost, and none is made up. A repeat isn't listed, but its passage is.
  claim (old self).moves_reads_from(old @issued + result, old @issued.size)
  claim every reading: Read {
    books.account_for(old @issued + result, reading) == (old self).has_passage(reading)
  }

  claim every tag: Name {
    every reading in (old self).reads_of(tag) {
      any passage in (old self).passages_of(tag) {
        is_part_of((old self).passages_of(tag), reading, passage)
          and books.account_for(old @issued + result, books.read_at(tag, passage))
      }
    }
  } by {
    read_has_a_passage(old self, tag, reading)
  }

  claim every notice in result { notice.change.is_believable(old @roads) }
  claim if (old self).is_undisturbed() { has_no_amendment(result) }

  var assembler = self, notices = List<Notice>()
  while not assembler.timers.is_empty() {
    decreases firings_left(assembler.vehicles, assembler.timers.items())
    invariant assembler.issued == old @issued + notices
    invariant assembler.knows_as_much_as(old self)

    // No more reads will come, so the horizon is past every Moment.
    invariant if (old self).is_undisturbed() {
      assembler.is_safe_from(1 << 62) and has_no_amendment(notices)
    }

    if assembler.fire_timer() is some(notice) { notices.push(notice) }
  }

  proof books_are_complete(assembler)
  notices
}

fn Assembler.turn_away(edit self, reading: Read, arrived: Moment) -> Notice {
  claim result == Notice { at: arrived, change: :too_late(reading) }
  claim @issued == old @issued + [result] and @now == old @now
  claim identical(@vehicles, old @vehicles) and identical(@timers, old @timers)
  claim every trip: Trip {
    books.stands(@issued, trip) == books.stands(old @issued, trip)
  }

  claim @moves_reads(old @issued, result)

  notice = Notice { at: arrived, change: :too_late(reading) }
  @issued = proof_only(@issued + [notice])
  notice
}

fn Assembler.record(edit self, reading: Read) {
  claim @issued == old @issued

  // A duplicate changes nothing.
  claim if (old self).has_seen(reading) { identical(self, old self) }
  claim every other: Read {
    @has_seen(other) == (other == reading or (old self).has_seen(other))
  }

  claim every horizon: Int {
    if (old self).is_safe_from(horizon) and reading.time.micros() >= horizon {
      @is_safe_from(horizon)
    }
  }

  claim every trip: Trip, now: Moment {
    if (old self).is_final(trip, now)
        and (reading.tag != trip.tag or now - reading.time <= @lateness_limit) {
      @is_final(trip, now)
    }
  }

  tag = reading.tag
  edit vehicle = @vehicles.get_or_insert(tag, Vehicle { stays: Stays(@repeat_window) })
  spec before = vehicle
  waits = vehicle.record(@roads, Passage { time: reading.time, gantry: reading.gantry })
  spec added = waits
  set_timers(edit @timers, tag, waits)
  proof new_read_leaves_books(@issued, old @vehicles, @vehicles, tag, before)
  proof new_read_is_watched(old self, @vehicles, @timers.items(), tag, before, added)
}

// While reads keep within the limit, every standing trip is one that the reads so far call for.
pub proof fn standing_trips_are_right(office: Assembler, trip: Trip) {
  require office.is_undisturbed(), books.stands(office.issued, trip)
  claim office.calls_for(trip)

  timeline.standing_trip_is_journey(office.vehicles[trip.tag].timeline, office.roads, trip.passages)
}

// Once its repeats are over, a trip waits only for a read that would really alter it, and not for
// one that would be a repeat.
pub proof fn only_real_reads_delay_a_trip(office: Assembler, trip: Trip, now: Moment) {
  spec limit_horizon = now.micros() - office.lateness_limit.micros()
  spec reads = office.reads_of(trip.tag)
  spec window = office.repeat_window

  require office.calls_for(trip)
  require trip.passages.last() is some(last)
    and repeats.is_quiet(reads, window, last, limit_horizon)
  require every new: Passage {
    new.time.micros() < limit_horizon
      or is_journey(office.roads, repeats.passages_among(reads + [new], window), trip.passages)
  }

  claim office.is_final(trip, now)

  vehicle = office.vehicles[trip.tag]
  prove every new: Passage {
    if new.time.micros() >= limit_horizon {
      is_journey(office.roads, vehicle.timeline.passages + [new], trip.passages)
    }
  } by {
    harmless_read_is_harmless_passage(vehicle, office.roads, trip.passages, limit_horizon, new)
  }
}
