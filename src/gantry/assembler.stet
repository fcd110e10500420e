// Assembles gantry reads into trips, whatever order they arrive in.
//
//     var assembler = Assembler(Roads(links), lateness_limit: 10m, repeat_window: 2s)
//     notices = assembler.receive(Read { tag, gantry, time }, arrived)   // for each read
//     notices = assembler.advance(now)                                   // while none arrives
//     notices = assembler.finish()                                       // after the last one
//
// It has no clock of its own, so a replay gives the same notices as the live run did.
//
// The claims here are about one call, in the words of books.stet and trips.stet. Those about a
// whole run are in proved.stet, and the lemmas behind them are in proofs/.
part proofs/assembler

import ./books
import ./repeats { RepeatWindow, Stays }
import ./roads { Name, Passage, Roads }
import ./timeline { Revision, Timeline, Wait }
import ./trips { Trip, is_feasible, is_journey }

// What a gantry recorded. A read that's equal to an earlier one is a duplicate.
pub data Read { tag: Name, gantry: Name, time: Moment }

// A read is within the limit if it arrives at most this long after its time.
pub type LatenessLimit = Duration where it >= 0s, "can't be negative"

// `at` is when the change was settled, however much later the assembler was called.
pub data Notice { at: Moment, change: Change }

pub type Change =
  | final(Trip)          // A new trip or unmatched read, which replaces nothing.
  | amendment(Revision)  // Final trips that take the place of ones that were issued before.

// Whether the vehicle could have driven every trip that a change issues.
pub spec fn Change.is_believable(self, roads: Roads) -> Bool {
  match self {
    :final(trip) => is_feasible(roads, trip.passages)
    :amendment(revision) => every trip in revision.trips { is_feasible(roads, trip.passages) }
  }
}

// The failure for a read that's said to arrive before a time that the assembler has already seen.
pub data OutOfTurn { arrived: Moment, now: Moment }

OutOfTurn is Shown {
  fn text(self) -> Text { "a read arrived at {@arrived}, but it's already {@now}" }
}

// A reminder to settle a stretch. One that's overtaken by later reads stays in the heap, and does
// nothing when its time comes. `until` is the wait's own, unless it has been put off for repeats.
data Timer { tag: Name, wait: Wait, until: Moment }

// All that's known of one tag. Its stays decide which reads are the passages of its timeline.
type Vehicle { stays: Stays, timeline: Timeline = Timeline() }

// Takes in a read, and returns the waits that it calls for.
fn Vehicle.record(edit self, roads: Roads, reading: Passage) -> List<Wait> {
  finding = @stays.add(reading)
  var waits = List<Wait>()
  if not finding.is_repeat and @timeline.add(reading) is some(at) {
    if @timeline.wait_before(roads, at) is some(wait) { waits.push(wait) }
    if @timeline.wait_after(roads, at) is some(wait) { waits.push(wait) }
  }

  if finding.merge is some(merge) { waits.append(@timeline.merge(roads, merge)) }
  waits
}

// It's unique because a copy would issue the same trips again.
pub unique type Assembler {
  pub readonly roads: Roads,
  pub readonly lateness_limit: LatenessLimit,
  pub readonly repeat_window: RepeatWindow,
  pub readonly now: Moment? = none,  // The latest time that it has been given.
  vehicles: Map<Name, Vehicle> = Map(),
  timers: Heap<Timer> = Heap(),

  // Every notice that it has returned, in order. It's for the claims, and a build leaves it out.
  pub readonly issued: ProofOnly<List<Notice>> = proof_only([]),
}
  // Amendments name exactly what they replace, and no read is charged twice.
  claim books.are_sound(@issued)
  // The timelines remember just what the notices said, and their trips follow the roads.
  claim books_agree(@issued, @vehicles) and reads_agree(@issued, @vehicles)
  claim every _, vehicle in @vehicles { vehicle.timeline.follows(@roads) }
  // Each read that isn't issued has a timer, and the soonest timer is first.
  claim are_watched(@vehicles, @roads, @timers.items())
  claim every timer in @timers.items() { @vehicles.has(timer.tag) }
  claim is_heap(@timers.items(), is_sooner)
  claim every method {
    identical(@roads, old @roads)
      and @lateness_limit == old @lateness_limit
      and @repeat_window == old @repeat_window
  }

// Whether the assembler has been given this read.
pub spec fn Assembler.has_seen(self, reading: Read) -> Bool {
  @vehicles.get(reading.tag) is some(vehicle)
    and vehicle.timeline.passages.has(Passage { time: reading.time, gantry: reading.gantry })
}

// The passages of one tag that the assembler has been given.
pub spec fn Assembler.passages_of(self, tag: Name) -> [Passage] {
  claim every passage: Passage {
    result.has(passage) == @has_seen(Read { tag, gantry: passage.gantry, time: passage.time })
  }

  vehicle = @vehicles.get(tag) else return []
  vehicle.timeline.passages
}

// Whether the rule for grouping makes this trip, id and all, out of the reads so far.
pub spec fn Assembler.calls_for(self, trip: Trip) -> Bool {
  trip.has_own_id() and is_journey(@roads, @passages_of(trip.tag), trip.passages)
}

// Whether the reads so far call for all that a change issues, and for nothing that it replaces.
pub spec fn Assembler.justifies(self, change: Change) -> Bool {
  (every trip in books.issued_by(change) { @calls_for(trip) })
    and every trip in books.replaced_by(change) { not @calls_for(trip) }
}

// Whether the reads so far call for this trip, and at `now`, no read within the limit could alter
// it.
pub spec fn Assembler.is_final(self, trip: Trip, now: Moment) -> Bool {
  horizon = now.micros() - @lateness_limit.micros()
  trip.has_own_id() and trips.is_final(@roads, @passages_of(trip.tag), trip.passages, horizon)
}

// Whether a trip has to be standing by `now`, given a final one, `closing`, that's the same trip or
// a later one of its tag. It has to unless a standing trip reaches past the end of `closing`, since
// the amendment that replaces that one has to wait for a later trip too.
pub spec fn Assembler.is_due(self, trip: Trip, closing: Trip, now: Moment) -> Bool {
  end = closing.passages.last() else return false
  @calls_for(trip)
    and @is_final(closing, now)
    and trip.tag == closing.tag
    and (trip.passages.last() is some(last) and last <= end)
    and not any standing: Trip {
      books.stands(@issued, standing)
        and standing.tag == trip.tag
        and trips.reaches_past(standing.passages, end)
    }
}

// Whether all that's final at `now` has been issued.
pub spec fn Assembler.is_up_to_date(self, now: Moment) -> Bool {
  opaque
  every trip: Trip, closing: Trip {
    if @is_due(trip, closing, now) { books.stands(@issued, trip) }
  }
}

// Whether no amendment is due, and no read within the limit could cause one. This holds at first,
// and goes on holding until a read arrives beyond the limit.
pub spec fn Assembler.is_undisturbed(self) -> Bool {
  now = @now else return @vehicles.is_empty()
  @is_safe_from(now.micros() - @lateness_limit.micros())
}

spec fn Assembler.is_safe_from(self, horizon: Int) -> Bool {
  every _, vehicle in @vehicles { vehicle.timeline.is_safe_from(@roads, horizon) }
}

pub spec fn has_no_amendment(notices: [Notice]) -> Bool {
  every notice in notices { notice.change is :final(_) }
}

pub fn Assembler.new(
  take roads: Roads,
  lateness_limit: LatenessLimit,
  repeat_window: RepeatWindow = 0s,
) -> Assembler {
  claim identical(result.roads, old roads) and result.lateness_limit == lateness_limit
  claim result.repeat_window == repeat_window
  claim result.is_undisturbed() and every reading: Read { not result.has_seen(reading) }
  claim result.issued.is_empty() and result.now is none

  Assembler { roads, lateness_limit, repeat_window }
}

// Takes in a read, and returns all that's settled by the time that it arrived, oldest first. Reads
// have to be given in order of arrival. A failure changes nothing.
pub fn Assembler.receive(edit self, reading: Read, arrived: Moment) -> List<Notice>
    fails OutOfTurn {
  claim never panics
  claim terminates
  claim fails == (old @now is some(latest) and arrived < latest)
  claim if fails { identical(self, old self) }
  claim if succeeds { @issued == old @issued + result and @now == arrived }

  // It issues only trips that are right, and replaces only trips that have become wrong.
  claim if succeeds {
    every notice in result {
      (old self).justifies(notice.change) or @justifies(notice.change)
    }
  }

  // A trip is issued as soon as it's final, and no sooner. It may have been final before this read.
  claim if succeeds { @is_up_to_date(arrived) }
  claim if succeeds {
    every notice in result {
      every trip in books.issued_by(notice.change) {
        (old self).is_final(trip, arrived) or @is_final(trip, arrived)
      }
    }
  }

  claim if succeeds {
    every notice in result { notice.change.is_believable(@roads) }
  }

  claim if succeeds {
    every other: Read {
      @has_seen(other) == (other == reading or (old self).has_seen(other))
    }
  }

  // A trip that was due when the read arrived is never changed silently, even if the caller hadn't
  // advanced the clock to get it. It stands, or an amendment names it.
  claim every trip: Trip, closing: Trip {
    if succeeds and (old self).is_due(trip, closing, arrived) {
      books.stands(@issued, trip) or books.is_replaced_in(result, trip)
    }
  }

  // Only a read of its own tag, from beyond the limit, can disturb a final trip. That's so however
  // late other reads have been.
  claim every trip: Trip, then: Moment {
    if succeeds
        and (old self).is_final(trip, then)
        and then <= arrived
        and (reading.tag != trip.tag or arrived - reading.time <= @lateness_limit) {
      @is_final(trip, arrived)
    }
  } by {
    final_trip_is_kept(old self, self, reading, arrived, trip, then)
  }

  claim if succeeds and (old self).is_undisturbed() and arrived - reading.time <= @lateness_limit {
    @is_undisturbed() and has_no_amendment(result)
  }

  if @now is some(now) and arrived < now { fail OutOfTurn { arrived, now } }

  // What was due before this read came is issued without it, as if the clock had been ticking.
  var notices = @advance(arrived)
  spec earlier = @issued
  proof due_trips_are_issued(old self, self, notices, arrived)
  @record(reading)
  later = @advance(arrived)
  prove every trip: Trip {
    if books.stands(earlier, trip) {
      books.stands(earlier + later, trip) or books.is_replaced_in(later, trip)
    }
  } by {
    books.only_notices_change_what_stands(earlier, later, trip)
  }

  notices.append(later)
  notices
}

// Moves the clock on, and returns what that makes final. An earlier time does nothing.
pub fn Assembler.advance(edit self, now: Moment) -> List<Notice> {
  claim never panics
  claim terminates
  claim @issued == old @issued + result
  claim @now == some(max(now, old @now else now))
  claim every reading: Read { @has_seen(reading) == (old self).has_seen(reading) }
  claim every tag: Name { @passages_of(tag) == (old self).passages_of(tag) }
  claim if (old self).is_undisturbed() { @is_undisturbed() and has_no_amendment(result) }

  // It issues only trips that are right, and replaces only trips that have become wrong.
  claim every notice in result { notice.change.is_believable(@roads) }
  claim every notice in result {
    (old self).justifies(notice.change) and @justifies(notice.change)
  }

  // A trip is issued as soon as it's final, and no sooner.
  claim if @now == now {
    @is_up_to_date(now)
  } else {
    result.is_empty() and identical(self, old self)
  }

  claim every notice in result {
    every trip in books.issued_by(notice.change) {
      (old self).is_final(trip, now) and @is_final(trip, now)
    }
  }

  // Being told the same time again does nothing.
  claim if @now == now { not @has_timer_due(now) }
  claim if old @now == now and not (old self).has_timer_due(now) {
    result.is_empty() and identical(self, old self)
  }

  if @now is some(latest) and now < latest { return [] }

  var notices = List<Notice>()
  while @timers.peek() is some(timer) and now - timer.until > @lateness_limit {
    decreases @timers.size

    // Each notice that goes on the record is also returned.
    invariant @issued == old @issued + notices
    invariant every notice in notices { (old self).justifies(notice.change) }
    invariant every tag: Name { @passages_of(tag) == (old self).passages_of(tag) }
    invariant every notice in notices {
      every trip in books.issued_by(notice.change) { (old self).is_final(trip, now) }
    }

    invariant if (old self).is_undisturbed() {
      @is_safe_from(now.micros() - @lateness_limit.micros()) and has_no_amendment(notices)
    }

    if @fire_timer() is some(notice) { notices.push(notice) }
  }

  @now = now
  proof nothing_is_overdue(self, now)
  notices
}

// Returns all that's still open, as it would be issued if no more reads came.
pub fn Assembler.finish(take self) -> List<Notice> {
  claim never panics
  claim terminates
  claim books.are_sound(old @issued + result)
  claim every notice in result { (old self).justifies(notice.change) }

  // The trips that stand in the end are the grouping of the reads, however those arrived.
  claim every trip: Trip {
    books.stands(old @issued + result, trip) == (old self).calls_for(trip)
  }

  // No read is lost, and none is made up.
  claim every reading: Read {
    books.account_for(old @issued + result, reading) == (old self).has_seen(reading)
  }

  claim every notice in result { notice.change.is_believable(old @roads) }
  claim if (old self).is_undisturbed() { has_no_amendment(result) }

  var assembler = self, notices = List<Notice>()
  while not assembler.timers.is_empty() {
    decreases assembler.timers.size
    invariant assembler.issued == old @issued + notices
    invariant every notice in notices { (old self).justifies(notice.change) }
    invariant every tag: Name { assembler.passages_of(tag) == (old self).passages_of(tag) }
    invariant every reading: Read { assembler.has_seen(reading) == (old self).has_seen(reading) }

    // No more reads will come, so the horizon is past every Moment.
    invariant if (old self).is_undisturbed() {
      assembler.is_safe_from(1 << 62) and has_no_amendment(notices)
    }

    if assembler.fire_timer() is some(notice) { notices.push(notice) }
  }

  proof books_are_complete(assembler)
  notices
}

fn Assembler.record(edit self, reading: Read) {
  claim @issued == old @issued

  // A duplicate changes nothing.
  claim if (old self).has_seen(reading) { identical(self, old self) }
  claim every other: Read {
    @has_seen(other) == (other == reading or (old self).has_seen(other))
  }

  claim every horizon: Int {
    if (old self).is_safe_from(horizon) and reading.time.micros() >= horizon {
      @is_safe_from(horizon)
    }
  }

  proof timers_are_ordered()
  tag = reading.tag
  edit vehicle = @vehicles.get_or_insert(tag, Vehicle { stays: Stays(@repeat_window) })
  for wait in take vehicle.record(@roads, Passage { time: reading.time, gantry: reading.gantry }) {
    @timers.push(Timer { tag, until: wait.until, wait }, is_sooner)
  }
}

// Removes the first timer, and settles its stretch or puts that off.
fn Assembler.fire_timer(edit self) -> Notice? {
  claim @timers.size == max(old @timers.size - 1, 0)
  claim @issued == old @issued + if result is some(notice) { [notice] } else { [] }
  claim every tag: Name { @passages_of(tag) == (old self).passages_of(tag) }
  claim if result is some(notice) { notice.change.is_believable(@roads) }
  claim if result is some(notice) { (old self).justifies(notice.change) }
  claim every now: Moment {
    if result is some(notice)
        and old @timers.peek() is some(timer)
        and now - timer.until > @lateness_limit {
      every trip in books.issued_by(notice.change) { (old self).is_final(trip, now) }
    }
  }

  claim every reading: Read { @has_seen(reading) == (old self).has_seen(reading) }
  claim every horizon: Int {
    if (old self).is_safe_from(horizon)
        and old @timers.peek() is some(timer)
        and timer.until.micros() < horizon {
      @is_safe_from(horizon) and (result is none or result?.change is some(:final(_)))
    }
  }

  proof timers_are_ordered()
  timer = try @timers.pop(is_sooner)
  edit vehicle = @vehicles.get(timer.tag) else panic("a timer's tag has been seen")

  // Repeats could still swallow a later passage, and so let the trip go further. A timer for a
  // passage that's gone isn't kept, or a car that waits under a gantry would pile them up.
  until = vehicle.stays.last_chance(timer.wait.last)
  if until > timer.until and vehicle.timeline.has(timer.wait.last) {
    @timers.push(Timer { ..timer, until }, is_sooner)
    return none
  }

  outcome = vehicle.timeline.settle(@roads, timer.tag, timer.wait)
  proof timer_is_spent(old self, @vehicles, @timers.items(), timer)
  revision = try outcome

  // If the wait was over already, it's the read that has just arrived that settled it.
  due = timer.until + @lateness_limit
  spec settled = revision
  notice = Notice { at: max(due, @now else due), change: change_for(revision) }
  proof revision_is_booked(@issued, notice, old @vehicles, @vehicles, timer.tag, settled)
  proof reads_are_booked(@issued, notice, old @vehicles, @vehicles, timer.tag)
  @issued = proof_only(@issued + [notice])
  notice
}

fn change_for(take revision: Revision) -> Change {
  claim is_change_for(result, old revision)

  if not revision.replaces.is_empty() { return :amendment(revision) }
  [trip] = revision.trips else panic("only a standing trip holds several trips in one stretch")
  :final(trip)
}

// Ties are broken so that the order of the notices never depends on the heap's layout.
fn is_sooner(a: Timer, b: Timer) -> Bool {
  if a.until != b.until { return a.until < b.until }
  if a.tag != b.tag { a.tag < b.tag } else { a.wait.last < b.wait.last }
}

// While reads keep within the limit, every standing trip is one that the reads so far call for.
pub proof fn standing_trips_are_right(office: Assembler, trip: Trip) {
  require office.is_undisturbed(), books.stands(office.issued, trip)
  claim office.calls_for(trip)

  timeline.standing_trip_is_journey(office.vehicles[trip.tag].timeline, office.roads, trip.passages)
}
