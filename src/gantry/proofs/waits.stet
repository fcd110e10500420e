// Lemmas that every stretch with something to settle has a wait, so that it will be.
part of timeline

// Where the stretch that position `at` is in ends.
spec fn Timeline.end_of(self, roads: Roads, at: Int) -> Int {
  claim if 0 <= at < @passages.size {
    at < result <= @passages.size
      and @is_cut(roads, result)
      and every i in (at + 1)..result { not @is_cut(roads, i) }
  }

  decreases @passages.size - at

  if at < 0 or at >= @passages.size or @is_cut(roads, at + 1) {
    at + 1
  } else {
    @end_of(roads, at + 1)
  }
}

// Whether this is the wait of a stretch that ends just before position `end`.
pub spec fn Timeline.is_wait_at(self, roads: Roads, end: Int, wait: Wait) -> Bool {
  0 < end <= @passages.size
    and wait.last == @passages[end - 1]
    and roads.is_deadline(wait.last, @passages.get(end), wait.until)
}

spec fn Timeline.has_wait_at(self, roads: Roads, end: Int, waits: [Wait]) -> Bool {
  any wait in waits { @is_wait_at(roads, end, wait) }
}

spec fn Timeline.is_stretch(self, roads: Roads, start: Int, end: Int) -> Bool {
  0 <= start < end <= @passages.size
    and @is_cut(roads, start)
    and @is_cut(roads, end)
    and every i in (start + 1)..end { not @is_cut(roads, i) }
}

// Whether a read of an outdated trip is part of this passage.
spec fn Timeline.is_in_outdated(self, passage: Passage) -> Bool {
  any trip in @outdated { trip.current.has(passage) }
}

// Whether there's something to issue or to replace at position `at`.
spec fn Timeline.needs_wait(self, roads: Roads, at: Int) -> Bool {
  0 <= at < @passages.size and (not @is_in_order(roads, at) or @is_in_outdated(@passages[at]))
}

// Whether each passage that needs a wait has its stretch's wait in the list.
pub spec fn Timeline.is_watched_by(self, roads: Roads, waits: [Wait]) -> Bool {
  opaque
  every i in 0..@passages.size {
    not @needs_wait(roads, i) or @has_wait_at(roads, @end_of(roads, i), waits)
  }
}

// Whether these are all the waits that a change to a timeline adds to the ones that it needed.
pub spec fn needs_only(before: Timeline, after: Timeline, roads: Roads, added: [Wait]) -> Bool {
  opaque
  every waits: Waits {
    if before.is_watched_by(roads, waits.list) and every wait in added { waits.list.has(wait) } {
      after.is_watched_by(roads, waits.list)
    }
  }
}

// A list of any length.
spec data Waits { list: List<Wait> }

pub proof fn needs_add_up(
  a: Timeline,
  b: Timeline,
  c: Timeline,
  roads: Roads,
  first: [Wait],
  second: [Wait],
) {
  require needs_only(a, b, roads, first), needs_only(b, c, roads, second)
  claim needs_only(a, c, roads, first + second)
}

pub proof fn new_waits_keep_watch(
  before: Timeline,
  after: Timeline,
  roads: Roads,
  added: [Wait],
  earlier: [Wait],
  waits: [Wait],
) {
  require needs_only(before, after, roads, added), before.is_watched_by(roads, earlier)
  require (every wait in earlier { waits.has(wait) }), every wait in added { waits.has(wait) }
  claim after.is_watched_by(roads, waits)
}

// Whether the list has the waits that a new passage at position `at` calls for.
pub spec fn Timeline.has_waits_around(self, roads: Roads, at: Int, waits: [Wait]) -> Bool {
  0 <= at < @passages.size
    and (at == 0 or not @is_cut(roads, at) or @has_wait_at(roads, at, waits))
    and (@has_wait_at(roads, @end_of(roads, at), waits) or @has_later_unissued(roads, at))
}

spec fn Timeline.has_later_unissued(self, roads: Roads, at: Int) -> Bool {
  any i in 0..@marks.size { at < i < @end_of(roads, at) and not @marks[i].is_issued }
}

pub proof fn more_waits_keep_watch(
  timeline: Timeline,
  roads: Roads,
  earlier: [Wait],
  waits: [Wait],
) {
  require timeline.is_watched_by(roads, earlier), every wait in earlier { waits.has(wait) }
  claim timeline.is_watched_by(roads, waits)
}

pub proof fn adding_needs_waits_around(
  before: Timeline,
  after: Timeline,
  roads: Roads,
  at: Int,
  added: [Wait],
) {
  require is_added(before, after, at), after.outdated == before.outdated
  require after.has_waits_around(roads, at, added)
  claim needs_only(before, after, roads, added)

  prove every waits: Waits {
    if before.is_watched_by(roads, waits.list) and every wait in added { waits.list.has(wait) } {
      after.is_watched_by(roads, waits.list)
    }
  } by {
    adding_keeps_watch(before, after, roads, at, waits.list)
  }
}

proof fn adding_keeps_watch(
  before: Timeline,
  after: Timeline,
  roads: Roads,
  at: Int,
  waits: [Wait],
) {
  require is_added(before, after, at), after.outdated == before.outdated
  require before.is_watched_by(roads, waits), after.has_waits_around(roads, at, waits)
  claim after.is_watched_by(roads, waits)

  prove every i in 0..at { after.is_cut(roads, i) == before.is_cut(roads, i) }

  // The stretches of later passages end where they did.
  prove every i in (at + 1)..after.marks.size {
    not after.needs_wait(roads, i) or after.has_wait_at(roads, after.end_of(roads, i), waits)
  } by {
    end = before.end_of(roads, i - 1)
    prove after.marks[i] == before.marks[i - 1] and after.passages[i] == before.passages[i - 1]
    prove after.is_cut(roads, end + 1)
    prove after.end_of(roads, i) == end + 1
    prove after.passages[end] == before.passages[end - 1]
      and after.passages.get(end + 1) == before.passages.get(end)
  }

  // The new passage has a wait of its own, or shares the one of a later passage in its stretch.
  prove after.has_wait_at(roads, after.end_of(roads, at), waits)

  // An earlier passage's stretch is as it was, or ends at the new passage, or takes it in.
  prove every i in 0..at {
    not after.needs_wait(roads, i) or after.has_wait_at(roads, after.end_of(roads, i), waits)
  } by {
    end = after.end_of(roads, i)
    if end < at {
      prove before.end_of(roads, i) == end
        and after.needs_wait(roads, i) == before.needs_wait(roads, i)
    }
  }
}

// Whether the passages that `after` has still to settle are in stretches that haven't changed, and
// that `wait` wasn't for.
pub spec fn is_spent(before: Timeline, after: Timeline, roads: Roads, wait: Wait) -> Bool {
  opaque
  after.passages == before.passages and every i in 0..after.passages.size {
    not after.needs_wait(roads, i)
      or (before.needs_wait(roads, i)
        and after.end_of(roads, i) == before.end_of(roads, i)
        and not before.is_wait_at(roads, before.end_of(roads, i), wait))
  }
}

proof fn settling_spends_wait(
  before: Timeline,
  after: Timeline,
  roads: Roads,
  start: Int,
  end: Int,
  wait: Wait,
) {
  require is_cleared(before, after, roads, start, end), before.passages[end - 1] == wait.last
  claim is_spent(before, after, roads, wait)

  outdated_trips_are_in_one_stretch(before, roads, start, end)
  prove every i in 0..=before.passages.size {
    start < i < end or after.is_cut(roads, i) == before.is_cut(roads, i)
  }
}

pub proof fn spending_keeps_watch(
  before: Timeline,
  after: Timeline,
  roads: Roads,
  spent: Wait,
  earlier: [Wait],
  waits: [Wait],
) {
  require is_spent(before, after, roads, spent), before.is_watched_by(roads, earlier)
  require every wait in earlier { wait == spent or waits.has(wait) }
  claim after.is_watched_by(roads, waits)
}
