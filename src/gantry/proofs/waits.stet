// Lemmas that every passage that isn't issued has a wait, so that it will be.
part of timeline

// Where the stretch that position `at` is in ends.
spec fn Timeline.end_of(self, roads: Roads, at: Int) -> Int {
  claim if 0 <= at < @passages.size {
    at < result <= @passages.size
      and @is_cut(roads, result)
      and every i in (at + 1)..result { not @is_cut(roads, i) }
  }

  decreases @passages.size - at

  if at < 0 or at >= @passages.size or @is_cut(roads, at + 1) {
    at + 1
  } else {
    @end_of(roads, at + 1)
  }
}

// Whether this is the wait of a stretch that ends just before position `end`.
pub spec fn Timeline.is_wait_at(self, roads: Roads, end: Int, wait: Wait) -> Bool {
  0 < end <= @passages.size
    and wait.last == @passages[end - 1]
    and roads.is_deadline(wait.last, @passages.get(end), wait.until)
}

spec fn Timeline.has_wait_at(self, roads: Roads, end: Int, waits: [Wait]) -> Bool {
  any wait in waits { @is_wait_at(roads, end, wait) }
}

// Whether each passage that isn't issued has its stretch's wait in the list.
pub spec fn Timeline.is_watched_by(self, roads: Roads, waits: [Wait]) -> Bool {
  opaque
  every i, mark in @marks {
    mark.is_issued or @has_wait_at(roads, @end_of(roads, i), waits)
  }
}

// Whether the list has the waits that a new passage at position `at` calls for.
pub spec fn Timeline.has_waits_around(self, roads: Roads, at: Int, waits: [Wait]) -> Bool {
  0 <= at < @passages.size
    and (at == 0 or not @is_cut(roads, at) or @has_wait_at(roads, at, waits))
    and (@has_wait_at(roads, @end_of(roads, at), waits) or @has_later_unissued(roads, at))
}

spec fn Timeline.has_later_unissued(self, roads: Roads, at: Int) -> Bool {
  any i in 0..@marks.size { at < i < @end_of(roads, at) and not @marks[i].is_issued }
}

pub proof fn more_waits_keep_watch(
  timeline: Timeline,
  roads: Roads,
  earlier: [Wait],
  waits: [Wait],
) {
  require timeline.is_watched_by(roads, earlier), every wait in earlier { waits.has(wait) }
  claim timeline.is_watched_by(roads, waits)
}

pub proof fn adding_keeps_watch(
  before: Timeline,
  after: Timeline,
  roads: Roads,
  at: Int,
  earlier: [Wait],
  waits: [Wait],
) {
  require is_added(before, after, at), before.is_watched_by(roads, earlier)
  require after.has_waits_around(roads, at, waits), every wait in earlier { waits.has(wait) }
  claim after.is_watched_by(roads, waits)

  prove every i in 0..at { after.is_cut(roads, i) == before.is_cut(roads, i) }

  // The stretches of later passages end where they did.
  prove every i in (at + 1)..after.marks.size {
    after.marks[i].is_issued or after.has_wait_at(roads, after.end_of(roads, i), waits)
  } by {
    end = before.end_of(roads, i - 1)
    prove after.marks[i] == before.marks[i - 1]
    prove after.is_cut(roads, end + 1)
    prove after.end_of(roads, i) == end + 1
    prove after.passages[end] == before.passages[end - 1]
      and after.passages.get(end + 1) == before.passages.get(end)
  }

  // The new passage has a wait of its own, or shares the one of a later passage in its stretch.
  prove after.has_wait_at(roads, after.end_of(roads, at), waits)

  // An earlier passage's stretch is as it was, or ends at the new passage, or takes it in.
  prove every i in 0..at {
    after.marks[i].is_issued or after.has_wait_at(roads, after.end_of(roads, i), waits)
  } by {
    end = after.end_of(roads, i)
    if end < at {
      prove before.end_of(roads, i) == end and after.marks[i] == before.marks[i]
    }
  }
}

// Whether the passages that `after` has still to issue are in stretches that haven't changed, and
// that `wait` wasn't for.
pub spec fn is_spent(before: Timeline, after: Timeline, roads: Roads, wait: Wait) -> Bool {
  opaque
  after.passages == before.passages and every i, mark in after.marks {
    mark.is_issued
      or (not before.marks[i].is_issued
        and after.end_of(roads, i) == before.end_of(roads, i)
        and not before.is_wait_at(roads, before.end_of(roads, i), wait))
  }
}

proof fn settling_spends_wait(
  before: Timeline,
  after: Timeline,
  roads: Roads,
  start: Int,
  end: Int,
  wait: Wait,
) {
  require is_settled(before, after, roads, start, end)
  require every i, passage in before.passages { passage != wait.last or i == end - 1 }
  claim is_spent(before, after, roads, wait)
}

pub proof fn spending_keeps_watch(
  before: Timeline,
  after: Timeline,
  roads: Roads,
  spent: Wait,
  earlier: [Wait],
  waits: [Wait],
) {
  require is_spent(before, after, roads, spent), before.is_watched_by(roads, earlier)
  require every wait in earlier { wait == spent or waits.has(wait) }
  claim after.is_watched_by(roads, waits)
}
