// Tells a vehicle's passages from the reads that only repeat them.
part proofs/repeats

import ./names { Name }
import ./roads { Passage }
import ./trips { is_ascending }

// How soon after a read another one at the same gantry counts as the same passage.
pub type RepeatWindow = Duration where it >= 0s, "can't be negative"

// The rule for repeats. `reads` is all of a vehicle's reads, in any order. The earlier read may
// itself be a repeat.
pub spec fn is_repeat(reads: [Passage], window: RepeatWindow, reading: Passage) -> Bool {
  any earlier in reads {
    earlier.gantry == reading.gantry
      and 0 < reading.time.micros() - earlier.time.micros() <= window.micros()
  }
}

// The reads with their repeats left out.
pub spec fn passages_among(reads: [Passage], window: RepeatWindow) -> [Passage] {
  opaque

  claim every reading: Passage {
    result.has(reading) == (reads.has(reading) and not is_repeat(reads, window, reading))
  }

  reads.filter(reading => not is_repeat(reads, window, reading))
}

// Whether a read counts as part of `passage`, which is the latest one at its gantry by its time.
pub spec fn is_part_of(passages: [Passage], reading: Passage, passage: Passage) -> Bool {
  passages.has(passage)
    and passage.gantry == reading.gantry
    and passage.time <= reading.time
    and not any other in passages {
      other.gantry == reading.gantry and passage.time < other.time <= reading.time
    }
}

// Whether no read at or after `horizon`, in microseconds, could be a duplicate or a repeat of
// `last` or of an earlier passage.
pub spec fn is_quiet(reads: [Passage], window: RepeatWindow, last: Passage, horizon: Int) -> Bool {
  opaque
  last.time.micros() < horizon and every new: Passage, passage: Passage {
    if passage <= last
        and is_repeat(reads, window, new)
        and is_part_of(passages_among(reads, window), new, passage) {
      new.time.micros() < horizon
    }
  }
}

// A passage and its repeats.
data Stay {
  passage: Passage,
  until: Moment,  // The latest time of a read that would repeat it.
  reach: Moment,  // The latest `until` of this stay and the earlier ones, where a search can stop.
}

// Whether a read is this stay's passage, or repeats it.
fn Stay.has(self, reading: Passage) -> Bool {
  @passage.gantry == reading.gantry and @passage.time <= reading.time <= @until
}

// What was a passage has turned out to be a repeat of an earlier one.
pub data Merge { repeat: Passage, into: Passage }

// What a read turned out to be, and what it showed about the next passage at its gantry.
pub data Finding { is_repeat: Bool = false, merge: Merge? = none }

// Whether a finding says just how a read changed a vehicle's passages.
pub spec fn Finding.explains(self, before: Stays, after: Stays, reading: Passage) -> Bool {
  opaque
  lists_passages = every passage: Passage {
    after.passages().has(passage)
      == ((before.passages().has(passage) or (passage == reading and not @is_repeat))
        and not (@merge is some(merge) and merge.repeat == passage))
  }

  merges_rightly = if @merge is some(merge) {
    before.passages().has(merge.repeat)
      and merge.into < merge.repeat
      and is_part_of(after.passages(), merge.repeat, merge.into)
  } else {
    true
  }

  @is_repeat == is_repeat(before.reads, before.window, reading)
    and lists_passages
    and merges_rightly
}

// One vehicle's stays, in order. With no window there are no repeats, so none is kept.
pub type Stays {
  pub readonly window: RepeatWindow,
  list: List<Stay> = [],

  // The reads that it was given. They're for the claims, and a build leaves them out. If it was
  // restored, they begin as every read that would have left its stays as they are.
  pub readonly reads: ProofOnly<List<Passage>> = proof_only([]),
}
  claim has_right_reach(@list)
  claim if @window == 0s {
    @list.is_empty()
  } else {
    are_real(@list, @reads, @window) and are_complete(@list, @reads, @window)
  }

pub spec fn Stays.passages(self) -> [Passage] { passages_among(@reads, @window) }

pub spec fn Stays.is_quiet(self, last: Passage, horizon: Int) -> Bool {
  is_quiet(@reads, @window, last, horizon)
}

pub fn Stays.new(window: RepeatWindow) -> Stays {
  claim result.window == window and result.reads.is_empty()

  Stays { window }
}

// When each stay ends, from the passage `first` on. With the passages, that's all there is to save.
pub fn Stays.ends_from(self, first: Passage) -> List<Moment> {
  @list.filter(stay => stay.passage >= first).map(stay => stay.until)
}

// Returns none unless some reads could have left these passages and `ends`.
pub fn Stays.restore(window: RepeatWindow, passages: [Passage], ends: [Moment]) -> Stays? {
  proved require is_ascending(passages)
  claim if result is some(stays) {
    stays.window == window
      and every passage: Passage { stays.passages().has(passage) == passages.has(passage) }
  }

  if ends.size != (if window > 0s { passages.size } else { 0 }) { return none }
  if window == 0s { return Stays { window, reads: proof_only(passages) } }

  var list = List<Stay>(), latest_ends = Map<Name, Moment>()
  for i, until in ends {
    invariant list.size == i and every j, stay in list { stay.passage == passages[j] }
    invariant every stay in list {
      latest_ends.get(stay.passage.gantry) is some(end) and stay.until <= end
    }

    passage = passages[i]
    if until < passage.time + window { return none }
    if latest_ends.put(passage.gantry, until) is some(end) and passage.time <= end { return none }
    reach = if i > 0 { max(list[i - 1].reach, until) } else { until }
    list.push(Stay { passage, until, reach })
  }

  proof reads_make_their_stays(list, window)
  stays = Stays { window, list, reads: proof_only(reads_behind(list, window)) }
  proof repeats_are_in_stays(stays)
  stays
}

// Takes in a read. It may bridge the gap to a later passage, or come just before one, which is then
// a repeat too.
pub fn Stays.add(edit self, reading: Passage) -> Finding {
  claim never panics
  claim terminates
  claim @window == old @window
  claim every other: Passage {
    @reads.has(other) == (other == reading or (old @reads).has(other))
  }

  claim if (old @reads).has(reading) { identical(self, old self) and result.merge is none }
  claim result.explains(old self, self, reading)

  // The wait for repeats only grows, and a read from after it's over has no part in it.
  claim every last: Passage, horizon: Int {
    if @is_quiet(last, horizon) { (old self).is_quiet(last, horizon) }
  } by {
    quiet_means_stays_are_over(old self, last, horizon)
    quiet_means_stays_are_over(self, last, horizon)
  }

  claim every last: Passage, horizon: Int {
    if (old self).is_quiet(last, horizon) and reading.time.micros() >= horizon {
      @is_quiet(last, horizon) and not (result.merge is some(merge) and merge.into <= last)
    }
  } by {
    quiet_means_stays_are_over(self, last, horizon)
  }

  spec before = self
  var finding = Finding {}
  if @window > 0s {
    own = stay_for(edit @list, reading)
    spec opened = @list
    finding.is_repeat = @list[own].passage != reading
    if take_in(edit @list, own, reading, @window) is some(repeat) {
      finding.merge = Merge { repeat, into: @list[own].passage }
    }

    proof stays_keep_up(before, opened, @list, own, reading, finding)
  }

  @reads = proof_only(with_read(@reads, reading))
  proof finding_is_right(before, self, reading, finding)
  finding
}

// The latest time of a read that could be a duplicate or a repeat of `last` or an earlier passage.
pub fn Stays.last_chance(self, last: Passage) -> Moment {
  claim never panics
  claim terminates
  claim every horizon: Int { @is_quiet(last, horizon) == (result.micros() < horizon) } by {
    quiet_means_stays_are_over(self, last, horizon)
  }

  count = count_up_to(@list, last)
  if count == 0 { last.time } else { max(last.time, @list[count - 1].reach) }
}

// How many stays begin at or before a read.
fn count_up_to(list: [Stay], reading: Passage) -> Size {
  proved require are_in_order(list)
  claim result <= list.size
  claim every i in 0..list.size { (i < result) == (list[i].passage <= reading) }

  list.partition_point(stay => stay.passage <= reading)
}

// Finds the stay that a read is part of, or else begins one.
fn stay_for(edit list: List<Stay>, reading: Passage) -> Size {
  proved require are_in_order(list), has_right_reach(list)
  claim is_opened(old list, list, result, reading) and has_right_reach(list)

  at = count_up_to(list, reading)
  for i in reverse 0..at {
    invariant every j in i..at { not list[j].has(reading) }

    if list[i].reach < reading.time { break }
    if list[i].has(reading) { return i }
  }

  reach = if at > 0 { max(list[at - 1].reach, reading.time) } else { reading.time }
  list.insert(at, Stay { passage: reading, until: reading.time, reach })
  at
}

// Makes a read's stay last for the window after it. If that brings it up to the next stay at its
// gantry, it takes that one in, and returns its passage.
fn take_in(edit list: List<Stay>, own: Size, reading: Passage, window: RepeatWindow) -> Passage? {
  proved require are_in_order(list), has_right_reach(list), own < list.size, list[own].has(reading)
  claim is_taken_in(old list, list, own, reading, window, result) and has_right_reach(list)

  until = reading.time + window
  next = next_stay(list, reading, until) else {
    prolong(edit list, own, until)
    return none
  }

  prolong(edit list, own, list[next].until)
  spec prolonged = list
  repeat = list.remove(next).passage
  proof removal_keeps_reach(prolonged, list, own, next)
  repeat
}

// Finds the next stay at a read's gantry, if it begins by `until`.
fn next_stay(list: [Stay], reading: Passage, until: Moment) -> Size? {
  proved require are_in_order(list)
  claim match result {
    some(at) => at < list.size
      and list[at].follows(reading, until)
      and every i in 0..at { not list[i].follows(reading, until) }
    none => every stay in list { not stay.follows(reading, until) }
  }

  for i in count_up_to(list, reading)..list.size {
    if list[i].passage.time > until { return none }
    if list[i].passage.gantry == reading.gantry { return i }
  }

  none
}

fn prolong(edit list: List<Stay>, at: Size, until: Moment) {
  proved require at < list.size, has_right_reach(list)
  claim list.size == old list.size and has_right_reach(list)
  claim every i, stay in old list {
    list[i].passage == stay.passage
      and list[i].until == if i == at { max(stay.until, until) } else { stay.until }
  }

  spec before = list
  list[at].until = max(list[at].until, until)
  for i in at..list.size {
    invariant every j, stay in before {
      list[j].passage == stay.passage
        and list[j].until == (if j == at { max(stay.until, until) } else { stay.until })
        and list[j].reach == if at <= j < i { max(stay.reach, until) } else { stay.reach }
    }

    if list[i].reach >= until { break }
    list[i].reach = until
  }
}
