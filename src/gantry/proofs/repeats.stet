// Lemmas that the stays are the passages that the rule for repeats asks for.
part of repeats

spec fn with_read(reads: [Passage], reading: Passage) -> [Passage] {
  claim every other: Passage { result.has(other) == (other == reading or reads.has(other)) }

  if reads.has(reading) { reads } else { reads + [reading] }
}

// Whether the stays are sorted, and those at one gantry don't overlap.
spec fn are_in_order(list: [Stay]) -> Bool {
  every i, stay in list {
    stay.passage.time <= stay.until and every j in 0..i {
      list[j].passage < stay.passage and not list[j].has(stay.passage)
    }
  }
}

spec fn has_right_reach(list: [Stay]) -> Bool {
  opaque
  every i, stay in list {
    (every j in 0..=i { list[j].until <= stay.reach and list[j].reach <= stay.reach })
      and any j in 0..=i { list[j].until == stay.reach }
  }
}

// Whether each stay begins with a read, and a read at any later time in it would be a repeat.
spec fn are_real(list: [Stay], reads: [Passage], window: RepeatWindow) -> Bool {
  are_in_order(list) and every stay in list {
    reads.has(stay.passage) and every new: Passage {
      if stay.has(new) and new != stay.passage { is_repeat(reads, window, new) }
    }
  }
}

// Whether each read is in a stay, which lasts for the window after it.
spec fn are_complete(list: [Stay], reads: [Passage], window: RepeatWindow) -> Bool {
  every reading in reads {
    any stay in list { stay.has(reading) and reading.time + window <= stay.until }
  }
}

// Whether a stay begins at a read's gantry, after the read and by `until`.
spec fn Stay.follows(self, reading: Passage, until: Moment) -> Bool {
  @passage.gantry == reading.gantry and reading.time < @passage.time <= until
}

// Whether the stay at `own` has a read, and is either one from before or begins with that read.
spec fn is_opened(before: [Stay], after: [Stay], own: Int, reading: Passage) -> Bool {
  0 <= own < after.size
    and after[own].has(reading)
    and are_in_order(after)
    and if any stay in before { stay.has(reading) } {
      after == before
    } else {
      after[own].passage == reading
        and after[own].until == reading.time
        and (every stay in before { after.has(stay) })
        and every i, stay in after { i == own or before.has(stay) }
    }
}

spec fn has_stay(list: [Stay], passage: Passage, until: Moment) -> Bool {
  any stay in list { stay.passage == passage and stay.until == until }
}

// Whether the stay at `own` has grown as a read calls for, and the others are as they were, apart
// from the one that began with `repeat`.
spec fn is_taken_in(
  before: [Stay],
  after: [Stay],
  own: Int,
  reading: Passage,
  window: RepeatWindow,
  repeat: Passage?,
) -> Bool {
  if not (0 <= own < before.size and own < after.size) { return false }
  until = reading.time + window
  is_grown = match repeat {
    some(passage) => any stay in before {
      stay.passage == passage and stay.follows(reading, until) and stay.until == after[own].until
    }
    none => after[own].until == max(before[own].until, until)
  }

  is_grown
    and are_in_order(after)
    and after[own].passage == before[own].passage
    and after[own].until >= before[own].until
    and (every i, stay in before {
      i == own or repeat == stay.passage or has_stay(after, stay.passage, stay.until)
    })
    and every i, stay in after {
      repeat != stay.passage and (i == own or has_stay(before, stay.passage, stay.until))
    }
}

proof fn removal_keeps_reach(before: [Stay], after: [Stay], own: Int, gone: Int) {
  require has_right_reach(before), 0 <= own < gone < before.size
  require before[own].until >= before[gone].until, after == before.without(gone)
  claim has_right_reach(after)
}

// A read is a repeat exactly if it's in a stay that it doesn't begin.
proof fn repeats_are_in_stays(stays: Stays) {
  require stays.window > 0s
  claim every new: Passage {
    is_repeat(stays.reads, stays.window, new)
      == any stay in stays.list { stay.has(new) and new != stay.passage }
  }

  claim every passage: Passage {
    stays.passages().has(passage) == any stay in stays.list { stay.passage == passage }
  }

  claim every stay in stays.list {
    every new: Passage {
      if stay.has(new) { is_part_of(stays.passages(), new, stay.passage) }
    }
  }

  claim every stay in stays.list { stay.passage.time + stays.window <= stay.until }
}

proof fn quiet_means_stays_are_over(stays: Stays, last: Passage, horizon: Int) {
  claim stays.is_quiet(last, horizon)
    == (last.time.micros() < horizon
      and every stay in stays.list { stay.passage > last or stay.until.micros() < horizon })

  if stays.window > 0s {
    if stays.is_quiet(last, horizon) {
      prove every stay in stays.list { stay.passage > last or stay.until.micros() < horizon } by {
        latest = Passage { time: stay.until, gantry: stay.passage.gantry }
        prove stay.has(latest) and is_part_of(stays.passages(), latest, stay.passage)
      }
    }
  }
}

// What `add` does to the list, in terms of the stays before and after.
spec fn is_updated(before: [Stay], after: [Stay], reading: Passage, finding: Finding) -> Bool {
  keeps_passages = every passage: Passage {
    (any stay in after { stay.passage == passage })
      == (((any stay in before { stay.passage == passage })
          or (passage == reading and not finding.is_repeat))
        and not (finding.merge is some(merge) and merge.repeat == passage))
  }

  merges_rightly = if finding.merge is some(merge) {
    merge.into < merge.repeat
      and (any stay in before { stay.passage == merge.repeat })
      and any stay in after {
        stay.passage == merge.into and stay.has(reading) and stay.has(merge.repeat)
      }
  } else {
    true
  }

  keeps_passages
    and merges_rightly
    and finding.is_repeat == (any stay in before { stay.has(reading) and stay.passage != reading })
}

proof fn stays_keep_up(
  before: Stays,
  opened: [Stay],
  list: [Stay],
  own: Int,
  reading: Passage,
  finding: Finding,
) {
  spec window = before.window
  spec reads = with_read(before.reads, reading)

  require window > 0s, is_opened(before.list, opened, own, reading)
  require is_taken_in(opened, list, own, reading, window, finding.merge?.repeat)
  require finding.is_repeat == (opened[own].passage != reading)
  require if finding.merge is some(merge) { merge.into == list[own].passage }

  claim are_real(list, reads, window)
  claim are_complete(list, reads, window)
  claim is_updated(before.list, list, reading, finding)
  claim every earlier in before.list {
    any stay in list {
      stay.passage <= earlier.passage and stay.until >= earlier.until
    }
  }

  claim every i, stay in list { i == own or has_stay(before.list, stay.passage, stay.until) }
  claim list[own].passage == reading
    or any stay in before.list { stay.passage == list[own].passage and stay.has(reading) }

  repeats_are_in_stays(before)

  prove reads.has(reading)
  prove list[own].has(reading) and reading.time + window <= list[own].until
  prove every earlier in before.list {
    any stay in list { stay.has(earlier.passage) and stay.until >= earlier.until }
  }
}

proof fn finding_is_right(before: Stays, after: Stays, reading: Passage, finding: Finding) {
  require after.window == before.window, after.reads == with_read(before.reads, reading)
  require if before.window == 0s {
    not finding.is_repeat and finding.merge is none
  } else {
    is_updated(before.list, after.list, reading, finding)
  }

  claim finding.explains(before, after, reading)

  if before.window > 0s {
    repeats_are_in_stays(before)
    repeats_are_in_stays(after)
  }
}

// Each read is part of a passage, and no new passage can come between the two.
pub proof fn read_keeps_its_passage(stays: Stays, reading: Passage) {
  require stays.reads.has(reading) or is_repeat(stays.reads, stays.window, reading)
  claim any passage in stays.passages() { is_part_of(stays.passages(), reading, passage) }
  claim every passage: Passage, new: Passage {
    if is_part_of(stays.passages(), reading, passage)
        and new.gantry == reading.gantry
        and passage.time < new.time <= reading.time {
      is_repeat(stays.reads, stays.window, new)
    }
  }

  if stays.window > 0s { repeats_are_in_stays(stays) } else { prove stays.passages().has(reading) }
}

// What's quiet stays so as the horizon moves on, and so is all before it.
pub proof fn quiet_lasts(reads: [Passage], window: RepeatWindow, last: Passage, horizon: Int) {
  require is_quiet(reads, window, last, horizon)
  claim last.time.micros() < horizon
  claim every earlier: Passage, later: Int {
    if earlier <= last and horizon <= later { is_quiet(reads, window, earlier, later) }
  }
}

// The rule takes no notice of order or of duplicates.
pub proof fn only_members_matter(a: [Passage], b: [Passage], window: RepeatWindow) {
  require every reading: Passage { a.has(reading) == b.has(reading) }
  claim every passage: Passage {
    passages_among(a, window).has(passage) == passages_among(b, window).has(passage)
  }
}

// ## Restoring

// Every read that a stay allows for, from the time `from` on.
spec fn Stay.reads_from(self, from: Moment, window: RepeatWindow) -> [Passage] {
  claim every reading: Passage {
    result.has(reading)
      == (reading.gantry == @passage.gantry
        and from <= reading.time
        and reading.time + window <= @until)
  }

  decreases @until.micros() - from.micros()

  if from + window > @until { return [] }
  first = Passage { time: from, gantry: @passage.gantry }
  if from >= @until { [first] } else { [first] + @reads_from(from + 1us, window) }
}

spec fn reads_behind(list: [Stay], window: RepeatWindow) -> [Passage] {
  claim every reading: Passage {
    result.has(reading)
      == any stay in list { stay.has(reading) and reading.time + window <= stay.until }
  }

  last = list.last() else return []
  reads_behind(list[..list.size - 1], window) + last.reads_from(last.passage.time, window)
}

proof fn reads_make_their_stays(list: [Stay], window: RepeatWindow) {
  spec reads = reads_behind(list, window)

  require window > 0s, are_in_order(list)
  require every stay in list { stay.passage.time + window <= stay.until }

  claim are_real(list, reads, window) and are_complete(list, reads, window)

  prove every stay in list {
    every new: Passage {
      if stay.has(new) and new != stay.passage { is_repeat(reads, window, new) }
    }
  } by {
    earlier = Passage { time: max(stay.passage.time, new.time - window), gantry: new.gantry }
    prove stay.has(earlier) and earlier.time + window <= stay.until
    prove reads.has(earlier)
  }
}
