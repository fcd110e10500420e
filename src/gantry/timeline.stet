// All of one vehicle's passages, in order, and what has been issued for them.
import ./roads { Passage }

pub type Timeline { pub readonly passages: List<Passage> = [] }
  // Each passage is there once.
  claim every i in 0..@passages.size {
    every j in 0..i { @passages[j] < @passages[i] }
  }

pub fn Timeline.new() -> Timeline {
  claim result.passages.is_empty()

  Timeline {}
}

// Where a passage is, or where it would go.
fn Timeline.position(self, passage: Passage) -> Size {
  claim result <= @passages.size
  claim every i in 0..@passages.size { (i < result) == (@passages[i] < passage) }

  @passages.partition_point(known => known < passage)
}

// Adds a passage and returns its position, or returns none for a duplicate.
pub fn Timeline.add(edit self, passage: Passage) -> Size? {
  claim (result is none) == (old @passages).has(passage)
  claim if result is none { identical(self, old self) }
  claim every other: Passage {
    @passages.has(other) == (other == passage or (old @passages).has(other))
  }

  at = @position(passage)
  if @passages.get(at) is some(known) and known == passage { return none }
  @passages.insert(at, passage)
  at
}

// Timelines that were given the same passages have them in the same order, however they arrived.
pub proof fn arrival_order_is_forgotten(a: Timeline, b: Timeline) {
  require every passage: Passage { a.passages.has(passage) == b.passages.has(passage) }
  claim a.passages == b.passages

  same_members_sorted(a.passages, b.passages, (x, y) => x < y)
}
