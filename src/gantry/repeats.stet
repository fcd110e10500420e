// Tells a vehicle's passages from the reads that only repeat them.
import ./roads { Passage }

// How soon after a read another one at the same gantry counts as the same passage.
pub type RepeatWindow = Duration where it >= 0s, "can't be negative"

// The rule for repeats. `reads` is all of a vehicle's reads, in any order. The earlier read may
// itself be a repeat.
pub spec fn is_repeat(reads: [Passage], window: RepeatWindow, reading: Passage) -> Bool {
  any earlier in reads {
    earlier.gantry == reading.gantry
      and 0 < reading.time.micros() - earlier.time.micros() <= window.micros()
  }
}

// The reads with their repeats left out.
pub spec fn passages_among(reads: [Passage], window: RepeatWindow) -> [Passage] {
  opaque

  claim every reading: Passage {
    result.has(reading) == (reads.has(reading) and not is_repeat(reads, window, reading))
  }

  reads.filter(reading => not is_repeat(reads, window, reading))
}
