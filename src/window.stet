// The few seconds that a second pass is working on, as the earlier recovery has them and as they've
// been improved. Only this module can change them, and never for the worse.
import ./drive { Sample }
import ./ledger { Doubt }
import ./record { Record, is_agreed }
import ./seam

pub type Window { pub readonly earlier: Record, pub readonly best: Record }
  claim @best.start == @earlier.start and @best.sound.size == @earlier.sound.size
  claim every at in 0..@best.sound.size {
    is_no_worse(@best.sound[at], @best.doubts[at], @earlier.sound[at], @earlier.doubts[at])
  }

// A sample is just as it was, unless a listed one has been verified or a worse one is now
// `shifted`.
pub spec fn is_no_worse(sample: Sample, doubt: Doubt?, was: Sample, old_doubt: Doubt?) -> Bool {
  (sample == was and doubt == old_doubt)
    or (old_doubt is not none and doubt is none)
    or ((old_doubt == :unconfirmed or old_doubt == :unanchored) and doubt == :shifted)
}

// The reads agree on something else for a sample that the earlier recovery verified.
pub data Mismatch { position: Int }

pub fn Window.new() -> Window { Window { earlier: Record(0, []), best: Record(0, []) } }

// `next` is the stretch of the earlier recovery that follows the window.
pub fn Window.slide(edit self, start: Size, next: Record) {
  claim @earlier.start == start
  claim @earlier.sound == (old @earlier.sound + next.sound)[start - old @earlier.start..]
  claim @earlier.doubts == (old @earlier.doubts + next.doubts)[start - old @earlier.start..]
  claim @best.sound == (old @best.sound + next.sound)[start - old @best.start..]
  claim @best.doubts == (old @best.doubts + next.doubts)[start - old @best.start..]

  @earlier.slide(start, next)
  @best.slide(start, next)
}

// Fails at the first sample in `from..end` that both have verified, with different values.
pub fn Window.check(self, found: Record, from: Int, end: Int) {
  claim fails == any position in from..end { @is_mismatch(found, position) }
  claim if fails Mismatch { position } {
    @is_mismatch(found, position)
      and every before in from..position { not @is_mismatch(found, before) }
  }

  for position in max(from, found.start)..min(end, found.end()) {
    if found.doubt_at(position) is none
        and @earlier.doubt_at(position) is none
        and found.sample_at(position) != @earlier.sample_at(position) {
      fail Mismatch { position }
    }
  }
}

spec fn Window.is_mismatch(self, found: Record, position: Int) -> Bool {
  found.verifies(position)
    and @earlier.verifies(position)
    and found.sample_at(position) != @earlier.sample_at(position)
}

// Each listed sample from the position `from` on becomes what `found` has verified there, if any.
pub fn Window.verify(edit self, found: Record, from: Int) {
  claim @earlier == old @earlier
  claim every position in @best.start..@best.end() {
    if from <= position
        and found.verifies(position)
        and (old @best).doubt_at(position) is not none {
      @best.verifies(position) and @best.sample_at(position) == found.sample_at(position)
    } else {
      @best.doubt_at(position) == (old @best).doubt_at(position)
        and @best.sample_at(position) == (old @best).sample_at(position)
    }
  }

  for position in max(from, found.start)..found.end() {
    if found.doubt_at(position) is none and @best.doubt_at(position) is not none {
      @best.set(position, found.sample_at(position), none)
    }
  }
}

// Fills the gaps in `from..end` with what `found` has as `shifted`, apart from any seams.
pub fn Window.shift(edit self, found: Record, from: Int, end: Int) {
  claim @earlier == old @earlier
  claim every at in 0..@best.doubts.size {
    (@best.doubts[at] is none) == (old @best.doubts[at] is none)
  }

  for filling in seam.fillings(@best, found) {
    for position in max(from, filling.start)..min(end, filling.end) {
      if found.doubt_at(position) == :shifted and not is_agreed(@best.doubt_at(position)) {
        @best.set(position, found.sample_at(position), :shifted)
      }
    }
  }
}

pub fn Window.newly_verified(self, from: Int, end: Int) -> Int {
  @best.doubts_between(from, end).count(doubt => doubt is none)
    - @earlier.doubts_between(from, end).count(doubt => doubt is none)
}
