// Finds pauses: silence, or sound that repeats every 256 samples or fewer. A drop within one can
// leave no trace, so two reads that drop as many there would agree on all that follows.
import ./drive { Sample }

const max_period = 256

// Pauses of 588 samples have to be found, in reads that have dropped up to 256 of them.
const pause_samples = 588 - 256

// Most sound is passed over quickly. If a few samples don't repeat the sound just before them, no
// pause ends within this many more.
const probe_samples = 8
const probe_reach = pause_samples - max_period - probe_samples + 1

// The samples just before `end` could be a pause of 588, less the 256 that a drop can take from it.
pub spec fn follows_pause(sound: [Sample], end: Int) -> Bool {
  588 - 256 <= end <= sound.size
    and any period in 1..=256 { repeats(sound, end - (588 - 256), end, period) }
}

spec fn repeats(sound: [Sample], from: Int, end: Int, period: Int) -> Bool {
  every at in from + period..end { sound[at] == sound[at - period] }
}

// Returns the first position, from `from` to the sound's very end, that follows a pause.
pub fn first_after_pause(sound: [Sample], from: Size) -> Int? {
  claim if result is some(found) { from <= found and follows_pause(sound, found) }
  claim every end in from..(result else sound.size + 1) { not follows_pause(sound, end) }

  var start = max(from, pause_samples)
  while start <= sound.size {
    invariant every end in from..start { not follows_pause(sound, end) }

    limit = min(start + probe_reach, sound.size + 1)
    if ends_in_repeat(sound[start - probe_samples - max_period..start]) {
      var first = limit
      for period in 1..max_period + 1 { first = first_after_repeats(sound, start, first, period) }
      if first < limit { return first }
    }

    // This step keeps the proof short.
    prove every end in start..limit { not follows_pause(sound, end) }
    start = limit
  }

  none
}

// Whether the probe, which is the last few samples, also occurs earlier.
simd fn ends_in_repeat(sound: [Sample]) -> Bool {
  require sound.size == max_period + probe_samples
  claim result or every period in 1..=max_period { breaks(sound, period) }

  var least = u32.max_value()
  for at in 0..max_period {
    invariant least == 0
      or every period in max_period - at + 1..=max_period { breaks(sound, period) }

    var differing: u32 = 0
    for offset in 0..probe_samples { differing |= sound[at + offset] ^ sound[max_period + offset] }

    least = min(least, differing)
  }

  least == 0
}

// Some sample of the probe differs from the one a period before.
spec fn breaks(sound: [Sample], period: Int) -> Bool {
  any at in max_period..sound.size { sound[at] != sound[at - period] }
}

// Returns the first position in `from..limit` that follows a pause of this period, or else `limit`.
fn first_after_repeats(sound: [Sample], from: Int, limit: Int, period: Int) -> Int {
  proved require pause_samples <= from and limit <= sound.size + 1 and 1 <= period <= max_period
  claim result == limit
    or (from <= result < limit and repeats(sound, result - pause_samples, result, period))
  claim every end in from..result { not repeats(sound, end - pause_samples, end, period) }

  // A sample that differs from the one a period before rules out every stretch that holds both.
  var end = from
  while end < limit {
    later = sound[end - pause_samples + period..end]
    matched = later.common_suffix(sound[..end - period]).size
    if matched == later.size { return end }
    end += later.size - matched
  }

  limit
}
