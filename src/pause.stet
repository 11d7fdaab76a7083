// Finds pauses: silence, or sound that repeats every 256 samples or fewer. A drop within one can
// leave no trace, so two reads that drop as many there would agree on all that follows.
import ./drive { Sample }

// The samples just before `end` could be a pause of 588, less the 256 that a drop can take from it.
pub spec fn follows_pause(sound: [Sample], end: Int) -> Bool {
  588 - 256 <= end <= sound.size and any period in 1..=256 {
    repeats(sound, end - (588 - 256), end, period)
  }
}

spec fn repeats(sound: [Sample], from: Int, end: Int, period: Int) -> Bool {
  every at in from + period..end { sound[at] == sound[at - period] }
}
