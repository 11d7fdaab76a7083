// The pieces of a recovery that can tell its disc from another. Being distinct isn't enough: quiet
// or clipped sound has so few values that unrelated discs share pieces of it by chance.
import ./anchor { anchor_samples, occurs_at, occurs_only_at, search_radius }
import ./drive { Sample }
import ./record { Record, is_agreed }

// The 32 samples from `position` are all verified or all `shifted`, don't repeat nearby, and have
// at least 16 different values.
pub spec fn is_at(record: Record, position: Int) -> Bool {
  at = position - record.start
  0 <= at <= record.sound.size - 32
    and is_agreed(record.doubts[at])
    and (every other in at..at + 32 { record.doubts[other] == record.doubts[at] })
    and occurs_only_at(record.sound[at..at + 32], record.sound, at, at, search_radius)
    and Set.of(record.sound[at..at + 32]).size >= 16
}

// Other sound, which begins at `start`, has a telling piece of the record within 588 samples of its
// place.
pub spec fn is_held(record: Record, position: Int, sound: [Sample], start: Int) -> Bool {
  is_at(record, position) and any at in position - start - 588..=position - start + 588 {
    occurs_at(record.sound[position - record.start..position - record.start + 32], sound, at)
  }
}
