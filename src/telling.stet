// The pieces of a recovery that can tell its disc from another. Being distinct isn't enough: quiet
// or clipped sound has so few values that unrelated discs share pieces of it by chance.
import ./anchor { anchor_samples, occurs_at, occurs_only_at, search_radius }
import ./drive { Sample }
import ./record { Record, is_agreed }

const min_values = 16

// The 32 samples from `position` are all verified or all `shifted`, don't repeat nearby, and have
// at least 16 different values.
pub spec fn is_at(record: Record, position: Int) -> Bool {
  at = position - record.start
  0 <= at <= record.sound.size - 32
    and is_agreed(record.doubts[at])
    and (every other in at..at + 32 { record.doubts[other] == record.doubts[at] })
    and occurs_only_at(record.sound[at..at + 32], record.sound, at, at, search_radius)
    and values_in(record.sound[at..at + 32]) >= 16
}

spec fn values_in(piece: [Sample]) -> Int {
  last = piece.last() else return 0
  others = piece[..piece.size - 1]
  values_in(others) + if others.has(last) { 0 } else { 1 }
}

// Other sound, which begins at `start`, has a telling piece of the record within 588 samples of its
// place.
pub spec fn is_held(record: Record, position: Int, sound: [Sample], start: Int) -> Bool {
  is_at(record, position) and any at in position - start - 588..=position - start + 588 {
    occurs_at(record.sound[position - record.start..position - record.start + 32], sound, at)
  }
}

// Returns the position of the first telling piece that lies in `from..end`.
pub fn first_in(record: Record, from: Int, end: Int) -> Int? {
  claim if result is some(found) { from <= found <= end - 32 and is_at(record, found) }

  limit = min(end, record.end())
  var position = max(from, record.start)
  while position + anchor_samples <= limit {
    invariant position >= max(from, record.start)

    skipped = ruled_out(record, position)
    if skipped == 0 { return position }
    position += skipped
  }

  none
}

// Returns 0 if the piece at `position` is telling, or else how many from there on can't be.
fn ruled_out(record: Record, position: Int) -> Size {
  claim if result == 0 { is_at(record, position) }

  doubt = record.doubt_at(position)
  if not is_agreed(doubt) or not record.is_all(doubt, position, position + anchor_samples) {
    return 1
  }

  // Moving on by a sample brings in at most one more value.
  values = count_values(record.between(position, position + anchor_samples))
  if values < min_values { return min_values - values }
  count_repeating(record.sound, position - record.start)
}

fn count_values(piece: [Sample]) -> Int {
  claim result == values_in(piece)

  var count = 0
  for at, sample in piece {
    if not piece[..at].has(sample) { count += 1 }
  }

  count
}

// Returns how many pieces in a row, from `at`, come again at some one distance nearby.
fn count_repeating(sound: [Sample], at: Size) -> Size {
  require at + anchor_samples <= sound.size
  claim if result == 0 {
    occurs_only_at(sound[at..at + 32], sound, at, at, search_radius)
  }

  for other in max(at - search_radius, 0)..min(at + search_radius + 1, sound.size) {
    if other == at or sound[other] != sound[at] { continue }
    matched = sound[at..].common_prefix(sound[other..]).size
    if matched >= anchor_samples { return matched - anchor_samples + 1 }
  }

  0
}
