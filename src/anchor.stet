// Lines a read up with sound that's already known, by finding a short piece of it in the read.
import ./drive { Sample }

pub const anchor_samples = 32

// How far from its expected place a piece is looked for. This allows for the jitter of two reads,
// and a little more for dropped samples.
pub const search_radius = 588

// An anchor doesn't occur again within this distance. It's twice the search radius, so that a
// search can't find a look-alike in a read where the real piece was spoiled.
pub const clear_radius = 2 * search_radius

// A piece of sound that doesn't repeat nearby. Only `Anchor.at` can make one.
pub type Anchor { pub readonly position: Int, pub readonly piece: List<Sample> }
  claim @piece.size == anchor_samples

pub spec fn occurs_at(piece: [Sample], sound: [Sample], at: Int) -> Bool {
  0 <= at and at + piece.size <= sound.size and sound[at..at + piece.size] == piece
}

// The piece is at `at`, and nowhere else within `radius` of `around`.
pub spec fn occurs_only_at(
  piece: [Sample],
  sound: [Sample],
  at: Int,
  around: Int,
  radius: Int,
) -> Bool {
  around - radius <= at <= around + radius
    and occurs_at(piece, sound, at)
    and every other in around - radius..=around + radius {
      if occurs_at(piece, sound, other) { other == at }
    }
}

// All the sound within `clear_radius` of the anchor is known, and doesn't repeat it.
pub spec fn Anchor.is_in(self, sound: [Sample], start: Int) -> Bool {
  at = @position - start
  clear_radius <= at <= sound.size - anchor_samples - clear_radius
    and occurs_only_at(@piece, sound, at, at, clear_radius)
}

// The read has the anchor where it would if it began at `start`, and nowhere else that the real one
// could be. Landing moves that a little either way, and drops bring it any distance earlier.
pub spec fn Anchor.allows_only(self, start: Int, samples: [Sample], asked_start: Int) -> Bool {
  asked_start - search_radius <= start <= asked_start + search_radius
    and occurs_at(@piece, samples, @position - start)
    and every at in 0..=@position - asked_start + search_radius {
      if occurs_at(@piece, samples, at) { at == @position - start }
    }
}

// Makes an anchor of the piece at `position`, unless it repeats nearby or too little around it is
// known to tell. `sound` begins at the position `start`.
pub fn Anchor.at(sound: [Sample], start: Int, position: Int) -> Anchor? {
  claim if result is some(anchor) { anchor.position == position and anchor.is_in(sound, start) }

  at = position - start
  if at < clear_radius or at + anchor_samples + clear_radius > sound.size { return none }
  piece = sound[at..at + anchor_samples]
  if find_near(piece, sound, at, clear_radius) is not :once(_) { return none }
  Anchor { position, piece }
}

// Returns the first anchor in `sound` that's in `from..end`.
pub fn Anchor.first_in(sound: [Sample], start: Int, from: Int, end: Int) -> Anchor? {
  claim if result is some(anchor) { from <= anchor.position < end and anchor.is_in(sound, start) }

  for position in from..end by anchor_samples {
    if Anchor.at(sound, start, position) is some(anchor) { return anchor }
  }

  none
}

// Returns the last anchor in `sound` that's at `earliest` or later.
pub fn Anchor.last_in(sound: [Sample], start: Int, earliest: Int) -> Anchor? {
  claim if result is some(anchor) { earliest <= anchor.position and anchor.is_in(sound, start) }

  var position = start + sound.size - anchor_samples - clear_radius
  while position >= max(earliest, start + clear_radius) {
    if Anchor.at(sound, start, position) is some(anchor) { return anchor }
    position -= anchor_samples
  }

  none
}

// Returns the position at which a read really begins, given the one that it was asked for.
pub fn Anchor.align(self, samples: [Sample], asked_start: Int) -> Int? {
  claim if result is some(start) { @allows_only(start, samples, asked_start) }

  :once(at) = find_near(@piece, samples, @position - asked_start, search_radius) else return none

  // Drops add up without limit, so if the piece comes earlier too, this may be a later repeat.
  if find_near(@piece, samples, 0, at) is not :once(_) { return none }
  @position - at
}

pub type Found = nowhere | once(Int) | repeatedly

// Looks for `piece` within `radius` of `expected`.
//
// A rolling checksum, the sum of the samples under the piece, rules most places out in one step.
// The samples decide wherever it matches, so a collision only costs time.
pub fn find_near(piece: [Sample], sound: [Sample], expected: Int, radius: Size) -> Found {
  require piece.size == anchor_samples
  claim if result is :once(found) { expected - radius <= found <= expected + radius }
  claim match result {
    :nowhere => every at in expected - radius..=expected + radius {
      not occurs_at(piece, sound, at)
    }
    :once(found) => every at in expected - radius..=expected + radius {
      occurs_at(piece, sound, at) == (at == found)
    }
    :repeatedly => any at in expected - radius..=expected + radius {
      occurs_at(piece, sound, at) and any other in expected - radius..=expected + radius {
        other != at and occurs_at(piece, sound, other)
      }
    }
  }

  first = max(expected - radius, 0)
  last = min(expected + radius, sound.size - anchor_samples)
  if first > last { return :nowhere }

  wanted = checksum(piece)
  var rolling = checksum(sound[first..first + anchor_samples - 1])
  var found: Int? = none
  for at in first..last + 1 {
    invariant rolling == sound[at..at + anchor_samples - 1].sum()
    invariant if found is some(earlier) { first <= earlier < at }
    invariant every done in first..at { occurs_at(piece, sound, done) == (found == done) }

    rolling += sound[at + anchor_samples - 1]
    if rolling == wanted and sound[at..at + anchor_samples] == piece {
      if found is some(earlier) {
        prove occurs_at(piece, sound, earlier) and occurs_at(piece, sound, at)
        return :repeatedly
      }

      found = at
    }

    rolling -= sound[at]
  }

  if found is some(at) { :once(at) } else { :nowhere }
}

fn checksum(samples: [Sample]) -> Int {
  claim result == samples.sum()

  samples.sum(sample => Int(sample))
}
