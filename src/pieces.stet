// Looks for the pieces of a recovery in other sound, each within 588 samples of its place.
import ./anchor { Found, anchor_samples, find_near, search_radius }
import ./drive { Sample }
import ./fresh { Reading }
import ./record { Record, is_agreed }
import ./telling

// There are three reasons to look, and answers depend on each difference between them.
//
// - `needs_telling`: Only a telling piece says which disc this is. A join is between two readings
//   of the same disc, so any distinct piece will place it, however quiet.
// - `step`, from a piece that wasn't found to the next that's tried: To miss the only readable
//   piece of a replaced second would refuse the right disc, so every piece is tried. The other
//   searches run far more often, and go a whole piece at a time. A miss there leaves a seam, or
//   leaves the disc to be recognized by another read.
// - `counts_repeats`, or whether a piece counts if it's found twice: A join needs one offset. A
//   read that repeats a piece which the recovery doesn't is no sign of the same disc. But hum
//   that's distinct around its `shifted` place may not be around its true one, and may still be
//   replaced.
pub table Purpose | needs_telling: Bool | step: Size     | counts_repeats: Bool {
  joining         | false               | anchor_samples | false
  recognizing     | true                | anchor_samples | false
  replacing       | true                | 1              | true
}

// Sound to look in, and the position at which it's taken to begin.
pub data Sound { samples: [Sample], start: Int }

// Each read is taken to have landed where it was asked to.
pub fn sounds_of(readings: [Reading]) -> List<Sound> {
  readings.map(reading => Sound { samples: reading.samples, start: reading.asked_start })
}

// Finds the first of the record's pieces in `from..end` that one of the sounds holds. `:once` says
// how much later than the record that sound has it.
//
// Quiet sound is slow to search for a telling piece, so that's done once for all the sounds.
pub fn find(purpose: Purpose, record: Record, from: Int, end: Int, sounds: [Sound]) -> Found {
  claim if purpose != :joining and result is not :nowhere {
    any position in from..=end - 32 {
      any sound in sounds {
        telling.is_held(record, position, sound.samples, sound.start)
      }
    }
  }

  var next = from
  while first_piece(purpose, record, next, end) is some(position) {
    invariant next >= from

    piece = record.between(position, position + anchor_samples)
    for sound in sounds {
      expected = position - sound.start
      found = find_near(piece, sound.samples, expected, search_radius)
      if found is :nowhere or (found is :repeatedly and not purpose.counts_repeats) { continue }
      prove if purpose.needs_telling {
        telling.is_held(record, position, sound.samples, sound.start)
      }

      return if found is :once(at) { :once(at - expected) } else { found }
    }

    next = position + purpose.step
  }

  :nowhere
}

fn first_piece(purpose: Purpose, record: Record, from: Int, end: Int) -> Int? {
  if purpose.needs_telling {
    telling.first_in(record, from, end)
  } else {
    first_distinct(record, from, end)
  }
}

// Returns the position of a piece in `from..end` that's verified or `shifted`, and doesn't repeat
// nearby. It's the first that's met in going through repeating sound a whole piece at a time.
fn first_distinct(record: Record, from: Int, end: Int) -> Int? {
  var position = max(from, record.start)
  while position + anchor_samples <= min(end, record.end()) {
    doubt = record.doubt_at(position)
    if not is_agreed(doubt) or not record.is_all(doubt, position, position + anchor_samples) {
      position += 1
      continue
    }

    piece = record.between(position, position + anchor_samples)
    if find_near(piece, record.sound, position - record.start, search_radius) is :once(_) {
      return position
    }

    position += anchor_samples
  }

  none
}
