// What may show that a read is in its place. These are the terms of the pool's claims, and none of
// them is ever run.
import ./anchor { Anchor, anchor_samples, clear_radius, occurs_at, search_radius }
import ./drive { Sample }
import ./fresh { Reading }
import ./ledger { Aligned }

// The anchor allows the read just this one alignment, or else it began at the start of the disc.
pub spec fn is_anchored(reading: Reading, start: Int, anchor: Anchor?) -> Bool {
  if anchor is some(known) {
    known.allows_only(start, reading.samples, reading.asked_start)
  } else {
    reading.asked_start == 0 and start == 0
  }
}

// The sound around the anchor doesn't repeat it, and is all in some read other than `serial`.
pub spec fn is_borne_out(anchor: Anchor, around: [Sample], serial: Int, reads: [Reading]) -> Bool {
  anchor.is_in(around, anchor.position - clear_radius) and any other in reads {
    other.serial != serial
      and any at in 0..other.samples.size { occurs_at(around, other.samples, at) }
  }
}

pub spec fn has_at(holder: Aligned, piece: [Sample], position: Int) -> Bool {
  occurs_at(piece, holder.reading.samples, position - holder.start)
}

pub spec fn given_by(holder: Aligned, position: Int) -> Sample? {
  holder.reading.samples.get(position - holder.start)
}

// Three separate reads have the sample at `position`.
pub spec fn is_in_three(reads: [Aligned], sample: Sample, position: Int) -> Bool {
  any first in reads {
    given_by(first, position) == sample and any second in reads {
      given_by(second, position) == sample
        and second.reading.serial != first.reading.serial
        and any third in reads {
          given_by(third, position) == sample
            and third.reading.serial != first.reading.serial
            and third.reading.serial != second.reading.serial
        }
    }
  }
}

// Two or more reads have something else at `position`, and no three have the sample.
pub spec fn is_disputed(reads: [Aligned], sample: Sample, position: Int) -> Bool {
  reads.count(holder => given_by(holder, position) is some(other) and other != sample) >= 2
    and not is_in_three(reads, sample, position)
}

// No read has the piece in two places within reach of `position`.
pub spec fn is_distinct(reads: [Aligned], piece: [Sample], position: Int) -> Bool {
  every holder in reads { not has_twice(holder, piece, position) }
}

pub spec fn has_twice(holder: Aligned, piece: [Sample], position: Int) -> Bool {
  any one in position - search_radius..=position + search_radius {
    has_at(holder, piece, one)
      and any other in position - search_radius..=position + search_radius {
        other != one and has_at(holder, piece, other)
      }
  }
}

// The piece is distinct, `quorum` reads have it at `position`, and none has it a little later.
pub spec fn is_surely_at(reads: [Aligned], piece: [Sample], position: Int, quorum: Int) -> Bool {
  is_distinct(reads, piece, position)
    and reads.count(holder => has_at(holder, piece, position)) >= quorum
    and every holder in reads {
      every later in position + 1..=position + search_radius { not has_at(holder, piece, later) }
    }
}

// The read has all of the context, or else all of it from a distinct piece on.
pub spec fn follows(reads: [Aligned], holder: Aligned, position: Int, context: [Sample]) -> Bool {
  has_at(holder, context, position - context.size) or any at in 0..=context.size - anchor_samples {
    follows_from(reads, holder, position - context.size + at, context[at..])
  }
}

spec fn follows_from(reads: [Aligned], holder: Aligned, from: Int, rest: [Sample]) -> Bool {
  rest.size >= anchor_samples
    and has_at(holder, rest, from)
    and is_distinct(reads, rest[..anchor_samples], from)
}
