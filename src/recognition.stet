// Decides whether the disc is the one that the earlier recovery was made from.
import ./drive { Drive }
import ./fresh { Reader, Reading }
import ./pieces
import ./record { Record }
import ./recovery { Reads, Recovery }
import ./telling

const max_spares = 3

pub type Recognition {
  pub readonly is_recognized: Bool = false,
  // Seconds that weren't reread, and can be if that doesn't settle it. They're in order.
  spares: List<Record> = [],
}
  claim @spares.size <= max_spares

// No read held a telling piece of the earlier recovery.
pub type Unrecognized {}

pub fn Recognition.new() -> Recognition { Recognition {} }

pub fn Recognition.look_in(edit self, readings: [Reading], earlier: Record) {
  claim if @is_recognized and not old @is_recognized {
    any reading in readings { holds_telling_piece(reading, earlier) }
  }

  @is_recognized = @is_recognized or are_from(readings, earlier)
}

spec fn holds_telling_piece(reading: Reading, earlier: Record) -> Bool {
  any position in earlier.start..earlier.end() {
    telling.is_held(earlier, position, reading.samples, reading.asked_start)
  }
}

fn are_from(readings: [Reading], earlier: Record) -> Bool {
  claim if result {
    any reading in readings { holds_telling_piece(reading, earlier) }
  }

  from = readings.map(reading => reading.asked_start).min() else return false
  end = readings.map(reading => reading.asked_start + reading.samples.size).max() else return false
  pieces.find(:recognizing, earlier, from, end, pieces.sounds_of(readings)) is not :nowhere
}

// If the disc is still to be recognized, returns the first telling piece in `start..end`.
pub fn Recognition.piece_to_read(self, earlier: Record, start: Size, end: Int) -> Int? {
  if @is_recognized { none } else { telling.first_in(earlier, start, end) }
}

// Spends one of a second's reads on the piece at `from`. Returns false if the disc has been
// recognized already, or no more reads are allowed.
pub fn Recognition.read_for_piece(
  edit self,
  edit recovery: Recovery,
  edit reads: Reads,
  earlier: Record,
  from: Int,
) -> Bool {
  claim recovery.only_adds_reads(old recovery, reads, old reads)

  if @is_recognized or not recovery.add_read(edit reads, from) { return false }
  @look_in(reads.readings.last_items(1), earlier)
  true
}

// Keeps the first and last seconds that have a telling piece, and the one nearest the disc's
// middle, since one stretch of damage is least likely to cover those.
pub fn Recognition.offer(edit self, earlier: Record, start: Size, end: Size, length: Size) {
  claim @is_recognized == old @is_recognized

  if @is_recognized or telling.first_in(earlier, start, end) is none { return }
  if @spares.size == max_spares {
    is_last_nearer = (@spares[2].start - length / 2).abs() < (@spares[1].start - length / 2).abs()
    _ = @spares.remove(if is_last_nearer { 1 } else { 2 })
  }

  @spares.push(earlier.part(start, end))
}

// Fails unless some read has held the earlier sound, or one of the spare seconds does now.
pub fn Recognition.insist(edit self, edit recovery: Recovery) {
  claim if succeeds { @is_recognized }
  claim if succeeds and not old @is_recognized { is_on_disc returned true }
  claim if old @is_recognized { Reader.read.calls.size == 0 }
  claim Reader.read.calls.size <= 3 * (old recovery.retries + 2)
  claim is_on_disc.calls.size <= 3
  claim never uses Drive except [is_on_disc]

  for at, spare in @spares {
    invariant Reader.read.calls.size <= at * (recovery.retries + 2)

    @is_recognized = @is_recognized or is_on_disc(spare, edit recovery)
  }

  if not @is_recognized { fail Unrecognized {} }
}

fn is_on_disc(spare: Record, edit recovery: Recovery) -> Bool {
  claim Reader.read.calls.size <= old recovery.retries + 2
    and recovery.retries == old recovery.retries
  claim if succeeds and result {
    any Reader.read returned some(reading) { holds_telling_piece(reading, spare) }
  }

  var reads = Reads(spare.end())
  while recovery.add_read(edit reads, spare.start) {
    if are_from(reads.readings.last_items(1), spare) { return true }
  }

  false
}
