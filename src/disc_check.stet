// Checks, as a second pass goes, that the disc is the one that the earlier recovery was made from.
// Some read has to hold a telling piece of that (recognition.stet), and a `shifted` second may only
// be replaced by the same sound (replacement.stet). Besides these, `Window.check` refuses reads
// that would verify another value for a verified sample.
import ./drive { samples_per_second }
import ./fresh { Reading }
import ./recognition { Recognition }
import ./recovery { Reads, Recovery }
import ./replacement { OtherSound, lacks_old_sound }
import ./window { Window }

pub type DiscCheck {
  pub readonly recognition: Recognition = Recognition(),
  // The last second has been replaced, and its old sound has yet to be found on the disc.
  pub readonly awaits_old_sound: Bool = false,
}

pub fn DiscCheck.new() -> DiscCheck { DiscCheck {} }

// For when a second is about to be read from the position `from` on. That may use up its retries,
// and leave out its only speech. So if it has had no read yet, one goes to what lies before there.
pub fn DiscCheck.before_reading_from(
  edit self,
  edit recovery: Recovery,
  edit reads: Reads,
  window: Window,
  start: Size,
  from: Int,
) {
  claim recovery.only_adds_reads(old recovery, reads, old reads)
  claim @awaits_old_sound == old @awaits_old_sound

  if reads.attempts > 0 { return }
  piece = @recognition.piece_to_read(window.earlier, start, from) else return
  _ = @recognition.read_for_piece(edit recovery, edit reads, window.earlier, piece)
}

// For when the second that begins at `start` is as good as it will get, whether or not it was read.
pub fn DiscCheck.after_second(
  edit self,
  edit recovery: Recovery,
  edit reads: Reads,
  window: Window,
  start: Size,
  length: Size,
) {
  claim recovery.only_adds_reads(old recovery, reads, old reads)
  claim if old reads.attempts == 0 { reads.attempts == 0 }
  claim if succeeds {
    @has_sought_old_sound(old self, window, start, reads.end, length)
  }

  end = reads.end
  if reads.attempts == 0 {
    @recognition.offer(window.earlier, start, end, length)
  } else {
    @recognition.look_in(reads.readings, window.earlier)
    if @recognition.piece_to_read(window.earlier, start, end) is some(piece) {
      while @recognition.read_for_piece(edit recovery, edit reads, window.earlier, piece) {}
    }
  }

  @check_replacements(reads.readings, window, start, end, length)
}

// Fails unless the disc has been recognized, or is now.
pub fn DiscCheck.after_last_second(edit self, edit recovery: Recovery) {
  @recognition.insist(edit recovery)
}

// A second's sound may truly lie just inside the next, so that one's reads get their turn too.
fn DiscCheck.check_replacements(
  edit self,
  readings: [Reading],
  window: Window,
  start: Size,
  end: Size,
  length: Size,
) {
  last = start - samples_per_second
  if @awaits_old_sound and lacks_old_sound(window, readings, last, start) {
    fail OtherSound { start: last }
  }

  @awaits_old_sound = lacks_old_sound(window, readings, start, end)
  if @awaits_old_sound and end >= length { fail OtherSound { start } }
}

// No `shifted` second is replaced without its sound being found, by the end of the next one.
pub spec fn DiscCheck.has_sought_old_sound(
  self,
  before: DiscCheck,
  window: Window,
  start: Int,
  end: Int,
  length: Int,
) -> Bool {
  ((@awaits_old_sound and end < length)
      or lacks_old_sound(window: window, start: start, end: end) returned false)
    and (not before.awaits_old_sound
      or lacks_old_sound(window: window, start: start - 44_100, end: start) returned false)
}
