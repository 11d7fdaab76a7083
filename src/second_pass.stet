// Works through an earlier recovery a second at a time, and rereads just those that have doubts.
import ./anchor { clear_radius }
import ./earlier { Earlier }
import ./landmark
import ./ledger { Span }
import ./recognition { Recognition }
import ./recovery { Footing, Progress, Reads, Recovery, Retries, max_bridge, region_samples }
import ./window { Window }

// The window goes back as far as an anchor can lie, and takes in the sound around that.
const history = max_bridge + region_samples + clear_radius

pub type SecondPass {
  earlier: Earlier,
  pub readonly recovery: Recovery,
  window: Window = Window(),
  recognition: Recognition = Recognition(),
  pub readonly done: Size = 0,  // How many samples have been handed on.
  spans: List<Span> = [],       // Between seconds, this has only a span that may yet grow.
  pub readonly newly_verified: Size = 0,
}

pub fn SecondPass.start(take earlier: Earlier, retries: Retries) -> SecondPass {
  SecondPass { earlier, recovery: Recovery.start(retries) }
}

// Returns the next second of the improved recovery, or none after the last. Until then, the disc
// may yet turn out to be another one, so nothing can be kept.
pub fn SecondPass.next_second(edit self) -> Progress? {
  length = @earlier.length
  if @done == length {
    @recognition.insist(edit @recovery)
    return none
  }

  end = min(@done + region_samples, length)

  // Reads go on past their second, so the window has the next one too.
  @window.slide(max(@done - history, 0), @earlier.read_until(min(end + region_samples, length)))
  var reads = Reads(end)
  if @window.earlier.has_doubts(@done, end) { @verify(edit reads) }
  if reads.attempts == 0 {
    @recognition.offer(@window.earlier, @done, end, length)
  } else {
    @recognition.look_in(reads.readings, @window.earlier)
  }

  @take_progress(end)
}

fn SecondPass.take_progress(edit self, end: Size) -> Progress {
  start = replace(edit @done, end)
  @newly_verified += @window.newly_verified(start, end)
  @window.best.list_doubts(edit @spans, start, end)
  may_grow = end < @earlier.length and @spans.last()?.end == end
  kept = @spans.split_off(@spans.size - Int(may_grow))
  Progress { sound: @window.best.between(start, end), spans: replace(edit @spans, kept) }
}

// Rereads the second, if the exact position can be carried to it.
fn SecondPass.verify(edit self, edit reads: Reads) {
  anchor = landmark.last_anchor(@window.best, none, @earliest_anchor(), @done)
  if not @recovery.can_carry_on(@done, anchor?.position else 0) {
    if anchor is none and @earliest_anchor() > 0 { return }
    @recovery.resume(if anchor is some(known) { :exact(known) } else { :disc_start })
  }

  found = @recovery.reread(edit reads)

  // What was found of the next second counts only if that's to be reread too.
  ahead = @window.earlier.end()
  @window.check(
    found,
    @done,
    if @window.earlier.has_doubts(reads.end, ahead) { ahead } else { reads.end },
  )
  @window.verify(found, @done)
}

// Reads reach back as far as a first pass's do. That's a second less where the sound ahead is known
// to have no anchor.
fn SecondPass.earliest_anchor(self) -> Int {
  is_clear_ahead = @window.best.doubt_at(@done) == :unanchored
  @done - max_bridge - if is_clear_ahead { 0 } else { region_samples }
}
