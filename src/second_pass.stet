// Works through an earlier recovery a second at a time, and rereads just those that have doubts.
import ./anchor { Anchor, anchor_samples, clear_radius }
import ./earlier { Earlier }
import ./landmark { Search }
import ./ledger { Doubt, Span }
import ./recognition { Recognition }
import ./record { is_agreed }
import ./recovery { Footing, Progress, Reads, Recovery, Retries, max_bridge, region_samples }
import ./window { Window }

// The window goes back as far as an anchor can lie, and takes in the sound around that.
const history = max_bridge + region_samples + clear_radius

// With no anchor, reading begins this far before a gap. That takes in any `shifted` sound that's
// too short to have one, and keeps the search for one from using up the gap's first samples.
const lost_lead = 2 * clear_radius + anchor_samples

pub type SecondPass {
  earlier: Earlier,
  pub readonly recovery: Recovery,
  window: Window = Window(),
  recognition: Recognition = Recognition(),
  pub readonly done: Size = 0,  // How many samples have been handed on.
  spans: List<Span> = [],       // Between seconds, this has only a span that may yet grow.
  pub readonly newly_verified: Size = 0,
}

pub fn SecondPass.start(take earlier: Earlier, retries: Retries) -> SecondPass {
  SecondPass { earlier, recovery: Recovery.start(retries) }
}

// Returns the next second of the improved recovery, or none after the last. Until then, the disc
// may yet turn out to be another one, so nothing can be kept.
pub fn SecondPass.next_second(edit self) -> Progress? {
  length = @earlier.length
  if @done == length {
    @recognition.insist(edit @recovery)
    return none
  }

  end = min(@done + region_samples, length)

  // Reads go on past their second, so the window has the next one too.
  @window.slide(max(@done - history, 0), @earlier.read_until(min(end + region_samples, length)))
  var reads = Reads(end)
  if @window.earlier.has_doubts(@done, end) { @reread(edit reads) }
  if reads.attempts == 0 {
    @recognition.offer(@window.earlier, @done, end, length)
  } else {
    @recognition.look_in(reads.readings, @window.earlier)
  }

  @take_progress(end)
}

fn SecondPass.take_progress(edit self, end: Size) -> Progress {
  start = replace(edit @done, end)
  @newly_verified += @window.newly_verified(start, end)
  @window.best.list_doubts(edit @spans, start, end)
  may_grow = end < @earlier.length and @spans.last()?.end == end
  kept = @spans.split_off(@spans.size - Int(may_grow))
  Progress { sound: @window.best.between(start, end), spans: replace(edit @spans, kept) }
}

// Goes over the second from each footing that may help. All of them share the same reads.
fn SecondPass.reread(edit self, edit reads: Reads) {
  var stuck: Int = @done
  is_carried = @carry_position(edit reads)
  if is_carried { stuck = @verify(edit reads) }
  if @shifted_footing(edit reads, is_carried) is some(footing) { @shift(edit reads, footing) }

  // Verified sound within the second can give the position back.
  while @next_anchor(reads, none, stuck) is some(anchor) {
    @recovery.resume(:exact(anchor))
    stuck = @verify(edit reads)
  }
}

// Readies the recovery to go into this second from an exact position, if any is within reach.
fn SecondPass.carry_position(edit self, edit reads: Reads) -> Bool {
  nearest = Search { record: @window.best, doubt: none }.last_in(@earliest_anchor(), @done)

  // Starting afresh would mean crossing any damage since the anchor again, so it's only worth it
  // for a later piece. Two searches of the same sound can end up to a piece apart.
  if @recovery.can_carry_on(@done, (nearest?.position else 0) - anchor_samples) { return true }

  if nearest is some(anchor) and @readable_anchor(edit reads, none, anchor) is some(readable) {
    @recovery.resume(:exact(readable))
  } else if @earliest_anchor() <= 0 {
    @recovery.resume(:disc_start)
  } else {
    @recovery.resume(:exact(nearest else return false))  // A slower read may yet hold it.
  }

  true
}

// Returns the last anchor up to `nearest` that can be read now. That takes a read, and if it holds
// none, another that reaches as far back as any may.
fn SecondPass.readable_anchor(
  edit self,
  edit reads: Reads,
  doubt: Doubt?,
  nearest: Anchor,
) -> Anchor? {
  for from in [nearest.position, @earliest_anchor()] {
    _ = @recovery.read_again(edit reads, from)
    search = Search { record: @window.best, doubt, readings: reads.readings, holders: 1 }
    if search.last_in(@earliest_anchor(), nearest.position) is some(anchor) { return anchor }
  }

  none
}

// Returns the first anchor from the position `from` on that has something after it to improve.
fn SecondPass.next_anchor(self, reads: Reads, doubt: Doubt?, from: Int) -> Anchor? {
  last =
    try @window.best.last_where(@done, reads.end, other => other is not none and other != doubt)
  holders = min(reads.readings.size, 2)
  Search { record: @window.best, doubt, readings: reads.readings, holders }.first_in(from, last)
}

// Goes on from an exact position. Returns where the reads last agreed.
fn SecondPass.verify(edit self, edit reads: Reads) -> Int {
  found = @recovery.reread(edit reads)

  // What was found of the next second is checked only if that's to be reread too.
  is_next_doubtful = @window.earlier.has_doubts(reads.end, @window.earlier.end())
  @window.check(found, @done, if is_next_doubtful { found.end() } else { reads.end })
  @window.verify(found, @done)
  found.agreed_end()
}

// Returns what to line reads up by for the second's gaps, if there are any that could be `shifted`.
fn SecondPass.shifted_footing(edit self, edit reads: Reads, is_carried: Bool) -> Footing? {
  gap = try @window.best.first_where(@done, reads.end, doubt => not is_agreed(doubt))
  search = Search { record: @window.best, doubt: :shifted }
  if search.last_in(@earliest_anchor(), gap) is some(nearest) {
    return :shifted(@readable_anchor(edit reads, :shifted, nearest) else nearest)
  }

  if is_carried { :shifted(try @next_anchor(reads, :shifted, gap)) } else { :lost(gap - lost_lead) }
}

// Fills gaps with `shifted` sound. Each stretch of that may be off by a different amount, so
// wherever the reads part from it, they're lined up again by the next.
fn SecondPass.shift(edit self, edit reads: Reads, footing: Footing) {
  @recovery.resume(footing)
  var is_lined_up = footing is :shifted(_)
  loop {
    found = @recovery.reread(edit reads)
    parting = found.parting_from(@window.best)
    next = @next_anchor(reads, :shifted, if is_lined_up { parting } else { found.start })
    @window.shift(found, @done, next?.position else max(parting, reads.end))
    @recovery.resume(:shifted(next else return))
    is_lined_up = true
  }
}

// Reads reach back as far as a first pass's do. That's a second less where the sound ahead is known
// to have no anchor.
fn SecondPass.earliest_anchor(self) -> Int {
  is_clear_ahead = @window.best.doubt_at(@done) == :unanchored
  @done - max_bridge - if is_clear_ahead { 0 } else { region_samples }
}
