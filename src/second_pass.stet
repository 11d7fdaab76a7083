// Works through an earlier recovery a second at a time, and rereads just those that have doubts.
import ./anchor { Anchor, anchor_samples, clear_radius }
import ./disc_check { DiscCheck }
import ./drive { Drive, samples_per_second }
import ./earlier { Earlier }
import ./fresh { Reader }
import ./landmark { Search }
import ./ledger { Doubt, Span }
import ./record { is_agreed }
import ./recovery { Footing, Progress, Reads, Recovery, Retries, max_bridge }
import ./window { Window, is_no_worse }

// The window goes back as far as an anchor can lie, and takes in the sound around that.
const history = max_bridge + samples_per_second + clear_radius

// With no anchor, reading begins this far before a gap. That takes in any `shifted` sound that's
// too short to have one, and keeps the search for one from using up the gap's first samples.
const lost_lead = 2 * clear_radius + anchor_samples

pub type SecondPass {
  earlier: Earlier,
  pub readonly recovery: Recovery,
  window: Window = Window(),
  disc_check: DiscCheck = DiscCheck(),
  reads: Reads = Reads(0),      // These are for the second in `done..reads.end`.
  pub readonly done: Size = 0,  // How many samples have been handed on.
  spans: List<Span> = [],       // Between seconds, this has only a span that may yet grow.
  pub readonly newly_verified: Size = 0,
}
  claim every span in @spans { span.start < span.end }
  // Each step of improving a second keeps to that second, and counts its reads against one limit.
  claim every method except [next_second, take_progress] {
    (if succeeds { @recovery.is_between_seconds() and @is_same_second(old self) })
      and Reader.read.calls.size == @reads.attempts - old @reads.attempts
      and @reads.attempts <= max(old @reads.attempts, old @recovery.retries + 2)
  }

pub fn SecondPass.start(take earlier: Earlier, retries: Retries) -> SecondPass {
  claim if succeeds { result.recovery.is_between_seconds() and result.done == 0 }

  SecondPass { earlier, recovery: Recovery.start(retries) }
}

// Returns the next second of the improved recovery, or none after the last. Until then, the disc
// may yet turn out to be another one, so nothing can be kept.
pub fn SecondPass.next_second(edit self) -> Progress? {
  proved require @recovery.is_between_seconds()
  claim if succeeds and result is not none { @recovery.is_between_seconds() }

  // Each sample is handed on no worse than it was, and is listed for just the doubt that it has
  // now.
  claim if succeeds and result is some(progress) {
    @done == min(old @done + 44_100, @earlier.length)
      and progress.sound.size == @done - old @done
      and every position in old @done..@done {
        is_no_worse(
          progress.sound[position - old @done],
          @window.best.doubt_at(position),
          @window.earlier.sample_at(position),
          @window.earlier.doubt_at(position),
        )
      }
  }

  claim if succeeds and result is some(progress) {
    @window.best.is_added_to(progress.spans + @spans, old @spans, old @done, @done)
      and @spans.size <= if @done == @earlier.length { 0 } else { 1 }
  }

  claim if succeeds and result is not none { @window.best.sound.size <= 8 * 44_100 }

  claim if succeeds and result is not none {
    @disc_check.has_sought_old_sound(old @disc_check, @window, old @done, @done, @earlier.length)
  }

  // A second with no doubts gets no read, and any other gets no more than in a first pass.
  claim never uses Drive except [Reader.read]
  claim never uses Window.verify except [SecondPass.verify]
  claim if succeeds and result is not none {
    Reader.read.calls.size
      <= if @window.earlier.has_doubts(old @done, @done) { old @recovery.retries + 2 } else { 0 }
  }

  claim if succeeds and result is none {
    @disc_check.recognition.is_recognized
      and Reader.read.calls.size <= 3 * (old @recovery.retries + 2)
  }

  length = @earlier.length
  if @done == length {
    @disc_check.after_last_second(edit @recovery)
    return none
  }

  end = min(@done + samples_per_second, length)
  @reads = Reads(end)

  // Reads go on past their second, so the window has the next one too.
  @window.slide(max(@done - history, 0), @earlier.read_until(min(end + samples_per_second, length)))
  if @window.earlier.has_doubts(@done, end) { @improve_second() }
  @disc_check.after_second(edit @recovery, edit @reads, @window, @done, length)
  @take_progress(end)
}

// Goes over the second from each footing that may help. All of them share the same reads.
fn SecondPass.improve_second(edit self) {
  proved require @recovery.is_between_seconds()

  // First, verify what can be reached from an exact position before the second.
  is_carried = @carry_position()
  var stuck = if is_carried { @verify() } else { Int(@done) }

  // Then fill the gaps that are left with `shifted` sound.
  if @window.best.first_where(@done, @reads.end, doubt => not is_agreed(doubt)) is some(gap) {
    nearest = @last_anchor(:shifted, gap)
    if nearest is some(anchor) {
      @disc_check.before_reading_from(edit @recovery, edit @reads, @window, @done, anchor.position)
    }

    if @shifted_footing(gap, nearest, is_carried) is some(footing) { @shift(footing) }
  }

  // Last, verified sound within the second can give the position back.
  while @next_anchor(none, stuck) is some(anchor) {
    @recovery.resume(:exact(anchor))
    stuck = @verify()
  }
}

// Readies the recovery to go into this second from an exact position, if any is within reach.
fn SecondPass.carry_position(edit self) -> Bool {
  proved require @recovery.is_between_seconds()

  nearest = @last_anchor(none, @done)

  // Starting afresh would mean crossing any damage since the anchor again, so it's only worth it
  // for a later piece. Two searches of the same sound can end up to a piece apart.
  if @recovery.can_carry_on(@done, (nearest?.position else 0) - anchor_samples) { return true }

  if nearest is some(anchor) and @readable_anchor(none, anchor) is some(readable) {
    @recovery.resume(:exact(readable))
  } else if @earliest_anchor() <= 0 {
    @recovery.resume(:disc_start)
  } else {
    @recovery.resume(:exact(nearest else return false))  // A slower read may yet hold it.
  }

  true
}

// Goes on from an exact position. Returns where the reads last agreed.
fn SecondPass.verify(edit self) -> Int {
  proved require @recovery.is_between_seconds()
  claim before Window.verify(_, taken, _) {
    last Recovery.finish_second returned given
      and given == taken
      and Window.check(found: taken) returned _
  }

  found = @recovery.finish_second(edit @reads)

  // What was found of the next second is checked only if that's to be reread too.
  is_next_doubtful = @window.earlier.has_doubts(@reads.end, @window.earlier.end())
  @window.check(found, @done, if is_next_doubtful { found.end() } else { @reads.end })
  @window.verify(found, @done)
  found.agreed_end()
}

// Returns what to line reads up by for a gap. `nearest` is the last `shifted` anchor before it.
fn SecondPass.shifted_footing(edit self, gap: Int, nearest: Anchor?, is_carried: Bool) -> Footing? {
  proved require @recovery.is_between_seconds()

  if nearest is some(anchor) {
    return :shifted(@readable_anchor(:shifted, anchor) else anchor)
  }

  if is_carried { :shifted(try @next_anchor(:shifted, gap)) } else { :lost(gap - lost_lead) }
}

// Fills gaps with `shifted` sound. Each stretch of that may be off by a different amount, so
// wherever the reads part from it, they're lined up again by the next.
fn SecondPass.shift(edit self, footing: Footing) {
  proved require @recovery.is_between_seconds()

  @recovery.resume(footing)
  var is_lined_up = footing is :shifted(_)
  loop {
    found = @recovery.finish_second(edit @reads)
    parting = found.parting_from(@window.best)
    next = @next_anchor(:shifted, if is_lined_up { parting } else { found.start })
    @window.shift(found, @done, next?.position else max(parting, @reads.end))
    @recovery.resume(:shifted(next else return))
    is_lined_up = true
  }
}

// Hands on the second as it now stands.
fn SecondPass.take_progress(edit self, end: Size) -> Progress {
  claim @window.best.is_added_to(result.spans + @spans, old @spans, old @done, end)
  claim @spans.size <= if end >= @earlier.length { 0 } else { 1 }
  claim result.sound == @window.best.between(old @done, end) and @done == end
  claim identical(@window, old @window) and identical(@recovery, old @recovery)
  claim @earlier.length == old @earlier.length

  start = replace(edit @done, end)
  @newly_verified += @window.newly_verified(start, end)
  @window.best.list_doubts(edit @spans, start, end)
  spans = ledger.take_complete(edit @spans, end, is_finished: end >= @earlier.length)
  Progress { sound: @window.best.between(start, end), spans }
}

// Returns the last anchor that's within reach, up to the position `latest`.
fn SecondPass.last_anchor(self, doubt: Doubt?, latest: Int) -> Anchor? {
  Search { record: @window.best, doubt }.last_in(@earliest_anchor(), latest)
}

// Returns the last anchor up to `nearest` that can be read now. That takes a read, and if it holds
// none, another that reaches as far back as any may.
fn SecondPass.readable_anchor(edit self, doubt: Doubt?, nearest: Anchor) -> Anchor? {
  proved require @recovery.is_between_seconds()

  for from in [nearest.position, @earliest_anchor()] {
    _ = @recovery.add_read(edit @reads, from)
    search = Search { record: @window.best, doubt, readings: @reads.readings, holders: 1 }
    if search.last_in(@earliest_anchor(), nearest.position) is some(anchor) { return anchor }
  }

  none
}

// Returns the first anchor from the position `from` on that has something after it to improve.
fn SecondPass.next_anchor(self, doubt: Doubt?, from: Int) -> Anchor? {
  last =
    try @window.best.last_where(@done, @reads.end, other => other is not none and other != doubt)
  holders = min(@reads.readings.size, 2)
  Search { record: @window.best, doubt, readings: @reads.readings, holders }.first_in(from, last)
}

// Reads reach back as far as a first pass's do. That's a second less where the sound ahead is known
// to have no anchor.
fn SecondPass.earliest_anchor(self) -> Int {
  is_clear_ahead = @window.best.doubt_at(@done) == :unanchored
  @done - max_bridge - if is_clear_ahead { 0 } else { samples_per_second }
}

// What a step leaves alone.
spec fn SecondPass.is_same_second(self, before: SecondPass) -> Bool {
  @done == before.done
    and @spans == before.spans
    and @window.earlier == before.window.earlier
    and @earlier.length == before.earlier.length
    and @recovery.retries == before.recovery.retries
    and @disc_check.awaits_old_sound == before.disc_check.awaits_old_sound
}
