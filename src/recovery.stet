// Works through the disc a second at a time, rereading each until its samples are agreed on or its
// retries are spent. Only one second's reads are held at once.
import ./anchor { Anchor, anchor_samples, clear_radius, search_radius }
import ./drive { Drive, Sample, Speed, samples_per_second, sector_samples, top_speed }
import ./fresh { Reader, Reading }
import ./ledger { Doubt, Ledger, Span }
import ./pause { first_after_pause, follows_pause }
import ./placement { is_disputed, is_in_three }
import ./pool { Pool, Quorum, asked_end, margin }
import ./record { Record }

part recovery_state, recovery_resume

// A read begins this many sectors before its anchor's. That's enough wherever it lands, and more
// could take in an earlier repeat of the anchor, which would make the read useless.
const lead_sectors = 1

// Extra sectors that leave room to choose an anchor: before a second that has none, and after each.
const lost_lead_sectors = 4
const overhang_sectors = 6

// Reads reach back this far to their anchor, across silence or damage. Any further, and the anchor
// is given up, which bounds both the window and how often a second is passed over.
pub const max_bridge = 4 * samples_per_second

// A drop within silence or damage leaves no trace, so two reads that drop as many there would agree
// on all that follows. A bridge that's longer than this needs a third read.
const long_bridge = 8 * sector_samples

// Each retry of a second is one step slower, and each second that needs none is one step faster.
const speeds: [Speed; 5] = [top_speed, 8, 4, 2, 1]

// Every read of a second is held until it's done, so the limit is what keeps the window small.
pub type Retries = Int where 1 <= it <= 64

pub type Recovery {
  pub readonly length: Size,
  pub readonly retries: Retries,
  pub readonly reader: Reader,
  pub readonly ledger: Ledger,
  slowness: Size = 0,          // A position in `speeds`.
  context: List<Sample> = [],  // What has gone into the ledger, from the anchor on.
  anchor: Anchor? = none,      // There's none at the start of the disc, or after it's given up.
  // Anchors are chosen from this unbroken run of agreed sound. It may reach a little further than
  // the ledger does, since reads go on past their second.
  known: List<Sample> = [],
  known_start: Int = 0,
}

// What one second adds to the output. A span is given out once its end is known.
pub data Progress { sound: List<Sample>, spans: List<Span> }

pub fn Recovery.start(retries: Retries) -> Recovery {
  claim if succeeds {
    result.is_between_seconds()
      and Drive.length returned result.length
      and result.retries == retries
      and result.ledger.taken_sound.is_empty()
      and result.ledger.taken_spans.is_empty()
  }

  Recovery { length: Drive.length(), retries, reader: Reader.measure(), ledger: Ledger() }
}

// Recovers the next second, or returns none after the last.
pub fn Recovery.next_second(edit self) -> Progress? {
  proved require @is_between_seconds()
  claim if succeeds { @is_between_seconds() }
  claim @length == old @length and @retries == old @retries

  // All that leaves the ledger is handed on, and each call finishes one more second.
  claim if succeeds and result is some(progress) {
    @ledger.taken_sound == old @ledger.taken_sound + progress.sound
      and @ledger.taken_spans == old @ledger.taken_spans + progress.spans
      and @ledger.done
        >= min((old @ledger.done / samples_per_second + 1) * samples_per_second, @length)
      and @ledger.done > old @ledger.done
  }

  // By the end, that comes to the whole disc, and a true list of its doubts.
  claim if succeeds and result is none {
    identical(self, old self)
      and @ledger.taken_sound.size == @length
      and ledger.are_in_order(@ledger.taken_spans, @length)
      and ledger.is_true_account(@ledger.taken_sound, @ledger.taken_spans, @ledger.grounds)
  }

  // Under eight seconds of sound are kept for the next call, and no read is much over six.
  claim if succeeds and result is not none { @context.size + @known.size <= 8 * 44_100 }
  claim before Reader.read(_, _, sectors, _) { sectors <= 6 * 75 + 10 }

  claim Reader.read.calls.size <= old @retries + 2
  claim never uses Drive except [Reader.read]
  claim never uses Ledger.confirm except [Recovery.confirm_next]
  claim before Recovery.start_again(_, _, anchor, _) {
    last Pool.bear_out returned some(borne_out) and anchor == borne_out
  }

  if @ledger.done >= @length { return none }
  @give_up_distant_anchor()
  var pool = Pool(), attempts: Size = 0
  end = min((@ledger.done + 1).round_up(samples_per_second), @length)
  @recover_until(edit pool, edit attempts, end)
  @take_progress()
}

fn Recovery.take_progress(edit self) -> Progress {
  proved require @ledger.done <= @length and @matches_ledger()
  proved require @known_end() <= @ledger.done + overrun
  claim @is_between_seconds() and @ledger.done == old @ledger.done
  claim identical(self, Recovery { ..old self, ledger: @ledger })
  claim @ledger.is_adrift == old @ledger.is_adrift
  claim @ledger.taken_sound == old @ledger.taken_sound + result.sound
  claim @ledger.taken_spans == old @ledger.taken_spans + result.spans

  Progress { sound: @ledger.take_sound(), spans: @ledger.take_spans(@ledger.done == @length) }
}

fn Recovery.give_up_distant_anchor(edit self) {
  proved require @ledger.settled == @ledger.done < @length and @matches_ledger()
  claim @carries_on(old self) and @ledger.done == old @ledger.done
  claim @known_end() == (old self).known_end()
  claim @ledger.done - @context_start() <= max_bridge + samples_per_second

  if not @is_anchor_too_far() { return }
  @anchor = none
  @ledger.lose_position()
  @trim_context()
}

// `attempts` counts the reads that have been made for the second, which the pool holds.
fn Recovery.recover_until(edit self, edit pool: Pool, edit attempts: Size, end: Size) {
  proved require @is_working_on(pool, end) and @ledger.done < end
  claim @is_working_on(pool, end) and @moves_on(old self)
  claim if succeeds { @ledger.done >= end }
  claim before Reader.read(_, _, sectors, _) {
    sectors <= end.ceil_div(sector_samples) - (old self).context_start() / sector_samples + 10
  }

  claim Reader.read.calls.size <= max(old @retries + 2 - old attempts, 0)
  claim Reader.read.calls.size == attempts - old attempts
  claim attempts <= max(old attempts, old @retries + 2)

  while attempts < @retries + 2 {
    invariant @is_working_on(pool, end) and @moves_on(old self) and @ledger.done < end

    is_retry = attempts >= @quorum()
    attempts += 1
    lead = if @is_lost() { lost_lead_sectors } else { lead_sectors }
    reading = @read(@ledger.done - @bridge(), lead, end, is_retry) else continue
    pool.add(reading, @anchor)
    if @is_lost() { @seek_anchor(edit pool, end) }
    if not @is_lost() { @advance(edit pool, end) }

    if @ledger.done >= end {
      if not is_retry { @slowness = max(@slowness - 1, 0) }
      return
    }
  }

  @give_up(edit pool, end)
}

// Reads from `lead` sectors before the position `from` to a little past `end`.
fn Recovery.read(edit self, from: Int, lead: Int, end: Size, is_retry: Bool) -> Reading? {
  if is_retry { @slowness = min(@slowness + 1, speeds.size - 1) }
  first_sector = max(from / sector_samples - lead, 0)
  sectors = end.ceil_div(sector_samples) + overhang_sectors - first_sector
  @reader.read(first_sector, sectors, speeds[@slowness])
}

// Lists what the reads never agreed on, and still confirms whatever lies between those spans.
fn Recovery.give_up(edit self, edit pool: Pool, end: Size) {
  proved require @is_working_on(pool, end) and @ledger.done < end
  claim @is_working_on(pool, end) and @moves_on(old self) and @ledger.done >= end

  if @is_lost() { @seek_anchor_past_damage(edit pool, end) }
  while @ledger.done < end {
    invariant @is_working_on(pool, end) and @moves_on(old self)

    damaged = pool.across_damage(@ledger.done, end) else {
      @guess(pool.best_guess(@ledger.done, end), :unconfirmed)
      return
    }

    @guess(damaged, :unconfirmed)
    @advance(edit pool, end)
  }
}

fn Recovery.is_lost(self) -> Bool { @anchor is none and @ledger.is_adrift }

// The start of the disc serves as the first anchor.
fn Recovery.anchor_position(self) -> Int { @anchor?.position else 0 }

fn Recovery.anchor_end(self) -> Int {
  if @anchor is some(anchor) { anchor.position + anchor_samples } else { 0 }
}

// How far back a read has to begin, to include its anchor.
fn Recovery.bridge(self) -> Int {
  if @is_lost() { 0 } else { max(@ledger.done - @anchor_position(), 0) }
}

// Giving up the anchor leaves a seam, which mustn't fall in the first sound after a silence. So
// it's kept for one more second unless the reads agreed well past this point, and still found no
// other.
fn Recovery.is_anchor_too_far(self) -> Bool {
  is_clear_ahead =
    @known_start + @known.size >= @ledger.done + search_radius + clear_radius + anchor_samples
  @bridge() > if is_clear_ahead { max_bridge } else { max_bridge + samples_per_second }
}

// How many reads have to agree on the next sample. Damage may hide a pause, so it counts as one.
fn Recovery.quorum(self) -> Quorum {
  is_after_pause = first_after_pause(@context, @context.size) is not none
  if @bridge() > long_bridge or is_after_pause or @ledger.ends_unconfirmed() { 3 } else { 2 }
}

// Starts again at the second's first anchor, once two reads hold it. If there's none, rereading
// can't help. The search runs past the second, or sound could fall between this read and the next.
fn Recovery.seek_anchor(edit self, edit pool: Pool, end: Size) {
  proved require @is_working_on(pool, end) and @ledger.done < end and @is_lost()
  claim @is_working_on(pool, end) and @moves_on(old self)

  proposed = pool.first_anchor(@ledger.done, end + search_radius) else {
    @guess(pool.best_guess(@ledger.done, end), :unanchored)
    return
  }

  if pool.bear_out(proposed) is some(anchor) { @start_again(edit pool, anchor, :unanchored) }
}

fn Recovery.seek_anchor_past_damage(edit self, edit pool: Pool, end: Size) {
  proved require @is_working_on(pool, end) and @ledger.done < end and @is_lost()
  claim @is_working_on(pool, end) and @moves_on(old self)

  for from in @ledger.done..end by sector_samples {
    proposed = pool.first_anchor(from, min(from + sector_samples, end)) else continue
    if pool.bear_out(proposed) is some(anchor) {
      @start_again(edit pool, anchor, :unconfirmed)
      @advance(edit pool, end)
      return
    }
  }
}

fn Recovery.start_again(edit self, edit pool: Pool, take anchor: Anchor, doubt: Doubt) {
  proved require doubt != :shifted and @ledger.done <= anchor.position and @matches_ledger()
  proved require @is_lost()
  claim @moves_on(old self) and not @is_lost()
  claim @known_end() <= anchor.position + anchor_samples
  claim every position: Int {
    if (old pool).stops_by(position) { pool.stops_by(position) }
  }

  pool.realign(anchor)
  before = pool.best_guess(@ledger.done, min(anchor.position + anchor_samples, @length))
  @anchor = anchor
  @guess(before, doubt)
}

// Confirms all that the pool agrees on, up to `end`, and moves the anchor along behind.
fn Recovery.advance(edit self, edit pool: Pool, end: Size) {
  proved require @is_working_on(pool, end) and not @is_lost()
  claim @is_working_on(pool, end) and @moves_on(old self) and not @is_lost()
  claim @stands_up_to(pool)

  loop {
    invariant @is_working_on(pool, end) and @moves_on(old self) and not @is_lost()

    @retract_disputed(pool)
    @confirm_until(pool, end)

    earliest = @anchor_position() + 1
    newer = Anchor.last_in(@known, @known_start, earliest)
    @forget_known_before(@ledger.done - 3 * clear_radius)
    anchor = newer else return

    // The anchor may lie past the second. The context starts with it, so it's confirmed first.
    anchor_end = anchor.position + anchor_samples
    @confirm_until(pool, min(anchor_end, @length))
    if @ledger.done < anchor_end { return }

    if @ledger.done < end { pool.realign(anchor) }
    @anchor = anchor
    @trim_context()
  }
}

// Reads that were lined up since may contradict what two others confirmed. They're only known to be
// in place from the anchor on, so that's as far back as they count.
fn Recovery.retract_disputed(edit self, pool: Pool) {
  proved require @ledger.done <= @length and @matches_ledger() and not @is_lost()
  claim @carries_on(old self) and not @is_lost() and @known_end() <= (old self).known_end()
  claim @stands_up_to(pool)

  from = max(@ledger.settled, @anchor_end())
  if from >= @ledger.done { return }
  disputed = from + pool.first_disputed(@context.last_items(@ledger.done - from), from)
  if disputed == @ledger.done { return }

  position = max(disputed - margin, from)
  @ledger.retract(position)
  @context.truncate(@bridge())
  @known_start = min(@known_start, position)
  @known.truncate(position - @known_start)
}

fn Recovery.confirm_until(edit self, pool: Pool, end: Size) {
  proved require @ledger.done <= @length and end <= @length and @matches_ledger() and not @is_lost()
  claim @only_confirms(old self, pool)
  claim if (old self).stands_up_to(pool) { @stands_up_to(pool) }

  while @ledger.done < end and @confirm_next(pool, end) {}
}

// Returns false if the reads don't agree on the next sample.
fn Recovery.confirm_next(edit self, pool: Pool, end: Size) -> Bool {
  proved require @ledger.done < end <= @length and @matches_ledger() and not @is_lost()
  claim @only_confirms(old self, pool)
  claim @context.starts_with(old @context) and @ledger.settled == old @ledger.settled
  claim before Pool.agreement(_, position, _, context, _) {
    position == old @ledger.done and context == old @context
  }

  claim before Ledger.confirm(_, first, second, until) {
    last Pool.agreement returned some(agreed)
      and first == agreed.first
      and second == agreed.second
      and until <= agreed.end
  }

  // Two reads alone never confirm a sample that two others contradict.
  claim every at in (old @context).size..@context.size {
    not is_disputed(pool.aligned, @context[at], @context_start() + at)
  }

  // Two reads alone never go on through a pause, or say where it ends.
  claim every at in (old @context).size..@context.size {
    if follows_pause(@context, at) {
      is_in_three(pool.aligned, @context[at], @context_start() + at)
    }
  }

  from = @ledger.done
  quorum = @quorum()

  // Two reads may only go as far as a short bridge. Then the anchor has to move, or a third agree.
  limit = if quorum == 2 {
    @anchor_position() + long_bridge + 1
  } else {
    end + overhang_sectors * sector_samples
  }

  agreement = pool.agreement(from, limit, @context, quorum) else return false
  agreed = agreement.first.between(from, agreement.end)
  count = if quorum == 2 { @count_until_pause(agreed) } else { agreed.size }
  @ledger.confirm(agreement.first, agreement.second, min(from + count, end))
  @context.extend(agreement.first.between(from, @ledger.done))
  @known.truncate(from - @known_start)
  @known.extend(agreed[..count])
  true
}

// How many of the samples that come next are before the first that follows a pause.
fn Recovery.count_until_pause(self, next: [Sample]) -> Int {
  position = first_after_pause(@context + next, @context.size) else return next.size
  position - @context.size
}

fn Recovery.guess(edit self, samples: [Sample], doubt: Doubt) {
  proved require doubt != :shifted

  @ledger.guess(samples, doubt)
  @context.extend(samples)
  @trim_context()
  @known.clear()
  @known_start = @ledger.done
}

fn Recovery.trim_context(edit self) { @context.remove_range(0, @context.size - @bridge()) }

fn Recovery.forget_known_before(edit self, position: Int) {
  if position <= @known_start { return }
  @known.remove_range(0, position - @known_start)
  @known_start = position
}
