// Lets a recovery take up at any point of the disc, and go over a second again from another point
// with the reads that it already has. Only a second pass does either.
part of recovery

// What reads are lined up by, on taking up.
pub type Footing =
  | disc_start
  | exact(Anchor)    // Verified sound.
  | shifted(Anchor)  // Sound whose exact place isn't known, so that all that follows is `shifted`.
  | lost(Size)       // Nothing. Sound from this position on goes where the reads land.

// The reads for the second that ends at `end`. However it's gone over, they share one limit.
pub type Reads {
  pub readonly end: Size,
  pub readonly attempts: Size = 0,
  pub readonly readings: List<Reading> = [],
}
  claim every reading in @readings { asked_end(reading) <= @end + overrun - search_radius }

pub fn Reads.new(end: Size) -> Reads { Reads { end } }

// Whether it has got to `position` exactly, with an anchor that's in reach and not before
// `earliest`.
pub fn Recovery.can_carry_on(self, position: Int, earliest: Int) -> Bool {
  not @ledger.is_adrift
    and @ledger.done >= position
    and @anchor_position() >= earliest
    and not @is_anchor_too_far()
}

pub fn Recovery.resume(edit self, footing: Footing) {
  require match footing {
    :exact(anchor) | :shifted(anchor) => 0 <= anchor.position <= @length - anchor_samples
    :lost(from) => samples_per_second < from <= @length
    :disc_start => true
  }

  claim @is_between_seconds() and @length == old @length and @retries == old @retries
  claim @ledger.is_adrift == (footing is :shifted(_) | :lost(_))

  @anchor = match footing {
    :exact(anchor) | :shifted(anchor) => anchor
    :disc_start | :lost(_) => none
  }

  @context = @anchor?.piece else []
  position = if footing is :lost(from) { from } else { @anchor_end() }
  @ledger = Ledger.starting_at(position, @context, footing is :shifted(_) | :lost(_))
  @known.clear()
  @known_start = position
}

// Returns what the reads give from where the recovery stands to the second's end, or a little past
// it. More are made only if those that it has aren't enough.
pub fn Recovery.finish_second(edit self, edit reads: Reads) -> Record {
  proved require @is_between_seconds()
  require @ledger.done <= reads.end <= @length
  require reads.readings.is_empty() or not @is_lost()
  claim if succeeds { @is_between_seconds() }
  claim @length == old @length and @retries == old @retries and reads.end == old reads.end
  claim Reader.read.calls.size == reads.attempts - old reads.attempts
  claim reads.attempts <= max(old reads.attempts, @retries + 2)

  // The ledger, which has two reads for all that it doesn't list, is what vouches for the result.
  claim if succeeds {
    result.start == old @ledger.done
      and result.sound == @ledger.taken_sound[result.start..]
      and every position in result.start..@ledger.done {
        if result.verifies(position) { @ledger.grounds[position].doubt is none }
      }
  }

  claim never uses Drive except [Reader.read]
  claim never uses Ledger.confirm except [Recovery.confirm_next]
  claim before Recovery.start_again(_, _, anchor, _) {
    last Pool.bear_out returned some(borne_out) and anchor == borne_out
  }

  start = @ledger.done
  var pool = Pool()
  for reading in replace(edit reads.readings, []) { pool.add(reading, @anchor) }
  if not pool.aligned.is_empty() { @advance(edit pool, reads.end) }
  if @ledger.done < reads.end { @recover_until(edit pool, edit reads.attempts, reads.end) }
  reads.readings = pool.into_readings()

  progress = @take_progress()
  Record(start, progress.sound, progress.spans + @ledger.spans)
}

// Adds a read that begins just before `from`. Returns false if no more are allowed.
pub fn Recovery.add_read(edit self, edit reads: Reads, from: Int) -> Bool {
  claim identical(self, Recovery { ..old self, reader: @reader, slowness: @slowness })
  claim if (old self).is_between_seconds() { @is_between_seconds() }
  claim reads.end == old reads.end
  claim before Reader.read(_, _, _, _) { old reads.attempts < old @retries + 2 }
  claim Reader.read.calls.size == reads.attempts - old reads.attempts
  claim reads.attempts <= max(old reads.attempts, @retries + 2)

  if reads.attempts >= @retries + 2 { return false }
  reads.attempts += 1
  if @read(from, lead_sectors, reads.end, is_retry: reads.attempts > 2) is some(reading) {
    reads.readings.push(reading)
  }

  true
}
