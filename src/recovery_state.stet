// What holds of a Recovery at each stage. These are the terms of its claims, and none is ever run.
part of recovery

// A failure leaves a second half done, so nothing may carry on after one.
pub spec fn Recovery.is_between_seconds(self) -> Bool {
  @ledger.done <= @length
    and @ledger.sound.is_empty()
    and @ledger.spans.size <= if @ledger.done == @length { 0 } else { 1 }
    and @matches_ledger()
    and @known_end() <= @ledger.done + overrun
}

// The context is the recovered sound from the anchor on, and anchors come only from agreed sound.
spec fn Recovery.matches_ledger(self) -> Bool {
  opaque

  record = @ledger.taken_sound + @ledger.sound
  done = @ledger.done
  0 <= @context_start()
    and (@context_start() <= done or done == @length)
    and (if @is_lost() { @ledger.settled > samples_per_second })
    and @context == record[min(@context_start(), done)..]
    and 0 <= @known_start <= done <= @known_end()
    and @known[..done - @known_start] == record[@known_start..]
    and every position in @known_start..done { @ledger.grounds[position].witnesses is not none }
}

// With no anchor, it's the start of the disc, unless the position has been lost.
spec fn Recovery.context_start(self) -> Int {
  if @anchor is some(anchor) {
    anchor.position
  } else if @ledger.is_adrift {
    @ledger.done
  } else {
    0
  }
}

// Within a second, the ledger keeps what's settled, and never grows past the end of the disc.
spec fn Recovery.carries_on(self, before: Recovery) -> Bool {
  @length == before.length
    and @retries == before.retries
    and before.ledger.settled <= @ledger.settled
    and @ledger.done <= @length
    and @ledger.taken_sound == before.ledger.taken_sound
    and @ledger.taken_spans == before.ledger.taken_spans
    and before.context_start() <= @context_start()
    and min(before.known_start, before.ledger.settled) <= @known_start
    and @matches_ledger()
}

// If the ledger has moved, the known sound from well before what was settled has been let go.
spec fn Recovery.moves_on(self, before: Recovery) -> Bool {
  @carries_on(before)
    and (@ledger.done == before.ledger.done
      or @known_start >= before.ledger.settled - 3 * clear_radius)
}

// The anchor stays, and the known sound grows no further than the pool's reads go.
spec fn Recovery.only_confirms(self, before: Recovery, pool: Pool) -> Bool {
  @carries_on(before)
    and before.ledger.done <= @ledger.done
    and @anchor == before.anchor
    and @ledger.is_adrift == before.ledger.is_adrift
    and every position: Int {
      if pool.stops_by(position) {
        @known_end() <= max(before.known_end(), position + search_radius)
      }
    }
}

// How far past its second a read can reach, wherever it lands.
const overrun = (overhang_sectors + 1) * sector_samples + search_radius

// Neither the reads nor the known sound run far past the second that ends at `end`.
spec fn Recovery.is_working_on(self, pool: Pool, end: Int) -> Bool {
  @ledger.done <= @length
    and end <= @length
    and @matches_ledger()
    and (if @is_lost() { pool.aligned.is_empty() })
    and pool.stops_by(end + overrun - search_radius)
    and @known_end() <= end + overrun
}

spec fn Recovery.known_end(self) -> Int { @known_start + @known.size }

// The pool disputes nothing that this second has confirmed since the anchor, or since its last
// guess. It takes four reads to dispute a sample: two for it, and two against.
spec fn Recovery.stands_up_to(self, pool: Pool) -> Bool {
  pool.aligned.size < 4 or every position in max(@ledger.settled, @anchor_end())..@ledger.done {
    not is_disputed(pool.aligned, @context[position - @context_start()], position)
  }
}

// It stands where it did, and has made only such reads as `reads` counts and its retries allow.
pub spec fn Recovery.only_adds_reads(self, before: Recovery, reads: Reads, had: Reads) -> Bool {
  identical(self, Recovery { ..before, reader: @reader, slowness: @slowness })
    and (if before.is_between_seconds() { @is_between_seconds() })
    and reads.end == had.end
    and Reader.read.calls.size == reads.attempts - had.attempts
    and reads.attempts <= max(had.attempts, @retries + 2)
}
