// The record of what has been recovered. A sample gets in by one of two ways: two reads agree on
// it, or it's listed as doubtful.
import ./drive { Sample }
import ./fresh { Reading }

pub type Doubt =
  | unconfirmed  // The reads that were allowed didn't agree.
  | unanchored   // Silence or repeating sound, too long for any read to reach across.
  | shifted      // Two reads agree on the sound, but its exact place on the disc isn't known.

// The samples in `start..end` of the recovered sound.
pub data Span { start: Size, end: Size, doubt: Doubt }

// A read, and the position in the recovered sound at which its first sample belongs.
pub data Aligned { reading: Reading, start: Int }

pub fn Aligned.from(self, position: Int) -> [Sample] { @reading.samples[position - @start..] }

pub fn Aligned.between(self, from: Int, end: Int) -> [Sample] {
  @reading.samples[from - @start..end - @start]
}

// Returns none if the read doesn't reach that far.
pub fn Aligned.sample_at(self, position: Int) -> Sample? { @reading.samples.get(position - @start) }

// Returns false, too, if the read doesn't reach that far.
pub fn Aligned.holds(self, piece: [Sample], position: Int) -> Bool {
  @reading.samples.slice(position - @start, position - @start + piece.size) == piece
}

pub type Ledger {
  pub readonly done: Size = 0,  // How many samples have been recovered.
  // The samples from here on were all confirmed, and are still held, so they can be retracted.
  pub readonly settled: Size = 0,
  // Once the exact position has been lost, nothing on the disc can give it back.
  pub readonly is_adrift: Bool = false,
  // These two hold only what hasn't been taken out yet.
  pub readonly sound: List<Sample> = [],
  pub readonly spans: List<Span> = [],
  // These are for proofs alone, and take no memory: all that has been taken out, and how each
  // sample got in.
  pub readonly taken_sound: ProofOnly<List<Sample>> = proof_only([]),
  pub readonly taken_spans: ProofOnly<List<Span>> = proof_only([]),
  pub readonly grounds: ProofOnly<List<Ground>> = proof_only([]),
}
  claim @taken_sound.size + @sound.size == @done
  claim @taken_sound.size <= @settled <= @done
  claim every span in @taken_spans { span.end <= @settled }
  claim are_in_order(@taken_spans + @spans, @done)
  claim is_true_account(@taken_sound + @sound, @taken_spans + @spans, @grounds)

// The reads that agreed on a sample, if any did, and the reason to doubt it, if there's one.
pub data Ground { witnesses: (Aligned, Aligned)?, doubt: Doubt? }

// The spans are in order, and none is empty, overlaps another or runs past the end.
pub spec fn are_in_order(spans: [Span], length: Int) -> Bool {
  (every span in spans { span.start < span.end <= length })
    and every at in 1..spans.size { spans[at - 1].end <= spans[at].start }
}

// Each sample is listed exactly if there's a reason to doubt it, and with that reason. One that
// isn't listed, or is only `shifted`, is in two separate reads.
pub spec fn is_true_account(sound: [Sample], spans: [Span], grounds: [Ground]) -> Bool {
  grounds.size == sound.size
    and (every position in 0..sound.size {
      every doubt: Doubt {
        lists(spans, position, doubt) == (grounds[position].doubt == doubt)
      }
    })
    and every position in 0..sound.size { bears_out(grounds[position], sound[position], position) }
}

spec fn bears_out(ground: Ground, sample: Sample, position: Int) -> Bool {
  if ground.witnesses is some((first, second)) {
    first.reading.serial != second.reading.serial
      and first.reading.samples.get(position - first.start) == sample
      and second.reading.samples.get(position - second.start) == sample
      and (ground.doubt is none or ground.doubt == :shifted)
  } else {
    ground.doubt == :unconfirmed or ground.doubt == :unanchored
  }
}

pub fn Ledger.new() -> Ledger { Ledger {} }

// A ledger that begins partway through the disc, and vouches for nothing before that. `known` is
// the sound that leads up to `position`.
pub fn Ledger.starting_at(position: Size, known: [Sample], is_adrift: Bool) -> Ledger {
  require known.size <= position
  claim result.done == result.settled == position and result.is_adrift == is_adrift
  claim result.sound.is_empty() and result.spans.is_empty()
  claim result.taken_sound[position - known.size..] == known

  Ledger {
    done: position,
    settled: position,
    is_adrift,
    taken_sound: proof_only(range_list(0, position - known.size).map(_ => u32(0)) + known),
    taken_spans: proof_only(
      if position == 0 { [] } else { [Span { start: 0, end: position, doubt: :unconfirmed }] }
    ),
    grounds: proof_only(
      range_list(0, position).map(_ => Ground { witnesses: none, doubt: :unconfirmed })
    ),
  }
}

pub spec fn lists(spans: [Span], position: Int, doubt: Doubt) -> Bool {
  any span in spans { span.start <= position < span.end and span.doubt == doubt }
}

// Adds the samples on which the two reads agree, up to the position `end` at most.
pub fn Ledger.confirm(edit self, first: Aligned, second: Aligned, end: Int) {
  proved require first.reading.serial != second.reading.serial
  claim old @done <= @done <= end and @is_adrift == old @is_adrift and @settled == old @settled
  claim @sound == old @sound + first.between(old @done, @done)
  claim @sound == old @sound + second.between(old @done, @done)
  claim if @done < end and first.reading.samples.get(@done - first.start) is some(next) {
    second.reading.samples.get(@done - second.start) != next
  }

  claim every position: Int, doubt: Doubt {
    lists(@spans, position, doubt)
      == (lists(old @spans, position, doubt)
        or (@is_adrift and doubt == :shifted and old @done <= position < @done))
  }

  agreed = first.from(@done).first_items(end - @done).common_prefix(second.from(@done))
  if @is_adrift { list_span(edit @spans, @done, @done + agreed.size, :shifted) }
  @grounds = proof_only(
    @grounds + range_list(0, agreed.size).map(_ => Ground {
      witnesses: (first, second),
      doubt: if @is_adrift { :shifted } else { none },
    })
  )
  @sound.extend(agreed)
  @done += agreed.size
}

// Adds samples that are only the best that we have.
pub fn Ledger.guess(edit self, samples: [Sample], reason: Doubt) {
  proved require reason != :shifted
  claim @sound == old @sound + samples and @done == old @done + samples.size
  claim @is_adrift == old @is_adrift
  claim every position: Int, doubt: Doubt {
    lists(@spans, position, doubt)
      == (lists(old @spans, position, doubt) or (doubt == reason and old @done <= position < @done))
  }

  list_span(edit @spans, @done, @done + samples.size, reason)
  @grounds = proof_only(@grounds + samples.map(_ => Ground { witnesses: none, doubt: reason }))
  @sound.extend(samples)
  @done += samples.size
  @settled = @done
}

// Takes back the confirmed samples from `position` on.
pub fn Ledger.retract(edit self, position: Size) {
  proved require @settled <= position <= @done
  claim @done == position and @sound == (old @sound)[..position - @taken_sound.size]
  claim @is_adrift == old @is_adrift and @settled == old @settled

  @spans.retain(span => span.start < position)
  if edit @spans.last() is some(last) { last.end = min(last.end, position) }
  @grounds = proof_only(@grounds[..position])
  @sound.truncate(@sound.size - (@done - position))
  @done = position
}

// Whether the last sample is listed as `unconfirmed`.
pub fn Ledger.ends_unconfirmed(self) -> Bool {
  @spans.last() is some(last) and last.end == @done and last.doubt == :unconfirmed
}

pub fn Ledger.lose_position(edit self) {
  claim identical(self, Ledger { ..old self, is_adrift: true })

  @is_adrift = true
}

pub fn list_span(edit spans: List<Span>, start: Size, end: Size, doubt: Doubt) {
  if start == end { return }
  if edit spans.last() is some(last) and last.end == start and last.doubt == doubt {
    last.end = end
  } else {
    spans.push(Span { start, end, doubt })
  }
}

pub fn Ledger.take_sound(edit self) -> List<Sample> {
  claim result == old @sound
    and identical(self, Ledger { ..old self, settled: @done, sound: [], taken_sound: @taken_sound })
  claim @taken_sound == old @taken_sound + result

  @taken_sound = proof_only(@taken_sound + @sound)
  @settled = @done
  replace(edit @sound, [])
}

// Takes out the spans, apart from one that may yet grow.
pub fn Ledger.take_spans(edit self, is_finished: Bool) -> List<Span> {
  claim result + @spans == old @spans and identical(self, Ledger {
    ..old self,
    settled: @done,
    spans: @spans,
    taken_spans: @taken_spans,
  })

  claim @taken_spans == old @taken_spans + result
  claim @spans.size <= if is_finished { 0 } else { 1 }

  taken = take_complete(edit @spans, @done, is_finished)
  @taken_spans = proof_only(@taken_spans + taken)
  @settled = @done
  taken
}

// Takes out all of a list that has got as far as the position `done`, apart from a span that ends
// there, which may yet grow unless the list is finished.
pub fn take_complete(edit spans: List<Span>, done: Size, is_finished: Bool) -> List<Span> {
  may_grow = not is_finished and spans.last()?.end == done
  kept = spans.split_off(spans.size - Int(may_grow))
  replace(edit spans, kept)
}
