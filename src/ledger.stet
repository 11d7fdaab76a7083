// The record of what has been recovered. A sample gets in by one of two ways: two reads agree on
// it, or it's listed as doubtful.
import ./drive { Sample }
import ./fresh { Reading }

pub type Doubt =
  | unconfirmed  // The reads that were allowed didn't agree.
  | unanchored   // Silence or repeating sound, too long for any read to reach across.
  | shifted      // Two reads agree on the sound, but its exact place on the disc isn't known.

// The samples in `start..end` of the recovered sound.
pub data Span { start: Size, end: Size, doubt: Doubt }

// A read, and the position in the recovered sound at which its first sample belongs.
pub data Aligned { reading: Reading, start: Int }

pub fn Aligned.from(self, position: Int) -> [Sample] { @reading.samples[position - @start..] }

pub fn Aligned.between(self, from: Int, end: Int) -> [Sample] {
  @reading.samples[from - @start..end - @start]
}

// Returns false, too, if the read doesn't reach that far.
pub fn Aligned.holds(self, piece: [Sample], position: Int) -> Bool {
  @reading.samples.slice(position - @start, position - @start + piece.size) == piece
}

pub type Ledger {
  pub readonly done: Size = 0,  // How many samples have been recovered.
  // Once the exact position has been lost, nothing on the disc can give it back.
  pub readonly is_adrift: Bool = false,
  // These two hold only what hasn't been taken out yet.
  sound: List<Sample> = [],
  spans: List<Span> = [],
}
  // The spans are in order, and none is empty or overlaps another.
  claim every span in @spans { span.start < span.end <= @done }
  claim every at in 1..@spans.size { @spans[at - 1].end <= @spans[at].start }

pub fn Ledger.new() -> Ledger { Ledger {} }

spec fn lists(spans: [Span], position: Int, doubt: Doubt) -> Bool {
  any span in spans { span.start <= position < span.end and span.doubt == doubt }
}

// Adds the samples on which the two reads agree, up to the position `end` at most.
pub fn Ledger.confirm(edit self, first: Aligned, second: Aligned, end: Int) {
  proved require first.reading.serial != second.reading.serial
  claim @done >= old @done and @is_adrift == old @is_adrift
  claim @sound == old @sound + first.between(old @done, @done)
  claim @sound == old @sound + second.between(old @done, @done)
  claim every position: Int, doubt: Doubt {
    lists(@spans, position, doubt)
      == (lists(old @spans, position, doubt)
        or (@is_adrift and doubt == :shifted and old @done <= position < @done))
  }

  agreed = first.from(@done).first_items(end - @done).common_prefix(second.from(@done))
  if @is_adrift { list_span(edit @spans, @done, @done + agreed.size, :shifted) }
  @sound.extend(agreed)
  @done += agreed.size
}

// Adds samples that are only the best that we have.
pub fn Ledger.guess(edit self, samples: [Sample], reason: Doubt) {
  claim @sound == old @sound + samples and @done == old @done + samples.size
  claim @is_adrift == old @is_adrift
  claim every position: Int, doubt: Doubt {
    lists(@spans, position, doubt)
      == (lists(old @spans, position, doubt) or (doubt == reason and old @done <= position < @done))
  }

  list_span(edit @spans, @done, @done + samples.size, reason)
  @sound.extend(samples)
  @done += samples.size
}

pub fn Ledger.lose_position(edit self) {
  claim identical(self, Ledger { ..old self, is_adrift: true })

  @is_adrift = true
}

fn list_span(edit spans: List<Span>, start: Size, end: Size, doubt: Doubt) {
  if start == end { return }
  if edit spans.last() is some(last) and last.end == start and last.doubt == doubt {
    last.end = end
  } else {
    spans.push(Span { start, end, doubt })
  }
}

pub fn Ledger.take_sound(edit self) -> List<Sample> {
  claim result == old @sound and identical(self, Ledger { ..old self, sound: [] })

  replace(edit @sound, [])
}

// Takes out the spans, apart from one that may yet grow.
pub fn Ledger.take_spans(edit self, is_finished: Bool) -> List<Span> {
  claim result + @spans == old @spans and identical(self, Ledger { ..old self, spans: @spans })
  claim @spans.size <= if is_finished { 0 } else { 1 }

  may_grow = not is_finished and @spans.last()?.end == @done
  kept = @spans.split_off(@spans.size - Int(may_grow))
  replace(edit @spans, kept)
}
