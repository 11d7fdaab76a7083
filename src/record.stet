// A stretch of a recovery, in which any sample's value and doubt can be looked up by its position.
import ./drive { Sample }
import ./ledger { Doubt, Span, lists }

pub type Record {
  pub readonly start: Size,
  pub readonly sound: List<Sample>,
  pub readonly doubts: List<Doubt?>,  // A verified sample has none.
}
  claim @doubts.size == @sound.size

// The samples in `start..end`. Either reads agreed on all of them, or on none.
pub data Run { start: Int, end: Int, is_agreed: Bool }

// Whether reads agreed on the sound, wherever it belongs.
pub fn is_agreed(doubt: Doubt?) -> Bool { doubt is none or doubt == :shifted }

// The sound begins at `start`, and is verified apart from the spans, which may reach outside it.
pub fn Record.new(start: Size, take sound: List<Sample>, spans: [Span] = []) -> Record {
  claim result.start == start and result.sound == old sound
  claim every at in 0..result.sound.size {
    (result.doubts[at] is none) == not any span in spans { span.start <= start + at < span.end }
  }

  var doubts = List.filled<Doubt?>(sound.size, none)
  for span in spans {
    for at in max(span.start - start, 0)..min(span.end - start, sound.size) {
      doubts[at] = span.doubt
    }
  }

  Record { start, sound, doubts }
}

pub fn Record.end(self) -> Int { @start + @sound.size }

pub fn Record.sample_at(self, position: Int) -> Sample { @sound[position - @start] }

pub fn Record.doubt_at(self, position: Int) -> Doubt? { @doubts[position - @start] }

pub spec fn Record.verifies(self, position: Int) -> Bool {
  @start <= position < @start + @doubts.size and @doubts[position - @start] is none
}

pub fn Record.between(self, from: Int, end: Int) -> [Sample] { @sound[from - @start..end - @start] }

pub fn Record.doubts_between(self, from: Int, end: Int) -> [Doubt?] {
  @doubts[from - @start..end - @start]
}

pub fn Record.part(self, from: Size, end: Int) -> Record {
  Record { start: from, sound: @between(from, end), doubts: @doubts_between(from, end) }
}

pub fn Record.has_doubts(self, from: Int, end: Int) -> Bool {
  @doubts_between(from, end).any(doubt => doubt is not none)
}

pub fn Record.first_where(self, from: Int, end: Int, is_wanted: fn(Doubt?) -> Bool) -> Int? {
  from + try @doubts_between(from, end).find_where(is_wanted)
}

pub fn Record.last_where(self, from: Int, end: Int, is_wanted: fn(Doubt?) -> Bool) -> Int? {
  from + try @doubts_between(from, end).find_last_where(is_wanted)
}

// Cuts `from..end` wherever agreed sound begins or ends.
pub fn Record.runs(self, from: Int, end: Int) -> List<Run> {
  var runs = List<Run>(), start = from
  for doubts in @doubts_between(from, end).chunks_by(doubt => is_agreed(doubt)) {
    runs.push(Run { start, end: start + doubts.size, is_agreed: is_agreed(doubts[0]) })
    start += doubts.size
  }

  runs
}

// Where the last of the sound that reads agreed on ends, or the record's start if there's none.
pub fn Record.agreed_end(self) -> Int {
  (@last_where(@start, @end(), doubt => is_agreed(doubt)) else return @start) + 1
}

// Returns the first position at which the two have different agreed sound, or else `agreed_end`.
pub fn Record.parting_from(self, other: Record) -> Int {
  for position in @start..@end() {
    if is_agreed(@doubt_at(position))
        and is_agreed(other.doubt_at(position))
        and @sample_at(position) != other.sample_at(position) {
      return position
    }
  }

  @agreed_end()
}

// Returns false, too, if the record doesn't reach that far.
pub fn Record.is_all(self, doubt: Doubt?, from: Int, end: Int) -> Bool {
  @start <= from and end <= @end() and @doubts_between(from, end).all(other => other == doubt)
}

// Adds the doubts in `from..end` to a list that has those before.
pub fn Record.list_doubts(self, edit spans: List<Span>, from: Size, end: Size) {
  proved require every span in spans { span.start < span.end }
  claim every span in spans { span.start < span.end }
  claim @is_added_to(spans, old spans, from, end)

  for position in from..end {
    if @doubt_at(position) is some(doubt) {
      ledger.list_span(edit spans, position, position + 1, doubt)
    }
  }
}

// The spans list all that `before` does, and the doubts in `from..end`, and nothing else.
pub spec fn Record.is_added_to(self, spans: [Span], before: [Span], from: Int, end: Int) -> Bool {
  every position: Int, doubt: Doubt {
    lists(spans, position, doubt)
      == (lists(before, position, doubt)
        or (from <= position < end and @doubts.get(position - @start) == some(some(doubt))))
  }
}

pub fn Record.set(edit self, position: Int, sample: Sample, doubt: Doubt?) {
  @sound[position - @start] = sample
  @doubts[position - @start] = doubt
}

// Moves on along the recovery: lets go of the samples before `start`, and adds those of `next`.
pub fn Record.slide(edit self, start: Size, next: Record) {
  require @start <= start <= @end() == next.start

  @sound.remove_range(0, start - @start)
  @doubts.remove_range(0, start - @start)
  @start = start
  @sound.extend(next.sound)
  @doubts.extend(next.doubts)
}
