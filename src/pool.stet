// The reads of one second, and what they agree on.
import ./anchor { Anchor, Found, anchor_samples, clear_radius, find_near, search_radius }
import ./drive { Sample }
import ./fresh { Reading }
import ./ledger { Aligned }
import ./placement {
  follows, given_by, has_at, has_twice, is_anchored, is_borne_out, is_disputed, is_distinct,
  is_in_three, is_surely_at,
}

// Two misreadings can begin alike by chance, so the last few samples of an agreement don't count.
pub const margin = 8

const resume_step = 8  // The far side of a hole is looked for at every so many samples.

// How many separate reads have to agree.
pub type Quorum = Int where 2 <= it <= 3

const quorum_after_damage: Quorum = 3  // Damage may hide a pause.

pub type Pool {
  pub readonly aligned: List<Aligned> = [],  // The newest is last.
  unaligned: List<Reading> = [],
}
  claim every holder in @aligned { holder.start <= holder.reading.asked_start + search_radius }

pub spec fn Pool.size(self) -> Int { @aligned.size + @unaligned.size }

// No read was asked to go past `position`.
pub spec fn Pool.stops_by(self, position: Int) -> Bool {
  (every holder in @aligned { asked_end(holder.reading) <= position })
    and every reading in @unaligned { asked_end(reading) <= position }
}

pub spec fn asked_end(reading: Reading) -> Int { reading.asked_start + reading.samples.size }

// Two separate reads that hold the same samples, as far as the position `end`.
pub type Agreement {
  pub readonly first: read Aligned,
  pub readonly second: read Aligned,
  pub readonly end: Int,
}
  claim @first.reading.serial != @second.reading.serial

// Both reads reach from `from` to the agreement's end, and have the same samples there.
spec fn both_hold(agreed: Agreement, from: Int) -> Bool {
  start = agreed.first.start
  samples = agreed.first.reading.samples
  start <= from < agreed.end <= start + samples.size
    and has_at(agreed.second, samples[from - start..agreed.end - start], from)
}

spec fn three_hold(reads: [Aligned], agreed: Agreement, from: Int) -> Bool {
  every at in from..agreed.end {
    given_by(agreed.first, at) is some(sample) and is_in_three(reads, sample, at)
  }
}

spec fn is_undisputed(reads: [Aligned], agreed: Agreement, from: Int) -> Bool {
  every at in from..agreed.end {
    given_by(agreed.first, at) is some(sample) and not is_disputed(reads, sample, at)
  }
}

pub fn Pool.new() -> Pool { Pool {} }

pub fn Pool.add(edit self, take reading: Reading, anchor: Anchor?) {
  claim @size() == (old self).size() + 1
  claim every position: Int {
    if (old self).stops_by(position) and asked_end(reading) <= position { @stops_by(position) }
  }

  claim if anchor is none and reading.asked_start > 0 { @aligned == old @aligned }
  claim every holder in @aligned {
    (old @aligned).has(holder) or is_anchored(holder.reading, holder.start, anchor)
  }

  if start_of(reading, anchor) is some(start) {
    @aligned.push(Aligned { reading, start })
  } else {
    @unaligned.push(reading)
  }
}

// Gives the reads back, oldest first, so that they can be lined up in another way.
pub fn Pool.into_readings(take self) -> List<Reading> {
  claim every position: Int {
    if (old self).stops_by(position) {
      every reading in result { asked_end(reading) <= position }
    }
  }

  var readings = take @unaligned
  for holder in take @aligned { readings.push(holder.reading) }
  readings.sort_by(reading => reading.serial)
  readings
}

fn start_of(reading: Reading, anchor: Anchor?) -> Int? {
  claim if result is some(start) { is_anchored(reading, start, anchor) }

  if anchor is some(known) { return known.align(reading.samples, reading.asked_start) }
  if reading.asked_start == 0 { 0 } else { none }  // Only such a read is sure to land exactly.
}

// Lines the reads up again, which brings back those that dropped samples before this anchor.
pub fn Pool.realign(edit self, anchor: Anchor) {
  claim @size() == (old self).size()
  claim every position: Int {
    if (old self).stops_by(position) { @stops_by(position) }
  }

  claim every holder in @aligned {
    (old @aligned).has(holder) or is_anchored(holder.reading, holder.start, anchor)
  }

  for edit each_read in @aligned {
    if each_read.holds(anchor.piece, anchor.position) { continue }  // This saves a long search.
    if start_of(each_read.reading, anchor) is some(start) { each_read.start = start }
  }

  for reading in replace(edit @unaligned, []) { @add(reading, anchor) }
  @aligned.sort_by(each_read => each_read.reading.serial)
}

// Finds the longest stretch from `position` to at most `limit` that `quorum` reads agree on.
// `context` is what has been recovered from the anchor up to `position`.
pub fn Pool.agreement(
  self,
  position: Int,
  limit: Int,
  context: [Sample],
  quorum: Quorum,
) -> Agreement? {
  from self
  claim if result is some(agreed) {
    both_hold(agreed, position)
      and agreed.end <= limit
      and @aligned.has(agreed.first)
      and @aligned.has(agreed.second)
  }

  claim if result is some(agreed) and quorum == 3 { three_hold(@aligned, agreed, position) }
  claim if result is some(agreed) { is_undisputed(@aligned, agreed, position) }

  // Silence or repeating sound is never all that shows the two reads to be in place.
  claim if result is some(agreed) {
    (follows(@aligned, agreed.first, position, context)
        and follows(@aligned, agreed.second, position, context))
      or any at in position..=agreed.end - anchor_samples {
        is_surely_at(@aligned, agreed.first.between(at, at + anchor_samples), at, quorum)
      }
  }

  // The context usually ends in a distinct piece, which saves looking for one for each read.
  recent = context.last_items(anchor_samples)
  rejoined = @indexes_where(candidate => candidate.holds(recent, position - recent.size))
  if recent.size == anchor_samples and @is_distinct(recent, position - anchor_samples) {
    return @longest_agreement(rejoined, position, limit, quorum)
  }

  in_step = @indexes_where(candidate => @is_in_step(candidate, position, context))
  if @longest_agreement(in_step, position, limit, quorum) is some(found) { return found }

  // Reads that may have slipped still count if they go on to agree on a piece whose place is sure.
  agreed = try @longest_agreement(rejoined, position, limit, quorum)
  for at in position..=agreed.end - anchor_samples by anchor_samples {
    piece = agreed.first.between(at, at + anchor_samples)
    if @is_distinct(piece, at) and @is_sure_of(piece, at, quorum) { return agreed }
  }

  none
}

fn Pool.indexes_where(self, is_wanted: fn(Aligned) -> Bool) -> List<Int> {
  claim every at in result { 0 <= at < @aligned.size and is_wanted(@aligned[at]) }

  List.filled_by(@aligned.size, at => at).filter(at => is_wanted(@aligned[at]))
}

fn Pool.longest_agreement(
  self,
  among: [Int],
  position: Int,
  limit: Int,
  quorum: Quorum,
) -> Agreement? {
  from self
  claim if result is some(agreed) {
    both_hold(agreed, position)
      and agreed.end <= limit
      and @is_among(agreed.first, among)
      and @is_among(agreed.second, among)
  }

  claim if result is some(agreed) and quorum == 3 { three_hold(@aligned, agreed, position) }
  claim if result is some(agreed) { is_undisputed(@aligned, agreed, position) }

  var best: Agreement? = none
  for first_at in among {
    first = @aligned[first_at]
    ahead = first.from(position).first_items(limit - position + margin)
    var matches = List<(Int, Int)>()
    for at in among {
      invariant every (length, other_at) in matches {
        among.has(other_at)
          and 0 <= other_at < @aligned.size
          and 0 <= length <= ahead.size
          and @aligned[other_at].reading.serial < first.reading.serial
          and has_at(@aligned[other_at], ahead[..length], position)
      }

      other = @aligned[at]
      if other.reading.serial < first.reading.serial {
        matches.push((ahead.common_prefix(other.from(position)).size, at))
      }
    }

    // Of the reads that agree with this one for longest, the last that's needed sets the end.
    matches.sort_by(((length, _)) => -length)
    (by_two, second_at) = matches.first() else continue
    to_beat = (best?.end else position) - position + margin
    if by_two <= to_beat { continue }

    second = @aligned[second_at]
    third = matches.first_where(((_, at)) => @aligned[at].reading.serial != second.reading.serial)
    by_three = third?.0 else 0
    length = if quorum == 3 {
      by_three
    } else {
      @first_disputed(ahead[..by_two], position, by_three)
    }

    if length > to_beat {
      best = Agreement { first, second, end: position + length - margin }
    }
  }

  best
}

spec fn Pool.is_among(self, holder: Aligned, indexes: [Int]) -> Bool {
  any at in indexes { 0 <= at < @aligned.size and @aligned[at] == holder }
}

// Two reads agree on these samples, which begin at `position`. Returns the index of the first, from
// `from` on, that two other reads contradict and no third bears out, or else their number.
pub fn Pool.first_disputed(self, samples: [Sample], position: Int, from: Size = 0) -> Size {
  require from <= samples.size
  claim from <= result <= samples.size
  claim @aligned.size < 4
    or every at in from..result { not is_disputed(@aligned, samples[at], position + at) }

  if @aligned.size < 4 { return samples.size }
  for at in from..samples.size {
    // A read that has slipped can give the sample by chance, so it needs those before it too.
    start = max(at - margin, 0)
    if @three_have(samples[start..at + 1], position + start) { continue }
    against = @aligned.count(
      holder => holder.sample_at(position + at) is some(other) and other != samples[at]
    )
    if against >= 2 { return at }
  }

  samples.size
}

fn Pool.three_have(self, piece: [Sample], position: Int) -> Bool {
  claim if result {
    every at in 0..piece.size { is_in_three(@aligned, piece[at], position + at) }
  }

  first = @aligned.first_where(holder => holder.holds(piece, position)) else return false
  second = @aligned.first_where(
    holder => holder.reading.serial != first.reading.serial and holder.holds(piece, position)
  ) else return false
  @aligned.any(
    holder => holder.reading.serial != first.reading.serial
      and holder.reading.serial != second.reading.serial
      and holder.holds(piece, position)
  )
}

// A read that differs from the context may have dropped samples, and so slipped. Matching silence
// or repeating sound doesn't show that it's back in step, but matching a distinct piece does.
fn Pool.is_in_step(self, candidate: Aligned, position: Int, context: [Sample]) -> Bool {
  claim if result { follows(@aligned, candidate, position, context) }

  matched = candidate.between(position - context.size, position).common_suffix(context).size
  if matched == context.size { return true }
  if matched < anchor_samples { return false }

  for next in position - matched..position by anchor_samples {
    at = min(next, position - anchor_samples)
    if @is_distinct(candidate.between(at, at + anchor_samples), at) { return true }
  }

  false
}

// Whether the piece is unlike any other near `position`. Damage can hide its repeats from some
// reads, so all of them are asked.
fn Pool.is_distinct(self, piece: [Sample], position: Int) -> Bool {
  claim result == is_distinct(@aligned, piece, position)

  @aligned.all(holder => look_for(piece, holder, position) is not :repeatedly)
}

fn look_for(piece: [Sample], holder: Aligned, expected: Int) -> Found {
  claim (result is :repeatedly) == has_twice(holder, piece, expected)

  find_near(piece, holder.reading.samples, expected - holder.start, search_radius)
}

// Returns the position at which a read holds the piece, if there's just one near `expected`.
fn place_of(piece: [Sample], holder: Aligned, expected: Int) -> Int? {
  claim every place in expected - search_radius..=expected + search_radius {
    if has_at(holder, piece, place) and not has_twice(holder, piece, expected) { result == place }
  }

  if look_for(piece, holder, expected) is :once(at) { holder.start + at } else { none }
}

// Finds where three reads agree again after damage, since it takes that many to go on from there.
// Returns one read's samples from `from` to the end of the first piece that they agree on, which is
// then the context for going on.
pub fn Pool.across_damage(self, from: Int, end: Int) -> [Sample]? {
  claim if result is some(samples) {
    anchor_samples <= samples.size <= end - from
      and (any holder in @aligned { has_at(holder, samples, from) })
      and is_surely_at(
        @aligned,
        samples.last_items(anchor_samples),
        from + samples.size - anchor_samples,
        3,
      )
  }

  for position in from..=end - anchor_samples by resume_step {
    for candidate in reverse @aligned {
      piece = candidate.between(position, position + anchor_samples)
      if @aligned.count(other => other.holds(piece, position)) < quorum_after_damage { continue }
      if not @is_distinct(piece, position) { break }
      if @is_sure_of(piece, position, quorum_after_damage) {
        return candidate.between(from, position + anchor_samples)
      }
    }
  }

  none
}

// Nothing within damage shows whether a read dropped samples there, and among many retries, two may
// drop as many. But a drop only ever brings sound earlier. So a piece is only trusted if no read
// has it later.
fn Pool.is_sure_of(self, piece: [Sample], position: Int, quorum: Quorum) -> Bool {
  claim if result and is_distinct(@aligned, piece, position) {
    is_surely_at(@aligned, piece, position, quorum)
  }

  @aligned.count(other => other.holds(piece, position)) >= quorum
    and not @aligned.any(
      other => place_of(piece, other, position) is some(place) and place > position
    )
}

// For starting again with no anchor: returns the first piece in `from..end` of the newest read that
// could be one. That read is taken to have landed where it was asked to.
pub fn Pool.first_anchor(self, from: Int, end: Int) -> Anchor? {
  newest = try @unaligned.last()
  Anchor.first_in(newest.samples, newest.asked_start, from, end)
}

// A hidden error or a drop can look like an anchor, so another read has to hold it too, along with
// all the sound that shows it doesn't repeat. A drop before it would bring it early, so the anchor
// goes where the later of the two reads has it.
pub fn Pool.bear_out(self, proposed: Anchor) -> Anchor? {
  claim if result is some(anchor) {
    proposed.position <= anchor.position <= proposed.position + search_radius
  }

  claim if result is some(anchor) {
    @unaligned.last() is some(latest)
      and is_borne_out(
        anchor,
        surroundings_of(proposed, latest, latest.asked_start),
        latest.serial,
        @unaligned,
      )
  }

  newest = try @unaligned.last()
  surroundings = surroundings_of(proposed, newest, newest.asked_start)
  for other in @unaligned {
    start = start_of(other, proposed) else continue
    if other.serial != newest.serial and surroundings_of(proposed, other, start) == surroundings {
      position = proposed.position + max(other.asked_start - start, 0)
      return Anchor.at(surroundings, position - clear_radius, position)
    }
  }

  none
}

fn surroundings_of(anchor: Anchor, reading: Reading, start: Int) -> [Sample] {
  from reading

  at = anchor.position - start
  reading.samples[at - clear_radius..at + anchor_samples + clear_radius]
}

// Returns the newest read's samples in `from..end`. That read was the slowest, so it's likely the
// best. If no read was lined up, one is taken to have landed where it was asked to.
pub fn Pool.best_guess(self, from: Int, end: Int) -> List<Sample> {
  if @aligned.last() is some(newest) { return newest.between(from, end) }
  newest = @unaligned.last_where(reading => reading.asked_start <= from)
    else return List.filled(end - from, u32(0))
  newest.samples[from - newest.asked_start..end - newest.asked_start]
}
