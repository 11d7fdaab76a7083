// Finds the sound in a recovery that a second pass can line its reads up by.
import ./anchor { Anchor, anchor_samples, clear_radius, find_near, occurs_at, search_radius }
import ./drive { Sample }
import ./fresh { Reading }
import ./ledger { Doubt }
import ./record { Record }

// What's looked for: an anchor in the sound that has this doubt, which is none for verified sound,
// or else `shifted`. Sound that was once readable may not be now, so `holders` reads have to hold
// it.
pub data Search { record: read Record, doubt: Doubt?, readings: [Reading] = [], holders: Size = 0 }

// The anchor is the record's own sound, in its place, and has no other doubt than the one asked
// for.
spec fn Search.allows(self, anchor: Anchor) -> Bool {
  at = anchor.position - @record.start
  occurs_at(anchor.piece, @record.sound, at)
    and every other in at..at + anchor_samples { @record.doubts[other] == @doubt }
}

pub fn Search.first_in(self, from: Int, end: Int) -> Anchor? {
  claim if result is some(anchor) { from <= anchor.position < end and @allows(anchor) }

  for position in from..end by anchor_samples {
    if @anchor_at(position) is some(anchor) { return anchor }
  }

  none
}

// Returns the last anchor from `earliest` to `latest`.
pub fn Search.last_in(self, earliest: Int, latest: Int) -> Anchor? {
  claim if result is some(anchor) { earliest <= anchor.position <= latest and @allows(anchor) }

  for distance in 0..=latest - earliest by anchor_samples {
    if @anchor_at(latest - distance) is some(anchor) { return anchor }
  }

  none
}

// A guess could hide a repeat. So the sound around the piece has to be as good as the piece itself,
// or else two reads have to agree on it.
fn Search.anchor_at(self, position: Int) -> Anchor? {
  claim if result is some(anchor) { anchor.position == position and @allows(anchor) }

  if not @record.is_all(@doubt, position, position + anchor_samples) { return none }
  (from, end) = (position - clear_radius, position + anchor_samples + clear_radius)
  around = if @record.is_all(@doubt, from, end) {
    @record.between(from, end)
  } else {
    try @agreed_surroundings(position)
  }

  anchor = try Anchor.at(around, from, position)
  lined_up =
    @readings.count(reading => anchor.align(reading.samples, reading.asked_start) is not none)
  if lined_up >= @holders { anchor } else { none }
}

fn Search.agreed_surroundings(self, position: Int) -> [Sample]? {
  claim if result is some(around) {
    occurs_at(@record.between(position, position + anchor_samples), around, clear_radius)
  }

  piece = @record.between(position, position + anchor_samples)
  var seen = List<(Size, [Sample])>()
  for reading in @readings {
    expected = position - reading.asked_start
    :once(at) = find_near(piece, reading.samples, expected, search_radius) else continue
    around =
      reading.samples.slice(at - clear_radius, at + anchor_samples + clear_radius) else continue
    if seen.any(((serial, other)) => serial != reading.serial and other == around) { return around }
    seen.push((reading.serial, around))
  }

  none
}
