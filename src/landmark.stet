// Finds the sound in a recovery that a second pass can line its reads up by.
import ./anchor { Anchor, anchor_samples, clear_radius }
import ./fresh { Reading }
import ./ledger { Doubt }
import ./record { Record }

// What's looked for: an anchor in the sound that has this doubt, which is none for verified sound,
// or else `shifted`. Sound that was once readable may not be now, so `holders` reads have to hold
// it.
pub data Search { record: read Record, doubt: Doubt?, readings: [Reading] = [], holders: Size = 0 }

pub fn Search.first_in(self, from: Int, end: Int) -> Anchor? {
  for position in from..end by anchor_samples {
    if @anchor_at(position) is some(anchor) { return anchor }
  }

  none
}

// Returns the last anchor from `earliest` to `latest`.
pub fn Search.last_in(self, earliest: Int, latest: Int) -> Anchor? {
  for distance in 0..=latest - earliest by anchor_samples {
    if @anchor_at(latest - distance) is some(anchor) { return anchor }
  }

  none
}

// A guess could hide a repeat, so the sound around the piece has to be as good as the piece itself.
fn Search.anchor_at(self, position: Int) -> Anchor? {
  if not @record.is_all(@doubt, position - clear_radius, position + anchor_samples + clear_radius) {
    return none
  }

  anchor = try Anchor.at(@record.sound, @record.start, position)
  lined_up =
    @readings.count(reading => anchor.align(reading.samples, reading.asked_start) is not none)
  if lined_up >= @holders { anchor } else { none }
}
