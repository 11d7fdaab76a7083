// Finds the sound in a recovery that a second pass can line its reads up by. A `doubt` here says
// which sound may be used: none for verified sound, or else `shifted`.
import ./anchor { Anchor, anchor_samples, clear_radius }
import ./ledger { Doubt }
import ./record { Record }

// Returns the last anchor from `earliest` to `latest`.
pub fn last_anchor(record: Record, doubt: Doubt?, earliest: Int, latest: Int) -> Anchor? {
  for distance in 0..=latest - earliest by anchor_samples {
    if anchor_at(record, doubt, latest - distance) is some(anchor) { return anchor }
  }

  none
}

// A guess could hide a repeat, so the sound around the piece has to be as good as the piece itself.
fn anchor_at(record: Record, doubt: Doubt?, position: Int) -> Anchor? {
  if not record.is_all(doubt, position - clear_radius, position + anchor_samples + clear_radius) {
    return none
  }

  Anchor.at(record.sound, record.start, position)
}
