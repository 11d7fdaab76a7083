// Checks that the sound which replaces a `shifted` second is the same sound, in its true place.
// Where two discs open alike, nothing else may tell them apart.
import ./anchor { anchor_samples }
import ./drive { Sample }
import ./fresh { Reading }
import ./pieces { Sound }
import ./telling
import ./window { Window }

// No read held a telling piece of the `shifted` second that begins at `start`.
pub data OtherSound { start: Size }

// Whether `start..end` was all `shifted`, with telling pieces, and is now all verified, though none
// of those has been found. Reads for the second before may be all that held one, so they're looked
// for in the improved sound too.
pub fn lacks_old_sound(window: Window, readings: [Reading], start: Size, end: Size) -> Bool {
  claim if result { is_replaced(window, start, end) }
  claim if is_replaced(window, start, end) and not result {
    any position in start..=end - 32 {
      telling.is_held(window.earlier, position, with_lead_out(window.best.sound), window.best.start)
        or any reading in readings {
          telling.is_held(window.earlier, position, reading.samples, reading.asked_start)
        }
    }
  }

  if not is_replaced(window, start, end) { return false }
  improved = with_lead_out(window.best.sound)
  var sounds = pieces.sounds_of(readings)
  sounds.insert(0, Sound { samples: improved, start: window.best.start })
  pieces.find(:replacing, window.earlier, start, end, sounds) is :nowhere
}

fn is_replaced(window: Window, start: Size, end: Size) -> Bool {
  window.earlier.is_all(:shifted, start, end)
    and window.best.is_all(none, start, end)
    and telling.first_in(window.earlier, start, end) is not none
}

// Sound that came early may have run on into the silence that follows the disc's last sample.
fn with_lead_out(sound: [Sample]) -> List<Sample> { sound + List.filled(anchor_samples, u32(0)) }
